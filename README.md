# Family Daycare Fees

A library that builds a family's daycare bill, and a small command that drives it. It returns one
statement, which shows how each figure was reached, and a matching claim for each funder.

1. Each booked session is priced by the child's age on the day.
2. Funded hours go on the earliest time that a scheme covers, up to its daily and weekly limits.
3. The child with the highest remaining fee pays it in full, and the others get sibling discounts.
4. Subsidies pay toward what's left, and then employers do. The parents owe the rest.

NOTES.md has the open questions, and the rules for ties and rounding.

## The command

    stet build
    tmp/main demo/center.json demo/family.json
    tmp/main demo/center.json demo/family.json --json

The first run prints [demo/statement.txt](demo/statement.txt). The JSON also has each claim's lines.
It exits with 1 for input that can't be billed, 2 for a wrong option or a file that can't be read,
and 3 if output was lost.

## The input

[demo/center.json](demo/center.json) and [demo/family.json](demo/family.json) show the shape. The
library's records have the same fields. Those in italics can be left out.

| Record | Fields |
|-|-|
| Center | name, sessions by name, *sibling_discounts* (percentages for the second child, the third, and so on) |
| Session | time (`"08:00-13:00"`), prices (each has from_months and price), *meals* (their price) |
| Family | name, period (first and last date), children, *subsidies*, *employer_contributions* |
| Child | name, born, *bookings* (each has date and session), *funded_hours* (a list of grants) |
| Grant | scheme, funder, daily_minutes, weekly_minutes, *time*, *weekdays* (`["monday"]`), *terms* (a list of periods), *from_months*, *under_months*, *minutes_used* |
| Contribution | funder, percent or up_to or both, *covers* (`care`, the default, `meals` or `care_and_meals`), *child* |

A subsidy or an employer's contribution pays `percent` of what's still owed, but at most `up_to` on
one bill. For a fixed amount, give just `up_to`.

If a bill starts on any day but Monday, each grant needs `minutes_used`: what earlier bills used of
that week. Copy it from the `carryover` of the latest statement that ended in that week and listed the
grant, or give 0 if there was none. A carryover from an earlier week doesn't count. The printed page
shows it in hours, so its "15 h" is 900.

## The library

Add this folder to your project with `stet add FOLDER chain/daycare_fees`, where `chain` is a scope of
your choice, and call `bill(center, family)`. It returns a `Statement`, or fails with a `Refusal` that
says what's wrong, and it reads no file or clock. [daycare_fees.stet](daycare_fees.stet) lists the types.

```stet
import chain/daycare_fees { Center, Family }

pub fn print_shares(center: Center, family: Family) {
  statement = daycare_fees.bill(center, family)
  Console.print("The parents owe {statement.parents_owe}")
  for funder, owed in statement.claims { Console.print("{funder} owes {owed.amount}") }
}
```

## What's proved

`bill` refuses a family for the reasons in NOTES.md, and for no others. These hold for every statement
that it returns.

- The parents' part and the claims add up to the bill exactly, and the parents' part is what's left on
  the children's accounts.
- A funder's claim has just the lines that the accounts show it paying, each with the same child,
  scheme, date, time, care and meals. Its amount is their total.
- A child is charged once for each session that they booked, at the center's price for their age, and
  for nothing else.
- No minute of a child's day is funded twice.
- Funded hours lie inside a booked session, and inside the scheme's time of day, weekdays, terms and
  ages.
- A scheme's hours stay within its daily limit, and within what `minutes_used` leaves of its weekly
  limit.
- Unless the bill ends on a Sunday, its carryover has all that each scheme has funded in its last
  week. That includes `minutes_used`, if the bill started in that week.
- Funded time costs its funder that time's share of the session's care, to within a cent.
- A child with the highest fee, after funded hours and without meals, gets no sibling discount.
- Each listed contribution has one turn to pay, in the order listed, with subsidies before employers.
  It pays its percent of what's then owed toward the costs that it covers, to the nearest cent, or its
  `up_to` if that's less. One that names a child only pays for that child.
- Meals are only paid for by the parents, or by one of the family's contributions that covers meals.

The claims are at the top of `bill` in src/billing.stet. One more, in src/bills_in_a_row.stet, is about
several bills:

- However many bills share a week, they keep a scheme's weekly limit between them. If the limit
  changes from one to the next, that's the highest of their limits.

## Where the proofs stop

- The library remembers nothing between bills. So the proof about several bills supposes that each
  starts after the one before ends, lists the scheme under the same child's and scheme's names, and
  is given the carryover. Nothing checks that a caller does so.
- They end at the `Statement`, and don't cover reading JSON, printing or the command.
- They know a child or a scheme by its name alone. Which spellings count as one name is only tested.
- They say when a bill is refused, but not that the refusal names the right reason.
- They're about calls that return or refuse, and don't rule out a panic.

## What's only tested or checked

- Whole statements are compared with a minute-by-minute model, on random families. That's what shows
  that a family gets all the funded hours and sibling discounts that it's due, that the earliest time
  and the first scheme are used first, and that a contribution is spread in proportion over children,
  care and meals.
- Random periods are cut into several bills, which have to fund the same time as one bill does.
- Random statements are printed and read back, to see that the Total column adds up and that the
  hours, percentages and carryover are right.
- The rest of the page, the JSON, the refusals' reasons and the exit codes are tested by examples. A
  script bills four children for every day of fifty years, which takes under a second.
- A script adds the library to a new project, and calls it from there.
- An amount can't be negative or overflow. Where the compiler doesn't prove that, it's checked at run
  time.
