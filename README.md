# Family Daycare Fees

A library that builds a family's daycare bill, and a small command that drives it. It returns one
statement, which shows how each figure was reached, and a matching claim for each funder.

1. Each booked session is priced by the child's age on the day.
2. Funded hours go on the earliest time that a scheme covers, up to its daily and weekly limits.
3. The child with the highest remaining fee pays it in full, and the others get sibling discounts.
4. Subsidies pay toward what's left, and then employers do. The parents owe the rest.

NOTES.md has the open questions, and the rules for ties and rounding.

## The command

    stet build
    tmp/main demo/center.json demo/family.json
    tmp/main demo/center.json demo/family.json --json

The first run prints [demo/statement.txt](demo/statement.txt). The JSON also has each claim's lines.
It exits with 1 for input that can't be billed, 2 for a wrong option or a file that can't be read,
and 3 if output was lost.

## The input

[demo/center.json](demo/center.json) and [demo/family.json](demo/family.json) show the shape. The
library's records have the same fields. Those in italics can be left out.

| Record | Fields |
|-|-|
| Center | name, sessions by name, *sibling_discounts* (percentages for the second child, the third, and so on) |
| Session | time (`"08:00-13:00"`), prices (each has from_months and price), *meals* (their price) |
| Family | name, period (first and last date), children, *subsidies*, *employer_contributions* |
| Child | name, born, *bookings* (each has date and session), *funded_hours* (a list of grants) |
| Grant | scheme, funder, daily_minutes, weekly_minutes, *time*, *weekdays* (`["monday"]`), *terms* (a list of periods), *from_months*, *under_months*, *minutes_used* |
| Contribution | funder, percent or up_to or both, *covers* (`care`, the default, `meals` or `care_and_meals`), *child* |

A subsidy or an employer's contribution pays `percent` of what's still owed, but at most `up_to` on
one bill. For a fixed amount, give just `up_to`.

If a bill starts on any day but Monday, each grant needs `minutes_used`: what earlier bills used of
that week. Copy it from the previous statement's `carryover`, or give 0 if there was none.

## The library

Call `bill(center, family)` in src/billing.stet. It returns a `Statement`, or fails with a `Refusal`
that says what's wrong, and it reads no file or clock. From a module in src/:

```stet
import ./billing
import ./center { Center }
import ./family { Family }

pub fn print_shares(center: Center, family: Family) {
  statement = billing.bill(center, family)
  Console.print("The parents owe {statement.parents_owe}")
  for funder, owed in statement.claims { Console.print("{funder} owes {owed.amount}") }
}
```

## What's proved

These hold for every statement that `bill` returns.

- The parents' part and the claims add up to the bill exactly. Each claim's amount is what the
  children's accounts show that funder paying.
- A child is only charged for sessions that they booked, at the center's price for their age.
- No minute of a child's day is funded twice.
- A scheme's hours stay within its daily limit, and within what `minutes_used` leaves of its weekly
  limit. Working out the carryover for the next bill is only tested.
- Funded hours lie inside a booked session and the scheme's time of day. Matching the scheme's
  weekdays, terms and ages is only tested.
- A child with the highest fee gets no sibling discount.
- Meals are only paid for by the parents, or by one of the family's contributions that covers meals.

## What's only tested or checked

- Whole statements are compared with a minute-by-minute model, on random families. That's what shows
  that valid input is billed, that a family gets all the hours, discounts and contributions that the
  rules give it, that each funder pays the right amount, and that the claims' lines are right.
- Refusals, reading JSON and printing are tested by examples. A script bills four children for every
  day of fifty years, which takes under a second.
- An amount can't be negative or overflow. Where the compiler doesn't prove that, it's checked at run
  time.
