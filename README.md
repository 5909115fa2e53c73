# Family Daycare Fees

This Stet library builds a family's daycare bill. You give it a center's prices, and the family's
children, bookings and funding. It returns one statement, which shows what the parents owe and how each
figure was reached, and a matching claim for each funder. A small command does the same from two files.

## Billing a family

Make a project, add the library to it, and copy in the demo's center and family. `$FEES` is the path of
this folder.

```sh
stet new caller tool empty
cd caller
stet add "$FEES" local/daycare_fees
cp "$FEES/demo/center.json" "$FEES/demo/family.json" .
```

Save this as src/main.stet:

```stet
import io
import json
import local/daycare_fees { Center, Family }

fn main() {
  center = json.decode_strict<Center>(io.read("center.json"))
  family = json.decode_strict<Family>(io.read("family.json"))
  statement = daycare_fees.bill(center, family)
  Console.print("The parents owe {statement.parents_owe}")
  for funder, owed in statement.claims { Console.print("{funder} owes {owed.amount}") }
}
```

Then allow it to read those two files, and run it:

```sh
stet needs src/main.stet --fix
stet run
```

It prints what each payer owes:

```text
The parents owe 117.25
City Council owes 97.50
State Childcare Fund owes 85.50
Acme owes 50.00
```

`bill` returns a `Statement`, or fails with a `Refusal` that says what's wrong. It reads no file or clock,
and remembers nothing between bills. You can also build a `Center` and a `Family` in code, from the types
that [daycare_fees.stet](daycare_fees.stet) lists.

**Read JSON with `json.decode_strict`, as the example does.** Only the command refuses an unknown field
for you. `json.decode` skips one, so a misspelled field, such as `fundedHours`, would drop a family's
funding with no warning.

## How a bill is worked out

1. Each booked session is priced by the child's age on the day.
2. Funded hours go on the earliest time that a scheme covers, up to its daily and weekly limits and its
   allowances. They skip sessions whose care is free, and time that another bill has funded.
3. The funder pays the center's price for that time, or its own rate if that's less. Any top-up stays in
   the child's fee, and the center waives the rest.
4. The child with the highest remaining fee pays it in full, and the others get sibling discounts:
   the one that was agreed for that child, or else the center's.
5. Subsidies pay toward what's left, and then employers do. The parents owe the rest.

[NOTES.md](NOTES.md) has the finer rules, such as those for ties and rounding.

## The command

To build the command and run it on the demo, type these in this folder:

    stet build
    tmp/main demo/center.json demo/family.json
    tmp/main demo/center.json demo/family.json --json

The first run prints a page for the parents, [demo/statement.txt](demo/statement.txt), which ends:

    Total bill                                                          350.25
      Claimed from City Council                                         -97.50
      Claimed from State Childcare Fund                                 -85.50
      Claimed from Acme                                                 -50.00
    You owe                                                             117.25

The second prints the statement as JSON, which also has each claim's lines. The command exits with 1 for
input that can't be billed, 2 for a wrong option or a file that can't be read, and 3 if output was lost.

## The input

[demo/center.json](demo/center.json) and [demo/family.json](demo/family.json) show the shape. The
library's records have the same fields. Those in italics can be left out.

| Record | Fields |
|-|-|
| Center | name, sessions by name, *sibling_discounts* (percentages for the second child, the third, and so on) |
| Session | time (`"08:00-13:00"`), prices (each has from_months and price), *meals* (their price) |
| Family | name, period (first and last date), children, *subsidies*, *employer_contributions* |
| Child | name, born, *bookings* (each has date and session), *funded_hours* (a list of grants), *funded_elsewhere* (a list of entries), *sibling_discount* (an agreed percentage) |
| Grant | scheme, funder, daily_minutes, weekly_minutes, *time*, *weekdays* (`["monday"]`), *terms* (a list of periods), *from_months*, *under_months*, *minutes_used*, *hourly_rate*, *top_up_rate* (only with hourly_rate), *allowances* (a list) |
| Allowance | first, last, minutes, *minutes_used* |
| Entry (`FundedElsewhere`) | scheme, date, time |
| Contribution | funder, percent or up_to or both, *covers* (`care`, the default, `meals` or `care_and_meals`), *child* |

A *grant* is a child's right to a scheme's funded hours. An *allowance* limits those hours over a run of
dates, such as a year. An *entry* is time that another bill has funded, and a *contribution* is a subsidy
or an employer's payment.

A grant with no `weekdays` covers every day, and one with no `terms` all year. An empty list in either
field is refused.

A child's `sibling_discount` is from 0 to 100, with at most two decimals. It replaces their percentage
from the center's list, even if it's 0 or there's no list, and the other children keep theirs. **It
doesn't apply on a bill where that child has the highest fee,** as an only child always does. Of equal
fees, the older child's counts as the highest. If that child's percentage is above 0, the page says
`Agreed discount of 25% not applied: highest fee`. In the library and the JSON, each account's `discount`
has `not_applied`, which is that percentage, or else 0.

A subsidy or an employer's contribution pays `percent` of what's still owed, but at most `up_to` on
one bill. For a fixed amount, give just `up_to`. A subsidy that's listed twice is refused, even if it's
once for the family and once for a child.

Two children with one name are refused too, and so is a scheme that's listed twice for a child. In
looking for those three repeats, case, extra or unusual spaces, invisible characters and how an accent
was typed don't count. i, I, İ and ı are one letter, and ', ‘ and ’ are one apostrophe. **Accents and
other punctuation still make another name.** Greek capitals drop their accents, so a subsidy that's
listed for both `Δήμος Αθηναίων` and `ΔΗΜΟΣ ΑΘΗΝΑΙΩΝ` pays twice. Everywhere else, names have to match
exactly.

## Bills that depend on each other

A scheme's limits cover weeks and years, so a bill has to be told what other bills have used.

### A bill that starts midweek

If a bill starts on any day but Monday, each grant needs `minutes_used`: what earlier bills used of
that week. Copy it from the `carryover` of the latest statement that ended in that week and listed the
grant, or give 0 if there was none. A carryover from an earlier week doesn't count. The printed page
shows it in hours, so its "15 h" is 900.

### A rate, and an allowance that's passed between bills

Say that Ada's scheme pays 5.00 an hour for 570 hours a year, and lets the center charge her parents up
to 1.00 an hour on top. Earlier bills have used 550 of those hours.

1. Add this to her grant in the demo:

   ```json
   "hourly_rate": 5,
   "top_up_rate": 1,
   "allowances": [
     { "first": "2026-09-01", "last": "2027-08-31", "minutes": 34200, "minutes_used": 33000 }
   ]
   ```

2. The bill for January 4 to 10 funds 15 hours, whose price is 97.50. The council pays 75.00, the top-up
   is 15.00 and the center waives 7.50. Each item in the account's `funded` list has its part of those,
   as `amount`, `top_up` and `waived`, and its `hourly_rate` if it has one. The page ends with this,
   which is the statement's `allowance_carryover` in the library and the JSON:

       Allowances used so far
         Ada, Preschool, 2026-09-01 to 2027-08-31: 33900 minutes

3. On the bill for January 11 to 17, give that allowance `"minutes_used": 33900`. That bill funds the 5
   hours that are left, and carries over 34200.

An allowance needs `minutes_used` if it starts before the bill and reaches into it, even on a Monday.
Give 0 if no bill has used it. If it starts on or after the bill's first day, leave that out.

**Add the next allowance before the last one ends.** If a grant has any, each date that the child has
booked and the grant covers, by its weekdays, terms and ages, has to be in at least one. That's so even
if the session would get no hours. Otherwise the bill is refused, naming the child, the scheme and the
earliest such date. If the scheme itself has ended, end its `terms` too. A grant with no allowances, or
an empty list of them, has just its daily and weekly limits.

### A week at two centers

The library remembers nothing between bills, so **the caller has to supply the entries** in
`funded_elsewhere`. Without them, each bill gets the full limits.

Say that Ada has full days at one center on Monday and Tuesday, and at another on Thursday and Friday.

1. Bill either center first, as usual. Here the first funds 09:00-15:00 on both of its days.
2. Copy the scheme, date and time of each item in that statement's `funded` list for Ada
   (`accounts[0].funded`) to her record on the other bill, which has to list her grant too:

   ```json
   "funded_elsewhere": [
     { "scheme": "Preschool", "date": "2027-01-04", "time": "09:00-15:00" },
     { "scheme": "Preschool", "date": "2027-01-05", "time": "09:00-15:00" }
   ]
   ```

3. That bill funds the 3 hours that are left of her 15, and prints
   `Funded on other bills: Preschool, 12 h`. In the library and the JSON, that total is in the
   account's `funded_elsewhere`, in minutes.

Entries count on top of `minutes_used`, and never go into the carryover. So if the week has more
bills, each center passes on its own carryover, and lists all of the other's time again. Time that's
in both `minutes_used` and an entry uses up the weekly limit twice.

Entries count against allowances too, and aren't carried over there either. So if the scheme has an
allowance, keep listing an entry on every bill until the allowances that hold its date have ended.

Each allowance in `allowance_carryover` has `minutes_elsewhere`, the total of the child's entries for that
scheme on the allowance's dates. If that's above 0, its line on the page ends as in
`33840 minutes, plus 360 on other bills`. Pass only `minutes_used`, here 33840, to the next bill.

### A late bill

A bill is late if bills for later dates have already been made.

1. Give each allowance the `minutes_used` **from before the late bill's period**: that of the statement
   that comes just before it by date, and not of the one that was made last. Do the same for the
   grant's own `minutes_used`, if the bill starts after a Monday.
2. In `funded_elsewhere`, list all that the later bills have funded in the late bill's weeks, **and all
   that they've funded on the dates of the scheme's allowances,** in any week. List any other time that
   isn't in those `minutes_used` too, such as another center's or another late bill's.
3. The late bill's time isn't in the later bills' carryovers. So go on from theirs, and list its time on
   each further bill, until its weeks and the allowances that hold its dates have ended.

Say that Ada had used 33000 of her 34200 minutes before January 4. The bill for January 6 to 10 took
that to 33360, and the one for January 11 to 17 to 34200. The late bill for the 4th and 5th takes 33000,
and lists the time on both of those bills. Save this as late.json:

```json
{
  "name": "the Okafor family",
  "period": { "first": "2027-01-04", "last": "2027-01-05" },
  "children": [{
    "name": "Ada",
    "born": "2023-06-15",
    "bookings": [
      { "date": "2027-01-04", "session": "full day" },
      { "date": "2027-01-05", "session": "full day" }
    ],
    "funded_hours": [{
      "scheme": "Preschool", "funder": "City Council", "daily_minutes": 360, "weekly_minutes": 900,
      "time": "09:00-16:00", "from_months": 36,
      "allowances": [
        { "first": "2026-09-01", "last": "2027-08-31", "minutes": 34200, "minutes_used": 33000 }
      ]
    }],
    "funded_elsewhere": [
      { "scheme": "Preschool", "date": "2027-01-07", "time": "09:00-15:00" },
      { "scheme": "Preschool", "date": "2027-01-11", "time": "09:00-15:00" },
      { "scheme": "Preschool", "date": "2027-01-12", "time": "09:00-15:00" },
      { "scheme": "Preschool", "date": "2027-01-14", "time": "09:00-11:00" }
    ]
  }]
}
```

`tmp/main demo/center.json late.json` funds nothing, since the allowance is used up, and the parents owe
147.00. With just the 7th listed, it would claim 58.50 too much.

### Moving from one scheme to another

Each scheme has its own limits, so a child who changes schemes by age, on a midweek birthday, gets both
that week. To avoid that, end the old scheme's `terms` on a Sunday, and start the new one's on the
Monday. Leave out any `under_months` or `from_months` that would cut those terms short.

```json
"funded_hours": [
  {
    "scheme": "Toddler", "funder": "City Council", "daily_minutes": 360, "weekly_minutes": 900,
    "terms": [{ "first": "2026-09-07", "last": "2027-01-17" }]
  },
  {
    "scheme": "Preschool", "funder": "City Council", "daily_minutes": 360, "weekly_minutes": 900,
    "terms": [{ "first": "2027-01-18", "last": "2027-07-25" }]
  }
]
```

## What's proved

`bill` refuses a family for the reasons above and in NOTES.md, and for no others. The rules below hold
for every statement that it returns, as the compiler has proved.

Each rule ends with the names of its claims. `bill`, in [src/billing.stet](src/billing.stet), lists its
claims under the same headings. They're defined in the file beside the heading, unless the rule names
another.

**The bill** ([src/promises/charges.stet](src/promises/charges.stet))
- The parents' part and the funders' claims add up to the bill exactly. The parents' part is what's left
  on the children's accounts. (`is_balanced`)
- A funder's claim has just the lines that the accounts show it paying, and its amount is their total.
  (`is_balanced`, and `lines_match_accounts` in src/claims.stet)
- A child is charged once for each session that they booked, at the center's price for their age, and for
  nothing else. (`charges_match_bookings`)
- Meals are only paid for by the parents, or by one of the family's contributions that covers meals.
  (`meals_are_only_paid_where_allowed`)

**Funded hours** ([src/promises/hours.stet](src/promises/hours.stet))
- No minute of a child's day is funded twice, whether on this bill or in an entry.
  (`no_minute_is_paid_twice`)
- Funded hours lie inside a booked session whose care isn't free, and inside the scheme's time of day,
  weekdays, terms and ages. (`only_covered_time_is_funded`)
- A scheme funds no more than is left of its daily limit, its weekly limit and each of its allowances,
  after counting its entries and any `minutes_used`. (`limits_are_kept`, `no_allowance_is_overspent`)
- If a grant has allowances, every minute that it funds is on the dates of at least one, and counts
  against it. (`no_minute_escapes_allowances`)
- A scheme never funds a child from two grants on one bill, in any spellings that count as one name.
  (`no_scheme_pays_twice`)
- The price of a funded line is that time's share of the session's care, to within a cent. The funder's
  part, the top-up and what's waived add up to that price. (`lines_cost_their_share`, and
  `price_is_within_a_cent` in src/funded_hours.stet)
- A funder pays its rate for the line, or the price if that's less or it has no rate. The top-up is the
  top-up rate for the line, or the rest of the price if that's less. Each is to the nearest cent.
  (`lines_follow_rates`, `no_rate_is_exceeded`)
- A child's fee is the price of their unfunded care plus the top-ups, and the parents never owe more than
  that for care. What's waived comes off the bill. (`funded_time_only_costs_top_ups`, and `is_balanced`
  above)

**Sibling discounts** ([src/promises/discounts.stet](src/promises/discounts.stet))
- The child with the highest fee gets no discount, even if one was agreed. Of equal fees, the older
  child's counts as the highest. (`highest_fee_is_undiscounted`, `have_their_percents`)
- Every other child gets their agreed percentage, or else the center's for the second highest fee, the
  third, and so on. (`have_their_percents`)
- An agreed discount above 0 is either the child's percentage or their `not_applied`, and never both.
  Only the child with the highest fee has a `not_applied`. Its line on the page is only tested.
  (`no_agreed_discount_vanishes`, `have_their_percents`)
- A discount is that percentage of the child's fee, to the nearest cent, and never comes off meals.
  (`discounts_only_come_off_care`)
- Adding, changing or dropping an agreed discount changes no other child's discount, and nothing that's
  claimed for funded hours. (`agreements_change_nothing_else`, in src/across_bills/agreed_discounts.stet)

**Subsidies and employers' contributions** ([src/promises/payments.stet](src/promises/payments.stet))
- Each has one turn to pay, in the order listed, with subsidies first. (`subsidies_then_employers_paid`,
  `subsidies_come_first`)
- Each pays its percent of what's then owed toward the costs that it covers, to the nearest cent, or its
  `up_to` if that's less. One that names a child only pays for that child.
  (`subsidies_then_employers_paid`, `nobody_overpays`, and the claims on `Account` in src/account.stet)
- The same subsidy never pays for a child twice on one bill. "The same" means the same funder, `covers`,
  `percent` and `up_to`. **If any of those differ, or it's also listed as an employer's contribution,
  both listings pay.** (`no_subsidy_pays_twice`)

**From one bill to the next** ([src/promises/next_bill.stet](src/promises/next_bill.stet))
- Unless the bill ends on a Sunday, `carryover` has the minutes that each scheme has used in the bill's
  last week. Those are this bill's, plus the grant's `minutes_used` if the bill started in that week.
  (`carries_last_week`)
- `allowance_carryover` has just the allowances that have started by the bill's last day and end after
  it. Each has its `minutes_used`, plus what this bill funded on its dates. (`carries_allowances`)
- Entries are left out of both figures, and totaled separately. A child's account has each scheme's total
  for the weeks that the bill touches, and `minutes_elsewhere` has it for an allowance's dates.
  (`shows_time_funded_elsewhere`, `carries_allowances`)
- Any number of bills in a row keep a scheme's weekly limit between them, and each of its allowances. If
  a limit changes along the way, they keep the highest one. (`weekly_limit_holds` and `allowance_holds`,
  in src/across_bills/)

## Where the proofs stop

- **Funded hours are proved never to be too many. That a family gets all that it's due is only tested.**
- The library remembers nothing between bills, and can't check what you pass on. Bills are only "in a
  row" if each starts after the one before ends, and is given its carryover. They also have to keep the
  child's name, the scheme's name and the allowance's dates.
- Otherwise a bill only knows of the entries that you list. That a late bill, or two centers, keep the
  limits and allowances by following the steps above is only tested.
- The proofs end at the `Statement`, and don't cover reading JSON, printing or the command.
- They know a child, a scheme or a funder by its name alone. Which spellings count as one name is only
  tested.
- They say when a bill is refused, but not that the refusal names the right reason or date.
- They don't rule out a crash (a panic), in which case there's no statement.

## What's only tested or checked

- Whole statements are compared with a minute-by-minute model, on random families. That's what shows
  that a family gets all the funded hours that it's due, that the earliest time and the first scheme
  are used first, that a scheme's unbroken time in a session is rounded as one line, and that a
  contribution is spread in proportion over children, care and meals.
- Random periods are cut into several bills, which have to fund the same time as one bill does.
- Two centers bill a random family piece by piece, in any order, as described above. Between them, they
  have to keep every limit and allowance, and fund no minute twice.
- So do the parts of a random period that are billed in any order, by the steps for a late bill. A test
  also bills that section's example.
- Random families with gaps in their allowances have to be refused for the child, scheme and date that
  the model finds.
- Names are respelled at random, and have to be refused as repeats just if they're the same name.
- Random statements are printed and read back, to see that the Total column adds up and that the
  hours, percentages, top-ups, totals on other bills and carryovers are right.
- The rest of the page, the JSON, the order of carried allowances, the refusals' reasons and the exit
  codes are tested by examples.
- A script bills four children for every day of fifty years, then adds two entries a day, then rates
  and 201 allowances, and then agreed discounts.
- A script adds the library to a new project, and calls it from there. Another runs this page's first
  example as it's shown, and again with a misspelled field.
- An amount can't be negative or overflow. Where the compiler doesn't prove that, it's checked at run
  time.
