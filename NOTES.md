# Notes

## Rules that always hold
1. What we and our funders pay adds up to the bill, to the cent, and nobody's part is negative. Each
   funder is asked for exactly what our statement says that it pays, line by line.
2. No minute of my child's day is funded twice, whether on this bill or on one that it's told about.
3. A bill never takes a scheme over its daily limit, its weekly limit or an allowance, counting
   `minutes_used` and the time funded elsewhere. So the limits hold between bills, as long as each is
   told of those already made: by the carryover, for ones that end before it starts, or by
   `funded_elsewhere`. If a grant has allowances, every minute that it funds counts against at least one.
4. Funded hours only go on time that we booked, and that the scheme covers, and never on a session
   whose care is free for that child on that day.
5. A funder never pays more than its rate, or than its time's share of the session's price, and we're
   never charged more for that time than its top-up rate allows. The funder's part, the top-up and
   what's waived make up that share exactly.
6. Our child with the highest fee pays the undiscounted rate, even if they have an agreed discount.
7. An agreed discount above 0 is either given or shown as not applied, and never both. It never comes
   off meals, and never changes another child's discount or what's claimed for funded hours.
8. Nobody pays for meals unless their funding allows it.
9. Each listed contribution pays at most once, within its percent and its `up_to`, and subsidies pay
   before employers.
10. The same scheme or subsidy never pays twice on one bill, in any of the spellings that count as one
    name.

## Other rules
These are the ones that neither SPEC.md nor README.md gives.

### Dates, sessions and rounding
- A week runs from Monday to Sunday. Unused hours don't pass to the next week.
- Age is in whole months on the day of the session, so a price or a scheme changes on the birthday.
  If a month has no such day, it changes on the 1st of the next.
- Times are by the center's wall clock, and a session can't run past midnight. Its meals are always
  charged with it.
- Amounts round to the nearest cent, and half a cent rounds up. A discount is rounded once for each
  child, a contribution once for the family, and each rate once for each funded line, which is one
  scheme's unbroken time in one session. So a line can be up to half a cent over its exact rate.

### Funded hours
- If two schemes could fund a minute, the one that's listed first pays, even if another order would
  save the parents more. Rates play no part in that, so a scheme whose rate is 0 still takes its time.
- A missing `top_up_rate` counts as 0. Discounts and contributions apply to a top-up as care.
- An allowance includes its `first` and `last` dates, and where allowances overlap, all apply. Hours
  stop at the minute that one runs out, and a later scheme may take over.
- An entry uses up its scheme's limits on its date and in its week, and each allowance that holds its
  date, before the bill places any hours. That's so even if it's outside the period, or the scheme
  wouldn't cover its time. Nothing is charged or claimed for it, and a session that's booked at its time
  is charged as usual.
- If entries or `minutes_used` go over a limit or an allowance, nothing is left of it, and the bill is
  still made.
- Carryovers, and an account's totals of entries, are in the input's order. An allowance is carried over
  even on a Sunday, and its `minutes_elsewhere` includes entries after the period. A scheme with no
  entries in the period's weeks has no total.

### Sibling discounts
- Children rank by their fee for the whole bill, with top-ups and without meals, whatever was agreed for
  them. Of twins with equal fees, the one who's listed first ranks higher.
- The last discount in the center's list also goes to any further children.
- The center bears the discounts, so they lower the bill and aren't claimed from anyone.
- A discount that comes to 0.00 has no line on the page, even if it was agreed. It counts as given, so
  the statement has its `percent`, and `not_applied` is 0.

### Contributions and claims
- A contribution is spread over the children, and over care and meals, in proportion to what's owed,
  even if that leaves less for a later one to pay. A spare cent goes to the child who lost most by
  rounding, or to the first of those who tie.
- `up_to` is for one bill, so a period that's cut into two bills can claim it twice.
- An employer's contribution may be listed twice, and pays twice.
- Help that exceeds what's owed is never paid out or carried forward.
- A funder has one claim, however many ways it pays.

### Refusals
No bill is made if:
- a booking is outside the period, before the child's birth, for an unknown session or for an age with
  no price, or overlaps another of that child's.
- a grant has `minutes_used` above 0 on a bill that starts on a Monday, or a `top_up_rate`, even of 0,
  and no `hourly_rate`.
- a grant has two allowances with the same dates, or one with `minutes_used` above 0 that starts on or
  after the period's first day.
- an entry's scheme isn't exactly one of that child's, or two of a child's entries overlap, whatever
  their schemes and however far they are from the period. Entries may touch.
- a contribution names an unknown child.
- the full price is too large to add up.

A period or an allowance that ends before it starts is refused as the JSON is read, and so is a
`sibling_discount` that's out of range or has over two decimals.

A refusal of a grant or an allowance names the child and the scheme, and one of an entry names the child
and its date. In looking for a repeated subsidy, a missing `percent` counts as 100, and the refusal names
the funder as the later listing spells it. A booked date that lacks an allowance is refused after every
other reason, for the first such grant in the input, with that grant's earliest date.
