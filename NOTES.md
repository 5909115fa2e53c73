# Notes

## Open questions
1. **Is a subsidy a repeat if it's listed once for the family and once for a child?** We say no, since
   their `child` differs, so both pay. That's so even for an only child, where the two listings mean
   the same. The alternative is to refuse equal terms whenever they cover a child in common.

## Rules that always hold
1. What we and our funders pay adds up to the bill, to the cent, and nobody's part is negative.
2. No minute of my child's day is funded twice, whether on this bill or on one that it's told about.
3. A bill never takes a scheme over its daily or weekly limit, counting `minutes_used` and the time
   funded elsewhere. So the limits hold in a week that's split between bills, as long as each is told
   of those already made: by the carryover, for ones that end before it starts, or by
   `funded_elsewhere`.
4. Funded hours only go on time that we booked, and that the scheme covers, and never on a session
   whose care is free for that child on that day.
5. Our child with the highest fee pays the undiscounted rate.
6. Nobody pays for meals unless their funding allows it.
7. Each funder is asked for exactly what our statement says that it pays, line by line.
8. Funded time costs its funder just that time's share of the session's price.
9. Each listed contribution pays at most once, within its percent and its `up_to`, and subsidies pay
   before employers.
10. The same subsidy never pays twice on one bill.

## Other rules
- A week runs from Monday to Sunday. Unused hours don't pass to the next week.
- Age is in whole months on the day of the session, so a price or a scheme changes on the birthday.
  If a month has no such day, it changes on the 1st of the next.
- Times are by the center's wall clock, and a session can't run past midnight.
- A session's meals are always charged with it. Funded hours and discounts never apply to them.
- A funder pays the center's own price for funded time, which is its share of the session's price. So
  a fully funded session's care costs the parents nothing.
- If two schemes could fund a minute, the one that's listed first pays, even if another order would
  save the parents more.
- Limits are per scheme, and not per child, since some schemes are meant to add up.
- An entry in `funded_elsewhere` uses up its scheme's limits on its date and in its week, before the
  bill places any hours. It counts even if it's outside the period, or the scheme wouldn't cover that
  time. If entries go over a limit, nothing is left of it, and the bill is still made.
- Entries count on top of `minutes_used`, and never go into the carryover.
- Nothing is charged or claimed for an entry. A session that's booked at its time is charged as usual.
- A child's account totals each scheme's entries in the weeks that the period touches, in the order
  of the child's grants. A scheme with no entries in those weeks has no total.
- The highest fee is taken after funded hours, and without meals.
- Fees are compared over the whole bill. Of two equal fees, the older child's ranks higher, and of
  twins, the one who's listed first.
- The last sibling discount in the list also goes to any further children.
- The center bears the sibling discounts, so they lower the bill and aren't claimed from anyone.
- Amounts round to the nearest cent, and half a cent rounds up. A discount is rounded once for each
  child, and a contribution once for the family.
- A contribution is spread over the children, and over care and meals, in proportion to what's owed,
  even if that leaves less for a later one to pay. A spare cent goes to the child who lost most by
  rounding, or to the first of those who tie.
- `up_to` is for one bill, so a period that's cut into two bills can claim it twice.
- An employer's contribution may be listed twice, and pays twice.
- Help that exceeds what's owed is never paid out or carried forward.
- A funder has one claim, however many ways it pays. Its name has to match exactly, and so does the
  name of a booking's session or a contribution's child.
- No bill is made if a booking is outside the period, before the child's birth, for an unknown
  session, for an age with no price, or overlaps another of that child's.
- Nor is one made if two children or two of a child's schemes share a name, a contribution names an
  unknown child, a bill that starts on a Monday has `minutes_used` above 0, one that starts on another
  day lacks `minutes_used`, or the full price is too large to add up.
- Nor is one made if an entry's scheme isn't exactly one of that child's, or two of a child's entries
  overlap, whatever their schemes and however far they are from the period. Entries may touch. The
  refusal names the child and the entry's date.
- Nor is one made if a subsidy is listed twice: the funders share a name, and `child`, `covers`,
  `percent` and `up_to` are all the same. A missing `covers` counts as `care`, and a missing `percent`
  as 100. The refusal names the funder, as the later listing spells it.
- Two children, schemes or repeated subsidies' funders share a name even if it differs in case, in
  extra or unusual spaces, in invisible characters, or in how an accent was typed. "Zoe" and "Zoë" are
  different names.
- The command also refuses JSON that has an unknown field.
