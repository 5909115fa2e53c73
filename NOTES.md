# Notes

## Open questions
1. **Should the page show an agreed discount that comes to 0.00?** A child who doesn't rank first may have
   a fee of 0, as when it's all funded. Today their discount counts as given: the statement has its
   `percent`, and `not_applied` is 0. But the page has no line for it, as for any discount of 0.00.

## Rules that always hold
1. What we and our funders pay adds up to the bill, to the cent, and nobody's part is negative.
2. No minute of my child's day is funded twice, whether on this bill or on one that it's told about.
3. A bill never takes a scheme over its daily or weekly limit, counting `minutes_used` and the time
   funded elsewhere. So the limits hold in a week that's split between bills, as long as each is told
   of those already made: by the carryover, for ones that end before it starts, or by
   `funded_elsewhere`.
4. Funded hours only go on time that we booked, and that the scheme covers, and never on a session
   whose care is free for that child on that day.
5. Our child with the highest fee pays the undiscounted rate, even if they have an agreed discount.
6. Nobody pays for meals unless their funding allows it.
7. Each funder is asked for exactly what our statement says that it pays, line by line.
8. A funder never pays more than its rate, or than its time's share of the session's price. Its part,
   the top-up and what's waived make up that share exactly.
9. Each listed contribution pays at most once, within its percent and its `up_to`, and subsidies pay
   before employers.
10. The same scheme or subsidy never pays twice on one bill, in any of the spellings that count as one
    name.
11. We're never charged more for funded time than its top-up rate allows.
12. A bill never takes a scheme over an allowance, counting the allowance's `minutes_used` and the time
    funded elsewhere on its dates.
13. An agreed discount never changes another child's sibling discount, or what's claimed for funded
    hours.
14. An agreed discount never comes off meals.
15. If a grant has allowances, every minute that it funds counts against at least one of them.
16. An agreed discount above 0 is always either given or shown as not applied, and never both.

## Other rules
- A week runs from Monday to Sunday. Unused hours don't pass to the next week.
- Age is in whole months on the day of the session, so a price or a scheme changes on the birthday.
  If a month has no such day, it changes on the 1st of the next.
- Times are by the center's wall clock, and a session can't run past midnight.
- A session's meals are always charged with it. Funded hours and discounts never apply to them.
- A funded line is one scheme's unbroken time in one session, and its price is its share of the
  session's price. A funder with no `hourly_rate` pays all of that.
- A funder with an `hourly_rate` pays that for the line, or the price if that's less. The top-up is
  `top_up_rate` (0 if missing) for the line, or the rest of the price if that's less. The center waives
  what's left, which lowers the bill and is claimed from nobody.
- A top-up is part of the child's fee. It counts in ranking siblings, and discounts and contributions
  apply to it as care.
- Rates don't change where hours are placed, so a scheme whose rate is 0 still takes its time.
- If two schemes could fund a minute, the one that's listed first pays, even if another order would
  save the parents more.
- Limits are per scheme, and not per child, since some schemes are meant to add up.
- An allowance limits a scheme's minutes from its `first` date to its `last`, inclusive, on top of the
  daily and weekly limits. Where allowances overlap, all apply.
- If several grants lack an allowance for a booked date, the refusal names the first in the input, with
  its own earliest date. Any other reason to refuse the bill comes before that.
- Hours stop at the minute that an allowance runs out, and a later scheme may take over. If it's
  already overspent, the bill is still made.
- `allowance_carryover` has each allowance that has started by the period's last day and ends after it,
  in the input's order, even on a Sunday. Its `minutes_used` includes this bill's.
- A carried allowance's `minutes_elsewhere` totals the child's entries for that scheme on its dates, even
  those after the period. The page adds it to the allowance's line if it's above 0.
- An entry in `funded_elsewhere` uses up its scheme's limits on its date and in its week, and each
  allowance that holds its date, before the bill places any hours. It counts even if it's outside the
  period, or the scheme wouldn't cover that time. If entries go over a limit, nothing is left of it,
  and the bill is still made.
- Entries count on top of a grant's or an allowance's `minutes_used`, and never go into the `minutes_used`
  that's carried over.
- Nothing is charged or claimed for an entry. A session that's booked at its time is charged as usual.
- A child's account totals each scheme's entries in the weeks that the period touches, in the order
  of the child's grants. A scheme with no entries in those weeks has no total.
- The highest fee is taken after funded hours, and without meals.
- Fees are compared over the whole bill. Of two equal fees, the older child's ranks higher, and of
  twins, the one who's listed first.
- The last sibling discount in the list also goes to any further children.
- A child's `sibling_discount` replaces their percentage from the center's list, even if it's 0 or there's
  no list. The child keeps their place in the ranking. The one who ranks first gets no discount, even
  if a sibling's fee is equal.
- A `sibling_discount` that's outside 0 to 100, or has over two decimals, is refused when the JSON is read.
- The center bears the sibling discounts, so they lower the bill and aren't claimed from anyone.
- Amounts round to the nearest cent, and half a cent rounds up. A discount is rounded once for each
  child, a contribution once for the family, and each rate once for each funded line. So a line can be
  up to half a cent over its exact rate.
- A contribution is spread over the children, and over care and meals, in proportion to what's owed,
  even if that leaves less for a later one to pay. A spare cent goes to the child who lost most by
  rounding, or to the first of those who tie.
- `up_to` is for one bill, so a period that's cut into two bills can claim it twice.
- An employer's contribution may be listed twice, and pays twice.
- Help that exceeds what's owed is never paid out or carried forward.
- A funder has one claim, however many ways it pays. Its name has to match exactly, and so does the
  name of a booking's session or a contribution's child.
- No bill is made if a booking is outside the period, before the child's birth, for an unknown
  session, for an age with no price, or overlaps another of that child's.
- Nor is one made if two children or two of a child's schemes share a name, a contribution names an
  unknown child, a grant has `minutes_used` above 0 on a bill that starts on a Monday, or lacks it on
  one that starts on another day, or the full price is too large to add up.
- Nor is one made if a grant has a `top_up_rate`, even of 0, and no `hourly_rate`, or two allowances
  with the same dates. An allowance needs `minutes_used` if it starts before the period and reaches
  into it, and can't have any above 0 if it starts on or after the period's first day. These refusals
  name the child and the scheme.
- An allowance can't end before it starts. As with a period, that's refused when the JSON is read.
- Nor is one made if an entry's scheme isn't exactly one of that child's, or two of a child's entries
  overlap, whatever their schemes and however far they are from the period. Entries may touch. The
  refusal names the child and the entry's date.
- Nor is one made if a subsidy is listed twice: the funders share a name, `covers`, `percent` and
  `up_to` are all the same, and the listings name the same child or either is for the whole family. A
  missing `covers` counts as `care`, and a missing `percent` as 100. The refusal names the funder, as
  the later listing spells it.
- The command also refuses JSON that has an unknown field.
