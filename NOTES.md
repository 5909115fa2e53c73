# Notes

## Open questions
1. **Is the "highest fee" taken before or after funded hours?** We take it after them, and without
   meals, since the spec applies discounts after funded hours. So a fully funded child doesn't use
   up the family's undiscounted place.
2. **What does a funder pay for a funded hour?** We charge it the center's own price for that part
   of the session. A funder that pays a fixed hourly rate would need a rule for the difference.
3. **Which scheme pays for an hour that two could fund?** The one that's listed first. We don't
   search for the placement that would save the parents most, so list the narrowest scheme first.
4. **Are the daily and weekly limits per scheme, or per child?** We give each of a child's schemes
   limits of its own. So in the week that a child moves from one 15-hour scheme to the next, they can
   get 30 hours. The alternative is a limit for the child, across their schemes.
5. **Should a family-wide contribution be steered to leave room for later ones?** We spread it in
   proportion, so a later one for a single child, or for care alone, may find less left to pay. To
   avoid that, list the narrowest first. Employers always come after subsidies.
6. **Is a contribution that's listed twice a mistake?** We let each listing pay, up to its own `up_to`,
   since both parents may have the same benefit from one employer. That reason doesn't fit a subsidy,
   but one that's listed twice pays twice too. The alternative is to refuse a repeated subsidy.
7. **Can a child have two bills for the same days, as at two centers of the chain?** We suppose not.
   Each would get the full daily and weekly limits, and a bill that starts on a Monday refuses
   `minutes_used`. The same goes for a late bill for the start of a week. For now, lower the second
   bill's limits by hand. The alternative is to give each bill the time that's already been funded.
8. **Is `up_to` for a bill, or for a week or a month?** We take it for each bill, so a period that's cut
   into two bills can claim it twice. The alternative is a carryover, as for funded hours.
9. **Should a free session use up funded hours?** We let it, and its funder gets a line for 0.00. So
   a free trial day on Monday can leave fewer hours for the days that are paid for. The alternative is
   to skip sessions whose care is free.

## Rules that always hold
1. What we and our funders pay adds up to the bill, to the cent, and nobody's part is negative.
2. No hour of my child's day is funded twice.
3. Funded hours never go over a scheme's daily or weekly limit, even in a week that's split between
   bills, as long as each starts after the one before ends, and is given the carryover.
4. Funded hours only go on time that we booked, and that the scheme covers.
5. Our child with the highest fee pays the undiscounted rate.
6. Nobody pays for meals unless their funding allows it.
7. Each funder is asked for exactly what our statement says that it pays, line by line.
8. Funded time costs its funder just that time's share of the session's price.
9. Each listed contribution pays at most once, within its percent and its `up_to`, and subsidies pay
   before employers.

## Other rules
- A week runs from Monday to Sunday. Unused hours don't pass to the next week.
- Age is in whole months on the day of the session, so a price or a scheme changes on the birthday.
  If a month has no such day, it changes on the 1st of the next.
- Times are by the center's wall clock, and a session can't run past midnight.
- A session's meals are always charged with it. Funded hours and discounts never apply to them.
- Funded time is worth its share of the session's price, so a fully funded session's care is free.
- Fees are compared over the whole bill. Of two equal fees, the older child's ranks higher, and of
  twins, the one who's listed first.
- The last sibling discount in the list also goes to any further children.
- The center bears the sibling discounts, so they lower the bill and aren't claimed from anyone.
- Amounts round to the nearest cent, and half a cent rounds up. A discount is rounded once for each
  child, and a contribution once for the family.
- A contribution is spread over the children, and over care and meals, in proportion to what's owed.
  A spare cent goes to the child who lost most by rounding, or to the first of those who tie.
- Help that exceeds what's owed is never paid out or carried forward.
- A funder has one claim, however many ways it pays. Its name has to match exactly, and so does the
  name of a booking's session or a contribution's child.
- No bill is made if a booking is outside the period, before the child's birth, for an unknown
  session, for an age with no price, or overlaps another of that child's.
- Nor is one made if two children or two of a child's schemes share a name, a contribution names an
  unknown child, a bill that starts on a Monday has `minutes_used` above 0, one that starts on another
  day lacks `minutes_used`, or the full price is too large to add up.
- Two children or schemes share a name even if it differs in case, in extra or unusual spaces, in
  invisible characters, or in how an accent was typed. "Zoe" and "Zoë" are different names.
- The command also refuses JSON that has an unknown field.
