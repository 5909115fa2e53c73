# Notes

## Open questions
1. **Is the "highest fee" taken before or after funded hours?** We take it after them, and without
   meals, since the spec applies discounts after funded hours. So a fully funded child doesn't use
   up the family's undiscounted place.
2. **What does a funder pay for a funded hour?** We charge it the center's own price for that part
   of the session. A funder that pays a fixed hourly rate would need a rule for the difference.
3. **Which scheme pays for an hour that two could fund?** The one that's listed first. We don't
   search for the placement that would save the parents most, so list the narrowest scheme first.
4. **Are the daily and weekly limits per scheme, or per child?** We give each of a child's schemes
   limits of its own.

## Rules that always hold
1. What we and our funders pay adds up to the bill, to the cent, and nobody's part is negative.
2. No hour of my child's day is funded twice.
3. Funded hours never go over a scheme's daily or weekly limit.
4. Funded hours only go on time that we booked, and that the scheme covers.
5. Our child with the highest fee pays the undiscounted rate.
6. Nobody pays for meals unless their funding allows it.
7. Each funder is asked for exactly what our statement says that it pays.
