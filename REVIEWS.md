# Reviews

## 2027-01-08, of b55ead0

**No bug found.**

### What was tried
- 4,000 random families, against a new minute-by-minute model that isn't committed. They had tied fees,
  agreed discounts, rates, overlapping allowances, entries, month-end birthdays and leap days. Every
  funded line, discount, payment, claim and carryover matched, and each page added up.
- 400 of them cut into bills of one to four days, passing the carryovers on. They funded the same lines.
- 500 through a separate caller, which saved each input and statement as JSON and read it back.
- Odd numbers, dates and times, repeated and unknown fields, control characters in names, no children,
  and prices at the limit. Files that were empty, cut short, doubled, swapped, linked or piped, and a
  full disk. Each gave the right bill, or a refusal with the right exit code.
- Eight children for fifty years take 1.4 s. 2,000 children for five days, or four for a year with 200
  schemes and 200 subsidies, take under 0.2 s.

### For the owner to decide
These follow the rules as they're written, but can cost someone money, and none gives a warning. Each
starts from the demo.

1. **An agreed discount is dropped when that child has the highest fee** (NOTES.md's open question).
   With 25 agreed, Ada gets 24.38 off. Add a morning on 8 January, and she gets nothing, while Ben gets
   the list's 12.60. As an only child she never gets it. Should it apply, or should the page say why not?
2. **README.md's steps for a late bill can overspend an allowance.** Bill Ada alone, for full days, with
   33000 of 34200 minutes used. Bill 6 to 10 January (booked on the 7th), and then 11 to 17 January (the
   11th, 12th and 14th), which reaches 34200. Now bill the 4th and 5th late, with 33000 used, listing
   "what the rest of the week has already had". It funds 540 more minutes, and claims 58.50 for them.
   With the later week's time listed too, it rightly funds none. Should the steps ask for that?
3. **A subsidy that's listed again on other terms pays again.** Add the fund's 40% a second time with an
   `up_to` of 120, as when its cap has been raised. It's asked for 136.80, which is over either cap.
   Copy the demo's listing unchanged into `employer_contributions`, and it's asked for 119.83. Should
   these be refused?
4. **A scheme has no allowance once the listed one ends.** Give Ada just a spent allowance that ended
   on 2026-12-31, as if nobody had added the new year's. The council is still asked for 97.50, and
   nothing is carried over. Should a grant that has allowances need one for each funded date?
5. **Two centers each get the full limits unless the caller lists the other's time.** Ada's Monday and
   Tuesday on one bill, and Thursday and Friday on another, get 24 hours of her 15.
6. **`up_to` starts again on each bill.** With a cap of 20, the fund pays 20.00 for the week, or 38.20 if
   the week is cut after Tuesday.
7. **A midweek birthday gives two schemes' weekly limits.** Let Ada turn three on 6 January, with five
   full days and a like scheme for under-threes. She gets 27 hours, where each scheme allows 15.
   README.md says how to avoid it.
