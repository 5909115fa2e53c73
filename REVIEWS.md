# Reviews

## 2027-01-08, of b55ead0

**No bug found.**

### What was tried
- 4,000 random families, against a new minute-by-minute model that isn't committed. They had tied fees,
  agreed discounts, rates, overlapping allowances, entries, month-end birthdays and leap days. Every
  funded line, discount, payment, claim and carryover matched, and each page added up.
- 400 of them cut into bills of one to four days, passing the carryovers on. They funded the same lines.
- 500 through a separate caller, which saved each input and statement as JSON and read it back.
- Odd numbers, dates and times, repeated and unknown fields, control characters in names, no children,
  and prices at the limit. Files that were empty, cut short, doubled, swapped, linked or piped, and a
  full disk. Each gave the right bill, or a refusal with the right exit code.
- Eight children for fifty years take 1.4 s. 2,000 children for five days, or four for a year with 200
  schemes and 200 subsidies, take under 0.2 s.

### For the owner to decide
These follow the rules as they're written, but can cost someone money, and none gives a warning. Each
starts from the demo.

1. **An agreed discount is dropped when that child has the highest fee** (NOTES.md's open question).
   With 25 agreed, Ada gets 24.38 off. Add a morning on 8 January, and she gets nothing, while Ben gets
   the list's 12.60. As an only child she never gets it. Should it apply, or should the page say why not?
2. **README.md's steps for a late bill can overspend an allowance.** Bill Ada alone, for full days, with
   33000 of 34200 minutes used. Bill 6 to 10 January (booked on the 7th), and then 11 to 17 January (the
   11th, 12th and 14th), which reaches 34200. Now bill the 4th and 5th late, with 33000 used, listing
   "what the rest of the week has already had". It funds 540 more minutes, and claims 58.50 for them.
   With the later week's time listed too, it rightly funds none. Should the steps ask for that?
3. **A subsidy that's listed again on other terms pays again.** Add the fund's 40% a second time with an
   `up_to` of 120, as when its cap has been raised. It's asked for 136.80, which is over either cap.
   Copy the demo's listing unchanged into `employer_contributions`, and it's asked for 119.83. Should
   these be refused?
4. **A scheme has no allowance once the listed one ends.** Give Ada just a spent allowance that ended
   on 2026-12-31, as if nobody had added the new year's. The council is still asked for 97.50, and
   nothing is carried over. Should a grant that has allowances need one for each funded date?
5. **Two centers each get the full limits unless the caller lists the other's time.** Ada's Monday and
   Tuesday on one bill, and Thursday and Friday on another, get 24 hours of her 15.
6. **`up_to` starts again on each bill.** With a cap of 20, the fund pays 20.00 for the week, or 38.20 if
   the week is cut after Tuesday.
7. **A midweek birthday gives two schemes' weekly limits.** Let Ada turn three on 6 January, with five
   full days and a like scheme for under-threes. She gets 27 hours, where each scheme allows 15.
   README.md says how to avoid it.

## 2027-01-08, second review, of daa1364

**One small bug found.** It only affects names in Turkish or Azerbaijani.

### The bug: a scheme or a subsidy that's repeated in Turkish capitals pays twice
In Turkish, the capital of i is İ, and the capital of ı is I. Each input starts from the demo.

- **Input:** Name Ada's scheme `Okul Öncesi`, and list the same grant again as `OKUL ÖNCESİ`.
  **It gave** a bill, with exit code 0. Ada gets 21 hours of her 15, and the council is asked for 136.50
  in place of 97.50.
- **Input:** Name the subsidy's funder `Kadıköy Belediyesi`, and list the same subsidy again for
  `KADIKÖY BELEDİYESİ`. **It gave** a bill, with exit code 0, and claims of 85.50 and 51.30. That's 136.80,
  against a cap of 100. The parents owe 65.95 in place of 117.25.

**The right answer** to both is a refusal, with exit code 1, as for `Preschool` and `PRESCHOOL`. NOTES.md
says that two names are the same even if they differ in case, and that the same subsidy never pays twice.

### What was tried
- 1,500 random families with no agreed discount, against a build from before the last ticket (f54798a).
  The JSON and the page were the same, apart from `minutes_elsewhere` and its words, as the ticket asks.
- 600 of them, changed in one way at a time. Shuffling bookings, entries and prices changed nothing, and
  nor did replacing the center's list with the same agreed percentages. One more contribution never
  raised what the parents owe.
- 25 pairs of names that are nearly alike, in several scripts, and a page with right-to-left text, wide
  characters, line breaks and six-figure amounts.
- `null`, empty and mistyped values in a grant's and a subsidy's optional fields, 22 odd values of
  `sibling_discount`, repeated session names, other encodings and wrong options.
- Weeks across a new year and across 1970, and in the years 1 and 9999.
- README.md's sample caller, from another project. It read a statement that the older build had saved,
  and refused those in which an account or a claim had been edited so that it didn't add up.
- Ten years of 15-minute sessions, with 146,000 bookings, 36,500 entries and 522 allowances, take 0.9 s.

I didn't check what README.md calls proved, since the first review did.

### For the owner to decide
The seven above still stand. These also follow the rules as they're written, but can cost someone money,
and none gives a warning. Each starts from the demo.

8. **A curly apostrophe makes another name.** List the subsidy for both `Children's Fund` and
   `Children’s Fund`, as when one was typed and one pasted, and 136.80 is claimed. A scheme that's
   repeated that way gets 21 hours of its 15. Greek capitals make another name too, since they drop their
   accents (`Δήμος Αθηναίων`, `ΔΗΜΟΣ ΑΘΗΝΑΙΩΝ`). Should these count as one name?
9. **A bill that's made again loses its funding if its own time is listed as entries.** That's easy to do
   from one list of all that's been funded. Give Ada the demo's three funded lines as entries. The council
   is asked for nothing, and the parents owe 197.40 in place of 117.25. She can't be at two centers at
   once, so should an entry during a booking be refused?
10. **An entry with the wrong year uses no limit, and isn't shown.** Book Ada on 7 and 8 January, and date
    her two entries of 6 hours 2026-01-04 and 2026-01-05. She gets 12 hours where 3 were left. Should the
    page list entries that count against nothing?
11. **Time that's in both `minutes_used` and an entry counts twice.** Start the bill on Tuesday with 360
    used, and list Monday's 6 hours as an entry too. The parents owe 83.30 in place of 59.90.
12. **Short bills can lose the sibling discount.** With no funding, book Ada's full days on Monday and
    Tuesday, and Ben's on Thursday and Friday. One bill is 311.00, and two that are cut after Tuesday come
    to 324.00.
13. **Funding for one child can raise what the parents owe,** which follows from 1. Agree 50 for Ada, and
    they owe 93.85. Give Ben 4 funded hours as well, and they owe 98.26, since Ada now has the highest fee.
14. **Help isn't placed where it saves the parents most.** Add a like scheme that pays 2.00 an hour, with a
    top-up of 4.50. They owe 132.64 if it's listed first, 110.77 if it's last, and 117.25 without it. With
    just a subsidy of 39.00 for care and meals, and an employer who pays all care, they owe 32.99 for
    meals, which the subsidy could have covered.
15. **An employer's contribution that's pasted twice pays twice.** Acme is asked for 89.10, against its 50.
16. **An empty `terms` or `weekdays` means never, though leaving it out means always.** With `"terms": []`,
    as a form might send, Ada gets no hours and the parents owe 197.40. README.md doesn't say so. Should
    an empty list be refused?
17. **Only the command refuses an unknown field.** A caller that uses `json.decode` on a family with
    `fundedHours` gets the same 197.40. Should README.md tell callers to use `json.decode_strict`?

## 2027-01-08, the owner's answers

The bug is fixed. So are 1 (the page says why the discount isn't applied), 2, 4, 16 and the apostrophes
in 8. The other questions are settled as the program stands.
