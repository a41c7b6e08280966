# Notes

## Open questions about the spec
None.

## Rules that must always hold
1. A part without a valid declaration always counts as foreign.
2. A lot qualifies exactly when its whole cents reach the threshold of a method that its rule permits.
3. Rounding never lifts a lot over the line.
4. Every verdict and chosen method, under every shift, matches the plain version's.
5. No smaller shift changes a lot's verdict than the one that I'm told of.
6. If I get the declarations that I'm told to ask for, I save the duty that I was promised, and no
   lot's duty is promised twice.
7. A mistake in my files is pointed out, and never turned into a verdict.
8. Unless I give `--allow-unused`, a folder with a parts list or a currency that nothing uses gives no
   verdict.
9. Adding a set never changes the verdict, margin or smallest shift of a lot made before its date.
10. All of every part is counted once, and one supplier's declaration never makes another's share
    regional.
11. I'm never told to ask a supplier that I've skipped.
12. Skipping a supplier never changes a lot's verdict, margin or smallest shift.
13. Of two requests on the shortlist, I'm given the one that really rescues more duty per declaration.
14. No lot is judged against a threshold below 1%.
15. I'm never given a doubtful lot's verdict without a warning.

## Other rules
- The methods are build-down, build-up and net cost, and there's no rule about tariff headings. A
  foreign part stays foreign in any subassembly, however deep, even in one that would qualify.
- A declaration is valid for a row of parts.csv if it comes from that row's supplier, and its dates
  cover the day of production. If two valid ones disagree, the row is foreign.
- A part's rows with the same `from` are a set, which holds until the next set replaces all of it. Its
  shares add up to exactly 100, and it names no supplier twice. A lot uses each part's set for its
  date, with each row rounded by itself. A lot from before a part's first set is a mistake.
- A mistake in a set is pointed out after any in a single row of parts.csv, by part and then by date.
  A `from` of 0000-01-01, the first date that there is, is the same as a blank.
- If a lot is too early for several of its parts, the one that starts last is named. That comes before
  a missing rate in the same lot.
- In requests, one part from one supplier is one declaration. Its dates run from the first lot that
  relies on it to the last, even if another supplier had the part in between.
- A worksheet says "declared by another supplier" of a row if only other suppliers have declared its
  part, even one that shares it.
- `--part` checks the files as `--lot` does, and counts a lot even if judging it would find a mistake.
- "How little would make it fail" is the margin in cents, and the smallest shift of one exchange rate
  or one kind of price. One shifts at a time, and never the home currency.
- A shift moves the lot's rounded totals. Entering the shifted prices can give totals that differ by a
  cent or two for each part, and so may give a small lot another verdict.
- The first mistake that's found stops the run, with its file and line, and nothing is reported. A
  name that isn't known is a mistake, even a declaration's part or supplier, and so is a rule, lot or
  day's rate that's listed twice. So is a part, if parts.csv has neither `from` nor `share`.
- An unused name is pointed out after any other mistake that's found while reading the files, but
  before a lot's missing price or rate or too large an amount, or a `--lot` or `--part` that isn't
  there. Currencies come before parts lists, each in the order of its file. The home currency is never
  unused.
- `--lot` checks all the files, but looks for a missing price or rate or too large an amount only in
  that lot.
- Names and currency codes are compared exactly, apart from the ordinary spaces around them. A
  non-breaking space is part of a name. A component that's listed twice in one assembly is added up.
- Extra columns, empty lines and rows of blank cells below the header are ignored. But it's a mistake if
  two columns have the same name, or a row (even one of just spaces) has a different number of cells
  than the header.
- Any mistake in a threshold's cell says how to write one, so `0.625` and `60%` do too.
- A price has to be above 0, so that a foreign part that was supplied free can't vanish from the sum.
- A rate holds until the next one, however old it is. A lot from before the first is a mistake, if it
  uses that currency.
- A lot's sale value and each of its three costs can be at most a trillion in the home currency.
- Quantities and costs are rolled up to 12 places, and beyond that are rounded against the lot.
- Duty is rounded down to a cent, and content down to 0.01%. Content is left out if what it's a share
  of rounds to nothing.
- Methods that tie go in the order build-down, build-up, net cost. Shifts that tie go in the order of
  rates.csv, then foreign prices, regional prices, sale price and own costs, with up before down.
- A lot within a cent or two of its line can be tipped by the rounding of a shift alone.
- Nobody is asked to declare a part for a lot if its supplier has declared it foreign on that lot's
  date. A lot with no duty to save prompts no request.
- Requests that tie go to the one with fewer declarations, and then by the order of parts.csv. Of
  products with as much duty left to rescue, the first in rules.csv is shortlisted. That duty leaves out
  lots that only a skipped supplier could rescue.
- With `--skip-supplier`, the requests are chosen afresh among the other suppliers' declarations, so a
  lot may be rescued by others than before. One that they can't rescue prompts no request, but still
  counts in "Lost for want of declarations".
- A skipped name that parts.csv lacks is pointed out after any mistake that's found while reading the
  files, even an unused name. It comes before a lot's missing price or rate or too large an amount, and
  a `--lot` or `--part` that isn't there. Of several, the first that was given is named. Spaces around
  it aren't dropped, and a blank one is a wrong option.
- Where a worksheet shows two sale values, the lower one decides whether the lot is doubtful. That
  warning comes after those of unused names, and before the output.
- A worksheet lists the first three changes under each shift, and counts the rest.
