# Notes

## Open questions about the spec
None.

## Rules that must always hold
1. A part without a valid declaration always counts as foreign.
2. A lot qualifies exactly when its whole cents reach the threshold of a method that its rule permits.
3. Rounding never lifts a lot over the line.
4. Every verdict and chosen method, under every shift, matches the plain version's.
5. No smaller shift changes a lot's verdict than the one that I'm told of.
6. If I get the declarations that I'm told to ask for, I save the duty that I was promised, and no
   lot's duty is promised twice.
7. A mistake in my files is pointed out, and never turned into a verdict.
8. Unless I give `--allow-unused`, a folder with a parts list or a currency that nothing uses gives no
   verdict.
9. Adding a set never changes the verdict, margin or smallest shift of a lot made before its date.
10. All of every part is counted once, and one supplier's declaration never makes another's share
    regional.
11. I'm never told to ask a supplier that I've skipped.
12. Skipping a supplier never changes a lot's verdict, margin or smallest shift.
13. Of two requests on the shortlist, I'm given the one that really rescues more duty per declaration.
14. No lot is judged against a threshold below 1%.
15. I'm never given a doubtful lot's verdict without a warning.

## Other rules
### Mistakes
- The first mistake that's found stops the run, with its file and line, and nothing is reported. They're
  looked for in this order:
  1. Mistakes in reading the files. In parts.csv, a single row's come before a set's, and sets go by part
     and then by date.
  2. Unused currencies and then unused parts lists, each in the order of its file.
  3. A skipped name that parts.csv lacks, and of several, the first that was given.
  4. A `--lot` or `--part` that isn't there.
  5. A lot's missing price, and then its missing rate or too large an amount. If it's too early for
     several parts, the one that starts last is named. `--lot` looks for these only in its own lot, and
     `--part` in none, so it counts a lot that has one.
- A name that isn't known is a mistake, even a declaration's part or supplier. So is a rule, lot or day's
  rate that's listed twice, and so is a part if parts.csv has neither `from` nor `share`.
- A lot needs a rate on or before its date only for its own amounts and the rows that it uses. A currency
  counts as used if any one part or lot is in it, and the home currency always does.
- A price has to be above 0, so that a foreign part that was supplied free can't vanish from the sum.
- A lot's sale value and each of its three costs can be at most a trillion in the home currency.
- Any mistake in a threshold's cell says how to write one.

### Reading
- Names and currency codes are compared exactly, apart from the ordinary spaces around them in a file. A
  non-breaking space is part of a name.
- A skipped name keeps its spaces, may be a former supplier's, and is checked even with `--lot`, `--csv`
  or `--part`. One that's blank or isn't known is a wrong option.
- Extra columns, empty lines and rows of blank cells below the header are ignored. But it's a mistake if
  two columns have the same name, or a row (even one of just spaces) has a different number of cells
  than the header.
- A `from` of 0000-01-01, the first date that there is, is the same as a blank.

### Rounding and ties
- Quantities and costs are rolled up to 12 places, and beyond that are rounded against the lot. A lot
  within a cent or two of its line can be tipped by the rounding of a shift alone.
- Duty is rounded down to a cent, and content down to 0.01%. Content is left out if the amount that it's
  a percentage of rounds to nothing.
- Methods that tie go in the order build-down, build-up, net cost. Shifts that tie go in the order of
  rates.csv, then foreign prices, regional prices, sale price and own costs, with up before down.
- Requests that tie go to the one with fewer declarations, and then by the order of parts.csv. Of
  products with as much duty left to rescue, the first in rules.csv is shortlisted.

### Requests
- A declaration's dates run from the first lot that relies on it to the last, even if another supplier
  had the part in between.
- Nobody is asked to declare a part for a lot if its supplier has declared it foreign on that lot's date.
- A lot prompts no request, and adds nothing to its product's duty left to rescue, if it has no duty to
  save or can't be rescued without a skipped supplier.

### Worksheets and warnings
- A worksheet says "declared by another supplier" of a row if only other suppliers have declared its
  part, even one that shares it.
- A worksheet lists the first three changes under each shift, and counts the rest.
- Where a worksheet shows two sale values, the lower one decides whether the lot is doubtful. That
  warning comes after those of unused names, which have one each, and before the output.
