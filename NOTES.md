# Notes

## Open questions about the spec
- **Which methods are there?** The spec names none. There are the usual three: build-down, build-up
  and net cost. A rule about a change of tariff heading isn't checked.
- **Does a subassembly that qualifies count as wholly regional?** Some agreements allow that. Here it
  doesn't: a foreign part stays foreign however deep it sits, which can only understate the content.
- **What makes a declaration valid?** It comes from the supplier that the part is bought from, and its
  dates cover the day of production. If two valid ones disagree, the part is foreign.
- **What is "how little would make it fail"?** Two things: the margin in cents, and the smallest shift
  of one exchange rate or one kind of price. Shifts of several things at once aren't searched.
- **Can a part have several prices or suppliers?** No. Give each its own part number.

## Rules that must always hold
1. A part without a valid declaration always counts as foreign.
2. A lot qualifies exactly when its whole cents reach the threshold of a method that its rule permits.
3. Rounding never lifts a lot over the line.
4. Every verdict and chosen method, under every shift, matches the plain version's.
5. No smaller shift changes a lot's verdict than the one that I'm told of.
6. If I get the declarations that I'm told to ask for, I save the duty that I was promised, and no
   lot's duty is promised twice.
7. A mistake in my files is pointed out, and never turned into a verdict.
