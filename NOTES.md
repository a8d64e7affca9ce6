# Notes

## Open questions about the spec
- **Which counts are "stated limits"?** The spec wants to know where *each* step first overflows, and
  also that the count before a limit overflows *no* step. Both can't hold of every step, since one
  of them goes first. So a recipe has one limit, the lowest of its steps' counts, and that is
  confirmed on both sides. The other steps' counts are shown beside it. Where an earlier step has
  wrapped by then, the count is worded as "would overflow", once the earlier steps are widened.
- **What is "exact"?** The ratio that the recipe's own constants spell out. If a constant is itself
  a rough value for the hardware, the new answer is as rough.

## Rules that must always hold
1. A new answer is the exact result, rounded as I asked, or else it says that it overflowed. It never
   wraps, and it never says overflow of a result that fits.
2. Reducing a recipe to one ratio doesn't change what it converts to.
3. The count that I'm given as a limit really overflows a step of the old code, and no lower count
   overflows any. If I'm told that there's no limit, no count that my counter can hold overflows.
4. Below the limit, early division never costs me more than the bound that I'm given.
5. If I'm told where an old answer first comes up short, it's short there, and right at every lower
   count.
6. I'm never told that a counter can run for longer than it can.
