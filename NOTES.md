# Notes

## Open questions about the spec
- **What should happen to a tree that's too deep to pad?** The spec gives every tree a complete
  array, but one of depth 40 would need 16 TiB. If an ensemble's complete trees would pass
  `--max-slots`, they aren't built. The program says so, and goes on with the other two layouts.
- **Which side does a value equal to the threshold take, and at what precision?** It goes right,
  and all numbers are 32-bit floats, as in XGBoost. An exporter for a library that tests `<=` has to
  write the next float above each threshold.
- **What does "across tree depths" mean for a trained ensemble,** whose trees mostly have one depth?
  The same trees are also timed cut short at smaller depths. Only the uncut trees decide the
  recommendation.

## Rules that must always hold
1. For every row, all three layouts reach the same leaf of each tree, and so give the same score.
2. A tree of depth d becomes a complete array of exactly 2^(d+1) − 1 slots.
3. A padding slot always leads to the leaf that its parent would reach.
4. A missing feature follows its node's default direction, in every layout.
5. A tree with a child index that points outside it is rejected, with that node's line number.
6. I'm never told to keep a layout that measured slower overall than another.
