# Notes

## Open questions about the spec
- **What should happen to a tree that's too deep to pad?** The spec gives every tree a complete
  array, but one of depth 40 would need 16 TiB. If an ensemble's complete trees would pass
  `--max-slots`, they aren't built. The program says so, and goes on with the other two layouts.
- **Which side does a value equal to the threshold take, and at what precision?** It goes right,
  and all numbers are 32-bit floats, as in XGBoost. An exporter for a library that tests `<=` has to
  write the next float above each threshold.
- **What does "across tree depths" mean for a trained ensemble,** whose trees mostly have one depth?
  The same trees are also timed cut short at smaller depths. Only the uncut trees decide the
  recommendation.
- **Does every row have to be checked against the plain walk too?** The spec only asks that the
  layouts agree, and the plain walk would take longer than all three together. So they're compared
  with each other for every row, and with the plain walk for one row in each block of up to 4,096.
  `bench` also compares the scores of the first 64 rows with it.
- **How should a breadth-first tree be stored when a node doesn't fit in 8 bytes?** That's above
  8,192 nodes with 8,192 features, or 64 nodes with a million. Its children's positions then go in a
  second array, which is slower to walk, and can lose it a close race. One array of larger nodes
  hasn't been tried, and serving code that uses one may get other times.
- **Should a timed batch be rows that were recorded together?** Its rows are in the recording's
  order, but from a long recording they're far apart. If neighboring rows are alike, as one query's
  candidates are, a served batch may be faster than a timed one. To time such batches as they are,
  give `bench` just 4,096 consecutive rows.

## Rules that must always hold
1. For every row, all three layouts reach the same leaf of each tree, and so give the same score.
2. A tree of depth d becomes a complete array of exactly 2^(d+1) − 1 slots.
3. A padding slot always leads to the leaf that its parent would reach.
4. A missing feature follows its node's default direction, in every layout.
5. A tree with a child index that points outside it is rejected, with that node's line number.
6. I'm never told to keep a layout that measured slower overall than another.

## Other rules
- A model has from 1 to 2^24 features, and a tree has fewer than 2^32 nodes, since the layouts use
  32-bit offsets.
- An ensemble's name has only ASCII letters, digits, `_`, `-` and `.`, so it's safe in CSV.
- A threshold or a row's value may be `inf` or `-inf`. A threshold can't be `nan`, and a leaf's score
  has to be finite. A number that's too large for 32 bits is rejected, but a sum that grows too large
  is printed as `inf`.
- Only the first mistake that's found is reported, and nothing is scored. A tree's lines are all read
  before its shape is checked.
- A blank line among the rows is a row with one missing field, so it's a mistake unless the model has
  one feature. Fields can't be quoted.
- Either file may start with a byte-order mark, which is ignored.
- Every row is checked, but only 4,096 are timed, or as many as the largest batch, less any that
  don't fill a batch. They're chosen at random from the whole recording, in the same way on every
  run. Their batches are timed in a shuffled order, and a layout that's too slow to finish them in
  `--time` is timed on those that it reaches.
- `bench` checks every ensemble before it prints anything.
- Rows are never repeated to fill a batch. A usual batch size that's more than the rows is skipped,
  and one that `--batch` asks for is refused.
- A `--depth` that isn't less than the ensemble's own adds nothing. The uncut trees are always timed.
- A lead is only called clear if it's over 5% and the rounds of timing agree on it. For the overall
  lead, each round is taken over all the batch sizes. An exact tie goes to linked, and then to
  breadth-first.
