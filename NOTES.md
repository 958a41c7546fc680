# Notes

## Open questions about the spec
- **Do XGBoost's `num_target` and LightGBM's `num_class` declare classes, for rule 13?** They're
  ignored. Only the four counts in README.md are checked, and those catch any lost tree in a file
  that still has them.

## Rules that must always hold
1. For every row, however wide the model, all three layouts reach the same leaf of each tree, and so
   give the same score.
2. A tree of depth d becomes a complete array of exactly 2^(d+1) − 1 slots.
3. A padding slot always leads to the leaf that its parent would reach.
4. A missing feature follows its node's default direction, in every layout.
5. A tree with a child index that points outside it is rejected, with that node's line number. In
   a saved model, that's the line where the index stands, and its parent as `tree T, node N`.
6. I'm never told to keep a layout that measured slower overall than another.
7. In every layout, a row reaches the leaf that the saved model's own rule gives, also at a threshold
   and with missing features.
8. A saved model's trees are read whole or refused, never approximated.
9. Reordering named columns, or adding unused ones, never changes a score.
10. A size is exactly what the rules in README.md give for the layout's trees.
11. I'm never recommended a layout that's over my budget.
12. A layout's time doesn't depend on which others are timed with it, beyond the machine's noise.
13. A saved model that has fewer trees or classes than it declares is refused.

## Other rules
- A model has from 1 to 2^24 features, and a tree has fewer than 2^32 nodes, since the layouts use
  32-bit offsets.
- An ensemble's name has only ASCII letters, digits, `_`, `-` and `.`, so it's safe in CSV.
- A threshold or a row's value may be `inf` or `-inf`. A threshold can't be `nan`, and a leaf's score
  has to be finite. A number that's too large for 32 bits is rejected, but a sum that grows too large
  is printed as `inf` or `-inf`. Only LightGBM's thresholds may take all of 64 bits.
- Only the first mistake that's found is reported, and nothing is scored. In treebench's own format, a
  tree's lines are all read before its shape is checked.
- A saved model is refused if a field that's read is repeated or missing, though `split_type`,
  `size_leaf_vector`, `is_linear`, `feature_names`, `num_trees`, `num_class` and `tree_sizes` may be
  missing. So may the lists of splits of a LightGBM tree with one leaf. `feature_names` has to be empty
  or name every feature, even without `--header`.
- A LightGBM file is refused as damaged if a tree has a split or a leaf that its root doesn't reach,
  or if its `Tree=` lines don't count up from 0.
- XGBoost's classes go up to the highest in `tree_info`, even if `num_class` is less. `num_trees`
  and `num_class` have to be whole numbers, from 0.
- A saved model's counts of trees and classes are checked before any of its trees is read.
- In XGBoost's file, a bare `NaN`, `Infinity` or `-Infinity` is a number, but never a whole one. Any
  other spelling, such as `nan` or `-NaN`, is broken JSON, and in quotes it's just a string.
- An XGBoost split's `default_left` has to be 0, 1, `false` or `true`, and its `split_type` 0. Of a
  leaf, only `left_children` and `split_conditions` are read.
- A leaf's score is rounded to 32 bits straight from its digits, in every format.
- With `--header`, all of the model's names are needed, even one that no split asks about. A name
  that the model itself repeats is refused. Spaces around a name are part of it. `Column_0`,
  `Column_1` and so on only count as no names in a LightGBM file, and in that order.
- A blank line among the rows is a row with one missing field, so it's a mistake unless rows have
  one field. Fields can't be quoted, even in the header or in a column that's ignored.
- Either file may start with a byte-order mark, which is ignored.
- Every row is checked, but only 4,096 are timed, or as many as the largest batch, less any that
  don't fill a batch. They're chosen at random from the whole recording, in the same way on every
  run. Their batches are timed in a shuffled order, and a layout that's too slow to finish them in
  `--time` is timed on those that it reaches.
- Timed rows leave out the features that the ensemble's uncut trees don't ask about. Whether a timed
  breadth-first tree has a second array still goes by all of the model's features.
- A timed batch's rows are in the recording's order, but from a long recording they're far apart. To
  time neighboring rows together, give `bench` just 4,096 consecutive rows.
- `bench` checks every ensemble before it prints anything. That check includes the layouts that are
  over `--max-bytes`.
- `--max-bytes` is for each ensemble by itself, and may be 0. It goes by the uncut trees, even for
  the "cut to" lines. A complete layout whose size is `-` is over every budget.
- A layout that `--max-slots` leaves out isn't recommended, even if it's within `--max-bytes`. If it's
  the only one that is, the ensemble has no layout.
- Rows are never repeated to fill a batch. A usual batch size that's more than the rows is skipped,
  and one that `--batch` asks for is refused.
- A `--depth` that isn't less than the ensemble's own adds nothing. The uncut trees are always timed.
- A lead is only called clear if it's over 5% and the rounds of timing agree on it. For the overall
  lead, each round is taken over all the batch sizes. An exact tie goes to linked, and then to
  breadth-first.
