# Notes

## Rules that must always hold
1. For every row, all three layouts reach the leaf that the model's own rule gives, in each tree, and
   so give the same score. That includes a value at a threshold, and a missing feature, which follows
   its node's default direction.
2. A tree of depth d becomes a complete array of exactly 2^(d+1) − 1 slots, and a padding slot always
   leads to the leaf that its parent would reach.
3. A tree with a child index that points outside it is rejected, with that node's line number. In
   a saved model, that's the line where the index stands, and its parent as `tree T, node N`.
4. A saved model's trees are read whole or refused, never approximated. So one that has fewer trees
   or classes than it declares, by the four counts in README.md, is refused.
5. Reordering named columns, or adding unused ones, never changes a score.
6. A size is exactly what the rules in README.md give for the layout's trees.
7. The recommended layout is never over the budget, and never measured slower overall than another.
8. A layout's time doesn't depend on which others are timed with it, beyond the machine's noise.

## Other rules

### Both files
- Either file may start with a byte-order mark, which is ignored.
- Only the first mistake that's found is reported, and nothing is scored. In treebench's own format, a
  tree's lines are all read before its shape is checked. A saved model's counts of trees and classes
  are checked before any of its trees is read.
- A threshold or a row's value may be `inf` or `-inf`. A threshold can't be `nan`, and a leaf's score
  has to be finite. A number that's too large for 32 bits is rejected, unless it's one of LightGBM's
  thresholds, but a sum that grows too large is printed as `inf` or `-inf`.

### Models
- A model has from 1 to 2^24 features, and a tree has fewer than 2^32 nodes, since the layouts use
  32-bit offsets.
- An ensemble's name has only ASCII letters, digits, `_`, `-` and `.`, so it's safe in CSV.
- A leaf's score is rounded to 32 bits straight from its digits, in every format.
- A saved model is refused if a field that's read is repeated or missing. Besides the counts that
  README.md lets be absent, `split_type`, `size_leaf_vector`, `is_linear` and `feature_names` may be
  missing, and so may the lists of splits of a LightGBM tree with one leaf.
- `feature_names` has to be empty or name every feature, even without `--header`.
- A LightGBM file is refused as damaged if a tree has a split or a leaf that its root doesn't reach,
  or if its `Tree=` lines don't count up from 0.
- XGBoost's classes go up to the highest in `tree_info`, even if `num_class` is less. `num_trees`
  and `num_class` have to be whole numbers, from 0.
- In XGBoost's file, a bare `NaN`, `Infinity` or `-Infinity` is never a whole number. Any other
  spelling, such as `nan` or `-NaN`, is broken JSON, and in quotes it's just a string.
- An XGBoost split's `default_left` has to be 0, 1, `false` or `true`, and its `split_type` 0. Of a
  leaf, only `left_children` and `split_conditions` are read.

### Rows
- With `--header`, all of the model's names are needed, even one that no split asks about. Spaces
  around a name are part of it. `Column_0`, `Column_1` and so on only count as no names in a LightGBM
  file, and in that order.
- A blank line among the rows is a row with one missing field, so it's a mistake unless rows have
  one field.

### Timing
- Only 4,096 rows are timed, or as many as the largest batch, less any that don't fill a batch.
  They're chosen at random from the whole recording, in the same way on every run, and a batch's rows
  are in the recording's order. The batches are timed in a shuffled order, and a layout that's too
  slow to finish them in `--time` is timed on those that it reaches.
- Rows are never repeated to fill a batch. A usual batch size that's more than the rows is skipped,
  and one that `--batch` asks for is refused.
- A `--depth` that isn't less than the ensemble's own adds nothing.
- The "cut to" lines go by the uncut trees, both for `--max-bytes` and for which features the timed
  rows have.
- `bench` checks every ensemble before it prints anything. That check includes the layouts that are
  over `--max-bytes`.

### The recommendation
- `--max-bytes` may be 0. A complete layout whose size is `-` is over every budget.
- A layout that `--max-slots` leaves out isn't recommended, even if it's within `--max-bytes`. If it's
  the only one that is, the ensemble has no layout.
- A lead of over 5% is only called clear if the rounds of timing agree on it. For the overall lead,
  each round is taken over all the batch sizes. An exact tie goes to linked, and then to
  breadth-first.
