// An ensemble whose trees are all in one layout, and the scoring code that's timed.
import parallel
import ./batches { Batch, rows_of }
import ./blocks { Block }
import ./breadth_first { BreadthFirstTree }
import ./complete { CompleteTree }
import ./linked { LinkedTree }
import ./reference { has_all_leaves, plain_score, score_for }
import ./slots { Slot }
import ./trees { FeatureCount, Tree }

pub table Layout | title: Str {
  linked         | "linked"
  breadth_first  | "breadth-first"
  complete       | "complete"
}

type LaidOutTrees =
  | linked(List<LinkedTree>)
  | breadth_first(List<BreadthFirstTree>)
  | complete(List<CompleteTree>)

pub type Forest {
  pub readonly layout: Layout,
  pub readonly feature_count: FeatureCount,
  pub readonly tree_count: Size,
  laid_out: LaidOutTrees,
  pub readonly sources: ProofOnly<List<Tree>>,
}
  claim @tree_count == @sources.size >= 1 and identical(sources_of(@laid_out), @sources)
  claim every tree in @sources { tree.feature_count == @feature_count }
  claim @layout == layout_of(@laid_out)  // So one layout is never timed under another's name.

spec fn layout_of(laid_out: LaidOutTrees) -> Layout {
  match laid_out {
    :linked(_) => :linked
    :breadth_first(_) => :breadth_first
    :complete(_) => :complete
  }
}

spec fn sources_of(laid_out: LaidOutTrees) -> List<Tree> {
  match laid_out {
    :linked(all) => all.map(tree => tree.source)
    :breadth_first(all) => all.map(tree => tree.source)
    :complete(all) => all.map(tree => tree.source)
  }
}

// The layout has to be one that `layouts_for` gives.
pub fn Forest.new(layout: Layout, sources: [Tree]) -> Forest {
  require sources.size >= 1, sources.all(tree => tree.feature_count == sources[0].feature_count)
  claim result.layout == layout and identical(result.sources, sources)

  Forest.of(layout, sources[0].feature_count, sources.size, index => copy sources[index])
}

// The same, for trees that are made one at a time, and dropped once they're laid out.
pub fn Forest.of(
  layout: Layout,
  feature_count: FeatureCount,
  tree_count: Size,
  source: pure fn(Int) -> Tree,
) -> Forest {
  require tree_count >= 1
  claim result.layout == layout and result.tree_count == tree_count
  claim every index, tree in result.sources { identical(tree, source(index)) }

  laid_out: LaidOutTrees = match layout {
    :linked => :linked(
      parallel.filled_by(tree_count, index => LinkedTree(checked(source(index), feature_count)))
    )
    :breadth_first => :breadth_first(
      parallel.filled_by(
        tree_count,
        index => BreadthFirstTree(checked(source(index), feature_count)),
      )
    )
    :complete => :complete(
      parallel.filled_by(tree_count, index => CompleteTree(checked(source(index), feature_count)))
    )
  }

  Forest { layout, feature_count, tree_count, laid_out, sources: proof_only(sources_of(laid_out)) }
}

// A forest's trees all score the same rows.
fn checked(take tree: Tree, feature_count: FeatureCount) -> Tree {
  if tree.feature_count != feature_count { panic("the trees have the same features") }
  tree
}

// The layouts that trees of these depths can take. Padding doubles a tree's size with each level,
// so the complete layout is left out if it would take more than `max_slots` in all.
pub fn layouts_for(depths: [Size], max_slots: Size) -> List<Layout> {
  claim result.has(:linked) and result.has(:breadth_first)
  claim result.has(:complete)
    == ((every depth in depths { depth <= complete.max_depth })
      and depths.sum(depth => (1 << (depth + 1)) - 1) <= max_slots)

  is_paddable = total_slots(depths) is some(total) and total <= max_slots
  Layout.all.filter(layout => is_paddable or layout != :complete)
}

// The slots that trees of these depths take in the complete layout, or none if one is too deep.
pub fn total_slots(depths: [Size]) -> Size? {
  var total = 0
  for depth in depths { total += try complete.slot_count(depth) }
  total
}

// How many trees to walk together. A few rows need many, to have enough walks side by side.
pub fn group_size(block: Block) -> Size { max(1, 512 / block.height()) }

// Writes the leaf that each row reaches in the trees from `first` up to `end`. A tree takes
// `block.height()` of `leaves`.
pub fn Forest.find_leaves(self, first: Size, end: Size, block: Block, edit leaves: [Slot]) {
  require block.feature_count == @feature_count
  proved require first <= end <= @tree_count, leaves.size == (end - first) * block.height()
  claim has_all_leaves(leaves, @sources[first..end], block)
  claim never panics
  claim terminates

  match @laid_out {
    :linked(all) => linked.find_leaves(all[first..end], block, edit leaves)
    :breadth_first(all) => breadth_first.find_leaves(all[first..end], block, edit leaves)
    :complete(all) => complete.find_leaves(all[first..end], block, edit leaves)
  }
}

// Each row adds its leaves' scores in the trees' order, so its sum rounds as the plain one does.
pub fn Forest.score(self, batch: Batch) -> List<F32> {
  require batch.feature_count == @feature_count
  claim result.size == batch.row_count
  claim every index, row in batch.rows() { identical(result[index], score_for(0.0, @sources, row)) }
  claim never panics
  claim terminates

  var totals = List.filled(batch.row_count, F32(0)), done = 0
  for at, block in batch.blocks {
    spec scored = rows_of(batch.blocks[..at])

    invariant totals.size == batch.row_count and done == scored.size <= totals.size
    invariant every index, row in scored { identical(totals[index], score_for(0.0, @sources, row)) }
    invariant every index in done..totals.size { identical(totals[index], 0.0) }

    @score_block(block, edit totals[done..done + block.row_count])
    done += block.row_count
  }

  totals
}

inline fn Forest.score_block(self, block: Block, edit totals: [F32]) {
  proved require block.feature_count == @feature_count, totals.size == block.row_count
  claim has_added(old totals, totals, @sources, block)
  claim never panics

  step = min(group_size(block), @tree_count)
  var room = List.filled(step * block.height(), Slot(0))
  var first = 0
  while first < @tree_count {
    // The groups are added in order, so each sum rounds as if the trees were added one by one.
    invariant has_added(old totals, totals, @sources[..first], block)

    end = min(first + step, @tree_count)
    edit leaves = room[..(end - first) * block.height()]
    @find_leaves(first, end, block, edit leaves)
    spec before = totals
    add_scores(leaves, block, proof_only(@sources[first..end]), edit totals)
    proof adding_goes_on(old totals, before, totals, @sources, first, end, block)
    first = end
  }
}

// Whether each of the block's rows has had these trees' scores added to its total, in order.
pub spec fn has_added(before: [F32], after: [F32], sources: [Tree], block: Block) -> Bool {
  before.size == after.size == block.row_count and every row, total in after {
    identical(total, score_for(before[row], sources, block.keys_of(row)))
  }
}

pub proof fn adding_goes_on(
  start: [F32],
  before: [F32],
  after: [F32],
  sources: [Tree],
  first: Int,
  end: Int,
  block: Block,
) {
  require 0 <= first <= end <= sources.size
  require has_added(start, before, sources[..first], block)
  require has_added(before, after, sources[first..end], block)
  claim has_added(start, after, sources[..end], block)
}

// Adds the scores of the leaves that were found in a group of trees.
pub simd fn add_scores(
  leaves: [Slot],
  block: Block,
  group: ProofOnly<List<Tree>>,
  edit totals: [F32],
) {
  require totals.size == block.row_count
  proved require has_all_leaves(leaves, group, block)
  claim has_added(old totals, totals, group, block)
  claim never panics
  claim terminates

  height = block.height()
  var start = 0
  spec var count = 0
  while start < leaves.size {
    invariant 0 <= count <= group.size and start == count * height
    invariant has_added(old totals, totals, group[..count], block)

    spec before = totals
    own = leaves[start..start + totals.size]

    for row, slot in own { totals[row] += slots.leaf_in(slot).score }
    start += height
    spec count += 1
  }
}

// The main rule. In every layout, each row's score is the one that the plain walk gives it.
pub proof fn scores_are_plain(
  layout: Layout,
  sources: [Tree],
  feature_count: FeatureCount,
  values: [F32],
) {
  require sources.size >= 1, every tree in sources { tree.feature_count == feature_count }
  require values.size % feature_count == 0

  spec keys = values.map(value => slots.key_of(value))
  claim if Forest(layout, sources) returns forest and Batch(feature_count, keys) returns batch {
    forest.score(batch).size == values.size / feature_count
      and every row, score in forest.score(batch) {
        identical(score, plain_score(sources, values.chunk(row, feature_count)))
      }
  }

  prove every row in 0..values.size / feature_count {
    identical(
      score_for(0.0, sources, keys.chunk(row, feature_count)),
      plain_score(sources, values.chunk(row, feature_count)),
    )
  } by {
    reference.keys_give_plain_score(sources, values.chunk(row, feature_count))
    prove keys.chunk(row, feature_count)
      == values.chunk(row, feature_count).map(value => slots.key_of(value))
  }
}
