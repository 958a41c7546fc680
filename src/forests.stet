// An ensemble whose trees are all in one layout, and the scoring code that's timed.
import parallel
import ./batches { Batch }
import ./blocks { Block }
import ./breadth_first { BreadthFirstTree }
import ./complete { CompleteTree }
import ./linked { LinkedTree }
import ./reference
import ./slots { Slot }
import ./trees { FeatureCount, Tree }

pub table Layout | title: Str {
  linked         | "linked"
  breadth_first  | "breadth-first"
  complete       | "complete"
}

type LaidOutTrees =
  | linked(List<LinkedTree>)
  | breadth_first(List<BreadthFirstTree>)
  | complete(List<CompleteTree>)

pub type Forest {
  pub readonly layout: Layout,
  pub readonly feature_count: FeatureCount,
  pub readonly tree_count: Size,
  laid_out: LaidOutTrees,
}

// The layout has to be one that `layouts_for` gives.
pub fn Forest.new(layout: Layout, sources: [Tree]) -> Forest {
  require sources.size >= 1, sources.all(tree => tree.feature_count == sources[0].feature_count)

  Forest.of(layout, sources[0].feature_count, sources.size, index => copy sources[index])
}

// The same, for trees that are made one at a time, and dropped once they're laid out.
pub fn Forest.of(
  layout: Layout,
  feature_count: FeatureCount,
  tree_count: Size,
  source: pure fn(Int) -> Tree,
) -> Forest {
  require tree_count >= 1
  claim result.layout == layout and result.tree_count == tree_count

  laid_out: LaidOutTrees = match layout {
    :linked => :linked(parallel.filled_by(tree_count, index => LinkedTree(source(index))))
    :breadth_first =>
      :breadth_first(parallel.filled_by(tree_count, index => BreadthFirstTree(source(index))))
    :complete => :complete(parallel.filled_by(tree_count, index => CompleteTree(source(index))))
  }

  Forest { layout, feature_count, tree_count, laid_out }
}

// The layouts that trees of these depths can take. Padding doubles a tree's size with each level,
// so the complete layout is left out if it would take more than `max_slots` in all.
pub fn layouts_for(depths: [Size], max_slots: Size) -> List<Layout> {
  is_paddable = total_slots(depths) is some(total) and total <= max_slots
  Layout.all.filter(layout => is_paddable or layout != :complete)
}

// The slots that trees of these depths take in the complete layout, or none if one is too deep.
pub fn total_slots(depths: [Size]) -> Size? {
  var total = 0
  for depth in depths { total += try complete.slot_count(depth) }
  total
}

// How many trees to walk together. A few rows need many, to have enough walks side by side.
pub fn group_size(block: Block) -> Size { max(1, 512 / block.height()) }

// Writes the leaf that each row reaches in the trees from `first` up to `end`. A tree takes
// `block.height()` of `leaves`.
pub fn Forest.find_leaves(self, first: Size, end: Size, block: Block, edit leaves: [Slot]) {
  require block.width == @feature_count

  match @laid_out {
    :linked(all) => linked.find_leaves(all[first..end], block, edit leaves)
    :breadth_first(all) => breadth_first.find_leaves(all[first..end], block, edit leaves)
    :complete(all) => complete.find_leaves(all[first..end], block, edit leaves)
  }
}

// Each row adds its leaves' scores in the trees' order, so its sum rounds as the plain one does.
pub fn Forest.score(self, batch: Batch) -> List<F32> {
  var totals = List.filled(batch.row_count, F32(0)), done = 0
  for block in batch.blocks {
    step = min(group_size(block), @tree_count)
    var room = List.filled(step * block.height(), Slot(0))
    for first in 0..@tree_count by step {
      end = min(first + step, @tree_count)
      edit leaves = room[..(end - first) * block.height()]
      @find_leaves(first, end, block, edit leaves)
      add_scores(leaves, block.height(), edit totals[done..done + block.row_count])
    }

    done += block.row_count
  }

  totals
}

// Each tree takes `height` of `leaves`.
pub simd fn add_scores(leaves: [Slot], height: Size, edit totals: [F32]) {
  require 1 <= totals.size <= height

  for start in 0..leaves.size by height {
    for row, slot in leaves[start..start + totals.size] { totals[row] += slots.leaf_in(slot).score }
  }
}
