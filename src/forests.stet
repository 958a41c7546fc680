// An ensemble whose trees are all in one layout, and the scoring code that's timed.
import ./batches { Batch }
import ./breadth_first { BreadthFirstTree }
import ./complete { CompleteTree }
import ./linked { LinkedTree }
import ./trees { FeatureCount, Leaf, Tree, walk }

pub table Layout | title: Str {
  linked         | "linked"
  breadth_first  | "breadth-first"
  complete       | "complete"
}

type LaidOutTree = linked(LinkedTree) | breadth_first(BreadthFirstTree) | complete(CompleteTree)

pub type Forest {
  pub readonly layout: Layout,
  pub readonly feature_count: FeatureCount,
  laid_out: List<LaidOutTree>,
  pub readonly sources: ProofOnly<List<Tree>>,
}
  claim every tree in @sources { tree.feature_count == @feature_count }
  claim @laid_out.size == @sources.size
  claim every index, tree in @laid_out { identical(source_of(tree), @sources[index]) }

spec fn source_of(tree: LaidOutTree) -> Tree {
  match tree {
    :linked(inner) => inner.source
    :breadth_first(inner) => inner.source
    :complete(inner) => inner.source
  }
}

// A row's score under the first `count` trees: its leaves' scores, added in the trees' order.
pub spec fn plain_score(sources: [Tree], count: Int, row: [F32]) -> F32 {
  require 0 <= count <= sources.size
  require every tree in sources { tree.feature_count == row.size }

  if count == 0 { return 0.0 }
  plain_score(sources, count - 1, row) + walk(sources[count - 1], row).score
}

// The layout has to be one that `layouts_for` gives.
pub fn Forest.new(layout: Layout, sources: [Tree]) -> Forest {
  require sources.size >= 1, sources.all(tree => tree.feature_count == sources[0].feature_count)
  claim result.layout == layout and identical(result.sources, sources)

  Forest {
    layout,
    feature_count: sources[0].feature_count,
    laid_out: sources.map(tree => lay_out(tree, layout)),
    sources: proof_only(sources),
  }
}

// The layouts that these trees can take. Padding doubles a tree's size with each level, so the
// complete layout is left out if it would take more than `max_slots` in all.
pub fn layouts_for(sources: [Tree], max_slots: Size) -> List<Layout> {
  is_paddable = total_slots(sources) is some(total) and total <= max_slots
  Layout.all.filter(layout => is_paddable or layout != :complete)
}

// The slots that these trees take in the complete layout, or none if one is too deep for it.
pub fn total_slots(sources: [Tree]) -> Size? {
  var total = 0
  for tree in sources { total += try complete.slot_count(tree.depth) }
  total
}

// Writes the leaf that each row reaches in one of the trees.
pub inline fn Forest.find_leaves(self, tree_index: Size, batch: Batch, edit leaves: [Leaf]) {
  require batch.width == @feature_count, leaves.size == batch.row_count
  claim every i in 0..leaves.size {
    identical(leaves[i], walk(@sources[tree_index], batch.row(i)))
  }

  match @laid_out[tree_index] {
    :linked(tree) => tree.find_leaves(batch, edit leaves)
    :breadth_first(tree) => tree.find_leaves(batch, edit leaves)
    :complete(tree) => tree.find_leaves(batch, edit leaves)
  }
}

// Each tree handles the whole batch while its nodes are in the cache.
pub fn Forest.score(self, batch: Batch) -> List<F32> {
  require batch.width == @feature_count
  claim result.size == batch.row_count
  claim every i in 0..result.size {
    identical(result[i], plain_score(@sources, @sources.size, batch.row(i)))
  }

  var totals = List.filled(batch.row_count, F32(0)), leaves = room_for_leaves(batch)
  for tree_index in 0..@laid_out.size {
    // Each row still adds its leaves in the trees' order, so its sum rounds as the plain one does.
    invariant every i in 0..totals.size {
      identical(totals[i], plain_score(@sources, tree_index, batch.row(i)))
    }

    @find_leaves(tree_index, batch, edit leaves)
    for index, leaf in leaves { totals[index] += leaf.score }
  }

  totals
}

pub fn room_for_leaves(batch: Batch) -> List<Leaf> {
  List.filled(batch.row_count, Leaf { node: 0, score: 0.0 })
}

fn lay_out(tree: Tree, layout: Layout) -> LaidOutTree {
  claim identical(source_of(result), tree)

  match layout {
    :linked => :linked(LinkedTree(tree))
    :breadth_first => :breadth_first(BreadthFirstTree(tree))
    :complete => :complete(CompleteTree(tree))
  }
}
