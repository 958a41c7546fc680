// The breadth-first layout. One array holds the nodes level by level, with no padding. A split's
// children are side by side, so it only needs the left one's position.
import ./batches { Batch }
import ./trees { FeatureCount, Leaf, Rule, Tree, walk }

type Cell = leaf(Leaf) | split(rule: Rule, left: u32)

// `origins` says which of the source's nodes each cell came from.
pub type BreadthFirstTree {
  pub readonly feature_count: FeatureCount,
  cells: List<Cell>,
  pub readonly source: ProofOnly<Tree>,
  origins: ProofOnly<List<Size>>,
}
  claim @feature_count == @source.feature_count
  claim @cells.size == @origins.size >= 1 and @origins[0] == 0
  claim every at, cell in @cells { stands_for(cell, @source, @origins[at], @origins) }

// Whether the cell is a copy of the tree's node `origin`, and points to the cells of its children.
spec fn stands_for(cell: Cell, tree: Tree, origin: Int, origins: [Size]) -> Bool {
  if not 0 <= origin < tree.nodes.size { return false }
  match cell {
    :leaf(leaf) =>
      tree.nodes[origin] is :leaf(score) and leaf.node == origin and identical(leaf.score, score)
    :split(rule, at) => tree.nodes[origin] is :split(same_rule, left, right)
      and identical(rule, same_rule)
      and at + 1 < origins.size
      and origins[at] == left
      and origins[at + 1] == right
  }
}

pub fn BreadthFirstTree.new(tree: Tree) -> BreadthFirstTree {
  claim identical(result.source, tree)

  // The nodes that are in `origins` but have no cell yet are the search's queue.
  var cells = List<Cell>(), origins: List<Size> = [0]
  while cells.size < origins.size {
    origin = origins[cells.size]
    match tree.nodes[origin] {
      :leaf(score) => cells.push(:leaf(Leaf { node: u32(origin), score }))
      :split(rule, left, right) => {
        cells.push(:split(rule, u32(origins.size)))
        origins.push(left)
        origins.push(right)
      }
    }
  }

  BreadthFirstTree {
    feature_count: tree.feature_count,
    cells,
    source: proof_only(tree),
    origins: proof_only(origins),
  }
}

pub inline fn BreadthFirstTree.leaf(self, row: [F32]) -> Leaf {
  require row.size == @feature_count
  claim identical(result, walk(@source, row))

  var at = 0
  spec var steps = 0
  loop {
    invariant @origins[at] == walk.given(@source, row).after(steps).at
    decreases @source.nodes.size - @origins[at]

    match @cells[at] {
      :leaf(leaf) => return leaf
      :split(rule, left) => at = Int(left) + Int(rule.side(row) is :right)
    }

    spec steps += 1
  }
}

pub fn BreadthFirstTree.find_leaves(self, batch: Batch, edit leaves: [Leaf]) {
  require batch.width == @feature_count, leaves.size == batch.row_count
  claim every i in 0..leaves.size { identical(leaves[i], walk(@source, batch.row(i))) }
  claim never panics
  claim terminates

  for index in 0..batch.row_count { leaves[index] = @leaf(batch.row(index)) }
}
