// The breadth-first layout. One array holds the nodes level by level, with no padding. A split's
// children are side by side, so it only needs the left one's position.
import ./blocks { Block }
import ./slots { Slot, lanes, number_of, turn, word_of }
import ./trees { FeatureCount, Leaf, Rule, Tree }

type Cell = leaf(Leaf) | split(rule: Rule, left: u32)

// `origins` says which of the source's nodes each cell came from.
pub type BreadthFirstTree {
  pub readonly feature_count: FeatureCount,
  cells: List<Cell>,
  pub readonly source: ProofOnly<Tree>,
  origins: ProofOnly<List<Size>>,
}
  claim @feature_count == @source.feature_count
  claim @cells.size == @origins.size >= 1 and @origins[0] == 0
  claim every at, cell in @cells { stands_for(cell, @source, @origins[at], @origins) }

// Whether the cell is a copy of the tree's node `origin`, and points to the cells of its children.
spec fn stands_for(cell: Cell, tree: Tree, origin: Int, origins: [Size]) -> Bool {
  if not 0 <= origin < tree.nodes.size { return false }
  match cell {
    :leaf(leaf) =>
      tree.nodes[origin] is :leaf(score) and leaf.node == origin and identical(leaf.score, score)
    :split(rule, at) => tree.nodes[origin] is :split(same_rule, left, right)
      and identical(rule, same_rule)
      and at + 1 < origins.size
      and origins[at] == left
      and origins[at + 1] == right
  }
}

pub fn BreadthFirstTree.new(tree: Tree) -> BreadthFirstTree {
  claim identical(result.source, tree)

  // The nodes that are in `origins` but have no cell yet are the search's queue.
  var cells = List<Cell>(), origins: List<Size> = [0]
  while cells.size < origins.size {
    origin = origins[cells.size]
    match tree.nodes[origin] {
      :leaf(score) => cells.push(:leaf(Leaf { node: u32(origin), score }))
      :split(rule, left, right) => {
        cells.push(:split(rule, u32(origins.size)))
        origins.push(left)
        origins.push(right)
      }
    }
  }

  BreadthFirstTree {
    feature_count: tree.feature_count,
    cells,
    source: proof_only(tree),
    origins: proof_only(origins),
  }
}

// Writes the leaf that each row reaches in each tree. A tree takes `block.height()` of `leaves`.
pub fn find_leaves(group: [BreadthFirstTree], block: Block, edit leaves: [Slot]) {
  require leaves.size == group.size * block.height()

  for index, tree in group {
    for row in 0..block.row_count { leaves[index * block.height() + row] = tree.leaf(block, row) }
  }
}

inline fn BreadthFirstTree.leaf(self, block: Block, row: Size) -> Slot {
  var at = 0
  loop {
    match @cells[at] {
      :leaf(leaf) => return slots.of_leaf(leaf)
      :split(rule, left) => {
        slot = slots.of_rule(rule)
        at = Int(left) + turn(word_of(slot), number_of(slot), block.key(row, rule.feature))
      }
    }
  }
}
