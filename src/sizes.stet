// How much memory an ensemble takes in each layout. It's worked out without laying any tree out.
import ./breadth_first
import ./complete
import ./forests { Layout }
import ./models { Ensemble }
import ./packing { PackedTree }
import ./trees { Tree }

pub type Budget = Int where it >= 0

const slot_bytes = 8
const pointer_bytes = 8
const link_bytes = 4

// The claims' own account of README.md's rules. It shares no code with `bytes_of`.
spec fn bytes_by_rule(tree: Tree, layout: Layout) -> Int {
  nodes = tree.nodes.size
  match layout {
    :linked => 24 * nodes
    :breadth_first if breadth_first.has_second_array(tree) => 12 * nodes
    :breadth_first => 8 * nodes
    :complete => 8 * ((1 << (tree.depth + 1)) - 1)
  }
}

spec fn size_by_rule(ensemble: Ensemble, layout: Layout) -> Int? {
  if layout is :complete and any tree in ensemble.trees { tree.source.depth > 30 } { return none }
  ensemble.trees.sum(tree => bytes_by_rule(tree.source, layout))
}

pub spec fn is_within(ensemble: Ensemble, layout: Layout, max_bytes: Int?) -> Bool {
  if max_bytes is some(most) {
    size_by_rule(ensemble, layout) is some(size) and size <= most
  }
}

// The bytes of all of the uncut trees, or none if one is too deep for this layout.
pub fn bytes_of(ensemble: Ensemble, layout: Layout) -> Int? {
  claim result == size_by_rule(ensemble, layout)

  var total = 0
  for tree in ensemble.trees { total += try tree_bytes(tree, layout) }
  total
}

fn tree_bytes(tree: PackedTree, layout: Layout) -> Int? {
  match layout {
    :linked => (slot_bytes + 2 * pointer_bytes) * tree.node_count
    :breadth_first => {
      uses_second_array = breadth_first.needs_second_array(tree.node_count, tree.feature_count)
      (slot_bytes + if uses_second_array { link_bytes } else { 0 }) * tree.node_count
    }
    :complete => slot_bytes * try complete.slot_count(tree.depth)
  }
}

// With no budget, nothing is too large.
pub fn fits(ensemble: Ensemble, layout: Layout, max_bytes: Budget?) -> Bool {
  claim result == is_within(ensemble, layout, max_bytes)

  most = max_bytes else return true
  bytes_of(ensemble, layout) is some(bytes) and bytes <= most
}
