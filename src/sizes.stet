// How much memory an ensemble takes in each layout. It's worked out without laying any tree out.
import ./breadth_first
import ./complete
import ./forests { Layout }
import ./models { Ensemble }
import ./packing { PackedTree }

pub type Budget = Int where it >= 0

const slot_bytes = 8
const pointer_bytes = 8
const wide_link_bytes = 4

// The bytes of all of the uncut trees, or none if one is too deep for this layout.
pub fn bytes_of(ensemble: Ensemble, layout: Layout) -> Int? {
  var total = 0
  for tree in ensemble.trees { total += try tree_bytes(tree, layout) }
  total
}

fn tree_bytes(tree: PackedTree, layout: Layout) -> Int? {
  match layout {
    :linked => (slot_bytes + 2 * pointer_bytes) * tree.node_count
    :breadth_first => {
      is_wide = breadth_first.needs_wide_links(tree.node_count, tree.feature_count)
      (slot_bytes + if is_wide { wide_link_bytes } else { 0 }) * tree.node_count
    }
    :complete => slot_bytes * try complete.slot_count(tree.depth)
  }
}

// With no budget, nothing is too large.
pub fn fits(ensemble: Ensemble, layout: Layout, max_bytes: Budget?) -> Bool {
  most = max_bytes else return true
  bytes_of(ensemble, layout) is some(bytes) and bytes <= most
}
