import random
import ./samples { chain, lopsided }

fn lay_out_and_walk(group: [Tree], block: Block, edit leaves: [Slot]) {
  find_leaves(group.map(tree => CompleteTree(tree)), block, edit leaves)
}

test "reaches the model's leaves" (seed: u64) {
  samples.expect_model_leaves(seed, lay_out_and_walk)
}

test "every row gets its own leaf, at each edge of a tile" {
  samples.expect_own_leaves(lay_out_and_walk)
}

test "the slots of a small tree, worked by hand" {
  expect CompleteTree(lopsided()).slots == [
    slots.pack(0, 0xbf00_0000),  // feature 0, below 0.5
    padding,
    slots.pack(65, 0xbfff_ffff),  // feature 1, below 2, and a missing one goes right
    slots.pack(1, F32(10).bits()),
    slots.pack(1, F32(10).bits()),
    slots.pack(3, F32(30).bits()),
    slots.pack(4, F32(40).bits()),
  ]
}

test "a tree of depth d takes 2^(d+1) - 1 slots" {
  for (depth, size) in [(0, 1), (1, 3), (2, 7), (5, 63), (12, 8191)] {
    expect CompleteTree(chain(depth)).slots.size == size
    expect slot_count(depth) == size
  }

  expect slot_count(30) == 2_147_483_647 and slot_count(31) is none
}

// Goes down every path of the tree and of the array together, whether or not a row could take it.
fn expect_padding(laid_out: CompleteTree, at: Int, tree: Tree, node: Int) {
  match tree.nodes[node] {
    :split(_, left, right) => {
      expect_padding(laid_out, 2 * at + 1, tree, left)
      expect_padding(laid_out, 2 * at + 2, tree, right)
    }
    :leaf(score) => if 2 * at + 1 < laid_out.slots.size {
      expect_padding(laid_out, 2 * at + 1, tree, node)
      expect_padding(laid_out, 2 * at + 2, tree, node)
    } else {
      expect slots.leaf_in(laid_out.slots[at]) == Leaf { node: u32(node), score }
    }
  }
}

test "every path through the padding ends at the leaf above it" (seed: u64) {
  var rng = random.new(seed)
  tree = samples.random_tree(edit rng, 7)
  expect_padding(CompleteTree(tree), 0, tree, 0)
}

test "a missing feature follows each node's own default" {
  samples.expect_defaults(lay_out_and_walk)
}
