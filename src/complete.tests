import random
import ./samples { chain, lopsided }

test "reaches the model's leaves" (seed: u64) {
  samples.expect_model_leaves(seed, (tree, batch, edit leaves) => {
    CompleteTree(tree).find_leaves(batch, edit leaves)
  })
}

test "the slots of a small tree, worked by hand" {
  expect CompleteTree(lopsided()).slots == [
    Slot { word: 0, number: 0.5 },
    padding,
    Slot { word: 3, number: 2.0 },
    Slot { word: 1, number: 10.0 },
    Slot { word: 1, number: 10.0 },
    Slot { word: 3, number: 30.0 },
    Slot { word: 4, number: 40.0 },
  ]
}

test "a tree of depth d takes 2^(d+1) - 1 slots" {
  for (depth, size) in [(0, 1), (1, 3), (2, 7), (5, 63), (12, 8191)] {
    expect CompleteTree(chain(depth)).slots.size == size
    expect slot_count(depth) == size
  }

  expect slot_count(30) == 2_147_483_647 and slot_count(31) is none
}

// Goes down every path of the tree and of the array together, whether or not a row could take it.
fn expect_padding(laid_out: CompleteTree, at: Int, tree: Tree, node: Int) {
  match tree.nodes[node] {
    :split(_, left, right) => {
      expect_padding(laid_out, 2 * at + 1, tree, left)
      expect_padding(laid_out, 2 * at + 2, tree, right)
    }
    :leaf(score) => if 2 * at + 1 < laid_out.slots.size {
      expect_padding(laid_out, 2 * at + 1, tree, node)
      expect_padding(laid_out, 2 * at + 2, tree, node)
    } else {
      expect laid_out.slots[at] == Slot { word: u32(node), number: score }
    }
  }
}

test "every path through the padding ends at the leaf above it" (seed: u64) {
  var rng = random.new(seed)
  tree = samples.random_tree(edit rng, 7)
  expect_padding(CompleteTree(tree), 0, tree, 0)
}

test "a missing feature follows each node's own default" {
  expect CompleteTree(lopsided()).leaf([F32.nan(), 9.0]).node == 1
  expect CompleteTree(lopsided()).leaf([1.0, F32.nan()]).node == 4
}

test "every row gets its own leaf, at each edge of a block" {
  count = each(0, 1, 15, 16, 17, 63, 64, 65, 80, 127, 128, 147)
  var batch = Batch(1)
  for index in 0..count { batch.push([F32(index % 11)]) }

  var leaves = List.filled(count, Leaf { node: 0, score: -1.0 })
  CompleteTree(chain(10)).find_leaves(batch, edit leaves)
  expect leaves.map(leaf => leaf.score) == batch.values
}
