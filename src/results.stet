// The leaves that a walk has found for a group of trees. Each tree takes `height` of them in turn.
import ./slots { Slot }

pub spec fn leaf_at(leaves: [Slot], height: Int, tree: Int, row: Int) -> Slot {
  leaves.get(tree * height + row) else 0
}

pub spec fn only_row_differs(before: [Slot], after: [Slot], height: Int, row: Int) -> Bool {
  every tree: Size {
    every other in 0..height {
      other == row or leaf_at(after, height, tree, other) == leaf_at(before, height, tree, other)
    }
  }
}

pub inline fn put_leaf(edit leaves: [Slot], height: Size, tree: Size, row: Size, leaf: Slot) {
  proved require row < height, (tree + 1) * height <= leaves.size
  claim every other: Size {
    leaf_at(leaves, height, other, row)
      == if other == tree { leaf } else { leaf_at(old leaves, height, other, row) }
  }

  claim only_row_differs(old leaves, leaves, height, row)
  claim never panics

  leaves[tree * height + row] = leaf
}
