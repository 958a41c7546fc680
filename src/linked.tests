import ./samples { chain }

fn lay_out_and_walk(group: [Tree], block: Block, edit leaves: [Slot]) {
  find_leaves(group.map(tree => LinkedTree(tree)), block, edit leaves)
}

test "reaches the model's leaves" (seed: u64) {
  samples.expect_model_leaves(seed, lay_out_and_walk)
}

test "every row gets its own leaf, at each edge of a tile" {
  samples.expect_own_leaves(lay_out_and_walk)
}

test "a missing feature follows each node's own default" {
  samples.expect_defaults(lay_out_and_walk)
}

test "a tree that's deeper than the stack is built, walked and dropped" {
  leaves = samples.leaves_by([chain(200_000)], [[F32.nan()]], lay_out_and_walk)
  expect leaves == [[Leaf { node: 400_000, score: 200_000.0 }]]
}
