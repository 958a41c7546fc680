import ./samples { chain, lopsided }

test "reaches the model's leaves" (seed: u64) {
  samples.expect_model_leaves(seed, (tree, batch, edit leaves) => {
    LinkedTree(tree).find_leaves(batch, edit leaves)
  })
}

test "a missing feature follows each node's own default" {
  expect LinkedTree(lopsided()).leaf([F32.nan(), 9.0]).node == 1
  expect LinkedTree(lopsided()).leaf([1.0, F32.nan()]).node == 4
}

test "a tree that's deeper than the stack is built, walked and dropped" {
  expect LinkedTree(chain(200_000)).leaf([F32.nan()]) == Leaf { node: 400_000, score: 200_000.0 }
}
