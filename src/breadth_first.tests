import ./samples { chain, lopsided, split }

test "reaches the model's leaves" (seed: u64) {
  samples.expect_model_leaves(seed, (tree, batch, edit leaves) => {
    BreadthFirstTree(tree).find_leaves(batch, edit leaves)
  })
}

test "a tree that was exported depth first is stored level by level" {
  tree = Tree([split(0, 1.0, 1, 4), split(0, 2.0, 3, 2), :leaf(2.0), :leaf(3.0), :leaf(4.0)], 1)
  shown = BreadthFirstTree(tree).cells.map(cell => match cell {
    :leaf(leaf) => "leaf {leaf.node}"
    :split(rule, left) => "below {rule.threshold} to {left}"
  })

  expect shown == ["below 1 to 1", "below 2 to 3", "leaf 4", "leaf 3", "leaf 2"]
}

test "a missing feature follows each node's own default" {
  expect BreadthFirstTree(lopsided()).leaf([F32.nan(), 9.0]).node == 1
  expect BreadthFirstTree(lopsided()).leaf([1.0, F32.nan()]).node == 4
}

test "a deep tree takes one cell for each node" {
  laid_out = BreadthFirstTree(chain(1000))
  expect laid_out.cells.size == 2001
  expect laid_out.leaf([F32.nan()]) == Leaf { node: 2000, score: 1000.0 }
}
