import ./samples { chain, split }

fn lay_out_and_walk(group: [Tree], block: Block, edit leaves: [Slot]) {
  find_leaves(group.map(tree => BreadthFirstTree(tree)), block, edit leaves)
}

test "reaches the model's leaves" (seed: u64) {
  samples.expect_model_leaves(seed, lay_out_and_walk)
}

test "every row gets its own leaf, at each edge of a tile" {
  samples.expect_own_leaves(lay_out_and_walk)
}

test "a tree that was exported depth first is stored level by level" {
  tree = Tree([split(0, 1.0, 1, 4), split(0, 2.0, 3, 2), :leaf(2.0), :leaf(3.0), :leaf(4.0)], 1)
  shown = BreadthFirstTree(tree).cells.map(cell => match cell {
    :leaf(leaf) => "leaf {leaf.node}"
    :split(rule, left) => "below {rule.threshold} to {left}"
  })

  expect shown == ["below 1 to 1", "below 2 to 3", "leaf 4", "leaf 3", "leaf 2"]
}

test "a missing feature follows each node's own default" {
  samples.expect_defaults(lay_out_and_walk)
}

test "a deep tree takes one cell for each node" {
  expect BreadthFirstTree(chain(1000)).cells.size == 2001
  expect samples.leaves_by([chain(1000)], [[F32.nan()]], lay_out_and_walk)
    == [[Leaf { node: 2000, score: 1000.0 }]]
}
