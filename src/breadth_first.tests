import ./samples { chain, split }

fn lay_out_and_walk(group: [Tree], block: Block, edit leaves: [Slot]) {
  find_leaves(group.map(tree => BreadthFirstTree(tree)), block, edit leaves)
}

test "reaches the model's leaves" (seed: u64) {
  samples.expect_model_leaves(seed, lay_out_and_walk)
}

test "every row gets its own leaf, at each edge of a tile" {
  samples.expect_own_leaves(lay_out_and_walk)
}

test "a tree that was exported depth first is stored level by level" {
  tree = Tree([split(0, 1.0, 1, 4), split(0, 2.0, 3, 2), :leaf(2.0), :leaf(3.0), :leaf(4.0)], 1)
  laid_out = BreadthFirstTree(tree)
  shown = List.filled_by(laid_out.cells.size, at => if laid_out.is_split_at(u32(at)) {
    "below {slots.value_of(number_of(laid_out.cells[at]))} to {laid_out.link(u32(at))}"
  } else {
    "leaf {laid_out.link(u32(at))}"
  })

  expect shown == ["below 1 to 1", "below 2 to 3", "leaf 4", "leaf 3", "leaf 2"]
}

test "a missing feature follows each node's own default" {
  samples.expect_defaults(lay_out_and_walk)
}

test "a deep tree takes one cell for each node" {
  expect BreadthFirstTree(chain(1000)).cells.size == 2001
  expect samples.leaves_by([chain(1000)], [[F32.nan()]], lay_out_and_walk)
    == [[trees.Leaf { node: 2000, score: 1000.0 }]]
}

// With 2^24 features, a word only has room to link four nodes. The trees ask about the first three.
test "links that don't fit in their words are kept in a second array" (seed: u64) {
  samples.expect_model_leaves(seed, (group, block, edit leaves) => {
    laid_out = group.map(tree => BreadthFirstTree(Tree(tree.nodes, trees.max_features)))
    expect laid_out.all(tree => tree.second_array.is_empty() == (tree.cells.size <= 4))
    find_leaves(laid_out, block, edit leaves)
  })
}

test "the last link that fits in a word is followed, and so is the first that doesn't" {
  depth = each(127, 128)
  laid_out = BreadthFirstTree(Tree(chain(depth).nodes, 1 << 18))
  expect laid_out.second_array.is_empty() == (depth == 127)

  rows = samples.counting_rows(depth + 1, depth + 1)
  found = samples.leaves_by([chain(depth)], rows, (_, block, edit leaves) => {
    find_leaves([laid_out], block, edit leaves)
  })

  expect found[0].map(leaf => leaf.score) == rows.flatten()
}

test "a narrowed tree keeps the second array that its model needs" {
  (feature_count, link_count) = each((1 << 23, 0), ((1 << 23) + 1, 5))
  narrow = Tree(samples.lopsided().nodes, feature_count).narrowed([0, 1])
  expect BreadthFirstTree(narrow).second_array.size == link_count
}
