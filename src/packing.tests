import random
import ./samples { split }

test "a tree is the same after it's packed and unpacked" (seed: u64) {
  var rng = random.new(seed)
  tree = samples.random_tree(edit rng, 9)
  unpacked = pack(tree).unpack()
  expect unpacked.nodes == tree.nodes and unpacked.feature_count == tree.feature_count
}

test "so is one with the last feature, and a child that's far ahead" {
  var nodes = [split(trees.max_features - 1, 0.5, 40_002, 1, :right)] + List<Node>()
  for k in 0..20_000 {
    nodes.extend([split(0, 0.0, 2 * k + 2, 2 * k + 3), :leaf(1.0)])
  }

  nodes.extend([:leaf(2.0), :leaf(3.0)])
  expect pack(Tree(nodes, trees.max_features)).unpack().nodes == nodes
}
