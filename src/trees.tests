import random
import ./samples { lopsided, split }

const leaf = Node.leaf(0.0)

test "a value below the threshold goes left, and one that's equal goes right" {
  expect walk_values(lopsided(), [0.4, 9.0]) == Leaf { node: 1, score: 10.0 }
  expect walk_values(lopsided(), [0.5, 1.0]) == Leaf { node: 3, score: 30.0 }
  expect walk_values(lopsided(), [0.5, 2.0]) == Leaf { node: 4, score: 40.0 }
}

test "a missing feature follows each node's own default" {
  expect walk_values(lopsided(), [F32.nan(), 9.0]).node == 1
  expect walk_values(lopsided(), [1.0, F32.nan()]).node == 4
}

test "depth counts the splits on the longest path" {
  expect Tree([leaf], 1).depth == 0
  expect lopsided().depth == 2 and lopsided().depths == [0, 1, 1, 2, 2]
}

test "a child outside the tree is rejected" {
  bad = each(-1, 3, Int.max_value(), Int.min_value())
  flaw = Flaw { node: 0, problem: :child_outside(bad) }
  expect Tree([split(0, 0.0, bad, 2), leaf, leaf], 1) fails found and found == flaw
  expect Tree([split(0, 0.0, 1, bad), leaf, leaf], 1) fails found and found == flaw
}

test "a child outside the tree is reported before an earlier node's flaw" {
  expect Tree([split(0, 0.0, 2, 3), leaf, split(0, 0.0, 1, 4), leaf], 1) fails Flaw {
    node: 2,
    problem: :child_outside(4),
  }
}

test "a cycle, a shared child, a stray node and an unknown feature are rejected" {
  expect Tree([split(0, 0.0, 0, 1), leaf], 1) fails Flaw {
    node: 0,
    problem: :child_before_parent(0),
  }

  expect Tree([split(0, 0.0, 1, 1), leaf], 1) fails Flaw { node: 0, problem: :second_parent(1) }
  expect Tree([split(0, 0.0, 1, 2), split(0, 0.0, 2, 3), leaf, leaf], 1) fails Flaw {
    node: 1,
    problem: :second_parent(2),
  }

  expect Tree([leaf, leaf], 1) fails Flaw { node: 1, problem: :unreachable }
  expect Tree([split(1, 0.0, 1, 2), leaf, leaf], 1) fails Flaw {
    node: 0,
    problem: :unknown_feature(1),
  }
}

test "cutting a tree turns its deep splits into leaves, and numbers the rest again" {
  tree = Tree([split(0, 1.0, 1, 4), split(0, 2.0, 2, 3), leaf, leaf, :leaf(4.0)], 1)
  expect tree.cut(0).nodes == [leaf]
  expect tree.cut(1).nodes == [split(0, 1.0, 1, 2), leaf, :leaf(4.0)]
  expect tree.cut(each(2, 3)).nodes == tree.nodes
}

fn longest_path(nodes: [Node], at: Int) -> Int {
  :split(_, left, right) = nodes[at] else return 0
  1 + max(longest_path(nodes, left), longest_path(nodes, right))
}

test "a tree's depth is its longest path, and a cut one's is no more than the cut" (seed: u64) {
  var rng = random.new(seed)
  tree = samples.random_tree(edit rng, 9)
  depth = rng.below(10)
  expect tree.depth == longest_path(tree.nodes, 0)
  expect tree.cut(depth).depth == min(depth, tree.depth)
}

test "a narrowed tree asks about its features' positions among those that are kept" {
  tree = Tree(
    [split(900, 0.5, 1, 2), :leaf(10.0), split(7, 2.0, 3, 4, :right), :leaf(30.0), :leaf(40.0)],
    1000,
  )
  narrow = tree.narrowed([7, 8, 900])
  expect narrow.feature_count == 3 and narrow.model_feature_count == 1000
  expect narrow.nodes
    == [split(2, 0.5, 1, 2), :leaf(10.0), split(0, 2.0, 3, 4, :right), :leaf(30.0), :leaf(40.0)]
}
