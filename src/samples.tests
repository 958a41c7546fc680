// Trees and rows for the tests of several modules.
import random
import ./batches { Batch }
import ./trees { Leaf, Node, Rule, Side, Tree }

pub fn split(feature: u32, threshold: F32, left: Int, right: Int, missing: Side = :left) -> Node {
  :split(Rule { feature, threshold, missing }, left, right)
}

// A tree of depth 2 for rows of two features, with leaf 1 above the last level.
pub fn lopsided() -> Tree {
  Tree([split(0, 0.5, 1, 2), :leaf(10.0), split(1, 2.0, 3, 4, :right), :leaf(30.0), :leaf(40.0)], 2)
}

// Split k sends a row left to a leaf that scores k, if its one feature is below k + 1.
pub fn chain(depth: Size) -> Tree {
  var nodes = List<Node>()
  for k in 0..depth {
    nodes.push(split(0, F32(k + 1), 2 * k + 1, 2 * k + 2, :right))
    nodes.push(:leaf(F32(k)))
  }

  nodes.push(:leaf(F32(depth)))
  Tree(nodes, 1)
}

// Thresholds and values both come from this short list, so that they're often equal.
const numbers: List<F32> = [-F32.infinity(), -1.5, -0.0, 0.0, 1e-45, 0.5, 2.0, F32.infinity()]

// Grows a tree for rows of three features, by splitting leaves that are chosen at random.
pub fn random_tree(edit rng: random.Rng, max_depth: Size) -> Tree {
  var nodes: List<Node> = [:leaf(0.25)], depths: List<Int> = [0]
  for _ in 0..rng.below(120) {
    at = rng.below(nodes.size)
    if nodes[at] is not :leaf(_) or depths[at] == max_depth { continue }

    flip = rng.below(2)  // The left child may come second.
    (left, right) = (nodes.size + flip, nodes.size + 1 - flip)
    threshold = numbers[rng.below(numbers.size)]
    nodes[at] = split(u32(rng.below(3)), threshold, left, right, Side.all[rng.below(2)])
    for _ in 0..2 {
      nodes.push(:leaf(F32(rng.normal())))
      depths.push(depths[at] + 1)
    }
  }

  Tree(nodes, 3)
}

// Rows of three features, about a quarter of them missing.
pub fn random_rows(edit rng: random.Rng, count: Size) -> Batch {
  var batch = Batch(3)
  for _ in 0..count {
    batch.push(List.filled_by(3, _ => numbers.get(rng.below(numbers.size + 3)) else F32.nan()))
  }

  batch
}

// The leaf that README.md says a row reaches. It calls none of the program's code.
pub fn model_leaf(nodes: [Node], row: [F32], at: Int = 0) -> Leaf {
  match nodes[at] {
    :leaf(score) => Leaf { node: u32(at), score }
    :split(rule, left, right) => {
      value = row[rule.feature]
      goes_left = if value.is_nan() { rule.missing == :left } else { value < rule.threshold }
      model_leaf(nodes, row, if goes_left { left } else { right })
    }
  }
}

// Checks a layout against the model, on a random tree and a random batch.
pub fn expect_model_leaves(seed: u64, find_leaves: fn(Tree, Batch, edit [Leaf])) {
  var rng = random.new(seed)
  max_depth = rng.below(10)
  row_count = rng.below(200)
  tree = random_tree(edit rng, max_depth)
  batch = random_rows(edit rng, row_count)

  var leaves = List.filled(row_count, Leaf { node: u32.max_value(), score: 0.0 })
  find_leaves(tree, batch, edit leaves)
  expect leaves == List.filled_by(row_count, index => model_leaf(tree.nodes, batch.row(index)))
}
