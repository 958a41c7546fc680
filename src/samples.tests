// Trees and rows for the tests of several modules.
import random
import ./batches { Batch }
import ./blocks { Block }
import ./packing
import ./slots { Slot }
import ./trees { Leaf, Node, Rule, Side, Tree }

pub fn split(feature: u32, threshold: F32, left: Int, right: Int, missing: Side = :left) -> Node {
  :split(Rule { feature, threshold, missing }, left, right)
}

// A tree of depth 2 for rows of two features, with leaf 1 above the last level.
pub fn lopsided() -> Tree {
  Tree([split(0, 0.5, 1, 2), :leaf(10.0), split(1, 2.0, 3, 4, :right), :leaf(30.0), :leaf(40.0)], 2)
}

// Split k sends a row left to a leaf that scores k, if its one feature is below k + 1.
pub fn chain(depth: Size) -> Tree {
  var nodes = List<Node>()
  for k in 0..depth {
    nodes.push(split(0, F32(k + 1), 2 * k + 1, 2 * k + 2, :right))
    nodes.push(:leaf(F32(k)))
  }

  nodes.push(:leaf(F32(depth)))
  Tree(nodes, 1)
}

pub fn packed_chains(depths: [Size]) -> List<packing.PackedTree> {
  depths.map(depth => packing.pack(chain(depth)))
}

// Thresholds and values both come from this short list, so that they're often equal.
const numbers: List<F32> = [-F32.infinity(), -1.5, -0.0, 0.0, 1e-45, 0.5, 2.0, F32.infinity()]

// Grows a tree for rows of three features, by splitting leaves that are chosen at random.
pub fn random_tree(edit rng: random.Rng, max_depth: Size) -> Tree {
  var nodes: List<Node> = [:leaf(0.25)], depths: List<Int> = [0]
  for _ in 0..rng.below(120) {
    at = rng.below(nodes.size)
    if nodes[at] is not :leaf(_) or depths[at] == max_depth { continue }

    flip = rng.below(2)  // The left child may come second.
    (left, right) = (nodes.size + flip, nodes.size + 1 - flip)
    threshold = numbers[rng.below(numbers.size)]
    nodes[at] = split(u32(rng.below(3)), threshold, left, right, Side.all[rng.below(2)])
    for _ in 0..2 {
      nodes.push(:leaf(F32(rng.normal())))
      depths.push(depths[at] + 1)
    }
  }

  Tree(nodes, 3)
}

// Rows of three features, about a quarter of them missing.
pub fn random_rows(edit rng: random.Rng, count: Size) -> List<List<F32>> {
  List.filled_by(count, _ => {
    List.filled_by(3, _ => numbers.get(rng.below(numbers.size + 3)) else F32.nan())
  })
}

pub fn batch_of(rows: [List<F32>]) -> Batch {
  Batch(rows[0].size, rows.flatten().map(slots.key_of))
}

// The batch's keys, one row after another.
pub fn keys_in(batch: Batch) -> List<slots.Key> {
  batch.blocks.flat_map(block => {
    List.filled_by(
      block.row_count * block.feature_count,
      at => block.key(at / block.feature_count, at % block.feature_count),
    )
  })
}

// Rows of one feature, which counts from 0 up to `limit`, again and again.
pub fn counting_rows(count: Size, limit: Size) -> List<List<F32>> {
  List.filled_by(count, index => [F32(index % limit)])
}

// The leaf that README.md says a row reaches. It calls none of the program's code.
pub fn model_leaf(nodes: [Node], row: [F32], at: Int = 0) -> Leaf {
  match nodes[at] {
    :leaf(score) => Leaf { node: u32(at), score }
    :split(rule, left, right) => {
      value = row[rule.feature]
      goes_left = if value.is_nan() { rule.missing == :left } else { value < rule.threshold }
      model_leaf(nodes, row, if goes_left { left } else { right })
    }
  }
}

// The leaves that a layout finds for these rows, in each of the trees.
pub fn leaves_by<E>(
  group: [Tree],
  rows: [List<F32>],
  find_leaves: fn([Tree], Block, edit [Slot]) fails E,
) -> List<List<Leaf>> {
  [block] = batch_of(rows).blocks else panic("the rows fit in a block")
  var found = List.filled(group.size * block.height(), Slot.max_value())
  find_leaves(group, block, edit found)
  found.chunks(block.height()).map(leaves => leaves[..rows.size].map(slots.leaf_in))
}

// Checks a layout against the model, on a few random trees and some random rows.
pub fn expect_model_leaves<E>(seed: u64, find_leaves: fn([Tree], Block, edit [Slot]) fails E) {
  var rng = random.new(seed)
  group = List.filled_by(3, _ => {
    max_depth = rng.below(10)
    random_tree(edit rng, max_depth)
  })

  row_count = 1 + rng.below(200)
  rows = random_rows(edit rng, row_count)
  expect leaves_by(group, rows, find_leaves)
    == group.map(tree => rows.map(row => model_leaf(tree.nodes, row)))
}

// Checks that a missing feature follows each node's own default, for a few rows and for many.
pub fn expect_defaults(find_leaves: fn([Tree], Block, edit [Slot])) {
  pair: List<List<F32>> = [[F32.nan(), 9.0], [1.0, F32.nan()]]
  for copies in [1, 50] {
    leaves = leaves_by([lopsided()], pair.repeat(copies), find_leaves)[0]
    expect leaves.map(leaf => Int(leaf.node)) == [1, 4].repeat(copies)
  }
}

// Checks that every row gets its own leaf, at each edge of a tile.
pub fn expect_own_leaves(find_leaves: fn([Tree], Block, edit [Slot])) {
  for count in [1, 15, 16, 17, 31, 32, 33, 63, 64, 65, 80, 127, 128, 147, 4095, 4096] {
    rows = counting_rows(count, 11)
    expect leaves_by([chain(10)], rows, find_leaves)[0].map(leaf => leaf.score) == rows.flatten()
  }
}
