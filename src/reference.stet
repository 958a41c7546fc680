// The leaves and scores that every layout has to give. Only claims use this. The layouts see a row
// as keys, so it's written for keys, and then proved to agree with the plain walk of the values.
import ./blocks { Block }
import ./slots { Key, Slot, key_of, lanes, number_of, turn, word_of }
import ./trees { Leaf, Tree }

// Whether a split with this word asks about a feature that the rows have.
pub spec fn asks_within(word: u32, feature_count: Int) -> Bool { word / lanes < feature_count }

// 0 if this split sends the row left, and 1 if it sends it right.
pub spec fn side_for(split: Slot, row: [Key]) -> Int {
  claim 0 <= result <= 1

  key = row.get(word_of(split) / lanes) else 0
  Int(turn(word_of(split), number_of(split), key))
}

// The leaf that a row reaches from node `at`.
pub spec fn leaf_for(tree: Tree, at: Int, row: [Key]) -> Slot {
  decreases tree.nodes.size - at

  if not 0 <= at < tree.nodes.size { return 0 }
  match tree.nodes[at] {
    :leaf(score) => slots.of_leaf(Leaf { node: u32(at), score })
    :split(rule, left, right) =>
      leaf_for(tree, if side_for(slots.of_rule(rule), row) == 0 { left } else { right }, row)
  }
}

// The node that slot `at` of a complete tree stands for. Padding stands for its parent's leaf.
pub spec fn origin_of(tree: Tree, at: Int) -> Int {
  claim 0 <= result < tree.nodes.size

  if at <= 0 { return 0 }
  parent = origin_of(tree, (at - 1) / 2)
  :split(_, left, right) = tree.nodes[parent] else return parent
  if at % 2 == 1 { left } else { right }
}

// Whether `leaves` starts with the leaf that each of the block's rows reaches in the tree.
pub spec fn has_leaves(leaves: [Slot], tree: Tree, block: Block) -> Bool {
  leaves.size >= block.row_count
    and every row in 0..block.row_count { leaves[row] == leaf_for(tree, 0, block.keys_of(row)) }
}

// The same for a group of trees, each of which takes `block.height()` of `leaves`.
pub spec fn has_all_leaves(leaves: [Slot], group: [Tree], block: Block) -> Bool {
  leaves.size == group.size * block.height()
    and every index, tree in group { has_leaves(leaves.chunk(index, block.height()), tree, block) }
}

// A row's score by the plain walk: its leaves' scores, added in the trees' order.
pub spec fn plain_score(sources: [Tree], values: [F32]) -> F32 {
  require every tree in sources { tree.feature_count == values.size }

  last = sources.last() else return 0.0
  plain_score(sources[..sources.size - 1], values) + trees.leaf_below(last, 0, values).score
}

// The same for a row of keys, starting from `total`.
pub spec fn score_for(total: F32, sources: [Tree], row: [Key]) -> F32 {
  last = sources.last() else return total
  score_for(total, sources[..sources.size - 1], row) + slots.leaf_in(leaf_for(last, 0, row)).score
}

// Trees can be added a group at a time, and the sum rounds in the same way.
pub proof fn score_goes_on(total: F32, sources: [Tree], first: Int, end: Int, row: [Key]) {
  require 0 <= first <= end <= sources.size
  decreases end
  claim identical(
    score_for(score_for(total, sources[..first], row), sources[first..end], row),
    score_for(total, sources[..end], row),
  )

  if end > first { score_goes_on(total, sources, first, end - 1, row) }
}

pub proof fn keys_give_plain_score(sources: [Tree], values: [F32]) {
  require every tree in sources { tree.feature_count == values.size }

  spec row = values.map(value => key_of(value))
  claim identical(score_for(0.0, sources, row), plain_score(sources, values))

  if sources.last() is some(last) {
    keys_give_plain_score(sources[..sources.size - 1], values)
    from_any_node(last, 0, values, row)
  }
}

// A row's keys reach the leaf that the plain walk finds for its values, missing ones included.
pub proof fn keys_reach_plain_leaf(tree: Tree, values: [F32]) {
  require values.size == tree.feature_count
  claim leaf_for(tree, 0, values.map(value => key_of(value)))
    == slots.of_leaf(trees.walk_values(tree, values))

  from_any_node(tree, 0, values, values.map(value => key_of(value)))
}

proof fn from_any_node(tree: Tree, at: Int, values: [F32], row: [Key]) {
  require values.size == tree.feature_count, 0 <= at < tree.nodes.size
  require row == values.map(value => key_of(value))
  decreases tree.nodes.size - at
  claim leaf_for(tree, at, row) == slots.of_leaf(trees.leaf_below(tree, at, values))

  if tree.nodes[at] is :split(rule, left, right) {
    slots.keys_turn_as_values(rule, values)
    from_any_node(tree, left, values, row)
    from_any_node(tree, right, values, row)
  }
}
