// The leaves and scores that every layout has to give. Only claims use this. The layouts see a row
// as keys, so it's written for keys, and then proved to agree with the plain walk of the values.
import ./blocks { Block }
import ./slots { Key, Slot, key_of, lanes, number_of, turn, word_of }
import ./trees { Leaf, Tree, walk }

// Whether a split with this word asks about one of a row's `width` features.
pub spec fn asks_within(word: u32, width: Int) -> Bool { word / lanes < width }

// 0 if this split sends the row left, and 1 if it sends it right.
pub spec fn side_for(split: Slot, row: [Key]) -> Int {
  claim 0 <= result <= 1

  key = row.get(word_of(split) / lanes) else 0
  Int(turn(word_of(split), number_of(split), key))
}

// The leaf that a row reaches from node `at`.
pub spec fn leaf_for(tree: Tree, at: Int, row: [Key]) -> Slot {
  decreases tree.nodes.size - at

  if not 0 <= at < tree.nodes.size { return 0 }
  match tree.nodes[at] {
    :leaf(score) => slots.of_leaf(Leaf { node: u32(at), score })
    :split(rule, left, right) =>
      leaf_for(tree, if side_for(slots.of_rule(rule), row) == 0 { left } else { right }, row)
  }
}

// The node that slot `at` of a complete tree stands for. Padding stands for its parent's leaf.
pub spec fn origin_of(tree: Tree, at: Int) -> Int {
  claim 0 <= result < tree.nodes.size

  if at <= 0 { return 0 }
  parent = origin_of(tree, (at - 1) / 2)
  :split(_, left, right) = tree.nodes[parent] else return parent
  if at % 2 == 1 { left } else { right }
}

// Whether `leaves` starts with the leaf that each of the block's rows reaches in the tree.
pub spec fn has_leaves(leaves: [Slot], tree: Tree, block: Block) -> Bool {
  leaves.size >= block.row_count
    and every row in 0..block.row_count { leaves[row] == leaf_for(tree, 0, block.keys_of(row)) }
}

// A row's keys reach the leaf that the plain walk finds for its values, missing ones included.
pub proof fn keys_reach_plain_leaf(tree: Tree, values: [F32]) {
  require values.size == tree.feature_count
  claim leaf_for(tree, 0, values.map(value => key_of(value))) == slots.of_leaf(walk(tree, values))

  from_any_node(tree, 0, values, values.map(value => key_of(value)))
}

proof fn from_any_node(tree: Tree, at: Int, values: [F32], row: [Key]) {
  require values.size == tree.feature_count, 0 <= at < tree.nodes.size
  require row == values.map(value => key_of(value))
  decreases tree.nodes.size - at
  claim leaf_for(tree, at, row) == slots.of_leaf(trees.leaf_below(tree, at, values))

  if tree.nodes[at] is :split(rule, left, right) {
    slots.keys_turn_as_values(rule, values)
    from_any_node(tree, left, values, row)
    from_any_node(tree, right, values, row)
  }
}
