// Lemmas about the linked layout.
part of linked

spec fn Node.has_both_children(self) -> Bool {
  @children[0] is not none and @children[1] is not none
}

spec fn Node.on_side(self, side: Int) -> Node {
  if @children[if side == 0 { 0 } else { 1 }] is some(child) { child.value } else { self }
}

// The child that a row goes to.
spec fn Node.after(self, row: [Key]) -> Node { @on_side(side_for(@slot, row)) }

// Whether a row that's at this node will still reach its leaf. The node's index is at least
// `least`, which shows that a walk ends.
spec fn is_on_way(node: Node, tree: Tree, row: [Key], least: Int) -> Bool {
  opaque

  any at in 0..tree.nodes.size {
    at >= least and mirrors(node, tree, at) and leaf_for(tree, at, row) == leaf_for(tree, 0, row)
  }
}

// Whether each walker is at a split on its way, and their trees rise up to `end`.
spec fn are_walking(
  walkers: [Walker],
  group: [LinkedTree],
  end: Int,
  row: [Key],
  least: Int,
) -> Bool {
  every at, walker in walkers {
    walker.tree < min(end, group.size)
      and walker.node.is_split()
      and is_on_way(walker.node, group[walker.tree].source, row, least)
      and every earlier in 0..at { walkers[earlier].tree < walker.tree }
  }
}

spec fn write_to_row(walkers: [Walker], height: Int, row: Int) -> Bool {
  every walker in walkers { walker.out == walker.tree * height + row }
}

spec fn has_walker(walkers: [Walker], tree: Int) -> Bool {
  any walker in walkers { walker.tree == tree }
}

// Whether these of the splits are those of the tree, if it were complete.
spec fn are_top_splits(splits: [Slot; 31], first: Int, end: Int, tree: Tree) -> Bool {
  0 <= first and end <= 31 and every at in first..end {
    asks_as(splits[at], tree.nodes[origin_of(tree, at)])
      and asks_within(word_of(splits[at]), tree.feature_count)
  }
}

proof fn starts_on_way(tree: LinkedTree, row: [Key]) {
  claim is_on_way(tree.root, tree.source, row, 0)
}

// The bits that say whether the children are splits don't change what a split asks.
proof fn split_keeps_rule(rule: Rule, is_left_split: Bool, is_right_split: Bool) {
  require rule.feature < trees.max_features

  spec slot = split_slot(rule, is_left_split, is_right_split)
  claim asks_as(slot, :split(rule, 0, 0))
  claim goes_on(word_of(slot), 0) == Int(is_left_split)
    and goes_on(word_of(slot), 1) == Int(is_right_split)
}

// Whether a walk can take its next step from this node, and is then on the way too.
spec fn can_go_on(node: Node, tree: Tree, row: [Key], least: Int) -> Bool {
  least < tree.nodes.size
    and is_on_way(node, tree, row, 0)
    and if node.is_split() {
      node.has_both_children()
        and asks_within(word_of(node.slot), tree.feature_count)
        and goes_on(word_of(node.slot), u32(side_for(node.slot, row)))
          == Int(node.after(row).is_split())
        and is_on_way(node.after(row), tree, row, least + 1)
    } else {
      node.slot == leaf_for(tree, 0, row)
    }
}

proof fn step_stays_on_way(node: Node, tree: Tree, row: [Key], least: Int) {
  require is_on_way(node, tree, row, least)
  claim can_go_on(node, tree, row, least)

  prove every at in 0..tree.nodes.size {
    if at >= least
        and mirrors(node, tree, at)
        and leaf_for(tree, at, row) == leaf_for(tree, 0, row) {
      can_go_on(node, tree, row, least)
    }
  } by {
    if tree.nodes[at] is :split(rule, left, right) {
      prove node.slot == split_slot(rule, node.on_side(0).is_split(), node.on_side(1).is_split())
      split_keeps_rule(rule, node.on_side(0).is_split(), node.on_side(1).is_split())

      prove side_for(node.slot, row) == side_for(slots.of_rule(rule), row)
    }
  }
}

// What a node puts in slot `at` of a `Top`, and in the two below it.
proof fn fills_top(node: Node, tree: Tree, at: Int) {
  require at >= 0, mirrors(node, tree, origin_of(tree, at))

  spec slot = if node.is_split() { node.slot } else { 0 }
  claim node.is_split() == node.has_both_children()
  claim asks_as(slot, tree.nodes[origin_of(tree, at)])
    and asks_within(word_of(slot), tree.feature_count)
  claim mirrors(node.on_side(0), tree, origin_of(tree, 2 * at + 1))
  claim mirrors(node.on_side(1), tree, origin_of(tree, 2 * at + 2))

  if tree.nodes[origin_of(tree, at)] is :split(rule, _, _) {
    split_keeps_rule(rule, node.on_side(0).is_split(), node.on_side(1).is_split())
  }
}

proof fn exit_is_on_way(top: Top, row: [Key]) {
  spec place = tiles.place_after(top.splits, top.depth, row)
  claim place < 32 and is_on_way(top.exits[place], top.source, row, 0)

  tiles.steps_keep_leaf(top.splits, top.depth, top.source, row)
}

// Whether each of a tile's `rows` is at a node on its way, and the arrays agree about which.
spec fn are_on_way(
  nodes: [Node],
  reached: [Slot],
  is_split: Lanes,
  rows: u64,
  tree: Tree,
  tile: [Key],
  least: Int,
) -> Bool {
  nodes.size == lanes and reached.size == lanes and every k in 0..lanes {
    if has_bit(rows, k) {
      reached[k] == nodes[k].slot
        and nodes[k].is_split() == (is_split[k] != 0)
        and is_on_way(nodes[k], tree, row_in(tile, k), if is_split[k] != 0 { least } else { 0 })
    }
  }
}
