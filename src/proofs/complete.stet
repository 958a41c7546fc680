// Lemmas about the complete layout.
part of complete

// Whether slot `at` is `top`, or is below it.
spec fn is_under(at: Int, top: Int) -> Bool {
  at == top or (at > 0 and at > top and is_under((at - 1) / 2, top))
}

// The slots that are under a leaf all stand for it.
proof fn padding_keeps_origin(tree: Tree, at: Int, top: Int) {
  require top >= 0, is_under(at, top), tree.nodes[origin_of(tree, top)] is :leaf(_)
  claim origin_of(tree, at) == origin_of(tree, top)

  if at != top { padding_keeps_origin(tree, (at - 1) / 2, top) }
}

// In a lower level, the slots that are under one slot are side by side.
proof fn part_is_under(level: Int, place: Int, down: Int, below: Int) {
  require level >= 0, down >= 0, 0 <= place < 1 << level, 0 <= below < 1 << (level + down)
  decreases down
  claim is_under((1 << (level + down)) - 1 + below, (1 << level) - 1 + place)
    == (place * (1 << down) <= below < (place + 1) * (1 << down))

  if down > 0 { part_is_under(level, place, down - 1, below / 2) }
}

proof fn leaf_has_its_part(tree: Tree, origin: Int, place: Int) {
  require 0 <= origin < tree.nodes.size, tree.nodes[origin] is :leaf(_)

  spec level = tree.depths[origin]
  spec top = (1 << level) - 1 + place
  spec copies = 1 << (tree.depth - level)
  spec last = (1 << tree.depth) - 1

  require 0 <= place < 1 << level, origin_of(tree, top) == origin

  claim (place + 1) * copies <= last + 1
  claim every at in 0..2 * last + 1 {
    if is_under(at, top) { origin_of(tree, at) == origin }
  } by {
    padding_keeps_origin(tree, at, top)
  }

  claim every at in last..2 * last + 1 {
    is_under(at, top) == (place * copies <= at - last < (place + 1) * copies)
  } by {
    part_is_under(level, place, tree.depth - level, at - last)
  }

  prove (1 << level) * copies == 1 << tree.depth
}

// A split is as deep as its slot, so the last level has only leaves.
proof fn split_is_at_its_level(tree: Tree, at: Int) {
  require at >= 0

  spec origin = origin_of(tree, at)
  claim if tree.nodes[origin] is :split(_, _, _) {
    at < (1 << (tree.depths[origin] + 1)) - 1 and tree.depths[origin] < tree.depth
  }

  if at > 0 { split_is_at_its_level(tree, (at - 1) / 2) }
}

proof fn unfolds(filled: [Slot], at: Int, tree: Tree, origin: Int) {
  require filled.size == (1 << (tree.depth + 1)) - 1, 0 <= at < filled.size
  require every index, slot in filled { slot == slot_for(tree, index) }
  require origin == origin_of(tree, at)
  decreases filled.size - at
  claim is_unfolding(filled, at, tree, origin)

  split_is_at_its_level(tree, at)
  if 2 * at + 1 < filled.size {
    unfolds(filled, 2 * at + 1, tree, origin_of(tree, 2 * at + 1))
    unfolds(filled, 2 * at + 2, tree, origin_of(tree, 2 * at + 2))
  }
}

proof fn splits_ask_within(tree: CompleteTree) {
  claim every at in 0..(1 << tree.depth) - 1 {
    asks_within(word_of(tree.slots[at]), tree.source.feature_count)
  }
}

proof fn last_step_is_at_leaf(tree: CompleteTree, row: [Key]) {
  claim tree.slots[tree.slot_after(tree.depth, row)] == leaf_for(tree.source, 0, row)

  tiles.steps_keep_leaf(tree.slots, tree.depth, tree.source, row)
  split_is_at_its_level(tree.source, tree.slot_after(tree.depth, row))
}
