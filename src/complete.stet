// The complete layout. Slot i's children are slots 2i + 1 and 2i + 2, so none has to be stored. A
// leaf above the last level is padded with copies of itself, so every row takes `depth` steps and
// no step has to branch on its data.
part proofs/complete

import cpu/simd
import cpu/simd512
import ./blocks { Block }
import ./slots { Key, Slot, lanes, number_of, turn, word_of }
import ./tiles
import ./trees { Leaf, Tree }

// One level more, and slots couldn't be numbered in a signed 32-bit lane.
pub const max_depth = 30

type Depth = Int where 0 <= it <= max_depth

// It doesn't matter what this asks, since both of its children lead to the same leaf.
const padding: Slot = 0

// The last level has the leaves, and the levels above it have splits and padding.
pub type CompleteTree { depth: Depth, slots: List<Slot>, pub readonly source: ProofOnly<Tree> }
  claim @depth == @source.depth and @slots.size == (1 << (@depth + 1)) - 1
  claim every at, slot in @slots { slot == slot_for(@source, at) }

// The node that slot `at` stands for. Padding stands for the same leaf as its parent.
spec fn origin_of(tree: Tree, at: Int) -> Int {
  claim 0 <= result < tree.nodes.size

  if at <= 0 { return 0 }
  parent = origin_of(tree, (at - 1) / 2)
  :split(_, left, right) = tree.nodes[parent] else return parent
  if at % 2 == 1 { left } else { right }
}

// What belongs in slot `at`.
spec fn slot_for(tree: Tree, at: Int) -> Slot {
  origin = origin_of(tree, at)
  match tree.nodes[origin] {
    :leaf(_) if at < (1 << tree.depth) - 1 => padding
    :leaf(score) => slots.of_leaf(Leaf { node: u32(origin), score })
    :split(rule, _, _) => slots.of_rule(rule)
  }
}

// How many slots a tree of this depth takes, or none if it's too deep for this layout.
pub fn slot_count(depth: Size) -> Size? {
  if depth > max_depth { none } else { (1 << (depth + 1)) - 1 }
}

pub fn CompleteTree.new(tree: Tree) -> CompleteTree {
  require tree.depth <= max_depth
  claim result.slots.size == (1 << (tree.depth + 1)) - 1
  claim is_unfolding(result.slots, 0, tree, 0)
  claim identical(result.source, tree)
  claim never panics except ["deep recursion"]
  claim terminates

  var filled = List.filled((1 << (tree.depth + 1)) - 1, padding)
  fill_in(tree, 0, 0, edit filled)
  prove every at in 0..filled.size { is_under(at, 0) }
  proof unfolds(filled, 0, tree, 0)
  CompleteTree { depth: tree.depth, slots: filled, source: proof_only(tree) }
}

// Writes the node `origin`, which has this place in its level, and all that's below it. The padding
// is there already, so a leaf only has to fill its part of the last level.
fn fill_in(tree: Tree, origin: Size, place: Size, edit filled: [Slot]) {
  proved require tree.depth <= max_depth, filled.size == (1 << (tree.depth + 1)) - 1
  proved require origin < tree.nodes.size, place < 1 << tree.depths[origin]
  spec top = (1 << tree.depths[origin]) - 1 + place
  proved require origin_of(tree, top) == origin
  proved require every at, slot in filled { slot == padding or slot == slot_for(tree, at) }
  decreases tree.nodes.size - origin
  claim every at, slot in filled {
    slot == slot_for(tree, at) or (slot == (old filled)[at] and not is_under(at, top))
  }

  claim never panics except ["deep recursion"]
  claim terminates

  match tree.nodes[origin] {
    :leaf(score) => {
      copies = 1 << (tree.depth - tree.depths[origin])
      proof leaf_has_its_part(tree, origin, place)
      edit last_level = filled[(1 << tree.depth) - 1..]
      last_level.chunk(place, copies).fill(slots.of_leaf(Leaf { node: u32(origin), score }))
    }
    :split(rule, left, right) => {
      filled[(1 << tree.depths[origin]) - 1 + place] = slots.of_rule(rule)
      fill_in(tree, left, 2 * place, edit filled)
      fill_in(tree, right, 2 * place + 1, edit filled)
      prove every at in 0..filled.size {
        if is_under(at, top) {
          at == top or is_under(at, 2 * top + 1) or is_under(at, 2 * top + 2)
        }
      } by {
        is_under_a_child(at, top)
      }
    }
  }
}

// Whether slot `at` and all below it stand for the tree's node `origin` and all below that. Padding
// stands for the same leaf as its parent, on both sides.
spec fn is_unfolding(filled: [Slot], at: Int, tree: Tree, origin: Int) -> Bool {
  decreases filled.size - at

  if not (0 <= at < filled.size and 0 <= origin < tree.nodes.size) { return false }
  match tree.nodes[origin] {
    :leaf(score) if 2 * at + 1 >= filled.size =>
      filled[at] == slots.of_leaf(Leaf { node: u32(origin), score })
    :leaf(_) => filled[at] == padding
      and is_unfolding(filled, 2 * at + 1, tree, origin)
      and is_unfolding(filled, 2 * at + 2, tree, origin)
    :split(rule, left, right) => filled[at] == slots.of_rule(rule)
      and is_unfolding(filled, 2 * at + 1, tree, left)
      and is_unfolding(filled, 2 * at + 2, tree, right)
  }
}

// Writes the leaf that each row reaches in each tree. A tree takes `block.height()` of `leaves`.
pub fn find_leaves(group: [CompleteTree], block: Block, edit leaves: [Slot]) {
  require leaves.size == group.size * block.height()

  if not block.is_tiled() {
    walk_few_rows(group, block, edit leaves)
    return
  }

  for index, tree in group {
    edit own = leaves.chunk(index, block.height())
    for tile in 0..block.tile_count() {
      tree.walk_tile(block.tile(tile), edit own.chunk(tile, lanes))
    }
  }
}

// Takes each level for all the trees and rows, so that no load has to wait for the one before it.
// Until the end, `leaves` has the slot that each walk has reached.
fn walk_few_rows(group: [CompleteTree], block: Block, edit leaves: [Slot]) {
  leaves.fill(0)
  var depth = 0
  for tree in group { depth = max(depth, tree.depth) }

  for row in 0..block.row_count {
    keys = block.keys.chunk(row, block.width)
    for level in 0..depth {
      for index, tree in group {
        if level >= tree.depth { continue }
        edit at = leaves[index * block.row_count + row]
        slot = tree.slots[Int(at)]
        at = 2 * at + 1 + turn(word_of(slot), number_of(slot), keys[word_of(slot) / lanes])
      }
    }
  }

  for index, tree in group {
    for edit leaf in leaves.chunk(index, block.row_count) { leaf = tree.slots[Int(leaf)] }
  }
}

// Walks a tile's rows side by side. `at` has each row's place in the level that it has reached.
simd fn CompleteTree.walk_tile(self, tile: [Key], edit leaves: [Slot]) {
  require leaves.size == lanes, tile.size <= 1 << 30

  simd.enable_gathers()
  simd512.enable()
  var at = tiles.walk_top(@slots, @depth, tile)
  if @depth > 5 { tiles.step_by_table<32>(@slots[31..63], tile, edit at) }

  for depth in 6..@depth {
    (words, limits) = tiles.gather_slots(@slots[(1 << depth) - 1..], at)
    tiles.step(words, limits, tiles.gather_keys(words, tile), edit at)
  }

  last_level = @slots[(1 << @depth) - 1..]
  var found = [Slot(0); lanes]
  for k in 0..lanes { found[k] = last_level[Int(at[k])] }
  for k in 0..lanes { leaves[k] = found[k] }
}
