// The complete layout. Slot i's children are slots 2i + 1 and 2i + 2, so none has to be stored. A
// leaf above the last level is padded with copies of itself, so every row takes `depth` steps and
// no step has to branch on its data.
part proofs/complete

import cpu/simd
import cpu/simd512
import ./blocks { Block, row_in }
import ./reference { asks_within, has_leaves, leaf_for, origin_of }
import ./results { leaf_at, only_row_differs, put_leaf }
import ./slots { Key, Slot, lanes, number_of, turn, word_of }
import ./tiles { place_after }
import ./trees { Leaf, Tree }

// One level more, and slots couldn't be numbered in a signed 32-bit lane.
pub const max_depth = 30

type Depth = Int where 0 <= it <= max_depth

// It doesn't matter what this asks, since both of its children lead to the same leaf.
const padding: Slot = 0

// The last level has the leaves, and the levels above it have splits and padding.
pub type CompleteTree { depth: Depth, slots: List<Slot>, pub readonly source: ProofOnly<Tree> }
  claim @depth == @source.depth and @slots.size == (1 << (@depth + 1)) - 1
  claim every at, slot in @slots { slot == slot_for(@source, at) }

// What belongs in slot `at`.
spec fn slot_for(tree: Tree, at: Int) -> Slot {
  origin = origin_of(tree, at)
  match tree.nodes[origin] {
    :leaf(_) if at < (1 << tree.depth) - 1 => padding
    :leaf(score) => slots.of_leaf(Leaf { node: u32(origin), score })
    :split(rule, _, _) => slots.of_rule(rule)
  }
}

// How many slots a tree of this depth takes, or none if it's too deep for this layout.
pub fn slot_count(depth: Size) -> Size? {
  if depth > max_depth { none } else { (1 << (depth + 1)) - 1 }
}

pub fn CompleteTree.new(tree: Tree) -> CompleteTree {
  require tree.depth <= max_depth
  claim result.slots.size == (1 << (tree.depth + 1)) - 1
  claim is_unfolding(result.slots, 0, tree, 0)
  claim identical(result.source, tree)
  claim never panics except ["deep recursion"]
  claim terminates

  var filled = List.filled((1 << (tree.depth + 1)) - 1, padding)
  fill_in(tree, 0, 0, edit filled)
  prove every at in 0..filled.size { is_under(at, 0) }
  proof unfolds(filled, 0, tree, 0)
  CompleteTree { depth: tree.depth, slots: filled, source: proof_only(tree) }
}

// Writes the node `origin`, which has this place in its level, and all that's below it. The padding
// is there already, so a leaf only has to fill its part of the last level.
fn fill_in(tree: Tree, origin: Size, place: Size, edit filled: [Slot]) {
  proved require tree.depth <= max_depth, filled.size == (1 << (tree.depth + 1)) - 1
  proved require origin < tree.nodes.size, place < 1 << tree.depths[origin]
  spec top = (1 << tree.depths[origin]) - 1 + place
  proved require origin_of(tree, top) == origin
  proved require every at, slot in filled { slot == padding or slot == slot_for(tree, at) }
  decreases tree.nodes.size - origin
  claim every at, slot in filled {
    slot == slot_for(tree, at) or (slot == (old filled)[at] and not is_under(at, top))
  }

  claim never panics except ["deep recursion"]
  claim terminates

  match tree.nodes[origin] {
    :leaf(score) => {
      copies = 1 << (tree.depth - tree.depths[origin])
      proof leaf_has_its_part(tree, origin, place)
      edit last_level = filled[(1 << tree.depth) - 1..]
      last_level.chunk(place, copies).fill(slots.of_leaf(Leaf { node: u32(origin), score }))
    }
    :split(rule, left, right) => {
      filled[(1 << tree.depths[origin]) - 1 + place] = slots.of_rule(rule)
      fill_in(tree, left, 2 * place, edit filled)
      fill_in(tree, right, 2 * place + 1, edit filled)
      prove every at in 0..filled.size {
        if is_under(at, top) {
          at == top or is_under(at, 2 * top + 1) or is_under(at, 2 * top + 2)
        }
      }
    }
  }
}

// Whether slot `at` and all below it stand for the tree's node `origin` and all below that. Padding
// stands for the same leaf as its parent, on both sides.
spec fn is_unfolding(filled: [Slot], at: Int, tree: Tree, origin: Int) -> Bool {
  decreases filled.size - at

  if not (0 <= at < filled.size and 0 <= origin < tree.nodes.size) { return false }
  match tree.nodes[origin] {
    :leaf(score) if 2 * at + 1 >= filled.size =>
      filled[at] == slots.of_leaf(Leaf { node: u32(origin), score })
    :leaf(_) => filled[at] == padding
      and is_unfolding(filled, 2 * at + 1, tree, origin)
      and is_unfolding(filled, 2 * at + 2, tree, origin)
    :split(rule, left, right) => filled[at] == slots.of_rule(rule)
      and is_unfolding(filled, 2 * at + 1, tree, left)
      and is_unfolding(filled, 2 * at + 2, tree, right)
  }
}

// Writes the leaf that each row reaches in each tree. A tree takes `block.height()` of `leaves`.
pub fn find_leaves(group: [CompleteTree], block: Block, edit leaves: [Slot]) {
  require leaves.size == group.size * block.height()
  proved require every tree in group { tree.source.feature_count == block.feature_count }
  claim every index, tree in group {
    has_leaves(leaves.chunk(index, block.height()), tree.source, block)
  }

  claim never panics
  claim terminates

  if not block.is_tiled() {
    walk_few_rows(group, block, edit leaves)
    return
  }

  for index, tree in group {
    tree.walk_tiles(block, edit leaves.chunk(index, block.height()))
  }
}

inline fn CompleteTree.walk_tiles(self, block: Block, edit leaves: [Slot]) {
  proved require block.is_tiled(), leaves.size == block.height()
  proved require @source.feature_count == block.feature_count
  claim has_leaves(leaves, @source, block)
  claim never panics

  for tile in 0..block.tile_count() { @walk_tile(block.tile(tile), edit leaves.chunk(tile, lanes)) }
}

// Takes each level for all the trees and rows, so that no load has to wait for the one before it.
// Until the end, `leaves` has the slot that each walk has reached.
fn walk_few_rows(group: [CompleteTree], block: Block, edit leaves: [Slot]) {
  proved require not block.is_tiled(), leaves.size == group.size * block.row_count
  proved require every tree in group { tree.source.feature_count == block.feature_count }
  claim every index, tree in group {
    has_leaves(leaves.chunk(index, block.height()), tree.source, block)
  }

  claim never panics

  leaves.fill(0)
  var depth = 0
  for tree in group { depth = max(depth, tree.depth) }

  prove every tree in group { tree.depth <= depth }
  spec height = block.row_count
  for row in 0..block.row_count {
    invariant every index, tree in group {
      every other in 0..height {
        leaf_at(leaves, height, index, other)
          == tree.slot_after(if other < row { depth } else { 0 }, block.keys_of(other))
      }
    }

    keys = block.row_keys(row)
    spec start = leaves
    for level in 0..depth {
      invariant every index, tree in group {
        leaf_at(leaves, height, index, row) == tree.slot_after(level, keys)
      }

      invariant only_row_differs(start, leaves, height, row)

      for index, tree in group {
        invariant every other, own in group {
          leaf_at(leaves, height, other, row) == own.slot_after(level + Int(other < index), keys)
        }

        if level >= tree.depth { continue }
        at = leaves[index * block.row_count + row]
        put_leaf(edit leaves, block.row_count, index, row, tree.step(at, keys, proof_only(level)))
      }
    }
  }

  spec walked = leaves
  for index, tree in group {
    invariant every done in 0..index {
      has_leaves(leaves.chunk(done, height), group[done].source, block)
    }

    invariant every at in index * height..leaves.size { leaves[at] == walked[at] }

    tree.look_up_leaves(edit leaves.chunk(index, block.row_count), proof_only(block))
  }
}

// The slot that a row has reached after this many steps, or after the last one.
spec fn CompleteTree.slot_after(self, steps: Int, row: [Key]) -> Int {
  level = steps.clamp(0, @depth)
  (1 << level) - 1 + place_after(@slots, level, row)
}

inline fn CompleteTree.step(self, at: u64, keys: [Key], level: ProofOnly<Int>) -> u64 {
  proved require keys.size == @source.feature_count
  proved require 0 <= level < @depth, at == @slot_after(level, keys)
  claim result == @slot_after(level + 1, keys)
  claim never panics

  slot = @slots[Int(at)]
  2 * at + 1 + turn(word_of(slot), number_of(slot), keys[word_of(slot) / lanes])
}

// Replaces the slot's number that each row has reached with the leaf that's there.
inline fn CompleteTree.look_up_leaves(self, edit leaves: [Slot], block: ProofOnly<Block>) {
  proved require leaves.size == block.row_count
  proved require every row, at in leaves { at == @slot_after(@depth, block.keys_of(row)) }
  claim has_leaves(leaves, @source, block)
  claim never panics

  prove every row in 0..leaves.size {
    @slots[leaves[row]] == leaf_for(@source, 0, block.keys_of(row))
  } by {
    last_step_is_at_leaf(self, block.keys_of(row))
  }

  for edit leaf in leaves { leaf = @slots[Int(leaf)] }
}

// Walks a tile's rows side by side. `at` has each row's place in the level that it has reached.
simd fn CompleteTree.walk_tile(self, tile: [Key], edit leaves: [Slot]) {
  require leaves.size == lanes, tile.size <= 1 << 30
  proved require tile.size == lanes * @source.feature_count
  claim every k in 0..lanes { leaves[k] == leaf_for(@source, 0, row_in(tile, k)) }
  claim never panics

  proof splits_ask_within(self)
  simd.enable_gathers()
  simd512.enable()
  var at = tiles.walk_top(@slots, @depth, tile)
  if @depth > 5 { tiles.step_by_table<32>(@slots[31..63], tile, edit at) }

  for depth in 6..@depth {
    invariant every k in 0..lanes {
      at[k] == place_after(@slots, min(depth, @depth), row_in(tile, k))
    }

    tiles.step_by_gathers(@slots[(1 << depth) - 1..(2 << depth) - 1], tile, edit at)
  }

  prove every k in 0..lanes {
    @slots[(1 << @depth) - 1 + at[k]] == leaf_for(@source, 0, row_in(tile, k))
  } by {
    last_step_is_at_leaf(self, row_in(tile, k))
  }

  last_level = @slots[(1 << @depth) - 1..]
  var found = [Slot(0); lanes]
  for k in 0..lanes { found[k] = last_level[Int(at[k])] }
  for k in 0..lanes { leaves[k] = found[k] }
}
