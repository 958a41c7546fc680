// The vector code that the layouts share, to walk a tile's rows side by side. `at` has each row's
// position among some slots. Slots come back as their words and their numbers.
import masks
import ./blocks { row_in }
import ./reference { asks_within, leaf_for, origin_of, side_for }
import ./slots { Key, Slot, column_of, lanes, number_of, turn, word_of }
import ./trees { Node, Tree }

// A number for each row.
pub type Lanes = [u32; lanes]

// With this few of a tile's rows left, it's quicker to finish them one by one.
pub const max_stragglers = 3

// A row's place in the level that it reaches in `depth` steps, if the splits are a complete tree.
pub spec fn place_after(splits: [Slot], depth: Int, row: [Key]) -> Int {
  require depth >= 0
  claim 0 <= result < 1 << depth

  if depth == 0 { return 0 }
  place = place_after(splits, depth - 1, row)
  2 * place + side_for(splits.get((1 << (depth - 1)) - 1 + place) else 0, row)
}

// Whether the slot asks what its node does, if that's a split. It may have more bits in its word.
pub spec fn asks_as(slot: Slot, node: Node) -> Bool {
  :split(rule, _, _) = node else return true
  word_of(slot) / lanes == rule.feature
    and word_of(slot) & 1 == Int(rule.missing is :right)
    and number_of(slot) == number_of(slots.of_rule(rule))
}

// Steps through the top of a tree keep a row on the way to its leaf.
pub proof fn steps_keep_leaf(splits: [Slot], depth: Int, tree: Tree, row: [Key]) {
  require depth >= 0, splits.size >= (1 << depth) - 1
  require every at in 0..(1 << depth) - 1 { asks_as(splits[at], tree.nodes[origin_of(tree, at)]) }

  spec reached = (1 << depth) - 1 + place_after(splits, depth, row)
  claim leaf_for(tree, origin_of(tree, reached), row) == leaf_for(tree, 0, row)

  if depth > 0 { steps_keep_leaf(splits, depth - 1, tree, row) }
}

// Whether a tile has the column that a split with this word asks about.
pub spec fn has_column(tile: [Key], word: u32) -> Bool { asks_within(word, tile.size / lanes) }

// The key that a split with this word asks about, in one lane of a tile.
pub spec fn key_for(tile: [Key], word: u32, lane: Int) -> Key {
  require 0 <= lane < lanes

  row_in(tile, lane).get(word / lanes) else 0
}

// Takes up to five steps through splits that are arranged as a complete tree, and returns each
// row's place in the level that it reaches.
pub inline fn walk_top(splits: [Slot], depth: Size, tile: [Key]) -> Lanes {
  spec steps = min(depth, 5)
  proved require splits.size >= (1 << steps) - 1
  proved require every at in 0..(1 << steps) - 1 { has_column(tile, word_of(splits[at])) }
  claim every k in 0..lanes { result[k] == place_after(splits, steps, row_in(tile, k)) }
  claim never panics

  var at: Lanes = [0; lanes]
  if depth > 0 { step_by_columns(splits[0..1], tile, edit at) }
  if depth > 1 { step_by_columns(splits[1..3], tile, edit at) }

  // The prover can't follow all five steps at once.
  prove every k in 0..lanes { at[k] == place_after(splits, min(depth, 2), row_in(tile, k)) }
  if depth > 2 { step_by_columns(splits[3..7], tile, edit at) }
  if depth > 3 { step_by_columns(splits[7..15], tile, edit at) }
  if depth > 4 { step_by_table<16>(splits[15..31], tile, edit at) }
  at
}

// Whether each row is at one of the level's splits, and the tile has all of their columns.
pub spec fn is_in_level(level: [Slot], tile: [Key], at: Lanes) -> Bool {
  (every k in 0..lanes { at[k] < level.size })
    and every split in level { has_column(tile, word_of(split)) }
}

// Whether each row has gone from its place in this level to the right place in the next.
pub spec fn has_stepped(level: [Slot], tile: [Key], before: Lanes, after: Lanes) -> Bool {
  every k in 0..lanes {
    before[k] < level.size
      and after[k] == 2 * before[k] + side_for(level[before[k]], row_in(tile, k))
  }
}

inline fn step_by_columns(level: [Slot], tile: [Key], edit at: Lanes) {
  proved require level.size <= 16, is_in_level(level, tile, at)
  claim has_stepped(level, tile, old at, at)
  claim never panics

  keys = choose_keys(tile, at, 0, level.size, place => word_of(level[place]))
  (words, limits) = look_up<16>(level, at)
  step(words, limits, keys, edit at)
}

pub inline fn step_by_table<size>(level: [Slot], tile: [Key], edit at: Lanes) {
  proved require level.size <= size, is_in_level(level, tile, at)
  claim has_stepped(level, tile, old at, at)
  claim never panics

  (words, limits) = look_up<size>(level, at)
  step(words, limits, gather_keys(words, tile), edit at)
}

pub inline fn step_by_gathers(level: [Slot], tile: [Key], edit at: Lanes) {
  proved require level.size <= 1 << 31, is_in_level(level, tile, at)
  claim has_stepped(level, tile, old at, at)
  claim never panics

  (words, limits) = gather_slots(level, at)
  step(words, limits, gather_keys(words, tile), edit at)
}

// Moves each row from its place in one level of a complete tree to its place in the next.
inline fn step(words: Lanes, limits: Lanes, keys: Lanes, edit at: Lanes) {
  proved require every k in 0..lanes { at[k] < 1 << 31 }
  claim every k in 0..lanes {
    at[k] == 2 * (old at)[k] + turn(words[k], limits[k], keys[k])
  }

  claim never panics

  for k in 0..lanes { at[k] = 2 * at[k] + turn(words[k], limits[k], keys[k]) }
}

// Whether these are the words and the numbers of the slots that the rows are at.
pub spec fn are_halves(halves: (Lanes, Lanes), from: [Slot], at: Lanes) -> Bool {
  every k in 0..lanes {
    at[k] < from.size
      and halves.0[k] == word_of(from[at[k]])
      and halves.1[k] == number_of(from[at[k]])
  }
}

pub inline fn gather_slots(from: [Slot], at: Lanes) -> (Lanes, Lanes) {
  proved require every k in 0..lanes { at[k] < from.size }
  claim are_halves(result, from, at)
  claim never panics

  var found = [Slot(0); lanes], words: Lanes = [0; lanes], numbers: Lanes = [0; lanes]
  for k in 0..lanes { found[k] = from[Int(at[k])] }
  for k in 0..lanes { words[k] = word_of(found[k]) }
  for k in 0..lanes { numbers[k] = number_of(found[k]) }
  (words, numbers)
}

// A few slots fit in registers, where a shuffle is much quicker than a gather.
pub inline fn look_up<size>(from: [Slot], at: Lanes) -> (Lanes, Lanes) {
  require from.size <= size
  proved require every k in 0..lanes { at[k] < from.size }
  claim are_halves(result, from, at)
  claim never panics

  var all_words = [u32(0); size], all_numbers = [u32(0); size]
  for place, slot in from { all_words[place] = word_of(slot) }
  for place, slot in from { all_numbers[place] = number_of(slot) }

  var words: Lanes = [0; lanes], numbers: Lanes = [0; lanes]
  for k in 0..lanes { words[k] = all_words[Int(at[k])] }
  for k in 0..lanes { numbers[k] = all_numbers[Int(at[k])] }
  (words, numbers)
}

// The key that each row's split asks about.
pub inline fn gather_keys(words: Lanes, tile: [Key]) -> Lanes {
  proved require every k in 0..lanes { has_column(tile, words[k]) }
  claim every k in 0..lanes { result[k] == key_for(tile, words[k], k) }
  claim never panics

  var keys: Lanes = [0; lanes]
  for k in 0..lanes { keys[k] = tile[Int(column_of(words[k]) | u32(k))] }
  keys
}

// The same, if the splits are all from `first` up to `end`. Near the root there are so few that
// it's quicker to load every one's column, and choose among them.
pub inline fn choose_keys(
  tile: [Key],
  at: Lanes,
  first: Size,
  end: Size,
  word_at: fn(Size) -> u32,
) -> Lanes {
  proved require end <= 16, every place in first..end { has_column(tile, word_at(place)) }
  claim every k in 0..lanes {
    if first <= at[k] < end { result[k] == key_for(tile, word_at(at[k]), k) }
  }

  var keys: Lanes = [0; lanes]
  for place in first..end {
    column = tile.chunk(word_at(place) / lanes, lanes)
    for k in 0..lanes {
      keys[k] = if at[k] == u32(place) { column[k] } else { keys[k] }
    }
  }

  keys
}

// Those of `rows` whose number passes the test. Four short masks are quicker than one long one.
pub inline fn mask_where(rows: u64, numbers: Lanes, passes: fn(u32) -> Bool) -> u64 {
  claim every k in 0..lanes {
    has_bit(result, k) == (has_bit(rows, k) and passes(numbers[k]))
  }

  var bits: u64 = 0
  for part in 0..lanes / 16 {
    invariant every k in 0..lanes { has_bit(bits, k) == (k < 16 * part and passes(numbers[k])) }

    bits = with_part(bits, part, masks.bitmask_x16(k => passes(numbers[16 * part + k])))
  }

  rows & bits
}

inline fn with_part(bits: u64, part: Size, mask: u16) -> u64 {
  proved require part < 4
  claim every k in 0..lanes {
    has_bit(result, k) == (has_bit(bits, k) or has_bit(u64(mask), k - 16 * part))
  }

  bits | (u64(mask) << (16 * part))
}
