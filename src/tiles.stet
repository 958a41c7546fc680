// The vector code that the layouts share, to walk a tile's rows side by side. `at` has each row's
// position among some slots. Slots come back as their words and their numbers.
import masks
import ./slots { Key, Slot, column_of, lanes, number_of, turn, word_of }

// A number for each row.
pub type Lanes = [u32; lanes]

// With this few of a tile's rows left, it's quicker to finish them one by one.
pub const max_stragglers = 3

// Takes up to five steps through splits that are arranged as a complete tree, and returns each
// row's place in the level that it reaches.
pub inline fn walk_top(splits: [Slot], depth: Size, tile: [Key]) -> Lanes {
  var at: Lanes = [0; lanes]
  if depth > 0 { step_by_columns(splits[0..1], tile, edit at) }
  if depth > 1 { step_by_columns(splits[1..3], tile, edit at) }
  if depth > 2 { step_by_columns(splits[3..7], tile, edit at) }
  if depth > 3 { step_by_columns(splits[7..15], tile, edit at) }
  if depth > 4 { step_by_table<16>(splits[15..31], tile, edit at) }
  at
}

inline fn step_by_columns(level: [Slot], tile: [Key], edit at: Lanes) {
  keys = choose_keys(tile, at, 0, level.size, place => word_of(level[place]))
  (words, limits) = look_up<16>(level, at)
  step(words, limits, keys, edit at)
}

pub inline fn step_by_table<size>(level: [Slot], tile: [Key], edit at: Lanes) {
  (words, limits) = look_up<size>(level, at)
  step(words, limits, gather_keys(words, tile), edit at)
}

// Moves each row from its place in one level of a complete tree to its place in the next.
pub inline fn step(words: Lanes, limits: Lanes, keys: Lanes, edit at: Lanes) {
  for k in 0..lanes { at[k] = 2 * at[k] + turn(words[k], limits[k], keys[k]) }
}

pub inline fn gather_slots(from: [Slot], at: Lanes) -> (Lanes, Lanes) {
  var found = [Slot(0); lanes], words: Lanes = [0; lanes], numbers: Lanes = [0; lanes]
  for k in 0..lanes { found[k] = from[Int(at[k])] }
  for k in 0..lanes { words[k] = word_of(found[k]) }
  for k in 0..lanes { numbers[k] = number_of(found[k]) }
  (words, numbers)
}

// A few slots fit in registers, where a shuffle is much quicker than a gather.
pub inline fn look_up<size>(from: [Slot], at: Lanes) -> (Lanes, Lanes) {
  require from.size <= size

  var all_words = [u32(0); size], all_numbers = [u32(0); size]
  for place, slot in from { all_words[place] = word_of(slot) }
  for place, slot in from { all_numbers[place] = number_of(slot) }

  var words: Lanes = [0; lanes], numbers: Lanes = [0; lanes]
  for k in 0..lanes { words[k] = all_words[Int(at[k])] }
  for k in 0..lanes { numbers[k] = all_numbers[Int(at[k])] }
  (words, numbers)
}

// The key that each row's split asks about.
pub inline fn gather_keys(words: Lanes, tile: [Key]) -> Lanes {
  var keys: Lanes = [0; lanes]
  for k in 0..lanes { keys[k] = tile[Int(column_of(words[k]) | u32(k))] }
  keys
}

// The same, if the splits are all from `first` up to `end`. Near the root there are so few that
// it's quicker to load every one's column, and choose among them.
pub inline fn choose_keys(
  tile: [Key],
  at: Lanes,
  first: Size,
  end: Size,
  word_at: fn(Size) -> u32,
) -> Lanes {
  var keys: Lanes = [0; lanes]
  for place in first..end {
    column = tile.chunk(word_at(place) / lanes, lanes)
    for k in 0..lanes {
      keys[k] = if at[k] == u32(place) { column[k] } else { keys[k] }
    }
  }

  keys
}

// A bit for each row whose number passes the test. Four short masks are quicker than one long one.
pub inline fn mask_where(numbers: Lanes, passes: fn(u32) -> Bool) -> u64 {
  var bits: u64 = 0
  for part in 0..lanes / 16 {
    bits |= u64(masks.bitmask_x16(k => passes(numbers[16 * part + k]))) << (16 * part)
  }

  bits
}
