// The vector code that the array layouts share, to fetch a slot and a key for each of a tile's
// rows. `at` has each row's position among the slots. Slots come back as words and numbers.
import ./slots { Key, Slot, column_of, lanes, number_of, word_of }

// A number for each row.
pub type Lanes = [u32; lanes]

pub inline fn gather_slots(from: [Slot], at: Lanes) -> (Lanes, Lanes) {
  var found = [Slot(0); lanes], words: Lanes = [0; lanes], numbers: Lanes = [0; lanes]
  for k in 0..lanes { found[k] = from[Int(at[k])] }
  for k in 0..lanes { words[k] = word_of(found[k]) }
  for k in 0..lanes { numbers[k] = number_of(found[k]) }
  (words, numbers)
}

// A few slots fit in registers, where a shuffle is much quicker than a gather.
pub inline fn look_up<size>(from: [Slot], at: Lanes) -> (Lanes, Lanes) {
  require from.size <= size

  var all_words = [u32(0); size], all_numbers = [u32(0); size]
  for place, slot in from { all_words[place] = word_of(slot) }
  for place, slot in from { all_numbers[place] = number_of(slot) }

  var words: Lanes = [0; lanes], numbers: Lanes = [0; lanes]
  for k in 0..lanes { words[k] = all_words[Int(at[k])] }
  for k in 0..lanes { numbers[k] = all_numbers[Int(at[k])] }
  (words, numbers)
}

// The key that each row's split asks about.
pub inline fn gather_keys(words: Lanes, tile: [Key]) -> Lanes {
  var keys: Lanes = [0; lanes]
  for k in 0..lanes { keys[k] = tile[Int(column_of(words[k]) | u32(k))] }
  keys
}

// The same, if the splits are all from `first` up to `end`. Near the root there are so few that
// it's quicker to load every one's column, and choose among them.
pub inline fn choose_keys(
  tile: [Key],
  at: Lanes,
  first: Size,
  end: Size,
  word_at: fn(Size) -> u32,
) -> Lanes {
  var keys: Lanes = [0; lanes]
  for place in first..end {
    column = tile.chunk(word_at(place) / lanes, lanes)
    for k in 0..lanes {
      keys[k] = if at[k] == u32(place) { column[k] } else { keys[k] }
    }
  }

  keys
}
