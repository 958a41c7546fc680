// The 8 bytes in which every layout holds a split's question or a leaf's answer, and the integer
// keys that stand for a row's values. A step is then one load of each and one comparison, even if
// the value is missing.
import ./trees { Leaf, Rule, max_features }

// Keys are in the same order as their values. A missing value's is 0, which is below all of them.
pub type Key = u32

// The low half is the slot's word, and the high half its number.
// - A split's word is its feature times `lanes`, plus 1 if a missing value goes right. Its number
//   is the limit that `turn` compares with.
// - A leaf's word is its index in the exported tree, and its number is its score.
pub type Slot = u64

// How many rows are walked side by side.
pub const lanes = 64

pub inline fn key_of(value: F32) -> Key {
  // Adding 0 turns -0 into 0, since the two are equal.
  if value.is_nan() { 0 } else { (value + 0.0).ordered_bits() }
}

pub fn value_of(key: Key) -> F32 {
  if key == 0 { F32.nan() } else { F32.from_ordered_bits(key) }
}

pub inline fn pack(word: u32, number: u32) -> Slot { u64(word) | (u64(number) << 32) }
pub inline fn word_of(slot: Slot) -> u32 { u32(slot & 0xffff_ffff) }
pub inline fn number_of(slot: Slot) -> u32 { u32(slot >> 32) }

pub fn of_leaf(leaf: Leaf) -> Slot {
  claim identical(leaf_in(result), leaf)

  pack(leaf.node, leaf.score.bits())
}

pub inline fn leaf_in(slot: Slot) -> Leaf {
  Leaf { node: word_of(slot), score: F32.from_bits(number_of(slot)) }
}

pub fn of_rule(rule: Rule) -> Slot {
  require rule.feature < max_features
  claim word_of(result) == rule.feature * lanes + Int(rule.missing is :right)

  missing_right = u32(Int(rule.missing is :right))
  limit = if rule.threshold.is_nan() {
    u32.max_value()
  } else {
    key_of(rule.threshold) - missing_right
  }

  pack(rule.feature * lanes + missing_right, limit)
}

// The split's feature times `lanes`, which is where its column starts in a tile.
pub inline fn column_of(word: u32) -> u32 { word & ~u32(lanes - 1) }

// Returns 0 for left and 1 for right, with no branch. If a missing value goes right, every key is
// lowered by 1, as the limit was. That wraps a missing value's key around to the largest.
pub inline fn turn(word: u32, limit: u32, key: Key) -> u32 { u32(Int(key -% (word & 1) >= limit)) }

// Asks for all of the items to be cached. A line of the cache has at least 8 of them.
pub inline fn prefetch_all<T: Plain>(items: [T]) {
  for at in 0..items.size by 8 { items.prefetch(at) }
}

// A split sends a missing value in its default direction, and asks about the rule's own feature.
pub proof fn missing_follows_default(rule: Rule, value: F32) {
  require rule.feature < max_features, value.is_nan()

  spec slot = of_rule(rule)
  claim turn(word_of(slot), number_of(slot), key_of(value)) == Int(rule.missing is :right)
  claim word_of(slot) / lanes == rule.feature and column_of(word_of(slot)) == rule.feature * lanes
}

// A split sends a key the way that the plain comparison sends its value.
pub proof fn keys_turn_as_values(rule: Rule, row: [F32]) {
  require rule.feature < row.size <= max_features

  spec slot = of_rule(rule)
  claim turn(word_of(slot), number_of(slot), key_of(row[rule.feature]))
    == Int(rule.side(row[rule.feature]) is :right)

  // No value's key is a missing one's, whether or not that has wrapped around.
  spec value = row[rule.feature]
  prove value.is_nan() or 0 < key_of(value) < u32.max_value()
  if not value.is_nan() and not rule.threshold.is_nan() { keys_are_in_order(value, rule.threshold) }
}

proof fn keys_are_in_order(a: F32, b: F32) {
  require not a.is_nan(), not b.is_nan()
  claim (key_of(a) >= key_of(b)) == (a >= b)

  prove (a < b) == ((a + 0.0).ordered_bits() < (b + 0.0).ordered_bits())
}
