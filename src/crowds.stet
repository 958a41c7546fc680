// Divides the rows that have reached one split between its two children, 16 at a time. Pointers
// can't be followed in vectors, so this is how the linked layout takes many rows' steps at once.
import masks
import ./blocks { Block }
import ./slots { Key, Slot, column_of, number_of, turn, word_of }

// The fewest rows that can be divided.
pub const min_size = 16

// A row's number in its block is in the low 12 bits, and where its keys start is in the rest.
pub type Member = u32

// For each mask of 8 lanes, the lanes whose bits are clear, and then those whose bits are set.
type Lane = u32 where it < 8
const orders: [[Lane; 8]; 256] = all_orders()

pub inline fn member(block: Block, row: Size) -> Member { u32(block.start_of(row) << 12 | row) }
pub inline fn row_of(member: Member) -> u32 { member & 0xfff }
pub inline fn start_of(member: Member) -> u32 { member >> 12 }

// Copies the members whose rows go left to the start of `to`, and the others to its end. Returns
// how many went left. `keys` are a tiled block's.
pub inline fn divide(split: Slot, keys: [Key], from: [Member], edit to: [Member]) -> Size {
  require from.size == to.size >= min_size

  column = keys[Int(column_of(word_of(split)))..]

  // The odd members go first, so that what's left to fill is always a whole number of vectors.
  // The rest of that vector is sent left behind them, and then written over.
  odd = (from.size - 1) % 16 + 1
  var lefts = 0, rights = to.size
  place(
    from[..16],
    going_right(split, column, from[..16]) & ((1 << odd) - 1),
    edit to,
    edit lefts,
    edit rights,
  )
  lefts -= 16 - odd

  var at = odd
  while at + 16 <= from.size {
    members = from[at..at + 16]
    place(members, going_right(split, column, members), edit to, edit lefts, edit rights)
    at += 16
  }

  lefts
}

// A bit for each of 16 members.
inline fn going_right(split: Slot, column: [Key], members: [Member]) -> Int {
  var starts = [u32(0); 16], keys = [Key(0); 16]
  for k in 0..16 { starts[k] = start_of(members[k]) }
  for k in 0..16 { keys[k] = column[Int(starts[k])] }
  masks.bitmask_x16(k => turn(word_of(split), number_of(split), keys[k]) == 1)
}

// `to` is still unfilled from `lefts` up to `rights`. Each 8 members are sorted by their bits and
// written at both ends of that gap, which then shrinks past the ones that belong at each.
inline fn place(
  members: [Member],
  mask: Int,
  edit to: [Member],
  edit lefts: Int,
  edit rights: Int,
) {
  for half in 0..2 {
    bits = (mask >> (8 * half)) & 0xff
    order = orders[bits]
    var eight = [Member(0); 8], sorted = [Member(0); 8]
    for k in 0..8 { eight[k] = members[8 * half + k] }
    for k in 0..8 { sorted[k] = eight[Int(order[k])] }
    for k in 0..8 { to[lefts + k] = sorted[k] }
    for k in 0..8 { to[rights - 8 + k] = sorted[k] }
    lefts += 8 - bits.count_ones()
    rights -= bits.count_ones()
  }
}

fn all_orders() -> [[Lane; 8]; 256] {
  var all = [[Lane(0); 8]; 256]
  for bits, edit order in all {
    for k in 0..8 { order[k] = u32(k) }
    order.sort_by(lane => (bits >> lane) & 1)
  }

  all
}
