// The breadth-first layout. One array holds the nodes level by level, with no padding. A split's
// children are side by side, so it only needs the left one's position.
part proofs/breadth_first

import masks
import cpu/simd
import cpu/simd512
import ./blocks { Block, row_in, starts_row }
import ./reference { asks_within, has_leaves, leaf_for, side_for }
import ./results { leaf_at, only_row_differs, put_leaf }
import ./slots { Key, Slot, lanes, number_of, turn, word_of }
import ./tiles { Lanes, has_column, key_for, max_stragglers }
import ./trees { Leaf, Tree, has_child }

// A bit of the word that no split sets.
const leaf_flag: u32 = 2

// A cell is a slot with a *link*, which is the position of a split's left child, or a leaf's index
// in the exported tree. The link is in the word, from bit `link_shift` up. If a tree has too many
// features and nodes for both to fit there, its links are in `wide_links`, and it's walked singly.
pub type BreadthFirstTree {
  depth: Size,
  cells: List<Slot>,
  link_shift: Shift,
  wide_links: List<u32>,
  pub readonly source: ProofOnly<Tree>,
  origins: ProofOnly<List<Size>>,  // Which of the source's nodes each cell came from.
}
  claim @depth == @source.depth
  claim 1 <= @cells.size <= @source.nodes.size and @origins.size == @cells.size and @origins[0] == 0
  claim @wide_links.is_empty() or @wide_links.size == @cells.size
  claim every at, cell in @cells {
    stands_for(unpacked(cell, @link_shift, @wide_links.get(at)), at, @source, @origins)
  }

// A cell's link, and the slot that's left without it.
spec data Cell { word: u32, number: u32, link: u32 }

spec fn unpacked(cell: Slot, link_shift: Shift, wide_link: u32?) -> Cell {
  Cell {
    word: word_of(cell) & ((u32(1) << link_shift) - 1),
    number: number_of(cell),
    link: wide_link else (word_of(cell) >> link_shift),
  }
}

// Whether cell `at` is a copy of its node, and links to the cells of that node's children. Those
// are a pair that comes later, but no later than it would in a complete tree.
spec fn stands_for(cell: Cell, at: Int, tree: Tree, origins: [Size]) -> Bool {
  some(origin) = origins.get(at) else return false
  some(node) = tree.nodes.get(origin) else return false
  match node {
    :leaf(score) => cell.word == leaf_flag and cell.number == score.bits() and cell.link == origin
    :split(rule, left, right) => cell.word == word_of(slots.of_rule(rule))
      and cell.number == number_of(slots.of_rule(rule))
      and at < cell.link <= 2 * at + 1
      and cell.link % 2 == 1
      and cell.link + 1 < origins.size
      and origins[cell.link] == left
      and origins[cell.link + 1] == right
  }
}

type Shift = Int where 6 <= it <= 30

pub fn BreadthFirstTree.new(tree: Tree) -> BreadthFirstTree {
  claim identical(result.source, tree)
  claim never panics
  claim terminates

  link_shift = (tree.feature_count * lanes - 1).bit_width()
  prove 6 <= link_shift <= 30 and tree.feature_count * lanes <= 1 << link_shift
  is_wide = tree.nodes.size > 1 << (32 - link_shift)

  // The nodes that are in `origins` but have no cell yet are the search's queue.
  var cells = List<Slot>(), wide_links = List<u32>(), origins: List<Size> = [0]
  cells.reserve(tree.nodes.size)
  while cells.size < origins.size {
    invariant cells.size <= origins.size <= min(2 * cells.size + 1, tree.nodes.size)
    invariant origins.size % 2 == 1 and is_search(tree, origins, cells.size)
    invariant wide_links.size == if is_wide { cells.size } else { 0 }
    invariant every at, cell in cells {
      stands_for(unpacked(cell, link_shift, wide_links.get(at)), at, tree, origins)
    }

    decreases tree.nodes.size - cells.size

    proof search_goes_on(tree, origins, cells.size)
    origin = origins[cells.size]
    (slot, link) = match tree.nodes[origin] {
      :leaf(score) => (slots.pack(leaf_flag, score.bits()), u32(origin))
      :split(rule, left, right) => {
        origins.push(left)
        origins.push(right)
        (slots.of_rule(rule), u32(origins.size - 2))
      }
    }

    prove stands_for(
      Cell { word: word_of(slot), number: number_of(slot), link },
      cells.size,
      tree,
      origins,
    )
    if is_wide { wide_links.push(link) }
    cells.push(with_link(slot, if is_wide { 0 } else { link }, link_shift))
  }

  BreadthFirstTree {
    depth: tree.depth,
    cells,
    link_shift,
    wide_links,
    source: proof_only(tree),
    origins: proof_only(origins),
  }
}

inline fn with_link(slot: Slot, link: u32, link_shift: Shift) -> Slot {
  proved require word_of(slot) < 1 << link_shift, link < 1 << (32 - link_shift)
  claim unpacked(result, link_shift, none)
      == Cell { word: word_of(slot), number: number_of(slot), link } by {
    cases link_shift
  }

  claim never panics

  slot | (u64(link) << link_shift)
}

inline fn is_split(word: u32) -> Bool { word & leaf_flag == 0 }

inline fn BreadthFirstTree.without_link(self, word: u32) -> u32 {
  word & ((u32(1) << @link_shift) - 1)
}

inline fn BreadthFirstTree.link(self, at: u32) -> u32 {
  if @wide_links.is_empty() { word_of(@cells[at]) >> @link_shift } else { @wide_links[at] }
}

inline fn BreadthFirstTree.is_split_at(self, at: u32) -> Bool { is_split(word_of(@cells[at])) }

inline fn BreadthFirstTree.leaf_at(self, at: u32) -> Slot {
  slots.pack(@link(at), number_of(@cells[at]))
}

// The child of split `at` that a row goes to. `keys` starts at the row's first key.
inline fn BreadthFirstTree.child(self, at: u32, keys: [Key], spacing: Size) -> u32 {
  word = @without_link(word_of(@cells[at]))
  @link(at) + turn(word, number_of(@cells[at]), keys[Int(word / lanes) * spacing])
}

// Writes the leaf that each row reaches in each tree. A tree takes `block.height()` of `leaves`.
pub fn find_leaves(group: [BreadthFirstTree], block: Block, edit leaves: [Slot]) {
  require leaves.size == group.size * block.height()

  if not block.is_tiled() or group.any(tree => not tree.wide_links.is_empty()) {
    walk_singly(group, block, edit leaves)
    return
  }

  for index, tree in group {
    // If the rows will read most of a tree anyway, it comes from memory much faster in order.
    if tree.cells.size <= 8 * block.row_count { slots.prefetch_all(tree.cells) }

    edit own = leaves.chunk(index, block.height())
    for tile in 0..block.tile_count() {
      tree.walk_tile(block.tile(tile), block.rows_in(tile), edit own.chunk(tile, lanes))
    }
  }
}

// Takes one step in each tree that a row hasn't finished, again and again. So no load has to wait
// for the one before it, and no branch depends on the row.
fn walk_singly(group: [BreadthFirstTree], block: Block, edit leaves: [Slot]) {
  spacing = block.spacing()
  var reached = List.filled(group.size, u32(0)), unfinished = List<Size>.filled(group.size, 0)
  for row in 0..block.row_count {
    keys = block.keys_from(row)
    reached.fill(0)
    var count = 0
    for index, tree in group {
      unfinished[count] = index
      count += Int(tree.depth > 0)
    }

    while count > 0 {
      var kept = 0
      for turn_index in 0..count {
        index = unfinished[turn_index]
        at = group[index].child(reached[index], keys, spacing)
        reached[index] = at
        unfinished[kept] = index
        kept += Int(group[index].is_split_at(at))
      }

      count = kept
    }

    for index, tree in group {
      leaves[index * block.height() + row] = tree.leaf_at(reached[index])
    }
  }
}

// Walks a tile's rows side by side. A row that has reached its leaf stays there.
simd fn BreadthFirstTree.walk_tile(self, tile: [Key], rows: u64, edit leaves: [Slot]) {
  require leaves.size == lanes, tile.size <= 1 << 30, @wide_links.is_empty()

  simd.enable_gathers()
  simd512.enable()
  var at: Lanes = [0; lanes]
  @walk_top(tile, edit at)
  loop {
    (words, numbers) = tiles.gather_slots(@cells, at)
    var unfinished = rows & tiles.mask_where(words, word => is_split(word))
    if unfinished.count_ones() > max_stragglers {
      @step(words, numbers, @gather_keys(words, tile), edit at)
      continue
    }

    for k in 0..lanes { leaves[k] = slots.pack(words[k] >> @link_shift, numbers[k]) }
    while unfinished != 0 {
      lane = masks.first_set_bit(unfinished)
      var straggler = at[lane]
      while @is_split_at(straggler) { straggler = @child(straggler, tile[lane..], lanes) }
      leaves[lane] = @leaf_at(straggler)
      unfinished = masks.clear_first_set_bit(unfinished)
    }

    return
  }
}

// Takes the first five steps. They stay within the first 31 cells, which fit in registers.
inline fn BreadthFirstTree.walk_top(self, tile: [Key], edit at: Lanes) {
  var top = [Slot(0); 32]
  if @cells.size >= 32 {
    for place in 0..32 { top[place] = @cells[place] }
  } else {
    top[..@cells.size].copy_from(@cells)
  }

  // These are the cells that each level's splits can be in, whatever the tree's shape.
  if @depth > 0 { @step_by_columns(top, 0, 1, tile, edit at) }
  if @depth > 1 { @step_by_columns(top, 1, 3, tile, edit at) }
  if @depth > 2 { @step_by_columns(top, 3, 7, tile, edit at) }
  if @depth > 3 { @step_by_columns(top, 5, 15, tile, edit at) }
  if @depth > 4 {
    (words, limits) = tiles.look_up<32>(top, at)
    @step(words, limits, @gather_keys(words, tile), edit at)
  }
}

inline fn BreadthFirstTree.step_by_columns(
  self,
  top: [Slot; 32],
  first: Size,
  end: Size,
  tile: [Key],
  edit at: Lanes,
) {
  keys = tiles.choose_keys(tile, at, first, end, place => @without_link(word_of(top[place])))
  (words, limits) = tiles.look_up<16>(top[..16], at)
  @step(words, limits, keys, edit at)
}

inline fn BreadthFirstTree.gather_keys(self, words: Lanes, tile: [Key]) -> Lanes {
  var plain_words: Lanes = [0; lanes]
  for k in 0..lanes { plain_words[k] = @without_link(words[k]) }
  tiles.gather_keys(plain_words, tile)
}

inline fn BreadthFirstTree.step(self, words: Lanes, limits: Lanes, keys: Lanes, edit at: Lanes) {
  for k in 0..lanes {
    child = (words[k] >> @link_shift) + turn(words[k], limits[k], keys[k])
    at[k] = if is_split(words[k]) { child } else { at[k] }
  }
}
