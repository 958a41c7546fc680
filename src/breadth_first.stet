// The breadth-first layout. One array holds the nodes level by level, with no padding. A split's
// children are side by side, so it only needs the left one's position.
part proofs/breadth_first

import masks
import cpu/simd
import cpu/simd512
import ./blocks { Block, row_in, starts_row }
import ./reference { asks_within, has_leaves, leaf_for }
import ./results { leaf_at, only_row_differs, put_leaf }
import ./slots { Key, Slot, lanes, number_of, turn, word_of }
import ./tiles { Lanes, has_column, key_for, max_stragglers }
import ./trees { FeatureCount, Tree, has_child }

// A bit of the word that no split sets.
const leaf_flag: u32 = 2

// A cell is a slot with a *link*, which is the position of a split's left child, or a leaf's index
// in the exported tree. The link is in the word, from bit `link_shift` up. If a tree has too many
// features and nodes for both to fit there, its links are in `second_array`.
pub type BreadthFirstTree {
  depth: Size,
  cells: List<Slot>,
  link_shift: Shift,
  second_array: List<u32>,
  pub readonly source: ProofOnly<Tree>,
  origins: ProofOnly<List<Size>>,  // Which of the source's nodes each cell came from.
}
  claim @depth == @source.depth
  claim 1 <= @cells.size <= @source.nodes.size and @origins.size == @cells.size and @origins[0] == 0
  claim @second_array.is_empty() or @second_array.size == @cells.size
  claim every at, cell in @cells {
    stands_for(unpacked(cell, @link_shift, @second_array.get(at)), at, @source, @origins)
  }

// A cell's link, and the slot that's left without it.
spec data Cell { word: u32, number: u32, link: u32 }

spec fn unpacked(cell: Slot, link_shift: Shift, separate_link: u32?) -> Cell {
  Cell {
    word: word_of(cell) & ((u32(1) << link_shift) - 1),
    number: number_of(cell),
    link: separate_link else (word_of(cell) >> link_shift),
  }
}

// Whether cell `at` is a copy of its node, and links to the cells of that node's children. Those
// are a pair that comes later, but no later than it would in a complete tree.
spec fn stands_for(cell: Cell, at: Int, tree: Tree, origins: [Size]) -> Bool {
  some(origin) = origins.get(at) else return false
  some(node) = tree.nodes.get(origin) else return false
  match node {
    :leaf(score) => cell.word == leaf_flag and cell.number == score.bits() and cell.link == origin
    :split(rule, left, right) => cell.word == word_of(slots.of_rule(rule))
      and cell.number == number_of(slots.of_rule(rule))
      and at < cell.link <= 2 * at + 1
      and cell.link % 2 == 1
      and cell.link + 1 < origins.size
      and origins[cell.link] == left
      and origins[cell.link + 1] == right
  }
}

type Shift = Int where 6 <= it <= 30

// A word leaves room for any of the model's features, even if the tree has been narrowed, so that
// it's timed with the arrays that it would be served with.
fn link_shift_for(model_feature_count: FeatureCount) -> Shift {
  (model_feature_count * lanes - 1).bit_width()
}

// Whether a tree's links don't fit in its cells.
pub fn needs_second_array(node_count: Size, model_feature_count: FeatureCount) -> Bool {
  node_count > 1 << (32 - link_shift_for(model_feature_count))
}

// README.md's rule: the tree's nodes times the model's features, each rounded up to a power of two.
pub spec fn has_second_array(tree: Tree) -> Bool {
  (1 << (tree.nodes.size - 1).bit_width()) * (1 << (tree.model_feature_count - 1).bit_width())
    > 1 << 26
}

pub fn BreadthFirstTree.new(tree: Tree) -> BreadthFirstTree {
  claim identical(result.source, tree)

  // So the size that's reported for the tree is that of these arrays.
  claim result.cells.size == tree.nodes.size
  claim result.second_array.size == if has_second_array(tree) { tree.nodes.size } else { 0 }
  claim never panics
  claim terminates

  link_shift = link_shift_for(tree.model_feature_count)
  uses_second_array = needs_second_array(tree.nodes.size, tree.model_feature_count)

  // The nodes that are in `origins` but have no cell yet are the search's queue.
  var cells = List<Slot>(), second_array = List<u32>(), origins: List<Size> = [0]
  cells.reserve(tree.nodes.size)
  while cells.size < origins.size {
    invariant cells.size <= origins.size <= min(2 * cells.size + 1, tree.nodes.size)
    invariant origins.size % 2 == 1 and is_search(tree, origins, cells.size)
    invariant second_array.size == if uses_second_array { cells.size } else { 0 }

    // So once the queue is empty, no node has been missed.
    invariant has_children(tree, origins, cells.size)

    decreases tree.nodes.size - cells.size

    proof search_goes_on(tree, origins, cells.size)
    origin = origins[cells.size]
    (slot, link) = match tree.nodes[origin] {
      :leaf(score) => (slots.pack(leaf_flag, score.bits()), u32(origin))
      :split(rule, left, right) => {
        origins.push(left)
        origins.push(right)
        (slots.of_rule(rule), u32(origins.size - 2))
      }
    }

    if uses_second_array { second_array.push(link) }
    cells.push(with_link(slot, if uses_second_array { 0 } else { link }, link_shift))
  }

  proof search_finds_all(tree, origins)
  BreadthFirstTree {
    depth: tree.depth,
    cells,
    link_shift,
    second_array,
    source: proof_only(tree),
    origins: proof_only(origins),
  }
}

inline fn with_link(slot: Slot, link: u32, link_shift: Shift) -> Slot {
  proved require word_of(slot) < 1 << link_shift, link < 1 << (32 - link_shift)
  claim unpacked(result, link_shift, none)
    == Cell { word: word_of(slot), number: number_of(slot), link }

  claim never panics

  slot | (u64(link) << link_shift)
}

inline fn is_split(word: u32) -> Bool { word & leaf_flag == 0 }

inline fn BreadthFirstTree.without_link(self, word: u32) -> u32 {
  word & ((u32(1) << @link_shift) - 1)
}

inline fn BreadthFirstTree.uses_second_array(self) -> Bool { not @second_array.is_empty() }

inline fn BreadthFirstTree.link(self, at: u32) -> u32 {
  if @uses_second_array() { @second_array[at] } else { word_of(@cells[at]) >> @link_shift }
}

inline fn BreadthFirstTree.is_split_at(self, at: u32) -> Bool {
  proved require at < @cells.size
  claim result == @splits_at(at)
  claim never panics

  proof cell_is_sound(self, at)
  is_split(word_of(@cells[at]))
}

inline fn BreadthFirstTree.leaf_at(self, at: u32) -> Slot {
  proved require at < @cells.size, not @splits_at(at)
  claim every row: List<Key> {
    if @is_on_way(at, row) { result == leaf_for(@source, 0, row) }
  }

  claim never panics

  slots.pack(@link(at), number_of(@cells[at]))
}

// The child of split `at` that a row goes to. `keys` starts at the row's first key.
inline fn BreadthFirstTree.child(
  self,
  at: u32,
  keys: [Key],
  spacing: Size,
  row: ProofOnly<List<Key>>,
) -> u32 {
  proved require row.size == @source.feature_count, starts_row(keys, spacing, row)
  proved require @is_on_way(at, row), @splits_at(at)
  claim result > at and @is_on_way(result, row)
  claim never panics

  proof cell_is_sound(self, at)
  word = @without_link(word_of(@cells[at]))
  @link(at) + turn(word, number_of(@cells[at]), keys[Int(word / lanes) * spacing])
}

// Writes the leaf that each row reaches in each tree. A tree takes `block.height()` of `leaves`.
pub fn find_leaves(group: [BreadthFirstTree], block: Block, edit leaves: [Slot]) {
  require leaves.size == group.size * block.height()
  proved require every tree in group { tree.source.feature_count == block.feature_count }
  claim every index, tree in group {
    has_leaves(leaves.chunk(index, block.height()), tree.source, block)
  }

  claim never panics
  claim terminates

  if not block.is_tiled() {
    walk_few_rows(group, block, edit leaves)
    return
  }

  for index, tree in group {
    tree.walk_tiles(block, edit leaves.chunk(index, block.height()))
  }
}

inline fn BreadthFirstTree.walk_tiles(self, block: Block, edit leaves: [Slot]) {
  proved require block.is_tiled(), leaves.size == block.height()
  proved require @source.feature_count == block.feature_count
  claim has_leaves(leaves, @source, block)
  claim never panics
  claim terminates

  // If the rows will read most of a tree anyway, it comes from memory much faster in order.
  if @cells.size <= 8 * block.row_count { slots.prefetch_all(@cells) }

  for tile in 0..block.tile_count() {
    @walk_tile(block.tile(tile), block.rows_in(tile), edit leaves.chunk(tile, lanes))
  }
}

// Takes one step in each tree that a row hasn't finished, again and again. So no load has to wait
// for the one before it, and no branch depends on the row.
fn walk_few_rows(group: [BreadthFirstTree], block: Block, edit leaves: [Slot]) {
  proved require not block.is_tiled(), leaves.size == group.size * block.height()
  proved require every tree in group { tree.source.feature_count == block.feature_count }
  claim every index, tree in group {
    has_leaves(leaves.chunk(index, block.height()), tree.source, block)
  }

  claim never panics
  claim terminates

  spec height = block.height()
  var reached = List.filled(group.size, u32(0)), unfinished = List<Size>.filled(group.size, 0)
  for row in 0..block.row_count {
    invariant every index, tree in group {
      every done in 0..row {
        leaf_at(leaves, height, index, done) == leaf_for(tree.source, 0, block.keys_of(done))
      }
    }

    keys = block.row_keys(row)
    walk_row(group, keys, edit reached, edit unfinished)

    spec before = leaves
    for index, tree in group {
      invariant only_row_differs(before, leaves, height, row)
      invariant every done in 0..index {
        leaf_at(leaves, height, done, row) == leaf_for(group[done].source, 0, keys)
      }

      put_leaf(edit leaves, block.height(), index, row, tree.leaf_at(reached[index]))
    }
  }
}

// Finds the cell of the row's leaf in each tree. `unfinished` is room to work in.
inline fn walk_row(
  group: [BreadthFirstTree],
  row: [Key],
  edit reached: [u32],
  edit unfinished: [Size],
) {
  proved require reached.size == group.size, unfinished.size == group.size
  proved require every tree in group { tree.source.feature_count == row.size }
  claim every index, tree in group {
    tree.is_on_way(reached[index], row) and not tree.splits_at(reached[index])
  }

  claim never panics
  claim terminates

  reached.fill(0)
  var count = 0
  for index, tree in group {
    invariant is_rising(unfinished, 0, count, 0, index)
    invariant every at in 0..count { group[unfinished[at]].splits_at(0) }
    invariant every done in 0..index {
      if group[done].splits_at(0) { is_listed(unfinished, 0, count, done) }
    }

    proof root_splits_unless_alone(tree)
    unfinished[count] = index
    count += Int(tree.depth > 0)
  }

  // Each round takes every unfinished walk to a later cell.
  spec var rounds = 0
  while count > 0 {
    invariant 0 <= count <= group.size and is_rising(unfinished, 0, count, 0, group.size)
    invariant every index, tree in group {
      tree.is_on_way(reached[index], row)
        and if tree.splits_at(reached[index]) {
          is_listed(unfinished, 0, count, index) and reached[index] >= rounds
        }
    }

    invariant every at in 0..count { group[unfinished[at]].splits_at(reached[unfinished[at]]) }
    decreases (1 << 32) - rounds

    prove reached[unfinished[0]] >= rounds
    var kept = 0
    spec waiting = unfinished
    spec start = reached
    for turn_index in 0..count {
      spec next = if turn_index < count { waiting[turn_index] } else { group.size }

      invariant 0 <= kept <= turn_index and is_rising(unfinished, 0, kept, 0, next)
      invariant every at in turn_index..count { unfinished[at] == waiting[at] }
      invariant every index in next..group.size { reached[index] == start[index] }
      invariant every index in 0..next {
        group[index].is_on_way(reached[index], row)
          and if group[index].splits_at(reached[index]) {
            is_listed(unfinished, 0, kept, index) and reached[index] > rounds
          }
      }

      invariant every at in 0..kept { group[unfinished[at]].splits_at(reached[unfinished[at]]) }

      index = unfinished[turn_index]
      at = group[index].child(reached[index], row, 1, proof_only(row))
      reached[index] = at
      unfinished[kept] = index
      kept += Int(group[index].is_split_at(at))
    }

    count = kept
    spec rounds += 1
  }
}

// Walks a tile's rows side by side. A row that has reached its leaf stays there.
simd fn BreadthFirstTree.walk_tile(self, tile: [Key], rows: u64, edit leaves: [Slot]) {
  require leaves.size == lanes, tile.size <= 1 << 30
  proved require @can_walk(tile)
  claim every k in 0..lanes {
    if has_bit(rows, k) { leaves[k] == leaf_for(@source, 0, row_in(tile, k)) }
  }

  claim never panics
  claim terminates

  simd.enable_gathers()
  simd512.enable()
  var at: Lanes = [0; lanes]
  @walk_top(tile, edit at)

  // Each step takes every row that's at a split to a later cell.
  spec var steps = 0
  loop {
    invariant @are_on_way(at, tile) and 0 <= steps <= 1 << 32
    invariant every k in 0..lanes {
      if @splits_at(at[k]) { at[k] >= steps }
    }

    decreases (1 << 32) - steps

    (words, numbers) = tiles.gather_slots(@cells, at)
    links = @links(words, at)
    prove every k in 0..lanes { is_split(words[k]) == @splits_at(at[k]) } by {
      cell_is_sound(self, at[k])
    }

    unfinished = tiles.mask_where(rows, words, word => is_split(word))
    if unfinished.count_ones() > max_stragglers {
      prove has_bit(unfinished, masks.first_set_bit(unfinished))
      @step(
        words,
        numbers,
        links,
        @gather_keys(words, tile, proof_only(at)),
        proof_only(tile),
        edit at,
      )
      spec steps += 1
      continue
    }

    for k in 0..lanes { leaves[k] = slots.pack(links[k], numbers[k]) }
    prove every k in 0..lanes {
      if not @splits_at(at[k]) { leaves[k] == leaf_for(@source, 0, row_in(tile, k)) }
    }

    @finish_stragglers(tile, at, unfinished, edit leaves)
    return
  }
}

inline fn BreadthFirstTree.finish_stragglers(
  self,
  tile: [Key],
  at: Lanes,
  stragglers: u64,
  edit leaves: [Slot],
) {
  proved require leaves.size == lanes, @can_walk(tile), @are_on_way(at, tile)
  claim every k in 0..lanes {
    leaves[k]
      == if has_bit(stragglers, k) {
        leaf_for(@source, 0, row_in(tile, k))
      } else {
        (old leaves)[k]
      }
  }

  claim never panics
  claim terminates

  var unfinished = stragglers
  while unfinished != 0 {
    invariant every k in 0..lanes {
      if has_bit(stragglers, k) and not has_bit(unfinished, k) {
        leaves[k] == leaf_for(@source, 0, row_in(tile, k))
      } else {
        leaves[k] == (old leaves)[k] and has_bit(stragglers, k) == has_bit(unfinished, k)
      }
    }

    decreases unfinished

    lane = masks.first_set_bit(unfinished)
    var straggler = at[lane]
    while @is_split_at(straggler) {
      invariant @is_on_way(straggler, row_in(tile, lane))
      decreases @cells.size - straggler

      straggler = @child(straggler, tile[lane..], lanes, proof_only(row_in(tile, lane)))
    }

    leaves[lane] = @leaf_at(straggler)
    unfinished = masks.clear_first_set_bit(unfinished)
  }
}

// Takes the first five steps. They stay within the first 31 cells, which fit in registers.
inline fn BreadthFirstTree.walk_top(self, tile: [Key], edit at: Lanes) {
  proved require @can_walk(tile), every k in 0..lanes { at[k] == 0 }
  claim @are_on_way(at, tile)
  claim never panics

  var top = [Slot(0); 32]
  if @cells.size >= 32 {
    for place in 0..32 { top[place] = @cells[place] }
  } else {
    top[..@cells.size].copy_from(@cells)
  }

  // These are the cells that each level's splits can be in, whatever the tree's shape.
  prove @is_top(top) and @are_on_way(at, tile)
  if @depth > 0 { @step_by_columns(top, 0, 1, tile, edit at) }
  if @depth > 1 { @step_by_columns(top, 1, 3, tile, edit at) }
  if @depth > 2 { @step_by_columns(top, 3, 7, tile, edit at) }
  if @depth > 3 { @step_by_columns(top, 5, 15, tile, edit at) }
  if @depth > 4 {
    (words, limits) = tiles.look_up<32>(top, at)
    @step(
      words,
      limits,
      @links(words, at),
      @gather_keys(words, tile, proof_only(at)),
      proof_only(tile),
      edit at,
    )
  }
}

inline fn BreadthFirstTree.step_by_columns(
  self,
  top: [Slot; 32],
  first: Size,
  end: Size,
  tile: [Key],
  edit at: Lanes,
) {
  proved require @can_walk(tile), @is_top(top), end <= 16
  proved require @are_on_way(at, tile), @are_between(at, first, end)
  claim @are_on_way(at, tile) and @are_between(at, first + 1 + first % 2, 2 * end + 1)
  claim never panics

  keys = tiles.choose_keys(tile, at, first, end, place => @without_link(word_of(top[place])))
  (words, limits) = tiles.look_up<16>(top[..16], at)
  @step(words, limits, @links(words, at), keys, proof_only(tile), edit at)
}

inline fn BreadthFirstTree.gather_keys(
  self,
  words: Lanes,
  tile: [Key],
  at: ProofOnly<Lanes>,
) -> Lanes {
  proved require @can_walk(tile)
  proved require every k in 0..lanes { at[k] < @cells.size and words[k] == word_of(@cells[at[k]]) }
  claim every k in 0..lanes { result[k] == key_for(tile, @cell(at[k]).word, k) }
  claim never panics

  var plain_words: Lanes = [0; lanes]
  for k in 0..lanes { plain_words[k] = @without_link(words[k]) }
  prove every k in 0..lanes { has_column(tile, plain_words[k]) } by { cell_is_sound(self, at[k]) }
  tiles.gather_keys(plain_words, tile)
}

// The link of each row's cell. `words` has those cells' words.
inline fn BreadthFirstTree.links(self, words: Lanes, at: Lanes) -> Lanes {
  proved require every k in 0..lanes { at[k] < @cells.size and words[k] == word_of(@cells[at[k]]) }
  claim every k in 0..lanes { result[k] == @cell(at[k]).link }
  claim never panics

  var links: Lanes = [0; lanes]
  if @uses_second_array() {
    // No row is past the last cell, but without the `min` this isn't compiled to a vector gather.
    last = u32(@second_array.size - 1)
    for k in 0..lanes { links[k] = @second_array[Int(min(at[k], last))] }
  } else {
    for k in 0..lanes { links[k] = words[k] >> @link_shift }
  }

  links
}

inline fn BreadthFirstTree.step(
  self,
  words: Lanes,
  limits: Lanes,
  links: Lanes,
  keys: Lanes,
  tile: ProofOnly<List<Key>>,
  edit at: Lanes,
) {
  proved require @can_walk(tile),
    @are_on_way(at, tile),
    tiles.are_halves((words, limits), @cells, at)
  proved require every k in 0..lanes { links[k] == @cell(at[k]).link }
  proved require every k in 0..lanes {
    if @splits_at(at[k]) { keys[k] == key_for(tile, @cell(at[k]).word, k) }
  }

  claim @are_on_way(at, tile)
  claim every k in 0..lanes {
    if @splits_at((old at)[k]) {
      (old at)[k] + 1 + (old at)[k] % 2 <= at[k] <= 2 * (old at)[k] + 2
    } else {
      at[k] == (old at)[k]
    }
  }

  claim never panics

  spec before = at
  for k in 0..lanes {
    invariant every j in 0..lanes {
      at[j] == if j < k { @next_cell(before[j], row_in(tile, j)) } else { before[j] }
    }

    proof cell_is_sound(self, at[k])

    // This never wraps, and a plain sum would keep a guard in every step.
    child = links[k] +% turn(words[k], limits[k], keys[k])
    at[k] = if is_split(words[k]) { child } else { at[k] }
  }

  prove every k in 0..lanes { @is_on_way(at[k], row_in(tile, k)) } by {
    step_stays_on_way(self, before[k], row_in(tile, k))
  }
}
