// The linked layout. Each node is allocated by itself, and a split points to its two children.
part proofs/linked

import masks
import cpu/simd
import cpu/simd512
import ./blocks { Block, row_in, starts_row }
import ./reference { asks_within, has_leaves, leaf_for, origin_of, side_for }
import ./results { leaf_at, only_row_differs, put_leaf }
import ./slots { Key, Slot, lanes, number_of, turn, word_of }
import ./tiles { Lanes, asks_as, has_column, max_stragglers }
import ./trees { FeatureCount, Leaf, Rule, Tree, has_child }

// A leaf has no children. In a split's word, bits 1 and 2 say if its left and right are splits too,
// so a walk knows that it will end before it follows the pointer.
type Node { slot: Slot, children: [Box<Node>?; 2] }

fn split_slot(rule: Rule, is_left_split: Bool, is_right_split: Bool) -> Slot {
  require rule.feature < trees.max_features
  claim never panics

  slots.of_rule(rule) | (u64(Int(is_left_split)) << 1) | (u64(Int(is_right_split)) << 2)
}

// Returns 1 if the child on that side is a split, and otherwise 0.
inline fn goes_on(word: u32, side: u32) -> u32 {
  (if side == 0 { word >> 1 } else { word >> 2 }) & 1
}

inline fn Node.is_split(self) -> Bool { @children[0] is not none }

inline fn Node.child(self, side: Int) -> read Node {
  (@children[side] else panic("a split has both children")).value
}

pub type LinkedTree {
  pub readonly feature_count: FeatureCount,
  depth: Size,
  root: Node,
  pub readonly source: ProofOnly<Tree>,
}
  claim @feature_count == @source.feature_count and mirrors(@root, @source, 0)

// Whether the node and all below it are a copy of the tree's node `at` and all below that.
spec fn mirrors(node: Node, tree: Tree, at: Int) -> Bool {
  if not 0 <= at < tree.nodes.size { return false }
  match tree.nodes[at] {
    :leaf(score) =>
      node.children is [none, none] and node.slot == slots.of_leaf(Leaf { node: u32(at), score })
    :split(rule, left, right) => node.children is [some(left_node), some(right_node)]
      and rule.feature < trees.max_features
      and node.slot == split_slot(rule, left_node.value.is_split(), right_node.value.is_split())
      and mirrors(left_node.value, tree, left)
      and mirrors(right_node.value, tree, right)
  }
}

// Children come after their parent, so linking from the end needs no recursion, at any depth.
pub fn LinkedTree.new(tree: Tree) -> LinkedTree {
  claim identical(result.source, tree)
  claim never panics
  claim terminates

  var built = List<Node?>.filled(tree.nodes.size, none)
  for at, node in reverse tree.nodes {
    invariant every i in 0..built.size {
      if built[i] is some(done) { mirrors(done, tree, i) }
    }

    invariant built.size == tree.nodes.size and every i in at..built.size {
      built[i] is not none or any parent in at..built.size { has_child(tree.nodes[parent], i) }
    }

    built[at] = match node {
      :leaf(score) => Node {
        slot: slots.of_leaf(Leaf { node: u32(at), score }),
        children: [none, none],
      }
      :split(rule, left, right) => {
        left_node = built[left].take() else panic("a node has one parent")
        right_node = built[right].take() else panic("a node has one parent")
        Node {
          slot: split_slot(rule, left_node.is_split(), right_node.is_split()),
          children: [Box.of(left_node), Box.of(right_node)],
        }
      }
    }
  }

  root = built[0].take() else panic("the root has no parent")
  LinkedTree {
    feature_count: tree.feature_count,
    depth: tree.depth,
    root,
    source: proof_only(tree),
  }
}

// Writes the leaf that each row reaches in each tree. A tree takes `block.height()` of `leaves`.
pub fn find_leaves(group: [LinkedTree], block: Block, edit leaves: [Slot]) {
  require leaves.size == group.size * block.height()
  proved require every tree in group { tree.source.feature_count == block.feature_count }
  claim every index, tree in group {
    has_leaves(leaves.chunk(index, block.height()), tree.source, block)
  }

  claim never panics
  claim terminates

  if not block.is_tiled() {
    walk_few_rows(group, block, edit leaves)
    return
  }

  for index, tree in group {
    tree.walk_tiles(block, edit leaves.chunk(index, block.height()))
  }
}

inline fn LinkedTree.walk_tiles(self, block: Block, edit leaves: [Slot]) {
  proved require block.is_tiled(), leaves.size == block.height()
  proved require @source.feature_count == block.feature_count
  claim has_leaves(leaves, @source, block)
  claim never panics
  claim terminates

  top = Top(self)
  for tile in 0..block.tile_count() {
    top.walk_tile(block.tile(tile), block.rows_in(tile), edit leaves.chunk(tile, lanes))
  }
}

// A row's way down one of a group's trees. Its leaf belongs at `leaves[out]`.
data Walker { node: read Node, out: Int, tree: ProofOnly<Size> }

// Takes one step in each tree that a row hasn't finished, again and again. So no load has to wait
// for the one before it, and no branch depends on the row.
fn walk_few_rows(group: [LinkedTree], block: Block, edit leaves: [Slot]) {
  proved require not block.is_tiled(), leaves.size == group.size * block.row_count
  proved require every tree in group { tree.source.feature_count == block.feature_count }
  claim every index, tree in group {
    has_leaves(leaves.chunk(index, block.height()), tree.source, block)
  }

  claim never panics
  claim terminates

  height = block.row_count
  var walkers = List<Walker>()
  for row in 0..height {
    invariant every index, tree in group {
      every done in 0..row {
        leaf_at(leaves, height, index, done) == leaf_for(tree.source, 0, block.keys_of(done))
      }
    }

    keys = block.row_keys(row)
    spec start = leaves
    for index, tree in group {
      invariant are_walking(walkers, group, index, keys, 0) and write_to_row(walkers, height, row)
      invariant every done in 0..index {
        has_walker(walkers, done)
          or leaf_at(leaves, height, done, row) == leaf_for(group[done].source, 0, keys)
      }

      proof starts_on_way(tree, keys)
      put_leaf(edit leaves, height, index, row, tree.root.slot)
      if tree.root.is_split() {
        walkers.push(Walker { node: tree.root, out: index * height + row, tree: proof_only(index) })
      }
    }

    // Each round takes every walker to a later node.
    spec var rounds = 0
    while not walkers.is_empty() {
      invariant only_row_differs(start, leaves, height, row)
      invariant are_walking(walkers, group, group.size, keys, rounds)
        and write_to_row(walkers, height, row)
      invariant every index, tree in group {
        has_walker(walkers, index)
          or leaf_at(leaves, height, index, row) == leaf_for(tree.source, 0, keys)
      }

      decreases (1 << 32) - rounds

      step_walkers(
        proof_only(group),
        keys,
        proof_only(height),
        proof_only(row),
        proof_only(rounds),
        edit walkers,
        edit leaves,
      )
      spec rounds += 1
    }
  }
}

// Moves each walker down a level, and drops those that reach a leaf.
inline fn step_walkers(
  group: ProofOnly<List<LinkedTree>>,
  keys: [Key],
  height: ProofOnly<Size>,
  row: ProofOnly<Size>,
  rounds: ProofOnly<Int>,
  edit walkers: List<Walker>,
  edit leaves: [Slot],
) {
  proved require row < height, leaves.size == group.size * height
  proved require every tree in group { tree.source.feature_count == keys.size }
  proved require are_walking(walkers, group, group.size, keys, rounds),
    write_to_row(walkers, height, row)
  proved require every index, tree in group {
    has_walker(walkers, index)
      or leaf_at(leaves, height, index, row) == leaf_for(tree.source, 0, keys)
  }

  claim only_row_differs(old leaves, leaves, height, row)
  claim are_walking(walkers, group, group.size, keys, rounds + 1)
    and write_to_row(walkers, height, row)
  claim every index, tree in group {
    has_walker(walkers, index)
      or leaf_at(leaves, height, index, row) == leaf_for(tree.source, 0, keys)
  }

  claim never panics

  var kept = 0
  spec waiting = walkers
  for index in 0..walkers.size {
    spec next = if index < waiting.size { waiting[index].tree } else { group.size }

    invariant only_row_differs(old leaves, leaves, height, row)
      and write_to_row(walkers, height, row)
    invariant are_walking(walkers[..kept], group, next, keys, rounds + 1)
    invariant every at in index..waiting.size { identical(walkers[at], waiting[at]) }
    invariant every other, tree in group {
      has_walker(walkers[..kept], other)
        or (other >= next and has_walker(waiting, other))
        or leaf_at(leaves, height, other, row) == leaf_for(tree.source, 0, keys)
    }

    Walker { node, out, tree } = copy walkers[index]
    proof step_stays_on_way(node, group[tree].source, keys, rounds)
    child: read Node = node.next(keys, 1, proof_only(keys))
    proof step_stays_on_way(child, group[tree].source, keys, rounds + 1)
    leaves[out] = child.slot
    walkers[kept] = Walker { node: child, out, tree }
    kept += Int(child.is_split())
  }

  walkers.truncate(kept)
}

// The child of this split that a row goes to. `keys` starts at the row's first key.
inline fn Node.next(self, keys: [Key], spacing: Size, row: ProofOnly<List<Key>>) -> read Node {
  from self
  proved require @has_both_children(),
    asks_within(word_of(@slot), row.size),
    starts_row(keys, spacing, row)
  claim identical(result, @after(row))
  claim never panics

  word = word_of(@slot)
  @child(turn(word, number_of(@slot), keys[Int(word / lanes) * spacing]))
}

// Every row passes through the first few levels, so their pointers are followed once for a whole
// block, and their splits are kept where vectors can reach them. `exits` has the node at the end of
// each way through them. A leaf that's higher up stands in for the nodes below it.
type Top {
  depth: TopDepth,
  splits: [Slot; 31],
  exits: [read Node; 32],
  exit_slots: [Slot; 32],
  exit_is_split: u32,
  source: ProofOnly<Tree>,
}
  claim are_top_splits(@splits, 0, (1 << @depth) - 1, @source)
  claim every place in 0..1 << @depth {
    mirrors(@exits[place], @source, origin_of(@source, (1 << @depth) - 1 + place))
      and @exit_slots[place] == @exits[place].slot
      and has_bit(u64(@exit_is_split), place) == @exits[place].is_split()
  }

type TopDepth = Int where 0 <= it <= 5

fn Top.new(tree: LinkedTree) -> Top {
  claim identical(result.source, tree.source)
  claim never panics

  root: read Node = tree.root
  depth = min(tree.depth, 5)
  var splits = [Slot(0); 31], exits = [root; 32]
  spec source = tree.source
  for level in 0..depth {
    invariant are_top_splits(splits, 0, (1 << level) - 1, source)
    invariant every at in (1 << level) - 1..31 { splits[at] == 0 }

    size = 1 << level
    for place in reverse 0..size {
      invariant are_top_splits(splits, size - 1 + place, 2 * size - 1, source)

      invariant every at in 0..place {
        mirrors(exits[at], source, origin_of(source, size - 1 + at))
      }

      invariant every at in 2 * place..2 * size {
        mirrors(exits[at], source, origin_of(source, 2 * size - 1 + at))
      }

      node: read Node = exits[place]
      proof fills_top(node, source, size - 1 + place)
      if node.is_split() { splits[size - 1 + place] = node.slot }
      exits[2 * place] = if node.is_split() { node.child(0) } else { node }
      exits[2 * place + 1] = if node.is_split() { node.child(1) } else { node }
    }
  }

  var exit_slots = [Slot(0); 32], exit_is_split: u32 = 0
  prove 1 << depth <= 32
  for place in 0..1 << depth {
    invariant every at in 0..32 {
      has_bit(u64(exit_is_split), at) == (at < place and exits[at].is_split())
    }

    exit_slots[place] = exits[place].slot
    exit_is_split |= u32(Int(exits[place].is_split())) << place
  }

  Top { depth, splits, exits, exit_slots, exit_is_split, source: tree.source }
}

// Walks a tile's rows side by side. Vectors choose the rows' turns, and then each row that isn't at
// its leaf follows one pointer. Meanwhile, `leaves` has the slot that each row has reached.
simd fn Top.walk_tile(self, tile: [Key], rows: u64, edit leaves: [Slot]) {
  require leaves.size == lanes, tile.size <= 1 << 30
  proved require tile.size == lanes * @source.feature_count
  claim every k in 0..lanes {
    if has_bit(rows, k) { leaves[k] == leaf_for(@source, 0, row_in(tile, k)) }
  }

  claim never panics
  claim terminates

  simd.enable_gathers()
  simd512.enable()
  at = tiles.walk_top(@splits, @depth, tile)
  prove every k in 0..lanes { at[k] < 1 << @depth <= 32 }
  prove every k in 0..lanes { is_on_way(@exits[at[k]], @source, row_in(tile, k), 0) } by {
    exit_is_on_way(self, row_in(tile, k))
  }

  (exit_words, exit_numbers) = tiles.look_up<32>(@exit_slots, at)
  for k in 0..lanes { leaves[k] = slots.pack(exit_words[k], exit_numbers[k]) }

  var is_split: Lanes = [0; lanes], nodes = [@exits[0]; lanes]
  for k in 0..lanes { is_split[k] = (@exit_is_split >> at[k]) & 1 }
  for k in 0..lanes { nodes[k] = @exits[Int(at[k])] }

  prove every k in 0..lanes { can_go_on(nodes[k], @source, row_in(tile, k), 0) } by {
    step_stays_on_way(nodes[k], @source, row_in(tile, k), 0)
  }

  // Each round takes every unfinished row to a later node.
  spec var rounds = 0
  var unfinished = tiles.mask_where(rows, is_split, flag => flag != 0)
  while unfinished.count_ones() > max_stragglers {
    invariant 0 <= rounds <= 1 << 32
    invariant every k in 0..lanes {
      has_bit(unfinished, k) == (has_bit(rows, k) and is_split[k] != 0)
    }

    invariant every k in 0..lanes {
      if is_split[k] != 0 { has_column(tile, word_of(leaves[k])) }
    }

    invariant are_on_way(nodes, leaves, is_split, rows, @source, tile, rounds)
    decreases (1 << 32) - rounds

    spec lane = masks.first_set_bit(unfinished)
    proof step_stays_on_way(nodes[lane], @source, row_in(tile, lane), rounds)
    prove rounds < 1 << 32
    prove every k in 0..lanes {
      if has_bit(unfinished, k) { can_go_on(nodes[k], @source, row_in(tile, k), rounds) }
    } by {
      step_stays_on_way(nodes[k], @source, row_in(tile, k), rounds)
    }

    spec before = nodes
    rights = choose_turns(tile, leaves, unfinished, edit is_split)
    follow_pointers(unfinished, rights, edit nodes, edit leaves)
    prove every k in 0..lanes {
      if has_bit(unfinished, k) { identical(nodes[k], before[k].after(row_in(tile, k))) }
    }

    prove every k in 0..lanes {
      if has_bit(unfinished, k) { can_go_on(nodes[k], @source, row_in(tile, k), rounds + 1) }
    } by {
      step_stays_on_way(nodes[k], @source, row_in(tile, k), rounds + 1)
    }

    unfinished = tiles.mask_where(rows, is_split, flag => flag != 0)
    spec rounds += 1
  }

  prove every k in 0..lanes {
    if has_bit(rows, k) {
      can_go_on(nodes[k], @source, row_in(tile, k), if is_split[k] != 0 { rounds } else { 0 })
    }
  } by {
    step_stays_on_way(nodes[k], @source, row_in(tile, k), if is_split[k] != 0 { rounds } else { 0 })
  }

  while unfinished != 0 {
    invariant every k in 0..lanes {
      if has_bit(unfinished, k) {
        is_on_way(nodes[k], @source, row_in(tile, k), 0)
      } else if has_bit(rows, k) {
        leaves[k] == leaf_for(@source, 0, row_in(tile, k))
      }
    }

    decreases unfinished

    lane = masks.first_set_bit(unfinished)
    leaves[lane] = nodes[lane].finish(tile[lane..], proof_only(row_in(tile, lane)), @source)
    unfinished = masks.clear_first_set_bit(unfinished)
  }
}

// Returns those of `rows` that go right from the slots that they've reached, and says in `is_split`
// whether each row will then be at another split.
inline fn choose_turns(tile: [Key], reached: [Slot], rows: u64, edit is_split: Lanes) -> u64 {
  proved require reached.size == lanes
  proved require every k in 0..lanes {
    if is_split[k] != 0 { has_column(tile, word_of(reached[k])) }
  }

  proved require tile.size >= lanes
  claim every k in 0..lanes {
    if (old is_split)[k] == 0 {
      is_split[k] == 0
    } else {
      is_split[k] == goes_on(word_of(reached[k]), u32(side_for(reached[k], row_in(tile, k))))
        and has_bit(result, k) == (has_bit(rows, k) and side_for(reached[k], row_in(tile, k)) == 1)
    }
  }

  claim never panics

  // A leaf's word isn't a feature, so its row asks about the first one.
  var words: Lanes = [0; lanes], limits: Lanes = [0; lanes], sides: Lanes = [0; lanes]
  for k in 0..lanes { words[k] = word_of(reached[k]) }
  for k in 0..lanes {
    words[k] = if is_split[k] != 0 { words[k] } else { 0 }
  }

  for k in 0..lanes { limits[k] = number_of(reached[k]) }
  keys = tiles.gather_keys(words, tile)
  for k in 0..lanes { sides[k] = turn(words[k], limits[k], keys[k]) }
  for k in 0..lanes { is_split[k] = goes_on(words[k], sides[k]) }
  tiles.mask_where(rows, sides, side => side != 0)
}

inline fn follow_pointers(
  rows: u64,
  rights: u64,
  edit nodes: [read Node; lanes],
  edit reached: [Slot],
) {
  proved require reached.size == lanes
  proved require every k in 0..lanes {
    if has_bit(rows, k) { nodes[k].has_both_children() }
  }

  claim every k in 0..lanes {
    if has_bit(rows, k) {
      identical(nodes[k], (old nodes)[k].on_side(Int(has_bit(rights, k))))
        and reached[k] == nodes[k].slot
    } else {
      identical(nodes[k], (old nodes)[k]) and reached[k] == (old reached)[k]
    }
  }

  claim never panics
  claim terminates

  var waiting = rows
  while waiting != 0 {
    invariant every k in 0..lanes {
      if has_bit(rows, k) and not has_bit(waiting, k) {
        identical(nodes[k], (old nodes)[k].on_side(Int(has_bit(rights, k))))
          and reached[k] == nodes[k].slot
      } else {
        identical(nodes[k], (old nodes)[k])
          and reached[k] == (old reached)[k]
          and has_bit(rows, k) == has_bit(waiting, k)
      }
    }

    decreases waiting

    lane = masks.first_set_bit(waiting)
    nodes[lane] = nodes[lane].child(Int((rights >> lane) & 1))
    reached[lane] = nodes[lane].slot
    waiting = masks.clear_first_set_bit(waiting)
  }
}

// Walks one of a tile's rows the rest of the way. `keys` starts at its first key.
inline fn Node.finish(
  self,
  keys: [Key],
  row: ProofOnly<List<Key>>,
  source: ProofOnly<Tree>,
) -> Slot {
  proved require row.size == source.feature_count,
    starts_row(keys, lanes, row),
    is_on_way(self, source, row, 0)
  claim result == leaf_for(source, 0, row)
  claim never panics
  claim terminates

  var node: read Node = self
  spec var steps = 0
  while node.is_split() {
    decreases (1 << 32) - steps

    proof step_stays_on_way(node, source, row, steps)
    node = node.next(keys, lanes, row)
    spec steps += 1
  }

  node.slot
}
