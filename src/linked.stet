// The linked layout. Each node is allocated by itself, and a split points to its two children.
import masks
import cpu/simd
import cpu/simd512
import ./blocks { Block }
import ./slots { Key, Slot, lanes, number_of, turn, word_of }
import ./tiles { Lanes, max_stragglers }
import ./trees { FeatureCount, Leaf, Rule, Tree }

// A leaf has no children. In a split's word, bits 1 and 2 say if its left and right are splits too,
// so a walk knows that it will end before it follows the pointer.
type Node { slot: Slot, children: [Box<Node>?; 2] }

fn split_slot(rule: Rule, is_left_split: Bool, is_right_split: Bool) -> Slot {
  slots.of_rule(rule) | (u64(Int(is_left_split)) << 1) | (u64(Int(is_right_split)) << 2)
}

// Returns 1 if the child on that side is a split, and otherwise 0.
inline fn goes_on(word: u32, side: u32) -> u32 {
  (if side == 0 { word >> 1 } else { word >> 2 }) & 1
}

inline fn Node.is_split(self) -> Bool { @children[0] is not none }

inline fn Node.child(self, side: Int) -> read Node {
  (@children[side] else panic("a split has both children")).value
}

pub type LinkedTree {
  pub readonly feature_count: FeatureCount,
  depth: Size,
  root: Node,
  pub readonly source: ProofOnly<Tree>,
}
  claim @feature_count == @source.feature_count and mirrors(@root, @source, 0)

// Whether the node and all below it are a copy of the tree's node `at` and all below that.
spec fn mirrors(node: Node, tree: Tree, at: Int) -> Bool {
  if not 0 <= at < tree.nodes.size { return false }
  match tree.nodes[at] {
    :leaf(score) =>
      node.children is [none, none] and node.slot == slots.of_leaf(Leaf { node: u32(at), score })
    :split(rule, left, right) => node.children is [some(left_node), some(right_node)]
      and node.slot == split_slot(rule, left_node.value.is_split(), right_node.value.is_split())
      and mirrors(left_node.value, tree, left)
      and mirrors(right_node.value, tree, right)
  }
}

// Children come after their parent, so linking from the end needs no recursion, at any depth.
pub fn LinkedTree.new(tree: Tree) -> LinkedTree {
  claim identical(result.source, tree)

  var built = List<Node?>.filled(tree.nodes.size, none)
  for at, node in reverse tree.nodes {
    invariant every i in 0..built.size {
      if built[i] is some(done) { mirrors(done, tree, i) }
    }

    built[at] = match node {
      :leaf(score) => Node {
        slot: slots.of_leaf(Leaf { node: u32(at), score }),
        children: [none, none],
      }
      :split(rule, left, right) => {
        left_node = built[left].take() else panic("a node has one parent")
        right_node = built[right].take() else panic("a node has one parent")
        Node {
          slot: split_slot(rule, left_node.is_split(), right_node.is_split()),
          children: [Box.of(left_node), Box.of(right_node)],
        }
      }
    }
  }

  root = built[0].take() else panic("the root has no parent")
  LinkedTree {
    feature_count: tree.feature_count,
    depth: tree.depth,
    root,
    source: proof_only(tree),
  }
}

// Writes the leaf that each row reaches in each tree. A tree takes `block.height()` of `leaves`.
pub fn find_leaves(group: [LinkedTree], block: Block, edit leaves: [Slot]) {
  require leaves.size == group.size * block.height()

  if not block.is_tiled() {
    walk_few_rows(group, block, edit leaves)
    return
  }

  for index, tree in group {
    top = Top(tree)
    edit own = leaves.chunk(index, block.height())
    for tile in 0..block.tile_count() {
      top.walk_tile(block.tile(tile), block.rows_in(tile), edit own.chunk(tile, lanes))
    }
  }
}

// A row's way down one tree. Its leaf belongs at `leaves[out]`.
data Walker { node: read Node, out: Int }

// Takes one step in each tree that a row hasn't finished, again and again. So no load has to wait
// for the one before it, and no branch depends on the row.
fn walk_few_rows(group: [LinkedTree], block: Block, edit leaves: [Slot]) {
  var walkers = List<Walker>()
  for row in 0..block.row_count {
    for index, tree in group {
      out = index * block.row_count + row
      leaves[out] = tree.root.slot
      if tree.root.is_split() { walkers.push(Walker { node: tree.root, out }) }
    }

    keys = block.keys.chunk(row, block.width)
    while not walkers.is_empty() {
      var kept = 0
      for index in 0..walkers.size {
        Walker { node, out } = copy walkers[index]
        child: read Node = node.next(keys, 1)
        leaves[out] = child.slot
        walkers[kept] = Walker { node: child, out }
        kept += Int(child.is_split())
      }

      walkers.truncate(kept)
    }
  }
}

// The child of this split that a row goes to. `keys` starts at the row's first key.
inline fn Node.next(self, keys: [Key], spacing: Size) -> read Node {
  from self

  word = word_of(@slot)
  @child(turn(word, number_of(@slot), keys[Int(word / lanes) * spacing]))
}

// Every row passes through the first few levels, so their pointers are followed once for a whole
// block, and their splits are kept where vectors can reach them. `exits` has the node at the end of
// each way through them. A leaf that's higher up stands in for the nodes below it.
type Top {
  depth: TopDepth,
  splits: [Slot; 31],
  exits: [read Node; 32],
  exit_slots: [Slot; 32],
  exit_is_split: u32,
}

type TopDepth = Int where 0 <= it <= 5

fn Top.new(tree: LinkedTree) -> Top {
  root: read Node = tree.root
  var top = Top {
    depth: min(tree.depth, 5),
    splits: [0; 31],
    exits: [root; 32],
    exit_slots: [0; 32],
    exit_is_split: 0,
  }

  for level in 0..top.depth {
    for place in reverse 0..1 << level {
      node: read Node = top.exits[place]
      if node.is_split() { top.splits[(1 << level) - 1 + place] = node.slot }
      for side in 0..2 {
        top.exits[2 * place + side] = if node.is_split() { node.child(side) } else { node }
      }
    }
  }

  for place in 0..1 << top.depth {
    top.exit_slots[place] = top.exits[place].slot
    top.exit_is_split |= u32(Int(top.exits[place].is_split())) << place
  }

  top
}

// Walks a tile's rows side by side. Vectors choose the rows' turns, and then each row that isn't at
// its leaf follows one pointer. Meanwhile, `leaves` has the slot that each row has reached.
simd fn Top.walk_tile(self, tile: [Key], rows: u64, edit leaves: [Slot]) {
  require leaves.size == lanes, tile.size <= 1 << 30

  simd.enable_gathers()
  simd512.enable()
  at = tiles.walk_top(@splits, @depth, tile)
  (exit_words, exit_numbers) = tiles.look_up<32>(@exit_slots, at)
  for k in 0..lanes { leaves[k] = slots.pack(exit_words[k], exit_numbers[k]) }

  var is_split: Lanes = [0; lanes], nodes = [@exits[0]; lanes]
  for k in 0..lanes { is_split[k] = (@exit_is_split >> at[k]) & 1 }
  for k in 0..lanes { nodes[k] = @exits[Int(at[k])] }

  var unfinished = tiles.mask_where(rows, is_split, flag => flag != 0)
  while unfinished.count_ones() > max_stragglers {
    // A leaf's word isn't a feature, so its row asks about the first one.
    var words: Lanes = [0; lanes], limits: Lanes = [0; lanes], sides: Lanes = [0; lanes]
    for k in 0..lanes { words[k] = word_of(leaves[k]) }
    for k in 0..lanes {
      words[k] = if is_split[k] != 0 { words[k] } else { 0 }
    }

    for k in 0..lanes { limits[k] = number_of(leaves[k]) }
    keys = tiles.gather_keys(words, tile)
    for k in 0..lanes { sides[k] = turn(words[k], limits[k], keys[k]) }
    for k in 0..lanes { is_split[k] = goes_on(words[k], sides[k]) }

    rights = tiles.mask_where(unfinished, sides, side => side != 0)
    var waiting = unfinished
    unfinished = tiles.mask_where(rows, is_split, flag => flag != 0)
    while waiting != 0 {
      lane = masks.first_set_bit(waiting)
      nodes[lane] = nodes[lane].child(Int((rights >> lane) & 1))
      leaves[lane] = nodes[lane].slot
      waiting = masks.clear_first_set_bit(waiting)
    }
  }

  while unfinished != 0 {
    lane = masks.first_set_bit(unfinished)
    var node: read Node = nodes[lane]
    while node.is_split() { node = node.next(tile[lane..], lanes) }
    leaves[lane] = node.slot
    unfinished = masks.clear_first_set_bit(unfinished)
  }
}
