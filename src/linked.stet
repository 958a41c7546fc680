// The linked layout. Each node is allocated by itself, and a split points to its two children.
import cpu/simd
import cpu/simd512
import ./blocks { Block }
import ./crowds { Member }
import ./slots { Key, Slot, lanes, number_of, turn, word_of }
import ./trees { FeatureCount, Leaf, Tree }

// A leaf has no children.
type Node { slot: Slot, children: [Box<Node>?; 2] }

inline fn Node.is_split(self) -> Bool { @children[0] is not none }

inline fn Node.child(self, side: Int) -> read Node {
  (@children[side] else panic("a split has both children")).value
}

pub type LinkedTree {
  pub readonly feature_count: FeatureCount,
  root: Node,
  pub readonly source: ProofOnly<Tree>,
}
  claim @feature_count == @source.feature_count and mirrors(@root, @source, 0)

// Whether the node and all below it are a copy of the tree's node `at` and all below that.
spec fn mirrors(node: Node, tree: Tree, at: Int) -> Bool {
  if not 0 <= at < tree.nodes.size { return false }
  match tree.nodes[at] {
    :leaf(score) =>
      node.children is [none, none] and node.slot == slots.of_leaf(Leaf { node: u32(at), score })
    :split(rule, left, right) => node.children is [some(left_node), some(right_node)]
      and node.slot == slots.of_rule(rule)
      and mirrors(left_node.value, tree, left)
      and mirrors(right_node.value, tree, right)
  }
}

// Children come after their parent, so linking from the end needs no recursion, at any depth.
pub fn LinkedTree.new(tree: Tree) -> LinkedTree {
  claim identical(result.source, tree)

  var built = List<Node?>.filled(tree.nodes.size, none)
  for at, node in reverse tree.nodes {
    invariant every i in 0..built.size {
      if built[i] is some(done) { mirrors(done, tree, i) }
    }

    built[at] = match node {
      :leaf(score) => Node {
        slot: slots.of_leaf(Leaf { node: u32(at), score }),
        children: [none, none],
      }
      :split(rule, left, right) => {
        left_node = built[left].take() else panic("a node has one parent")
        right_node = built[right].take() else panic("a node has one parent")
        Node { slot: slots.of_rule(rule), children: [Box.of(left_node), Box.of(right_node)] }
      }
    }
  }

  root = built[0].take() else panic("the root has no parent")
  LinkedTree { feature_count: tree.feature_count, root, source: proof_only(tree) }
}

// One row's way down one tree. Its keys begin at `start`, and its leaf belongs at `leaves[out]`.
data Walker { node: read Node, start: u32, out: u32 }

// The rows that have reached a node, which are `size` members from `first` on.
data Crowd { node: read Node, first: u16, size: u16 }

// Writes the leaf that each row reaches in each tree. A tree takes `block.height()` of `leaves`.
pub fn find_leaves(group: [LinkedTree], block: Block, edit leaves: [Slot]) {
  require leaves.size == group.size * block.height()

  var walkers = List<Walker>()
  if block.is_tiled() {
    // The first two thirds are where crowds are divided, back and forth. The last has every row.
    var members = List.filled(3 * block.row_count, Member(0))
    for row, edit member in members[2 * block.row_count..] { member = crowds.member(block, row) }
    for index, tree in group {
      edit own = leaves.chunk(index, block.height())
      walk_in_crowds(tree.root, block, edit members, edit walkers, edit own)
      walk_singly(edit walkers, block.keys, lanes, edit own)
    }
  } else {
    for index, tree in group {
      for row in 0..block.row_count {
        out = index * block.row_count + row
        leaves[out] = tree.root.slot
        if tree.root.is_split() {
          walkers.push(Walker { node: tree.root, start: u32(block.start_of(row)), out: u32(out) })
        }
      }
    }

    walk_singly(edit walkers, block.keys, 1, edit leaves)
  }
}

// Takes the rows down together, for as long as enough of them go the same way. The rows of a crowd
// that gets too small are added to `walkers`.
simd fn walk_in_crowds(
  root: Node,
  block: Block,
  edit members: [Member],
  edit walkers: List<Walker>,
  edit leaves: [Slot],
) {
  from root

  simd.enable_gathers()
  simd512.enable()
  count = block.row_count
  keys = block.keys[..]
  var waiting: List<Crowd> = [Crowd { node: root, first: u16(2 * count), size: u16(count) }]
  while waiting.pop() is some(crowd) {
    (first, size) = (Int(crowd.first), Int(crowd.size))
    if not crowd.node.is_split() {
      for member in members[first..first + size] { leaves[crowds.row_of(member)] = crowd.node.slot }
    } else if size < crowds.min_size {
      for member in members[first..first + size] {
        walkers.push(Walker {
          node: crowd.node,
          start: crowds.start_of(member),
          out: crowds.row_of(member),
        })
      }
    } else {
      to = if first < count { first + count } else { first - count }
      lefts = if to < first {
        crowds.divide(
          crowd.node.slot,
          keys,
          members[first..][..size],
          edit members[..first][to..to + size],
        )
      } else {
        crowds.divide(
          crowd.node.slot,
          keys,
          members[..to][first..first + size],
          edit members[to..][..size],
        )
      }

      waiting.push(Crowd {
        node: crowd.node.child(1),
        first: u16(to + lefts),
        size: u16(size - lefts),
      })

      waiting.push(Crowd { node: crowd.node.child(0), first: u16(to), size: u16(lefts) })
    }
  }
}

// Takes one step for each walker, again and again, until none is left. So no load has to wait for
// the one before it, and no branch depends on a row. Every walker starts at a split.
inline fn walk_singly(edit walkers: List<Walker>, keys: [Key], spacing: Size, edit leaves: [Slot]) {
  while not walkers.is_empty() {
    var kept = 0
    for index in 0..walkers.size {
      Walker { node, start, out } = copy walkers[index]
      word = word_of(node.slot)
      key = keys[Int(start) + Int(word / lanes) * spacing]
      child: read Node = node.child(turn(word, number_of(node.slot), key))
      leaves[out] = child.slot
      walkers[kept] = Walker { node: child, start, out }
      kept += Int(child.is_split())
    }

    walkers.truncate(kept)
  }
}
