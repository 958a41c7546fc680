// The linked layout. Each node is allocated by itself, and a split points to its two children.
import ./blocks { Block }
import ./slots { Slot, lanes, number_of, turn, word_of }
import ./trees { FeatureCount, Leaf, Tree }

// A leaf has no children.
type Node { slot: Slot, children: [Box<Node>; 2]? }

pub type LinkedTree {
  pub readonly feature_count: FeatureCount,
  root: Node,
  pub readonly source: ProofOnly<Tree>,
}
  claim @feature_count == @source.feature_count and mirrors(@root, @source, 0)

// Whether the node and all below it are a copy of the tree's node `at` and all below that.
spec fn mirrors(node: Node, tree: Tree, at: Int) -> Bool {
  if not 0 <= at < tree.nodes.size { return false }
  match tree.nodes[at] {
    :leaf(score) =>
      node.children is none and node.slot == slots.of_leaf(Leaf { node: u32(at), score })
    :split(rule, left, right) => node.children is some(children)
      and node.slot == slots.of_rule(rule)
      and mirrors(children[0].value, tree, left)
      and mirrors(children[1].value, tree, right)
  }
}

// Children come after their parent, so linking from the end needs no recursion, at any depth.
pub fn LinkedTree.new(tree: Tree) -> LinkedTree {
  claim identical(result.source, tree)

  var built = List<Node?>.filled(tree.nodes.size, none)
  for at, node in reverse tree.nodes {
    invariant every i in 0..built.size {
      if built[i] is some(done) { mirrors(done, tree, i) }
    }

    built[at] = match node {
      :leaf(score) => Node { slot: slots.of_leaf(Leaf { node: u32(at), score }), children: none }
      :split(rule, left, right) => {
        left_node = built[left].take() else panic("a node has one parent")
        right_node = built[right].take() else panic("a node has one parent")
        Node { slot: slots.of_rule(rule), children: [Box.of(left_node), Box.of(right_node)] }
      }
    }
  }

  root = built[0].take() else panic("the root has no parent")
  LinkedTree { feature_count: tree.feature_count, root, source: proof_only(tree) }
}

// Writes the leaf that each row reaches in each tree. A tree takes `block.height()` of `leaves`.
pub fn find_leaves(group: [LinkedTree], block: Block, edit leaves: [Slot]) {
  require leaves.size == group.size * block.height()

  for index, tree in group {
    for row in 0..block.row_count {
      var node: read Node = tree.root
      while node.children is some(children) {
        word = word_of(node.slot)
        node = children[turn(word, number_of(node.slot), block.key(row, word / lanes))].value
      }

      leaves[index * block.height() + row] = node.slot
    }
  }
}
