// The linked layout. Each node is allocated by itself, and a split points to its two children.
import ./batches { Batch }
import ./trees { FeatureCount, Leaf, Rule, Tree, walk }

type Node = leaf(Leaf) | split(rule: Rule, left: Box<Node>, right: Box<Node>)

pub type LinkedTree {
  pub readonly feature_count: FeatureCount,
  root: Node,
  pub readonly source: ProofOnly<Tree>,
}
  claim @feature_count == @source.feature_count and mirrors(@root, @source, 0)

// Whether the node and all below it are a copy of the tree's node `at` and all below that.
spec fn mirrors(node: Node, tree: Tree, at: Int) -> Bool {
  if not 0 <= at < tree.nodes.size { return false }
  match node {
    :leaf(leaf) =>
      tree.nodes[at] is :leaf(score) and leaf.node == at and identical(leaf.score, score)
    :split(rule, left, right) => tree.nodes[at] is :split(same_rule, left_at, right_at)
      and identical(rule, same_rule)
      and mirrors(left.value, tree, left_at)
      and mirrors(right.value, tree, right_at)
  }
}

// Children come after their parent, so linking from the end needs no recursion, at any depth.
pub fn LinkedTree.new(tree: Tree) -> LinkedTree {
  claim identical(result.source, tree)

  var built = List<Node?>.filled(tree.nodes.size, none)
  for at, node in reverse tree.nodes {
    invariant every i in 0..built.size {
      if built[i] is some(done) { mirrors(done, tree, i) }
    }

    built[at] = match node {
      :leaf(score) => Node.leaf(Leaf { node: u32(at), score })
      :split(rule, left, right) => {
        left_node = built[left].take() else panic("a node has one parent")
        right_node = built[right].take() else panic("a node has one parent")
        Node.split(rule, Box.of(left_node), Box.of(right_node))
      }
    }
  }

  root = built[0].take() else panic("the root has no parent")
  LinkedTree { feature_count: tree.feature_count, root, source: proof_only(tree) }
}

pub inline fn LinkedTree.leaf(self, row: [F32]) -> Leaf {
  require row.size == @feature_count
  claim identical(result, walk(@source, row))

  var node: read Node = @root
  spec var steps = 0
  loop {
    invariant mirrors(node, @source, walk.given(@source, row).after(steps).at)
    decreases @source.nodes.size - walk.given(@source, row).after(steps).at

    match node {
      :leaf(leaf) => return leaf
      :split(rule, left, right) => if rule.side(row) is :left {
        node = left.value
      } else {
        node = right.value
      }
    }

    spec steps += 1
  }
}

pub fn LinkedTree.find_leaves(self, batch: Batch, edit leaves: [Leaf]) {
  require batch.width == @feature_count, leaves.size == batch.row_count
  claim every i in 0..leaves.size { identical(leaves[i], walk(@source, batch.row(i))) }
  claim never panics
  claim terminates

  for index in 0..batch.row_count { leaves[index] = @leaf(batch.row(index)) }
}
