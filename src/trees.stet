// A trained decision tree as it was exported, and the plain walk that every layout has to match.

// The complete layout finds a value among a block of rows by a 32-bit offset.
pub const max_features = 1 << 24

// Layouts number their nodes in 32 bits.
const max_nodes = 0xffff_ffff

pub type FeatureCount = Int where 1 <= it <= max_features
pub type Side = left | right

// The question that a split asks of a row. `missing` is its default direction. No value reaches a
// threshold of NaN, so with that one they all go left, even infinity.
pub data Rule { feature: u32, threshold: F32, missing: Side }

// A child is an index into its tree's nodes. `Tree.new` checks that it's a valid one.
pub type Node = leaf(score: F32) | split(rule: Rule, left: Int, right: Int)

// Where a walk ends. `node` is the leaf's index in the exported tree, whatever the layout.
pub data Leaf { node: u32, score: F32 }

// A row holds a missing feature as NaN.
pub inline fn Rule.side(self, value: F32) -> Side {
  claim if value.is_nan() { result == @missing }
  claim if value < @threshold { result == :left }
  claim if value >= @threshold { result == :right }

  if value.is_nan() { @missing } else if value >= @threshold { :right } else { :left }
}

// The root is node 0. `depths` has the number of splits above each node, and `depth` the largest.
// The rows that it scores have `feature_count` features. That's `model_feature_count`, unless the
// tree has been *narrowed* for timing, to rows that have only some of the model's features.
pub type Tree {
  pub readonly feature_count: FeatureCount,
  pub readonly model_feature_count: FeatureCount,
  pub readonly nodes: List<Node>,
  pub readonly depths: List<Size>,
  pub readonly depth: Size,
}
  claim @feature_count <= @model_feature_count
  claim 1 <= @nodes.size <= max_nodes and @depths.size == @nodes.size
  claim @depths[0] == 0 and @depths.has(@depth)
  claim every depth in @depths { depth <= @depth }
  claim every at in 0..@nodes.size { is_sound(@nodes, @depths, @feature_count, at) }
  claim every at in 1..@nodes.size { has_parent(@nodes, at) }
  claim shares_no_child(@nodes)

// A split reads a feature that rows have, and its children come later and are one level down.
pub spec fn is_sound(nodes: [Node], depths: [Size], feature_count: Int, at: Int) -> Bool {
  require 0 <= at < nodes.size, depths.size == nodes.size

  :split(rule, left, right) = nodes[at] else return true
  rule.feature < feature_count
    and at < left < nodes.size
    and at < right < nodes.size
    and depths[left] == depths[at] + 1
    and depths[right] == depths[at] + 1
}

// With `is_sound`, this makes each depth the length of a real path from the root.
pub spec fn has_parent(nodes: [Node], at: Int) -> Bool {
  any node in nodes { has_child(node, at) }
}

pub spec fn has_child(node: Node, at: Int) -> Bool {
  node is :split(_, left, right) and (left == at or right == at)
}

// No node is the child of two splits, or both children of one.
pub spec fn shares_no_child(nodes: [Node]) -> Bool {
  every at, node in nodes {
    if node is :split(_, left, right) {
      left != right and every earlier in 0..at {
        not has_child(nodes[earlier], left) and not has_child(nodes[earlier], right)
      }
    }
  }
}

// What README.md asks of a tree's nodes.
spec fn is_valid(nodes: [Node], feature_count: Int) -> Bool {
  nodes.size <= max_nodes
    and shares_no_child(nodes)
    and (every at in 1..nodes.size { has_parent(nodes, at) })
    and every at, node in nodes {
      if node is :split(rule, left, right) {
        rule.feature < feature_count and at < left < nodes.size and at < right < nodes.size
      }
    }
}

// Why a list of nodes isn't a tree, and the index of the node that's at fault.
pub data Flaw { node: Size, problem: Problem }

pub type Problem =
  | child_outside(child: Int)
  | child_before_parent(child: Int)
  | second_parent(child: Int)
  | unknown_feature(feature: u32)
  | unreachable
  | too_many_nodes

pub spec fn points_outside(node: Node, node_count: Int) -> Bool {
  node is :split(_, left, right) and not (0 <= left < node_count and 0 <= right < node_count)
}

pub fn Tree.new(take nodes: List<Node>, feature_count: FeatureCount) -> Tree fails Flaw {
  require nodes.size >= 1
  claim succeeds == is_valid(old nodes, feature_count)
  claim never panics
  claim if succeeds {
    identical(result.nodes, old nodes)
      and result.feature_count == result.model_feature_count == feature_count
  }

  // The first node that points outside the tree is the one reported, whatever else is wrong.
  claim if (old nodes).find_where(node => points_outside(node, (old nodes).size)) is some(first) {
    fails Flaw { node, problem: :child_outside(_) } and node == first
  }

  for at, node in nodes {
    :split(_, left, right) = node else continue
    if not 0 <= left < nodes.size { fail Flaw { node: at, problem: :child_outside(left) } }
    if not 0 <= right < nodes.size { fail Flaw { node: at, problem: :child_outside(right) } }
  }

  if nodes.size > max_nodes { fail Flaw { node: max_nodes, problem: :too_many_nodes } }

  // Below the root, a depth of 0 means that no split has pointed to the node yet.
  var depths = List<Size>.filled(nodes.size, 0)
  for at, node in nodes {
    invariant every i in 1..nodes.size {
      (depths[i] != 0) == any parent in 0..at { has_child(nodes[parent], i) }
    }

    if at > 0 and depths[at] == 0 { fail Flaw { node: at, problem: :unreachable } }
    :split(rule, left, right) = node else continue
    if rule.feature >= feature_count {
      fail Flaw { node: at, problem: :unknown_feature(rule.feature) }
    }

    adopt(edit depths, at, left)
    adopt(edit depths, at, right)
  }

  depth = depths.max() else panic("a tree has a root")
  Tree { feature_count, model_feature_count: feature_count, nodes, depths, depth }
}

// Puts a child one level below its parent.
fn adopt(edit depths: [Size], parent: Size, child: Size) {
  if child <= parent {
    fail Flaw { node: parent, problem: :child_before_parent(child) }
  }

  if depths[child] != 0 { fail Flaw { node: parent, problem: :second_parent(child) } }
  depths[child] = depths[parent] + 1
}

// Trees with the same nodes have the same depths.
pub proof fn nodes_decide_tree(a: Tree, b: Tree) {
  require identical(a.nodes, b.nodes), a.feature_count == b.feature_count
  require a.model_feature_count == b.model_feature_count
  claim identical(a, b)

  prove every at in 0..a.nodes.size { a.depths[at] == b.depths[at] }
}

// The leaf that a row reaches from node `at`.
pub spec fn leaf_below(tree: Tree, at: Int, row: [F32]) -> Leaf {
  require 0 <= at < tree.nodes.size, row.size == tree.feature_count
  decreases tree.nodes.size - at

  match tree.nodes[at] {
    :leaf(score) => Leaf { node: u32(at), score }
    :split(rule, left, right) => {
      value = row[rule.feature]
      goes_left = if value.is_nan() { rule.missing is :left } else { not value >= rule.threshold }
      leaf_below(tree, if goes_left { left } else { right }, row)
    }
  }
}

// The plain walk, node by node. It only fetches the values that the splits ask about.
pub inline fn walk(tree: Tree, value_of: pure fn(Size) -> F32) -> Leaf {
  spec row = range_list(0, tree.feature_count).map(feature => value_of(feature))
  claim identical(result, leaf_below(tree, 0, row))

  var at = 0
  loop {
    invariant identical(leaf_below(tree, at, row), leaf_below(tree, 0, row))

    match tree.nodes[at] {
      :leaf(score) => return Leaf { node: u32(at), score }
      :split(rule, left, right) => at = if rule.side(value_of(rule.feature)) is :left {
        left
      } else {
        right
      }
    }
  }
}

// Only tests and proofs use this, since the program holds its rows in blocks.
pub fn walk_values(tree: Tree, row: [F32]) -> Leaf {
  require row.size == tree.feature_count
  claim identical(result, leaf_below(tree, 0, row))
  claim never panics
  claim terminates

  walk(tree, feature => row[feature])
}

// The top of the tree, down to `depth`. A split at that depth becomes a leaf that scores 0, so the
// result is only good for timing.
pub fn Tree.cut(self, depth: Size) -> Tree {
  // The top is built by `Tree.new`, which would forget that the tree had been narrowed.
  require not @is_narrowed()

  // The recommendation comes from trees that were cut at their own depth, or deeper.
  claim if depth >= @depth { identical(result, self) }

  if depth >= @depth { return self }

  var new_indexes = List<Int>(), kept = 0
  for node_depth in @depths {
    new_indexes.push(kept)
    if node_depth <= depth { kept += 1 }
  }

  var nodes = List<Node>()
  for at, node in @nodes {
    if @depths[at] > depth { continue }
    nodes.push(match node {
      :leaf(_) => node
      :split(_, _, _) if @depths[at] == depth => :leaf(0.0)
      :split(rule, left, right) => :split(rule, new_indexes[left], new_indexes[right])
    })
  }

  Tree(nodes, @feature_count) catch _ { panic("the top of a tree is a tree") }
}

pub fn Tree.is_narrowed(self) -> Bool { @feature_count != @model_feature_count }

// Whether `narrow` is the same tree, for rows that have only the `kept` features.
pub spec fn is_narrowing_of(narrow: Tree, tree: Tree, kept: [u32]) -> Bool {
  narrow.feature_count == kept.size
    and narrow.model_feature_count == tree.model_feature_count
    and narrow.nodes.size == tree.nodes.size
    and every at, node in narrow.nodes { is_renumbered(node, tree.nodes[at], kept) }
}

spec fn is_renumbered(node: Node, original: Node, kept: [u32]) -> Bool {
  :split(rule, left, right) = node else return identical(node, original)
  kept.get(rule.feature) is some(feature)
    and identical(original, :split(Rule { ..rule, feature }, left, right))
}

// `kept` has to be in order, and to have each feature that a split asks about.
pub fn Tree.narrowed(self, kept: [u32]) -> Tree {
  require 1 <= kept.size <= @feature_count
  claim is_narrowing_of(result, self, kept)

  narrow = Tree(@nodes.map(node => renumbered(node, kept)), kept.size) catch _ {
    panic("only the features have changed")
  }

  Tree { ..narrow, model_feature_count: @model_feature_count }
}

fn renumbered(node: Node, kept: [u32]) -> Node {
  claim is_renumbered(result, node, kept)

  :split(rule, left, right) = node else return node
  at = kept.partition_point(feature => feature < rule.feature)
  if kept.get(at) != rule.feature { panic("each split's feature is kept") }
  :split(Rule { ..rule, feature: u32(at) }, left, right)
}

// A row's kept features reach the same leaf of the narrowed tree as the whole row does of the tree.
pub proof fn narrowing_keeps_leaf(narrow: Tree, tree: Tree, kept: [u32], row: [F32], at: Int) {
  require is_narrowing_of(narrow, tree, kept), 0 <= at < tree.nodes.size
  require row.size == tree.feature_count, every feature in kept { feature < row.size }
  decreases tree.nodes.size - at
  claim identical(
    leaf_below(narrow, at, kept.map(feature => row[feature])),
    leaf_below(tree, at, row),
  )

  if tree.nodes[at] is :split(_, left, right) {
    narrowing_keeps_leaf(narrow, tree, kept, row, left)
    narrowing_keeps_leaf(narrow, tree, kept, row, right)
  }
}
