// Trees as they're kept between uses, in about a sixth of the memory. A tree is unpacked when it's
// laid out.
import leb128
import ./trees { FeatureCount, Node, Rule, Tree }

// `bytes` has each node in turn. A leaf is a 0 and its score. A split is a number that tells its
// feature and default direction, its threshold, and how far ahead each child is.
pub type PackedTree {
  pub readonly feature_count: FeatureCount,
  pub readonly node_count: Size,
  pub readonly depth: Size,
  bytes: List<u8>,
  pub readonly source: ProofOnly<Tree>,
}
  claim @feature_count == @source.feature_count == @source.model_feature_count
    and @depth == @source.depth
  claim @node_count == @source.nodes.size and @bytes == encoding(@source.nodes, 0)

// The bytes of the nodes from `at` on.
spec fn encoding(nodes: [Node], at: Int) -> [u8] {
  decreases nodes.size - at

  node = nodes.get(at) else return []
  node_encoding(node, at) + encoding(nodes, at + 1)
}

spec fn node_encoding(node: Node, at: Int) -> [u8] {
  match node {
    :leaf(score) => leb128.encoding(0) + score.bits().le_bytes()
    :split(rule, left, right) => leb128.encoding(1 + 2 * rule.feature + Int(rule.missing is :right))
      + rule.threshold.bits().le_bytes()
      + leb128.encoding(max(left - at, 0))
      + leb128.encoding(max(right - at, 0))
  }
}

pub fn pack(tree: Tree) -> PackedTree {
  // Only one count of features is kept, and the sizes take it to be the model's.
  require not tree.is_narrowed()
  claim identical(result.source, tree)

  var bytes = List<u8>()
  for at, node in tree.nodes {
    // What's written and what's still to write make up the whole.
    invariant bytes + encoding(tree.nodes, at) == encoding(tree.nodes, 0)

    put_node(edit bytes, node, at)
  }

  // The copy has no room to spare.
  PackedTree {
    feature_count: tree.feature_count,
    node_count: tree.nodes.size,
    depth: tree.depth,
    bytes: copy bytes[..],
    source: proof_only(tree),
  }
}

inline fn put_node(edit bytes: List<u8>, node: Node, at: Size) {
  claim bytes == old bytes + node_encoding(node, at)

  match node {
    :leaf(score) => {
      leb128.put(edit bytes, 0)
      bytes.put_le32(score.bits())
    }
    :split(rule, left, right) => {
      leb128.put(edit bytes, u64(1 + 2 * Int(rule.feature) + Int(rule.missing is :right)))
      bytes.put_le32(rule.threshold.bits())
      leb128.put(edit bytes, u64(left - at))
      leb128.put(edit bytes, u64(right - at))
    }
  }
}

pub fn PackedTree.unpack(self) -> Tree {
  claim identical(result, @source)
  claim never panics

  var nodes = List<Node>(), read = 0
  nodes.reserve(@node_count)
  for at in 0..@node_count {
    invariant 0 <= read <= @bytes.size and @bytes[read..] == encoding(@source.nodes, at)
    invariant identical(nodes, @source.nodes[..at])

    spec rest = encoding(@source.nodes, at + 1)
    nodes.push(take_node(@bytes, at, edit read, proof_only(@source.nodes[at]), proof_only(rest)))
  }

  tree = Tree(nodes, @feature_count) catch _ { panic("only a tree is packed") }
  proof trees.nodes_decide_tree(tree, @source)
  tree
}

// Reads the node that was packed at `read`. `rest` is the bytes that follow it.
inline fn take_node(
  bytes: [u8],
  at: Size,
  edit read: Int,
  node: ProofOnly<Node>,
  rest: ProofOnly<List<u8>>,
) -> Node {
  proved require 0 <= read <= bytes.size, bytes[read..] == node_encoding(node, at) + rest
  proved require if node is :split(_, left, right) { at < left < 1 << 32 and at < right < 1 << 32 }
  claim identical(result, node) and 0 <= read <= bytes.size and bytes[read..] == rest
  claim never panics

  spec (code, bits, to_left, to_right) = match node {
    :leaf(score) => (0, score.bits(), 0, 0)
    :split(rule, left, right) => (
      1 + 2 * rule.feature + Int(rule.missing is :right),
      rule.threshold.bits(),
      left - at,
      right - at,
    )
  }

  spec children = if code == 0 {
    rest
  } else {
    leb128.encoding(to_left) + (leb128.encoding(to_right) + rest)
  }

  kind = take_number(bytes, edit read, proof_only(code), proof_only(bits.le_bytes() + children))
  number = F32.from_bits(bytes.load_le32(read))
  read += 4
  if kind == 0 { return :leaf(number) }

  rule = Rule {
    feature: u32((kind - 1) / 2),
    threshold: number,
    missing: if kind % 2 == 0 { :right } else { :left },
  }

  left = at + take_number(
    bytes,
    edit read,
    proof_only(to_left),
    proof_only(leb128.encoding(to_right) + rest),
  )
  right = at + take_number(bytes, edit read, proof_only(to_right), rest)
  :split(rule, left, right)
}

inline fn take_number(
  bytes: [u8],
  edit read: Int,
  number: ProofOnly<Int>,
  rest: ProofOnly<List<u8>>,
) -> Int {
  proved require number >= 0,
    0 <= read <= bytes.size,
    bytes[read..] == leb128.encoding(number) + rest
  claim result == number and 0 <= read <= bytes.size and bytes[read..] == rest
  claim never panics

  Int(leb128.read(bytes, edit read) else panic("a number was packed here"))
}
