// Trees as they're kept between uses, in about a sixth of the memory. A tree is unpacked when it's
// laid out.
import leb128
import ./trees { FeatureCount, Node, Rule, Tree }

// `bytes` has each node in turn. A leaf is a 0 and its score. A split is a number that tells its
// feature and default direction, its threshold, and how far ahead each child is.
pub type PackedTree {
  pub readonly feature_count: FeatureCount,
  pub readonly node_count: Size,
  pub readonly depth: Size,
  bytes: List<u8>,
}

pub fn pack(tree: Tree) -> PackedTree {
  claim result.depth == tree.depth and result.node_count == tree.nodes.size

  var bytes = List<u8>()
  for at, node in tree.nodes {
    match node {
      :leaf(score) => {
        leb128.put(edit bytes, 0)
        bytes.put_le32(score.bits())
      }
      :split(rule, left, right) => {
        leb128.put(edit bytes, u64(1 + 2 * Int(rule.feature) + Int(rule.missing is :right)))
        bytes.put_le32(rule.threshold.bits())
        leb128.put(edit bytes, u64(left - at))
        leb128.put(edit bytes, u64(right - at))
      }
    }
  }

  // The copy has no room to spare.
  PackedTree {
    feature_count: tree.feature_count,
    node_count: tree.nodes.size,
    depth: tree.depth,
    bytes: copy bytes[..],
  }
}

pub fn PackedTree.unpack(self) -> Tree {
  var nodes = List<Node>(), read = 0
  nodes.reserve(@node_count)
  for at in 0..@node_count {
    kind = take_number(@bytes, edit read)
    number = F32.from_bits(@bytes.load_le32(read))
    read += 4
    if kind == 0 {
      nodes.push(:leaf(number))
    } else {
      rule = Rule {
        feature: u32((kind - 1) / 2),
        threshold: number,
        missing: if kind % 2 == 0 { :right } else { :left },
      }

      left = at + take_number(@bytes, edit read)
      right = at + take_number(@bytes, edit read)
      nodes.push(:split(rule, left, right))
    }
  }

  Tree(nodes, @feature_count) catch _ { panic("only a tree is packed") }
}

inline fn take_number(bytes: [u8], edit read: Int) -> Int {
  Int(leb128.read(bytes, edit read) else panic("a number was packed here"))
}
