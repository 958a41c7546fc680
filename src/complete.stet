// The complete layout. Slot i's children are slots 2i + 1 and 2i + 2, so none has to be stored. A
// leaf above the last level is padded with copies of itself, so every row takes `depth` steps and
// no step has to branch on its data.
import cpu/simd
import ./batches { Batch }
import ./trees { FeatureCount, Leaf, Rule, Side, Tree, walk }

// One level more, and slots couldn't be numbered in a signed 32-bit lane.
pub const max_depth = 30

type Depth = Int where 0 <= it <= max_depth

// Above the last level, `word` is twice the feature, plus 1 if a missing one goes right, and
// `number` is the threshold. In the last level, they're the leaf's index and its score.
data Slot { word: u32, number: F32 }

// It doesn't matter what this asks, since both of its children lead to the same leaf.
const padding = Slot { word: 0, number: 0.0 }

// `origins` says which of the source's nodes each slot stands for.
pub type CompleteTree {
  pub readonly feature_count: FeatureCount,
  depth: Depth,
  slots: List<Slot>,
  pub readonly source: ProofOnly<Tree>,
  origins: ProofOnly<List<u32>>,
}
  claim @feature_count == @source.feature_count and @depth == @source.depth
  claim @slots.size == (1 << (@source.depth + 1)) - 1
  claim @origins.size == @slots.size and is_unfolding(@origins, @source)
  claim every at, slot in @slots {
    identical(slot, slot_for(@source, @origins[at], at >= @slots.size / 2))
  }

// Whether the first slot stands for the root, and each slot's children for its node's children.
spec fn is_unfolding(origins: [u32], tree: Tree) -> Bool {
  origins.size >= 1
    and origins[0] == 0
    and (every origin in origins { origin < tree.nodes.size })
    and every at in 0..(origins.size - 1) / 2 {
      origins[2 * at + 1] == below(tree, origins[at], :left)
        and origins[2 * at + 2] == below(tree, origins[at], :right)
    }
}

// How many slots a tree of this depth takes, or none if it's too deep for this layout.
pub fn slot_count(depth: Size) -> Size? {
  if depth > max_depth { none } else { (1 << (depth + 1)) - 1 }
}

pub fn CompleteTree.new(tree: Tree) -> CompleteTree {
  require tree.depth <= max_depth
  claim identical(result.source, tree)

  inner_count = (1 << tree.depth) - 1
  var origins: List<u32> = [0]
  for at in 0..inner_count {
    invariant origins.size == 2 * at + 1 and is_unfolding(origins, tree)

    origin = origins[at]
    origins.push(below(tree, origin, :left))
    origins.push(below(tree, origin, :right))
  }

  CompleteTree {
    feature_count: tree.feature_count,
    depth: tree.depth,
    slots: List.filled_by(origins.size, at => slot_for(tree, origins[at], at >= inner_count)),
    source: proof_only(tree),
    origins: proof_only(origins),
  }
}

// The node that a slot's child stands for.
fn below(tree: Tree, origin: u32, side: Side) -> u32 {
  require origin < tree.nodes.size

  // Padding stands for the same leaf as its parent, on both sides.
  claim if tree.nodes[origin] is :leaf(_) { result == origin }

  match tree.nodes[origin] {
    :leaf(_) => origin
    :split(_, left, right) => u32(if side is :left { left } else { right })
  }
}

fn slot_for(tree: Tree, origin: u32, is_last_level: Bool) -> Slot {
  require origin < tree.nodes.size

  match tree.nodes[origin] {
    :leaf(score) => if is_last_level { Slot { word: origin, number: score } } else { padding }
    :split(rule, _, _) => Slot {
      word: 2 * rule.feature + u32(Int(rule.missing is :right)),
      number: rule.threshold,
    }
  }
}

fn Slot.leaf(self) -> Leaf { Leaf { node: @word, score: @number } }

// Returns 0 for left and 1 for right, with no branch. A comparison with NaN is false.
inline fn turn(word: u32, threshold: F32, value: F32) -> u32 {
  u32(Int((value >= threshold) | (value.is_nan() & (word % 2 == 1))))
}

pub inline fn CompleteTree.leaf(self, row: [F32]) -> Leaf {
  require row.size == @feature_count
  claim identical(result, walk(@source, row))

  var at = 0

  // The plain walk has made this many passes. It stays at its leaf while this one crosses padding.
  spec var steps = 0
  for level in 0..@depth {
    invariant (1 << level) - 1 <= at < (1 << (level + 1)) - 1
    invariant @origins[at] == walk.given(@source, row).after(steps).at
    invariant @source.nodes[@origins[at]] is :leaf(_) or @source.depths[@origins[at]] == level

    spec steps += Int(@source.nodes[@origins[at]] is :split(_, _, _))
    slot = @slots[at]
    at = 2 * at + 1 + turn(slot.word, slot.number, row[slot.word / 2])
  }

  @slots[at].leaf()
}

pub fn CompleteTree.find_leaves(self, batch: Batch, edit leaves: [Leaf]) {
  require batch.width == @feature_count, leaves.size == batch.row_count
  claim every i in 0..leaves.size { identical(leaves[i], walk(@source, batch.row(i))) }
  claim never panics
  claim terminates

  // A wide block is several vectors, so that one's loads are in flight while another's are used. It
  // measured twice as fast as a narrow one, with AVX2 and with AVX-512.
  var done = 0
  while done + 64 <= batch.row_count {
    @walk_block<64>(batch, done, edit leaves)
    done += 64
  }

  while done + 16 <= batch.row_count {
    @walk_block<16>(batch, done, edit leaves)
    done += 16
  }

  for index in done..batch.row_count { leaves[index] = @leaf(batch.row(index)) }
}

// Takes the same steps as `leaf` for a block of rows side by side, from row `first` on.
simd fn CompleteTree.walk_block<lanes>(self, batch: Batch, first: Size, edit leaves: [Leaf]) {
  require lanes <= 64, first + lanes <= batch.row_count
  require batch.width == @feature_count, leaves.size == batch.row_count
  claim every i in 0..first { identical(leaves[i], (old leaves)[i]) }
  claim every i in first..first + lanes { identical(leaves[i], walk(@source, batch.row(i))) }

  simd.enable_gathers()
  slots = @slots[..]
  block = batch.values[first * batch.width..(first + lanes) * batch.width]
  var at = [u32(0); lanes], starts = [u32(0); lanes]
  var words = [u32(0); lanes], thresholds = [F32(0); lanes], values = [F32(0); lanes]
  for k in 0..lanes { starts[k] = u32(k * batch.width) }

  // These sums never wrap, and testing them for overflow would slow the loop down.
  for level in 0..@depth {
    invariant every k in 0..lanes {
      at[k] == CompleteTree.leaf.given(self, batch.row(first + k)).after(level).at
    }

    for k in 0..lanes { words[k] = slots[Int(at[k])].word }
    for k in 0..lanes { thresholds[k] = slots[Int(at[k])].number }
    for k in 0..lanes { values[k] = block[Int(starts[k] +% words[k] / 2)] }
    for k in 0..lanes {
      at[k] = 2 *% at[k] +% 1 +% turn(words[k], thresholds[k], values[k])
    }
  }

  for k in 0..lanes { leaves[first + k] = slots[at[k]].leaf() }
}
