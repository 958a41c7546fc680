// Scores rows with every layout, and compares the layouts' leaves. That shows a user that they
// agree on their own trees, in the code that's really timed.
import parallel
import ./batches { Batch }
import ./blocks { Block }
import ./complete
import ./forests { Forest, Layout, has_added }
import ./packing { PackedTree }
import ./reference { has_all_leaves, score_for }
import ./slots { Slot }
import ./trees { Leaf, Tree }

// Trees are laid out a *grove* at a time, which has at most this many nodes and slots, or one tree.
const grove_nodes = 50_000
const grove_slots = 1 << 20

// Rows and trees are numbered from 1.
pub type Disagreement =
  | wrong_leaf(layout: Layout, row: Int, tree: Int)
  | wrong_score(layout: Layout, row: Int)

Disagreement is Shown {
  fn text(self) -> Text {
    match self {
      :wrong_leaf(layout, row, tree) =>
        "the {layout.title} layout reaches the wrong leaf of tree {tree} for row {row}"
      :wrong_score(layout, row) => "the {layout.title} layout gives row {row} the wrong score"
    }
  }
}

// Batches of the first few rows, on which to check the code that `bench` times. A row by itself, a
// few rows and a tile of them each take their own way through it.
pub fn probes_of(rows: Batch) -> List<Batch> {
  claim result.size >= 1

  var sizes = [1, blocks.min_tiled_rows - 1, slots.lanes].map(size => min(size, rows.row_count))
  sizes.dedup()
  sizes.map(size => rows.first_rows(size))
}

// Returns each row's score, if all the layouts agree on every leaf, and score the probes rightly.
pub fn checked_scores(
  packed: [PackedTree],
  layouts: [Layout],
  rows: Batch,
  probes: [Batch] = [],
) -> List<F32> fails Disagreement {
  require layouts.size >= 1, packed.all(tree => tree.feature_count == rows.feature_count)
  spec sources = sources_of(packed)
  claim if succeeds { are_scores(result, sources, rows) }
  claim if succeeds and packed.size >= 1 and probes.size >= 1 { Grove.check_probe called }

  var totals = List.filled(rows.row_count, F32(0))
  var grove = lay_out_grove(packed, 0, layouts), finished: Grove? = none
  while grove is some(current) {
    invariant if grove is some(next) { next.is_part_of(sources) }
    invariant are_scores(totals, sources[..grove?.trees_before else sources.size], rows)
    invariant if probes.size >= 1 and (grove?.trees_before else sources.size) > 0 {
      Grove.check_probe called
    }

    spec end = current.trees_before + current.sources.size

    for probe in probes { current.check_probe(probe) }

    // Dropping a grove is work for one core, so it's done while the others check the next.
    (_, next) = parallel.both_complete(
      () => current.check(rows, edit totals),
      () => {
        _ = finished.take()
        lay_out_grove(packed, current.trees_before + current.sources.size, layouts)
      },
    )

    prove every index, row in rows.rows() {
      identical(totals[index], score_for(0.0, sources[..end], row))
    } by {
      reference.score_goes_on(0.0, sources, current.trees_before, end, row)
    }

    finished = replace(edit grove, next)
  }

  totals
}

spec fn sources_of(packed: [PackedTree]) -> [Tree] { packed.map(tree => tree.source) }

// Whether each row's score is its leaves' scores in these trees, added in order.
spec fn are_scores(scores: [F32], sources: [Tree], rows: Batch) -> Bool {
  scores.size == rows.row_count
    and every index, row in rows.rows() { identical(scores[index], score_for(0.0, sources, row)) }
}

// Returns none if no trees are left.
fn lay_out_grove(packed: [PackedTree], trees_before: Size, layouts: [Layout]) -> Grove? {
  proved require trees_before <= packed.size, layouts.size >= 1
  claim match result {
    some(grove) => grove.trees_before == trees_before and grove.is_part_of(sources_of(packed))
    none => trees_before == packed.size
  }

  rest = packed[trees_before..]
  if rest.is_empty() { return none }

  sources = parallel.map(rest[..grove_size(rest, layouts.has(:complete))], tree => tree.unpack())
  built = layouts.map(layout => Forest(layout, sources))
  Grove { trees_before, sources, built }
}

fn grove_size(packed: [PackedTree], is_padded: Bool) -> Size {
  claim min(1, packed.size) <= result <= packed.size

  var node_count = 0, slot_count = 0
  for index, tree in packed {
    node_count += tree.node_count
    if is_padded {
      slot_count += complete.slot_count(tree.depth) else panic("the tree can be padded")
    }

    if index > 0 and (node_count > grove_nodes or slot_count > grove_slots) { return index }
  }

  packed.size
}

// Some of an ensemble's trees, with a forest of them in each layout.
type Grove { trees_before: Size, sources: List<Tree>, built: List<Forest> }
  claim @built.size >= 1 and every forest in @built { identical(forest.sources, @sources) }

spec fn Grove.is_part_of(self, all: [Tree]) -> Bool {
  @trees_before + @sources.size <= all.size
    and identical(@sources, all[@trees_before..@trees_before + @sources.size])
}

// Adds the trees' scores to each row's total. Nothing is timed, so this uses all cores.
fn Grove.check(self, rows: Batch, edit totals: [F32]) fails Disagreement {
  require totals.size == rows.row_count
  claim if succeeds {
    every index, row in rows.rows() {
      identical(totals[index], score_for((old totals)[index], @sources, row))
    }
  }

  starts = rows.block_starts()
  outcomes = parallel.filled_by(rows.blocks.size, index => {
    @try_block(rows.blocks[index], starts[index] + 1, totals[starts[index]..starts[index + 1]])
  })

  for index, outcome in outcomes {
    proof batches.block_follows(rows.blocks, index)
    match outcome {
      :agreed(added) => totals[starts[index]..starts[index + 1]].copy_from(added)
      :disagreed(disagreement) => fail disagreement
    }
  }
}

// Compares the layouts' leaves, and what `Forest.score` gives every row with the plain walk's
// score.
fn Grove.check_probe(self, probe: Batch) fails Disagreement {
  var totals = List.filled(probe.row_count, F32(0))
  @check(probe, edit totals)

  expected = probe.blocks.flat_map(block => {
    List.filled_by(block.row_count, row => @plain_score(block, row))
  })

  for forest in @built {
    for row, score in forest.score(probe) {
      if score.bits() != expected[row].bits() {
        fail Disagreement.wrong_score(forest.layout, row + 1)
      }
    }
  }
}

fn Grove.plain_score(self, block: Block, row: Size) -> F32 {
  var total = F32(0)
  for tree in @sources { total += plain_leaf(tree, block, row).score }
  total
}

fn plain_leaf(tree: Tree, block: Block, row: Size) -> Leaf {
  require tree.feature_count == block.feature_count, row < block.row_count
  claim never panics
  claim terminates

  trees.walk(tree, feature => block.value(row, feature))
}

// A parallel loop that fails can't be proved about, so a block's failure is returned.
type Outcome = agreed(totals: List<F32>) | disagreed(Disagreement)

fn Grove.try_block(self, block: Block, first_row: Int, totals: [F32]) -> Outcome {
  claim if result is :agreed(added) { has_added(totals, added, @sources, block) }

  var added = copy totals
  @check_block(block, first_row, edit added) catch disagreement { return :disagreed(disagreement) }
  :agreed(added)
}

fn Grove.check_block(self, block: Block, first_row: Int, edit totals: [F32]) {
  require totals.size == block.row_count
  claim if succeeds { has_added(old totals, totals, @sources, block) }

  // A block comes from memory much faster in order, but few trees only read a little of a wide one.
  if @sources.sum(tree => tree.depth) >= block.feature_count { slots.prefetch_all(block.keys) }

  height = block.height()
  step = min(forests.group_size(block), @sources.size)
  var found = @built.map(_ => List.filled(step * height, Slot(0)))

  // This moves on with each block and grove, so that every lane of a tile gets its turn.
  spot = (first_row / block.row_count + @trees_before) % block.row_count
  var first = 0
  while first < @sources.size {
    end = min(first + step, @sources.size)
    size = (end - first) * height
    for index, forest in @built {
      invariant if index > 0 {
        found.size >= 1
          and size <= found[0].size
          and has_all_leaves(found[0][..size], @sources[first..end], block)
      }

      forest.find_leaves(first, end, block, edit found[index][..size])
    }

    // The plain walk is far slower than the layouts, so it's only asked about one row. If they
    // differ on one, it says which is wrong. Otherwise it's a spot check.
    for tree in first..end {
      start = (tree - first) * height
      row = first_disputed(found, start, block.row_count) else spot
      expected = plain_leaf(@sources[tree], block, row)

      for index, forest in @built {
        leaf = found[index][start + row]
        if slots.leaf_in(leaf).node != expected.node {
          fail Disagreement.wrong_leaf(forest.layout, first_row + row, @trees_before + tree + 1)
        }

        if leaf != slots.of_leaf(expected) {
          fail Disagreement.wrong_score(forest.layout, first_row + row)
        }
      }
    }

    spec before = totals
    forests.add_scores(found[0][..size], block, proof_only(@sources[first..end]), edit totals)
    proof forests.adding_goes_on(old totals, before, totals, @sources, first, end, block)
    first = end
  }
}

// A row for which some layout's leaf isn't the first layout's. The rows' leaves begin at `start`.
fn first_disputed(found: [List<Slot>], start: Size, row_count: Size) -> Size? {
  leaves = found[0][start..start + row_count]
  other = try found[1..].first_where(other => other[start..start + row_count] != leaves)
  leaves.common_prefix(other[start..]).size
}
