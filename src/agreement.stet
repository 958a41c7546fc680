// Scores rows with every layout, and compares the layouts' leaves. That shows a user that they
// agree on their own trees, in the code that's really timed.
import parallel
import ./batches { Batch }
import ./blocks { Block }
import ./complete
import ./forests { Forest, Layout }
import ./packing { PackedTree }
import ./slots { Slot }
import ./trees { Tree, walk }

// Trees are laid out a *grove* at a time, which has at most this many nodes and slots, or one tree.
const grove_nodes = 50_000
const grove_slots = 1 << 20

// Rows and trees are numbered from 1.
pub type Disagreement =
  | wrong_leaf(layout: Layout, row: Int, tree: Int)
  | wrong_score(layout: Layout, row: Int)

Disagreement is Shown {
  fn text(self) -> Text {
    match self {
      :wrong_leaf(layout, row, tree) =>
        "the {layout.title} layout reaches the wrong leaf of tree {tree} for row {row}"
      :wrong_score(layout, row) => "the {layout.title} layout gives row {row} the wrong score"
    }
  }
}

// Returns each row's score, if all the layouts agree on every leaf.
pub fn checked_scores(packed: [PackedTree], layouts: [Layout], rows: Batch) -> List<F32>
    fails Disagreement {
  var totals = List.filled(rows.row_count, F32(0))
  var grove = lay_out_grove(packed, 0, layouts), finished: Grove? = none
  while grove is some(current) {
    // Dropping a grove is work for one core, so it's done while the others check the next.
    (_, next) = parallel.both_complete(
      () => current.check(rows, edit totals),
      () => {
        _ = finished.take()
        lay_out_grove(packed, current.trees_before + current.sources.size, layouts)
      },
    )

    finished = replace(edit grove, next)
  }

  totals
}

// Returns none if no trees are left.
fn lay_out_grove(packed: [PackedTree], trees_before: Size, layouts: [Layout]) -> Grove? {
  rest = packed[trees_before..]
  if rest.is_empty() { return none }

  sources = parallel.map(rest[..grove_size(rest, layouts.has(:complete))], tree => tree.unpack())
  built = layouts.map(layout => Forest(layout, sources))
  Grove { trees_before, sources, built }
}

fn grove_size(packed: [PackedTree], is_padded: Bool) -> Size {
  var node_count = 0, slot_count = 0
  for index, tree in packed {
    node_count += tree.node_count
    if is_padded {
      slot_count += complete.slot_count(tree.depth) else panic("the tree can be padded")
    }

    if index > 0 and (node_count > grove_nodes or slot_count > grove_slots) { return index }
  }

  packed.size
}

// Some of an ensemble's trees, with a forest of them in each layout.
type Grove { trees_before: Size, sources: List<Tree>, built: List<Forest> }
  claim every forest in @built { identical(forest.sources, @sources) }

// Adds the trees' scores to each row's total. Nothing is timed, so this uses all cores.
fn Grove.check(self, rows: Batch, edit totals: [F32]) fails Disagreement {
  var bounds: List<Int> = [0]
  for index, block in rows.blocks { bounds.push(bounds[index] + block.row_count) }

  parallel.parts(edit totals, bounds, (index, edit part) => {
    @check_block(rows.blocks[index], bounds[index] + 1, edit part)
  })
}

fn Grove.check_block(self, block: Block, first_row: Int, edit totals: [F32]) {
  slots.prefetch_all(block.keys)
  height = block.height()
  step = min(forests.group_size(block), @sources.size)
  var found = @built.map(_ => List.filled(step * height, Slot(0)))

  // This moves on with each block and grove, so that every lane of a tile gets its turn.
  spot = (first_row / block.row_count + @trees_before) % block.row_count
  spot_values = block.row(spot)
  for first in 0..@sources.size by step {
    end = min(first + step, @sources.size)
    size = (end - first) * height
    for index, forest in @built {
      forest.find_leaves(first, end, block, edit found[index][..size])
    }

    // The plain walk is far slower than the layouts, so it's only asked about one row. If they
    // differ on one, it says which is wrong. Otherwise it's a spot check.
    for tree in first..end {
      start = (tree - first) * height
      row = first_disputed(found, start, block.row_count) else spot
      expected = if row == spot {
        walk(@sources[tree], spot_values)
      } else {
        walk(@sources[tree], block.row(row))
      }

      for index, forest in @built {
        leaf = found[index][start + row]
        if slots.leaf_in(leaf).node != expected.node {
          fail Disagreement.wrong_leaf(forest.layout, first_row + row, @trees_before + tree + 1)
        }

        if leaf != slots.of_leaf(expected) {
          fail Disagreement.wrong_score(forest.layout, first_row + row)
        }
      }
    }

    forests.add_scores(found[0][..size], block, proof_only(@sources[first..end]), edit totals)
  }
}

// A row for which some layout's leaf isn't the first layout's. The rows' leaves begin at `start`.
fn first_disputed(found: [List<Slot>], start: Size, row_count: Size) -> Size? {
  leaves = found[0][start..start + row_count]
  other = try found[1..].first_where(other => other[start..start + row_count] != leaves)
  leaves.common_prefix(other[start..]).size
}
