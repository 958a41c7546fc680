// Scores rows with every layout, and compares the layouts' leaves. That shows a user that they
// agree on their own trees, in the code that's really timed.
import parallel
import ./batches { Batch }
import ./blocks { Block }
import ./forests { Forest, Layout }
import ./slots { Slot }
import ./trees { Tree, walk }

// Rows and trees are numbered from 1.
pub type Disagreement =
  | wrong_leaf(layout: Layout, row: Int, tree: Int)
  | wrong_score(layout: Layout, row: Int)

Disagreement is Shown {
  fn text(self) -> Text {
    match self {
      :wrong_leaf(layout, row, tree) =>
        "the {layout.title} layout reaches the wrong leaf of tree {tree} for row {row}"
      :wrong_score(layout, row) => "the {layout.title} layout gives row {row} the wrong score"
    }
  }
}

// Returns each row's score, if all the forests agree on every leaf.
// Nothing is timed here, so the blocks are checked on all cores.
pub fn checked_scores(sources: [Tree], built: [Forest], rows: Batch) -> List<F32>
    fails Disagreement {
  var bounds: List<Int> = [0]
  for index, block in rows.blocks { bounds.push(bounds[index] + block.row_count) }

  var totals = List.filled(rows.row_count, F32(0))
  parallel.parts(edit totals, bounds, (index, edit part) => {
    check_block(sources, built, rows.blocks[index], bounds[index] + 1, edit part)
  })

  totals
}

fn check_block(sources: [Tree], built: [Forest], block: Block, first_row: Int, edit totals: [F32]) {
  height = block.height()
  step = min(forests.group_size(block), sources.size)
  var found = built.map(_ => List.filled(step * height, Slot(0)))
  spot_checked = block.row(0)
  for first in 0..sources.size by step {
    end = min(first + step, sources.size)
    size = (end - first) * height
    for index, forest in built {
      forest.find_leaves(first, end, block, edit found[index][..size])
    }

    // The plain walk is far slower than the layouts, so it's only asked about one row. If they
    // differ on one, it says which is wrong. Otherwise it spot-checks the first.
    for tree in first..end {
      start = (tree - first) * height
      row = first_disputed(found, start, block.row_count) else 0
      expected = if row == 0 {
        walk(sources[tree], spot_checked)
      } else {
        walk(sources[tree], block.row(row))
      }

      for index, forest in built {
        leaf = found[index][start + row]
        if slots.leaf_in(leaf).node != expected.node {
          fail Disagreement.wrong_leaf(forest.layout, first_row + row, tree + 1)
        }

        if leaf != slots.of_leaf(expected) {
          fail Disagreement.wrong_score(forest.layout, first_row + row)
        }
      }
    }

    forests.add_scores(found[0][..size], height, edit totals)
  }
}

// A row for which some layout's leaf isn't the first layout's. The rows' leaves begin at `start`.
fn first_disputed(found: [List<Slot>], start: Size, row_count: Size) -> Size? {
  leaves = found[0][start..start + row_count]
  other = try found[1..].first_where(other => other[start..start + row_count] != leaves)
  leaves.common_prefix(other[start..]).size
}
