// Scores rows with every layout, and compares the layouts' leaves. That shows a user that they
// agree on their own trees, in the code that's really timed.
import cores
import ./batches { Batch }
import ./forests { Forest, Layout }
import ./trees { Leaf, Tree, walk }

// Small enough that a batch's rows stay in the cache from one tree to the next.
const batch_size = 256

// Rows and trees are numbered from 1.
pub type Disagreement =
  | wrong_leaf(layout: Layout, row: Int, tree: Int)
  | wrong_score(layout: Layout, row: Int)

Disagreement is Shown {
  fn text(self) -> Text {
    match self {
      :wrong_leaf(layout, row, tree) =>
        "the {layout.title} layout reaches the wrong leaf of tree {tree} for row {row}"
      :wrong_score(layout, row) => "the {layout.title} layout gives row {row} the wrong score"
    }
  }
}

// Returns each row's score, if all the forests agree on every leaf.
// Nothing is timed here, so the batches are checked on all cores.
pub fn checked_scores(sources: [Tree], built: [Forest], rows: Batch) -> List<F32>
    fails Disagreement {
  parts = rows.split(batch_size)
  indexes = List.filled_by(parts.size, index => index)
  cores
    .map(indexes, index => check_batch(sources, built, parts[index], index * batch_size + 1))
    .flat_map(scores => scores)
}

fn check_batch(sources: [Tree], built: [Forest], batch: Batch, first_row: Int) -> List<F32> {
  var scores = List.filled(batch.row_count, F32(0))
  var found = built.map(_ => forests.room_for_leaves(batch))
  for tree_index, tree in sources {
    for index, forest in built { forest.find_leaves(tree_index, batch, edit found[index]) }

    // The plain walk is far slower than the layouts, so it's only asked about one row. If they
    // differ on one, it says which is wrong. Otherwise it spot-checks the first.
    row = first_disputed(found) else 0
    expected = walk(tree, batch.row(row))
    for index, forest in built {
      if found[index][row].node != expected.node {
        fail Disagreement.wrong_leaf(forest.layout, first_row + row, tree_index + 1)
      }

      if found[index][row] != expected {
        fail Disagreement.wrong_score(forest.layout, first_row + row)
      }
    }

    for index, leaf in found[0] { scores[index] += leaf.score }
  }

  scores
}

// A row for which some layout's leaf isn't the first layout's.
fn first_disputed(found: [List<Leaf>]) -> Size? {
  other = try found[1..].first_where(leaves => leaves != found[0])
  other.common_prefix(found[0]).size
}
