// Scores rows with every layout, and compares each with the plain walk. The layouts are proved to
// agree, so this shows a user that they do on their own trees, in the code that's really timed.
import cores
import ./batches { Batch }
import ./forests { Forest, Layout }
import ./trees { Tree, walk }

// Small enough that a batch's rows stay in the cache from one tree to the next.
const batch_size = 256

// Rows and trees are numbered from 1.
pub type Disagreement =
  | wrong_leaf(layout: Layout, row: Int, tree: Int)
  | wrong_score(layout: Layout, row: Int)

Disagreement is Shown {
  fn text(self) -> Text {
    match self {
      :wrong_leaf(layout, row, tree) =>
        "the {layout.title} layout reaches the wrong leaf of tree {tree} for row {row}"
      :wrong_score(layout, row) => "the {layout.title} layout gives row {row} the wrong score"
    }
  }
}

// Returns each row's score, if all the forests agree with the trees that they were built from.
// Nothing is timed here, so the batches are checked on all cores.
pub fn checked_scores(sources: [Tree], built: [Forest], rows: Batch) -> List<F32>
    fails Disagreement {
  parts = rows.split(batch_size)
  indexes = List.filled_by(parts.size, index => index)
  cores
    .map(indexes, index => check_batch(sources, built, parts[index], index * batch_size + 1))
    .flat_map(scores => scores)
}

fn check_batch(sources: [Tree], built: [Forest], batch: Batch, first_row: Int) -> List<F32> {
  var scores = List.filled(batch.row_count, F32(0)), leaves = forests.room_for_leaves(batch)
  for tree_index, tree in sources {
    expected = List.filled_by(batch.row_count, index => walk(tree, batch.row(index)))
    for index, leaf in expected { scores[index] += leaf.score }

    for forest in built {
      forest.find_leaves(tree_index, batch, edit leaves)
      for index, leaf in leaves {
        if leaf.node != expected[index].node {
          fail Disagreement.wrong_leaf(forest.layout, first_row + index, tree_index + 1)
        }
      }
    }
  }

  for forest in built {
    for index, score in forest.score(batch) {
      if score != scores[index] {
        fail Disagreement.wrong_score(forest.layout, first_row + index)
      }
    }
  }

  scores
}
