import random
import ./samples { chain, lopsided }

test "a row's score is the sum of its leaves" {
  batch = samples.batch_of([[0.0, 0.0], [1.0, F32.nan()]])
  forest = Forest(each(Layout.all), [lopsided(), Tree([:leaf(0.5)], 2)])
  expect forest.score(batch) == [10.5, 40.5]
}

test "every layout gives the model's scores" (seed: u64, layout: Layout) {
  var rng = random.new(seed)
  sources = List.filled_by(5, depth => samples.random_tree(edit rng, 2 * depth))
  rows = samples.random_rows(edit rng, 90)

  var expected = List.filled(90, F32(0))
  for index, row in rows {
    for tree in sources { expected[index] += samples.model_leaf(tree.nodes, row).score }
  }

  forest = Forest(layout, sources)
  expect forest.score(samples.batch_of(rows)) == expected
  expect forest.score(samples.batch_of(rows[..10])) == expected[..10]
}

test "scores are added over several groups of trees and several blocks of rows" {
  rows = samples.counting_rows(4096 + 10, 3)
  forest = Forest(each(Layout.all), List.filled(60, chain(2)))
  expect forest.score(samples.batch_of(rows)) == rows.map(row => 60.0 * row[0])
}

test "a forest is built in the layout that it's named for" {
  layout = each(Layout.all)
  expect match Forest(layout, [lopsided()]).laid_out {
    :linked(_) => layout == :linked
    :breadth_first(_) => layout == :breadth_first
    :complete(_) => layout == :complete
  }
}

test "the complete layout is left out only if it would be too large" {
  expect total_slots([2, 3]) == 22
  expect layouts_for([2, 3], 22) == [:linked, :breadth_first, :complete]
  expect layouts_for([2, 3], 21) == [:linked, :breadth_first]
  expect layouts_for([1, each(31, 64, 500)], 1 << 56) == [:linked, :breadth_first]
}
