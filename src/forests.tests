import random
import ./samples { chain, lopsided }

test "a row's score is the sum of its leaves" {
  var batch = Batch(2)
  batch.push([0.0, 0.0])
  batch.push([1.0, F32.nan()])
  forest = Forest(each(Layout.all), [lopsided(), Tree([:leaf(0.5)], 2)])
  expect forest.score(batch) == [10.5, 40.5]
}

test "every layout gives the model's scores" (seed: u64, layout: Layout) {
  var rng = random.new(seed)
  sources = List.filled_by(5, depth => samples.random_tree(edit rng, 2 * depth))
  batch = samples.random_rows(edit rng, 90)

  var expected = List.filled(90, F32(0))
  for index in 0..90 {
    for tree in sources {
      expected[index] += samples.model_leaf(tree.nodes, batch.row(index)).score
    }
  }

  expect Forest(layout, sources).score(batch) == expected
}

test "a forest is built in the layout that it's named for" {
  layout = each(Layout.all)
  expect match Forest(layout, [lopsided()]).laid_out[0] {
    :linked(_) => layout == :linked
    :breadth_first(_) => layout == :breadth_first
    :complete(_) => layout == :complete
  }
}

test "the complete layout is left out only if it would be too large" {
  sources = [chain(2), chain(3)]
  expect total_slots(sources) == 22
  expect layouts_for(sources, 22) == [:linked, :breadth_first, :complete]
  expect layouts_for(sources, 21) == [:linked, :breadth_first]
  expect layouts_for([chain(1), chain(each(31, 64, 500))], 1 << 56) == [:linked, :breadth_first]
}
