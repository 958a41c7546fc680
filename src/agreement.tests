import ./samples { chain, split }

fn stump(threshold: F32, right_score: F32) -> Tree {
  Tree([split(0, threshold, 1, 2), :leaf(0.0), :leaf(right_score)], 1)
}

// Row n has the value n - 1. There are enough for two blocks.
fn counting_rows() -> Batch { samples.batch_of(samples.counting_rows(4600, 4600)) }

fn check(sources: [Tree], built: [Forest]) {
  var totals = List.filled(4600, F32(0))
  Grove { trees_before: 0, sources, built }.check(counting_rows(), edit totals)
}

test "layouts that agree give each row's score" {
  scores =
    checked_scores([chain(2), stump(300.0, 0.5)].map(packing.pack), Layout.all, counting_rows())
  expect scores
    == List.filled_by(4600, index => F32(min(index, 2)) + if index < 300 { 0.0 } else { 0.5 })
}

// A forest that's built from other trees stands in for a faulty layout.
test "a wrong leaf is caught, even if it has the right score" {
  sources = [chain(2), stump(300.0, 0.0)]
  built = [Forest(:linked, sources), Forest(:complete, [chain(2), stump(301.0, 0.0)])]
  expect check(sources, built) fails :wrong_leaf(:complete, 301, 2)
}

test "a wrong score is caught, even at the right leaf, and whichever layout comes first" {
  sources = [stump(4599.0, 1.0)]
  var built = [Forest(:linked, sources), Forest(:breadth_first, [stump(4599.0, 2.0)])]
  if each(false, true) { built.reverse() }
  expect check(sources, built) fails :wrong_score(:breadth_first, 4600)
}

test "layouts that are all wrong in the same way are caught by the spot check" {
  built = Layout.all.map(layout => Forest(layout, [stump(0.0, 1.0)]))
  expect check([stump(1.0, 1.0)], built) fails :wrong_leaf(:linked, 1, 1)
}

test "a grove has as many trees as fit, and at least one" {
  expect grove_size(samples.packed_chains([18, 18, 18]), true) == 2
  expect grove_size(samples.packed_chains([18, 18, 18]), false) == 3
  expect grove_size(samples.packed_chains([21, 1]), true) == 1
}

test "scores are added over several groves" {
  packed = samples.packed_chains([2] + List.filled(3, grove_nodes / 4))
  expect checked_scores(packed, [:linked, :breadth_first], samples.batch_of([[1.0], [5.0]]))
    == [4.0, 17.0]
}

test "the probes are the first row, the most that are walked singly, and a tile" {
  probes = probes_of(counting_rows())
  expect probes.map(probe => (probe.row_count, probe.blocks[0].is_tiled()))
    == [(1, false), (15, false), (64, true)]
  expect samples.keys_in(probes[2]).map(slots.value_of) == samples.counting_rows(64, 64).flatten()
  expect probes_of(samples.batch_of([[1.0], [2.0]])).map(probe => probe.row_count) == [1, 2]
}

test "layouts that are all wrong in the same way are caught on any row of a probe" {
  wrong_row = each(0..64)
  sources = [stump(F32(wrong_row + 1), 1.0)]
  built = Layout.all.map(layout => Forest(layout, [stump(F32(wrong_row), 1.0)]))
  grove = Grove { trees_before: 0, sources, built }
  for probe in probes_of(counting_rows()) {
    if wrong_row < probe.row_count {
      expect grove.check_probe(probe) fails :wrong_leaf(:linked, row, 1)
          | :wrong_score(:linked, row)
        and row == wrong_row + 1
    } else {
      expect grove.check_probe(probe) succeeds
    }
  }
}
