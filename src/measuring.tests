import ./samples { packed_chains }
import ./slots
import ./trees
import ./packing

const usual = Plan { depths: [], batch_sizes: [], time_per_case: 1ms, max_slots: 1000 }

fn zeros(count: Size) -> List<slots.Key> { List.filled(count, slots.key_of(0.0)) }

test "the usual depths double up to the ensemble's own" {
  expect usual.depths_for(0) == [0]
  expect usual.depths_for(2) == [2]
  expect usual.depths_for(8) == [2, 4, 8]
  expect usual.depths_for(21) == [2, 4, 8, 16, 21]
}

test "chosen depths are sorted, and the uncut trees are always timed" {
  expect Plan { ..usual, depths: [5, 0, 9, 5, 6] }.depths_for(6) == [0, 5, 6]
}

test "batch sizes are the chosen ones, or else the usual ones that the rows can fill" {
  expect usual.batch_sizes_for(1) == [1]
  expect usual.batch_sizes_for(256) == [1, 16, 256]
  expect Plan { ..usual, batch_sizes: [50, 3, 50] }.batch_sizes_for(256) == [3, 50]
}

test "only full batches are timed" {
  expect whole_batches(Batch(1, zeros(11)), 4, [0]).map(batch => batch.row_count) == [4, 4]
}

test "every depth is timed at every batch size, in each layout that fits there" {
  ensemble = Ensemble { name: "a", trees: packed_chains([1, 10]) }
  trials = measure(ensemble, Sample(Batch(1, zeros(20)), usual), Plan { ..usual, depths: [3] })
  expect trials.map(trial => (trial.depth, trial.batch_size))
    == [(3, 1), (3, 16), (10, 1), (10, 16)]
  expect trials[1].timings.map(timed => timed.layout) == [:linked, :breadth_first, :complete]
  expect trials[2].timings.map(timed => timed.layout) == [:linked, :breadth_first]
}

// Uncut, the layouts take 240, 80 and 144 bytes. Cut to 1, they'd take 144, 48 and 48.
test "a layout is timed at every depth if its uncut trees are within the budget, or else at none" {
  ensemble = Ensemble { name: "a", trees: packed_chains([1, 3]) }
  (max_bytes, timed) = each(
    (240, "linked breadth_first complete"),
    (239, "breadth_first complete"),
    (144, "breadth_first complete"),
    (143, "breadth_first"),
    (80, "breadth_first"),
  )

  plan = Plan { ..usual, depths: [1], max_bytes }
  trials = measure(ensemble, Sample(Batch(1, zeros(1)), plan), plan)
  expect trials.map(trial => trial.timings.map(own => own.layout.name).join(" ")) == [timed, timed]
}

// Past the cut, a row scores 0.
test "the forests that are timed have every tree, cut at the trial's depth" {
  ensemble = Ensemble { name: "a", trees: packed_chains([1, 3, 2]) }
  rows = samples.batch_of([[0.0], [1.0], [2.0], [3.0]])
  forest = each(0..3)
  expect lay_out(ensemble, 2, [0], usual)[forest].score(rows) == [0.0, 3.0, 3.0, 3.0]
  expect lay_out(ensemble, 3, [0], usual)[forest].score(rows) == [0.0, 3.0, 5.0, 6.0]
}

test "on a wide model, the timed trees and rows give the whole rows' scores" (seed: u64) {
  var rng = random.new(seed)
  feature_count = 1 + rng.below(40)
  sources = List.filled_by(3, _ => {
    max_depth = rng.below(4)
    var nodes = copy samples.random_tree(edit rng, max_depth).nodes
    for edit node in nodes {
      if edit node is :split(rule, _, _) { rule.feature = u32(rng.below(feature_count)) }
    }

    trees.Tree(nodes, feature_count)
  })

  rows = List.filled_by(1 + rng.below(70), _ => {
    copy samples.random_rows(edit rng, feature_count).flatten()[..feature_count]
  })

  expected = rows.map(row => sources.sum(tree => samples.model_leaf(tree.nodes, row).score))
  ensemble = Ensemble { name: "a", trees: sources.map(packing.pack) }
  features = ensemble.features()
  timed = whole_batches(samples.batch_of(rows), rows.size, features)
  for forest in lay_out(ensemble, 3, features, usual) { expect forest.score(timed[0]) == expected }
}

test "a batch's time is shared among its rows" {
  timed = Timing {
    layout: :linked,
    case: timing.Case { name: "", samples_ns: [80.0, 900.0, 64.0] },
  }

  expect Trial { depth: 1, batch_size: 16, timings: [timed, timed] }.nanos_per_row(timed) == 5.0
}

test "the timed batches have each row once, and aren't in the recording's order" {
  keys = List.filled_by(2 * 100, index => slots.key_of(F32(index)))
  timed = whole_batches(Batch(2, keys), 4, [0, 1]).map(samples.keys_in)
  expect timed.sorted() == keys.chunks(8).map(part => copy part) and not timed.is_sorted()
}

// The indexes of the rows that are timed in batches of this size, out of a recording of
// `row_count`.
fn timed_rows(row_count: Size, batch_size: BatchSize) -> List<Int> {
  rows = samples.batch_of(samples.counting_rows(row_count, row_count))
  sample = Sample(rows, Plan { ..usual, batch_sizes: [batch_size] })
  keys = whole_batches(sample.rows, batch_size, [0]).flat_map(samples.keys_in)
  keys.map(key => slots.value_of(key).to_int() else panic("a row holds its index"))
}

test "the end of a recording is timed too, when the rows don't divide into whole batches" {
  expect 900 <= timed_rows(50_000, 2049).count(row => row >= 25_000) <= 1150
}

test "both kinds of row are timed, when a recording has them by turns" {
  expect 1850 <= timed_rows(8192, 256).count(row => row % 2 == 1) <= 2250
}

// A fair choice strays this far from a share less than once in ten million times.
fn has_fair_share(timed: [Int], row_count: Size, is_of_kind: fn(Int) -> Bool) -> Bool {
  recorded = List.filled_by(row_count, row => row).count(is_of_kind)
  (timed.count(is_of_kind) - timed.size * recorded / row_count).abs() <= 3 * timed.size.isqrt() + 4
}

test "any stretch or pattern of a recording has its share of the timed rows" (seed: u64) {
  var rng = random.new(seed)
  row_count = if rng.below(2) == 0 { 1 + rng.below(12_000) } else { 2048 * (1 + rng.below(6)) }
  batch_size = 1 + rng.below(min(row_count, 6000))
  timed = timed_rows(row_count, batch_size)

  // As many rows are timed as fill whole batches, and none twice.
  available = min(row_count, max(4096, batch_size))
  expect Set.of(timed).size == timed.size == available - available % batch_size

  edge = rng.below(row_count)
  expect has_fair_share(timed, row_count, row => row < edge)
  for period in 2..=6 {
    expect has_fair_share(timed, row_count, row => row % period == 0)
  }
}

// Each reading is a nanosecond after the last, unless work has been done meanwhile.
shared type WorkClock { now: Int = 0 }

fn WorkClock.spend(edit self, nanos: Int) { @now += nanos }

WorkClock is FineClock {
  fn nanos(edit self) -> Int {
    @now += 1
    @now
  }
}

test "each layout's timed calls go from one batch to the next, and round again"
    with FineClock = WorkClock {} {
  batch_count = each(1, 2, 5)
  built = Layout.all.map(layout => Forest(layout, [samples.chain(5)]))
  batches = List.filled_by(batch_count, index => samples.batch_of([[F32(index)]]))

  // Batch n scores n.
  var seen = Map<Layout, List<F32>>()
  _ = time_forests(built, batches, 1ms, (forest, batch) => {
    FineClock.spend(20_000)
    scores = forest.score(batch)
    seen.get_or_insert(forest.layout, []).extend(scores)
    scores
  })

  for layout in Layout.all {
    expect seen[layout].size >= rounds
    expect seen[layout] == List.filled_by(seen[layout].size, call => F32((call + 1) % batch_count))
  }
}

test "each layout is given its own time, and about as long as was asked"
    with FineClock = WorkClock {} {
  built = Layout.all.map(layout => Forest(layout, [samples.chain(1)]))
  micros = [30, 10, 20]
  timings = time_forests(built, [samples.batch_of([[0.0]])], 12ms, (forest, batch) => {
    FineClock.spend(1000 * micros[Int(forest.layout)])
    forest.score(batch)
  })

  expect timings.map(timed => (timed.layout, (timed.case.median() / 1000.0).round()))
    == [(:linked, 30.0), (:breadth_first, 10.0), (:complete, 20.0)]

  // Each round has a warm-up, and so does the trial before them. Linked's is stopped at 12ms.
  warm_up_micros = (rounds + 1) * (12_000 + 512 * 10 + 512 * 20)
  expect 30 <= (FineClock.nanos() / 1000 - warm_up_micros) / 1000 <= 45
}

test "a layout that's too slow for its time is only warmed up for the turns that it takes"
    with FineClock = WorkClock {} {
  var calls = 0
  built = [Forest(:linked, [samples.chain(1)])]
  timings = time_forests(built, [samples.batch_of([[0.0]])], 1ms, (forest, batch) => {
    FineClock.spend(5_000_000)
    calls += 1
    forest.score(batch)
  })

  // The trial and six rounds have two calls each, and one more finds that its turns are over.
  expect timings[0].case.samples_ns.size == 6 and calls <= 15
}

// What a call costs a made-up layout. Once another layout has run, its trees are out of the cache,
// and its next `cold_calls` take `cold_nanos` each.
data Cost { warm_nanos: Int, cold_nanos: Int, cold_calls: Int }

// The microseconds that a call is said to take in each of these layouts, at the default `--time`.
fn reported_micros(layouts: [Layout], costs: [Cost], batch_size: BatchSize) -> List<F64> {
  built = layouts.map(layout => Forest(layout, [samples.chain(1)]))
  var cached: Layout? = none, calls = 0
  with FineClock = WorkClock {} {
    timings = time_forests(built, [Batch(1, zeros(batch_size))], 200ms, (forest, _) => {
      calls = if cached == forest.layout { calls + 1 } else { 0 }
      cached = forest.layout
      own = costs[Int(forest.layout)]
      FineClock.spend(if calls < own.cold_calls { own.cold_nanos } else { own.warm_nanos })
      []
    })

    timings.map(timed => (timed.case.median() / 1000.0).round())
  }
}

test "the fastest layout measures fastest, even if it's the slowest to get back into the cache" {
  costs = [
    Cost { warm_nanos: 1_400_000, cold_nanos: 2_900_000, cold_calls: 8 },
    Cost { warm_nanos: 421_000, cold_nanos: 600_000, cold_calls: 2 },
    Cost { warm_nanos: 381_000, cold_nanos: 880_000, cold_calls: 8 },
  ]

  expect reported_micros(Layout.all, costs, 64) == [1400.0, 421.0, 381.0]
}

// These are README.md's limits. The trees are back in the cache after 32 batches or 512 rows,
// whichever is more, and within 6,000 rows and the default `--time`.
fn random_cost(edit rng: random.Rng, batch_size: BatchSize) -> Cost {
  most = min(max(32, 512 / batch_size), 6000 / batch_size)
  cold_calls = if rng.below(2) == 0 { most } else { rng.below(most + 1) }
  cold_nanos = 100_000 + rng.below(199_000_000 / max(cold_calls, 1) - 100_000)
  Cost { warm_nanos: cold_nanos / (1 + rng.below(4)) / 1000 * 1000, cold_nanos, cold_calls }
}

test "a layout's time is what it takes by itself, whichever others are timed with it" (seed: u64) {
  var rng = random.new(seed)
  size_limit = 1 << rng.below(14)
  batch_size = 1 + rng.below(size_limit)
  costs = Layout.all.map(_ => random_cost(edit rng, batch_size))
  chosen = 1 + rng.below(7)
  layouts = Layout.all.filter(layout => (chosen >> Int(layout)) & 1 == 1)
  expect reported_micros(layouts, costs, batch_size)
    == layouts.map(layout => F64(costs[Int(layout)].warm_nanos / 1000))
}
