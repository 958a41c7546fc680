// Times an ensemble in each layout, across tree depths and batch sizes.
import parallel
import random
import extra/timing
import ./batches { Batch }
import ./forests { Forest, Layout }
import ./models { Ensemble }
import ./packing { PackedTree }
import ./sizes { Budget }
import ./trees { Tree }

// Enough different rows that the processor can't learn their branches by heart.
pub const sample_rows = 4096

const usual_batch_sizes: List<BatchSize> = [1, 16, 256, 4096]

// Enough to tell a lead from noise. Each one costs every layout a warm-up.
const rounds = 12

// A cache only keeps what's read again and again, and a batch reads the trees once, so times take
// about 16 batches to settle. Small batches need more, to reach the deeper nodes. Large ones can do
// with fewer, since they share each miss among so many rows.
const warm_up_batches = 32
const min_warm_up_rows = 512
const max_warm_up_rows = 6000

pub type BatchSize = Int where it >= 1

// An empty list stands for the usual choices.
pub data Plan {
  depths: List<Size>,
  batch_sizes: List<BatchSize>,
  time_per_case: Duration,
  max_slots: Size,
  max_bytes: Budget? = none,
}

// `case` has the time of one batch, in each round.
pub data Timing { layout: Layout, case: timing.Case }

// The layouts' times at one depth and one batch size.
pub data Trial { depth: Size, batch_size: BatchSize, timings: List<Timing> } where timings.size >= 1

pub fn Trial.timing_of(self, layout: Layout) -> read Timing? {
  @timings.first_where(timed => timed.layout == layout)
}

pub fn Trial.nanos_per_row(self, timed: Timing) -> F64 { timed.case.median() / F64(@batch_size) }

// The rows that are timed, and the sizes of the batches that they're cut into.
pub type Sample { rows: Batch, batch_sizes: List<BatchSize> }
  claim @batch_sizes.size >= 1

pub fn Sample.new(take rows: Batch, plan: Plan) -> Sample {
  require rows.row_count >= 1, plan.batch_sizes.all(size => size <= rows.row_count)

  batch_sizes = plan.batch_sizes_for(rows.row_count)
  count = max(sample_rows, batch_sizes[batch_sizes.size - 1])
  if rows.row_count > count { rows = rows.select(rows.sample(count), rows.all_features()) }
  Sample { rows, batch_sizes }
}

pub spec fn keeps_budget(trial: Trial, ensemble: Ensemble, plan: Plan) -> Bool {
  every timed in trial.timings { sizes.is_within(ensemble, timed.layout, plan.max_bytes) }
}

// Whether the uncut trees are within both limits in this layout.
pub spec fn is_allowed(ensemble: Ensemble, layout: Layout, plan: Plan) -> Bool {
  sizes.is_within(ensemble, layout, plan.max_bytes)
    and forests.layouts_for(ensemble.depths(), plan.max_slots).has(layout)
}

pub spec fn has_all_allowed(trial: Trial, ensemble: Ensemble, plan: Plan) -> Bool {
  trial.depth == ensemble.depth() and every layout: Layout {
    if is_allowed(ensemble, layout, plan) {
      any timed in trial.timings { timed.layout == layout }
    }
  }
}

// Returns the trials in order of depth and then of batch size, so the uncut trees come last. The
// plan has to leave them a layout.
pub fn measure(ensemble: Ensemble, sample: Sample, plan: Plan) -> List<Trial> {
  claim every trial in result { keeps_budget(trial, ensemble, plan) }

  // The uncut trees are timed in every layout that's allowed.
  claim any trial in result { has_all_allowed(trial, ensemble, plan) }

  // The batches are made again for each trial, which would take minutes with all of a wide row.
  features = ensemble.features()
  var trials = List<Trial>()
  depths = plan.depths_for(ensemble.depth())
  for at, depth in depths {
    invariant every trial in trials { keeps_budget(trial, ensemble, plan) }
    invariant if depths[..at].has(ensemble.depth()) {
      any trial in trials { has_all_allowed(trial, ensemble, plan) }
    }

    built = lay_out(ensemble, depth, features, plan)
    for done, batch_size in sample.batch_sizes {
      invariant every trial in trials { keeps_budget(trial, ensemble, plan) }
      invariant if depths[..at].has(ensemble.depth()) or (depth == ensemble.depth() and done > 0) {
        any trial in trials { has_all_allowed(trial, ensemble, plan) }
      }

      timings = time_forests(
        built,
        whole_batches(sample.rows, batch_size, features),
        plan.time_per_case,
        (forest, batch) => forest.score(batch),
      )
      trials.push(Trial { depth, batch_size, timings })
    }
  }

  trials
}

// The ensemble's trees, cut at `depth`, in each layout that's to be timed. They score rows that
// have only these features.
fn lay_out(ensemble: Ensemble, depth: Size, features: [u32], plan: Plan) -> List<Forest> {
  claim result.map(forest => forest.layout) == plan.layouts_at(ensemble, depth)

  // At their full depth, the trees that are timed are the ensemble's own, all of them and in order.
  claim if every tree in ensemble.trees { tree.depth <= depth } {
    every forest in result {
      forest.sources.size == ensemble.trees.size and every index, tree in forest.sources {
        trees.is_narrowing_of(tree, ensemble.trees[index].source, features)
      }
    }
  }

  sources = ensemble.trees
  plan.layouts_at(ensemble, depth).map(layout => {
    Forest.of(
      layout,
      features.size,
      sources.size,
      index => timed_tree(sources[index], depth, features),
    )
  })
}

fn timed_tree(packed: PackedTree, depth: Size, features: [u32]) -> Tree {
  claim if packed.depth <= depth { trees.is_narrowing_of(result, packed.source, features) }

  packed.unpack().cut(depth).narrowed(features)
}

// The layouts to time with the trees cut at `depth`. One that's over the budget is never timed, so
// nothing that's said about the times can point to it.
pub fn Plan.layouts_at(self, ensemble: Ensemble, depth: Size) -> List<Layout> {
  claim every layout in result { sizes.is_within(ensemble, layout, @max_bytes) }
  claim if depth == ensemble.depth() {
    every layout: Layout { result.has(layout) == is_allowed(ensemble, layout, self) }
  }

  possible = forests.layouts_for(ensemble.depths().map(own => min(own, depth)), @max_slots)
  possible.filter(layout => sizes.fits(ensemble, layout, @max_bytes))
}

// The depths to cut the trees at, and last their own.
fn Plan.depths_for(self, full_depth: Size) -> List<Size> {
  claim result.has(full_depth)

  var depths = copy @depths
  if depths.is_empty() {
    depths = List.filled_by(full_depth.bit_width(), power => 2 << power)
  }

  depths.retain(depth => depth < full_depth)
  depths.push(full_depth)
  sorted_without_repeats(depths)
}

// Rows are never repeated to fill a batch, so a usual size is skipped if there are too few.
fn Plan.batch_sizes_for(self, row_count: Size) -> List<BatchSize> {
  if not @batch_sizes.is_empty() { return sorted_without_repeats(@batch_sizes) }
  usual_batch_sizes.filter(size => size <= row_count)
}

fn sorted_without_repeats<T: Ordered + Equal + Copy>(numbers: [T]) -> List<T> {
  var sorted = numbers.sorted()
  sorted.dedup()
  sorted
}

// The rows that don't fill a batch are left out from all over, and not from the end. The batches
// are shuffled, so that a layout that only gets through some of them still sees a fair spread.
fn whole_batches(rows: Batch, size: BatchSize, features: [u32]) -> List<Batch> {
  places = rows.sample(rows.row_count / size * size)
  var batches =
    parallel.filled_by(places.size / size, at => { rows.select(places.chunk(at, size), features) })

  var rng = random.new(0)
  rng.shuffle(edit batches)
  batches
}

// The layouts take turns within each round, so a busy moment on the machine slows them all.
fn time_forests(
  built: [Forest],
  batches: [Batch],
  time_per_case: Duration,
  score: fn(Forest, Batch) -> List<F32>,
) -> List<Timing> {
  claim result.map(timed => timed.layout) == built.map(forest => forest.layout)

  var runners = List.filled_by(built.size, index => Runner { forest: built[index], batches })
  report = timing.run(timing.Options { time_per_case, rounds }, (edit bench) => {
    for edit runner in runners {
      if not runner.has_dropped_out { runner.warm_up(time_per_case, score) }
      runner.take_turn(edit bench, score)
    }
  })

  built.map(forest => Timing {
    layout: forest.layout,
    case: report.get(forest.layout.name) else panic("every layout was timed"),
  })
}

// A forest that's being timed. `position` is the batch that it scored last. If it overruns its
// time, `timing` skips its remaining turns, which we only learn once the first has been skipped.
type Runner {
  forest: read Forest,
  batches: [Batch],
  position: Size = 0,
  has_dropped_out: Bool = false,
}

// Brings the trees back into the cache, which the other layouts have had since the last turn.
fn Runner.warm_up(edit self, time_limit: Duration, score: fn(Forest, Batch) -> List<F32>) {
  start = FineClock.nanos()
  batch_size = copy @batches[0].row_count
  row_count = (warm_up_batches * batch_size).clamp(min_warm_up_rows, max_warm_up_rows)
  for _ in 0..row_count / batch_size {
    _ = @score_next(score)
    if (FineClock.nanos() - start) / 1000 >= time_limit.micros() { return }
  }
}

fn Runner.take_turn(edit self, edit bench: timing.Bench, score: fn(Forest, Batch) -> List<F32>) {
  // A turn goes through all of its inputs. If those were the batches, timing would take several
  // times as long as was asked. So there's one, which is ignored, and each call scores one batch.
  placeholder = timing.inputs([0])
  var was_called = false
  bench.time(@forest.layout.name, placeholder, _ => {
    was_called = true
    @score_next(score)
  })

  @has_dropped_out = not was_called
}

// Goes on from where the last warm-up or turn left off, and starts again after the last batch.
inline fn Runner.score_next(edit self, score: fn(Forest, Batch) -> List<F32>) -> List<F32> {
  @position = if @position + 1 < @batches.size { @position + 1 } else { 0 }
  score(@forest, @batches[@position])
}
