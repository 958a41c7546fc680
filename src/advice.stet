// Chooses a layout from an ensemble's timings, and says how sure that choice is.
import ./forests { Layout }
import ./measuring { BatchSize, Timing, Trial }

// A lead that's smaller than this can come from where the code and data happen to be in memory.
const clear_lead = 1.05

// `nanos_per_row` is the geometric mean over the batch sizes, so that each size counts the same.
pub data Standing { layout: Layout, nanos_per_row: F64 }

// `lead` is how many times as fast the best layout is, or none if that may be noise.
pub data Rival { standing: Standing, lead: F64? }

// A batch size at which another layout is clearly faster than the best one.
pub data Exception { batch_size: BatchSize, layout: Layout, lead: F64 }

pub data Advice { best: Standing, rivals: List<Rival>, exceptions: List<Exception> }

pub fn recommend(all_trials: [Trial], full_depth: Size) -> Advice {
  // It recommends a layout that was timed, and no layout that was timed is faster overall.
  spec timed = standings_of(uncut(all_trials, full_depth))
  claim any standing in timed { identical(standing, result.best) }
  claim every standing in timed { not standing.nanos_per_row < result.best.nanos_per_row }
  claim every rival in result.rivals {
    not rival.standing.nanos_per_row < result.best.nanos_per_row
  }

  trials = uncut(all_trials, full_depth)
  standings = standings_of(trials)
  best = find_least(standings.map(standing => standing.nanos_per_row))

  var rivals = List<Rival>()
  for index, standing in standings {
    if index == best { continue }
    ratio = standing.nanos_per_row / standings[best].nanos_per_row
    has_won = trials.any(trial => is_clearly_faster(trial.timings[best], trial.timings[index]))
    rivals.push(Rival { standing, lead: if has_won and ratio > clear_lead { ratio } else { none } })
  }

  Advice {
    best: standings[best],
    rivals,
    exceptions: trials.filter_map(trial => exception_to(trial.timings[best], trial)),
  }
}

// The layout that was fastest in one trial, and any that weren't clearly slower.
pub fn front_runners(trial: Trial) -> List<Layout> {
  first = trial.timings[find_fastest(trial)]
  trial.timings.filter(other => not is_clearly_faster(first, other)).map(timed => timed.layout)
}

// Only the uncut trees count, since they're the ones that will be served.
fn uncut(trials: [Trial], full_depth: Size) -> List<Trial> {
  trials.filter(trial => trial.depth == full_depth)
}

// Trials at one depth all have the same layouts, in the same order.
fn standings_of(trials: [Trial]) -> List<Standing> {
  List.filled_by(trials[0].timings.size, index => standing_of(trials, index))
}

fn standing_of(trials: [Trial], index: Size) -> Standing {
  var logs = 0.0
  for trial in trials { logs += trial.nanos_per_row(trial.timings[index]).ln() }
  Standing {
    layout: trials[0].timings[index].layout,
    nanos_per_row: (logs / F64(trials.size)).exp(),
  }
}

fn exception_to(best: Timing, trial: Trial) -> Exception? {
  first = trial.timings[find_fastest(trial)]
  if not is_clearly_faster(first, best) { return none }
  lead = best.case.median() / first.case.median()
  Exception { batch_size: trial.batch_size, layout: first.layout, lead }
}

// The rounds have to agree with each other, and with the medians that the user sees.
fn is_clearly_faster(timed: Timing, other: Timing) -> Bool {
  timed.case.compare(other.case) is :faster(_)
    and other.case.median() > clear_lead * timed.case.median()
}

fn find_fastest(trial: Trial) -> Size {
  find_least(trial.timings.map(timed => timed.case.median()))
}

// A tie goes to the first.
fn find_least(times: [F64]) -> Size {
  require times.size >= 1
  claim result < times.size
  claim every time in times { not time < times[result] }

  var least = 0
  for index, time in times {
    if time < times[least] { least = index }
  }

  least
}
