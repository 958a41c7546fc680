// Chooses a layout from an ensemble's timings, and says how sure that choice is.
import extra/timing
import ./forests { Layout }
import ./measuring { BatchSize, Timing, Trial }

// A lead that's smaller than this can come from where the code and data happen to be in memory.
const clear_lead = 1.05

// `nanos_per_row` is the geometric mean over the batch sizes, so that each size counts the same.
pub data Standing { layout: Layout, nanos_per_row: F64 }

// `lead` is how many times as fast the best layout is, or none if that may be noise.
pub data Rival { standing: Standing, lead: F64? }

// A batch size at which another layout is clearly faster than the best one.
pub data Exception { batch_size: BatchSize, layout: Layout, lead: F64 }

pub data Advice { best: Standing, rivals: List<Rival>, exceptions: List<Exception> }

// The claims' own account of the timings. It shares no code with `recommend`, and finds a layout's
// time by its name. Only the uncut trees count, since they're the ones that will be served.
spec fn was_timed(trials: [Trial], full_depth: Int, layout: Layout) -> Bool {
  any trial in trials {
    trial.depth == full_depth and any timed in trial.timings { timed.layout == layout }
  }
}

// The geometric mean of a layout's times for a row.
spec fn overall(trials: [Trial], full_depth: Int, layout: Layout) -> F64 {
  count = trials.count(trial => trial.depth == full_depth)
  (log_sum(trials, full_depth, layout) / F64(count)).exp()
}

spec fn log_sum(trials: [Trial], full_depth: Int, layout: Layout) -> F64 {
  last = trials.last() else return 0.0
  earlier = log_sum(trials[..trials.size - 1], full_depth, layout)
  if last.depth != full_depth { return earlier }
  timed = last.timings.first_where(timed => timed.layout == layout) else return earlier
  earlier + (timed.case.median() / F64(last.batch_size)).ln()
}

pub fn recommend(all_trials: [Trial], full_depth: Size) -> Advice {
  // It recommends a layout that was timed, and no layout that was timed is faster overall.
  claim was_timed(all_trials, full_depth, result.best.layout)
  claim identical(result.best.nanos_per_row, overall(all_trials, full_depth, result.best.layout))
  claim every layout: Layout {
    if was_timed(all_trials, full_depth, layout) {
      not overall(all_trials, full_depth, layout) < result.best.nanos_per_row
    }
  }

  claim every rival in result.rivals {
    not rival.standing.nanos_per_row < result.best.nanos_per_row
  }

  claim every exception in result.exceptions { was_timed(all_trials, full_depth, exception.layout) }

  // A lead is the ratio of the two layouts' own overall times, and is over 5%.
  claim every rival in result.rivals {
    if rival.lead is some(lead) {
      lead > 1.05
        and identical(
          lead,
          overall(all_trials, full_depth, rival.standing.layout) / result.best.nanos_per_row,
        )
    }
  }

  standings = standings_of(all_trials, full_depth)
  trials = all_trials.filter(trial => trial.depth == full_depth)
  best = find_least(standings.map(standing => standing.nanos_per_row))

  best_rounds = overall_rounds(trials, standings[best].layout)
  var rivals = List<Rival>()
  for index, standing in standings {
    if index == best { continue }
    ratio = standing.nanos_per_row / standings[best].nanos_per_row
    has_won = best_rounds.compare(overall_rounds(trials, standing.layout)) is :faster(_)
    rivals.push(Rival { standing, lead: if has_won and ratio > clear_lead { ratio } else { none } })
  }

  Advice {
    best: standings[best],
    rivals,
    exceptions: trials.filter_map(
      trial => exception_to(timing_in(trial, standings[best].layout), trial)
    ),
  }
}

// The layout that was fastest in one trial, and any that weren't clearly slower.
pub fn front_runners(trial: Trial) -> List<Layout> {
  first = trial.timings[find_fastest(trial)]
  trial.timings.filter(other => not is_clearly_faster(first, other)).map(timed => timed.layout)
}

// A standing for each layout that was timed on the uncut trees, in the layouts' order.
fn standings_of(trials: [Trial], full_depth: Size) -> List<Standing> {
  claim every standing in result {
    was_timed(trials, full_depth, standing.layout)
      and identical(standing.nanos_per_row, overall(trials, full_depth, standing.layout))
  }

  claim every layout: Layout {
    if was_timed(trials, full_depth, layout) {
      any standing in result { standing.layout == layout }
    }
  }

  Layout.all.filter_map(layout => standing_of(trials, full_depth, layout))
}

fn standing_of(trials: [Trial], full_depth: Size, layout: Layout) -> Standing? {
  claim (result is not none) == was_timed(trials, full_depth, layout)
  claim if result is some(standing) {
    standing.layout == layout
      and identical(standing.nanos_per_row, overall(trials, full_depth, layout))
  }

  if not trials.any(trial => trial.depth == full_depth and trial.timing_of(layout) is not none) {
    return none
  }

  var logs = 0.0, count = 0
  for at, trial in trials {
    invariant identical(logs, log_sum(trials[..at], full_depth, layout))
    invariant count == trials[..at].count(done => done.depth == full_depth)

    if trial.depth != full_depth { continue }
    logs += trial.nanos_per_row(timing_in(trial, layout)).ln()
    count += 1
  }

  Standing { layout, nanos_per_row: (logs / F64(count)).exp() }
}

// A layout's time in each round, as a geometric mean over the batch sizes. Timing that's too slow
// is cut short, so this only has the rounds that every size reached.
fn overall_rounds(trials: [Trial], layout: Layout) -> timing.Case {
  cases = trials.map(trial => copy timing_in(trial, layout).case)
  round_count = cases.map(case => case.samples_ns.size).min() else panic("the layout was timed")
  timing.Case {
    name: layout.name,
    samples_ns: List.filled_by(
      round_count,
      round => geometric_mean(cases.map(case => case.samples_ns[round])),
    ),
    overhead_ns: geometric_mean(cases.map(case => case.overhead_ns)),
  }
}

fn geometric_mean(times: [F64]) -> F64 { (times.sum(time => time.ln()) / F64(times.size)).exp() }

fn timing_in(trial: Trial, layout: Layout) -> read Timing {
  trial.timing_of(layout) else panic("trials at one depth all have the same layouts")
}

fn exception_to(best: Timing, trial: Trial) -> Exception? {
  first = trial.timings[find_fastest(trial)]
  if not is_clearly_faster(first, best) { return none }
  lead = best.case.median() / first.case.median()
  Exception { batch_size: trial.batch_size, layout: first.layout, lead }
}

// The rounds have to agree with each other, and with the medians that the user sees.
fn is_clearly_faster(timed: Timing, other: Timing) -> Bool {
  timed.case.compare(other.case) is :faster(_)
    and other.case.median() > clear_lead * timed.case.median()
}

fn find_fastest(trial: Trial) -> Size {
  find_least(trial.timings.map(timed => timed.case.median()))
}

// A tie goes to the first.
fn find_least(times: [F64]) -> Size {
  require times.size >= 1
  claim result < times.size
  claim every time in times { not time < times[result] }

  var least = 0
  for index, time in times {
    if time < times[least] { least = index }
  }

  least
}
