// The command line: reads a model and its rows, and prints what the other modules work out.
import cli
import io
import system
import ./advice
import ./agreement
import ./batches { Batch }
import ./forests
import ./formats
import ./inputs { BadLine }
import ./loading
import ./measuring { BatchSize, Plan, Sample }
import ./models { Ensemble, Model }
import ./report
import ./sizes { Budget }

// Scores rows with decision trees in three memory layouts, and finds the fastest.
data Options {
  max_slots: Size = 1 << 27,  // the most 8-byte slots that an ensemble's complete trees may take
  header: Bool,               // the first line of ROWS names its columns
  command: Command,
}

type Command =
  | score(model: cli.File, rows: cli.FileOrDash)  // print each row's scores
  | size(model: cli.File)                         // print each layout's bytes
  // time the layouts, and recommend one
  | bench(model: cli.File, rows: cli.FileOrDash, BenchOptions)

data BenchOptions {
  batch_sizes: List<BatchSize>,  // a batch size to time, in place of 1, 16, 256 and 4096
  depths: List<Size>,  // a depth to cut the trees at, in place of 2, 4, 8 and so on
  time: Duration = 200ms,  // how long to time each layout at each depth and batch size
  max_bytes: Budget?,  // the most memory that the layout recommended for an ensemble may take
} where time > 0s, "--time has to be more than 0"

Options is cli.Cli { max_slots as "--max-slots N", command as "COMMAND" }

BenchOptions is cli.Cli {
  batch_sizes as "--batch N", depths as "--depth N", max_bytes as "--max-bytes N"
}

table Fault     | exit_code: u8 {
  invalid_input | 1
  unreadable    | 2
  lost_output   | 3
  disagreement  | 4
}

// Enough to keep every core busy, without holding all of the output.
const lines_per_print = 16_384

data Failure { fault: Fault, message: Text }

fn main() -> u8 {
  options = cli.read<Options>("treebench") catch e { return cli.report(e) }
  run(options) catch failure {
    return io.report(failure.fault.exit_code, "treebench: {system.unquoted_line(failure.message)}")
  }

  0
}

fn run(options: Options) fails Failure {
  match options.command {
    :score(model_file, rows_file) => {
      model = read_model(model_file)
      score(model, read_rows(rows_file, model, options.header), options.max_slots)
    }
    :size(model_file) => print(report.size_lines(read_model(model_file).ensembles))
    :bench(model_file, rows_file, chosen) => {
      model = read_model(model_file)
      plan = Plan {
        depths: chosen.depths,
        batch_sizes: chosen.batch_sizes,
        time_per_case: chosen.time,
        max_slots: options.max_slots,
        max_bytes: chosen.max_bytes,
      }

      bench(model, read_rows(rows_file, model, options.header), plan)
    }
  }
}

fn read_model(file: cli.File) -> Model {
  contents = io.read(file.path()) catch e { fail unreadable(e) }

  formats.parse(contents) catch bad { fail invalid("{file}", bad) }
}

fn read_rows(file: cli.FileOrDash, model: Model, has_header: Bool) -> Batch {
  loading.read_rows(
    io.reader_or_stdin(file.path()),
    model.feature_count,
    has_header,
    model.feature_names,
  ) catch e {
    fail match e {
      io.Error(error) => unreadable(error)
      BadLine(bad) => invalid("{file}", bad)
    }
  }
}

fn invalid(file_name: Str, bad: BadLine) -> Failure {
  Failure { fault: :invalid_input, message: "{file_name}: line {bad.line}: {bad.message}" }
}

fn unreadable(error: io.Error) -> Failure {
  Failure { fault: :unreadable, message: error.unquoted() }
}

// Prints CSV, with a column for each ensemble.
fn score(model: Model, rows: Batch, max_slots: Size) {
  for ensemble in model.ensembles { warn_if_unpadded(ensemble, max_slots) }
  columns = model.ensembles.map(ensemble => check(ensemble, rows, [], max_slots))

  print(model.ensembles.map(ensemble => ensemble.name).join(",") + "\n")
  for first in 0..rows.row_count by lines_per_print {
    print(report.score_lines(columns, first, min(first + lines_per_print, rows.row_count)))
  }
}

// Prints each ensemble's results as soon as they're known, since timing takes a while.
fn bench(model: Model, take rows: Batch, plan: Plan) {
  // The code that's timed is always among what's checked.
  claim before agreement.checked_scores(_, _, _, probes) { probes.size >= 1 }

  // Nothing is printed unless every ensemble has a layout.
  claim before print(_) {
    every ensemble in model.ensembles {
      any layout: forests.Layout { measuring.is_allowed(ensemble, layout, plan) }
    }
  }

  // It never says that an ensemble's layouts agree without having compared them.
  claim before report.introduction(introduced, _, _) {
    any check(checked, _, _, _) returned _ { identical(checked, introduced) }
  }

  for ensemble in model.ensembles { check_budget(ensemble, plan) }

  needed = plan.batch_sizes.max() else 1
  if rows.row_count < needed {
    found = rows.row_count.with_noun("row", "rows")
    fail Failure { fault: :invalid_input, message: "can't fill a batch of {needed} from {found}" }
  }

  // Timing needs the most memory, so the rows are all checked first, and only a sample is kept.
  probes = agreement.probes_of(rows)
  for index, ensemble in model.ensembles {
    invariant every done in 0..index {
      any check(checked, _, _, _) returned _ { identical(checked, model.ensembles[done]) }
    }

    _ = check(ensemble, rows, probes, plan.max_slots)
  }

  row_count = copy rows.row_count
  sample = Sample(rows, plan)

  for index, ensemble in model.ensembles {
    warn_if_unpadded(ensemble, plan.max_slots)
    if index > 0 { print("\n") }
    layout_count = ensemble.layouts(plan.max_slots).size
    print(report.introduction(ensemble, layout_count, row_count))
    print("{report.memory(ensemble)}\n{report.too_large(ensemble, plan.max_bytes)}")

    print(findings(ensemble, sample, plan))
  }
}

fn findings(ensemble: Ensemble, sample: Sample, plan: Plan) -> Text {
  // No layout that's over the budget is recommended, even for one batch size.
  claim every advice.recommend(_, _) returned chosen {
    sizes.is_within(ensemble, chosen.best.layout, plan.max_bytes)
      and every exception in chosen.exceptions {
        sizes.is_within(ensemble, exception.layout, plan.max_bytes)
      }
  }

  // The choice is made on the uncut trees, among all of the layouts that are allowed.
  claim before advice.recommend(trials, depth) {
    depth == ensemble.depth()
      and any trial in trials { measuring.has_all_allowed(trial, ensemble, plan) }
  }

  report.findings(ensemble.name, ensemble.depth(), measuring.measure(ensemble, sample, plan))
}

fn check_budget(ensemble: Ensemble, plan: Plan) {
  claim succeeds == any layout: forests.Layout { measuring.is_allowed(ensemble, layout, plan) }

  if not plan.layouts_at(ensemble, ensemble.depth()).is_empty() { return }

  // The complete layout may be the smallest, so this explains why it wasn't an answer.
  warn_if_unpadded(ensemble, plan.max_slots)
  fail Failure {
    fault: :invalid_input,
    message: "{ensemble.name}: --max-bytes leaves it no layout. {report.memory(ensemble)}",
  }
}

// Returns the rows' scores, if every layout that the ensemble can take agrees on them.
fn check(ensemble: Ensemble, rows: Batch, probes: [Batch], max_slots: Size) -> List<F32> {
  claim if succeeds {
    any agreement.checked_scores(packed, _, _, _) returned _ { identical(packed, ensemble.trees) }
  }

  layouts = ensemble.layouts(max_slots)
  agreement.checked_scores(ensemble.trees, layouts, rows, probes) catch disagreement {
    fail Failure { fault: :disagreement, message: "{ensemble.name}: {disagreement}" }
  }
}

fn warn_if_unpadded(ensemble: Ensemble, max_slots: Size) {
  if ensemble.layouts(max_slots).has(:complete) { return }

  reason = match forests.total_slots(ensemble.depths()) {
    some(total) => "it needs {total} slots, and --max-slots is {max_slots}"
    none => "a tree of depth {ensemble.depth()} is too deep to pad"
  }

  io.print_error("treebench: {ensemble.name}: the complete layout is left out, since {reason}")
}

fn print(text: Str) {
  io.with_stdout(add => add(text)) catch e {
    fail Failure { fault: :lost_output, message: "the output is incomplete: {e.unquoted()}" }
  }
}
