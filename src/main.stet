// The command line: reads a model and its rows, and prints what the other modules work out.
import cli
import io
import system
import ./agreement
import ./batches { Batch }
import ./forests { Forest }
import ./models { Ensemble, Model }

// Scores rows with decision trees in three memory layouts.
data Options {
  max_slots: Size = 1 << 27,  // the most 8-byte slots that an ensemble's complete trees may take
  command: Command,
}

type Command =
  // print each row's scores, checked in every layout
  | score(model: cli.File, rows: cli.FileOrDash)

Options is cli.Cli { max_slots as "--max-slots N", command as "COMMAND" }

table Fault     | exit_code: u8 {
  invalid_input | 1
  unreadable    | 2
  lost_output   | 3
  disagreement  | 4
}

data Failure { fault: Fault, message: Text }

fn main() -> u8 {
  options = cli.read<Options>("treebench") catch e { return cli.report(e) }
  run(options) catch failure {
    return io.report(failure.fault.exit_code, "treebench: {system.unquoted_line(failure.message)}")
  }

  0
}

fn run(options: Options) fails Failure {
  match options.command {
    :score(model_file, rows_file) => {
      model = read_model(model_file)
      score(model, read_rows(rows_file, model), options.max_slots)
    }
  }
}

fn read_model(file: cli.File) -> Model {
  contents = io.read(file.path()) catch e { fail unreadable(e) }

  // Only a comment can have bytes that aren't ASCII, so any others are rejected with their line.
  models.parse(contents.utf8_lossy()) catch bad {
    fail Failure { fault: :invalid_input, message: "{file}: line {bad.line}: {bad.message}" }
  }
}

fn read_rows(file: cli.FileOrDash, model: Model) -> Batch {
  var rows = Batch(model.feature_count)
  io.reader_or_stdin(file.path()).each_line(line => rows.push_line(line)) catch e {
    fail match e {
      io.Error(error) => unreadable(error)
      batches.BadRow(bad) => Failure {
        fault: :invalid_input,
        message: "{file}: line {rows.row_count + 1}: {bad}",
      }
    }
  }

  rows
}

fn unreadable(error: io.Error) -> Failure {
  Failure { fault: :unreadable, message: error.unquoted() }
}

// Prints CSV, with a column for each ensemble.
fn score(model: Model, rows: Batch, max_slots: Size) {
  columns = model.ensembles.map(ensemble => check(ensemble, build(ensemble, max_slots), rows))

  var output = model.ensembles.map(ensemble => ensemble.name).join(",") + "\n"
  for row in 0..rows.row_count {
    output.add(columns.map(column => "{column[row]}").join(","))
    output.push('\n')
  }

  print(output)
}

// Builds the ensemble in every layout that it can take, and warns if one is left out.
fn build(ensemble: Ensemble, max_slots: Size) -> List<Forest> {
  layouts = forests.layouts_for(ensemble.trees, max_slots)
  if not layouts.has(:complete) {
    reason = match forests.total_slots(ensemble.trees) {
      some(total) => "it needs {total} slots, and --max-slots is {max_slots}"
      none => "a tree of depth {ensemble.depth()} is too deep to pad"
    }

    io.print_error("treebench: {ensemble.name}: the complete layout is left out, since {reason}")
  }

  layouts.map(layout => Forest(layout, ensemble.trees))
}

fn check(ensemble: Ensemble, built: [Forest], rows: Batch) -> List<F32> {
  agreement.checked_scores(ensemble.trees, built, rows) catch disagreement {
    fail Failure { fault: :disagreement, message: "{ensemble.name}: {disagreement}" }
  }
}

fn print(text: Str) {
  io.with_stdout(add => add(text)) catch e {
    fail Failure { fault: :lost_output, message: "the output is incomplete: {e.unquoted()}" }
  }
}
