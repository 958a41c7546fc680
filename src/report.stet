// Puts the scores, the sizes and the bench command's findings, into words.
import parallel
import unicode
import ./advice { Advice, Rival }
import ./forests { Layout }
import ./measuring { Trial }
import ./models { Ensemble }
import ./sizes { Budget }

// A line of CSV for each row from `first` up to `end`. They're formatted on all cores.
pub fn score_lines(columns: [List<F32>], first: Size, end: Size) -> Text {
  part_size = 512
  parts = parallel.filled_by((end - first).ceil_div(part_size), part => {
    start = first + part * part_size
    var lines = ""
    for row in start..min(start + part_size, end) {
      for index, column in columns {
        add_score(edit lines, column[row])
        lines.push(if index + 1 < columns.size { ',' } else { '\n' })
      }
    }

    lines
  })

  parts.join("")
}

inline fn add_score(edit text: Text, score: F32) {
  if score.abs() == F32.infinity() {
    text.add(if score > 0.0 { "inf" } else { "-inf" })
  } else {
    text.add("{score}")
  }
}

// CSV, with a line for each ensemble and a column for each layout.
pub fn size_lines(ensembles: [Ensemble]) -> Text {
  var lines = "ensemble,{Layout.all.map(layout => layout.title).join(",")}\n"
  for ensemble in ensembles {
    bytes = Layout.all.map(layout => size_text(ensemble, layout))
    lines.add("{ensemble.name},{bytes.join(",")}\n")
  }

  lines
}

pub fn memory(ensemble: Ensemble) -> Text {
  bytes = Layout.all.map(layout => "{layout.title} {size_text(ensemble, layout)}")
  "Bytes: {bytes.join(", ")}"
}

// A line that names the layouts that are over the budget, or nothing if none is.
pub fn too_large(ensemble: Ensemble, max_bytes: Budget?) -> Text {
  most = max_bytes else return ""
  over = Layout.all.filter(layout => not sizes.fits(ensemble, layout, most))
  if over.is_empty() { return "" }
  titles = over.map(layout => layout.title).join(", ")
  "Too large for --max-bytes {most}, and not timed: {titles}\n"
}

fn size_text(ensemble: Ensemble, layout: Layout) -> Text {
  if sizes.bytes_of(ensemble, layout) is some(bytes) { "{bytes}" } else { "-" }
}

pub fn introduction(ensemble: Ensemble, layout_count: Size, row_count: Size) -> Text {
  tree_count = ensemble.trees.size.with_noun("tree", "trees")
  node_count = ensemble.trees.sum(tree => tree.node_count).with_noun("node", "nodes")
  rows = row_count.with_noun("row", "rows")

  var text = "{ensemble.name}: {tree_count}, {node_count}, depth {ensemble.depth()}\n"
  text.add("The {layout_count} layouts reach the same leaves for {rows}.\n")
  if row_count < measuring.sample_rows {
    text.add("With so few rows, the processor may learn their branches. ")
    text.add("Give it {measuring.sample_rows.with_commas()} or more.\n")
  }

  text
}

pub fn findings(ensemble_name: Str, full_depth: Size, trials: [Trial]) -> Text {
  recommendation = verdict(ensemble_name, advice.recommend(trials, full_depth))
  "\nNanoseconds per row:\n{trial_table(trials, full_depth)}\n{recommendation}"
}

fn trial_table(trials: [Trial], full_depth: Size) -> Text {
  var header: List<Text> = ["depth", "batch"]
  for layout in Layout.all { header.push(layout.title) }
  alignments = List.filled(header.size, unicode.Align.right)
  header.push("fastest")

  unicode.format_table([header] + trials.map(trial => cells(trial, full_depth)), alignments)
}

fn cells(trial: Trial, full_depth: Size) -> List<Text> {
  depth = if trial.depth < full_depth { "cut to {trial.depth}" } else { "{trial.depth}" }
  var row: List<Text> = [depth, "{trial.batch_size}"]
  for layout in Layout.all {
    timed = trial.timing_of(layout)
    row.push(if timed is some(found) { trial.nanos_per_row(found).to_fixed(1) } else { "-" })
  }

  row.push(advice.front_runners(trial).map(layout => layout.title).join(" or "))
  row
}

fn verdict(ensemble_name: Str, chosen: Advice) -> Text {
  var text = "Recommended for {ensemble_name}: {chosen.best.layout.title}\n"
  for rival in chosen.rivals { text.add("  {comparison(rival)}\n") }
  for exception in chosen.exceptions {
    text.add("  but in batches of {exception.batch_size}, ")
    text.add("{exception.layout.title} is {exception.lead.to_fixed(2)}x as fast\n")
  }

  text
}

fn comparison(rival: Rival) -> Text {
  title = rival.standing.layout.title
  lead = rival.lead else return "too close to call against {title}"
  "{lead.to_fixed(2)}x as fast as {title}"
}
