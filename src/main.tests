// These tests run the real main on a simulated machine.
import server/scenarios { CommandResult, run_command, start_command, write_file }

const sample_model: [u8] = embed "../sample/model.txt"
const sample_rows: [u8] = embed "../sample/rows.csv"
const lightgbm_model: [u8] = embed "../test/cases/lightgbm.txt"
const lightgbm_classes: [u8] = embed "../test/cases/lightgbm_classes.txt"
const lightgbm_outside: [u8] = embed "../test/cases/lightgbm_outside.txt"
const lightgbm_categorical: [u8] = embed "../test/cases/lightgbm_categorical.txt"
const xgboost_model: [u8] = embed "../test/cases/xgboost.json"
const xgboost_classes: [u8] = embed "../test/cases/xgboost_classes.json"
const xgboost_outside: [u8] = embed "../test/cases/xgboost_outside.json"
const xgboost_bare_words: [u8] = embed "../test/cases/xgboost_bare_words.json"
const xgboost_lost_tree: [u8] = embed "../test/cases/xgboost_lost_tree.json"
const sample_scores = "churn,upsell\n1.5,0.125\n-0.625,0.75\n0,0.125\n0.75,0.75\n"

// Runs a test's commands on a machine that has the sample in the files `model` and `rows`.
fn with_sample(scene: fn()) {
  scenarios.run(main, autostart: false, () => {
    write_file("model", sample_model)
    write_file("rows", sample_rows)
    scene()
  })
}

// Runs a command with these in place of the sample. If it names `-`, the rows are its input.
fn run_on(command: Str, model: [u8], rows: Str = "") -> CommandResult {
  write_file("model", model)
  if command.words().has("-") { return run_command(command, input: rows) }

  write_file("rows", rows)
  run_command(command)
}

fn refusal(exit_code: u8, message: Str) -> CommandResult {
  CommandResult { exit_code, stderr: "treebench: {message}\n" }
}

// One ensemble with one tree, in which a missing feature goes all the way down to a score of 1.
fn chain_model(depth: Size) -> Text { "features 1\nensemble deep\n{chain_tree(depth)}" }

fn chain_tree(depth: Size) -> Text {
  var text = "tree\n"
  for k in 0..depth {
    text.add("{2 * k} split 0 {k} {2 * k + 1} {2 * k + 2} right\n{2 * k + 1} leaf 0\n")
  }

  text + "{2 * depth} leaf 1\n"
}

test "score prints a column for each ensemble" with scenarios {
  with_sample(() => {
    expect run_command("score model rows") == CommandResult { stdout: sample_scores }
    expect run_command("score model -", input: "3,5,99.9\r\n")
      == CommandResult { stdout: "churn,upsell\n1.5,0.125\n" }
    expect run_command("score model -") == CommandResult { stdout: "churn,upsell\n" }
  })
}

test "a child outside its tree is rejected with the node's line" with scenarios {
  with_sample(() => {
    write_file("bad", sample_model.utf8_lossy().replace("3 3 4 left", "3 3 5 left"))
    expect run_command("score bad rows")
      == refusal(1, "bad: line 7: child 5 is outside the tree, whose nodes are 0 to 4")
  })
}

test "a bad row is rejected with its line, and no score is printed" with scenarios {
  with_sample(() => {
    write_file("short", "1,2,3\n1,2\n")
    expect run_command("score model short")
      == refusal(1, "short: line 2: the row has 2 fields, but the model needs 3")
    expect run_command("score model -", input: "1,x,3\n")
      == refusal(1, "-: line 1: field 2 isn't a 32-bit float")
  })
}

test "rows are read across blocks, after a byte-order mark, and with no last line feed"
    with scenarios {
  with_sample(() => {
    rows = "\u{feff}" + "3,5,99.9\n".repeat(4096)
    expect run_command("score model -", input: rows + "24,0,35").stdout
      == "churn,upsell\n" + "1.5,0.125\n".repeat(4096) + "-0.625,0.75\n"
    expect run_command("score model -", input: rows + "1,2,3\n\n1,x,3\n")
      == refusal(1, "-: line 4098: the row has 1 field, but the model needs 3")
  })
}

test "an empty file has no rows, even with a byte-order mark" with scenarios {
  with_sample(() => {
    expect run_on("score model -", chain_model(1), "\u{feff}") == CommandResult { stdout: "deep\n" }
    expect run_on("score model -", sample_model, "\u{feff}")
      == CommandResult { stdout: "churn,upsell\n" }
  })
}

test "a file that can't be read exits with 2" with scenarios {
  with_sample(() => {
    expect run_command("score x rows") == refusal(2, "x: no such file or folder")
    expect run_command("score model x") == refusal(2, "x: no such file or folder")
  })
}

test "an ensemble that's too large to pad is still scored, with a warning" with scenarios {
  with_sample(() => {
    expect run_command("--max-slots 9 score model rows") == CommandResult {
      stdout: sample_scores,
      stderr: "treebench: churn: the complete layout is left out, since it needs 10 slots, and "
        + "--max-slots is 9\n",
    }

    expect run_on("score model -", chain_model(70), "nan\n5\n") == CommandResult {
      stdout: "deep\n1\n0\n",
      stderr: "treebench: deep: the complete layout is left out, since a tree of depth 70 is too "
        + "deep to pad\n",
    }
  })
}

// The simulated clock doesn't move, so every time is 0.
test "bench checks, times and recommends for each ensemble" with scenarios {
  with_sample(() => {
    run = run_command("bench model rows --batch 4 --batch 2 --depth 1")
    expect run.exit_code == 0 and run.stderr == ""
    expect run.stdout.lines().filter(line => not line.starts_with("With so few rows")) == [
      "churn: 2 trees, 8 nodes, depth 2",
      "The 3 layouts reach the same leaves for 4 rows.",
      "Bytes: linked 192, breadth-first 64, complete 80",
      "",
      "Nanoseconds per row:",
      "   depth  batch  linked  breadth-first  complete  fastest",
      "cut to 1      2     0.0            0.0       0.0  linked or breadth-first or complete",
      "cut to 1      4     0.0            0.0       0.0  linked or breadth-first or complete",
      "       2      2     0.0            0.0       0.0  linked or breadth-first or complete",
      "       2      4     0.0            0.0       0.0  linked or breadth-first or complete",
      "",
      "Recommended for churn: linked",
      "  too close to call against breadth-first",
      "  too close to call against complete",
      "",
      "upsell: 1 tree, 3 nodes, depth 1",
      "The 3 layouts reach the same leaves for 4 rows.",
      "Bytes: linked 72, breadth-first 24, complete 24",
      "",
      "Nanoseconds per row:",
      "depth  batch  linked  breadth-first  complete  fastest",
      "    1      2     0.0            0.0       0.0  linked or breadth-first or complete",
      "    1      4     0.0            0.0       0.0  linked or breadth-first or complete",
      "",
      "Recommended for upsell: linked",
      "  too close to call against breadth-first",
      "  too close to call against complete",
    ]
  })
}

test "bench refuses a batch that the rows can't fill, and options out of range" with scenarios {
  with_sample(() => {
    expect run_command("bench model -") == refusal(1, "can't fill a batch of 1 from 0 rows")
    expect run_command("bench model rows --batch 5")
      == refusal(1, "can't fill a batch of 5 from 4 rows")
    for option in [
      "--batch 0", "--depth -1", "--time 0s", "--max-slots -1", "--max-bytes -1", "--max-bytes 1.5",
    ] {
      expect run_command("bench model rows {option}").exit_code == 2
    }
  })
}

test "a reader that goes away ends the tool with 141" with scenarios {
  with_sample(() => {
    process = start_command("score model rows")
    process.close_output()
    expect process.wait_for_exit(1m) == 141
  })
}

test "a LightGBM model is scored as it was saved" with scenarios {
  with_sample(() => {
    rows = "0.1,2.5,7\n0.15,2.5,inf\n0,2.5000002,-inf\n,,\n0.14999999,-1,0\n"
    expect run_on("score model rows", lightgbm_model, rows)
      == CommandResult { stdout: "model\n131.5\n132.5\n123.5\n223.5\n111.5\n" }
    expect run_on("score model rows", lightgbm_classes, "1.5,3.4028235e38\n-3,inf\n,\n4,1\n")
      == CommandResult {
        stdout: "class0,class1,class2\n1.25,220,-1.5\n1.5,120,-1.5\n1.25,210,-1.25\n2.25,210,-1.25\n",
      }
  })
}

test "a LightGBM model with a child outside its tree, or a categorical split, is refused"
    with scenarios {
  with_sample(() => {
    expect run_on("score model rows", lightgbm_outside, "1,2,3\n")
      == refusal(1, "model: line 39: tree 1, node 1: child -4 is outside the tree")
    expect run_on("score model rows", lightgbm_categorical, "1,2,3\n")
      == refusal(1, "model: line 37: tree 1, node 0: the layouts can't hold a categorical split")
  })
}

test "an XGBoost model is scored as it was saved" with scenarios {
  with_sample(() => {
    expect run_on(
      "score model rows",
      xgboost_model,
      "3,5,99.9\n12,0,79.5\n11.5,2,0.1\n0,3,0.09\n,,\n",
    ) == CommandResult { stdout: "model\n9\n7.5\n4.25\n3\n9\n" }
    expect run_on("score model rows", xgboost_classes, "12,3,49.5\n11,2,50\n,,\n")
      == CommandResult { stdout: "class0,class1\n2.25,120\n1.5,110\n1.5,120\n" }
  })
}

test "an XGBoost model may have a bare NaN or infinity" with scenarios {
  with_sample(() => {
    rows = "bill,NaN,calls\n99.9,3.4028235e38,-inf\n0.1,inf,0\n0.09,,\n"
    expect run_on("score model rows --header", xgboost_bare_words, rows)
      == CommandResult { stdout: "model\n9\n3.5\n3\n" }
  })
}

test "an XGBoost model with a child outside its tree is refused" with scenarios {
  with_sample(() => {
    expect run_on("score model rows", xgboost_outside, "1,2,3\n")
      == refusal(1, "model: line 1: tree 1, node 2: child 5 is outside the tree")
  })
}

test "with --header, features are taken from their columns by name" with scenarios {
  with_sample(() => {
    rows = "id,bill,label,calls,months\nu-17,49.5,yes,3,12\nu-18,50,no,2,11\nu-19,,n/a,,\n"
    for input in [copy rows, "\u{feff}" + rows.replace("\n", "\r\n").trim_end()] {
      expect run_on("score model - --header", xgboost_classes, input)
        == CommandResult { stdout: "class0,class1\n2.25,120\n1.5,110\n1.5,120\n" }
    }

    timed = run_on("bench model - --header", xgboost_classes, rows)
    expect timed.exit_code == 0 and timed.stdout.contains("same leaves for 3 rows")
    expect timed.stdout.contains("Recommended for class1")

    expect run_on(
      "score model rows --header",
      lightgbm_model,
      "\u{feff}bill,rate,calls\r\n7,0.1,2.5\r\n",
    ) == CommandResult { stdout: "model\n131.5\n" }
    expect run_on("score model rows --header", lightgbm_model, "bill,rate,calls")
      == CommandResult { stdout: "model\n" }
  })
}

test "the header is just skipped if the model has no names" with scenarios {
  with_sample(() => {
    expect run_on(
      "score model rows --header",
      lightgbm_classes,
      "width,height\n1.5,3.4028235e38\n-3,inf\n,\n4,1\n",
    )
      == CommandResult {
        stdout: "class0,class1,class2\n1.25,220,-1.5\n1.5,120,-1.5\n1.25,210,-1.25\n2.25,210,-1.25\n",
      }

    expect run_on("score model rows --header", sample_model, "anything\n{sample_rows.utf8_lossy()}")
      == CommandResult { stdout: sample_scores }
    expect run_on("score model rows --header", sample_model, "")
      == CommandResult { stdout: "churn,upsell\n" }
    expect run_on("score model rows --header", sample_model, "a,b\n1,2\n")
      == refusal(1, "rows: line 2: the row has 2 fields, but the model needs 3")
  })
}

test "a needed name that's absent or repeated is refused" with scenarios {
  with_sample(() => {
    expect run_on("score model rows --header", xgboost_model, "months,Calls,bill\n3,5,99.9\n")
      == refusal(1, "rows: line 1: the model needs a column named `calls`, but there's none")
    expect run_on("score model rows --header", xgboost_model, "")
      == refusal(1, "rows: line 1: the model needs a column named `months`, but there's none")
    expect run_on("score model rows --header", xgboost_model, "bill,months,calls,bill\n")
      == refusal(1, "rows: line 1: more than one column is named `bill`")
  })
}

test "a bad row's line counts the header, and its field counts the other columns" with scenarios {
  with_sample(() => {
    header = "id,bill,calls,months\n"
    expect run_on("score model rows --header", xgboost_model, header + "1,2,3\n")
      == refusal(1, "rows: line 2: the row has 3 fields, but the header has 4")
    expect run_on("score model rows --header", xgboost_model, header + "x,1,2,3\nx,1,2,3,\n")
      == refusal(1, "rows: line 3: the row has 5 fields, but the header has 4")
    expect run_on(
      "score model rows --header",
      xgboost_model,
      header + "x,1,2,3\n".repeat(4096) + "x,x,2,3\n",
    ) == refusal(1, "rows: line 4098: field 2 isn't a 32-bit float")
  })
}

fn two_ensembles() -> Text {
  "features 2\nensemble prior\n{chain_tree(0)}ensemble churn\n{chain_tree(1)}{chain_tree(3)}"
}

// With this many features, only the second tree's positions need the second array.
fn hashed_model() -> Text {
  "features 8388609\nensemble hashed\n{chain_tree(1)}{chain_tree(2)}"
}

fn size_table(lines: Str) -> CommandResult {
  CommandResult { stdout: "ensemble,linked,breadth-first,complete\n{lines}" }
}

test "size prints each layout's bytes for each ensemble" with scenarios {
  with_sample(() => {
    expect run_on("size model", two_ensembles()) == size_table("prior,24,8,8\nchurn,240,80,144\n")
    expect run_on("size model", hashed_model()) == size_table("hashed,192,84,80\n")
  })
}

test "size reads saved models, and doesn't count pruned nodes" with scenarios {
  with_sample(() => {
    expect run_on("size model", xgboost_model) == size_table("model,240,80,112\n")
    expect run_on("size model", lightgbm_classes)
      == size_table("class0,144,48,48\nclass1,144,48,48\nclass2,96,32,32\n")
  })
}

test "size answers for a layout that wouldn't fit, whatever --max-slots is" with scenarios {
  with_sample(() => {
    model = "{chain_model(30)}ensemble deeper\n{chain_tree(1)}{chain_tree(31)}"
    expect run_on("size model --max-slots 10", model)
      == size_table("deep,1464,488,17179869176\ndeeper,1584,528,-\n")
  })
}

test "size refuses a model as score does" with scenarios {
  with_sample(() => {
    outside = chain_model(1) + chain_tree(1).replace("1 2 right", "1 3 right")
    expect run_on("size model", outside)
      == refusal(1, "model: line 8: child 3 is outside the tree, whose nodes are 0 to 2")
    for model in [lightgbm_outside, lightgbm_categorical, xgboost_outside] {
      expect run_on("size model", model) == run_on("score model rows", model, "")
    }

    expect run_command("size x") == refusal(2, "x: no such file or folder")
  })
}

// Every time is 0, and without a budget the tie would go to linked.
test "bench keeps each ensemble to the budget, and says which layouts are too large"
    with scenarios {
  with_sample(() => {
    run = run_on("bench model - --max-bytes 80", two_ensembles(), "0,1\n2.5,\n")
    expect run.exit_code == 0 and run.stderr == ""
    expect run.stdout.lines().filter(line => not line.starts_with("With so few rows")) == [
      "prior: 1 tree, 1 node, depth 0",
      "The 3 layouts reach the same leaves for 2 rows.",
      "Bytes: linked 24, breadth-first 8, complete 8",
      "",
      "Nanoseconds per row:",
      "depth  batch  linked  breadth-first  complete  fastest",
      "    0      1     0.0            0.0       0.0  linked or breadth-first or complete",
      "",
      "Recommended for prior: linked",
      "  too close to call against breadth-first",
      "  too close to call against complete",
      "",
      "churn: 2 trees, 10 nodes, depth 3",
      "The 3 layouts reach the same leaves for 2 rows.",
      "Bytes: linked 240, breadth-first 80, complete 144",
      "Too large for --max-bytes 80, and not timed: linked, complete",
      "",
      "Nanoseconds per row:",
      "   depth  batch  linked  breadth-first  complete  fastest",
      "cut to 2      1       -            0.0         -  breadth-first",
      "       3      1       -            0.0         -  breadth-first",
      "",
      "Recommended for churn: breadth-first",
    ]
  })
}

test "bench names the first ensemble that the budget leaves no layout, and prints nothing"
    with scenarios {
  with_sample(() => {
    expect run_on("bench model - --max-bytes 79", two_ensembles(), "0,1\n2.5,\n") == refusal(
      1,
      "churn: --max-bytes leaves it no layout. Bytes: linked 240, breadth-first 80, complete 144",
    )
    expect run_on("bench model - --max-bytes 0", two_ensembles(), "0,1\n2.5,\n") == refusal(
      1,
      "prior: --max-bytes leaves it no layout. Bytes: linked 24, breadth-first 8, complete 8",
    )
  })
}

// With 2^13 features, a full tree of depth 13 needs the second array, and has no padding.
test "the complete layout can be the only one within the budget, unless --max-slots leaves it out"
    with scenarios {
  with_sample(() => {
    var model = "features 8192\nensemble full\ntree\n"
    for at in 0..8191 { model.add("{at} split 0 0 {2 * at + 1} {2 * at + 2} left\n") }
    for at in 8191..16_383 { model.add("{at} leaf 0\n") }
    row = ",".repeat(8191)

    run = run_on("bench model - --depth 13 --max-bytes 131064", model, row)
    expect run.exit_code == 0 and run.stdout.ends_with("Recommended for full: complete\n")
    expect run_on("bench model - --max-bytes 131064 --max-slots 16382", model, row)
      == CommandResult {
        exit_code: 1,
        stderr: "treebench: full: the complete layout is left out, since it needs 16383 slots, and "
          + "--max-slots is 16382\ntreebench: full: --max-bytes leaves it no layout. "
          + "Bytes: linked 393192, breadth-first 196596, complete 131064\n",
      }
  })
}

fn expect_refused_by_all(model: [u8], message: Str) {
  for command in ["score model rows", "size model", "bench model rows"] {
    expect run_on(command, model, sample_rows.utf8_lossy()) == refusal(1, "model: {message}")
  }
}

test "an XGBoost model that has lost a tree or a class is refused" with scenarios {
  with_sample(() => {
    expect_refused_by_all(xgboost_lost_tree, "line 1: `num_trees` is 2, but the model has 1 tree")
    expect_refused_by_all(
      xgboost_classes.replace(`"num_class": "2"`, `"num_class": "3"`),
      "line 271: `num_class` is 3, but class 2 has no trees",
    )
  })
}

test "an XGBoost model needs no count of its trees, and a num_class of 0 allows several classes"
    with scenarios {
  with_sample(() => {
    model =
      xgboost_classes.replace(`"num_class": "2"`, `"num_class": "0"`).replace("num_trees", "x")
    expect run_on("score model rows --header", model, "bill,calls,months\r\n100,5,1\r\n10,1,20\r\n")
      == CommandResult { stdout: "class0,class1\n1.5,120\n2.25,110\n" }
  })
}

test "a LightGBM model that has lost its last trees is refused" with scenarios {
  with_sample(() => {
    expect_refused_by_all(
      lightgbm_model.replace("Tree=3", "end of trees"),
      "line 10: `tree_sizes` has 4 items, but the model has 3 trees",
    )
    expect_refused_by_all(
      lightgbm_classes.replace("Tree=4", "end of trees").replace("tree_sizes", "x"),
      "line 4: the model has 4 trees, which isn't a multiple of its `num_tree_per_iteration` of 3",
    )
  })
}

test "a header with a CR inside it is refused, even if the model has no names" with scenarios {
  with_sample(() => {
    for model in [xgboost_model, sample_model] {
      expect run_on(
        "score model rows --header",
        model,
        "months,calls,bill,n\r1,5,100,a\r20,5,100,b\r",
      ) == refusal(1, "rows: line 1: the header has a CR in it, and lines must end in LF or CRLF")
    }
  })
}

test "a sum that's too large is printed as inf or -inf" with scenarios {
  with_sample(() => {
    model = "features 1\nensemble high\ntree\n0 leaf 3e38\n"
      + "tree\n0 split 0 1 1 2 left\n1 leaf 3e38\n2 leaf -3e38\n"
      + "ensemble low\ntree\n0 leaf -3e38\ntree\n0 leaf -3e38\n"
    expect run_on("score model rows", model, "0\n1\n")
      == CommandResult { stdout: "high,low\ninf,-inf\n0,-inf\n" }
  })
}

// A row of 1,000 features. No split asks about those but the first, the middle and the last.
fn wide_row(first: Str, middle: Str, last: Str) -> Text {
  "{first},-7{",".repeat(499)}{middle}{",".repeat(498)}7,{last}\n"
}

test "a wide model is scored, and a bad value is refused where no split asks" with scenarios {
  with_sample(() => {
    model = "features 1000\nensemble ends\n"
      + "tree\n0 split 999 0.5 1 2 right\n1 leaf 1\n2 split 0 2 3 4 left\n3 leaf 2\n4 leaf 4\n"
      + "ensemble prior\ntree\n0 leaf 0.25\n"
      + "ensemble middle\ntree\n0 split 500 0 1 2 left\n1 leaf 10\n2 leaf 20\n"
      + "tree\n0 split 999 3 1 2 left\n1 leaf 100\n2 leaf 200\n"
    rows = [
      wide_row("", "", ""),
      wide_row("2", "0", "0.5"),
      wide_row("9", "-1", "0.25"),
      wide_row("1", "5", "3"),
      wide_row("3", "", ""),
      wide_row("", "-0.5", "inf"),
    ].join("").repeat(3)

    scores = "2,0.25,110\n4,0.25,120\n1,0.25,110\n2,0.25,220\n4,0.25,110\n2,0.25,210\n".repeat(3)
    expect run_on("score model rows", model, rows)
      == CommandResult { stdout: "ends,prior,middle\n{scores}" }
    expect run_on("bench model - --batch 16", model, rows).stdout.count("same leaves for 18 rows")
      == 3

    bad = rows + wide_row("", "", "").replace("-7", "x")
    expect run_on("score model rows", model, bad)
      == refusal(1, "rows: line 19: field 2 isn't a 32-bit float")
    expect run_on("bench model -", model, bad)
      == refusal(1, "-: line 19: field 2 isn't a 32-bit float")
  })
}
