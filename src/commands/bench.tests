// The bench command, and its budget.
import server/scenarios { CommandResult, run_command }
import /src/main { refusal, run_on, with_sample }
import ./cases { risk_model, risk_rows, two_ensembles }

// The simulated clock doesn't move, so every time is 0.
test "bench checks, times and recommends for each ensemble" with scenarios {
  with_sample(() => {
    run = run_command("bench model rows --batch 4 --batch 2 --depth 1")
    expect run.exit_code == 0 and run.stderr == ""
    expect run.stdout.lines().filter(line => not line.starts_with("With so few rows")) == [
      "churn: 2 trees, 8 nodes, depth 2",
      "The 3 layouts reach the same leaves for 4 rows.",
      "Bytes: linked 192, breadth-first 64, complete 80",
      "",
      "Nanoseconds per row:",
      "   depth  batch  linked  breadth-first  complete  fastest",
      "cut to 1      2     0.0            0.0       0.0  linked or breadth-first or complete",
      "cut to 1      4     0.0            0.0       0.0  linked or breadth-first or complete",
      "       2      2     0.0            0.0       0.0  linked or breadth-first or complete",
      "       2      4     0.0            0.0       0.0  linked or breadth-first or complete",
      "",
      "Recommended for churn: linked",
      "  too close to call against breadth-first",
      "  too close to call against complete",
      "",
      "upsell: 1 tree, 3 nodes, depth 1",
      "The 3 layouts reach the same leaves for 4 rows.",
      "Bytes: linked 72, breadth-first 24, complete 24",
      "",
      "Nanoseconds per row:",
      "depth  batch  linked  breadth-first  complete  fastest",
      "    1      2     0.0            0.0       0.0  linked or breadth-first or complete",
      "    1      4     0.0            0.0       0.0  linked or breadth-first or complete",
      "",
      "Recommended for upsell: linked",
      "  too close to call against breadth-first",
      "  too close to call against complete",
    ]
  })
}

test "bench refuses a batch that the rows can't fill, and options out of range" with scenarios {
  with_sample(() => {
    expect run_command("bench model -") == refusal(1, "can't fill a batch of 1 from 0 rows")
    expect run_command("bench model rows --batch 5")
      == refusal(1, "can't fill a batch of 5 from 4 rows")
    expect run_on("bench model rows --batch 2 --batch 4", risk_model, risk_rows)
      == refusal(1, "can't fill a batch of 4 from 3 rows")
    for option in [
      "--batch 0", "--depth -1", "--time 0s", "--max-slots -1", "--max-bytes -1", "--max-bytes 1.5",
    ] {
      expect run_command("bench model rows {option}").exit_code == 2
    }
  })
}

// Every time is 0, and without a budget the tie would go to linked.
test "bench keeps each ensemble to the budget, and says which layouts are too large"
    with scenarios {
  with_sample(() => {
    run = run_on("bench model - --max-bytes 80", two_ensembles(), "0,1\n2.5,\n")
    expect run.exit_code == 0 and run.stderr == ""
    expect run.stdout.lines().filter(line => not line.starts_with("With so few rows")) == [
      "prior: 1 tree, 1 node, depth 0",
      "The 3 layouts reach the same leaves for 2 rows.",
      "Bytes: linked 24, breadth-first 8, complete 8",
      "",
      "Nanoseconds per row:",
      "depth  batch  linked  breadth-first  complete  fastest",
      "    0      1     0.0            0.0       0.0  linked or breadth-first or complete",
      "",
      "Recommended for prior: linked",
      "  too close to call against breadth-first",
      "  too close to call against complete",
      "",
      "churn: 2 trees, 10 nodes, depth 3",
      "The 3 layouts reach the same leaves for 2 rows.",
      "Bytes: linked 240, breadth-first 80, complete 144",
      "Too large for --max-bytes 80, and not timed: linked, complete",
      "",
      "Nanoseconds per row:",
      "   depth  batch  linked  breadth-first  complete  fastest",
      "cut to 2      1       -            0.0         -  breadth-first",
      "       3      1       -            0.0         -  breadth-first",
      "",
      "Recommended for churn: breadth-first",
    ]
  })
}

test "bench names the first ensemble that the budget leaves no layout, and prints nothing"
    with scenarios {
  with_sample(() => {
    expect run_on("bench model - --max-bytes 79", two_ensembles(), "0,1\n2.5,\n") == refusal(
      1,
      "churn: --max-bytes leaves it no layout. Bytes: linked 240, breadth-first 80, complete 144",
    )
    expect run_on("bench model - --max-bytes 0", two_ensembles(), "0,1\n2.5,\n") == refusal(
      1,
      "prior: --max-bytes leaves it no layout. Bytes: linked 24, breadth-first 8, complete 8",
    )
  })
}

// With 2^13 features, a full tree of depth 13 needs the second array, and has no padding.
test "the complete layout can be the only one within the budget, unless --max-slots leaves it out"
    with scenarios {
  with_sample(() => {
    var model = "features 8192\nensemble full\ntree\n"
    for at in 0..8191 { model.add("{at} split 0 0 {2 * at + 1} {2 * at + 2} left\n") }
    for at in 8191..16_383 { model.add("{at} leaf 0\n") }
    row = ",".repeat(8191)

    run = run_on("bench model - --depth 13 --max-bytes 131064", model, row)
    expect run.exit_code == 0 and run.stdout.ends_with("Recommended for full: complete\n")
    expect run_on("bench model - --max-bytes 131064 --max-slots 16382", model, row)
      == CommandResult {
        exit_code: 1,
        stderr: "treebench: full: the complete layout is left out, since it needs 16383 slots, and "
          + "--max-slots is 16382\ntreebench: full: --max-bytes leaves it no layout. "
          + "Bytes: linked 393192, breadth-first 196596, complete 131064\n",
      }
  })
}
