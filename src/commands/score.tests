// The score command, on models in treebench's own format.
import server/scenarios { CommandResult, run_command, write_file }
import /src/main { refusal, run_on, with_sample }
import ./cases { chain_model, risk_model, risk_rows, sample_model, sample_scores }

// A row of 1,000 features. No split asks about those but the first, the middle and the last.
fn wide_row(first: Str, middle: Str, last: Str) -> Text {
  "{first},-7{",".repeat(499)}{middle}{",".repeat(498)}7,{last}\n"
}

test "score prints a column for each ensemble" with scenarios {
  with_sample(() => {
    expect run_command("score model rows") == CommandResult { stdout: sample_scores }
    expect run_command("score model -", input: "3,5,99.9\r\n")
      == CommandResult { stdout: "churn,upsell\n1.5,0.125\n" }
    expect run_command("score model -") == CommandResult { stdout: "churn,upsell\n" }
  })
}

test "zeros, infinities and missing features go the right way at a split" with scenarios {
  with_sample(() => {
    model = "\u{feff}# The edges of a split\r\nfeatures 1\r\n\r\nensemble edges\r\n"
      + "tree\r\n0 split 0 0 2 1 right  # the left child comes second\r\n1 leaf 2\r\n2 leaf 1\r\n"
      + "tree\r\n0 split 0 inf 1 2 left\r\n1 leaf 10\r\n2 leaf 20\r\n"
      + "tree\r\n0 split 0 -inf 1 2 left\r\n1 leaf 100\r\n2 leaf 200\r\n"
    rows = "\u{feff}-0\r\n-1e-45\n\nnan\ninf\n-inf\n 3.4028235e38 "
    expect run_on("score model -", model, rows)
      == CommandResult { stdout: "edges\n212\n211\n112\n112\n222\n211\n212\n" }
  })
}

test "a row's leaves are added in the trees' order, in 32 bits" with scenarios {
  with_sample(() => {
    model = "features 1\nensemble large-first\n"
      + "tree\n0 leaf 16777216\ntree\n0 leaf 1\ntree\n0 leaf 1\ntree\n0 leaf -16777216\n"
      + "ensemble small-first\n"
      + "tree\n0 leaf 1\ntree\n0 leaf 1\ntree\n0 leaf 16777216\ntree\n0 leaf -16777216\n"
    expect run_on("score model rows", model, "0\n")
      == CommandResult { stdout: "large-first,small-first\n0,2\n" }
  })
}

test "a sum that's too large is printed as inf or -inf" with scenarios {
  with_sample(() => {
    model = "features 1\nensemble high\ntree\n0 leaf 3e38\n"
      + "tree\n0 split 0 1 1 2 left\n1 leaf 3e38\n2 leaf -3e38\n"
      + "ensemble low\ntree\n0 leaf -3e38\ntree\n0 leaf -3e38\n"
    expect run_on("score model rows", model, "0\n1\n")
      == CommandResult { stdout: "high,low\ninf,-inf\n0,-inf\n" }
  })
}

test "an ensemble that's too large to pad is still scored, with a warning" with scenarios {
  with_sample(() => {
    expect run_command("--max-slots 9 score model rows") == CommandResult {
      stdout: sample_scores,
      stderr: "treebench: churn: the complete layout is left out, since it needs 10 slots, and "
        + "--max-slots is 9\n",
    }

    expect run_on("score model rows --max-slots 6", risk_model, risk_rows) == CommandResult {
      stdout: "risk\n10\n30\n40\n",
      stderr: "treebench: risk: the complete layout is left out, since it needs 7 slots, and "
        + "--max-slots is 6\n",
    }

    expect run_on("score model -", chain_model(70), "nan\n5\n") == CommandResult {
      stdout: "deep\n1\n0\n",
      stderr: "treebench: deep: the complete layout is left out, since a tree of depth 70 is too "
        + "deep to pad\n",
    }
  })
}

test "a child outside its tree is rejected with the node's line" with scenarios {
  with_sample(() => {
    write_file("bad", sample_model.utf8_lossy().replace("3 3 4 left", "3 3 5 left"))
    expect run_command("score bad rows")
      == refusal(1, "bad: line 7: child 5 is outside the tree, whose nodes are 0 to 4")
  })
}

test "a wide model is scored, and a bad value is refused where no split asks" with scenarios {
  with_sample(() => {
    model = "features 1000\nensemble ends\n"
      + "tree\n0 split 999 0.5 1 2 right\n1 leaf 1\n2 split 0 2 3 4 left\n3 leaf 2\n4 leaf 4\n"
      + "ensemble prior\ntree\n0 leaf 0.25\n"
      + "ensemble middle\ntree\n0 split 500 0 1 2 left\n1 leaf 10\n2 leaf 20\n"
      + "tree\n0 split 999 3 1 2 left\n1 leaf 100\n2 leaf 200\n"
    rows = [
      wide_row("", "", ""),
      wide_row("2", "0", "0.5"),
      wide_row("9", "-1", "0.25"),
      wide_row("1", "5", "3"),
      wide_row("3", "", ""),
      wide_row("", "-0.5", "inf"),
    ].join("").repeat(3)

    scores = "2,0.25,110\n4,0.25,120\n1,0.25,110\n2,0.25,220\n4,0.25,110\n2,0.25,210\n".repeat(3)
    expect run_on("score model rows", model, rows)
      == CommandResult { stdout: "ends,prior,middle\n{scores}" }
    expect run_on("bench model - --batch 16", model, rows).stdout.count("same leaves for 18 rows")
      == 3

    bad = rows + wide_row("", "", "").replace("-7", "x")
    expect run_on("score model rows", model, bad)
      == refusal(1, "rows: line 19: field 2 isn't a 32-bit float")
    expect run_on("bench model -", model, bad)
      == refusal(1, "-: line 19: field 2 isn't a 32-bit float")
  })
}
