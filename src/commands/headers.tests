// How the commands read rows with --header.
import server/scenarios { CommandResult }
import /src/main { refusal, run_on, with_sample }
import ./cases {
  lightgbm_classes, lightgbm_model, risk_model, sample_model, sample_rows, sample_scores,
  xgboost_classes, xgboost_model,
}

test "with --header, features are taken from their columns by name" with scenarios {
  with_sample(() => {
    rows = "id,bill,label,calls,months\nu-17,49.5,yes,3,12\nu-18,50,no,2,11\nu-19,,n/a,,\n"
    for input in [copy rows, "\u{feff}" + rows.replace("\n", "\r\n").trim_end()] {
      expect run_on("score model - --header", xgboost_classes, input)
        == CommandResult { stdout: "class0,class1\n2.25,120\n1.5,110\n1.5,120\n" }
    }

    timed = run_on("bench model - --header", xgboost_classes, rows)
    expect timed.exit_code == 0 and timed.stdout.contains("same leaves for 3 rows")
    expect timed.stdout.contains("Recommended for class1")

    expect run_on(
      "score model rows --header",
      lightgbm_model,
      "\u{feff}bill,rate,calls\r\n7,0.1,2.5\r\n",
    ) == CommandResult { stdout: "model\n131.5\n" }
    expect run_on("score model rows --header", lightgbm_model, "bill,rate,calls")
      == CommandResult { stdout: "model\n" }
  })
}

test "the header is just skipped if the model has no names" with scenarios {
  with_sample(() => {
    expect run_on(
      "score model rows --header",
      lightgbm_classes,
      "width,height\n1.5,3.4028235e38\n-3,inf\n,\n4,1\n",
    )
      == CommandResult {
        stdout: "class0,class1,class2\n1.25,220,-1.5\n1.5,120,-1.5\n1.25,210,-1.25\n2.25,210,-1.25\n",
      }

    expect run_on("score model rows --header", sample_model, "anything\n{sample_rows.utf8_lossy()}")
      == CommandResult { stdout: sample_scores }
    expect run_on("score model rows --header", sample_model, "")
      == CommandResult { stdout: "churn,upsell\n" }
    expect run_on("score model rows --header", sample_model, "a,b\n1,2\n")
      == refusal(1, "rows: line 2: the row has 2 fields, but the model needs 3")
    expect run_on("score model rows --header", risk_model, "\u{feff}age,bill\n1,2\n1,1e39\n")
      == refusal(1, "rows: line 3: field 2 isn't a 32-bit float")
  })
}

test "a needed name that's absent or repeated is refused" with scenarios {
  with_sample(() => {
    expect run_on("score model rows --header", xgboost_model, "months,Calls,bill\n3,5,99.9\n")
      == refusal(1, "rows: line 1: the model needs a column named `calls`, but there's none")
    expect run_on("score model rows --header", xgboost_model, "")
      == refusal(1, "rows: line 1: the model needs a column named `months`, but there's none")
    expect run_on("score model rows --header", xgboost_model, "bill,months,calls,bill\n")
      == refusal(1, "rows: line 1: more than one column is named `bill`")
  })
}

test "a header with a CR inside it is refused, even if the model has no names" with scenarios {
  with_sample(() => {
    for model in [xgboost_model, sample_model] {
      expect run_on(
        "score model rows --header",
        model,
        "months,calls,bill,n\r1,5,100,a\r20,5,100,b\r",
      ) == refusal(1, "rows: line 1: the header has a CR in it, and lines must end in LF or CRLF")
    }
  })
}

test "a bad row's line counts the header, and its field counts the other columns" with scenarios {
  with_sample(() => {
    header = "id,bill,calls,months\n"
    expect run_on("score model rows --header", xgboost_model, header + "1,2,3\n")
      == refusal(1, "rows: line 2: the row has 3 fields, but the header has 4")
    expect run_on("score model rows --header", xgboost_model, header + "x,1,2,3\nx,1,2,3,\n")
      == refusal(1, "rows: line 3: the row has 5 fields, but the header has 4")
    expect run_on(
      "score model rows --header",
      xgboost_model,
      header + "x,1,2,3\n".repeat(4096) + "x,x,2,3\n",
    ) == refusal(1, "rows: line 4098: field 2 isn't a 32-bit float")
  })
}
