// How the commands read rows that have no header.
import server/scenarios { CommandResult, run_command, write_file }
import /src/main { refusal, run_on, with_sample }
import ./cases { chain_model, sample_model }

test "a bad row is rejected with its line, and no score is printed" with scenarios {
  with_sample(() => {
    write_file("short", "1,2,3\n1,2\n")
    expect run_command("score model short")
      == refusal(1, "short: line 2: the row has 2 fields, but the model needs 3")
    expect run_command("score model -", input: "1,x,3\n")
      == refusal(1, "-: line 1: field 2 isn't a 32-bit float")
  })
}

test "rows are read across blocks, after a byte-order mark, and with no last line feed"
    with scenarios {
  with_sample(() => {
    rows = "\u{feff}" + "3,5,99.9\n".repeat(4096)
    expect run_command("score model -", input: rows + "24,0,35").stdout
      == "churn,upsell\n" + "1.5,0.125\n".repeat(4096) + "-0.625,0.75\n"
    expect run_command("score model -", input: rows + "1,2,3\n\n1,x,3\n")
      == refusal(1, "-: line 4098: the row has 1 field, but the model needs 3")
  })
}

test "an empty file has no rows, even with a byte-order mark" with scenarios {
  with_sample(() => {
    expect run_on("score model -", chain_model(1), "\u{feff}") == CommandResult { stdout: "deep\n" }
    expect run_on("score model -", sample_model, "\u{feff}")
      == CommandResult { stdout: "churn,upsell\n" }
  })
}
