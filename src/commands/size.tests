// The size command.
import server/scenarios { CommandResult, run_command }
import /src/main { refusal, run_on, with_sample }
import ./cases {
  chain_model, chain_tree, lightgbm_categorical, lightgbm_classes, lightgbm_outside, two_ensembles,
  xgboost_model, xgboost_outside,
}

// With this many features, only the second tree's positions need the second array.
fn hashed_model() -> Text {
  "features 8388609\nensemble hashed\n{chain_tree(1)}{chain_tree(2)}"
}

fn size_table(lines: Str) -> CommandResult {
  CommandResult { stdout: "ensemble,linked,breadth-first,complete\n{lines}" }
}

test "size prints each layout's bytes for each ensemble" with scenarios {
  with_sample(() => {
    expect run_on("size model", two_ensembles()) == size_table("prior,24,8,8\nchurn,240,80,144\n")
    expect run_on("size model", hashed_model()) == size_table("hashed,192,84,80\n")
  })
}

test "size reads saved models, and doesn't count pruned nodes" with scenarios {
  with_sample(() => {
    expect run_on("size model", xgboost_model) == size_table("model,240,80,112\n")
    expect run_on("size model", lightgbm_classes)
      == size_table("class0,144,48,48\nclass1,144,48,48\nclass2,96,32,32\n")
  })
}

test "size answers for a layout that wouldn't fit, whatever --max-slots is" with scenarios {
  with_sample(() => {
    model = "{chain_model(30)}ensemble deeper\n{chain_tree(1)}{chain_tree(31)}"
    expect run_on("size model --max-slots 10", model)
      == size_table("deep,1464,488,17179869176\ndeeper,1584,528,-\n")
  })
}

test "size refuses a model as score does" with scenarios {
  with_sample(() => {
    outside = chain_model(1) + chain_tree(1).replace("1 2 right", "1 3 right")
    expect run_on("size model", outside)
      == refusal(1, "model: line 8: child 3 is outside the tree, whose nodes are 0 to 2")

    shared_child = "features 2\nensemble risk\ntree\n"
      + "0 split 0 0.5 1 2 left\n1 split 1 2 2 3 right\n2 leaf 30\n3 leaf 40\n"
    expect run_on("size model", shared_child)
      == refusal(1, "model: line 5: child 2 already has a parent")

    for model in [lightgbm_outside, lightgbm_categorical, xgboost_outside] {
      expect run_on("size model", model) == run_on("score model rows", model, "")
    }

    expect run_command("size x") == refusal(2, "x: no such file or folder")
  })
}
