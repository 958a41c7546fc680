// How the commands read the models that XGBoost and LightGBM save.
import server/scenarios { CommandResult }
import /src/main { refusal, run_on, with_sample }
import ./cases {
  lightgbm_categorical, lightgbm_classes, lightgbm_model, lightgbm_outside, sample_rows,
  xgboost_bare_words, xgboost_classes, xgboost_lost_tree, xgboost_model, xgboost_outside,
}

fn expect_refused_by_all(model: [u8], message: Str) {
  for command in ["score model rows", "size model", "bench model rows"] {
    expect run_on(command, model, sample_rows.utf8_lossy()) == refusal(1, "model: {message}")
  }
}

test "an XGBoost model is scored as it was saved" with scenarios {
  with_sample(() => {
    expect run_on(
      "score model rows",
      xgboost_model,
      "3,5,99.9\n12,0,79.5\n11.5,2,0.1\n0,3,0.09\n,,\n",
    ) == CommandResult { stdout: "model\n9\n7.5\n4.25\n3\n9\n" }
    expect run_on("score model rows", xgboost_classes, "12,3,49.5\n11,2,50\n,,\n")
      == CommandResult { stdout: "class0,class1\n2.25,120\n1.5,110\n1.5,120\n" }
  })
}

test "an XGBoost model may have a bare NaN or infinity" with scenarios {
  with_sample(() => {
    rows = "bill,NaN,calls\n99.9,3.4028235e38,-inf\n0.1,inf,0\n0.09,,\n"
    expect run_on("score model rows --header", xgboost_bare_words, rows)
      == CommandResult { stdout: "model\n9\n3.5\n3\n" }
  })
}

test "an XGBoost model needs no count of its trees, and a num_class of 0 allows several classes"
    with scenarios {
  with_sample(() => {
    model =
      xgboost_classes.replace(`"num_class": "2"`, `"num_class": "0"`).replace("num_trees", "x")
    expect run_on("score model rows --header", model, "bill,calls,months\r\n100,5,1\r\n10,1,20\r\n")
      == CommandResult { stdout: "class0,class1\n1.5,120\n2.25,110\n" }
  })
}

test "XGBoost's num_target declares no classes" with scenarios {
  with_sample(() => {
    model = `
      {"learner": {
        "learner_model_param": {"num_feature": "1", "num_class": "0", "num_target": "3"},
        "gradient_booster": {"name": "gbtree", "model": {
          "gbtree_model_param": {"num_trees": "1"},
          "tree_info": [0],
          "trees": [
            {"left_children": [1, -1, -1], "right_children": [2, -1, -1],
             "split_indices": [0, 0, 0], "split_conditions": [1.5, 0.25, 4.0],
             "default_left": [1, 0, 0]}]}}}}
      `

    expect run_on("score model rows", model, "1\n1.5\nnan\n")
      == CommandResult { stdout: "model\n0.25\n4\n0.25\n" }
  })
}

test "an XGBoost model with a child outside its tree is refused" with scenarios {
  with_sample(() => {
    expect run_on("score model rows", xgboost_outside, "1,2,3\n")
      == refusal(1, "model: line 1: tree 1, node 2: child 5 is outside the tree")
  })
}

test "an XGBoost model that has lost a tree or a class is refused" with scenarios {
  with_sample(() => {
    expect_refused_by_all(xgboost_lost_tree, "line 1: `num_trees` is 2, but the model has 1 tree")
    expect_refused_by_all(
      xgboost_classes.replace(`"num_class": "2"`, `"num_class": "3"`),
      "line 271: `num_class` is 3, but class 2 has no trees",
    )
  })
}

test "a LightGBM model is scored as it was saved" with scenarios {
  with_sample(() => {
    rows = "0.1,2.5,7\n0.15,2.5,inf\n0,2.5000002,-inf\n,,\n0.14999999,-1,0\n"
    expect run_on("score model rows", lightgbm_model, rows)
      == CommandResult { stdout: "model\n131.5\n132.5\n123.5\n223.5\n111.5\n" }
    expect run_on("score model rows", lightgbm_classes, "1.5,3.4028235e38\n-3,inf\n,\n4,1\n")
      == CommandResult {
        stdout: "class0,class1,class2\n1.25,220,-1.5\n1.5,120,-1.5\n1.25,210,-1.25\n2.25,210,-1.25\n",
      }
  })
}

test "LightGBM's num_class declares no classes" with scenarios {
  with_sample(() => {
    model = "tree\nversion=v4\nnum_class=3\nnum_tree_per_iteration=1\nmax_feature_idx=0\n\n"
      + "Tree=0\nnum_leaves=2\nsplit_feature=0\nthreshold=1.5\ndecision_type=8\n"
      + "left_child=-1\nright_child=-2\nleaf_value=0.25 4\n\nend of trees\n"
    expect run_on("score model rows", model, "1.5\n2\nnan\n")
      == CommandResult { stdout: "model\n0.25\n4\n4\n" }
  })
}

test "a LightGBM model with a child outside its tree, or a categorical split, is refused"
    with scenarios {
  with_sample(() => {
    expect run_on("score model rows", lightgbm_outside, "1,2,3\n")
      == refusal(1, "model: line 39: tree 1, node 1: child -4 is outside the tree")
    expect run_on("score model rows", lightgbm_categorical, "1,2,3\n")
      == refusal(1, "model: line 37: tree 1, node 0: the layouts can't hold a categorical split")
  })
}

test "a LightGBM model that has lost its last trees is refused" with scenarios {
  with_sample(() => {
    expect_refused_by_all(
      lightgbm_model.replace("Tree=3", "end of trees"),
      "line 10: `tree_sizes` has 4 items, but the model has 3 trees",
    )
    expect_refused_by_all(
      lightgbm_classes.replace("Tree=4", "end of trees").replace("tree_sizes", "x"),
      "line 4: the model has 4 trees, which isn't a multiple of its `num_tree_per_iteration` of 3",
    )
  })
}
