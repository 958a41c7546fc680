import ./formats { complaint }
import ./samples { split }

const small = """
  tree
  version=v4
  num_tree_per_iteration=1
  max_feature_idx=1
  average_output

  Tree=0
  num_leaves=1
  leaf_value=0.5

  Tree=1
  num_leaves=4
  split_feature=0 1 1
  threshold=1 -1 inf
  decision_type=2 0 10
  left_child=2 -4 1
  right_child=-1 -2 -3
  leaf_value=10 20 30 40
  is_linear=0

  end of trees
  Tree=2
  threshold=3
  """

test "reads trees in any order of splits, with either line ending and a byte-order mark" {
  model = formats.parse(each("", "\u{feff}") + small.replace("\n", each("\n", "\r\n")))
  [ensemble] = model.ensembles else panic("there's one class")
  expect model.feature_count == 2 and ensemble.name == "model" and ensemble.trees.size == 2
  expect ensemble.trees[0].unpack().nodes == [:leaf(0.5)]

  nodes = copy ensemble.trees[1].unpack().nodes
  expect nodes[0] == split(0, 1.0000001, 1, 2)
  expect nodes[1] is :split(rule, 3, 4) and rule.threshold.is_nan() and rule.missing == :left
  expect nodes[2..]
    == [:leaf(10.0), split(1, -0.99999994, 5, 6, :right), :leaf(30.0), :leaf(40.0), :leaf(20.0)]
}

test "a file that doesn't begin with both lines is read in treebench's own format" {
  expect complaint(small.replace("version=", each("\nversion=", "version ")))
    == "1: expected `features COUNT`"
}

fn names_from(line: Str) -> List<Text> {
  formats.parse(small.replace("average_output", line)).feature_names.map(name => name.utf8_lossy())
}

test "the features have names, unless they're only those that LightGBM makes up" {
  expect names_from("feature_names=a=1 #é\r") == ["a=1", "#é"]
  expect names_from("feature_names=Column_1 Column_0") == ["Column_1", "Column_0"]
  expect names_from("feature_names=Column_0 b") == ["Column_0", "b"]
  expect names_from(each("", "feature_names=", "feature_names=Column_0 Column_1")).is_empty()
  expect complaint(small.replace("average_output", "feature_names=a"))
    == "5: `feature_names` has 1 item, but needs 2"
}

test "what the layouts can't hold is refused" {
  expect complaint(small.replace("2 0 10", "2 {each(1, 3, 9, 11)} 10"))
    == "15: tree 1, node 1: the layouts can't hold a categorical split"
  expect complaint(small.replace("2 0 10", "2 0 {each("4", "6", "12", "-2", "x")}"))
    == "15: tree 1, node 2: the layouts can only hold a `decision_type` of 0, 2, 8 or 10"
  expect complaint(small.replace("is_linear=0", "is_linear=1"))
    == "19: tree 1: the layouts can't hold a linear tree, so `is_linear` has to be 0"
}

test "a child outside its tree is refused with its own line and its parent" {
  child = each(3, 6, -5, Int.max_value(), Int.min_value())
  expect complaint(small.replace("2 -4 1", "2 {child} 1"))
    == "16: tree 1, node 1: child {child} is outside the tree"
  expect complaint(small.replace("-1 -2 -3", "-1 -2 {child}"))
    == "17: tree 1, node 2: child {child} is outside the tree"
}

test "links that don't make one tree of all the nodes are refused" {
  expect complaint(small.replace("2 -4 1", "2 0 1"))
    == "16: tree 1, node 1: child 0 is reached twice"
  expect complaint(small.replace("-1 -2 -3", "-1 -1 -3"))
    == "17: tree 1, node 1: child -1 is reached twice"
  expect complaint(small.replace("2 -4 1", "2 1 -4"))
    == "16: tree 1: the root doesn't reach all 4 leaves"
  expect complaint(small.replace("2 -4 1", "2 -4 {each("1.0", "99999999999999999999")}"))
    == "16: tree 1, node 2: a child isn't the index of a node in the tree"
}

test "a feature or a number that's out of bounds is refused" {
  expect complaint(small.replace("0 1 1", "0 2 1"))
    == "13: tree 1, node 1: feature 2 is outside 0 to 1"
  expect complaint(small.replace("0 1 1", "-1 1 1"))
    == "13: tree 1, node 0: feature -1 is outside 0 to 1"
  expect complaint(small.replace("inf", each("nan", "1e309", "x")))
    == "14: tree 1, node 2: the threshold isn't a 64-bit float"
  expect complaint(small.replace("30 40", "30 {each("inf", "nan", "1e39")}"))
    == "18: tree 1, leaf 3: the score isn't a finite 32-bit float"
  expect complaint(small.replace("idx=1", "idx={each("-1", "16777216", "")}"))
    == "4: `max_feature_idx` has to be a whole number from 0 to 16777215"
  expect complaint(small.replace("idx=1", "idx=16777215")) == "accepted"
  expect complaint(small.replace("num_leaves=1", "num_leaves=0"))
    == "8: tree 0: `num_leaves` has to be a whole number that's at least 1"
}

test "a list of the wrong length is refused" {
  expect complaint(small.replace("10 20 30 40", "10"))
    == "18: tree 1: `leaf_value` has 1 item, but needs 4"
  expect complaint(small.replace("inf", "inf 2"))
    == "14: tree 1: `threshold` has 4 items, but needs 3"
  expect complaint(small.replace("num_leaves=4", "num_leaves=1"))
    == "13: tree 1: `split_feature` has 3 items, but needs 0"
}

test "a file that has lost a line or a tree is refused" {
  expect complaint(small.replace("end of trees\n", ""))
    == "23: expected `end of trees`, but the file ends"
  expect complaint(small.replace("Tree=0\n", "")) == "10: tree 0: expected `Tree=0`"
  expect complaint(small.replace("Tree=1\n", "")) == "11: tree 0: `num_leaves` is repeated"
  expect complaint(small.replace("left_child", "other")) == "11: tree 1: `left_child` is missing"
  expect complaint(small.replace("max_feature_idx", "other")) == "1: `max_feature_idx` is missing"
}

test "every class needs a tree" {
  count = each(3, Int.max_value())
  expect complaint(small.replace("iteration=1", "iteration={count}"))
    == "3: the model has 2 trees, which isn't a multiple of its `num_tree_per_iteration` of {count}"
  expect complaint(small.replace("Tree=0", "end of trees")) == "3: class 0 has no trees"
  expect complaint(small.replace("iteration=1", "iteration=0"))
    == "3: `num_tree_per_iteration` has to be a whole number that's at least 1"
}

test "a model is accepted exactly when it has the trees that it lists, in whole iterations" {
  tree_count = each(1..=6)
  class_count = each(1..=4)
  listed: Int? = if each(true, false) { each(0..=7) } else { none }

  var text = "tree\nversion=v4\nnum_tree_per_iteration={class_count}\nmax_feature_idx=0\n"
  if listed is some(count) { text.add("tree_sizes={"x ".repeat(count)}\n") }
  for index in 0..tree_count { text.add("Tree={index}\nnum_leaves=1\nleaf_value=1\n") }
  text.add("end of trees\n")

  if listed is not none and listed != tree_count {
    expect formats.parse(text) fails bad and bad.line == 5 and bad.message.contains("tree_sizes")
  } else if tree_count % class_count != 0 {
    expect formats.parse(text) fails bad
      and bad.line == 3
      and bad.message.contains("num_tree_per_iteration")
  } else {
    expect formats.parse(text).ensembles.map(ensemble => ensemble.trees.size)
      == List.filled(class_count, tree_count / class_count)
  }
}
