import ./formats { complaint }
import ./samples { split }

// In tree 1, node 4 is the parent of nodes 1 and 2, and node 3 was pruned.
const small = `
  {"learner": {
    "learner_model_param": {"num_feature": "2"},
    "gradient_booster": {"name": "gbtree", "model": {
      "tree_info": [0, 0],
      "trees": [
        {"left_children": [-1], "right_children": [-1], "split_indices": [0],
         "split_conditions": [5E-1], "default_left": [false]},
        {"left_children": [4, -1, -1, 99, 2, -1],
         "right_children": [5, -1, 77, 0,
           1, -1],
         "split_indices": [0, 0, 2147483647, 2147483647, 1, 0],
         "split_conditions": [1.5E0, 1E1, 2E1, 1E99, -1E-1, 3E1],
         "default_left": [true, 0, 0, null, 0, 0],
         "split_type": [0, 0, 1, 1, 0, 0],
         "tree_param": {"size_leaf_vector": "1"}}]}}}}
  `

test "reads the nodes that the root reaches, after any white space or byte-order mark" {
  model = formats.parse(each("", " \r\n\t", "\u{feff}\n") + small)
  [ensemble] = model.ensembles else panic("there's one class")
  expect model.feature_count == 2 and ensemble.name == "model" and ensemble.trees.size == 2
  expect ensemble.trees[0].unpack().nodes == [:leaf(0.5)]
  expect ensemble.trees[1].unpack().nodes
    == [split(0, 1.5, 1, 2), split(1, -0.1, 3, 4, :right), :leaf(30.0), :leaf(20.0), :leaf(10.0)]
}

test "a number is rounded to 32 bits only once" {
  model = formats.parse(small.replace("5E-1", "1.00000005960464477539062500000001"))
  expect model.ensembles[0].trees[0].unpack().nodes == [:leaf(1.0000001)]
}

fn named(list: Str) -> Text {
  small.replace(`"learner": {`, `"learner": {"feature_names": ` + list + ",")
}

test "the features have names, unless the list is empty or missing" {
  names = formats.parse(named(`["a \"b\"", "caf\u00e9"]`)).feature_names
  expect names.map(name => name.utf8_lossy()) == [`a "b"`, "café"]
  expect formats.parse(named("[]")).feature_names.is_empty()
  expect formats.parse(small).feature_names.is_empty()
  expect complaint(named(`["a"]`)) == "1: `feature_names` has 1 item, but needs 2"
  expect complaint(named(`["a", 1]`)) == "1: a feature's name has to be a string"
}

test "what the layouts can't hold is refused" {
  expect complaint(small.replace("1, 1, 0, 0]", "1, 1, 1, 0]"))
    == "14: tree 1, node 4: the layouts can't hold a categorical split"
  expect complaint(small.replace("1, 1, 0, 0]", "1, 1, 2, 0]"))
    == "14: tree 1, node 4: the layouts can only hold a `split_type` of 0"
  expect complaint(small.replace(`vector": "1"`, `vector": "2"`))
    == "15: tree 1: the layouts hold one score in a leaf, so `size_leaf_vector` can't be above 1"
  expect complaint(small.replace(`vector": "1"`, `vector": "0"`)) == "accepted"
  expect complaint(
    small.replace(`"gbtree", "model"`, each(`"dart", "gbtree"`, `"gblinear", "model"`))
  ) == "3: the layouts can only hold a booster whose `name` is gbtree"
}

test "a child outside its tree is refused with its own line and its parent" {
  child = each(6, -2, Int.max_value(), Int.min_value())
  expect complaint(small.replace("99, 2", "99, {child}"))
    == "8: tree 1, node 4: child {child} is outside the tree"
  expect complaint(small.replace("  1, -1]", "{child}, -1]"))
    == "10: tree 1, node 4: child {child} is outside the tree"
  expect complaint(small.replace("[5, -1", "[-1, -1"))
    == "9: tree 1, node 0: child -1 is outside the tree"
}

test "a node that's reached twice is refused" {
  child = each(0, 2, 4, 5)
  expect complaint(small.replace("  1, -1]", "{child}, -1]"))
    == "10: tree 1, node 4: child {child} is reached twice"
}

test "a feature or a number that's out of bounds is refused" {
  expect complaint(small.replace("47, 1, 0]", "47, 2, 0]"))
    == "11: tree 1, node 4: feature 2 is outside 0 to 1"
  expect complaint(small.replace("-1E-1", each("1E39", "null", `"1"`, "NaN", `"Infinity"`)))
    == "12: tree 1, node 4: the threshold isn't a 32-bit float"
  expect complaint(small.replace("3E1", "1E39"))
    == "12: tree 1, node 5: the score isn't a finite 32-bit float"
  expect complaint(small.replace("true", "2"))
    == "13: tree 1, node 0: `default_left` has to be 0, 1, false or true"
  expect complaint(small.replace(`"2"`, each(`"0"`, `"16777217"`, `""`)))
    == "2: `num_feature` has to be a whole number from 1 to 16777216"
}

test "a threshold can be a bare infinity" {
  model = formats.parse(small.replace("1.5E0", "Infinity").replace("-1E-1", "-Infinity"))
  expect model.ensembles[0].trees[1].unpack().nodes[..2]
    == [split(0, F32.infinity(), 1, 2), split(1, -F32.infinity(), 3, 4, :right)]
}

test "a bare NaN or infinity does no harm where it isn't read" {
  word = each("NaN", "Infinity", "-Infinity")
  for unread in ["1E99", " 99", "77", "2147483647", "null"] {
    expect complaint(small.replace(unread, word)) == "accepted"
  }

  expect complaint(small.replace(`"name"`, `"other": ` + word + `, "name"`)) == "accepted"
}

test "a bare NaN or infinity is refused where the number has to be finite or whole" {
  word = each("NaN", "Infinity", "-Infinity")
  expect complaint(small.replace("3E1", word))
    == "12: tree 1, node 5: the score isn't a finite 32-bit float"
  expect complaint(small.replace("99, 2", "99, {word}"))
    == "8: tree 1, node 4: a child isn't the index of a node in the tree"
  expect complaint(small.replace("47, 1, 0]", "47, {word}, 0]"))
    == "11: tree 1, node 4: the feature isn't a column's index"
  expect complaint(small.replace("true", word))
    == "13: tree 1, node 0: `default_left` has to be 0, 1, false or true"
  expect complaint(small.replace("1, 1, 0, 0]", "1, 1, {word}, 0]"))
    == "14: tree 1, node 4: the layouts can only hold a `split_type` of 0"
  expect complaint(small.replace("[0, 0],", "[0, {word}],"))
    == "4: an item of `tree_info` isn't the index of a class"
  expect complaint(small.replace(`"2"`, word))
    == "2: `num_feature` has to be a whole number from 1 to 16777216"
  expect complaint(named(word)) == "1: `feature_names` has to be a list"
  expect complaint(named(`["a", ` + word + "]")) == "1: a feature's name has to be a string"
}

test "any other word is still broken JSON, and so is a bare one as a key" {
  broken = each("nan", "inf", "-NaN", "+Infinity", "1NaN", "NaN NaN", "\{NaN: 1}", "[NaN,]")
  expect complaint(small.replace("1E99", broken)).starts_with("12: the model must be JSON")
}

test "a list that's missing or of the wrong length is refused" {
  expect complaint(small.replace("[0, 0],", "[0],")) == "4: `tree_info` has 1 item, but needs 2"
  expect complaint(small.replace("[5E-1]", "[1, 2]"))
    == "7: tree 0: `split_conditions` has 2 items, but needs 1"
  expect complaint(small.replace("[0, 0, 1, 1, 0, 0]", "[]"))
    == "14: tree 1: `split_type` has 0 items, but needs 6"
  expect complaint(small.replace("[-1]", "[]")) == "6: tree 0: this tree has no nodes"
  expect complaint(small.replace("default_left", "other")) == "6: tree 0: `default_left` is missing"
}

test "every class up to the highest needs a tree" {
  expect complaint(small.replace("[0, 0],", "[0, {each(2, 1 << 40)}],"))
    == "4: class 1 has no trees"
  expect complaint(small.replace("[0, 0],", "[0, -1],"))
    == "4: an item of `tree_info` isn't the index of a class"
  expect complaint(small.replace("[0, 0],\n    \"trees\"", `[], "trees": [], "other"`))
    == "4: class 0 has no trees"
}

test "a file that's cut off anywhere is refused, on its last line" {
  for size in 1..small.size {
    text = small.bytes[..size]
    expect formats.parse(text) fails bad and bad.line == text.trim_end().lines().size
  }
}

// A model with a one-leaf tree for each of these classes. It declares its trees on line 2, and its
// classes on line 3.
fn declaring(classes: [Int], tree_count: Int?, class_count: Int?) -> Text {
  leaf = `{"left_children": [-1], "right_children": [-1], "split_indices": [0], `
    + `"split_conditions": [1], "default_left": [0]}`
  outline = `
    {"learner": {"gradient_booster": {"name": "gbtree", "model": {"tree_info": CLASSES,
      "trees": [TREES], "gbtree_model_param": {TREE_COUNT "num_parallel_tree": "1"}}},
      "learner_model_param": {CLASS_COUNT "num_feature": "1"}}}
    `

  outline
    .replace("CLASSES", "{classes}")
    .replace("TREES", classes.map(_ => copy leaf).join(","))
    .replace("TREE_COUNT", tree_count.map(count => "\"num_trees\": \"{count}\",") else "")
    .replace("CLASS_COUNT", class_count.map(count => "\"num_class\": \"{count}\",") else "")
}

test "a model is accepted exactly when it has the trees and the classes that it declares" {
  // Any of the trees of two rounds of three classes may have been lost.
  classes = [0, 1, 2, 0, 1, 2].filter(_ => each(true, false))
  counts: List<Int?> = [none, 0, 1, 2, 3, 6, Int.max_value()]
  first_empty = [0, 1, 2].find_where(class => not classes.has(class)) else 3
  for tree_count in counts {
    for class_count in counts {
      text = declaring(classes, tree_count, class_count)
      if tree_count is not none and tree_count != classes.size {
        expect formats.parse(text) fails bad and bad.line == 2 and bad.message.contains("num_trees")
      } else if first_empty < (class_count else 0) {
        expect formats.parse(text) fails bad and bad.line == 3 and bad.message.contains("num_class")
      } else if first_empty <= (classes.max() else 0) {
        expect formats.parse(text) fails bad and bad.message == "class {first_empty} has no trees"
      } else {
        expect formats.parse(text).ensembles.map(ensemble => ensemble.trees.size)
          == List.filled_by(first_empty, class => classes.count(own => own == class))
      }
    }
  }
}

test "a count of trees or classes that can't be read is refused" {
  count = each("-1", "", "1.0", "99999999999999999999")
  expect complaint(declaring([0], 7, 1).replace("7", count))
    == "2: `num_trees` has to be a whole number that's at least 0"
  expect complaint(declaring([0], 1, 7).replace("7", count))
    == "3: `num_class` has to be a whole number that's at least 0"
}
