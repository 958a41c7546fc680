// Reads the JSON that XGBoost saves a model as. README.md says which of its fields count.
import parallel
import ./fields { Field, Mistake }
import ./json_fields { as_written, items, members, object }
import ./models { Model }
import ./packing
import ./saved { Links, Record }
import ./saved_walks { Step, scores_as, takes_step }
import ./trees { FeatureCount, Node, Rule, Side, Tree }

// A tree's lists, which have an item for each node. Older files have no `split_types`.
data Lists {
  left: List<Field>,
  right: List<Field>,
  features: List<Field>,
  conditions: List<Field>,
  defaults: List<Field>,
  split_types: List<Field>?,
}
  where left.size >= 1
    and left.size == right.size == features.size == conditions.size == defaults.size
    and (split_types?.size else left.size) == left.size

pub fn is_model(text: [u8]) -> Bool { text.trim_start().starts_with("\{") }

pub fn parse(text: [u8]) -> Model fails Mistake {
  strict = json_fields.with_stand_ins(text)
  root = json_fields.parse(strict else text)
  learner = object(root, "learner")
  booster = object(learner, "gradient_booster")
  name = booster.field("name")
  if json_fields.string(name) != "gbtree" {
    fail name.error("the layouts can only hold a booster whose `name` is gbtree")
  }

  parameters = object(learner, "learner_model_param")
  feature_count =
    unquoted(parameters.field("num_feature")).int("num_feature", 1, trees.max_features)
  feature_names = parse_names(learner, feature_count)

  model = object(booster, "model")
  saved_trees = items(model.field("trees"), "trees")
  check_tree_count(model, saved_trees.size)
  tree_info = model.field("tree_info")
  classes = parse_list(model, "tree_info", saved_trees.size).map(parse_class)
  check_classes(parameters, classes)

  found = parallel.filled_by(saved_trees.size, index => {
    tree = members(saved_trees[index], "tree {index}")
    lists = Lists(tree, text) catch mistake { fail saved.within("tree {index}", mistake) }
    packing.pack(lists.tree(index, feature_count))
  })

  class_count = (classes.max() else 0) + 1
  ensembles = saved.by_class(found, classes, class_count, tree_info)
  Model { feature_count, ensembles, feature_names }
}

fn check_tree_count(model: Record, tree_count: Size) {
  parameters = model.get("gbtree_model_param") else return
  field = members(parameters, "`gbtree_model_param`").get("num_trees") else return
  declared = unquoted(field).int("num_trees", 0)
  if declared != tree_count {
    fail field.error("`num_trees` is {declared}, but {saved.describe_count(tree_count)}")
  }
}

// There may be more classes than are declared, since a model with several targets declares none.
fn check_classes(parameters: Record, classes: [Size]) {
  field = parameters.get("num_class") else return
  declared = unquoted(field).int("num_class", 0)
  found = Set.of(classes)
  for class in 0..declared {
    if not found.has(class) {
      fail field.error("`num_class` is {declared}, but class {class} has no trees")
    }
  }
}

fn parse_names(learner: Record, feature_count: FeatureCount) -> List<List<u8>> {
  list = learner.get("feature_names") else return []
  names = items(list, "feature_names")
  if not names.is_empty() and names.size != feature_count {
    fail list.wrong_length("feature_names", names.size, feature_count)
  }

  names.map(name => {
    text = json_fields.string(name) else fail name.error("a feature's name has to be a string")
    text.into_bytes()
  })
}

// XGBoost writes a parameter's number as a string.
fn unquoted(parameter: Field) -> Field {
  Field { offset: parameter.offset, text: parameter.text.trim_chars("\"") }
}

fn parse_class(item: Field) -> Size {
  if item.text.to_int() is some(number) and Size.of(number) is some(class) { return class }
  fail item.error("an item of `tree_info` isn't the index of a class")
}

fn parse_list(parent: Record, key: Str, size: Size) -> List<Field> {
  list = parent.field(key)
  found = items(list, key)
  if found.size != size { fail list.wrong_length(key, found.size, size) }
  found
}

// `text` is the whole file. Only the conditions can be numbers that JSON lacks.
fn Lists.new(tree: Record, text: [u8]) -> Lists {
  if tree.get("tree_param") is some(parameters)
      and members(parameters, "`tree_param`").get("size_leaf_vector") is some(size)
      and unquoted(size).int("size_leaf_vector", 0) > 1 {
    fail size.error("the layouts hold one score in a leaf, so `size_leaf_vector` can't be above 1")
  }

  left_children = tree.field("left_children")
  left = items(left_children, "left_children")
  node_count = copy left.size
  if node_count == 0 { fail left_children.error("this tree has no nodes") }

  has_types = tree.get("split_type") is not none
  Lists {
    left,
    right: parse_list(tree, "right_children", node_count),
    features: parse_list(tree, "split_indices", node_count),
    conditions: parse_list(tree, "split_conditions", node_count)
      .map(item => as_written(item, text)),
    defaults: parse_list(tree, "default_left", node_count),
    split_types: if has_types { parse_list(tree, "split_type", node_count) } else { none },
  }
}

// XGBoost's own rule for a row at one node.
spec fn Lists.step(self, at: Int, row: [F32]) -> Step? {
  left = try parsed_int((try @left.get(at)).text)
  written = @conditions[at].text
  condition = written.to_f32() else F32(try written.to_inf_or_nan())
  if left == -1 { return :score(condition) }

  value = try row.get(try parsed_int(@features[at].text))
  goes_left = if value.is_nan() {
    @defaults[at].text is "1" | "true"
  } else {
    not value >= condition
  }

  :go_to(if goes_left { left } else { try parsed_int(@right[at].text) })
}

spec fn Lists.steps(self, row: [F32]) -> [Step] {
  range_list(0, @left.size).map(at => @step(at, row) else :unreadable)
}

fn Lists.tree(self, index: Size, feature_count: FeatureCount) -> Tree {
  claim if succeeds {
    result.feature_count == feature_count and every row: [F32] {
      if row.size == feature_count { scores_as(@steps(row), result, row) }
    }
  }

  links = Links { tree: index, left: @left, right: @right }
  rebuilt = saved.rebuild(links, @left.size, feature_count, at => {
    @node(at, feature_count) catch mistake { fail saved.within("tree {index}, node {at}", mistake) }
  })

  prove every row: [F32] {
    if row.size == feature_count { scores_as(@steps(row), rebuilt.tree, row) }
  } by {
    saved_walks.same_steps_score_alike(rebuilt, row, @steps(row))
  }

  rebuilt.tree
}

fn Lists.node(self, at: Size, feature_count: FeatureCount) -> Node {
  require at < @left.size
  claim never panics
  claim if succeeds {
    every row: [F32] {
      if row.size == feature_count { takes_step(result, row, @step(at, row) else :unreadable) }
    }
  }

  if @left[at].text.to_int() == -1 { return :leaf(@conditions[at].score()) }

  left = @left[at].child_within(0, @left.size)
  right = @right[at].child_within(0, @left.size)
  if @split_types is some(types) { check_numerical(types[at]) }
  rule = Rule {
    feature: @features[at].feature_within(feature_count),
    threshold: @conditions[at].threshold(),
    missing: parse_default(@defaults[at]),
  }

  :split(rule, left, right)
}

fn check_numerical(split_type: Field) {
  if split_type.text == "1" { fail split_type.error(saved.categorical) }
  if split_type.text != "0" {
    fail split_type.error("the layouts can only hold a `split_type` of 0")
  }
}

fn parse_default(default_left: Field) -> Side {
  match default_left.text {
    "1" | "true" => :left
    "0" | "false" => :right
    else => fail default_left.error("`default_left` has to be 0, 1, false or true")
  }
}
