// Reads the text that LightGBM saves a model as. README.md says which of its fields count.
import parallel
import ./fields { Field, Mistake }
import ./models { Model }
import ./packing
import ./saved { Links, Record }
import ./saved_walks { Step, scores_as, takes_step }
import ./thresholds
import ./trees { FeatureCount, Node, Rule, Side, Tree }

// A tree's lists, which have an item for each split or for each leaf.
data Lists {
  features: List<Field>,
  thresholds: List<Field>,
  decisions: List<Field>,
  left: List<Field>,
  right: List<Field>,
  scores: List<Field>,
}
  where features.size == thresholds.size == decisions.size == left.size == right.size
    and scores.size == left.size + 1

pub fn is_model(text: [u8]) -> Bool {
  text.starts_with("tree\nversion=") or text.starts_with("tree\r\nversion=")
}

pub fn parse(text: [u8]) -> Model fails Mistake {
  starts = section_starts(text)
  header = parse_record(text[..starts[0]], 0)
  feature_count =
    header.field("max_feature_idx").int("max_feature_idx", 0, trees.max_features - 1) + 1
  feature_names = parse_names(header, feature_count)
  per_iteration = header.field("num_tree_per_iteration")
  class_count = per_iteration.int("num_tree_per_iteration", 1)

  tree_count = starts.size - 1
  check_tree_sizes(header, tree_count)
  if tree_count % class_count != 0 {
    fail per_iteration.error(
      "{saved.describe_count(tree_count)}, which isn't a multiple of its "
        + "`num_tree_per_iteration` of {class_count}"
    )
  }

  found = parallel.filled_by(tree_count, index => {
    section = parse_record(text[..starts[index + 1]], starts[index])
    lists = Lists(section, index) catch mistake { fail saved.within("tree {index}", mistake) }
    packing.pack(lists.tree(index, feature_count))
  })

  classes = List<Size>.filled_by(found.size, index => index % class_count)
  ensembles = saved.by_class(found, classes, class_count, per_iteration)
  Model { feature_count, ensembles, feature_names }
}

fn check_tree_sizes(header: Record, tree_count: Size) {
  list = header.get("tree_sizes") else return
  listed = list.text.words().count()
  if listed != tree_count {
    items = listed.with_noun("item", "items")
    fail list.error("`tree_sizes` has {items}, but {saved.describe_count(tree_count)}")
  }
}

fn parse_names(header: Record, feature_count: FeatureCount) -> List<List<u8>> {
  list = header.get("feature_names") else return []
  names = list.text.split(' ').filter(name => not name.is_empty())
  if not names.is_empty() and names.size != feature_count {
    fail list.wrong_length("feature_names", names.size, feature_count)
  }

  // These are what LightGBM makes up when it's given no names.
  if every index, name in names { name == "Column_{index}" } { return [] }
  names.map(name => copy name)
}

// The offset of each `Tree=` line, and last that of `end of trees`. Nothing after that is read.
fn section_starts(text: [u8]) -> List<Size> {
  var starts = List<Size>(), offset = 0
  for line in text.split('\n') {
    if line.trim_end() == "end of trees" { return starts + [offset] }
    if line.starts_with("Tree=") { starts.push(offset) }
    offset += line.size + 1
  }

  fail Mistake { offset: text.size, message: "expected `end of trees`, but the file ends" }
}

// Reads the `key=value` lines from `start` to the end of the text.
fn parse_record(text: [u8], start: Size) -> Record {
  var entries = List<(Text, Field)>(), offset = copy start
  for line in text[start..].split('\n') {
    if line.trim_end().cut('=') is (key, some(value)) {
      entries.push((key.utf8_lossy(), Field { offset, text: value }))
    }

    offset += line.size + 1
  }

  Record { start: Field { offset: start, text: text[start..].cut('\n').0.trim_end() }, entries }
}

// A list that should be empty may be left out.
fn parse_list(section: Record, key: Str, size: Int) -> List<Field> {
  if size == 0 and section.get(key) is none { return [] }

  field = section.field(key)
  items = field.text.words().map(word => Field { offset: field.offset, text: word })
  if items.size != size { fail field.wrong_length(key, items.size, size) }
  items
}

fn Lists.new(section: Record, index: Size) -> Lists {
  // If a tree were lost, those after it would be put in the wrong classes.
  if section.start.text != "Tree={index}" { fail section.start.error("expected `Tree={index}`") }

  if section.get("is_linear") is some(linear) and linear.text != "0" {
    fail linear.error("the layouts can't hold a linear tree, so `is_linear` has to be 0")
  }

  leaf_count = section.field("num_leaves").int("num_leaves", 1)
  Lists {
    features: parse_list(section, "split_feature", leaf_count - 1),
    thresholds: parse_list(section, "threshold", leaf_count - 1),
    decisions: parse_list(section, "decision_type", leaf_count - 1),
    left: parse_list(section, "left_child", leaf_count - 1),
    right: parse_list(section, "right_child", leaf_count - 1),
    scores: parse_list(section, "leaf_value", leaf_count),
  }
}

// LightGBM's own rule for a row at one node.
spec fn Lists.step(self, at: Int, row: [F32]) -> Step? {
  if @scores.get(at - @left.size) is some(leaf) { return :score(try leaf.text.to_f32()) }

  value = try row.get(try parsed_int((try @features.get(at)).text))
  limit = try (@thresholds[at].text.to_float() else @thresholds[at].text.to_inf_or_nan())
  decision = try parsed_int(@decisions[at].text)
  goes_left = if not value.is_nan() {
    F64(value) <= limit
  } else {
    decision == 10 or (decision != 8 and 0.0 <= limit)
  }

  child = try parsed_int(if goes_left { @left[at].text } else { @right[at].text })
  :go_to(if child >= 0 { child } else { @left.size + (-child - 1) })
}

spec fn Lists.steps(self, row: [F32]) -> [Step] {
  range_list(0, @left.size + @scores.size).map(at => @step(at, row) else :unreadable)
}

// The nodes are numbered with the splits first and then the leaves, so node 0 is always the root.
fn Lists.tree(self, index: Size, feature_count: FeatureCount) -> Tree {
  claim if succeeds {
    result.feature_count == feature_count and every row: [F32] {
      if row.size == feature_count { scores_as(@steps(row), result, row) }
    }
  }

  links = Links { tree: index, left: @left, right: @right }
  rebuilt = saved.rebuild(links, @left.size + @scores.size, feature_count, at => {
    @node(at, feature_count) catch mistake {
      name = if at < @left.size { "node {at}" } else { "leaf {at - @left.size}" }
      fail saved.within("tree {index}, {name}", mistake)
    }
  })

  // LightGBM doesn't leave pruned nodes behind, so this is damage.
  if rebuilt.origins.size < @left.size + @scores.size {
    fail @left[0].error("tree {index}: the root doesn't reach all {@scores.size} leaves")
  }

  prove every row: [F32] {
    if row.size == feature_count { scores_as(@steps(row), rebuilt.tree, row) }
  } by {
    saved_walks.same_steps_score_alike(rebuilt, row, @steps(row))
  }

  rebuilt.tree
}

fn Lists.node(self, at: Size, feature_count: FeatureCount) -> Node {
  claim if succeeds {
    every row: [F32] {
      if row.size == feature_count { takes_step(result, row, @step(at, row) else :unreadable) }
    }
  }

  if at >= @left.size { return :leaf(@scores[at - @left.size].score()) }

  default = parse_default(@decisions[at])
  limit = parse_limit(@thresholds[at])
  rule = Rule {
    feature: @features[at].feature_within(feature_count),
    threshold: thresholds.above(limit),
    missing: default else if 0.0 <= limit { :left } else { :right },
  }

  :split(rule, @child(@left[at]), @child(@right[at]))
}

fn Lists.child(self, field: Field) -> Int {
  child = field.child_within(-@scores.size, @left.size)
  if child >= 0 { child } else { @left.size - child - 1 }
}

// The side that a missing feature takes, or none if it goes where 0 would.
fn parse_default(decision: Field) -> Side? {
  match decision.text.to_int() {
    some(0 | 2) => none
    some(8) => Side.right
    some(10) => Side.left
    some(odd) if odd % 2 != 0 => fail decision.error(saved.categorical)
    else => fail decision.error("the layouts can only hold a `decision_type` of 0, 2, 8 or 10")
  }
}

fn parse_limit(threshold: Field) -> F64 {
  limit = threshold.text.to_float() else threshold.text.to_inf_or_nan()
  if limit is some(number) and not number.is_nan() { return number }
  fail threshold.error("the threshold isn't a 64-bit float")
}
