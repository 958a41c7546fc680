// Reads the text format that ensembles are exported in. README.md describes it.
import ./packing { PackedTree }
import ./trees { FeatureCount, Node, Rule, Side, Tree }

pub data Ensemble { name: Text, trees: List<PackedTree> }

// All of a model's ensembles score the same rows.
pub data Model { feature_count: FeatureCount, ensembles: List<Ensemble> }

// Lines are numbered from 1.
pub data BadLine { line: Int, message: Text }

// A line that isn't blank, without its comment.
data Line { number: Int, words: List<Str> }

// Gives out the lines that aren't blank. `next` is the one that hasn't been taken yet.
type Lines { all: List<Str>, read_count: Size = 0, next: Line? = none }

const name_bytes = ascii_set_where(c => c is 'a'..='z' | 'A'..='Z' | '0'..='9' | '_' | '-' | '.')

pub fn parse(text: Str) -> Model fails BadLine {
  var lines = Lines { all: text.lines() }
  _ = lines.advance()

  feature_count = parse_feature_count(edit lines)
  var ensembles = List<Ensemble>(), names = Set<Text>()
  while ensembles.is_empty() or lines.next is not none {
    header = lines.advance() else fail lines.ended_before("ensemble NAME")
    name = parse_name(header)
    if names.has(name) {
      fail header.error("there's already an ensemble named {name}")
    }

    names.add(name)
    ensembles.push(Ensemble { name, trees: parse_trees(edit lines, feature_count) })
  }

  Model { feature_count, ensembles }
}

pub fn Ensemble.depths(self) -> List<Size> { @trees.map(tree => tree.depth) }

// The depth of the deepest tree.
pub fn Ensemble.depth(self) -> Size { @depths().max() else 0 }

fn parse_feature_count(edit lines: Lines) -> FeatureCount {
  line = lines.advance() else fail lines.ended_before("features COUNT")
  ["features", word] = line.words else fail line.error("expected `features COUNT`")
  if word.to_int() is some(number) and FeatureCount.of(number) is some(count) { return count }
  fail line.error("the count of features has to be from 1 to {trees.max_features}")
}

fn parse_name(header: Line) -> Text {
  ["ensemble", name] = header.words else fail header.error("expected `ensemble NAME`")
  if name.skip(0, name_bytes) < name.size {
    fail header.error("a name can only have ASCII letters, digits, `_`, `-` and `.`")
  }

  name
}

// Reads one tree or more, up to the next ensemble.
fn parse_trees(edit lines: Lines, feature_count: FeatureCount) -> List<PackedTree> {
  var found = List<PackedTree>()
  while found.is_empty() or lines.next_starts_with("tree") {
    header = lines.advance() else fail lines.ended_before("tree")
    if header.words is not ["tree"] { fail header.error("expected `tree`") }
    found.push(packing.pack(parse_tree(edit lines, header, feature_count)))
  }

  found
}

fn parse_tree(edit lines: Lines, header: Line, feature_count: FeatureCount) -> Tree {
  var nodes = List<Node>(), line_numbers = List<Int>()
  while not lines.next_starts_with("tree") and not lines.next_starts_with("ensemble") {
    line = lines.advance() else break
    nodes.push(parse_node(line, nodes.size))
    line_numbers.push(line.number)
  }

  if nodes.is_empty() { fail header.error("this tree has no nodes") }
  Tree(nodes, feature_count) catch flaw {
    message = describe(flaw, line_numbers.size, feature_count)
    fail BadLine { line: line_numbers[flaw.node], message }
  }
}

fn describe(flaw: trees.Flaw, node_count: Size, feature_count: FeatureCount) -> Text {
  match flaw.problem {
    :child_outside(child) =>
      "child {child} is outside the tree, whose nodes are 0 to {node_count - 1}"
    :child_before_parent(child) => "child {child} has to come after its parent"
    :second_parent(child) => "child {child} already has a parent"
    :unknown_feature(feature) => "feature {feature} is outside 0 to {feature_count - 1}"
    :unreachable => "node {flaw.node} isn't the child of any node before it"
    :too_many_nodes => "the tree has too many nodes to number in 32 bits"
  }
}

fn parse_node(line: Line, index: Size) -> Node {
  if line.words[0].to_int() != index { fail line.error("expected node {index}") }

  match line.words[1..] {
    ["leaf", score] => :leaf(parse_score(line, score))
    ["split", feature, threshold, left, right, missing] => {
      rule = Rule {
        feature: parse_feature(line, feature),
        threshold: parse_threshold(line, threshold),
        missing: Side.from_name(missing)
          else fail line.error("the default direction has to be `left` or `right`"),
      }

      :split(rule, parse_child(line, left), parse_child(line, right))
    }
    else => fail line.error("expected `leaf SCORE` or `split FEATURE THRESHOLD LEFT RIGHT DEFAULT`")
  }
}

fn parse_score(line: Line, word: Str) -> F32 {
  word.to_f32() else fail line.error("the score isn't a finite 32-bit float")
}

fn parse_feature(line: Line, word: Str) -> u32 {
  if word.to_int() is some(number) and u32.of(number) is some(feature) { return feature }
  fail line.error("the feature isn't a column's index")
}

// An infinite threshold is how exporters write a split that only asks whether a value is missing.
fn parse_threshold(line: Line, word: Str) -> F32 {
  if word.to_f32() is some(threshold) { return threshold }
  if word.bytes.to_inf_or_nan() is some(special) and not special.is_nan() { return F32(special) }
  fail line.error("the threshold isn't a 32-bit float")
}

fn parse_child(line: Line, word: Str) -> Int {
  word.to_int() else fail line.error("a child isn't the index of a node in the tree")
}

fn Line.error(self, message: Str) -> BadLine { BadLine { line: @number, message } }

// Takes the next line, and finds the one after it.
fn Lines.advance(edit self) -> Line? {
  taken = @next.take()
  while @next is none and @read_count < @all.size {
    (content, _) = @all[@read_count].cut('#')
    @read_count += 1
    if not content.is_blank() {
      @next = Line { number: @read_count, words: content.words().list() }
    }
  }

  taken
}

fn Lines.next_starts_with(self, word: Str) -> Bool { @next is some(line) and line.words[0] == word }

fn Lines.ended_before(self, expected: Str) -> BadLine {
  BadLine { line: @all.size + 1, message: "expected `{expected}`, but the file ends" }
}
