// Reads a model in treebench's own format, which README.md describes.
import masks
import parallel
import ./fields { Field, Mistake, starts_line }
import ./models { Ensemble, Model }
import ./packing
import ./trees { FeatureCount, Node, Rule, Side, Tree }

// A line that isn't blank, without its comment.
data Line { offset: Size, words: List<[u8]> }

// Goes through the lines that aren't blank. `line` is the current one, and has no words at the end.
type Lines { text: [u8], next_offset: Size, line: Line }

// Where a tree's `tree` line is, and where its nodes' lines start and end.
data Section { header: Size, start: Size, end: Size }

// All of a model but its nodes. `ensembles` has each one's name, and its first tree's section.
data Outline {
  feature_count: FeatureCount = 1,
  ensembles: List<(Text, Size)> = [],
  sections: List<Section> = [],
}

const content_ends = ascii_set("#\n")
const name_bytes = ascii_set_where(c => c is 'a'..='z' | 'A'..='Z' | '0'..='9' | '_' | '-' | '.')

// The words from this offset to the end of its line, without any comment.
spec fn words_at(text: [u8], offset: Int) -> [[u8]] {
  require 0 <= offset <= text.size

  rest = text[offset..]
  rest[..rest.find_where(byte => byte == '#' or byte == '\n') else rest.size].word_list()
}

// Whether a line's words have this node's index, and a split's children.
spec fn declares(words: [[u8]], index: Int, node: Node) -> Bool {
  words.size >= 1
    and parsed_int(words[0]) == index
    and if node is :split(_, left, right) {
      words.size == 7 and parsed_int(words[4]) == left and parsed_int(words[5]) == right
    }
}

// Finds the trees first, so that their nodes can be read on all cores.
pub fn parse(text: [u8]) -> Model fails Mistake {
  var outline = Outline {}, outline_mistake: Mistake? = none
  outline.read(text) catch mistake { outline_mistake = mistake }

  // The trees that were found come before that mistake, so one of theirs is reported first.
  var found = parallel.map(
    outline.sections,
    section => packing.pack(parse_tree(text, section, outline.feature_count)),
  )
  if outline_mistake is some(mistake) { fail mistake }

  var ensembles = List<Ensemble>()
  for (name, first) in reverse outline.ensembles {
    ensembles.push(Ensemble { name, trees: found.split_off(first) })
  }

  ensembles.reverse()
  Model { feature_count: outline.feature_count, ensembles }
}

fn Outline.read(edit self, text: [u8]) fails Mistake {
  var lines = Lines(text, 0), names = Set<Text>()
  @feature_count = parse_feature_count(lines.current("features COUNT"))
  lines.advance()

  while names.is_empty() or not lines.is_at_end() {
    name = parse_name(lines.current("ensemble NAME"))
    if names.has(name) {
      fail lines.line.error("there's already an ensemble named {name}")
    }

    names.add(name)
    @ensembles.push((name, @sections.size))
    lines.advance()
    @sections.push(lines.skip_tree())
    while lines.is_at("tree") { @sections.push(lines.skip_tree()) }
  }
}

fn parse_feature_count(line: Line) -> FeatureCount {
  ["features", word] = line.words else fail line.error("expected `features COUNT`")
  if word.to_int() is some(number) and FeatureCount.of(number) is some(count) { return count }
  fail line.error("the count of features has to be from 1 to {trees.max_features}")
}

fn parse_name(header: Line) -> Text {
  ["ensemble", name] = header.words else fail header.error("expected `ensemble NAME`")
  if name.skip(0, name_bytes) < name.size {
    fail header.error("a name can only have ASCII letters, digits, `_`, `-` and `.`")
  }

  name.utf8_lossy()
}

// Moves from a `tree` line to the next tree or ensemble.
fn Lines.skip_tree(edit self) -> Section {
  if @current("tree").words is not ["tree"] { fail @line.error("expected `tree`") }

  header = copy @line.offset
  start = copy @next_offset
  loop {
    @next_offset = skip_numbered_lines(@text, @next_offset)
    @advance()
    if @is_at_end() or @is_at("tree") or @is_at("ensemble") {
      return Section { header, start, end: @line.offset }
    }
  }
}

// From the start of one line, returns the start of the first that doesn't begin with a digit.
simd fn skip_numbered_lines(text: [u8], start: Size) -> Size {
  if text.get(start) is not some('0'..='9') { return start }

  var at = start
  while at + 65 <= text.size {
    found = masks.bitmask_x64(k => (text[at + k] == '\n') & (not text[at + k + 1].is_digit()))
    if found != 0 { return at + masks.first_set_bit(found) + 1 }
    at += 64
  }

  for end in at + 1..text.size {
    if text[end - 1] == '\n' and not text[end].is_digit() { return end }
  }

  text.size
}

fn parse_tree(text: [u8], section: Section, feature_count: FeatureCount) -> Tree {
  // The first node with a child outside the tree is blamed, by the offset of its own line.
  claim if parse_nodes(text[..section.end], section.start) returns (nodes, offsets)
      and nodes.find_where(node => trees.points_outside(node, nodes.size)) is some(first) {
    fails Mistake { offset, .. } and offset == offsets[first]
  }

  (nodes, offsets) = parse_nodes(text[..section.end], section.start)
  if nodes.is_empty() {
    fail Mistake { offset: section.header, message: "this tree has no nodes" }
  }

  Tree(nodes, feature_count) catch flaw {
    fail Mistake {
      offset: offsets[flaw.node],
      message: describe(flaw, offsets.size, feature_count),
    }
  }
}

// Returns the nodes from `start` to the end of the text, and the offset of each one's line.
fn parse_nodes(text: [u8], start: Size) -> (List<Node>, List<Size>) {
  claim if succeeds { are_lines_of(text, start, result.1, result.0) }

  var lines = Lines(text, start)
  var nodes = List<Node>()
  var offsets = List<Size>()
  while not lines.is_at_end() {
    invariant lines.text == text
      and lines.is_in_step(start)
      and are_lines_of(text, start, offsets, nodes)

    nodes.push(parse_node(lines.line, nodes.size))
    offsets.push(lines.line.offset)
    lines.advance()
  }

  (nodes, offsets)
}

spec fn are_lines_of(text: [u8], start: Int, offsets: [Size], nodes: [Node]) -> Bool {
  offsets.size == nodes.size and every index, offset in offsets {
    offset < text.size
      and (offset == start or starts_line(text, offset))
      and declares(words_at(text, offset), index, nodes[index])
  }
}

fn describe(flaw: trees.Flaw, node_count: Size, feature_count: FeatureCount) -> Text {
  match flaw.problem {
    :child_outside(child) => "{fields.child_outside(child)}, whose nodes are 0 to {node_count - 1}"
    :child_before_parent(child) => "child {child} has to come after its parent"
    :second_parent(child) => "child {child} already has a parent"
    :unknown_feature(feature) => fields.feature_outside(feature, feature_count)
    :unreachable => "node {flaw.node} isn't the child of any node before it"
    :too_many_nodes => "the tree has too many nodes to number in 32 bits"
  }
}

fn parse_node(line: Line, index: Size) -> Node {
  claim if succeeds { declares(line.words, index, result) }

  if line.words[0].to_int() != index { fail line.error("expected node {index}") }

  match line.words[1..] {
    ["leaf", score] => :leaf(line.field(score).score())
    ["split", feature, threshold, left, right, missing] => {
      rule = Rule {
        feature: line.field(feature).feature(),
        threshold: line.field(threshold).threshold(),
        missing: parse_side(line.field(missing)),
      }

      :split(rule, line.field(left).child(), line.field(right).child())
    }
    else => fail line.error("expected `leaf SCORE` or `split FEATURE THRESHOLD LEFT RIGHT DEFAULT`")
  }
}

fn parse_side(default: Field) -> Side {
  match default.text {
    "left" => :left
    "right" => :right
    else => fail default.error("the default direction has to be `left` or `right`")
  }
}

fn Line.field(self, word: [u8]) -> Field { Field { offset: @offset, text: word } }

fn Line.error(self, message: Str) -> Mistake { Mistake { offset: @offset, message } }

// Whether `line` has the words of the line at its offset, and the next offset starts a line too.
spec fn Lines.is_in_step(self, start: Int) -> Bool {
  @line.words.is_empty()
    or (@line.offset < @text.size
      and (@line.offset == start or starts_line(@text, @line.offset))
      and @line.words == words_at(@text, @line.offset)
      and (@next_offset >= @text.size or starts_line(@text, @next_offset)))
}

// Starts at the first line from `offset` on.
fn Lines.new(text: [u8], offset: Size) -> Lines {
  claim result.text == text and result.is_in_step(offset)

  var lines = Lines { text, next_offset: offset, line: Line { offset, words: [] } }
  lines.advance()
  lines
}

fn Lines.advance(edit self) {
  claim @text == old @text and @is_in_step(old @next_offset)
  claim if old @next_offset >= @text.size { @line.words.is_empty() }

  @line.words.clear()
  while @next_offset < @text.size {
    invariant @line.words.is_empty() and @next_offset >= old @next_offset
    invariant @next_offset == old @next_offset
      or @next_offset >= @text.size
      or starts_line(@text, @next_offset)

    rest = @text[@next_offset..]
    content = rest[..rest.find_in_or_end(content_ends)]
    @line.offset = @next_offset
    @next_offset += min(content.size + rest[content.size..].find_or_end('\n') + 1, rest.size)

    // Only the rare line that doesn't begin with a digit has to be decoded, to see if it's blank.
    if content.first() is some('0'..='9') or not content.utf8_lossy().is_blank() {
      for word in content.words() {
        invariant @line.words + _rest.remaining() == content.word_list()

        @line.words.push(word)
      }

      return
    }
  }

  @line.offset = @text.size
}

fn Lines.is_at_end(self) -> Bool { @line.words.is_empty() }

fn Lines.is_at(self, word: Str) -> Bool { @line.words.first() is some(first) and first == word }

fn Lines.current(self, expected: Str) -> read Line {
  if @is_at_end() { fail @line.error("expected `{expected}`, but the file ends") }
  @line
}
