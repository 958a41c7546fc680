import ./formats { complaint }
import ./inputs { BadLine }
import ./samples { lopsided }

const two_ensembles = """
  # Exported for the tests.
  features 2

  ensemble first
  tree
  0 split 0 0.5 1 2 left  # the root
  1 leaf 10
  2 split 1 2 3 4 right
  3 leaf 30
  4 leaf 4e1
  tree
    0 leaf -1.5

  ensemble second
  tree
  0 split 1 inf 2 1 right
  1 leaf 1
  2 leaf 2
  """

// The first node is on line 4.
fn with_nodes(nodes: Str) -> Text { "features 2\nensemble a\ntree\n{nodes}" }

test "reads ensembles, with comments, blank lines and either line ending" {
  model = formats.parse(two_ensembles.replace("\n", each("\n", "\r\n")))
  expect model.feature_count == 2
  expect model.ensembles.map(ensemble => "{ensemble.name} {ensemble.trees.size} {ensemble.depth()}")
    == ["first 2 2", "second 1 1"]
  expect model.ensembles[0].trees[0].unpack().nodes == lopsided().nodes
  expect model.ensembles[0].trees[1].unpack().nodes == [:leaf(-1.5)]
  expect model.ensembles[1].trees[0].unpack().nodes[0]
    == samples.split(1, F32.infinity(), 2, 1, :right)
}

test "a child outside the tree is rejected with its node's line" (gaps: [u8; 3], child: Int) {
  if 0 <= child < 5 { return }
  filler = gaps.map(gap => "# comment\n\n".repeat(gap % 4))
  children = each("{child} 4", "3 {child}")
  text = with_nodes("0 leaf 0\n{filler[0]}tree\n0 split 0 0 1 2 left\n{filler[1]}1 leaf 0\n")
    + "2 split 0 0 {children} left\n{filler[2]}3 leaf 0\n4 leaf 0\ntree\n0 leaf 0\n"
  line = 8 + 2 * (gaps[0] % 4 + gaps[1] % 4)
  expect complaint(text) == "{line}: child {child} is outside the tree, whose nodes are 0 to 4"
}

test "a node that can't be read is rejected with its line" {
  expect complaint(with_nodes("1 leaf 0")) == "4: expected node 0"
  expect complaint(with_nodes(each("0", "0 leaf", "0 leaf 1 2", "0 split 0 0 1 2")))
    == "4: expected `leaf SCORE` or `split FEATURE THRESHOLD LEFT RIGHT DEFAULT`"
  expect complaint(with_nodes("0 leaf {each("x", "nan", "inf", "1e39")}"))
    == "4: the score isn't a finite 32-bit float"
  expect complaint(with_nodes("0 split {each("x", "-1", "4294967296")} 0 1 2 left"))
    == "4: the feature isn't a column's index"
  expect complaint(with_nodes("0 split 0 {each("x", "nan", "1e39")} 1 2 left"))
    == "4: the threshold isn't a 32-bit float"
  expect complaint(with_nodes("0 split 0 0 1 {each("x", "2.0", "99999999999999999999")} left"))
    == "4: a child isn't the index of a node in the tree"
  expect complaint(with_nodes("0 split 0 0 1 2 up"))
    == "4: the default direction has to be `left` or `right`"
}

test "nodes that aren't a tree are rejected with the line of the one at fault" {
  expect complaint(with_nodes("0 split 2 0 1 2 left\n1 leaf 0\n2 leaf 0"))
    == "4: feature 2 is outside 0 to 1"
  expect complaint(with_nodes("0 split 0 0 1 2 left\n1 split 0 0 0 2 left\n2 leaf 0"))
    == "5: child 0 has to come after its parent"
  expect complaint(with_nodes("0 split 0 0 1 1 left\n1 leaf 0"))
    == "4: child 1 already has a parent"
  expect complaint(with_nodes("0 leaf 0\n1 leaf 0"))
    == "5: node 1 isn't the child of any node before it"
}

test "a missing or wrong header is rejected" {
  expect complaint("") == "1: expected `features COUNT`, but the file ends"
  expect complaint("ensemble a") == "1: expected `features COUNT`"
  expect complaint("features {each("0", "x", "16777217")}")
    == "1: the count of features has to be from 1 to 16777216"
  expect complaint("features 1\n") == "2: expected `ensemble NAME`, but the file ends"
  expect complaint("features 1\ntree") == "2: expected `ensemble NAME`"
  expect complaint("features 1\nensemble a,b")
    == "2: a name can only have ASCII letters, digits, `_`, `-` and `.`"
  expect complaint("features 1\nensemble a") == "3: expected `tree`, but the file ends"
  expect complaint("features 1\nensemble a\nensemble b") == "3: expected `tree`"
  expect complaint(with_nodes("tree\n0 leaf 0")) == "3: this tree has no nodes"
  expect complaint(with_nodes("0 leaf 0\nensemble a")) == "5: there's already an ensemble named a"
}

test "the first mistake is the one reported, whether it's in a tree or between trees" {
  bad_tree = "0 leaf 0\ntree\n0 leaf x\ntree\n1 leaf 0\n"
  expect complaint(with_nodes(bad_tree + "ensemble a"))
    == "6: the score isn't a finite 32-bit float"
  expect complaint(with_nodes("0 leaf 0\ntree 2\n" + bad_tree)) == "5: expected `tree`"
}

test "a tree ends at the next one, wherever that falls and however it's written" {
  filler = "0".repeat(each(0..140))
  for header in ["tree", " tree", "tree# next", "\u{a0}\ntree\r"] {
    model = formats.parse("\u{feff}" + with_nodes("0 leaf {filler}1\n{header}\n0 leaf {filler}2"))
    expect model.ensembles[0].trees.map(tree => copy tree.unpack().nodes)
      == [[:leaf(1.0)], [:leaf(2.0)]]
  }
}

test "only a comment can have bytes that aren't UTF-8" {
  expect formats.parse(concat([with_nodes("0 leaf 1 # "), [0xff]])).ensembles.size == 1
  expect formats.parse(concat([with_nodes("0 leaf 1\n"), [0xff]])) fails BadLine { line: 5, .. }
}
