import ./samples { packed_chains, split }

// Split k's left child is at offset 10 + k, and its right one at 20 + k. A none can't be read.
fn rebuilt(nodes: [Node?]) -> Rebuilt {
  left = List.filled_by(nodes.size, at => Field { offset: 10 + at, text: "L" })
  right = List.filled_by(nodes.size, at => Field { offset: 20 + at, text: "R" })
  rebuild(Links { tree: 7, left, right }, nodes.size, 1, at => {
    nodes[at] else fail Mistake { offset: at, message: "unreadable" }
  })
}

test "children are moved after their parents, and a node that isn't reached isn't read" {
  found =
    rebuilt([split(0, 1.0, 5, 3), :leaf(1.0), :leaf(2.0), :leaf(3.0), none, split(0, 2.0, 2, 1)])
  expect found.origins == [0, 5, 3, 2, 1]
  expect found.tree.nodes
    == [split(0, 1.0, 1, 2), split(0, 2.0, 3, 4), :leaf(3.0), :leaf(2.0), :leaf(1.0)]
  expect rebuilt([split(0, 1.0, 1, 2), :leaf(1.0), none]) fails Mistake { offset: 2, .. }
}

test "a node that's reached twice is blamed on the second link to it" {
  expect rebuilt([split(0, 1.0, 1, 1), :leaf(1.0)]) fails Mistake {
    offset: 20,
    message: "tree 7, node 0: child R is reached twice",
  }

  expect rebuilt([
    split(0, 1.0, 2, 1),
    :leaf(1.0),
    split(0, 1.0, each(0, 1, 2), 3),
    :leaf(1.0),
  ]) fails Mistake { offset: 12, message: "tree 7, node 2: child L is reached twice" }
}

fn grouped(classes: [Size], class_count: Int) -> List<Text> {
  all = packed_chains(List.filled_by(classes.size, index => index))
  by_class(all, classes, class_count, Field { offset: 0, text: "" })
    .map(ensemble => "{ensemble.name} {ensemble.depths()}")
}

test "each class is an ensemble of its own trees, in order" {
  expect grouped([0, 0], 1) == ["model [0, 1]"]
  expect grouped([1, 0, 1, 2], 3) == ["class0 [1]", "class1 [0, 2]", "class2 [3]"]
}

test "a class without trees is refused, however many there are" {
  expect grouped([], 1) fails Mistake { message: "class 0 has no trees", .. }
  expect grouped([0, 2], each(3, Int.max_value())) fails Mistake {
    message: "class 1 has no trees",
    ..,
  }
}
