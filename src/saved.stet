// What the readers of XGBoost's and LightGBM's saved models share.
import ./fields { Field, Mistake }
import ./models { Ensemble }
import ./packing { PackedTree }
import ./trees { FeatureCount, Node, Tree }

pub const categorical = "the layouts can't hold a categorical split"

// Fields that have names. One that's missing is blamed on `start`.
pub data Record { start: Field, entries: List<(Text, Field)> }

pub fn Record.get(self, key: Str) -> Field? {
  var found: Field? = none
  for (name, field) in @entries {
    if name != key { continue }
    if found is not none { fail field.error("`{key}` is repeated") }
    found = field
  }

  found
}

pub fn Record.field(self, key: Str) -> Field {
  @get(key) else fail @start.error("`{key}` is missing")
}

// A saved file's lines are long, so a message also says which tree or node it's about.
pub fn within(place: Str, mistake: Mistake) -> Mistake {
  Mistake { offset: mistake.offset, message: "{place}: {mistake.message}" }
}

pub fn describe_count(count: Size) -> Text { "the model has {count.with_noun("tree", "trees")}" }

// A tree's number in its file, and the fields that give each split's children.
pub data Links { tree: Size, left: [Field], right: [Field] }

// `origins` has the saved index of each of the tree's nodes.
pub data Rebuilt { tree: Tree, origins: List<Size> }

// Whether a node is the saved one, with its children numbered as in `origins`.
pub spec fn is_copy(node: Node, original: Node, origins: [Size]) -> Bool {
  :split(rule, left, right) = node else return identical(node, original)
  original is :split(saved_rule, saved_left, saved_right)
    and identical(rule, saved_rule)
    and origins.get(left) == saved_left
    and origins.get(right) == saved_right
}

// Numbers the nodes that node 0 reaches level by level, so that each comes after its parent. The
// others are never read. `node_at` has to check a split's feature and children.
pub fn rebuild(
  links: Links,
  node_count: Size,
  feature_count: FeatureCount,
  node_at: pure fn(Size) -> Node fails Mistake,
) -> Rebuilt fails Mistake {
  require node_count >= 1
  claim if succeeds {
    result.tree.feature_count == feature_count
      and result.origins.size == result.tree.nodes.size
      and result.origins[0] == 0
      and every at, origin in result.origins {
        origin < node_count
          and node_at(origin) returns original
          and is_copy(result.tree.nodes[at], original, result.origins)
      }
  }

  var nodes = List<Node>(), origins: List<Size> = [0], is_reached = List.filled(node_count, false)
  is_reached[0] = true
  while nodes.size < origins.size {
    invariant is_reached.size == node_count and every origin in origins { origin < node_count }
    invariant every done, made in nodes {
      node_at(origins[done]) returns original and is_copy(made, original, origins)
    }

    at = copy origins[nodes.size]
    node = node_at(at)
    :split(rule, left, right) = node else {
      nodes.push(node)
      continue
    }

    nodes.push(:split(rule, origins.size, origins.size + 1))
    if replace(edit is_reached[left], true) { fail reached_twice(links.tree, at, links.left[at]) }
    if replace(edit is_reached[right], true) { fail reached_twice(links.tree, at, links.right[at]) }
    origins.push(left)
    origins.push(right)
  }

  tree = Tree(nodes, feature_count) catch flaw {
    if flaw.problem is not :too_many_nodes { panic("the nodes are numbered as a tree's") }
    fail links.left[0].error("tree {links.tree} has too many nodes to number in 32 bits")
  }

  Rebuilt { tree, origins }
}

fn reached_twice(tree: Size, parent: Size, child: Field) -> Mistake {
  child.error("tree {tree}, node {parent}: child {child.text.utf8_lossy()} is reached twice")
}

// Those of the first `count` trees that are in this class, in order.
spec fn of_class(all: [PackedTree], classes: [Size], class: Int, count: Int) -> [PackedTree] {
  decreases count

  last = all.get(count - 1) else return []
  before = of_class(all, classes, class, count - 1)
  if classes.get(count - 1) == class { before + [last] } else { before }
}

// Makes an ensemble of each class's trees. `classes` has each tree's class, as `source` gives it.
pub fn by_class(
  take all: List<PackedTree>,
  classes: [Size],
  class_count: Int,
  source: Field,
) -> List<Ensemble> {
  require class_count >= 1, classes.size == all.size, classes.all(class => class < class_count)
  claim if succeeds {
    result.size == class_count and every class, ensemble in result {
      identical(ensemble.trees, of_class(old all, classes, class, classes.size))
    }
  }

  // The count comes from the file, so nothing is allocated for it.
  var groups = Map<Int, List<PackedTree>>()
  for index, tree in take all {
    invariant every class: Int {
      identical(groups.get(class) else [], of_class(old all, classes, class, index))
    }

    groups.get_or_insert(classes[index], []).push(tree)
  }

  var ensembles = List<Ensemble>()
  for class in 0..class_count {
    invariant ensembles.size == class and every done, ensemble in ensembles {
      identical(ensemble.trees, of_class(old all, classes, done, classes.size))
    }

    invariant every later in class..class_count {
      identical(groups.get(later) else [], of_class(old all, classes, later, classes.size))
    }

    own = groups.swap_remove(class) else fail source.error("class {class} has no trees")
    name: Text = if class_count == 1 { "model" } else { "class{class}" }
    ensembles.push(Ensemble { name, trees: own })
  }

  ensembles
}
