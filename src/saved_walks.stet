// What it means for a rebuilt tree to score a row as its saved lists do. Each reader says what its
// library's rule does with a row at each saved node, and the rest is the same for both.
import ./saved { Rebuilt }
import ./trees { Node, Tree, leaf_below }

pub spec type Step = score(F32) | go_to(Int) | unreadable

// The score that these steps lead to from saved node `at`, if it takes at most `limit` of them.
spec fn score_by(steps: [Step], at: Int, limit: Int) -> F32? {
  decreases limit

  if limit <= 0 { return none }
  match try steps.get(at) {
    :score(score) => score
    :go_to(next) => score_by(steps, next, limit - 1)
    :unreadable => none
  }
}

// Whether the steps lead from node 0 to a leaf, with the score that the plain walk gives the row.
pub spec fn scores_as(steps: [Step], tree: Tree, row: [F32]) -> Bool {
  row.size == tree.feature_count
    and identical(score_by(steps, 0, tree.nodes.size), some(leaf_below(tree, 0, row).score))
}

// Whether a node does this with the row.
pub spec fn takes_step(node: Node, row: [F32], step: Step) -> Bool {
  match node {
    :leaf(score) => step is :score(own) and identical(own, score)
    :split(rule, left, right) => rule.feature < row.size
      and step is :go_to(next)
      and next == if rule.side(row[rule.feature]) is :left { left } else { right }
  }
}

// Whether each node does with the row what its saved node does.
pub spec fn takes_steps(rebuilt: Rebuilt, row: [F32], steps: [Step]) -> Bool {
  rebuilt.origins.size == rebuilt.tree.nodes.size and every at, origin in rebuilt.origins {
    origin < steps.size
      and takes_step(as_saved(rebuilt.tree.nodes[at], rebuilt.origins), row, steps[origin])
  }
}

// The node, with its children's saved indexes.
spec fn as_saved(node: Node, origins: [Size]) -> Node {
  :split(rule, left, right) = node else return node
  :split(rule, origins.get(left) else -1, origins.get(right) else -1)
}

pub proof fn same_steps_score_alike(rebuilt: Rebuilt, row: [F32], steps: [Step]) {
  require row.size == rebuilt.tree.feature_count, takes_steps(rebuilt, row, steps)
  require rebuilt.origins[0] == 0
  claim scores_as(steps, rebuilt.tree, row)

  from_any_node(rebuilt, row, steps, 0, rebuilt.tree.nodes.size)
}

proof fn from_any_node(rebuilt: Rebuilt, row: [F32], steps: [Step], at: Int, limit: Int) {
  require row.size == rebuilt.tree.feature_count, takes_steps(rebuilt, row, steps)
  require 0 <= at < rebuilt.tree.nodes.size <= at + limit
  decreases limit
  claim identical(
    score_by(steps, rebuilt.origins[at], limit),
    some(leaf_below(rebuilt.tree, at, row).score),
  )

  if rebuilt.tree.nodes[at] is :split(_, left, right) {
    from_any_node(rebuilt, row, steps, left, limit - 1)
    from_any_node(rebuilt, row, steps, right, limit - 1)
  }
}
