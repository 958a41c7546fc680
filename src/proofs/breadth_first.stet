// Lemmas about the breadth-first layout.
part of breadth_first

// Whether a search has found each of these nodes once, from the root or one of the first `done`.
spec fn is_search(tree: Tree, origins: [Size], done: Int) -> Bool {
  0 <= done <= origins.size
    and origins.get(0) == 0
    and (every origin in origins { origin < tree.nodes.size })
    and (every b in 0..origins.size {
      every a in 0..b { origins[a] != origins[b] }
    })
    and every at in 1..origins.size {
      any parent in 0..done { has_child(tree.nodes[origins[parent]], origins[at]) }
    }
}

// No node has two parents, so the next one's children are new, and there's a cell for each.
proof fn search_goes_on(tree: Tree, origins: [Size], done: Int) {
  require is_search(tree, origins, done), done < origins.size
  claim match tree.nodes[origins[done]] {
    :leaf(_) => is_search(tree, origins, done + 1)
    :split(_, left, right) =>
      is_search(tree, origins + [left] + [right], done + 1) and origins.size + 2 <= tree.nodes.size
  }

  if tree.nodes[origins[done]] is :split(_, left, right) {
    prove every parent in 0..done {
      not has_child(tree.nodes[origins[parent]], left)
        and not has_child(tree.nodes[origins[parent]], right)
    } by {
      cases origins[parent] < origins[done]
    }

    prove every origin in origins { origin != left and origin != right }
    prove is_search(tree, origins + [left] + [right], done + 1)
    pigeonhole_in_range(origins + [left] + [right], origin => origin, 0, tree.nodes.size)
  }
}
