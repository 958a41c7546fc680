// Lemmas about the breadth-first layout.
part of breadth_first

// Whether a search has found each of these nodes once, from the root or one of the first `done`.
spec fn is_search(tree: Tree, origins: [Size], done: Int) -> Bool {
  0 <= done <= origins.size
    and origins.get(0) == 0
    and (every origin in origins { origin < tree.nodes.size })
    and (every b in 0..origins.size {
      every a in 0..b { origins[a] != origins[b] }
    })
    and every at in 1..origins.size {
      any parent in 0..done { has_child(tree.nodes[origins[parent]], origins[at]) }
    }
}

// No node has two parents, so the next one's children are new, and there's a cell for each.
proof fn search_goes_on(tree: Tree, origins: [Size], done: Int) {
  require is_search(tree, origins, done), done < origins.size
  claim match tree.nodes[origins[done]] {
    :leaf(_) => is_search(tree, origins, done + 1)
    :split(_, left, right) =>
      is_search(tree, origins + [left] + [right], done + 1) and origins.size + 2 <= tree.nodes.size
  }

  if tree.nodes[origins[done]] is :split(_, left, right) {
    pigeonhole_in_range(origins + [left] + [right], origin => origin, 0, tree.nodes.size)
  }
}

// Whether the children of the first `done` of these nodes are among them too.
spec fn has_children(tree: Tree, origins: [Size], done: Int) -> Bool {
  every at in 0..done {
    if origins.get(at) is some(origin) and tree.nodes.get(origin) is some(:split(_, left, right)) {
      is_listed(origins, 0, origins.size, left) and is_listed(origins, 0, origins.size, right)
    }
  }
}

// Every node but the root comes after a parent, so a search that has ended has missed none.
proof fn search_finds_all(tree: Tree, origins: [Size]) {
  require origins.get(0) == 0, has_children(tree, origins, origins.size)
  claim origins.size >= tree.nodes.size

  prove every node in 0..tree.nodes.size { is_listed(origins, 0, origins.size, node) } by {
    search_finds(tree, origins, node)
  }

  pigeonhole_in_range(
    range_list(0, tree.nodes.size),
    node => origins.find_where(origin => origin == node) else 0,
    0,
    origins.size,
  )
}

proof fn search_finds(tree: Tree, origins: [Size], node: Int) {
  require origins.get(0) == 0, has_children(tree, origins, origins.size)
  require 0 <= node < tree.nodes.size
  decreases node
  claim is_listed(origins, 0, origins.size, node)

  if node > 0 and tree.nodes.find_where(parent => has_child(parent, node)) is some(parent) {
    search_finds(tree, origins, parent)
  }
}

spec fn BreadthFirstTree.cell(self, at: Int) -> Cell {
  unpacked(@cells.get(at) else 0, @link_shift, @second_array.get(at))
}

spec fn BreadthFirstTree.splits_at(self, at: Int) -> Bool { @cell(at).word != leaf_flag }

// Whether a row that's at this cell will still reach its leaf.
spec fn BreadthFirstTree.is_on_way(self, at: Int, row: [Key]) -> Bool {
  0 <= at < @cells.size and leaf_for(@source, @origins[at], row) == leaf_for(@source, 0, row)
}

// The cell that a row goes to from this one. At a leaf, it stays.
spec fn BreadthFirstTree.next_cell(self, at: Int, row: [Key]) -> Int {
  cell = @cell(at)
  if not @splits_at(at) { return at }
  cell.link + turn(cell.word, cell.number, row.get(cell.word / lanes) else 0)
}

spec fn BreadthFirstTree.can_walk(self, tile: [Key]) -> Bool {
  tile.size == lanes * @source.feature_count
}

spec fn BreadthFirstTree.are_on_way(self, at: Lanes, tile: [Key]) -> Bool {
  every k in 0..lanes { @is_on_way(at[k], row_in(tile, k)) }
}

// Whether every row is before cell `end`, and any that's before cell `first` is at its leaf.
spec fn BreadthFirstTree.are_between(self, at: Lanes, first: Int, end: Int) -> Bool {
  every k in 0..lanes { at[k] < end and (at[k] >= first or not @splits_at(at[k])) }
}

spec fn BreadthFirstTree.is_top(self, top: [Slot; 32]) -> Bool {
  every at in 0..32 { top[at] == (@cells.get(at) else 0) }
}

// Whether the indexes from place `from` up to `to` rise, and are from `least` up to `end`.
spec fn is_rising(indexes: [Size], from: Int, to: Int, least: Int, end: Int) -> Bool {
  0 <= from and to <= indexes.size and every b in from..to {
    least <= indexes[b] < end and every a in from..b { indexes[a] < indexes[b] }
  }
}

spec fn is_listed(indexes: [Size], from: Int, to: Int, index: Int) -> Bool {
  any at in from..to { indexes.get(at) == index }
}

// A link doesn't disturb the word's low bits, and the feature is one that rows have.
proof fn cell_is_sound(tree: BreadthFirstTree, at: Int) {
  require 0 <= at < tree.cells.size

  spec word = word_of(tree.cells[at])
  claim is_split(word) == tree.splits_at(at) and word & 1 == tree.cell(at).word & 1
  claim asks_within(tree.cell(at).word, tree.source.feature_count)

  prove word & 3 == tree.cell(at).word & 3
}

proof fn step_stays_on_way(tree: BreadthFirstTree, at: Int, row: [Key]) {
  require tree.is_on_way(at, row)
  claim tree.is_on_way(tree.next_cell(at, row), row)
}

proof fn root_splits_unless_alone(tree: BreadthFirstTree) {
  claim tree.splits_at(0) == (tree.depth > 0)

  if tree.source.nodes.size > 1 { prove trees.has_parent(tree.source.nodes, 1) }
}
