import random
import ./samples { chain, packed_chains }

fn all_bytes(trees: [PackedTree]) -> List<Int?> {
  Layout.all.map(layout => bytes_of(Ensemble { name: "a", trees }, layout))
}

test "each tree is padded to its own depth" {
  expect all_bytes(packed_chains([0])) == [24, 8, 8]
  expect all_bytes(packed_chains([1, 3])) == [240, 80, 144]
}

test "the complete layout has no size once any tree is deeper than 30" {
  expect all_bytes(packed_chains([30, 30]))[2] == 34_359_738_352
  expect all_bytes(packed_chains(each([31, 1], [1, 31]))) == [1584, 528, none]
}

// With 2^18 features, a word has room to link 256 nodes, and with one more, 128.
test "a breadth-first node takes 12 bytes only in a tree that needs the second array" {
  bytes = [(127, 1 << 18), (128, 1 << 18), (63, (1 << 18) + 1), (64, (1 << 18) + 1)].map(
    ((depth, features)) => tree_bytes(
      packing.pack(Tree(chain(depth).nodes, features)),
      :breadth_first,
    )
  )

  expect bytes == [8 * 255, 12 * 257, 8 * 127, 12 * 129]
}

fn rounded_up(count: Int) -> Int {
  var power = 1
  while power < count { power *= 2 }
  power
}

test "the sizes are what README.md's rules give" (seed: u64) {
  var rng = random.new(seed)
  features = (1 << (18 + rng.below(6))) + rng.below(3) - 1
  sources = List.filled_by(3, k => Tree(samples.random_tree(edit rng, 2 + 4 * k).nodes, features))

  var linked = 0, breadth = 0, padded = 0
  for tree in sources {
    has_second_array = rounded_up(tree.nodes.size) * rounded_up(features) > 2.pow(26)
    linked += 24 * tree.nodes.size
    breadth += (if has_second_array { 12 } else { 8 }) * tree.nodes.size
    padded += 8 * (2.pow(tree.depth + 1) - 1)
  }

  expect all_bytes(sources.map(packing.pack)) == [linked, breadth, padded]
}
