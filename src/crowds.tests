import ./trees

test "a crowd of any size is divided with no member lost" (goes_right: List<Bool>, extra: u8) {
  sides = goes_right.first_items(4000) + List.filled(32, extra % 2 == 0)
  block = Block(1, sides.map(is_right => slots.key_of(if is_right { 1.0 } else { 0.0 })))
  split = slots.of_rule(trees.Rule { feature: 0, threshold: 0.5, missing: :left })

  for size in min_size..=min(sides.size, 70) {
    from = List.filled_by(size, row => member(block, row))
    var to = List.filled(size, Member.max_value())
    lefts = divide(split, block.keys, from, edit to)
    expect to[..lefts].sorted() == from.filter(member => not sides[row_of(member)])
    expect to[lefts..].sorted() == from.filter(member => sides[row_of(member)])
  }
}
