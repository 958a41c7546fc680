test "a batch keeps every row, in order" {
  count = each(0, 1, 4096, 4097, 8230)
  keys = List.filled_by(2 * count, index => slots.key_of(F32(index)))
  batch = Batch(2, keys)
  expect batch.row_count == count and batch.blocks.size == count.ceil_div(4096)
  expect batch.sample(count) == keys
}

test "a sample keeps the rows' order, and repeats none" {
  batch = Batch(1, List.filled_by(7, index => slots.key_of(F32(index))))
  count = each(0..7)
  chosen = batch.sample(count)
  expect chosen.size == count and chosen == batch.blocks[0].keys.filter(key => chosen.has(key))
  expect batch.sample(each(7, 100)) == batch.blocks[0].keys
}
