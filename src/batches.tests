import ./samples { keys_in }

test "a batch keeps every row, in order" {
  count = each(0, 1, 4096, 4097, 8230)
  keys = List.filled_by(2 * count, index => slots.key_of(F32(index)))
  batch = Batch(2, keys)
  expect batch.row_count == count and batch.blocks.size == count.ceil_div(4096)
  expect keys_in(batch) == keys
}

test "a sample keeps the rows' order, and repeats none" {
  batch = Batch(1, List.filled_by(7, index => slots.key_of(F32(index))))
  count = each(0..7)
  chosen = keys_in(batch.select(batch.sample(count), [0]))
  expect chosen.size == count and chosen == batch.blocks[0].keys.filter(key => chosen.has(key))
  expect keys_in(batch.select(batch.sample(each(7, 100)), [0])) == batch.blocks[0].keys
}

test "selected rows are held just as if they'd been read, at each edge of a tile and a block" {
  batch = Batch(3, List.filled_by(3 * 4110, index => Key(index + 1)))
  places = batch.sample(each(0, 1, 15, 16, 64, 65, 4096, 4097, 4110))
  starts = places.map(place => 3 * (4096 * place.block + place.row))
  features = List<u32>.filled_by(each(1, 3), kept => u32(2 - kept))
  keys = starts.flat_map(start => features.map(feature => Key(start + feature + 1)))
  expect batch.select(places, features) == Batch(features.size, keys)
}
