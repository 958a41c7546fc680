test "a block gives its rows back, at each edge of a tile" {
  count = each(1, 15, 16, 31, 32, 63, 64, 65, 130)
  feature_count = each(1, 3)
  block =
    Block(feature_count, List.filled_by(count * feature_count, index => slots.key_of(F32(index))))
  expect block.row_count == count and block.is_tiled() == (count >= 16)
  for row in 0..count {
    for feature in 0..feature_count {
      expect block.value(row, feature) == F32(row * feature_count + feature)
    }
  }
}

test "wider rows get smaller blocks, down to one tile" {
  expect [1, 256, 1024, 1 << 24].map(count => capacity(count)) == [4096, 4096, 1024, 64]
}
