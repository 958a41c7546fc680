fn read(width: FeatureCount, lines: [Str]) -> Batch {
  var keys = List<Key>()
  for line in lines { parse_row(line, width, edit keys) }
  Batch(width, keys)
}

fn Batch.row(self, index: Size) -> List<F32> { @blocks[0].row(index) }

test "reads numbers, with or without spaces around them" {
  batch = read(3, ["1,-2.5,3e2", " 4 ,\tinf,-inf"])
  expect batch.row_count == 2
  expect batch.row(0) == [1.0, -2.5, 300.0]
  expect batch.row(1) == [4.0, F32.infinity(), -F32.infinity()]
}

test "an empty field and NaN are both missing" {
  expect read(4, [", ,nan,NaN"]).row(0).all(value => value.is_nan())
  expect read(1, [""]).row(0)[0].is_nan()
}

test "a row of the wrong width, or with a field that isn't a float, is rejected" {
  expect read(2, ["1"]) fails :wrong_width(1, 2)
  expect read(2, [""]) fails :wrong_width(1, 2)
  expect read(2, ["1,2,"]) fails :wrong_width(3, 2)
  expect read(2, ["1,{each("age", "1e39", "1 2")}"]) fails :bad_field(2)
}

test "a batch keeps every row, in order" {
  count = each(0, 1, 4096, 4097, 8230)
  keys = List.filled_by(2 * count, index => slots.key_of(F32(index)))
  batch = Batch(2, keys)
  expect batch.row_count == count and batch.blocks.size == count.ceil_div(4096)
  expect batch.sample(count) == keys
}

test "a sample is spread over all the rows, and repeats none" {
  batch = read(1, ["0", "1", "2", "3", "4", "5", "6"])
  expect batch.sample(3).map(slots.value_of) == [0.0, 2.0, 4.0]
  expect batch.sample(each(7, 100)) == batch.blocks[0].keys
}
