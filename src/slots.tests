import ./trees { Side }

const edges: List<F32> = [
  F32.nan(),
  -F32.infinity(),
  F32.min_value(),
  -1e-45,
  -0.0,
  0.0,
  1e-45,
  F32.max_value(),
  F32.infinity(),
]

fn expect_same_side(threshold: F32, missing: Side, value: F32) {
  rule = Rule { feature: 0, threshold, missing }
  slot = of_rule(rule)
  expect turn(word_of(slot), number_of(slot), key_of(value)) == Int(rule.side(value))
}

test "keys turn as their values do" (threshold: F32, missing: Side, value: F32) {
  expect_same_side(threshold, missing, value)
  expect_same_side(threshold, missing, threshold)
  expect_same_side(threshold, missing, threshold.nextafter(value))
}

test "so do zeros, infinities and missing values" {
  missing = each(Side.all)
  for threshold in edges {
    for value in edges { expect_same_side(threshold, missing, value) }
  }
}

test "a key gives its value back" (value: F32) {
  expect if value.is_nan() {
    value_of(key_of(value)).is_nan()
  } else {
    value_of(key_of(value)) == value
  }
}

test "the last feature has a column" {
  rule = Rule { feature: max_features - 1, threshold: 0.0, missing: :right }
  expect column_of(word_of(of_rule(rule))) == (max_features - 1) * lanes
}
