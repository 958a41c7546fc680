import ./trees { Rule }

// Tries the values on each side of the limit, and the extremes.
fn expect_same_sides(limit: F64) {
  rule = Rule { feature: 0, threshold: above(limit), missing: :right }
  nearest = F32(limit)
  for size in [0.0, 1e-45, F32.max_value(), F32.infinity()] {
    for value in [size, -size, nearest, nearest.nextafter(size), nearest.nextafter(-size)] {
      expect (rule.side(value) is :left) == (F64(value) <= limit)
    }
  }
}

test "a value goes left exactly when it's at most the limit" (limit: F64, near: F32) {
  if not limit.is_nan() { expect_same_sides(limit) }
  if near.is_nan() { return }

  exact = F64(near)
  for toward in [exact, F64.infinity(), -F64.infinity()] {
    expect_same_sides(exact.nextafter(toward))
  }
}

test "that holds for limits that are too small or too large for 32 bits" {
  size: F64 = each(0.0, 1e-300, 1e-45, 3.4028234e38, 3.4028235e38, 3.5e38, 1e300, F64.infinity())
  expect_same_sides(size)
  expect_same_sides(-size)
}
