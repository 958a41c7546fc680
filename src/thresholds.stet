// LightGBM sends a value left if it's at most a 64-bit limit, and a Rule does if it's below a
// 32-bit threshold. A row's values have 32 bits, so each limit has a threshold that divides them
// alike.

// The least 32-bit float that's above the limit. None is above infinity, so that gives NaN, with
// which a Rule sends every value left.
pub fn above(limit: F64) -> F32 {
  require not limit.is_nan()
  claim every value: F32 { value.is_nan() or (value >= result) != (F64(value) <= limit) }

  prove every value: F32 { keeps_order(limit, value) }

  if limit == F64.infinity() { return F32.nan() }
  if limit >= F64(F32.max_value()) { return F32.infinity() }
  if limit < F64(F32.min_value()) { return F32.min_value() }

  nearest = F32(limit)
  if F64(nearest) > limit { nearest } else { next_up(nearest) }
}

fn next_up(value: F32) -> F32 {
  require value < F32.infinity()
  claim every other: F32 { other.is_nan() or (other >= result) == (other > value) }

  // Adding 0 turns -0 into 0, which would otherwise come next.
  F32.from_ordered_bits((value + 0.0).ordered_bits() + 1)
}

// How a value compares with a limit follows from how it compares with the nearest 32-bit float.
spec fn keeps_order(limit: F64, value: F32) -> Bool {
  if value.is_nan() or limit.is_nan() { return true }
  if limit == F64.infinity() { return F64(value) <= limit }
  if limit >= F64(F32.max_value()) { return (F64(value) <= limit) == (value < F32.infinity()) }
  if limit < F64(F32.min_value()) { return (F64(value) <= limit) == (value < F32.min_value()) }

  nearest = F32(limit)
  (F64(value) <= limit) == if value == nearest { F64(nearest) <= limit } else { value < nearest }
}
