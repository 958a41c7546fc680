// LightGBM sends a value left if it's at most a 64-bit limit, and a Rule does if it's below a
// 32-bit threshold. A row's values have 32 bits, so each limit has a threshold that divides them
// alike.

// The least 32-bit float that's above the limit. None is above infinity, so that gives NaN, with
// which a Rule sends every value left.
pub fn above(limit: F64) -> F32 {
  require not limit.is_nan()

  if limit == F64.infinity() { return F32.nan() }
  nearest = F32(limit)
  if F64(nearest) > limit { nearest } else { next_up(nearest) }
}

fn next_up(value: F32) -> F32 {
  require value < F32.infinity()

  // Adding 0 turns -0 into 0, which would otherwise come next.
  F32.from_ordered_bits((value + 0.0).ordered_bits() + 1)
}
