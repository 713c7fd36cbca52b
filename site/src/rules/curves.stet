// Returns the number that's `share` of the way from `from` to `to`.
pub fn mix(from: F64, to: F64, share: F64) -> F64 { from + (to - from) * share }
