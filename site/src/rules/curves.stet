import math { pi, tau }

// Returns the number that's `share` of the way from `from` to `to`.
pub fn mix(from: F64, to: F64, share: F64) -> F64 {
  claim if from.abs() <= 1e10 and to.abs() <= 1e10 and 0.0 <= share <= 1.0 {
    min(from, to) - 0.001 <= result <= max(from, to) + 0.001
  }

  from + (to - from) * share
}

// Rises smoothly from 0, where `x` is `from`, to 1, where it's `to`, and is level beyond them.
pub fn ease(x: F64, from: F64, to: F64) -> F64 {
  share = ((x - from) / (to - from)).clamp(0.0, 1.0)
  share * share * (3.0 - 2.0 * share)
}

// Returns the shorter turn from one angle to another, which is negative if it's to the left.
pub fn turn_between(from: F64, to: F64) -> F64 { (to - from + pi).floor_mod(tau) - pi }

expect ease(0.0, 1.0, 3.0) == 0.0 and ease(2.0, 1.0, 3.0) == 0.5 and ease(0.0, 3.0, 1.0) == 1.0
expect turn_between(3.0, -3.0) > 0.0 and turn_between(0.5, 0.0) == -0.5
