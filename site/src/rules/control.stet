// What a skater can do in one tick. There's no way to push.
pub data Control { steering: Steering = :straight, is_crouching: Bool = false }

pub table Steering | sign: F64 {
  left             | -1.0
  straight         | 0.0
  right            | 1.0
}
