// Returns a number from 0 to 1 that looks random, and is always the same for the same arguments.
// Scenery uses it to scatter things without remembering where they are.
pub fn noise(item: Int, aspect: Int) -> F64 {
  ((F64(item) * 12.9898 + F64(aspect) * 78.233).sin() * 43758.5453).floor_mod(1.0)
}
