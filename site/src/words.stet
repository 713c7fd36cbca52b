// How figures are written for the player.
import ./rules/run

pub fn time(ticks: Int) -> Text { "{run.seconds(ticks).to_fixed(2)} s" }
pub fn in_kmh(meters_per_second: F64) -> F64 { meters_per_second * 3.6 }

expect time(1830) == "30.50 s" and in_kmh(5.0) == 18.0
