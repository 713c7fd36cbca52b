import ../rules/history { years_between_runs }
import ../rules/plaza { first_year }

// style.css has these three too.
pub const crouch = "#ffb020"
pub const stand = "#19d3bd"
pub const gate = "#ff3d81"

// Each run has a color, which its skater's shirt, its ghost and its line on the map all share.
const year_colors: List<Literal> = [
  "#ffc21a", "#ff8a1f", "#f5452c", "#e0338f", "#b043e0", "#6f55f2",
  "#2b7bf5", "#12b2e8", "#0cb59b", "#2fae3e", "#93c414", "#a9683a",
]

pub fn color_of(year: Int) -> Literal { year_colors[(year - first_year) / years_between_runs] }

expect color_of(1970) == "#ffc21a" and color_of(2025) == "#a9683a"
