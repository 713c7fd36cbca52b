// What speeds a skater up and slows them down. Energy is kept as the height that it could climb, in
// the pavement's own micrometers, so a drop adds just its height and the books balance exactly.
import ./pavement { meter, to_meters }

pub const gravity = 9.81

// A stance runs from 0, which is a full crouch, to this. It changes by at most one in a tick.
pub const upright = 10
pub type Stance = Int where 0 <= it <= upright

// The speed is in meters a second.
pub fn speed_of(energy: Int) -> F64 {
  claim if energy == 0 { result == 0.0 }
  claim if 0 <= energy <= 1_000_000_000 {
    result >= 0.0 and (result * result - 19.62e-6 * F64(energy)).abs() <= 1e-9
  }

  (2.0 * gravity * to_meters(energy)).sqrt()
}

// A pump's gain is rounded down to whole micrometers, so on all but level ground it can be nothing.
// The claims therefore promise a gain only from this bend up, which is safely clear of that. A bend
// is twice a dip's depth or a crest's height, in micrometers, so this is a dip of 0.05 mm.
pub const slightest_bend = 100

// Legs can make no more of a bend than this, however sharp it is.
const sharpest_bend = 250_000

// No tick of pumping is worth more than a drop of 4 cm.
const strongest_pump = 40_000

// `bend` is positive in a dip, and negative on a crest.
pub spec fn is_well_timed(before: Stance, after: Stance, bend: Int) -> Bool {
  (after > before and bend > 0) or (after < before and bend < 0)
}

// Returns the energy that a change of stance gains, which is negative if it's badly timed. The
// ground presses harder on a faster skater, who so has more to work against.
pub fn pump(before: Stance, after: Stance, bend: Int, energy: Int) -> Int {
  claim if result > 0 { is_well_timed(before, after, bend) }
  claim if result < 0 { is_well_timed(after, before, bend) }
  claim if is_well_timed(before, after, bend) and max(bend, -bend) >= slightest_bend { result > 0 }
  claim if is_well_timed(after, before, bend) and max(bend, -bend) >= slightest_bend { result < 0 }
  claim result <= strongest_pump and result <= max(bend, -bend) / 6

  percent = 12 + energy.clamp(0, 2 * meter) * 2 / meter
  work = bend.clamp(-sharpest_bend, sharpest_bend) * percent / 100
  if after > before { work } else if after < before { -work } else { 0 }
}

// Returns the energy that the wheels, the air and any rubble take over a distance. `lean` is how
// hard the skater is carving, from -1 to 1.
pub fn friction(energy: Int, meters: F64, lean: F64, is_on_rubble: Bool) -> Int {
  claim result >= 0

  // A tick's roll takes at most 8 mm and a tenth of the energy, so it never stops a fast skater.
  claim if 0 <= energy <= 1_000_000_000 and 0.0 <= meters <= 0.5 and lean.abs() <= 1.0 {
    F64(result) <= 8000.0 + 0.1 * F64(energy)
  }

  (rolling, drag) = if is_on_rubble { (0.015, 0.17) } else { (0.007, 0.028) }
  per_meter = rolling + (drag + 0.015 * lean.abs()) * to_meters(energy)
  pavement.from_meters(per_meter * meters)
}
