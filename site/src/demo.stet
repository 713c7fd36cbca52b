// Behind the title, the coach skates a grown plaza among two ghosts, to show what's to come.
import ./draw/tags { Ghost, tagged }
import ./rules/coach
import ./rules/pavement { Pavement }
import ./rules/run { Run, seconds }

pub const demo_year = 2005

pub data Demo { star: Run, ghosts: List<Ghost> }

pub fn Demo.new(first_ground: Pavement) -> Demo {
  Demo {
    star: coach.skate(Frozen.of(first_ground.after(demo_year - first_ground.year))),
    ghosts: tagged(
      [10, 20].map(years => Frozen.of(coach.skate(Frozen.of(first_ground.after(years)))))
    ),
  }
}

// The demo leaves out the slow roll off the mound, and starts again when it ends.
pub fn Demo.time_at(self, demo_time: F64) -> F64 {
  5.0 + demo_time.floor_mod(seconds(@star.ticks()) - 5.0)
}
