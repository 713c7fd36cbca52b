// A square of black and white stones in waves, which repeats across the plaza.
import math { tau }
import ../rules/curves { ease, mix }
import ../rules/vector { Vector }
import ./noise { noise }

const meters_across = 6
const stones_across = 36
const stone_size = F64(meters_across) / F64(stones_across)

// Each list goes column by column. A stone's grip is the damage, out of 255, that works it loose.
pub data Mosaic { pixels_per_meter: Int, side: Int, tones: List<u8>, grips: List<u8> }

type Stone { center: Vector, tone: F64, grip: F64 }

pub fn Mosaic.new(pixels_per_meter: Int) -> Mosaic {
  side = pixels_per_meter * meters_across
  stones = List.filled_by(stones_across * stones_across, cut_stone)
  pixel = 1.0 / F64(pixels_per_meter)
  var tones = List<u8>(), grips = List<u8>()
  for x in 0..side {
    for y in 0..side {
      place = Vector(F64(x), F64(y)) * pixel
      (stone, to_joint) = stone_at(place, stones)

      // Stones are trimmed to a wave's edge, though not quite neatly.
      depth = depth_in_black_wave(place * 0.75 + stone.center * 0.25)
      tone = mix(230.0, 68.0, ease(depth, -pixel, pixel)) + stone.tone

      // The joints are finer than a pixel of a coarse mosaic, so there they're fainter.
      mortar = ease(to_joint, 2.0 * pixel, 0.0) * min(0.009 / pixel, 1.0)
      tones.push(to_byte(tone * (1.0 - 0.4 * mortar)))
      grips.push(to_byte(stone.grip * (1.0 - mortar)))
    }
  }

  Mosaic { pixels_per_meter, side, tones, grips }
}

pub fn to_byte(value: F64) -> u8 { u8(value.to_int_clamped(0, 255)) }

fn cut_stone(number: Int) -> Stone {
  column = F64(number % stones_across) + mix(0.22, 0.78, noise(number, 0))
  row = F64(number / stones_across) + mix(0.22, 0.78, noise(number, 1))
  center = Vector(column, row) * stone_size
  Stone { center, tone: 18.0 * noise(number, 2), grip: mix(90.0, 290.0, noise(number, 3)) }
}

// This is negative in a white wave. A wave's two edges are out of step, so it swells and thins.
fn depth_in_black_wave(place: Vector) -> F64 {
  phase = place.x * tau / 2.0
  upper_edge = 0.36 * phase.sin()
  lower_edge = 0.36 * (phase + 0.9).sin() + 0.6
  from_middle = (place.y - (upper_edge + lower_edge) / 2.0 + 0.75).floor_mod(1.5) - 0.75
  (lower_edge - upper_edge) / 2.0 - from_middle.abs()
}

// Returns the nearest stone, and how much further off the next nearest is.
fn stone_at(place: Vector, stones: [Stone]) -> (Stone, F64) {
  column = (place.x / stone_size).to_int_clamped(0, stones_across - 1)
  row = (place.y / stone_size).to_int_clamped(0, stones_across - 1)
  var nearest = stones[0], least = 1.0, next_least = 1.0
  for x in column - 1..=column + 1 {
    for y in row - 1..=row + 1 {
      number = y.floor_mod(stones_across) * stones_across + x.floor_mod(stones_across)
      repeats = Vector(F64(x.floor_div(stones_across)), F64(y.floor_div(stones_across)))
      center = stones[number].center + repeats * F64(meters_across)
      distance = place.distance_to(center)
      next_least = min(next_least, max(least, distance))
      if distance < least {
        (nearest, least) = (Stone { ..stones[number], center }, distance)
      }
    }
  }

  (nearest, next_least - least)
}
