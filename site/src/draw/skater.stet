// A skater is a few thick strokes between joints, which are placed in three dimensions.
import browser
import math { pi }
import ../rules/curves { mix }
import ../rules/energy { upright }
import ../rules/pavement { Pavement }
import ../rules/rider { Rider }
import ../rules/vector { Vector }
import ./camera { project }
import ./shapes { Pen, disc, ink, line, paper }

pub data Outfit { shirt: Text, shorts: Text, skin: Text, deck: Text, outline: Text }

pub fn Outfit.living(shirt: Str) -> Outfit {
  Outfit { shirt, shorts: "#2a62c9", skin: "#c98a5b", deck: "#ff3d81", outline: ink }
}

pub fn Outfit.ghostly(color: Str) -> Outfit {
  Outfit { shirt: color, shorts: color, skin: color, deck: color, outline: paper }
}

// Skaters are drawn larger than life, so that their stance is easy to read.
const size = 1.25

type Body { rider: Rider, height: F64, slope: F64 }
type Limb { joints: List<Vector>, color: Text, width: F64 }

// The board follows the slope, and all that's above it leans into the turn.
fn Body.joint(self, forward: F64, right: F64, up: F64) -> Vector {
  along = Vector.at_angle(@rider.heading)
  lean = @rider.lean * min(@rider.speed() / 14.0, 0.45)
  offset = along * forward + along.turned_right() * (right + lean * up)
  project(@rider.place + offset * size, @height + (up + @slope * forward) * size)
}

fn Body.crouch(self) -> F64 { 1.0 - F64(@rider.stance) / F64(upright) }

fn Body.board(self, outfit: Outfit) -> List<Limb> {
  axles = [-0.3, 0.3].map(forward => Limb {
    joints: [@joint(forward, -0.13, 0.04), @joint(forward, 0.13, 0.04)],
    color: paper,
    width: 0.09,
  })

  deck: List<Vector> = [
    @joint(-0.5, 0.0, 0.18), @joint(-0.36, 0.0, 0.13), @joint(0.38, 0.0, 0.13),
    @joint(0.5, 0.0, 0.17),
  ]
  axles + [Limb { joints: deck, color: outfit.deck, width: 0.17 }]
}

fn Body.limbs(self, outfit: Outfit) -> List<Limb> {
  crouch = @crouch()
  hips = @joint(-0.04 * crouch, -0.14 * crouch, mix(0.98, 0.54, crouch))
  chest = @joint(mix(0.04, 0.14, crouch), 0.14 * crouch, mix(1.4, 0.86, crouch))
  var limbs = List<Limb>()
  for end in [-1.0, 1.0] {
    knee = @joint(end * mix(0.18, 0.3, crouch), mix(0.05, 0.26, crouch), mix(0.58, 0.48, crouch))
    elbow = @joint(end * 0.3 + 0.08, 0.12 + 0.06 * end, mix(1.24, 0.76, crouch))
    hand = @joint(end * 0.54 + 0.08, 0.14 + 0.2 * end, mix(1.24 + 0.12 * end, 0.62, crouch))
    limbs.push(Limb {
      joints: [@joint(end * 0.27, 0.0, 0.2), knee],
      color: outfit.skin,
      width: 0.11,
    })

    limbs.push(Limb { joints: [knee, hips], color: outfit.shorts, width: 0.18 })
    limbs.push(Limb { joints: [chest, elbow, hand], color: outfit.skin, width: 0.09 })
  }

  limbs.push(Limb {
    joints: [hips + (chest - hips) * 0.25, chest],
    color: outfit.shirt,
    width: 0.33,
  })

  limbs
}

pub fn draw_skater(pen: Pen, rider: Rider, ground: Pavement, outfit: Outfit) {
  body = Body {
    rider,
    height: ground.meters_at(rider.place),
    slope: ground.slope_at(rider.place, rider.heading),
  }

  for limbs in [body.board(outfit), body.limbs(outfit)] {
    for limb in limbs {
      line(pen, limb.joints, outfit.outline, limb.width * size + 0.09)
    }

    for limb in limbs { line(pen, limb.joints, limb.color, limb.width * size) }
  }

  crouch = body.crouch()
  draw_head(pen, body.joint(mix(0.07, 0.24, crouch), 0.22 * crouch, mix(1.7, 1.13, crouch)), outfit)
}

fn draw_head(pen: Pen, center: Vector, outfit: Outfit) {
  disc(pen, center, 0.245, outfit.outline)
  disc(pen, center, 0.2, outfit.skin)
  pen.begin_path()
  pen.arc(center.x, center.y, 0.21, pi, 0)
  pen.fill_style = outfit.deck
  pen.fill()
}

pub fn draw_shadow(pen: Pen, rider: Rider, ground: Pavement) {
  tip = rider.place + Vector(1.0, -0.35) * mix(0.8, 1.5, F64(rider.stance) / F64(upright))
  line(
    pen,
    [rider.place, tip].map(place => camera.on_ground(place, ground)),
    "rgb(30 34 70 / 0.4)",
    0.55,
  )
}
