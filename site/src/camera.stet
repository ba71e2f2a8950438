// Where things on the shelf appear in the picture, which looks down on it from the player's side.
import ./physics
import ./shelf { Aim, furthest_aim, notch, reach }

pub const picture_width = 600.0
pub const picture_height = 620.0

// The wall's home is this far down the picture.
const horizon = 156.0
const tilt = 0.76

// `scale` is how much larger things look at this spot, and a disk there is `squash` times as tall
// as it's wide.
pub data Spot { x: F64, y: F64, scale: F64 = 1.0, squash: F64 = 1.0 }

pub fn project(x: F64, y: F64) -> Spot {
  scale = 1.0 / (1.0 - 0.0005 * y)
  Spot {
    x: picture_width / 2.0 + (x - physics.width / 2.0) * scale,
    y: horizon + y * scale * tilt,
    scale,
    squash: tilt * scale,
  }
}

// The spot that's `share` of the way from this one to `goal`.
pub fn Spot.toward(self, goal: Spot, share: F64) -> Spot {
  Spot {
    x: @x + (goal.x - @x) * share,
    y: @y + (goal.y - @y) * share,
    scale: @scale + (goal.scale - @scale) * share,
    squash: @squash + (goal.squash - @squash) * share,
  }
}

// The notch that puts the chute nearest to `x` in the picture.
pub fn aim_at(x: F64) -> Aim {
  left = project(0.0, reach / 2.0)
  notches = ((x - left.x) / left.scale / F64(notch)).round()
  notch * notches.to_int_clamped(0, furthest_aim / notch)
}
