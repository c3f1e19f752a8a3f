// Estimates how likely a doubtful score is to be right. It informs the judge, and decides nothing.

must not panic

import ./face { Face }
import ./plane { Coordinate, Point }
import ./sound { Sound }

// The samples are a Fibonacci lattice. Unlike a grid it has no rows for a ring's line to run along.
const samples = 233
const stride = 144
const half = samples / 2

// The chance that the arrow earned what a shaft at `impact` does, if each timing error within the
// uncertainty is as likely as any other. Everything that fits has to be within `radius` of it.
pub fn percent_right(face: Face, sound: Sound, impact: Point, radius: Int) -> u8 {
  proved require 0 <= radius <= 1 << 33

  claim result < 100

  score = face.score(impact)

  // Starting from 1 keeps a score that's in doubt from being called certain.
  var agreeing = 0, total = 1
  for i in 0..samples {
    invariant 0 <= agreeing < total <= 1 + i * (1 << 40)

    // The middle sample is the impact itself, so at least one fits.
    row = (half + (i - half) * stride).floor_mod(samples)
    x = Coordinate.of(impact.x + radius * (i - half) / half) else continue
    y = Coordinate.of(impact.y + radius * (row - half) / half) else continue
    point = Point { x, y }
    weight = sound.likelihood(point)
    total += weight
    if face.score(point) == score { agreeing += weight }
  }

  u8(100 * agreeing / total)
}
