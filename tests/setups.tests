// The setups that the tests share.

import /archery { Position, Ring, Setup, Target }
import ./model { polar, whole }

pub fn at(x_um: Int, y_um: Int) -> Position { Position { x_um, y_um } }

// Microphones at the corners of a rectangle that reaches this far from the centre each way.
pub fn rectangle(x_um: Int, y_um: Int) -> [Position; 4] {
  [at(x_um, y_um), at(-x_um, y_um), at(-x_um, -y_um), at(x_um, -y_um)]
}

// README.md's three layouts, which are all around the rim.
pub const corners = rectangle(650_000, 650_000)
pub const diamond = [at(640_000, 0), at(0, 640_000), at(-640_000, 0), at(0, -640_000)]

pub const lopsided = [
  at(700_000, 300_000),
  at(-500_000, -600_000),
  at(-650_000, 350_000),
  at(450_000, -600_000),
]

// Here an arrow can land behind a microphone, where the timings say little and the work is longest.
pub const inside_the_rings = rectangle(400_000, 400_000)

pub const layouts_around_the_rim = [corners, diamond, lopsided]
pub const all_layouts = [corners, diamond, lopsided, inside_the_rings]

pub fn ten_rings_in(face_um: Int) -> List<Ring> {
  List.filled_by(10, i => Ring { diameter_um: face_um / 10 * (i + 1), points: u16(10 - i) })
}

pub const ten_rings = ten_rings_in(1_220_000)

// README.md's club target, without its X ring.
pub fn club_setup() -> Setup {
  Setup {
    microphones: corners,
    sound_speed_mm_per_s: 343_000,
    timing_uncertainty_ns: 2_000,
    rings: ten_rings,
    face_diameter_um: 1_260_000,
    shaft_diameter_um: 6_000,
    speed_uncertainty_mm_per_s: 0,
    x_ring_diameter_um: 0,
  }
}

// The X ring ends at 30.5 mm, so a shaft touches it from up to 33.5 mm out.
pub fn club_with_xs() -> Setup { Setup { ..club_setup(), x_ring_diameter_um: 61_000 } }

// The air may be 10 degrees warmer or cooler than the setup expects.
pub fn all_weather_setup() -> Setup { Setup { ..club_setup(), speed_uncertainty_mm_per_s: 6_000 } }

// A face that ends at its outermost ring.
pub fn borderless_setup(rings: [Ring], microphones: [Position; 4]) -> Setup {
  from rings

  Setup { ..club_setup(), microphones, rings, face_diameter_um: rings[rings.size - 1].diameter_um }
}

// The same, with a microphone right on its rim at each of these angles.
pub fn rim_setup(rings: [Ring], degrees: [F64; 4]) -> Setup {
  var microphones = [at(0, 0); 4]
  for i, angle in degrees {
    (x, y) = polar(F64(rings[rings.size - 1].diameter_um) / 2.0, angle)
    microphones[i] = at(whole(x), whole(y))
  }

  borderless_setup(rings, microphones)
}

// The microphones are just outside a face with no border, and the speed is known to 3%.
pub fn diamond_setup() -> Setup {
  Setup {
    ..borderless_setup(ten_rings, diamond),
    timing_uncertainty_ns: 1_000,
    speed_uncertainty_mm_per_s: 10_290,
  }
}

pub fn with_rings(rings: [(Int, u16)]) -> Target {
  listed = rings.map(((diameter_um, points)) => Ring { diameter_um, points })
  Target.new(Setup { ..club_setup(), rings: listed })
}

pub fn with_x_ring(setup: Setup, x_ring_diameter_um: Int) -> Target {
  Target.new(Setup { ..setup, x_ring_diameter_um })
}

pub fn range_of(target: Target) -> (Int, Int) {
  (target.slowest_speed_mm_per_s(), target.fastest_speed_mm_per_s())
}
