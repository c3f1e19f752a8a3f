// The ten rings of a 122 cm face.
const ten_rings: List<Ring> =
  List.filled_by(10, i => Ring { diameter_um: 122_000 * (i + 1), points: u16(10 - i) })

fn at(x_um: Int, y_um: Int) -> Position { Position { x_um, y_um } }

const corners = [
  at(650_000, 650_000),
  at(-650_000, 650_000),
  at(-650_000, -650_000),
  at(650_000, -650_000),
]

fn club_setup() -> Setup {
  Setup {
    microphones: corners,
    sound_speed_mm_per_s: 343_000,
    timing_uncertainty_ns: 2_000,
    rings: ten_rings,
    face_diameter_um: 1_260_000,
    shaft_diameter_um: 6_000,
  }
}

fn with_rings(rings: [(Int, u16)]) -> Target {
  listed = rings.map(((diameter_um, points)) => Ring { diameter_um, points })
  Target.new(Setup { ..club_setup(), rings: listed })
}

test "a face and a shaft need a size" {
  bad = each(Int.min_value(), -1, 0, max_length_um + 1)
  expect Target.new(Setup { ..club_setup(), face_diameter_um: bad }) fails :face_diameter
  expect Target.new(Setup { ..club_setup(), shaft_diameter_um: bad }) fails :shaft_diameter
}

test "rings go outward, fit on the face, and never gain in value" {
  expect with_rings([(50_000, 10), (100_000, 10), (1_260_000, 0)]) succeeds
  expect with_rings([(0, 10)]) fails :ring_diameter
  expect with_rings([(1_260_001, 10)]) fails :ring_diameter
  expect with_rings([(100_000, 10), (100_000, 9)]) fails :ring_diameter
  expect with_rings([(100_000, 9), (200_000, 10)]) fails :ring_points
}

test "a face has from one ring to max_rings" {
  rings = List.filled_by(max_rings + 1, i => (1_000 * (i + 1), u16(1)))
  expect with_rings(rings[..0]) fails :ring_count
  expect with_rings(rings[..each(1, max_rings)]) succeeds
  expect with_rings(rings) fails :ring_count
}

test "the microphones are in four different places, within range" {
  i = each(0..4)
  var setup = club_setup()
  setup.microphones[i] = corners[(i + each(1..4)) % 4]
  expect Target.new(setup) fails :repeated_microphone
  setup.microphones[i] = each(at(max_length_um + 1, 0), at(0, Int.min_value()))
  expect Target.new(setup) fails :microphone_position
}

test "the speed and the uncertainty are positive, and within range" {
  speed = each(0, max_sound_speed_mm_per_s + 1)
  expect Target.new(Setup { ..club_setup(), sound_speed_mm_per_s: speed }) fails :sound_speed
  jitter = each(0, max_timing_uncertainty_ns + 1)
  expect Target.new(Setup {
    ..club_setup(),
    timing_uncertainty_ns: jitter,
  }) fails :timing_uncertainty
}
