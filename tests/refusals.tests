// Which setups are refused, and for what.

import /archery {
  Ring, Setup, Target, max_length_um, max_rings, max_sound_speed_mm_per_s,
  max_timing_uncertainty_ns,
}
import ./setups { at, club_setup, corners, range_of, ten_rings, with_rings, with_x_ring }

fn with_speeds(speed: Int, uncertainty: Int) -> (Int, Int) {
  target = Target.new(Setup {
    ..club_setup(),
    sound_speed_mm_per_s: speed,
    speed_uncertainty_mm_per_s: uncertainty,
  })

  range_of(target)
}

test "the microphones are in four different places, within range" {
  i = each(0..4)
  var setup = club_setup()
  setup.microphones[i] = corners[(i + each(1..4)) % 4]
  expect Target.new(setup) fails :repeated_microphone
  setup.microphones[i] = each(at(max_length_um + 1, 0), at(0, Int.min_value()))
  expect Target.new(setup) fails :microphone_position
}

test "the speed and the uncertainty are positive, and within range" {
  speed = each(0, max_sound_speed_mm_per_s + 1)
  expect Target.new(Setup { ..club_setup(), sound_speed_mm_per_s: speed }) fails :sound_speed
  jitter = each(0, max_timing_uncertainty_ns + 1)
  expect Target.new(Setup {
    ..club_setup(),
    timing_uncertainty_ns: jitter,
  }) fails :timing_uncertainty
}

test "both ends of a range of speeds keep the limits on speed" {
  expect with_speeds(343_000, 0) == (343_000, 343_000)
  expect with_speeds(343_000, 342_999) == (1, 685_999)
  expect with_speeds(19_999_999, 1) == (19_999_998, 20_000_000)
  expect with_speeds(
    343_000,
    each(343_000, -1, Int.min_value(), Int.max_value()),
  ) fails :speed_uncertainty
  expect with_speeds(20_000_000, 1) fails :speed_uncertainty
  expect with_speeds(each(0, 20_000_001), 1) fails :sound_speed
}

test "a face and a shaft need a size" {
  bad = each(Int.min_value(), -1, 0, max_length_um + 1)
  expect Target.new(Setup { ..club_setup(), face_diameter_um: bad }) fails :face_diameter
  expect Target.new(Setup { ..club_setup(), shaft_diameter_um: bad }) fails :shaft_diameter
}

test "a face has from one ring to max_rings" {
  rings = List.filled_by(max_rings + 1, i => (1_000 * (i + 1), u16(1)))
  expect with_rings(rings[..0]) fails :ring_count
  expect with_rings(rings[..each(1, max_rings)]) succeeds
  expect with_rings(rings) fails :ring_count
}

test "rings go outward, fit on the face, and never gain in value" {
  expect with_rings([(50_000, 10), (100_000, 10), (1_260_000, 0)]) succeeds
  expect with_rings([(0, 10)]) fails :ring_diameter
  expect with_rings([(1_260_001, 10)]) fails :ring_diameter
  expect with_rings([(100_000, 10), (100_000, 9)]) fails :ring_diameter
  expect with_rings([(100_000, 9), (200_000, 10)]) fails :ring_points
}

test "an X ring is smaller than the innermost ring" {
  expect with_x_ring(club_setup(), each(0, 1, 121_999)) succeeds
  bad = each(122_000, -1, Int.min_value(), Int.max_value())
  expect with_x_ring(club_setup(), bad) fails :x_ring_diameter
}

test "a fault in the rings isn't blamed on the X ring" {
  x_ring = each(0, 61_000)
  flat = [Ring { diameter_um: 0, points: 10 }]
  expect with_x_ring(Setup { ..club_setup(), rings: flat }, x_ring) fails :ring_diameter
  expect with_x_ring(Setup { ..club_setup(), rings: flat[..0] }, x_ring) fails :ring_count
}

test "an X ring doesn't count toward max_rings" {
  rings = List.filled_by(max_rings, i => Ring { diameter_um: 1_000 * (i + 1), points: 1 })
  expect with_x_ring(Setup { ..club_setup(), rings }, 500) succeeds
}

test "the X ring is checked after everything else" {
  bad = Setup { ..club_setup(), x_ring_diameter_um: -1 }
  expect Target.new(Setup { ..bad, shaft_diameter_um: 0 }) fails :shaft_diameter

  var rings = ten_rings
  rings[9].points = 3
  expect Target.new(Setup { ..bad, rings }) fails :ring_points
}
