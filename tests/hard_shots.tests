// Shots that take the most work, and still have to be settled.

import /archery { Setup }
import ./calls { call, hear, rejection }
import ./model { arrivals_from, error_um, polar, true_score }
import ./setups {
  at, borderless_setup, diamond_setup, rectangle, rim_setup, ten_rings, ten_rings_in,
}

fn expect_sharp_one(setup: Setup, arrivals: [Int; 4], x_um: F64, y_um: F64) {
  shot = hear(setup, arrivals)
  expect call(shot) == "clear 1"
  expect shot.impact is some(impact)
    and error_um(impact, x_um, y_um) <= F64(impact.uncertainty_um) < 5_000.0
}

// The rings of the 20 cm face are 10 mm wide. Each arrow's inner edge is in the middle of a ring.
test "clear hits go through on a small face, with microphones right on its rim" {
  degrees =
    each([0.0, 90.0, 180.0, 270.0], [45.0, 135.0, 225.0, 315.0], [20.0, 130.0, 215.0, 300.0])
  diameter = each(200_000, 400_000)
  rings = ten_rings_in(diameter)
  setup = rim_setup(rings, degrees)
  for ring in 0..9 {
    for angle in [degrees[0], degrees[0] + 45.0, degrees[2] + 1.0] {
      (x, y) = polar(F64(diameter) / 20.0 * (F64(ring) + 0.5) + 3_000.0, angle)
      shot = hear(setup, arrivals_from(setup, x, y))
      expect call(shot) == "clear {10 - ring}"
    }
  }
}

// Behind a microphone the timings say little, so this is where a search is longest.
test "an arrow beside a microphone on the rim is settled in time" {
  rings = ten_rings_in(each(40_000, 400_000, 1_220_000))
  setup = rim_setup(rings, [45.0, 135.0, 225.0, 315.0])
  (x, y) = polar(F64(setup.face_diameter_um) / 2.0 + each(-2_000.0, 0.0, 2_900.0), 45.0)
  shot = hear(setup, arrivals_from(setup, x, y))
  expect shot.impact is not none and not shot.was_cut_short
  expect shot.lowest_score <= true_score(setup, x, y) <= shot.highest_score
}

test "a clear hit goes through when the microphones are in a bunch" {
  microphones = [
    at(84_832, -378_382),
    at(122_184, -368_023),
    at(158_314, -353_986),
    at(192_863, -336_412),
  ]
  rings = ten_rings_in(775_550)
  setup = Setup { ..borderless_setup(rings, microphones), timing_uncertainty_ns: 15 }
  expect call(hear(setup, [0, -85_363, -174_256, -266_409])) == "clear 1"
}

// The microphones are 3 mm apart.
test "a clear hit goes through when the microphones almost touch" {
  microphones = [
    at(25_506, -275_934),
    at(28_205, -275_671),
    at(31_133, -275_356),
    at(32_873, -275_153),
  ]
  rings = ten_rings_in(554_220)
  setup = Setup { ..borderless_setup(rings, microphones), timing_uncertainty_ns: 3 }
  expect call(hear(setup, [0, 7_586, 15_833, 20_738])) == "clear 1"
}

// Each arrow is 4 cm short of a microphone, at the slowest speed. A miss that's 4 cm behind it, at
// the fastest, has nearly the same times.
test "a clear hit near a microphone goes through" {
  (face_diameter_um, x_ring_diameter_um) = each((1_220_000, 0), (1_220_000, 61_000), (1_260_000, 0))
  setup = Setup { ..diamond_setup(), face_diameter_um, x_ring_diameter_um }
  expect_sharp_one(setup, [112_592, 2_640_949, 3_733_658, 2_640_793], 602_207.0, 103.0)
}

test "a clear hit near a microphone on a diagonal goes through" {
  setup = Setup { ..diamond_setup(), microphones: rectangle(450_000, 450_000) }
  expect_sharp_one(setup, [112_651, 2_627_479, 3_713_313, 2_627_757], 423_493.0, 423_958.0)
}

test "a doubtful hit near a microphone is settled" {
  setup = Setup { ..diamond_setup(), timing_uncertainty_ns: 2_000 }
  shot = hear(setup, [113_631, 2_639_051, 3_732_696, 2_639_462])
  expect shot.verdict == :needs_judge and not shot.was_cut_short
  expect shot.lowest_score == 0 and shot.highest_score == 1
}

// It's just inside the outer line, and the places beyond that only just fail to explain its times.
test "a clear hit midway between two microphones goes through" {
  setup = Setup {
    ..rim_setup(ten_rings, [45.0, 135.0, 225.0, 315.0]),
    face_diameter_um: 1_260_000,
    timing_uncertainty_ns: 1_000,
    speed_uncertainty_mm_per_s: 10_290,
  }

  shot = hear(setup, [1_387_052, 3_351_309, 3_349_310, 1_389_083])
  expect call(shot) == "clear 1"
  expect shot.impact is some(impact) and impact.uncertainty_um < 15_000
}

// Each is a sound midway between two microphones, whose times are a few nanoseconds too far out.
test "timings that just fail to be an arrow's are rejected" {
  setup = Setup { ..diamond_setup(), timing_uncertainty_ns: 2_000, x_ring_diameter_um: 61_000 }
  arrivals =
    each([1_363_999, 1_367_838, 3_270_309, 3_274_390], [1_390_577, 1_386_575, 3_307_753, 3_303_742])

  expect hear(setup, arrivals) == rejection
}
