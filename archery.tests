import ./tests/calls { call, hear, shoot }
import ./tests/model { arrivals_from, error_um, polar, true_score }
import ./tests/setups {
  at, borderless_setup, club_setup, club_with_xs, diamond_setup, rectangle, rim_setup, ten_rings,
  ten_rings_in,
}

test "an echo in place of one microphone's sound earns nothing" {
  var arrivals = arrivals_from(club_setup(), each(0.0, -250e3, 430e3), each(0.0, 430e3))
  arrivals[each(0..4)] += each(30_000, 500_000, 20_000_000)
  expect hear(club_setup(), arrivals) == rejection
}

test "a knock on the stand that's heard through the air earns nothing" {
  expect shoot(club_setup(), each(-500.0, 0.0, 650.0), each(-700.0, -1_200.0, -30_000.0))
    == rejection
}

// The knock is 1 m or so below the centre, and the wood carries it ten times as fast as air would.
test "a knock on the centre line has just an arrow's timings, and so is scored as one" {
  knock = [506_690, 506_690, 210_926, 210_926]
  arrow = arrivals_from(club_setup(), 0.0, -71_850.0)
  for i in 0..4 {
    expect ((knock[i] - knock[0]) - (arrow[i] - arrow[0])).abs() <= 100
  }

  expect call(hear(club_setup(), knock)) == "clear 9"
}

// A row of microphones can't tell a place from its mirror image. This is the exception to rule 2
// that NOTES.md gives. The searched square ends 1,266 mm below the centre.
test "a miss with a hit's timings calls a judge, unless it's outside the searched square" {
  row = [
    at(600_000, -650_000),
    at(200_000, -650_000),
    at(-200_000, -650_000),
    at(-600_000, -650_000),
  ]
  setup = Setup { ..club_setup(), microphones: row }
  near = shoot(setup, 0.0, -1_200.0)
  expect near.verdict == :needs_judge and near.lowest_score == 0 and near.highest_score == 9
  expect call(shoot(setup, 0.0, -1_400.0)) == "clear 9"
}

test "times that are absurdly far apart earn nothing" {
  var arrivals = [each(0, 1_000_000); 4]
  arrivals[each(0..4)] = each(Int.min_value(), -1 << 32, 1 << 32, Int.max_value())
  expect hear(club_setup(), arrivals) == rejection
}

test "a shot that's cut short is neither thrown out nor passed by mistake" {
  arrivals = arrivals_from(club_setup(), 63_900.0, 0.0)
  target = Target.new(club_setup())
  for steps in 0..300 {
    shot = target.score_within(arrivals, steps)
    expect shot.verdict == :needs_judge and shot.lowest_score <= 9 and shot.highest_score == 10
    expect shot.impact is not none or (shot.score == 0 and shot.was_cut_short)
  }

  expect target.score_within(arrivals, 0).impact is none
}

// The rings of the 20 cm face are 10 mm wide. Each arrow's inner edge is in the middle of a ring.
test "clear hits go through on a small face, with microphones right on its rim" {
  degrees =
    each([0.0, 90.0, 180.0, 270.0], [45.0, 135.0, 225.0, 315.0], [20.0, 130.0, 215.0, 300.0])
  diameter = each(200_000, 400_000)
  rings = ten_rings_in(diameter)
  setup = rim_setup(rings, degrees)
  for ring in 0..9 {
    for angle in [degrees[0], degrees[0] + 45.0, degrees[2] + 1.0] {
      (x, y) = polar(F64(diameter) / 20.0 * (F64(ring) + 0.5) + 3_000.0, angle)
      shot = hear(setup, arrivals_from(setup, x, y))
      expect call(shot) == "clear {10 - ring}"
    }
  }
}

// Behind a microphone the timings say little, so this is where a search is longest.
test "an arrow beside a microphone on the rim is settled in time" {
  rings = ten_rings_in(each(40_000, 400_000, 1_220_000))
  setup = rim_setup(rings, [45.0, 135.0, 225.0, 315.0])
  (x, y) = polar(F64(setup.face_diameter_um) / 2.0 + each(-2_000.0, 0.0, 2_900.0), 45.0)
  shot = hear(setup, arrivals_from(setup, x, y))
  expect shot.impact is not none and not shot.was_cut_short
  expect shot.lowest_score <= true_score(setup, x, y) <= shot.highest_score
}

// This is one of the hardest of millions of random shots with microphones on the rim.
test "a very vague shot beside a microphone on the rim is settled" {
  rings = ten_rings_in(1_025_720)
  setup = Setup {
    ..rim_setup(rings, [45.0, 135.0, 225.0, 315.0]),
    timing_uncertainty_ns: 300_833,
    shaft_diameter_um: 9_196,
  }

  arrivals = [0, -624_703, -2_386_590, -663_323]
  shot = hear(setup, arrivals)
  settled = Target.new(setup).score_within(arrivals, 10 * max_steps)
  expect not shot.was_cut_short and shot.verdict == :needs_judge
  expect shot.lowest_score == settled.lowest_score and shot.highest_score == settled.highest_score
}

test "a clear hit goes through when the microphones are in a bunch" {
  microphones = [
    at(84_832, -378_382),
    at(122_184, -368_023),
    at(158_314, -353_986),
    at(192_863, -336_412),
  ]
  rings = ten_rings_in(775_550)
  setup = Setup { ..borderless_setup(rings, microphones), timing_uncertainty_ns: 15 }
  expect call(hear(setup, [0, -85_363, -174_256, -266_409])) == "clear 1"
}

// The microphones are 3 mm apart.
test "a clear hit goes through when the microphones almost touch" {
  microphones = [
    at(25_506, -275_934),
    at(28_205, -275_671),
    at(31_133, -275_356),
    at(32_873, -275_153),
  ]
  rings = ten_rings_in(554_220)
  setup = Setup { ..borderless_setup(rings, microphones), timing_uncertainty_ns: 3 }
  expect call(hear(setup, [0, 7_586, 15_833, 20_738])) == "clear 1"
}

test "a shot that's cut short beside the X ring isn't passed, and may still be an X" {
  arrivals = arrivals_from(club_with_xs(), 33_600.0, 0.0)
  (target, plain) = (Target.new(club_with_xs()), Target.new(club_setup()))
  for steps in 0..300 {
    shot = target.score_within(arrivals, steps)
    expect shot.verdict == :needs_judge and shot.highest_score == 10 and shot.highest_is_x
    expect shot.impact is not none or not shot.is_x
    expect not plain.score_within(arrivals, steps).highest_is_x
  }
}

// It's a 9 at (-67, 0) mm, in 3 m/s toward +x. An arrow at (-58.9, 0) mm gives these times in still
// air. README.md's rule for that wind makes the uncertainty 29,600 ns.
test "a wind can pass a wrong score, unless the timing uncertainty allows for it" {
  arrivals = [242_753, 0, 0, 242_753]
  expect call(hear(club_with_xs(), arrivals)) == "clear 10"
  allowing = Setup { ..club_with_xs(), timing_uncertainty_ns: each(26_000, 29_600) }
  expect call(hear(allowing, arrivals)) == "needs_judge 10, from 9 to 10"
}

// The first is a 9 at (0, -100) mm, whose paths to both bottom microphones are 10 cm longer. The
// second is a 10 at (24, 24) mm, whose first path is 2 mm longer. The third is a sound that's 18 m
// in front, and 0.5 m off the axis.
test "an echo or a false sound that has just an X's timings is a clear X" {
  arrivals = each([119_540, 119_540, 0, 0], [0, 94_949, 192_076, 94_949], [0, 0, 105_103, 105_103])
  expect call(hear(club_with_xs(), arrivals)) == "clear 10X"
}

// It's a 1 at (0, 553) mm, heard from 10 cm in front. README.md's rule for that makes the
// uncertainty 29,200 ns.
test "microphones in front of the face can pass a wrong score, unless the uncertainty allows for it" {
  arrivals = [0, 0, 2_059_074, 2_059_074]
  expect call(hear(club_with_xs(), arrivals)) == "clear 2"
  allowing = Setup { ..club_with_xs(), timing_uncertainty_ns: each(23_000, 29_200) }
  expect call(hear(allowing, arrivals)) == "needs_judge 2, from 1 to 2"
}

fn expect_sharp_one(setup: Setup, arrivals: [Int; 4], x_um: F64, y_um: F64) {
  shot = hear(setup, arrivals)
  expect call(shot) == "clear 1"
  expect shot.impact is some(impact)
    and error_um(impact, x_um, y_um) <= F64(impact.uncertainty_um) < 5_000.0
}

// Each arrow is 4 cm short of a microphone, at the slowest speed. A miss that's 4 cm behind it, at
// the fastest, has nearly the same times.
test "a clear hit near a microphone goes through" {
  (face_diameter_um, x_ring_diameter_um) = each((1_220_000, 0), (1_220_000, 61_000), (1_260_000, 0))
  setup = Setup { ..diamond_setup(), face_diameter_um, x_ring_diameter_um }
  expect_sharp_one(setup, [112_592, 2_640_949, 3_733_658, 2_640_793], 602_207.0, 103.0)
}

test "a clear hit near a microphone on a diagonal goes through" {
  setup = Setup { ..diamond_setup(), microphones: rectangle(450_000, 450_000) }
  expect_sharp_one(setup, [112_651, 2_627_479, 3_713_313, 2_627_757], 423_493.0, 423_958.0)
}

test "a doubtful hit near a microphone is settled" {
  setup = Setup { ..diamond_setup(), timing_uncertainty_ns: 2_000 }
  shot = hear(setup, [113_631, 2_639_051, 3_732_696, 2_639_462])
  expect shot.verdict == :needs_judge and not shot.was_cut_short
  expect shot.lowest_score == 0 and shot.highest_score == 1
}

// Each is a sound midway between two microphones, whose times are a few nanoseconds too far out.
test "timings that just fail to be an arrow's are rejected" {
  setup = Setup { ..diamond_setup(), timing_uncertainty_ns: 2_000, x_ring_diameter_um: 61_000 }
  arrivals =
    each([1_363_999, 1_367_838, 3_270_309, 3_274_390], [1_390_577, 1_386_575, 3_307_753, 3_303_742])

  expect hear(setup, arrivals) == rejection
}

// It's just inside the outer line, and the places beyond that only just fail to explain its times.
test "a clear hit midway between two microphones goes through" {
  setup = Setup {
    ..rim_setup(ten_rings, [45.0, 135.0, 225.0, 315.0]),
    face_diameter_um: 1_260_000,
    timing_uncertainty_ns: 1_000,
    speed_uncertainty_mm_per_s: 10_290,
  }

  shot = hear(setup, [1_387_052, 3_351_309, 3_349_310, 1_389_083])
  expect call(shot) == "clear 1"
  expect shot.impact is some(impact) and impact.uncertainty_um < 15_000
}
