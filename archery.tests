import random
import ./tests/calls { call, hear, shoot }
import ./tests/model {
  arrivals_at_speed, arrivals_from, error_um, flight_ns, is_true_x, jittered, polar, some_degrees,
  some_speed, true_score,
}
import ./tests/setups {
  all_layouts, all_weather_setup, at, borderless_setup, club_setup, club_with_xs, diamond_setup,
  inside_the_rings, layouts_around_the_rim, rectangle, rim_setup, ten_rings, ten_rings_in,
  with_rings, with_x_ring,
}

// The 10 ring ends at 61 mm, and the shaft's radius is 3 mm. The position is known to about 1 mm.
test "an arrow is clear unless it's within about a millimetre of a line" {
  (x, y, expected) = each(
    (0.0, 0.0, "clear 10"),
    (62.5, 0.0, "clear 10"),
    (63.8, 0.0, "needs_judge 10, from 9 to 10"),
    (0.0, -64.2, "needs_judge 9, from 9 to 10"),
    (65.5, 0.0, "clear 9"),
    (-300.0, 400.0, "clear 2"),
    (612.8, 0.0, "needs_judge 1, from 0 to 1"),
    (0.0, 625.0, "clear 0"),
    (0.0, 640.0, "rejected 0"),
  )

  expect call(shoot(club_setup(), x, y)) == expected
}

test "perfect timings give the impact to a twentieth of a millimetre" {
  x = each(-440, -100, 0, 7, 300)
  y = each(-440, 0, 61, 440)
  impact = shoot(club_setup(), F64(x), F64(y)).impact else panic("it's on the face")
  expect error_um(impact, F64(x) * 1e3, F64(y) * 1e3) <= 50.0
}

// At the centre, opposite microphones fix the position along each diagonal to within the 686 um
// that sound covers in the timing uncertainty. That leaves a square, whose corners are 970 um away.
test "the uncertainty is what the geometry gives, and grows toward the edge" {
  middle = shoot(club_setup(), 0.0, 0.0).impact else panic("it's on the face")
  edge = shoot(club_setup(), 0.0, 600.0).impact else panic("it's on the face")
  expect 970 <= middle.uncertainty_um <= 1_050
  expect edge.uncertainty_um > 1_200
}

test "a line between rings of the same value needs no judge" {
  target = with_rings([(61_000, 10), (122_000, 10), (244_000, 9)])
  shot = target.score(arrivals_from(club_setup(), 33_500.0, 0.0))
  expect call(shot) == "clear 10"
}

// The arrow is between grid points, and each time is within 1 ns of as far out as it may be. The
// grid points that touch the line are over 1 um away, and once failed to explain the timings.
test "an arrow that touches a line by a few nanometres isn't passed with the lower score" {
  microphones = rectangle(931_000, 382_000)
  setup = Setup { ..club_setup(), microphones }
  (x, y) = (63_999.97, 33.5)
  arrivals = [2_760_131, 3_109_280, 3_109_350, 2_760_210]
  expect true_score(setup, x, y) == 10
  for i, microphone in microphones {
    expect (F64(arrivals[i]) - flight_ns(microphone, x, y, 343_000.0)).abs() <= 2_000.0
  }

  shot = hear(setup, arrivals)
  expect shot.verdict == :needs_judge and shot.lowest_score == 9 and shot.highest_score == 10
}

test "an arrow that may have missed a face with no border goes to a judge" {
  setup = Setup { ..club_setup(), face_diameter_um: 1_220_000 }
  shot = shoot(setup, 0.0, each(612.7, 613.3))
  expect shot.verdict == :needs_judge and shot.lowest_score == 0 and shot.highest_score == 1
}

test "an echo in place of one microphone's sound earns nothing" {
  var arrivals = arrivals_from(club_setup(), each(0.0, -250e3, 430e3), each(0.0, 430e3))
  arrivals[each(0..4)] += each(30_000, 500_000, 20_000_000)
  expect hear(club_setup(), arrivals) == rejection
}

test "a knock on the stand that's heard through the air earns nothing" {
  expect shoot(club_setup(), each(-500.0, 0.0, 650.0), each(-700.0, -1_200.0, -30_000.0))
    == rejection
}

// The knock is 1 m or so below the centre, and the wood carries it ten times as fast as air would.
test "a knock on the centre line has just an arrow's timings, and so is scored as one" {
  knock = [506_690, 506_690, 210_926, 210_926]
  arrow = arrivals_from(club_setup(), 0.0, -71_850.0)
  for i in 0..4 {
    expect ((knock[i] - knock[0]) - (arrow[i] - arrow[0])).abs() <= 100
  }

  expect call(hear(club_setup(), knock)) == "clear 9"
}

// A row of microphones can't tell a place from its mirror image. This is the exception to rule 2
// that NOTES.md gives. The searched square ends 1,266 mm below the centre.
test "a miss with a hit's timings calls a judge, unless it's outside the searched square" {
  row = [
    at(600_000, -650_000),
    at(200_000, -650_000),
    at(-200_000, -650_000),
    at(-600_000, -650_000),
  ]
  setup = Setup { ..club_setup(), microphones: row }
  near = shoot(setup, 0.0, -1_200.0)
  expect near.verdict == :needs_judge and near.lowest_score == 0 and near.highest_score == 9
  expect call(shoot(setup, 0.0, -1_400.0)) == "clear 9"
}

test "times that are absurdly far apart earn nothing" {
  var arrivals = [each(0, 1_000_000); 4]
  arrivals[each(0..4)] = each(Int.min_value(), -1 << 32, 1 << 32, Int.max_value())
  expect hear(club_setup(), arrivals) == rejection
}

test "a shot that's cut short is neither thrown out nor passed by mistake" {
  arrivals = arrivals_from(club_setup(), 63_900.0, 0.0)
  target = Target.new(club_setup())
  for steps in 0..300 {
    shot = target.score_within(arrivals, steps)
    expect shot.verdict == :needs_judge and shot.lowest_score <= 9 and shot.highest_score == 10
    expect shot.impact is not none or (shot.score == 0 and shot.was_cut_short)
  }

  expect target.score_within(arrivals, 0).impact is none
}

test "a real arrow is found, and only goes through with its true score" (seed: u64) {
  var rng = random.new(seed)
  for microphones in all_layouts {
    limit = [20, 2_000, 50_000][rng.below(3)]
    setup = Setup { ..club_setup(), microphones, timing_uncertainty_ns: limit }

    // It's near a line or the face's edge, and its times are often as far out as they may be.
    line = [64_000, 186_000, 430_000, 552_000, 613_000, 632_999][rng.below(6)]
    radius = F64(min(line + rng.between(-limit, limit), 632_999))
    (across, y) = polar(radius, some_degrees(edit rng))
    x = across + 0.01
    arrivals = jittered(setup, arrivals_from(setup, x, y), :extreme, edit rng)

    shot = hear(setup, arrivals)
    expect shot.verdict != :rejected
    if microphones != inside_the_rings { expect not shot.was_cut_short }
    expect shot.lowest_score <= true_score(setup, x, y) <= shot.highest_score
    expect shot.verdict == :needs_judge or shot.score == true_score(setup, x, y)
    if shot.impact is some(impact) { expect error_um(impact, x, y) <= F64(impact.uncertainty_um) }
  }
}

// The rings of the 20 cm face are 10 mm wide. Each arrow's inner edge is in the middle of a ring.
test "clear hits go through on a small face, with microphones right on its rim" {
  degrees =
    each([0.0, 90.0, 180.0, 270.0], [45.0, 135.0, 225.0, 315.0], [20.0, 130.0, 215.0, 300.0])
  diameter = each(200_000, 400_000)
  rings = ten_rings_in(diameter)
  setup = rim_setup(rings, degrees)
  for ring in 0..9 {
    for angle in [degrees[0], degrees[0] + 45.0, degrees[2] + 1.0] {
      (x, y) = polar(F64(diameter) / 20.0 * (F64(ring) + 0.5) + 3_000.0, angle)
      shot = hear(setup, arrivals_from(setup, x, y))
      expect call(shot) == "clear {10 - ring}"
    }
  }
}

// Behind a microphone the timings say little, so this is where a search is longest.
test "an arrow beside a microphone on the rim is settled in time" {
  rings = ten_rings_in(each(40_000, 400_000, 1_220_000))
  setup = rim_setup(rings, [45.0, 135.0, 225.0, 315.0])
  (x, y) = polar(F64(setup.face_diameter_um) / 2.0 + each(-2_000.0, 0.0, 2_900.0), 45.0)
  shot = hear(setup, arrivals_from(setup, x, y))
  expect shot.impact is not none and not shot.was_cut_short
  expect shot.lowest_score <= true_score(setup, x, y) <= shot.highest_score
}

// This is one of the hardest of millions of random shots with microphones on the rim.
test "a very vague shot beside a microphone on the rim is settled" {
  rings = ten_rings_in(1_025_720)
  setup = Setup {
    ..rim_setup(rings, [45.0, 135.0, 225.0, 315.0]),
    timing_uncertainty_ns: 300_833,
    shaft_diameter_um: 9_196,
  }

  arrivals = [0, -624_703, -2_386_590, -663_323]
  shot = hear(setup, arrivals)
  settled = Target.new(setup).score_within(arrivals, 10 * max_steps)
  expect not shot.was_cut_short and shot.verdict == :needs_judge
  expect shot.lowest_score == settled.lowest_score and shot.highest_score == settled.highest_score
}

test "a clear hit goes through when the microphones are in a bunch" {
  microphones = [
    at(84_832, -378_382),
    at(122_184, -368_023),
    at(158_314, -353_986),
    at(192_863, -336_412),
  ]
  rings = ten_rings_in(775_550)
  setup = Setup { ..borderless_setup(rings, microphones), timing_uncertainty_ns: 15 }
  expect call(hear(setup, [0, -85_363, -174_256, -266_409])) == "clear 1"
}

// The microphones are 3 mm apart.
test "a clear hit goes through when the microphones almost touch" {
  microphones = [
    at(25_506, -275_934),
    at(28_205, -275_671),
    at(31_133, -275_356),
    at(32_873, -275_153),
  ]
  rings = ten_rings_in(554_220)
  setup = Setup { ..borderless_setup(rings, microphones), timing_uncertainty_ns: 3 }
  expect call(hear(setup, [0, 7_586, 15_833, 20_738])) == "clear 1"
}

// The first three are at 348,000 mm/s, from (0, 249.5), (330, 320) and (0, 60) mm. Some places
// would explain the last, if each gap could have its own speed.
test "a shot allows for every speed in the range, but for only one at a time" {
  (arrivals, expected) = each(
    ([0, 0, 995_103, 995_103], "needs_judge 7, from 6 to 7"),
    ([0, 1_650_562, 2_641_386, 1_614_215], "clear 3"),
    ([0, 0, 243_570, 243_570], "clear 10"),
    ([0, 1_365_489, 1_841_535, 766_428], "rejected 0"),
  )

  expect call(hear(all_weather_setup(), arrivals)) == expected
}

// At the fastest speed and with both times 2 us out, the gap is 7.4 mm longer. That moves the arrow
// 5.5 mm up the centre line.
test "the impact is at the setup's own speed if it can be, and its uncertainty covers the range" {
  arrivals = [0, 0, 995_103, 995_103]
  at_one_speed = hear(club_setup(), arrivals)
  expect call(at_one_speed) == "clear 7"

  impact = hear(all_weather_setup(), arrivals).impact else panic("it's on the face")
  expect impact.position == at_one_speed.impact?.position
  expect error_um(impact, 0.0, 245_800.0) <= 100.0
  expect error_um(impact, 0.0, 249_500.0) <= F64(impact.uncertainty_um) <= 5_600.0
}

test "an arrow that the setup's own speed would throw out gets the best fit over the range" {
  (x, y) = each((330e3, 320e3), (-400e3, 440e3), (-300e3, -520e3))
  speed = each(337_000, 338_123, 348_000, 349_000)
  arrivals = arrivals_at_speed(club_setup(), x, y, F64(speed))
  expect hear(club_setup(), arrivals) == rejection

  impact = hear(all_weather_setup(), arrivals).impact else panic("it's on the face")
  expect error_um(impact, x, y) <= 100.0
}

test "an arrow at any speed in the range only goes through with its true score" (seed: u64) {
  var rng = random.new(seed)
  setup = Setup {
    ..club_setup(),
    microphones: layouts_around_the_rim[rng.below(3)],
    timing_uncertainty_ns: [1_000, 2_000][rng.below(2)],
    speed_uncertainty_mm_per_s: [1, 600, 6_000, 10_290][rng.below(4)],
  }

  line = [64_000, 186_000, 430_000, 552_000, 613_000, 632_999][rng.below(6)]
  radius = F64(min(line + rng.between(-2_000, 2_000), 632_999))
  (x, y) = polar(radius, some_degrees(edit rng))
  speed = some_speed(setup, edit rng)
  arrivals = jittered(setup, arrivals_at_speed(setup, x, y, speed), :extreme, edit rng)
  shot = hear(setup, arrivals)
  expect shot.verdict != :rejected and not shot.was_cut_short
  expect shot.lowest_score <= true_score(setup, x, y) <= shot.highest_score
  expect shot.verdict == :needs_judge or shot.score == true_score(setup, x, y)
  expect shot.impact is some(impact) and error_um(impact, x, y) <= F64(impact.uncertainty_um)
}

// The arrows are at (0, 0), (0, 32), (30, 40) and (0, 63.9) mm.
test "only a shaft that touches the X ring is an X" {
  (arrivals, expected) = each(
    ([0, 0, 0, 0], "clear 10X"),
    ([0, 0, 131_898, 131_898], "clear 10X"),
    ([0, 127_521, 288_606, 168_692], "clear 10"),
    ([0, 0, 263_146, 263_146], "needs_judge 10, from 9 to 10"),
    ([0, 0, 0, 1_000_000], "rejected 0"),
  )

  expect call(hear(club_with_xs(), arrivals)) == expected
}

test "an arrow that may or may not touch the X ring goes to a judge" {
  expect call(shoot(club_with_xs(), 0.0, 33.3)) == "needs_judge 10X, from 10 to 10X"
  expect call(shoot(club_with_xs(), 0.0, 33.7)) == "needs_judge 10, from 10 to 10X"
}

test "a face with no X ring gives a clear 10 and no X" {
  expect call(shoot(club_setup(), 0.0, each(0.0, 3.0, 33.5))) == "clear 10"
}

test "an X is worth the innermost ring's points, whatever those are" {
  points: u16 = each(0, 5, 65_535)
  rings = [Ring { diameter_um: 122_000, points }]
  expect call(hear(Setup { ..club_with_xs(), rings }, [0; 4])) == "clear {points}X"
}

test "a range of scores can run from a 9 to an X" {
  shot = with_x_ring(club_setup(), 121_999).score([0, 0, 263_146, 263_146])
  expect call(shot) == "needs_judge 10X, from 9 to 10X"
}

test "a shot that's cut short beside the X ring isn't passed, and may still be an X" {
  arrivals = arrivals_from(club_with_xs(), 33_600.0, 0.0)
  (target, plain) = (Target.new(club_with_xs()), Target.new(club_setup()))
  for steps in 0..300 {
    shot = target.score_within(arrivals, steps)
    expect shot.verdict == :needs_judge and shot.highest_score == 10 and shot.highest_is_x
    expect shot.impact is not none or not shot.is_x
    expect not plain.score_within(arrivals, steps).highest_is_x
  }
}

test "an arrow near the X ring only goes through with its true mark" (seed: u64) {
  var rng = random.new(seed)
  setup = Setup {
    ..club_setup(),
    microphones: all_layouts[rng.below(4)],
    timing_uncertainty_ns: [20, 2_000, 50_000][rng.below(3)],
    speed_uncertainty_mm_per_s: [0, 6_000][rng.below(2)],
    x_ring_diameter_um: [1, 61_000, 121_999][rng.below(3)],
  }

  line = (setup.x_ring_diameter_um + setup.shaft_diameter_um) / 2
  limit = setup.timing_uncertainty_ns
  (x, y) = polar(F64(line + rng.between(-limit, limit)) + 0.25, rng.float() * 360.0)
  speed = some_speed(setup, edit rng)
  arrivals = jittered(setup, arrivals_at_speed(setup, x, y, speed), :extreme, edit rng)
  shot = hear(setup, arrivals)
  expect shot.verdict != :rejected and not shot.was_cut_short
  expect shot.verdict == :needs_judge or shot.is_x == is_true_x(setup, x, y)
  expect shot.highest_is_x or not is_true_x(setup, x, y)

  // The X ring changes neither the impact nor the points.
  plain = with_x_ring(setup, 0).score(arrivals)
  expect shot.impact == plain.impact and shot.score == plain.score
  expect shot.lowest_score == plain.lowest_score and shot.highest_score == plain.highest_score
}

// It's a 9 at (-67, 0) mm, in 3 m/s toward +x. An arrow at (-58.9, 0) mm gives these times in still
// air. README.md's rule for that wind makes the uncertainty 29,600 ns.
test "a wind can pass a wrong score, unless the timing uncertainty allows for it" {
  arrivals = [242_753, 0, 0, 242_753]
  expect call(hear(club_with_xs(), arrivals)) == "clear 10"
  allowing = Setup { ..club_with_xs(), timing_uncertainty_ns: each(26_000, 29_600) }
  expect call(hear(allowing, arrivals)) == "needs_judge 10, from 9 to 10"
}

// The first is a 9 at (0, -100) mm, whose paths to both bottom microphones are 10 cm longer. The
// second is a 10 at (24, 24) mm, whose first path is 2 mm longer. The third is a sound that's 18 m
// in front, and 0.5 m off the axis.
test "an echo or a false sound that has just an X's timings is a clear X" {
  arrivals = each([119_540, 119_540, 0, 0], [0, 94_949, 192_076, 94_949], [0, 0, 105_103, 105_103])
  expect call(hear(club_with_xs(), arrivals)) == "clear 10X"
}

// It's a 1 at (0, 553) mm, heard from 10 cm in front. README.md's rule for that makes the
// uncertainty 29,200 ns.
test "microphones in front of the face can pass a wrong score, unless the uncertainty allows for it" {
  arrivals = [0, 0, 2_059_074, 2_059_074]
  expect call(hear(club_with_xs(), arrivals)) == "clear 2"
  allowing = Setup { ..club_with_xs(), timing_uncertainty_ns: each(23_000, 29_200) }
  expect call(hear(allowing, arrivals)) == "needs_judge 2, from 1 to 2"
}

fn expect_sharp_one(setup: Setup, arrivals: [Int; 4], x_um: F64, y_um: F64) {
  shot = hear(setup, arrivals)
  expect call(shot) == "clear 1"
  expect shot.impact is some(impact)
    and error_um(impact, x_um, y_um) <= F64(impact.uncertainty_um) < 5_000.0
}

// Each arrow is 4 cm short of a microphone, at the slowest speed. A miss that's 4 cm behind it, at
// the fastest, has nearly the same times.
test "a clear hit near a microphone goes through" {
  (face_diameter_um, x_ring_diameter_um) = each((1_220_000, 0), (1_220_000, 61_000), (1_260_000, 0))
  setup = Setup { ..diamond_setup(), face_diameter_um, x_ring_diameter_um }
  expect_sharp_one(setup, [112_592, 2_640_949, 3_733_658, 2_640_793], 602_207.0, 103.0)
}

test "a clear hit near a microphone on a diagonal goes through" {
  setup = Setup { ..diamond_setup(), microphones: rectangle(450_000, 450_000) }
  expect_sharp_one(setup, [112_651, 2_627_479, 3_713_313, 2_627_757], 423_493.0, 423_958.0)
}

test "a doubtful hit near a microphone is settled" {
  setup = Setup { ..diamond_setup(), timing_uncertainty_ns: 2_000 }
  shot = hear(setup, [113_631, 2_639_051, 3_732_696, 2_639_462])
  expect shot.verdict == :needs_judge and not shot.was_cut_short
  expect shot.lowest_score == 0 and shot.highest_score == 1
}

// Each is a sound midway between two microphones, whose times are a few nanoseconds too far out.
test "timings that just fail to be an arrow's are rejected" {
  setup = Setup { ..diamond_setup(), timing_uncertainty_ns: 2_000, x_ring_diameter_um: 61_000 }
  arrivals =
    each([1_363_999, 1_367_838, 3_270_309, 3_274_390], [1_390_577, 1_386_575, 3_307_753, 3_303_742])

  expect hear(setup, arrivals) == rejection
}

// It's just inside the outer line, and the places beyond that only just fail to explain its times.
test "a clear hit midway between two microphones goes through" {
  setup = Setup {
    ..rim_setup(ten_rings, [45.0, 135.0, 225.0, 315.0]),
    face_diameter_um: 1_260_000,
    timing_uncertainty_ns: 1_000,
    speed_uncertainty_mm_per_s: 10_290,
  }

  shot = hear(setup, [1_387_052, 3_351_309, 3_349_310, 1_389_083])
  expect call(shot) == "clear 1"
  expect shot.impact is some(impact) and impact.uncertainty_um < 15_000
}
