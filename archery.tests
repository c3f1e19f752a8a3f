import random
import ./tests/calls { call, hear, shoot }
import ./tests/model {
  Grid, arrivals_at_speed, arrivals_from, error_um, flight_ns, is_true_x, jittered, polar,
  some_degrees, some_speed, true_percent, true_score,
}
import ./tests/setups {
  all_layouts, all_weather_setup, at, borderless_setup, club_setup, club_with_xs, corners,
  diamond_setup, inside_the_rings, layouts_around_the_rim, range_of, rectangle, rim_setup,
  ten_rings, ten_rings_in, with_rings, with_x_ring,
}

test "a face and a shaft need a size" {
  bad = each(Int.min_value(), -1, 0, max_length_um + 1)
  expect Target.new(Setup { ..club_setup(), face_diameter_um: bad }) fails :face_diameter
  expect Target.new(Setup { ..club_setup(), shaft_diameter_um: bad }) fails :shaft_diameter
}

test "rings go outward, fit on the face, and never gain in value" {
  expect with_rings([(50_000, 10), (100_000, 10), (1_260_000, 0)]) succeeds
  expect with_rings([(0, 10)]) fails :ring_diameter
  expect with_rings([(1_260_001, 10)]) fails :ring_diameter
  expect with_rings([(100_000, 10), (100_000, 9)]) fails :ring_diameter
  expect with_rings([(100_000, 9), (200_000, 10)]) fails :ring_points
}

test "a face has from one ring to max_rings" {
  rings = List.filled_by(max_rings + 1, i => (1_000 * (i + 1), u16(1)))
  expect with_rings(rings[..0]) fails :ring_count
  expect with_rings(rings[..each(1, max_rings)]) succeeds
  expect with_rings(rings) fails :ring_count
}

test "the microphones are in four different places, within range" {
  i = each(0..4)
  var setup = club_setup()
  setup.microphones[i] = corners[(i + each(1..4)) % 4]
  expect Target.new(setup) fails :repeated_microphone
  setup.microphones[i] = each(at(max_length_um + 1, 0), at(0, Int.min_value()))
  expect Target.new(setup) fails :microphone_position
}

test "the speed and the uncertainty are positive, and within range" {
  speed = each(0, max_sound_speed_mm_per_s + 1)
  expect Target.new(Setup { ..club_setup(), sound_speed_mm_per_s: speed }) fails :sound_speed
  jitter = each(0, max_timing_uncertainty_ns + 1)
  expect Target.new(Setup {
    ..club_setup(),
    timing_uncertainty_ns: jitter,
  }) fails :timing_uncertainty
}

// The 10 ring ends at 61 mm, and the shaft's radius is 3 mm. The position is known to about 1 mm.
test "an arrow is clear unless it's within about a millimetre of a line" {
  (x, y, expected) = each(
    (0.0, 0.0, "clear 10"),
    (62.5, 0.0, "clear 10"),
    (63.8, 0.0, "needs_judge 10, from 9 to 10"),
    (0.0, -64.2, "needs_judge 9, from 9 to 10"),
    (65.5, 0.0, "clear 9"),
    (-300.0, 400.0, "clear 2"),
    (612.8, 0.0, "needs_judge 1, from 0 to 1"),
    (0.0, 625.0, "clear 0"),
    (0.0, 640.0, "rejected 0"),
  )

  expect call(shoot(club_setup(), x, y)) == expected
}

test "perfect timings give the impact to a twentieth of a millimetre" {
  x = each(-440, -100, 0, 7, 300)
  y = each(-440, 0, 61, 440)
  impact = shoot(club_setup(), F64(x), F64(y)).impact else panic("it's on the face")
  expect error_um(impact, F64(x) * 1e3, F64(y) * 1e3) <= 50.0
}

// At the centre, opposite microphones fix the position along each diagonal to within the 686 um
// that sound covers in the timing uncertainty. That leaves a square, whose corners are 970 um away.
test "the uncertainty is what the geometry gives, and grows toward the edge" {
  middle = shoot(club_setup(), 0.0, 0.0).impact else panic("it's on the face")
  edge = shoot(club_setup(), 0.0, 600.0).impact else panic("it's on the face")
  expect 970 <= middle.uncertainty_um <= 1_050
  expect edge.uncertainty_um > 1_200
}

test "a line between rings of the same value needs no judge" {
  target = with_rings([(61_000, 10), (122_000, 10), (244_000, 9)])
  shot = target.score(arrivals_from(club_setup(), 33_500.0, 0.0))
  expect call(shot) == "clear 10"
}

// The arrow is between grid points, and each time is within 1 ns of as far out as it may be. The
// grid points that touch the line are over 1 um away, and once failed to explain the timings.
test "an arrow that touches a line by a few nanometres isn't passed with the lower score" {
  microphones = rectangle(931_000, 382_000)
  setup = Setup { ..club_setup(), microphones }
  (x, y) = (63_999.97, 33.5)
  arrivals = [2_760_131, 3_109_280, 3_109_350, 2_760_210]
  expect true_score(setup, x, y) == 10
  for i, microphone in microphones {
    expect (F64(arrivals[i]) - flight_ns(microphone, x, y, 343_000.0)).abs() <= 2_000.0
  }

  shot = hear(setup, arrivals)
  expect shot.verdict == :needs_judge and shot.lowest_score == 9 and shot.highest_score == 10
}

test "an arrow that may have missed a face with no border goes to a judge" {
  setup = Setup { ..club_setup(), face_diameter_um: 1_220_000 }
  shot = shoot(setup, 0.0, each(612.7, 613.3))
  expect shot.verdict == :needs_judge and shot.lowest_score == 0 and shot.highest_score == 1
}

test "an echo in place of one microphone's sound earns nothing" {
  var arrivals = arrivals_from(club_setup(), each(0.0, -250e3, 430e3), each(0.0, 430e3))
  arrivals[each(0..4)] += each(30_000, 500_000, 20_000_000)
  expect hear(club_setup(), arrivals) == rejection
}

test "a knock on the stand that's heard through the air earns nothing" {
  expect shoot(club_setup(), each(-500.0, 0.0, 650.0), each(-700.0, -1_200.0, -30_000.0))
    == rejection
}

// The knock is 1 m or so below the centre, and the wood carries it ten times as fast as air would.
test "a knock on the centre line has just an arrow's timings, and so is scored as one" {
  knock = [506_690, 506_690, 210_926, 210_926]
  arrow = arrivals_from(club_setup(), 0.0, -71_850.0)
  for i in 0..4 {
    expect ((knock[i] - knock[0]) - (arrow[i] - arrow[0])).abs() <= 100
  }

  expect call(hear(club_setup(), knock)) == "clear 9"
}

// A row of microphones can't tell a place from its mirror image. This is the exception to rule 2
// that NOTES.md gives. The searched square ends 1,266 mm below the centre.
test "a miss with a hit's timings calls a judge, unless it's outside the searched square" {
  row = [
    at(600_000, -650_000),
    at(200_000, -650_000),
    at(-200_000, -650_000),
    at(-600_000, -650_000),
  ]
  setup = Setup { ..club_setup(), microphones: row }
  near = shoot(setup, 0.0, -1_200.0)
  expect near.verdict == :needs_judge and near.lowest_score == 0 and near.highest_score == 9
  expect call(shoot(setup, 0.0, -1_400.0)) == "clear 9"
}

test "times that are absurdly far apart earn nothing" {
  var arrivals = [each(0, 1_000_000); 4]
  arrivals[each(0..4)] = each(Int.min_value(), -1 << 32, 1 << 32, Int.max_value())
  expect hear(club_setup(), arrivals) == rejection
}

test "a shot that's cut short is neither thrown out nor passed by mistake" {
  arrivals = arrivals_from(club_setup(), 63_900.0, 0.0)
  target = Target.new(club_setup())
  for steps in 0..300 {
    shot = target.score_within(arrivals, steps)
    expect shot.verdict == :needs_judge and shot.lowest_score <= 9 and shot.highest_score == 10
    expect shot.impact is not none or (shot.score == 0 and shot.was_cut_short)
  }

  expect target.score_within(arrivals, 0).impact is none
}

test "a real arrow is found, and only goes through with its true score" (seed: u64) {
  var rng = random.new(seed)
  for microphones in all_layouts {
    limit = [20, 2_000, 50_000][rng.below(3)]
    setup = Setup { ..club_setup(), microphones, timing_uncertainty_ns: limit }

    // It's near a line or the face's edge, and its times are often as far out as they may be.
    line = [64_000, 186_000, 430_000, 552_000, 613_000, 632_999][rng.below(6)]
    radius = F64(min(line + rng.between(-limit, limit), 632_999))
    (across, y) = polar(radius, some_degrees(edit rng))
    x = across + 0.01
    arrivals = jittered(setup, arrivals_from(setup, x, y), :extreme, edit rng)

    shot = hear(setup, arrivals)
    expect shot.verdict != :rejected
    if microphones != inside_the_rings { expect not shot.was_cut_short }
    expect shot.lowest_score <= true_score(setup, x, y) <= shot.highest_score
    expect shot.verdict == :needs_judge or shot.score == true_score(setup, x, y)
    if shot.impact is some(impact) { expect error_um(impact, x, y) <= F64(impact.uncertainty_um) }
  }
}

// The rings of the 20 cm face are 10 mm wide. Each arrow's inner edge is in the middle of a ring.
test "clear hits go through on a small face, with microphones right on its rim" {
  degrees =
    each([0.0, 90.0, 180.0, 270.0], [45.0, 135.0, 225.0, 315.0], [20.0, 130.0, 215.0, 300.0])
  diameter = each(200_000, 400_000)
  rings = ten_rings_in(diameter)
  setup = rim_setup(rings, degrees)
  for ring in 0..9 {
    for angle in [degrees[0], degrees[0] + 45.0, degrees[2] + 1.0] {
      (x, y) = polar(F64(diameter) / 20.0 * (F64(ring) + 0.5) + 3_000.0, angle)
      shot = hear(setup, arrivals_from(setup, x, y))
      expect call(shot) == "clear {10 - ring}"
    }
  }
}

// Behind a microphone the timings say little, so this is where a search is longest.
test "an arrow beside a microphone on the rim is settled in time" {
  rings = ten_rings_in(each(40_000, 400_000, 1_220_000))
  setup = rim_setup(rings, [45.0, 135.0, 225.0, 315.0])
  (x, y) = polar(F64(setup.face_diameter_um) / 2.0 + each(-2_000.0, 0.0, 2_900.0), 45.0)
  shot = hear(setup, arrivals_from(setup, x, y))
  expect shot.impact is not none and not shot.was_cut_short
  expect shot.lowest_score <= true_score(setup, x, y) <= shot.highest_score
}

// This is one of the hardest of millions of random shots with microphones on the rim.
test "a very vague shot beside a microphone on the rim is settled" {
  rings = ten_rings_in(1_025_720)
  setup = Setup {
    ..rim_setup(rings, [45.0, 135.0, 225.0, 315.0]),
    timing_uncertainty_ns: 300_833,
    shaft_diameter_um: 9_196,
  }

  arrivals = [0, -624_703, -2_386_590, -663_323]
  shot = hear(setup, arrivals)
  settled = Target.new(setup).score_within(arrivals, 10 * max_steps)
  expect not shot.was_cut_short and shot.verdict == :needs_judge
  expect shot.lowest_score == settled.lowest_score and shot.highest_score == settled.highest_score
}

test "a clear hit goes through when the microphones are in a bunch" {
  microphones = [
    at(84_832, -378_382),
    at(122_184, -368_023),
    at(158_314, -353_986),
    at(192_863, -336_412),
  ]
  rings = ten_rings_in(775_550)
  setup = Setup { ..borderless_setup(rings, microphones), timing_uncertainty_ns: 15 }
  expect call(hear(setup, [0, -85_363, -174_256, -266_409])) == "clear 1"
}

// The microphones are 3 mm apart.
test "a clear hit goes through when the microphones almost touch" {
  microphones = [
    at(25_506, -275_934),
    at(28_205, -275_671),
    at(31_133, -275_356),
    at(32_873, -275_153),
  ]
  rings = ten_rings_in(554_220)
  setup = Setup { ..borderless_setup(rings, microphones), timing_uncertainty_ns: 3 }
  expect call(hear(setup, [0, 7_586, 15_833, 20_738])) == "clear 1"
}

test "confidence falls from certain to even as an arrow nears a line" {
  percents =
    [62.9, 63.1, 63.5, 63.8, 63.99].map(x => shoot(club_setup(), x, 0.0).confidence_percent)
  expect percents[0] == 100 and percents[1] == 99 and 48 <= percents[4] <= 55
  expect percents.reversed().is_sorted()
}

// The lines are those of the 10, the 2 and the X ring.
test "doubtful scores and Xs are right about as often as their confidence says" {
  (setup, line) = each((club_setup(), 64_000), (club_setup(), 552_000), (club_with_xs(), 33_500))
  target = Target.new(setup)
  var rng = random.new(1), promised = 0, right = 0, shots = 0
  while shots < 1_000 {
    (x, y) = polar(F64(line + rng.between(-3_000, 3_000)), rng.float() * 360.0)
    shot = target.score(jittered(setup, arrivals_from(setup, x, y), :even, edit rng))
    if shot.verdict != :needs_judge { continue }
    shots += 1
    promised += Int(shot.confidence_percent)
    if shot.score == true_score(setup, x, y) and shot.is_x == is_true_x(setup, x, y) {
      right += 100
    }
  }

  expect (promised - right).abs() <= 3 * shots
}

// The arrow could be anywhere on a sliver that's nearly 40 cm long, and is mostly off the face.
test "a shot that probably missed the face isn't called nearly certain" {
  setup = Setup {
    ..rim_setup(ten_rings, [19.0, 103.0, 226.0, 236.0]),
    timing_uncertainty_ns: 10_000,
  }

  arrivals = [0, 2_272_628, 3_331_114, 3_227_433]
  shot = hear(setup, arrivals)
  expect shot.verdict == :needs_judge and shot.score == 1

  reach_um = setup.face_diameter_um + setup.shaft_diameter_um
  truth = true_percent(setup, arrivals, 1, Grid { middle: at(0, 0), reach_um, step_um: 2_000 })
  expect (F64(shot.confidence_percent) - truth).abs() <= 5.0
}

fn with_speeds(speed: Int, uncertainty: Int) -> (Int, Int) {
  target = Target.new(Setup {
    ..club_setup(),
    sound_speed_mm_per_s: speed,
    speed_uncertainty_mm_per_s: uncertainty,
  })

  range_of(target)
}

test "both ends of a range of speeds keep the limits on speed" {
  expect with_speeds(343_000, 0) == (343_000, 343_000)
  expect with_speeds(343_000, 342_999) == (1, 685_999)
  expect with_speeds(19_999_999, 1) == (19_999_998, 20_000_000)
  expect with_speeds(
    343_000,
    each(343_000, -1, Int.min_value(), Int.max_value()),
  ) fails :speed_uncertainty
  expect with_speeds(20_000_000, 1) fails :speed_uncertainty
  expect with_speeds(each(0, 20_000_001), 1) fails :sound_speed
}

// The first three are at 348,000 mm/s, from (0, 249.5), (330, 320) and (0, 60) mm. Some places
// would explain the last, if each gap could have its own speed.
test "a shot allows for every speed in the range, but for only one at a time" {
  (arrivals, expected) = each(
    ([0, 0, 995_103, 995_103], "needs_judge 7, from 6 to 7"),
    ([0, 1_650_562, 2_641_386, 1_614_215], "clear 3"),
    ([0, 0, 243_570, 243_570], "clear 10"),
    ([0, 1_365_489, 1_841_535, 766_428], "rejected 0"),
  )

  expect call(hear(all_weather_setup(), arrivals)) == expected
}

// At the fastest speed and with both times 2 us out, the gap is 7.4 mm longer. That moves the arrow
// 5.5 mm up the centre line.
test "the impact is at the setup's own speed if it can be, and its uncertainty covers the range" {
  arrivals = [0, 0, 995_103, 995_103]
  at_one_speed = hear(club_setup(), arrivals)
  expect call(at_one_speed) == "clear 7"

  impact = hear(all_weather_setup(), arrivals).impact else panic("it's on the face")
  expect impact.position == at_one_speed.impact?.position
  expect error_um(impact, 0.0, 245_800.0) <= 100.0
  expect error_um(impact, 0.0, 249_500.0) <= F64(impact.uncertainty_um) <= 5_600.0
}

test "an arrow that the setup's own speed would throw out gets the best fit over the range" {
  (x, y) = each((330e3, 320e3), (-400e3, 440e3), (-300e3, -520e3))
  speed = each(337_000, 338_123, 348_000, 349_000)
  arrivals = arrivals_at_speed(club_setup(), x, y, F64(speed))
  expect hear(club_setup(), arrivals) == rejection

  impact = hear(all_weather_setup(), arrivals).impact else panic("it's on the face")
  expect error_um(impact, x, y) <= 100.0
}

test "an arrow at any speed in the range only goes through with its true score" (seed: u64) {
  var rng = random.new(seed)
  setup = Setup {
    ..club_setup(),
    microphones: layouts_around_the_rim[rng.below(3)],
    timing_uncertainty_ns: [1_000, 2_000][rng.below(2)],
    speed_uncertainty_mm_per_s: [1, 600, 6_000, 10_290][rng.below(4)],
  }

  line = [64_000, 186_000, 430_000, 552_000, 613_000, 632_999][rng.below(6)]
  radius = F64(min(line + rng.between(-2_000, 2_000), 632_999))
  (x, y) = polar(radius, some_degrees(edit rng))
  speed = some_speed(setup, edit rng)
  arrivals = jittered(setup, arrivals_at_speed(setup, x, y, speed), :extreme, edit rng)
  shot = hear(setup, arrivals)
  expect shot.verdict != :rejected and not shot.was_cut_short
  expect shot.lowest_score <= true_score(setup, x, y) <= shot.highest_score
  expect shot.verdict == :needs_judge or shot.score == true_score(setup, x, y)
  expect shot.impact is some(impact) and error_um(impact, x, y) <= F64(impact.uncertainty_um)
}

// On the centre line, every speed has a place that fits. Away from it, only some do.
test "confidence takes every speed in the range to be equally likely" {
  (x, y, speed) = each(
    (0.0, 249_500.0, 348_000),
    (0.0, 492_000.0, 340_000),
    (30e3, 428e3, 347_000),
    (304e3, 303e3, 348_500),
  )
  arrivals = arrivals_at_speed(club_setup(), x, y, F64(speed))
  shot = hear(all_weather_setup(), arrivals)
  expect shot.verdict == :needs_judge

  impact = shot.impact else panic("it's on the face")
  grid = Grid { middle: impact.position, reach_um: 16_000, step_um: 200 }
  truth = true_percent(all_weather_setup(), arrivals, shot.score, grid)
  expect impact.uncertainty_um < grid.reach_um
  expect (F64(shot.confidence_percent) - truth).abs() <= 5.0
}

// A clicker that's near microphone 0, and whose distances are known to 0.1 mm.
fn click(target: Target, arrivals: [Int; 4]) -> Target {
  target.calibrate(arrivals, at(600_000, 600_000), 100)
}

const click_at_348 = [0, 3_391_634, 4_876_598, 3_391_634]

test "calibrating narrows the range, and settles a shot that needed a judge" {
  wide = Target.new(all_weather_setup())
  narrow = click(wide, click_at_348)
  (slowest, fastest) = range_of(narrow)
  expect 347_671 <= slowest <= 347_673 and 348_327 <= fastest <= 348_329

  shot = narrow.score([0, 0, 995_103, 995_103])
  expect call(shot) == "clear 6"
  expect wide.score([0, 0, 995_103, 995_103]).verdict == :needs_judge
  expect range_of(wide) == (337_000, 349_000)
}

test "a calibrated range stops at the old one's end, and a sound beyond that is refused" {
  wide = Target.new(all_weather_setup())
  (slowest, fastest) = range_of(click(wide, [0, 3_381_917, 4_862_626, 3_381_917]))
  expect 348_670 <= slowest <= 348_672 and fastest == 349_000
  expect click(wide, [0, 3_324_758, 4_780_440, 3_324_758]) fails :no_speed_explains
  expect click(wide, [Int.max_value(), Int.min_value(), 0, 0]) fails :no_speed_explains
}

test "a calibrated target can be calibrated again, but only within its own range" {
  narrow = click(Target.new(all_weather_setup()), click_at_348)
  expect click(narrow, click_at_348) == narrow

  warmer = arrivals_at_speed(club_setup(), 600e3, 600e3, 348_400.0)
  expect range_of(click(narrow, warmer)) == (348_072, range_of(narrow).1)
  expect click(narrow, [0, 3_381_917, 4_862_626, 3_381_917]) fails :no_speed_explains
}

test "a sound that tells nothing of the speed leaves the range as it was" {
  target = Target.new(each(all_weather_setup(), club_setup()))
  expect target.calibrate([5; 4], at(0, 0), 0) == target
  expect target.calibrate(click_at_348, at(max_length_um, -max_length_um), max_length_um) == target
}

test "a test sound's place and error have limits" {
  target = Target.new(all_weather_setup())
  place = each(at(max_length_um + 1, 0), at(0, -max_length_um - 1), at(Int.min_value(), 0))
  expect target.calibrate([0; 4], place, 0) fails :place
  error = each(-1, max_length_um + 1, Int.max_value())
  expect target.calibrate([0; 4], at(0, 0), error) fails :distance_error
}

// Microphones 1 and 3 are equally far away. Either one's time is fine alone, but not 12 ns apart.
test "a test sound is refused unless one speed explains all of its gaps" {
  target = Target.new(Setup { ..all_weather_setup(), timing_uncertainty_ns: 1 })
  expect target.calibrate([0, 3_391_629, 4_876_591, 3_391_629], at(600_000, 600_000), 0) succeeds
  expect target.calibrate(
    [0, 3_391_623, 4_876_591, 3_391_635],
    at(600_000, 600_000),
    0,
  ) fails :no_speed_explains
}

// The sound is really up to the error away from its place, which may be off the face.
test "calibrating keeps the true speed, and arrows at that speed keep their scores" (seed: u64) {
  var rng = random.new(seed)
  setup = Setup { ..all_weather_setup(), microphones: layouts_around_the_rim[rng.below(3)] }
  speed = some_speed(setup, edit rng)
  var target = Target.new(setup)
  for _ in 0..3 {
    place = at(rng.between(-900_000, 900_000), rng.between(-900_000, 900_000))
    error = [0, 100, 5_000][rng.below(3)]
    (dx, dy) = polar(F64(error), rng.float() * 360.0)
    perfect = arrivals_at_speed(setup, F64(place.x_um) + dx, F64(place.y_um) + dy, speed)
    arrivals = jittered(setup, perfect, :extreme, edit rng)
    (old_slowest, old_fastest) = range_of(target)
    target = target.calibrate(arrivals, place, error)
    (slowest, fastest) = range_of(target)
    expect old_slowest <= slowest
      and F64(slowest) <= speed <= F64(fastest)
      and fastest <= old_fastest
  }

  (x, y) = polar(F64(430_000 + rng.between(-3_000, 3_000)), rng.float() * 360.0)
  shot = target.score(jittered(setup, arrivals_at_speed(setup, x, y, speed), :extreme, edit rng))
  expect shot.verdict != :rejected and not shot.was_cut_short
  expect shot.lowest_score <= true_score(setup, x, y) <= shot.highest_score
}

test "an X ring is smaller than the innermost ring" {
  expect with_x_ring(club_setup(), each(0, 1, 121_999)) succeeds
  bad = each(122_000, -1, Int.min_value(), Int.max_value())
  expect with_x_ring(club_setup(), bad) fails :x_ring_diameter
}

test "a fault in the rings isn't blamed on the X ring" {
  x_ring = each(0, 61_000)
  flat = [Ring { diameter_um: 0, points: 10 }]
  expect with_x_ring(Setup { ..club_setup(), rings: flat }, x_ring) fails :ring_diameter
  expect with_x_ring(Setup { ..club_setup(), rings: flat[..0] }, x_ring) fails :ring_count
}

test "an X ring doesn't count toward max_rings" {
  rings = List.filled_by(max_rings, i => Ring { diameter_um: 1_000 * (i + 1), points: 1 })
  expect with_x_ring(Setup { ..club_setup(), rings }, 500) succeeds
}

// The arrows are at (0, 0), (0, 32), (30, 40) and (0, 63.9) mm.
test "only a shaft that touches the X ring is an X" {
  (arrivals, expected) = each(
    ([0, 0, 0, 0], "clear 10X"),
    ([0, 0, 131_898, 131_898], "clear 10X"),
    ([0, 127_521, 288_606, 168_692], "clear 10"),
    ([0, 0, 263_146, 263_146], "needs_judge 10, from 9 to 10"),
    ([0, 0, 0, 1_000_000], "rejected 0"),
  )

  expect call(hear(club_with_xs(), arrivals)) == expected
}

test "an arrow that may or may not touch the X ring goes to a judge" {
  expect call(shoot(club_with_xs(), 0.0, 33.3)) == "needs_judge 10X, from 10 to 10X"
  expect call(shoot(club_with_xs(), 0.0, 33.7)) == "needs_judge 10, from 10 to 10X"
}

test "a face with no X ring gives a clear 10 and no X" {
  expect call(shoot(club_setup(), 0.0, each(0.0, 3.0, 33.5))) == "clear 10"
}

test "an X is worth the innermost ring's points, whatever those are" {
  points: u16 = each(0, 5, 65_535)
  rings = [Ring { diameter_um: 122_000, points }]
  expect call(hear(Setup { ..club_with_xs(), rings }, [0; 4])) == "clear {points}X"
}

test "a range of scores can run from a 9 to an X" {
  shot = with_x_ring(club_setup(), 121_999).score([0, 0, 263_146, 263_146])
  expect call(shot) == "needs_judge 10X, from 9 to 10X"
}

test "a calibrated target keeps its X ring" {
  shot = click(with_x_ring(all_weather_setup(), 61_000), click_at_348).score([0; 4])
  expect call(shot) == "clear 10X"
}

test "a shot that's cut short beside the X ring isn't passed, and may still be an X" {
  arrivals = arrivals_from(club_with_xs(), 33_600.0, 0.0)
  (target, plain) = (Target.new(club_with_xs()), Target.new(club_setup()))
  for steps in 0..300 {
    shot = target.score_within(arrivals, steps)
    expect shot.verdict == :needs_judge and shot.highest_score == 10 and shot.highest_is_x
    expect shot.impact is not none or not shot.is_x
    expect not plain.score_within(arrivals, steps).highest_is_x
  }
}

test "an arrow near the X ring only goes through with its true mark" (seed: u64) {
  var rng = random.new(seed)
  setup = Setup {
    ..club_setup(),
    microphones: all_layouts[rng.below(4)],
    timing_uncertainty_ns: [20, 2_000, 50_000][rng.below(3)],
    speed_uncertainty_mm_per_s: [0, 6_000][rng.below(2)],
    x_ring_diameter_um: [1, 61_000, 121_999][rng.below(3)],
  }

  line = (setup.x_ring_diameter_um + setup.shaft_diameter_um) / 2
  limit = setup.timing_uncertainty_ns
  (x, y) = polar(F64(line + rng.between(-limit, limit)) + 0.25, rng.float() * 360.0)
  speed = some_speed(setup, edit rng)
  arrivals = jittered(setup, arrivals_at_speed(setup, x, y, speed), :extreme, edit rng)
  shot = hear(setup, arrivals)
  expect shot.verdict != :rejected and not shot.was_cut_short
  expect shot.verdict == :needs_judge or shot.is_x == is_true_x(setup, x, y)
  expect shot.highest_is_x or not is_true_x(setup, x, y)

  // The X ring changes neither the impact nor the points.
  plain = with_x_ring(setup, 0).score(arrivals)
  expect shot.impact == plain.impact and shot.score == plain.score
  expect shot.lowest_score == plain.lowest_score and shot.highest_score == plain.highest_score
}

// The arrow could be anywhere in a square whose corners are 0.97 mm from it along the axes.
test "confidence is even on the X ring's line, and rises to each side" {
  percents =
    [32.4, 33.0, 33.49, 34.0, 34.6].map(y => shoot(club_with_xs(), 0.0, y).confidence_percent)
  expect percents[0] == 100 and percents[4] == 100 and 47 <= percents[2] <= 55
  expect 85 <= percents[1] <= 99 and 85 <= percents[3] <= 99
}

// It's a 9 at (-67, 0) mm, in 3 m/s toward +x. An arrow at (-58.9, 0) mm gives these times in still
// air. README.md's rule for that wind makes the uncertainty 29,600 ns.
test "a wind can pass a wrong score, unless the timing uncertainty allows for it" {
  arrivals = [242_753, 0, 0, 242_753]
  expect call(hear(club_with_xs(), arrivals)) == "clear 10"
  allowing = Setup { ..club_with_xs(), timing_uncertainty_ns: each(26_000, 29_600) }
  expect call(hear(allowing, arrivals)) == "needs_judge 10, from 9 to 10"
}

// The first is a 9 at (0, -100) mm, whose paths to both bottom microphones are 10 cm longer. The
// second is a 10 at (24, 24) mm, whose first path is 2 mm longer. The third is a sound that's 18 m
// in front, and 0.5 m off the axis.
test "an echo or a false sound that has just an X's timings is a clear X" {
  arrivals = each([119_540, 119_540, 0, 0], [0, 94_949, 192_076, 94_949], [0, 0, 105_103, 105_103])
  expect call(hear(club_with_xs(), arrivals)) == "clear 10X"
}

// It's a 1 at (0, 553) mm, heard from 10 cm in front. README.md's rule for that makes the
// uncertainty 29,200 ns.
test "microphones in front of the face can pass a wrong score, unless the uncertainty allows for it" {
  arrivals = [0, 0, 2_059_074, 2_059_074]
  expect call(hear(club_with_xs(), arrivals)) == "clear 2"
  allowing = Setup { ..club_with_xs(), timing_uncertainty_ns: each(23_000, 29_200) }
  expect call(hear(allowing, arrivals)) == "needs_judge 2, from 1 to 2"
}

fn expect_sharp_one(setup: Setup, arrivals: [Int; 4], x_um: F64, y_um: F64) {
  shot = hear(setup, arrivals)
  expect call(shot) == "clear 1"
  expect shot.impact is some(impact)
    and error_um(impact, x_um, y_um) <= F64(impact.uncertainty_um) < 5_000.0
}

// Each arrow is 4 cm short of a microphone, at the slowest speed. A miss that's 4 cm behind it, at
// the fastest, has nearly the same times.
test "a clear hit near a microphone goes through" {
  (face_diameter_um, x_ring_diameter_um) = each((1_220_000, 0), (1_220_000, 61_000), (1_260_000, 0))
  setup = Setup { ..diamond_setup(), face_diameter_um, x_ring_diameter_um }
  expect_sharp_one(setup, [112_592, 2_640_949, 3_733_658, 2_640_793], 602_207.0, 103.0)
}

test "a clear hit near a microphone on a diagonal goes through" {
  setup = Setup { ..diamond_setup(), microphones: rectangle(450_000, 450_000) }
  expect_sharp_one(setup, [112_651, 2_627_479, 3_713_313, 2_627_757], 423_493.0, 423_958.0)
}

test "a doubtful hit near a microphone is settled" {
  setup = Setup { ..diamond_setup(), timing_uncertainty_ns: 2_000 }
  shot = hear(setup, [113_631, 2_639_051, 3_732_696, 2_639_462])
  expect shot.verdict == :needs_judge and not shot.was_cut_short
  expect shot.lowest_score == 0 and shot.highest_score == 1
}

// Each is a sound midway between two microphones, whose times are a few nanoseconds too far out.
test "timings that just fail to be an arrow's are rejected" {
  setup = Setup { ..diamond_setup(), timing_uncertainty_ns: 2_000, x_ring_diameter_um: 61_000 }
  arrivals =
    each([1_363_999, 1_367_838, 3_270_309, 3_274_390], [1_390_577, 1_386_575, 3_307_753, 3_303_742])

  expect hear(setup, arrivals) == rejection
}

// It's just inside the outer line, and the places beyond that only just fail to explain its times.
test "a clear hit midway between two microphones goes through" {
  setup = Setup {
    ..rim_setup(ten_rings, [45.0, 135.0, 225.0, 315.0]),
    face_diameter_um: 1_260_000,
    timing_uncertainty_ns: 1_000,
    speed_uncertainty_mm_per_s: 10_290,
  }

  shot = hear(setup, [1_387_052, 3_351_309, 3_349_310, 1_389_083])
  expect call(shot) == "clear 1"
  expect shot.impact is some(impact) and impact.uncertainty_um < 15_000
}
