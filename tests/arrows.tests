// Finding and scoring an arrow, at one exact speed.

import random
import /archery { Ring, Setup }
import ./calls { call, hear, is_found_at, rejection, shoot }
import ./model { arrivals_from, error_um, flight_ns, jittered, polar, some_degrees, true_score }
import ./setups {
  all_layouts, club_setup, club_with_xs, corners, inside_the_rings, rectangle, with_rings,
}

// The 10 ring ends at 61 mm, and the shaft's radius is 3 mm. The position is known to about 1 mm.
test "an arrow is clear unless it's within about a millimetre of a line" {
  (x, y, expected) = each(
    (0.0, 0.0, "clear 10"),
    (62.5, 0.0, "clear 10"),
    (63.8, 0.0, "needs_judge 10, from 9 to 10"),
    (0.0, -64.2, "needs_judge 9, from 9 to 10"),
    (65.5, 0.0, "clear 9"),
    (-300.0, 400.0, "clear 2"),
    (612.8, 0.0, "needs_judge 1, from 0 to 1"),
    (0.0, 625.0, "clear 0"),
    (0.0, 640.0, "rejected 0"),
  )

  expect call(shoot(club_setup(), x, y)) == expected
}

test "perfect timings give the impact to a twentieth of a millimetre" {
  x = each(-440, -100, 0, 7, 300)
  y = each(-440, 0, 61, 440)
  expect is_found_at(shoot(club_setup(), F64(x), F64(y)), F64(x), F64(y))
}

test "the times may count from any moment, up to either end of the clock" {
  arrivals = [714_859, 1_441_925, 913_915, 0]
  shot = hear(club_with_xs(), arrivals)
  expect call(shot) == "clear 6" and is_found_at(shot, 200.0, -150.0)

  start = each(Int.min_value(), Int.max_value() - 1_441_925)
  var moved = copy arrivals
  for edit time in moved { time += start }
  expect hear(club_with_xs(), moved) == shot
}

test "the microphones may be listed in any order" {
  microphones = [corners[2], corners[0], corners[3], corners[1]]
  shot = hear(Setup { ..club_with_xs(), microphones }, [913_915, 714_859, 0, 1_441_925])
  expect call(shot) == "clear 6" and is_found_at(shot, 200.0, -150.0)
}

// At the centre, opposite microphones fix the position along each diagonal to within the 686 um
// that sound covers in the timing uncertainty. That leaves a square, whose corners are 970 um away.
test "the uncertainty is what the geometry gives, and grows toward the edge" {
  middle = shoot(club_setup(), 0.0, 0.0).impact else panic("it's on the face")
  edge = shoot(club_setup(), 0.0, 600.0).impact else panic("it's on the face")
  expect 970 <= middle.uncertainty_um <= 1_050
  expect edge.uncertainty_um > 1_200
}

test "a line between rings of the same value needs no judge" {
  target = with_rings([(61_000, 10), (122_000, 10), (244_000, 9)])
  shot = target.score(arrivals_from(club_setup(), 33_500.0, 0.0))
  expect call(shot) == "clear 10"
}

// The arrow is between grid points, and each time is within 1 ns of as far out as it may be. The
// grid points that touch the line are over 1 um away, and once failed to explain the timings.
test "an arrow that touches a line by a few nanometres isn't passed with the lower score" {
  microphones = rectangle(931_000, 382_000)
  setup = Setup { ..club_setup(), microphones }
  (x, y) = (63_999.97, 33.5)
  arrivals = [2_760_131, 3_109_280, 3_109_350, 2_760_210]
  expect true_score(setup, x, y) == 10
  for i, microphone in microphones {
    expect (F64(arrivals[i]) - flight_ns(microphone, x, y, 343_000.0)).abs() <= 2_000.0
  }

  shot = hear(setup, arrivals)
  expect shot.verdict == :needs_judge and shot.lowest_score == 9 and shot.highest_score == 10
}

test "an arrow that may have missed a face with no border goes to a judge" {
  setup = Setup { ..club_setup(), face_diameter_um: 1_220_000 }
  shot = shoot(setup, 0.0, each(612.7, 613.3))
  expect shot.verdict == :needs_judge and shot.lowest_score == 0 and shot.highest_score == 1
}

// The arrows are at (0, 203), (0, 253) and (0, 260) mm. The rings end at 200 mm, and the face
// at 250.
test "an arrow that may have missed the face only needs a judge if it may have scored" {
  rings = List.filled_by(5, i => Ring { diameter_um: 80_000 * (i + 1), points: u16(10 - i) })
  setup = Setup { ..club_setup(), rings, face_diameter_um: 500_000, x_ring_diameter_um: 40_000 }
  on_the_line = hear(setup, [0, 0, 826_722, 826_722])
  expect on_the_line.verdict == :needs_judge
  expect on_the_line.lowest_score == 0 and on_the_line.highest_score == 6
  expect call(hear(setup, [0, 0, 1_023_220, 1_023_220])) == "clear 0"
  expect hear(setup, [0, 0, 1_050_375, 1_050_375]) == rejection
}

test "a real arrow is found, and only goes through with its true score" (seed: u64) {
  var rng = random.new(seed)
  for microphones in all_layouts {
    limit = [20, 2_000, 50_000][rng.below(3)]
    setup = Setup { ..club_setup(), microphones, timing_uncertainty_ns: limit }

    // It's near a line or the face's edge, and its times are often as far out as they may be.
    line = [64_000, 186_000, 430_000, 552_000, 613_000, 632_999][rng.below(6)]
    radius = F64(min(line + rng.between(-limit, limit), 632_999))
    (across, y) = polar(radius, some_degrees(edit rng))
    x = across + 0.01
    arrivals = jittered(setup, arrivals_from(setup, x, y), :extreme, edit rng)

    shot = hear(setup, arrivals)
    expect shot.verdict != :rejected
    if microphones != inside_the_rings { expect not shot.was_cut_short }
    expect shot.lowest_score <= true_score(setup, x, y) <= shot.highest_score
    expect shot.verdict == :needs_judge or shot.score == true_score(setup, x, y)
    if shot.impact is some(impact) { expect error_um(impact, x, y) <= F64(impact.uncertainty_um) }
  }
}
