// Which arrows are Xs, and what an X is worth.

import random
import /archery { Ring, Setup }
import ./calls { call, hear, shoot }
import ./model { arrivals_at_speed, is_true_x, jittered, polar, some_speed }
import ./setups { all_layouts, club_setup, club_with_xs, with_x_ring }

// The arrows are at (0, 0), (0, 32), (30, 40) and (0, 63.9) mm.
test "only a shaft that touches the X ring is an X" {
  (arrivals, expected) = each(
    ([0, 0, 0, 0], "clear 10X"),
    ([0, 0, 131_898, 131_898], "clear 10X"),
    ([0, 127_521, 288_606, 168_692], "clear 10"),
    ([0, 0, 263_146, 263_146], "needs_judge 10, from 9 to 10"),
    ([0, 0, 0, 1_000_000], "rejected 0"),
  )

  expect call(hear(club_with_xs(), arrivals)) == expected
}

test "an arrow that may or may not touch the X ring goes to a judge" {
  expect call(shoot(club_with_xs(), 0.0, 33.3)) == "needs_judge 10X, from 10 to 10X"
  expect call(shoot(club_with_xs(), 0.0, 33.7)) == "needs_judge 10, from 10 to 10X"
}

test "a face with no X ring gives a clear 10 and no X" {
  expect call(shoot(club_setup(), 0.0, each(0.0, 3.0, 33.5))) == "clear 10"
}

test "an X is worth the innermost ring's points, whatever those are" {
  points: u16 = each(0, 5, 65_535)
  rings = [Ring { diameter_um: 122_000, points }]
  expect call(hear(Setup { ..club_with_xs(), rings }, [0; 4])) == "clear {points}X"
}

// The arrows are at (0, 33.3) mm, and on the ring's line at (0, 64) mm.
test "an X that's worth nothing is still a score of its own" {
  rings = [Ring { diameter_um: 122_000, points: 0 }]
  setup = Setup { ..club_with_xs(), rings }
  expect call(hear(setup, [0, 0, 137_253, 137_253])) == "needs_judge 0X, from 0 to 0X"
  expect call(hear(setup, [0, 0, 263_556, 263_556])) == "clear 0"
}

test "a range of scores can run from a 9 to an X" {
  shot = with_x_ring(club_setup(), 121_999).score([0, 0, 263_146, 263_146])
  expect call(shot) == "needs_judge 10X, from 9 to 10X"
}

test "an arrow near the X ring only goes through with its true mark" (seed: u64) {
  var rng = random.new(seed)
  setup = Setup {
    ..club_setup(),
    microphones: all_layouts[rng.below(4)],
    timing_uncertainty_ns: [20, 2_000, 50_000][rng.below(3)],
    speed_uncertainty_mm_per_s: [0, 6_000][rng.below(2)],
    x_ring_diameter_um: [1, 61_000, 121_999][rng.below(3)],
  }

  line = (setup.x_ring_diameter_um + setup.shaft_diameter_um) / 2
  limit = setup.timing_uncertainty_ns
  (x, y) = polar(F64(line + rng.between(-limit, limit)) + 0.25, rng.float() * 360.0)
  speed = some_speed(setup, edit rng)
  arrivals = jittered(setup, arrivals_at_speed(setup, x, y, speed), :extreme, edit rng)
  shot = hear(setup, arrivals)
  expect shot.verdict != :rejected and not shot.was_cut_short
  expect shot.verdict == :needs_judge or shot.is_x == is_true_x(setup, x, y)
  expect shot.highest_is_x or not is_true_x(setup, x, y)

  // The X ring changes neither the impact nor the points.
  plain = with_x_ring(setup, 0).score(arrivals)
  expect shot.impact == plain.impact and shot.score == plain.score
  expect shot.lowest_score == plain.lowest_score and shot.highest_score == plain.highest_score
}
