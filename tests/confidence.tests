// How sure a doubtful shot says that it is.

import random
import /archery { Setup, Target }
import ./calls { hear, shoot }
import ./model {
  Grid, arrivals_at_speed, arrivals_from, is_true_x, jittered, polar, true_percent, true_score,
}
import ./setups { all_weather_setup, at, club_setup, club_with_xs, rim_setup, ten_rings }

test "confidence falls from certain to even as an arrow nears a line" {
  percents =
    [62.9, 63.1, 63.5, 63.8, 63.99].map(x => shoot(club_setup(), x, 0.0).confidence_percent)
  expect percents[0] == 100 and percents[1] == 99 and 48 <= percents[4] <= 55
  expect percents.reversed().is_sorted()
}

// The arrow could be anywhere in a square whose corners are 0.97 mm from it along the axes.
test "confidence is even on the X ring's line, and rises to each side" {
  percents =
    [32.4, 33.0, 33.49, 34.0, 34.6].map(y => shoot(club_with_xs(), 0.0, y).confidence_percent)
  expect percents[0] == 100 and percents[4] == 100 and 47 <= percents[2] <= 55
  expect 85 <= percents[1] <= 99 and 85 <= percents[3] <= 99
}

// The lines are those of the 10, the 2 and the X ring.
test "doubtful scores and Xs are right about as often as their confidence says" {
  (setup, line) = each((club_setup(), 64_000), (club_setup(), 552_000), (club_with_xs(), 33_500))
  target = Target.new(setup)
  var rng = random.new(1), promised = 0, right = 0, shots = 0
  while shots < 1_000 {
    (x, y) = polar(F64(line + rng.between(-3_000, 3_000)), rng.float() * 360.0)
    shot = target.score(jittered(setup, arrivals_from(setup, x, y), :even, edit rng))
    if shot.verdict != :needs_judge { continue }
    shots += 1
    promised += Int(shot.confidence_percent)
    if shot.score == true_score(setup, x, y) and shot.is_x == is_true_x(setup, x, y) {
      right += 100
    }
  }

  expect (promised - right).abs() <= 3 * shots
}

// The arrow could be anywhere on a sliver that's nearly 40 cm long, and is mostly off the face.
test "a shot that probably missed the face isn't called nearly certain" {
  setup = Setup {
    ..rim_setup(ten_rings, [19.0, 103.0, 226.0, 236.0]),
    timing_uncertainty_ns: 10_000,
  }

  arrivals = [0, 2_272_628, 3_331_114, 3_227_433]
  shot = hear(setup, arrivals)
  expect shot.verdict == :needs_judge and shot.score == 1

  reach_um = setup.face_diameter_um + setup.shaft_diameter_um
  truth = true_percent(setup, arrivals, 1, Grid { middle: at(0, 0), reach_um, step_um: 2_000 })
  expect (F64(shot.confidence_percent) - truth).abs() <= 5.0
}

// On the centre line, every speed has a place that fits. Away from it, only some do.
test "confidence takes every speed in the range to be equally likely" {
  (x, y, speed) = each(
    (0.0, 249_500.0, 348_000),
    (0.0, 492_000.0, 340_000),
    (30e3, 428e3, 347_000),
    (304e3, 303e3, 348_500),
  )
  arrivals = arrivals_at_speed(club_setup(), x, y, F64(speed))
  shot = hear(all_weather_setup(), arrivals)
  expect shot.verdict == :needs_judge

  impact = shot.impact else panic("it's on the face")
  grid = Grid { middle: impact.position, reach_um: 16_000, step_um: 200 }
  truth = true_percent(all_weather_setup(), arrivals, shot.score, grid)
  expect impact.uncertainty_um < grid.reach_um
  expect (F64(shot.confidence_percent) - truth).abs() <= 5.0
}
