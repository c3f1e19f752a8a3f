// Shots with another limit on their work, which only this file can set. The tests that go through
// the firmware's interface are in tests/, by subject.

import ./tests/calls { hear }
import ./tests/model { arrivals_from }
import ./tests/setups { club_setup, club_with_xs, rim_setup, ten_rings_in }

test "a shot that's cut short is neither thrown out nor passed by mistake" {
  arrivals = arrivals_from(club_setup(), 63_900.0, 0.0)
  target = Target.new(club_setup())
  for steps in 0..300 {
    shot = target.score_within(arrivals, steps)
    expect shot.verdict == :needs_judge and shot.lowest_score <= 9 and shot.highest_score == 10
    expect shot.impact is not none or (shot.score == 0 and shot.was_cut_short)
  }

  expect target.score_within(arrivals, 0).impact is none
}

// This is one of the hardest of millions of random shots with microphones on the rim.
test "a very vague shot beside a microphone on the rim is settled" {
  rings = ten_rings_in(1_025_720)
  setup = Setup {
    ..rim_setup(rings, [45.0, 135.0, 225.0, 315.0]),
    timing_uncertainty_ns: 300_833,
    shaft_diameter_um: 9_196,
  }

  arrivals = [0, -624_703, -2_386_590, -663_323]
  shot = hear(setup, arrivals)
  settled = Target.new(setup).score_within(arrivals, 10 * work.max_search_steps)
  expect not shot.was_cut_short and shot.verdict == :needs_judge
  expect shot.lowest_score == settled.lowest_score and shot.highest_score == settled.highest_score
}

test "a shot that's cut short beside the X ring isn't passed, and may still be an X" {
  arrivals = arrivals_from(club_with_xs(), 33_600.0, 0.0)
  (target, plain) = (Target.new(club_with_xs()), Target.new(club_setup()))
  for steps in 0..300 {
    shot = target.score_within(arrivals, steps)
    expect shot.verdict == :needs_judge and shot.highest_score == 10 and shot.highest_is_x
    expect shot.impact is not none or not shot.is_x
    expect not plain.score_within(arrivals, steps).highest_is_x
  }
}
