// Timings that aren't an honest arrow's: those that are rejected, and then those that README.md
// warns can pass.

import /archery { Setup }
import ./calls { call, hear, rejection, shoot }
import ./model { arrivals_from }
import ./setups { at, club_setup, club_with_xs }

test "an echo in place of one microphone's sound earns nothing" {
  var arrivals = arrivals_from(club_setup(), each(0.0, -250e3, 430e3), each(0.0, 430e3))
  arrivals[each(0..4)] += each(30_000, 500_000, 20_000_000)
  expect hear(club_setup(), arrivals) == rejection
}

test "a knock on the stand that's heard through the air earns nothing" {
  expect shoot(club_setup(), each(-500.0, 0.0, 650.0), each(-700.0, -1_200.0, -30_000.0))
    == rejection
}

test "times that are absurdly far apart earn nothing" {
  var arrivals = [each(0, 1_000_000); 4]
  arrivals[each(0..4)] = each(Int.min_value(), -1 << 32, 1 << 32, Int.max_value())
  expect hear(club_setup(), arrivals) == rejection
}

// The knock is 1 m or so below the centre, and the wood carries it ten times as fast as air would.
test "a knock on the centre line has just an arrow's timings, and so is scored as one" {
  knock = [506_690, 506_690, 210_926, 210_926]
  arrow = arrivals_from(club_setup(), 0.0, -71_850.0)
  for i in 0..4 {
    expect ((knock[i] - knock[0]) - (arrow[i] - arrow[0])).abs() <= 100
  }

  expect call(hear(club_setup(), knock)) == "clear 9"
}

// The first is a 9 at (0, -100) mm, whose paths to both bottom microphones are 10 cm longer. The
// second is a 10 at (24, 24) mm, whose first path is 2 mm longer. The third is a sound that's 18 m
// in front, and 0.5 m off the axis.
test "an echo or a false sound that has just an X's timings is a clear X" {
  arrivals = each([119_540, 119_540, 0, 0], [0, 94_949, 192_076, 94_949], [0, 0, 105_103, 105_103])
  expect call(hear(club_with_xs(), arrivals)) == "clear 10X"
}

// A row of microphones can't tell a place from its mirror image. This is the exception to rule 2
// that README.md gives. The searched square ends 1,266 mm below the centre.
test "a miss with a hit's timings calls a judge, unless it's outside the searched square" {
  row = [
    at(600_000, -650_000),
    at(200_000, -650_000),
    at(-200_000, -650_000),
    at(-600_000, -650_000),
  ]
  setup = Setup { ..club_setup(), microphones: row }
  near = shoot(setup, 0.0, -1_200.0)
  expect near.verdict == :needs_judge and near.lowest_score == 0 and near.highest_score == 9
  expect call(shoot(setup, 0.0, -1_400.0)) == "clear 9"
}

// It's a 9 at (-67, 0) mm, in 3 m/s toward +x. An arrow at (-58.9, 0) mm gives these times in still
// air. README.md's rule for that wind makes the uncertainty 29,600 ns.
test "a wind can pass a wrong score, unless the timing uncertainty allows for it" {
  arrivals = [242_753, 0, 0, 242_753]
  expect call(hear(club_with_xs(), arrivals)) == "clear 10"
  allowing = Setup { ..club_with_xs(), timing_uncertainty_ns: each(26_000, 29_600) }
  expect call(hear(allowing, arrivals)) == "needs_judge 10, from 9 to 10"
}

// It's a 1 at (0, 553) mm, heard from 10 cm in front. README.md's rule for that makes the
// uncertainty 29,200 ns.
test "microphones in front of the face can pass a wrong score, unless the uncertainty allows for it" {
  arrivals = [0, 0, 2_059_074, 2_059_074]
  expect call(hear(club_with_xs(), arrivals)) == "clear 2"
  allowing = Setup { ..club_with_xs(), timing_uncertainty_ns: each(23_000, 29_200) }
  expect call(hear(allowing, arrivals)) == "needs_judge 2, from 1 to 2"
}
