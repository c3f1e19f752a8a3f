// Scoring an arrow over a range of speeds.

import random
import /archery { Setup }
import ./calls { call, hear, rejection }
import ./model {
  arrivals_at_speed, error_um, jittered, polar, some_degrees, some_speed, true_score,
}
import ./setups { all_weather_setup, club_setup, layouts_around_the_rim }

// The first three are at 348,000 mm/s, from (0, 249.5), (330, 320) and (0, 60) mm. Some places
// would explain the last, if each gap could have its own speed.
test "a shot allows for every speed in the range, but for only one at a time" {
  (arrivals, expected) = each(
    ([0, 0, 995_103, 995_103], "needs_judge 7, from 6 to 7"),
    ([0, 1_650_562, 2_641_386, 1_614_215], "clear 3"),
    ([0, 0, 243_570, 243_570], "clear 10"),
    ([0, 1_365_489, 1_841_535, 766_428], "rejected 0"),
  )

  expect call(hear(all_weather_setup(), arrivals)) == expected
}

// At the fastest speed and with both times 2 us out, the gap is 7.4 mm longer. That moves the arrow
// 5.5 mm up the centre line.
test "the impact is at the setup's own speed if it can be, and its uncertainty covers the range" {
  arrivals = [0, 0, 995_103, 995_103]
  at_one_speed = hear(club_setup(), arrivals)
  expect call(at_one_speed) == "clear 7"

  impact = hear(all_weather_setup(), arrivals).impact else panic("it's on the face")
  expect impact.position == at_one_speed.impact?.position
  expect error_um(impact, 0.0, 245_800.0) <= 100.0
  expect error_um(impact, 0.0, 249_500.0) <= F64(impact.uncertainty_um) <= 5_600.0
}

test "an arrow that the setup's own speed would throw out gets the best fit over the range" {
  (x, y) = each((330e3, 320e3), (-400e3, 440e3), (-300e3, -520e3))
  speed = each(337_000, 338_123, 348_000, 349_000)
  arrivals = arrivals_at_speed(club_setup(), x, y, F64(speed))
  expect hear(club_setup(), arrivals) == rejection

  impact = hear(all_weather_setup(), arrivals).impact else panic("it's on the face")
  expect error_um(impact, x, y) <= 100.0
}

test "an arrow at any speed in the range only goes through with its true score" (seed: u64) {
  var rng = random.new(seed)
  setup = Setup {
    ..club_setup(),
    microphones: layouts_around_the_rim[rng.below(3)],
    timing_uncertainty_ns: [1_000, 2_000][rng.below(2)],
    speed_uncertainty_mm_per_s: [1, 600, 6_000, 10_290][rng.below(4)],
  }

  line = [64_000, 186_000, 430_000, 552_000, 613_000, 632_999][rng.below(6)]
  radius = F64(min(line + rng.between(-2_000, 2_000), 632_999))
  (x, y) = polar(radius, some_degrees(edit rng))
  speed = some_speed(setup, edit rng)
  arrivals = jittered(setup, arrivals_at_speed(setup, x, y, speed), :extreme, edit rng)
  shot = hear(setup, arrivals)
  expect shot.verdict != :rejected and not shot.was_cut_short
  expect shot.lowest_score <= true_score(setup, x, y) <= shot.highest_score
  expect shot.verdict == :needs_judge or shot.score == true_score(setup, x, y)
  expect shot.impact is some(impact) and error_um(impact, x, y) <= F64(impact.uncertainty_um)
}
