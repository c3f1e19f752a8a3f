// Narrowing a range of speeds with a test sound.

import random
import /archery { Setup, Target, max_length_um }
import ./calls { call, is_found_at }
import ./model { arrivals_at_speed, jittered, polar, some_speed, true_score }
import ./setups { all_weather_setup, at, club_setup, layouts_around_the_rim, range_of, with_x_ring }

// A clicker that's near microphone 0, and whose distances are known to 0.1 mm.
fn click(target: Target, arrivals: [Int; 4]) -> Target {
  target.calibrate(arrivals, at(600_000, 600_000), 100)
}

const click_at_348 = [0, 3_391_634, 4_876_598, 3_391_634]

test "calibrating narrows the range, and settles a shot that needed a judge" {
  wide = with_x_ring(all_weather_setup(), each(0, 61_000))
  narrow = click(wide, click_at_348)
  (slowest, fastest) = range_of(narrow)
  expect 347_671 <= slowest <= 347_673 and 348_327 <= fastest <= 348_329

  shot = narrow.score([0, 0, 995_103, 995_103])
  expect call(shot) == "clear 6" and is_found_at(shot, 0.0, 249.5)
  expect shot.impact is some(impact) and impact.uncertainty_um < 1_500
  expect wide.score([0, 0, 995_103, 995_103]).verdict == :needs_judge
  expect range_of(wide) == (337_000, 349_000)
}

test "a calibrated range stops at the old one's end, and a sound beyond that is refused" {
  wide = Target.new(all_weather_setup())
  (slowest, fastest) = range_of(click(wide, [0, 3_381_917, 4_862_626, 3_381_917]))
  expect 348_670 <= slowest <= 348_672 and fastest == 349_000
  expect click(wide, [0, 3_324_758, 4_780_440, 3_324_758]) fails :no_speed_explains
  expect click(wide, [Int.max_value(), Int.min_value(), 0, 0]) fails :no_speed_explains
}

test "a calibrated target can be calibrated again, but only within its own range" {
  narrow = click(Target.new(all_weather_setup()), click_at_348)
  expect click(narrow, click_at_348) == narrow

  warmer = arrivals_at_speed(club_setup(), 600e3, 600e3, 348_400.0)
  expect range_of(click(narrow, warmer)) == (348_072, range_of(narrow).1)
  expect click(narrow, [0, 3_381_917, 4_862_626, 3_381_917]) fails :no_speed_explains
}

test "a calibrated target keeps its X ring" {
  shot = click(with_x_ring(all_weather_setup(), 61_000), click_at_348).score([0; 4])
  expect call(shot) == "clear 10X"
}

test "a sound that tells nothing of the speed leaves the range as it was" {
  target = Target.new(each(all_weather_setup(), club_setup()))
  expect target.calibrate([5; 4], at(0, 0), 0) == target
  expect target.calibrate(click_at_348, at(max_length_um, -max_length_um), max_length_um) == target
}

test "a test sound's place and error have limits" {
  target = Target.new(all_weather_setup())
  place = each(at(max_length_um + 1, 0), at(0, -max_length_um - 1), at(Int.min_value(), 0))
  expect target.calibrate([0; 4], place, 0) fails :place
  error = each(-1, max_length_um + 1, Int.max_value())
  expect target.calibrate([0; 4], at(0, 0), error) fails :distance_error
}

test "a test sound's place is checked first, then its error, and then its times" {
  target = with_x_ring(all_weather_setup(), 61_000)
  arrivals = [0, 0, 0, 9_000_000]
  expect target.calibrate(arrivals, at(20_000_001, 0), -1) fails :place
  expect target.calibrate(arrivals, at(0, 0), -1) fails :distance_error
  expect target.calibrate(arrivals, at(0, 0), 0) fails :no_speed_explains
}

// The click is at 343,000 mm/s, and its first path is 5 mm longer. README.md warns of this.
test "an echo in a test sound can be accepted, and lose the true speed" {
  narrow = click(with_x_ring(all_weather_setup(), 61_000), [0, 3_426_498, 4_933_109, 3_426_498])
  expect range_of(narrow) == (343_998, 344_049)
}

// Microphones 1 and 3 are equally far away. Either one's time is fine alone, but not 12 ns apart.
test "a test sound is refused unless one speed explains all of its gaps" {
  target = Target.new(Setup { ..all_weather_setup(), timing_uncertainty_ns: 1 })
  expect target.calibrate([0, 3_391_629, 4_876_591, 3_391_629], at(600_000, 600_000), 0) succeeds
  expect target.calibrate(
    [0, 3_391_623, 4_876_591, 3_391_635],
    at(600_000, 600_000),
    0,
  ) fails :no_speed_explains
}

// The sound is really up to the error away from its place, which may be off the face.
test "calibrating keeps the true speed, and arrows at that speed keep their scores" (seed: u64) {
  var rng = random.new(seed)
  setup = Setup { ..all_weather_setup(), microphones: layouts_around_the_rim[rng.below(3)] }
  speed = some_speed(setup, edit rng)
  var target = Target.new(setup)
  for _ in 0..3 {
    place = at(rng.between(-900_000, 900_000), rng.between(-900_000, 900_000))
    error = [0, 100, 5_000][rng.below(3)]
    (dx, dy) = polar(F64(error), rng.float() * 360.0)
    perfect = arrivals_at_speed(setup, F64(place.x_um) + dx, F64(place.y_um) + dy, speed)
    arrivals = jittered(setup, perfect, :extreme, edit rng)
    (old_slowest, old_fastest) = range_of(target)
    target = target.calibrate(arrivals, place, error)
    (slowest, fastest) = range_of(target)
    expect old_slowest <= slowest
      and F64(slowest) <= speed <= F64(fastest)
      and fastest <= old_fastest
  }

  (x, y) = polar(F64(430_000 + rng.between(-3_000, 3_000)), rng.float() * 360.0)
  shot = target.score(jittered(setup, arrivals_at_speed(setup, x, y, speed), :extreme, edit rng))
  expect shot.verdict != :rejected and not shot.was_cut_short
  expect shot.lowest_score <= true_score(setup, x, y) <= shot.highest_score
}
