// Which points could have made the sound that the microphones heard.
//
// A time is multiplied by the speed of sound to give a length of path. Nanoseconds times
// millimetres per second are picometres, so paths are kept in those, and no time is rounded.

part proofs/ranges

must not panic

import ./gaps { pm_per_sixteenth, pm_per_um }
import ./plane { Length, Patch, Point }
import ./speeds { AnySpeed, Delay, Gaps, Speed, Speeds, Times, max_delay }

// In nanoseconds.
pub const max_uncertainty = 1_000_000_000

pub type Uncertainty = Int where 1 <= it <= max_uncertainty

// A sound travels at one speed, from the slowest to the fastest. `speed` is the one that's
// expected.
pub data Microphones {
  places: [Point; 4],
  speed: Speed,
  slowest: Speed,
  fastest: Speed,
  uncertainty: Uncertainty,
} where slowest <= speed <= fastest

// The same microphones, in air that carries sound at just the expected speed.
pub fn Microphones.without_range(self) -> Microphones {
  Microphones { ..self, slowest: @speed, fastest: @speed }
}

// When each microphone heard the sound, in nanoseconds from any moment.
pub type Arrivals = [Int; 4]

// All four Points around a real arrow have to explain its timings, since a ring's line may run
// between it and the nearest one. They're up to 1.42 um away, which can change the difference
// between two paths by twice that, and rounding the distances down can change it by 1/16 um more.
//
// It's allowed just once. At one speed it's part of the tolerance, so the gaps are exact. Over a
// range the times can't be made into paths to compare with a tolerance, so it's part of each gap.
const rounding_allowance = 3 * pm_per_um

// **What explains the timings.** Nobody knows when the arrow struck, so only the gaps between the
// arrivals say anything. An impact at a point explains them if each gap is what the distances from
// there would give at one speed in the range, to within the uncertainty of its two ends.
pub spec fn Microphones.explains(self, point: Point, arrivals: Arrivals) -> Bool {
  @explains_within(point, arrivals, 0)
}

// The margin is in picometres of path.
pub spec fn Microphones.explains_within(
  self,
  point: Point,
  arrivals: Arrivals,
  margin: Int,
) -> Bool {
  any speed: AnySpeed {
    @allows(speed) and @explains_at(speed, point, arrivals, margin)
  }
}

pub spec fn Microphones.allows(self, speed: AnySpeed) -> Bool {
  speed.ns >= 1 and @slowest * speed.ns <= speed.pm <= @fastest * speed.ns
}

pub spec fn Microphones.explains_at(
  self,
  speed: AnySpeed,
  point: Point,
  arrivals: Arrivals,
  margin: Int,
) -> Bool {
  every i in 0..4 {
    every j in 0..4 {
      gap = (point.sixteenths_to(@places[i]) - point.sixteenths_to(@places[j])) * 62_500
      (arrivals[i] - arrivals[j] - 2 * @uncertainty) * speed.pm
        <= (gap + 3_000_000 + margin) * speed.ns
    }
  }
}

// This is more than any difference in distance and any tolerance together.
const max_path = 100_000_000_000_000_000

type Path = Int where -max_path <= it <= max_path
pub type Tolerance = Int where 0 <= it <= max_path / 2

// One sound. The tolerance is the greatest misfit that a point can have, and still fit.
pub data Sound { places: [Point; 4], timing: Timing, tolerance: Tolerance }

// It takes one speed to make the times into paths, which are far quicker to work with.
pub type Timing = at_one_speed(Lags) | over_range(Times)

// How much further the sound seems to have gone to each microphone than it did to microphone 0.
pub type Lags = [Path; 4]

// Returns none if the arrivals are too far apart for any point to explain them.
pub fn Microphones.hear(self, arrivals: Arrivals) -> Sound? {
  claim every point: Point {
    @explains(point, arrivals) == (result is some(sound) and sound.fits(point))
  }

  // A point that nearly fits does nearly explain the timings.
  claim every point: Point, margin: Size {
    if result is some(sound) and sound.fits_within(point, margin) {
      @explains_within(point, arrivals, margin)
    }
  }

  timing: Timing = if @slowest == @fastest {
    proof one_speed_explains(self, arrivals)
    :at_one_speed([0, try @lag(arrivals, 1), try @lag(arrivals, 2), try @lag(arrivals, 3)])
  } else {
    proof times_explain(self, arrivals)
    :over_range(try @times(arrivals))
  }

  Sound { places: @places, timing, tolerance: 2 * @uncertainty * @speed + rounding_allowance }
}

// Narrows the range to the speeds at which a sound from this point explains the arrivals, if each
// of its paths may be out by `error`. Returns none if there are no such speeds.
pub fn Microphones.calibrated(
  self,
  arrivals: Arrivals,
  point: Point,
  error: Length,
) -> Microphones? {
  spec margin = 2_000_000 * error

  claim every speed: AnySpeed {
    if @allows(speed) and @explains_at(speed, point, arrivals, margin) {
      result is some(new) and new.allows(speed)
    }
  }

  claim if result is some(new) { @slowest <= new.slowest and new.fastest <= @fastest }
  claim if result is some(new) {
    any speed: AnySpeed {
      @allows(speed)
        and @explains_at(speed, point, arrivals, margin)
        and speed.pm < (new.slowest + 1) * speed.ns
    }
  }

  claim if result is some(new) {
    any speed: AnySpeed {
      @allows(speed)
        and @explains_at(speed, point, arrivals, margin)
        and speed.pm > (new.fastest - 1) * speed.ns
    }
  }

  prove every speed: AnySpeed {
    (@allows(speed) and @explains_at(speed, point, arrivals, margin))
      == (@times(arrivals) is some(heard) and @suits_at(speed, heard, point, error, 0))
  } by {
    times_explain_at(self, arrivals, speed, point, error, 0)
  }

  times = try @times(arrivals)
  kept = try times.speeds_for(times.blur, gaps_at(@places, point, error))
  (slowest, fastest) = kept.whole_ends()
  prove kept.has(kept.slowest.exactly()) and kept.has(kept.fastest.exactly())
  Microphones { ..self, speed: (slowest + fastest) / 2, slowest, fastest }
}

fn Microphones.times(self, arrivals: Arrivals) -> Times? {
  delays = [0, try delay(arrivals, 1), try delay(arrivals, 2), try delay(arrivals, 3)]
  Times { delays, blur: 2 * @uncertainty, speeds: Speeds.between(@slowest, @fastest) }
}

fn delay(arrivals: Arrivals, i: Int) -> Delay? {
  require 0 <= i < 4

  ns = i128(arrivals[i]) - arrivals[0]
  if -max_delay <= ns <= max_delay { Int(ns) } else { none }
}

fn Microphones.lag(self, arrivals: Arrivals, i: Int) -> Path? {
  require 0 <= i < 4

  lag = (i128(arrivals[i]) - arrivals[0]) * @speed
  if -max_path <= lag <= max_path { Int(lag) } else { none }
}

// When an arrow at a point would have struck, as a path, to be heard when microphone i heard it.
fn Sound.start(self, lags: Lags, i: Int, point: Point) -> Int {
  require 0 <= i < 4

  lags[i] - point.sixteenths_to(@places[i]) * pm_per_sixteenth
}

// How far the microphones disagree about when an arrow at this point struck.
pub fn Sound.misfit(self, point: Point) -> Int {
  match @timing {
    :at_one_speed(lags) => @misfit_at_one_speed(lags, point)
    :over_range(times) => @misfit_over_range(times, gaps_at(@places, point, 0))
  }
}

fn Sound.misfit_at_one_speed(self, lags: Lags, point: Point) -> Int {
  starts = [
    @start(lags, 0, point),
    @start(lags, 1, point),
    @start(lags, 2, point),
    @start(lags, 3, point),
  ]
  latest(starts) - earliest(starts)
}

// It's the disagreement at the speed where that's least. That's a time, so it's scaled to make the
// most that's allowed equal the tolerance. All that's over the tolerance is alike.
fn Sound.misfit_over_range(self, times: Times, widened: Gaps) -> Int {
  claim (result <= @tolerance) == times.can_suit(times.blur, widened)

  least = times.least_blur(widened) else return @tolerance + 1
  Int(i128(@tolerance) * least / times.blur)
}

// A point's gaps over a range of speeds, if each of its paths may be out by `error`.
inline fn gaps_at(places: [Point; 4], point: Point, error: Length) -> Gaps {
  gaps.at(places, point, rounding_allowance + 2 * error * pm_per_um)
}

pub fn Sound.fits(self, point: Point) -> Bool { @misfit(point) <= @tolerance }

// It would fit, if each gap could be out by this many more picometres.
pub spec fn Sound.fits_within(self, point: Point, margin: Int) -> Bool {
  match @timing {
    :at_one_speed(lags) => @misfit_at_one_speed(lags, point) <= @tolerance + margin
    :over_range(times) => any speed: AnySpeed {
      speed.suits(times, times.blur, gaps_at(@places, point, 0), margin)
    }
  }
}

pub fn Sound.tolerance_um(self) -> Size { @tolerance / pm_per_um }

// How likely the timings are for an arrow at this point, compared with other points. It's in
// proportion to the range of moments at which that arrow could have struck, at each speed.
pub fn Sound.likelihood(self, point: Point) -> i128 {
  claim 0 <= result <= speeds.max_likelihood

  match @timing {
    :at_one_speed(_) => if @fits(point) { (@tolerance - @misfit(point)) / pm_per_um + 1 } else { 0 }
    :over_range(times) => times.likelihood(gaps_at(@places, point, 0))
  }
}

// Each point of the patch would fit, if the tolerance grew by twice the patch's extent and 1 um.
pub spec fn Sound.nearly_fits(self, patch: Patch) -> Bool {
  every point: Point {
    if patch.has(point) { @fits_within(point, (2 * patch.extent() + 1) * 1_000_000) }
  }
}

// No point in the patch has a smaller misfit than this, which is 0 or less for many large patches.
pub fn Sound.least_misfit(self, patch: Patch) -> Int {
  claim every point: Point {
    if patch.has(point) { result <= @misfit(point) }
  }

  claim if patch.only_point() is some(point) { result == @misfit(point) }
  claim if result <= @tolerance { @nearly_fits(patch) }

  match @timing {
    :at_one_speed(lags) => @least_misfit_at_one_speed(lags, patch)
    :over_range(times) => {
      proof bounds_give_least_misfit(self, times, patch)
      @misfit_over_range(times, gaps.greatest(@places, patch, rounding_allowance))
    }
  }
}

fn Sound.least_misfit_at_one_speed(self, lags: Lags, patch: Patch) -> Int {
  claim every point: Point {
    if patch.has(point) {
      result
        <= @misfit_at_one_speed(lags, point)
        <= max(result, 0) + (2 * patch.extent() + 1) * pm_per_um
    }
  }

  claim if patch.only_point() is some(point) { result == @misfit_at_one_speed(lags, point) }

  least_disagreement(lags, gaps.greatest(@places, patch, 0))
}

// The least that the microphones can disagree, wherever no gap is greater than these. It's inline,
// since it runs for every patch.
inline fn least_disagreement(lags: Lags, greatest: Gaps) -> Int {
  var least = Int.min_value()
  for i in 0..4 {
    for j in 0..4 {
      if i != j { least = max(least, lags[i] - lags[j] - greatest[i][j]) }
    }
  }

  least
}

// True only if no point in the patch fits. This takes longer than least_misfit, but it can tell
// from a much larger patch, where a gap hardly changes from one point to the next.
pub fn Sound.rules_out(self, patch: Patch) -> Bool {
  claim every point: Point {
    if result and patch.has(point) { not @fits(point) }
  }

  match @timing {
    :at_one_speed(lags) =>
      least_disagreement(lags, gaps.greatest_along(@places, patch, 0)) > @tolerance
    :over_range(times) => {
      proof fits_suit_the_tangents(self, times, patch)
      not times.is_enough(times.blur, gaps.greatest_along(@places, patch, rounding_allowance))
    }
  }
}

fn earliest(starts: [Int; 4]) -> Int { min(min(starts[0], starts[1]), min(starts[2], starts[3])) }
fn latest(starts: [Int; 4]) -> Int { max(max(starts[0], starts[1]), max(starts[2], starts[3])) }
