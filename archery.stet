// Locates an arrow from the times at which four microphones heard it, scores it, and says when a
// judge should look. A firmware builds a Target, and gives it the times of each sound. It can
// narrow the target's range of speeds with a test sound.
//
// This file is the firmware's interface, and what's claimed of each call.

part reading, scoring, terms, laws, proofs/between

must not panic

import ./face { Face }
import ./odds
import ./plane { Length, Point }
import ./search { Search }
import ./sound { Arrivals, Microphones, Uncertainty }
import ./speeds { AnySpeed, Speed }
import ./work

// A place on the target's plane, in micrometres from the centre of the face.
pub data Position { x_um: Int, y_um: Int }

// A scoring ring. Its diameter is measured to the outside of its line.
pub data Ring { diameter_um: Int, points: u16 }

// What the firmware knows about its target. Any values are safe to pass, and are checked, as long
// as `rings` points to as many rings as it says.
pub data Setup {
  // They belong in the plane of the face. Their order is the order of the arrival times.
  microphones: [Position; 4],
  // The speed that's expected.
  sound_speed_mm_per_s: Int,
  // The most that any one arrival time can be early or late. Include the effect of any error in the
  // microphones' positions. README.md says how much to add for a wind, and for microphones that are
  // out of the face's plane.
  timing_uncertainty_ns: Int,
  // The rings, from the innermost out.
  rings: [Ring],
  // The whole face, including any border that scores nothing.
  face_diameter_um: Int,
  shaft_diameter_um: Int,
  // The most that the true speed of sound can be above or below sound_speed_mm_per_s. Each sound
  // may travel at any one speed in that range.
  speed_uncertainty_mm_per_s: Int,
  // The inner ten, measured to the outside of its line, or 0 if the face has none. It isn't one of
  // `rings`.
  x_ring_diameter_um: Int,
}

export const max_rings = face.max_rings

// The most that any diameter can be, or the x or y of a microphone or a test sound, or the error
// in a test sound's distances.
export const max_length_um = plane.max_length
export const max_sound_speed_mm_per_s = speeds.max_speed
export const max_timing_uncertainty_ns = sound.max_uncertainty

pub type BadSetup =
  // A microphone's x or y is further than max_length_um from 0.
  | microphone_position
  // Two microphones are in one place. The other three can explain almost any timings, even a
  // knock's.
  | repeated_microphone
  // The speed isn't from 1 to max_sound_speed_mm_per_s.
  | sound_speed
  // The uncertainty isn't from 1 to max_timing_uncertainty_ns.
  | timing_uncertainty
  // The face's diameter isn't from 1 to max_length_um.
  | face_diameter
  // The shaft's diameter isn't from 1 to max_length_um.
  | shaft_diameter
  // There are no rings, or more than max_rings.
  | ring_count
  // A ring is no wider than the one before it, or is wider than the face.
  | ring_diameter
  // A ring is worth more than one inside it.
  | ring_points
  // The speed's uncertainty is negative, or takes it below 1 or above max_sound_speed_mm_per_s.
  | speed_uncertainty
  // The X ring's diameter is negative, or isn't less than the innermost ring's.
  | x_ring_diameter

// A setup that has been checked. It owns no memory, and scoring and calibrating don't change it.
pub type Target { microphones: Microphones, face: Face }

export fn Target.new(setup: Setup) -> Target fails BadSetup {
  // **A good setup is accepted,** and a bad one is refused for a fault that it really has.
  claim succeeds == setup.is_good()
  claim every fault: BadSetup {
    if fails fault { setup.has(fault) }
  }

  claim if succeeds { result.is_from(setup) and result.has_speeds_of(setup) }
  claim terminates

  Target { microphones: read_microphones(setup), face: read_face(setup) }
}

// The ends of the target's range of speeds. Both are in it.
export fn Target.slowest_speed_mm_per_s(self) -> Int { @microphones.slowest }
export fn Target.fastest_speed_mm_per_s(self) -> Int { @microphones.fastest }

pub type BadCalibration =
  // The place's x or y is further than max_length_um from 0.
  | place
  // The error isn't from 0 to max_length_um.
  | distance_error
  // The place doesn't explain the times at any speed in the target's range.
  | no_speed_explains

// Returns a target whose range is just the speeds that a test sound could have travelled at,
// rounded outward. Its own speed is the middle of those, rounded down, and all else is the same.
// It's only good while the air stays as it is, so keep this target to calibrate again when that
// changes.
//
// The times are as for `score`. The place is in the plane of the face, on it or off it. The error
// is the most that the sound's true distance to any one microphone can differ from the place's. Any
// values are safe to pass.
export fn Target.calibrate(
  self,
  arrivals_ns: [Int; 4],
  place: Position,
  distance_error_um: Int,
) -> Target fails BadCalibration {
  // **A sound is refused** just when there's a fault, and for one that it really has.
  claim succeeds
    == every fault: BadCalibration { not @has(fault, arrivals_ns, place, distance_error_um) }
  claim every fault: BadCalibration {
    if fails fault { @has(fault, arrivals_ns, place, distance_error_um) }
  }

  // **No speed is lost** that explains the sound, and the range never widens.
  claim every speed: AnySpeed {
    if succeeds and @could_travel_at(speed, arrivals_ns, place, distance_error_um) {
      result.microphones.allows(speed)
    }
  }

  claim if succeeds {
    @microphones.slowest <= result.microphones.slowest
      and result.microphones.fastest <= @microphones.fastest
  }

  // Each end is less than 1 mm/s from a speed that explains the sound.
  claim if succeeds {
    any speed: AnySpeed {
      @could_travel_at(speed, arrivals_ns, place, distance_error_um)
        and speed.pm < (result.microphones.slowest + 1) * speed.ns
    }
  }

  claim if succeeds {
    any speed: AnySpeed {
      @could_travel_at(speed, arrivals_ns, place, distance_error_um)
        and speed.pm > (result.microphones.fastest - 1) * speed.ns
    }
  }

  claim if succeeds {
    result.microphones.speed == (result.microphones.slowest + result.microphones.fastest) / 2
      and result.microphones.places == @microphones.places
      and result.microphones.uncertainty == @microphones.uncertainty
      and result.face == @face
  }

  claim terminates
  claim never allocates

  point = read_place(place) else fail :place
  error = Length.of(distance_error_um) else fail :distance_error
  microphones = @microphones.calibrated(arrivals_ns, point, error) else fail :no_speed_explains
  Target { microphones, face: @face }
}

pub type Verdict =
  // No single impact on the face could explain the timings, so there are no points.
  | rejected
  // The arrow may have earned another score, and a judge should look. An X and a 10 are different
  // scores, though they're worth the same.
  | needs_judge
  // Every place on or near the face where the arrow could be earns this score, which is 0 outside
  // the rings. Near means within the searched square, which is twice as wide as the face.
  | clear

pub data Impact {
  // A point on the face that explains the timings, at the target's own speed if any does, or else
  // at another in its range. It's the best fit, or nearly, unless the search for that ran out of
  // work, which `was_cut_short` doesn't report.
  position: Position,
  // Every other point in the searched square that explains them, at any speed in the range, is
  // within this distance of it.
  uncertainty_um: Int,
}

pub data Shot {
  verdict: Verdict,
  // What a shaft at the impact earns, or 0 if there's no impact. A judge may change it.
  score: u16,
  // The least and the most that the arrow could have earned.
  lowest_score: u16,
  highest_score: u16,
  // How likely the score is to be right, `is_x` included. It's 100 if the shot is clear, 0 if
  // there's no impact, and otherwise an estimate that's under 100.
  confidence_percent: u8,
  // None if no point on the face was found to explain the timings.
  impact: Impact?,
  // True if the library reached its limit on work before it had settled the score. The shot then
  // goes to a judge unless it's clear anyway, and its range of scores may be too wide.
  was_cut_short: Bool,
  // True if `score` is an X, since a shaft at the impact touches the X ring. A judge may change it.
  is_x: Bool,
  // True if `highest_score` is an X. The lowest is only one if the shot is a clear X.
  highest_is_x: Bool,
}

// Scores one sound, from when each microphone heard it. The times are in nanoseconds from any
// moment, on a clock that didn't wrap between them. Any values are safe to pass.
export fn Target.score(self, arrivals_ns: [Int; 4]) -> Shot {
  // **No points for noise.** Points and Xs come from an impact on the face that explains the
  // timings.
  claim if result.impact is some(impact) {
    any point: Point {
      is_at(impact.position, point)
        and @could_hit(point, arrivals_ns)
        and result.score == @face.score(point)
        and result.is_x == @face.is_x(point)
    }
  } else {
    result.score == 0 and not result.is_x and result.verdict is not :clear
  }

  // A rejected shot shows nothing that a scoreboard could take for points.
  claim if result.verdict is :rejected {
    result.lowest_score == 0
      and result.highest_score == 0
      and not result.highest_is_x
      and not result.was_cut_short
  }

  // **No arrow is thrown out,** and noise only reaches a judge if the work was cut short.
  claim if result.verdict is :rejected {
    result.impact is none and every point: Point { not @could_hit(point, arrivals_ns) }
  } else {
    result.impact is not none or result.was_cut_short
  }

  // **Doubt goes to a judge.** The range of scores allows for everywhere that the arrow could be.
  claim every point: Point {
    if result.verdict is not :rejected and @could_be(point, arrivals_ns) {
      result.lowest_score <= @face.score(point) <= result.highest_score
    }
  }

  // The score is in that range, and a clear shot's range is just its score.
  claim result.lowest_score <= result.score <= result.highest_score
  claim if result.verdict is :clear {
    result.lowest_score == result.highest_score and result.highest_is_x == result.is_x
  }

  // **Clear hits go through.** A judge is only called between two scores that are both possible.
  claim if result.verdict is :needs_judge and not result.was_cut_short {
    any low: Point, high: Point {
      @could_be(low, arrivals_ns)
        and @could_be(high, arrivals_ns)
        and @scores_differ(low, high)
        and @face.score(low) == result.lowest_score
        and @face.score(high) == result.highest_score
        and @face.is_x(high) == result.highest_is_x
    }
  }

  // The work is only cut short on a shot that needs a judge anyway, or after very many near misses.
  claim if result.was_cut_short { @is_in_doubt(arrivals_ns) or @is_hard_to_settle(arrivals_ns) }

  // **An X is a score of its own,** so a shot is only clear if there's no doubt about its X either.
  claim every point: Point {
    if result.verdict is :clear and @could_be(point, arrivals_ns) {
      @face.is_x(point) == result.is_x
    }
  }

  // If the arrow could be an X, the range of scores reaches that X.
  claim every point: Point {
    if result.verdict is not :rejected and @could_be(point, arrivals_ns) and @face.is_x(point) {
      result.highest_is_x or @face.score(point) < result.highest_score
    }
  }

  // Even if the work was cut short, the top of the range is a score that the face has. So an X
  // there is worth the innermost ring's points.
  claim result.verdict is :rejected or any point: Point {
    @face.score(point) == result.highest_score and @face.is_x(point) == result.highest_is_x
  }

  // There's no X without an X ring.
  claim if @face.x_diameter == 0 { not result.is_x and not result.highest_is_x }

  // **The uncertainty is honest.** Everywhere that the arrow could be is within it of the impact.
  claim every point: Point, found: Point {
    if result.impact is some(impact)
        and is_at(impact.position, found)
        and @could_be(point, arrivals_ns) {
      point.distance(found) < impact.uncertainty_um
    }
  }

  // **Only a clear shot is certain,** and one with no impact has no confidence.
  claim (result.confidence_percent == 100) == (result.verdict is :clear)
  claim result.confidence_percent <= if result.impact is none { 0 } else { 100 }

  // **No crash or hang.** The `must not panic` above rules out the crash.
  claim terminates
  claim never allocates

  @score_within(arrivals_ns, work.max_search_steps)
}
