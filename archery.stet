// Locates an arrow from the times at which four microphones heard it, scores it, and says when a
// judge should look. A firmware builds a Target, and gives it the times of each sound. It can
// narrow the target's range of speeds with a test sound.

part laws, proofs/between

must not panic

import ./face { Face }
import ./odds
import ./plane { Length, Point }
import ./search { Search }
import ./sound { Arrivals, Microphones, Uncertainty }
import ./speeds { AnySpeed, Speed }
import ./work

// A place on the target's plane, in micrometres from the centre of the face.
pub data Position { x_um: Int, y_um: Int }

// A scoring ring. Its diameter is measured to the outside of its line.
pub data Ring { diameter_um: Int, points: u16 }

// What the firmware knows about its target. Any values are safe to pass, and are checked, as long
// as `rings` points to as many rings as it says.
pub data Setup {
  // They belong in the plane of the face. Their order is the order of the arrival times.
  microphones: [Position; 4],
  // The speed that's expected.
  sound_speed_mm_per_s: Int,
  // The most that any one arrival time can be early or late. Include the effect of any error in the
  // microphones' positions. README.md says how much to add for a wind, and for microphones that are
  // out of the face's plane.
  timing_uncertainty_ns: Int,
  // The rings, from the innermost out.
  rings: [Ring],
  // The whole face, including any border that scores nothing.
  face_diameter_um: Int,
  shaft_diameter_um: Int,
  // The most that the true speed of sound can be above or below sound_speed_mm_per_s. Each sound
  // may travel at any one speed in that range.
  speed_uncertainty_mm_per_s: Int,
  // The inner ten, measured to the outside of its line, or 0 if the face has none. It isn't one of
  // `rings`.
  x_ring_diameter_um: Int,
}

export const max_rings = face.max_rings

// The most that any diameter can be, or the x or y of a microphone or a test sound, or the error
// in a test sound's distances.
export const max_length_um = plane.max_length
export const max_sound_speed_mm_per_s = speeds.max_speed
export const max_timing_uncertainty_ns = sound.max_uncertainty

pub type BadSetup =
  // A microphone's x or y is further than max_length_um from 0.
  | microphone_position
  // Two microphones are in one place. The other three can explain almost any timings, even a
  // knock's.
  | repeated_microphone
  // The speed isn't from 1 to max_sound_speed_mm_per_s.
  | sound_speed
  // The uncertainty isn't from 1 to max_timing_uncertainty_ns.
  | timing_uncertainty
  // The face's diameter isn't from 1 to max_length_um.
  | face_diameter
  // The shaft's diameter isn't from 1 to max_length_um.
  | shaft_diameter
  // There are no rings, or more than max_rings.
  | ring_count
  // A ring is no wider than the one before it, or is wider than the face.
  | ring_diameter
  // A ring is worth more than one inside it.
  | ring_points
  // The speed's uncertainty is negative, or takes it below 1 or above max_sound_speed_mm_per_s.
  | speed_uncertainty
  // The X ring's diameter is negative, or isn't less than the innermost ring's.
  | x_ring_diameter

// A setup that has been checked. It owns no memory, and scoring and calibrating don't change it.
pub type Target { microphones: Microphones, face: Face }

export fn Target.new(setup: Setup) -> Target fails BadSetup {
  // **A good setup is accepted,** and a bad one is refused for a fault that it really has.
  claim succeeds == setup.is_good()
  claim every fault: BadSetup {
    if fails fault { setup.has(fault) }
  }

  claim if succeeds { result.is_from(setup) and result.has_speeds_of(setup) }
  claim terminates

  Target { microphones: read_microphones(setup), face: read_face(setup) }
}

spec fn Setup.is_good(self) -> Bool {
  every fault: BadSetup { not @has(fault) }
}

// The limits are those of NOTES.md. They're written out, so that the code can't move them
// unnoticed.
spec fn Setup.has(self, fault: BadSetup) -> Bool {
  match fault {
    :microphone_position => any place in @microphones { not place.is_in_limits() }
    :repeated_microphone => any i in 0..4 {
      any j in 0..i { @microphones[i] == @microphones[j] }
    }
    :sound_speed => not 1 <= @sound_speed_mm_per_s <= 20_000_000
    :timing_uncertainty => not 1 <= @timing_uncertainty_ns <= 1_000_000_000
    :face_diameter => not 1 <= @face_diameter_um <= 20_000_000
    :shaft_diameter => not 1 <= @shaft_diameter_um <= 20_000_000
    :ring_count => not 1 <= @rings.size <= 32
    :ring_diameter => any i, ring in @rings {
      inner = if i == 0 { 0 } else { @rings[i - 1].diameter_um }
      not inner < ring.diameter_um <= @face_diameter_um
    }
    :ring_points => any i in 1..@rings.size { @rings[i].points > @rings[i - 1].points }
    :speed_uncertainty => {
      (speed, spread) = (@sound_speed_mm_per_s, @speed_uncertainty_mm_per_s)
      spread < 0
        or (1 <= speed <= 20_000_000 and (speed - spread < 1 or speed + spread > 20_000_000))
    }
    :x_ring_diameter => @x_ring_diameter_um < 0
      or (@rings.size > 0 and 0 < @rings[0].diameter_um <= @x_ring_diameter_um)
  }
}

spec fn Position.is_in_limits(self) -> Bool {
  -20_000_000 <= @x_um <= 20_000_000 and -20_000_000 <= @y_um <= 20_000_000
}

// The target holds just what the setup gave, apart from its speeds.
spec fn Target.is_from(self, setup: Setup) -> Bool {
  (every i in 0..4 { is_at(setup.microphones[i], @microphones.places[i]) })
    and @microphones.uncertainty == setup.timing_uncertainty_ns
    and @face.diameter == setup.face_diameter_um
    and @face.shaft == setup.shaft_diameter_um
    and @face.x_diameter == setup.x_ring_diameter_um
    and @face.ring_count == setup.rings.size
    and every i in 0..setup.rings.size {
      @face.slots[i].diameter == setup.rings[i].diameter_um
        and @face.slots[i].points == setup.rings[i].points
    }
}

spec fn Target.has_speeds_of(self, setup: Setup) -> Bool {
  @microphones.speed == setup.sound_speed_mm_per_s
    and @microphones.slowest == setup.sound_speed_mm_per_s - setup.speed_uncertainty_mm_per_s
    and @microphones.fastest == setup.sound_speed_mm_per_s + setup.speed_uncertainty_mm_per_s
}

// The ends of the target's range of speeds. Both are in it.
export fn Target.slowest_speed_mm_per_s(self) -> Int { @microphones.slowest }
export fn Target.fastest_speed_mm_per_s(self) -> Int { @microphones.fastest }

pub type BadCalibration =
  // The place's x or y is further than max_length_um from 0.
  | place
  // The error isn't from 0 to max_length_um.
  | distance_error
  // The place doesn't explain the times at any speed in the target's range.
  | no_speed_explains

// Returns a target whose range is just the speeds that a test sound could have travelled at,
// rounded outward. Its own speed is the middle of those, rounded down, and all else is the same.
// It's only good while the air stays as it is, so keep this target to calibrate again when that
// changes.
//
// The times are as for `score`. The place is in the plane of the face, on it or off it. The error
// is the most that the sound's true distance to any one microphone can differ from the place's. Any
// values are safe to pass.
export fn Target.calibrate(
  self,
  arrivals_ns: [Int; 4],
  place: Position,
  distance_error_um: Int,
) -> Target fails BadCalibration {
  // **A sound is refused** just when there's a fault, and for one that it really has.
  claim succeeds
    == every fault: BadCalibration { not @has(fault, arrivals_ns, place, distance_error_um) }
  claim every fault: BadCalibration {
    if fails fault { @has(fault, arrivals_ns, place, distance_error_um) }
  }

  // **No speed is lost** that explains the sound, and the range never widens.
  claim every speed: AnySpeed {
    if succeeds and @could_travel_at(speed, arrivals_ns, place, distance_error_um) {
      result.microphones.allows(speed)
    }
  }

  claim if succeeds {
    @microphones.slowest <= result.microphones.slowest
      and result.microphones.fastest <= @microphones.fastest
  }

  // Each end is less than 1 mm/s from a speed that explains the sound.
  claim if succeeds {
    any speed: AnySpeed {
      @could_travel_at(speed, arrivals_ns, place, distance_error_um)
        and speed.pm < (result.microphones.slowest + 1) * speed.ns
    }
  }

  claim if succeeds {
    any speed: AnySpeed {
      @could_travel_at(speed, arrivals_ns, place, distance_error_um)
        and speed.pm > (result.microphones.fastest - 1) * speed.ns
    }
  }

  claim if succeeds {
    result.microphones.speed == (result.microphones.slowest + result.microphones.fastest) / 2
      and result.microphones.places == @microphones.places
      and result.microphones.uncertainty == @microphones.uncertainty
      and result.face == @face
  }

  claim terminates
  claim never allocates

  point = read_place(place) else fail :place
  error = Length.of(distance_error_um) else fail :distance_error
  microphones = @microphones.calibrated(arrivals_ns, point, error) else fail :no_speed_explains
  Target { microphones, face: @face }
}

spec fn Target.has(
  self,
  fault: BadCalibration,
  arrivals: Arrivals,
  place: Position,
  error_um: Int,
) -> Bool {
  match fault {
    :place => not place.is_in_limits()
    :distance_error => not 0 <= error_um <= 20_000_000
    :no_speed_explains => every speed: AnySpeed {
      not @could_travel_at(speed, arrivals, place, error_um)
    }
  }
}

// The speed is in the range, and the place explains the times at it. A gap has two paths, and so
// may be out by twice the error.
spec fn Target.could_travel_at(
  self,
  speed: AnySpeed,
  arrivals: Arrivals,
  place: Position,
  error_um: Int,
) -> Bool {
  place.is_in_limits()
    and @microphones.allows(speed)
    and @microphones.explains_at(
      speed,
      Point { x: place.x_um, y: place.y_um },
      arrivals,
      2_000_000 * error_um,
    )
}

pub type Verdict =
  // No single impact on the face could explain the timings, so there are no points.
  | rejected
  // The arrow may have earned another score, and a judge should look. An X and a 10 are different
  // scores, though they're worth the same.
  | needs_judge
  // Every place on or near the face where the arrow could be earns this score, which is 0 outside
  // the rings. Near means within the searched square, which is twice as wide as the face.
  | clear

pub data Impact {
  // A point on the face that explains the timings, at the target's own speed if any does, or else
  // at another in its range. It's the best fit, or nearly, unless the search for that ran out of
  // work, which `was_cut_short` doesn't report.
  position: Position,
  // Every other point in the searched square that explains them, at any speed in the range, is
  // within this distance of it.
  uncertainty_um: Int,
}

pub data Shot {
  verdict: Verdict,
  // What a shaft at the impact earns, or 0 if there's no impact. A judge may change it.
  score: u16,
  // The least and the most that the arrow could have earned.
  lowest_score: u16,
  highest_score: u16,
  // How likely the score is to be right, `is_x` included. It's 100 if the shot is clear, 0 if
  // there's no impact, and otherwise an estimate that's under 100.
  confidence_percent: u8,
  // None if no point on the face was found to explain the timings.
  impact: Impact?,
  // True if the library reached its limit on work before it had settled the score. The shot then
  // goes to a judge unless it's clear anyway, and its range of scores may be too wide.
  was_cut_short: Bool,
  // True if `score` is an X, since a shaft at the impact touches the X ring. A judge may change it.
  is_x: Bool,
  // True if `highest_score` is an X. The lowest is only one if the shot is a clear X.
  highest_is_x: Bool,
}

// Scores one sound, from when each microphone heard it. The times are in nanoseconds from any
// moment, on a clock that didn't wrap between them. Any values are safe to pass.
export fn Target.score(self, arrivals_ns: [Int; 4]) -> Shot {
  // **No points for noise.** Points come from an impact on the face that explains the timings.
  claim if result.impact is some(impact) {
    any point: Point {
      is_at(impact.position, point)
        and @could_hit(point, arrivals_ns)
        and result.score == @face.score(point)
        and result.is_x == @face.is_x(point)
    }
  } else {
    result.score == 0 and not result.is_x and result.verdict is not :clear
  }

  // **No arrow is thrown out,** and noise only reaches a judge if the work was cut short.
  claim if result.verdict is :rejected {
    result.impact is none and every point: Point { not @could_hit(point, arrivals_ns) }
  } else {
    result.impact is not none or result.was_cut_short
  }

  // A rejected shot shows nothing that a scoreboard could take for points.
  claim if result.verdict is :rejected {
    result.lowest_score == 0
      and result.highest_score == 0
      and not result.highest_is_x
      and not result.was_cut_short
  }

  // **Doubt goes to a judge.** The answer allows for everywhere that the arrow could be.
  claim every point: Point {
    if result.verdict is not :rejected and @could_be(point, arrivals_ns) {
      result.lowest_score <= @face.score(point) <= result.highest_score
    }
  }

  claim every point: Point {
    if result.verdict is :clear and @could_be(point, arrivals_ns) {
      @face.is_x(point) == result.is_x
    }
  }

  claim every point: Point {
    if result.verdict is not :rejected and @could_be(point, arrivals_ns) and @face.is_x(point) {
      result.highest_is_x or @face.score(point) < result.highest_score
    }
  }

  claim result.lowest_score <= result.score <= result.highest_score
  claim if result.verdict is :clear {
    result.lowest_score == result.highest_score and result.highest_is_x == result.is_x
  }

  // **No X without an X ring.**
  claim if @face.x_diameter == 0 { not result.is_x and not result.highest_is_x }

  // Even if the work was cut short, the top of the range is a score that the face has.
  claim result.verdict is :rejected or any point: Point {
    @face.score(point) == result.highest_score and @face.is_x(point) == result.highest_is_x
  }

  claim every point: Point, found: Point {
    if result.impact is some(impact)
        and is_at(impact.position, found)
        and @could_be(point, arrivals_ns) {
      point.distance(found) < impact.uncertainty_um
    }
  }

  // **Clear hits go through.** A judge is only called between two scores that are both possible.
  claim if result.verdict is :needs_judge and not result.was_cut_short {
    any low: Point, high: Point {
      @could_be(low, arrivals_ns)
        and @could_be(high, arrivals_ns)
        and @scores_differ(low, high)
        and @face.score(low) == result.lowest_score
        and @face.score(high) == result.highest_score
        and @face.is_x(high) == result.highest_is_x
    }
  }

  // The work is only cut short on a shot that needs a judge anyway, or after very many near misses.
  claim if result.was_cut_short { @is_in_doubt(arrivals_ns) or @is_hard_to_settle(arrivals_ns) }

  claim (result.confidence_percent == 100) == (result.verdict is :clear)
  claim result.confidence_percent <= if result.impact is none { 0 } else { 100 }

  // **No hang.**
  claim terminates
  claim never allocates

  @score_within(arrivals_ns, work.max_search_steps)
}

// An arrow at this point, on the face or near it, would explain the timings.
spec fn Target.could_be(self, point: Point, arrivals: Arrivals) -> Bool {
  @face.surroundings().has(point) and @microphones.explains(point, arrivals)
}

spec fn Target.could_hit(self, point: Point, arrivals: Arrivals) -> Bool {
  @face.is_hit(point) and @microphones.explains(point, arrivals)
}

// An X is a score of its own.
spec fn Target.scores_differ(self, one: Point, other: Point) -> Bool {
  @face.score(one) != @face.score(other) or @face.is_x(one) != @face.is_x(other)
}

// The timings may be an arrow's on the face, and may be one's with another score.
spec fn Target.is_in_doubt(self, arrivals: Arrivals) -> Bool {
  any hit: Point, other: Point {
    @could_hit(hit, arrivals) and @could_be(other, arrivals) and @scores_differ(hit, other)
  }
}

// The number is written out, so that lowering the limit in work.stet would break the claim. On the
// club target, a clear hit usually has a few hundred near misses.
spec fn Target.is_hard_to_settle(self, arrivals: Arrivals) -> Bool {
  heard = @microphones.hear(arrivals) else return false
  fit = Search { face: @face, sound: heard, goal: :best_fit_on_face }
  low = Search { ..fit, goal: :lowest_score }
  high = Search { ..fit, goal: :highest_score }
  fit.near_misses(Int.max_value()) > 499_000 or any hit: Point {
    rank = @face.rank(hit)
    @could_hit(hit, arrivals) and max(low.near_misses(rank), high.near_misses(-rank)) > 499_000
  }
}

spec fn is_at(position: Position, point: Point) -> Bool {
  position.x_um == point.x and position.y_um == point.y
}

fn Target.score_within(self, arrivals: Arrivals, steps: Size) -> Shot {
  heard = @microphones.hear(arrivals) else return rejection
  search = Search { face: @face, sound: heard, goal: :best_fit_on_face }
  impact = @fit_at_own_speed(arrivals, steps) else {
    fit = search.run(none, steps)
    fit.best else return if fit.is_complete { rejection } else { @undecided() }
  }

  low = Search { ..search, goal: :lowest_score }.run(impact, steps)
  high = Search { ..search, goal: :highest_score }.run(impact, steps)
  far = Search { ..search, goal: :farthest_from(impact) }.run(impact, steps)

  // Distances are rounded down, so the radius is one more.
  uncertainty_um = 1 - far.floor
  rank = @face.rank(impact)
  is_clear = low.floor == -high.floor
  Shot {
    verdict: if is_clear { :clear } else { :needs_judge },
    score: @face.score(impact),
    lowest_score: face.points_of(low.floor),
    highest_score: face.points_of(-high.floor),
    confidence_percent: if is_clear { 100 } else { odds.percent_right(@face, heard, rank) },
    impact: Impact { position: Position { x_um: impact.x, y_um: impact.y }, uncertainty_um },
    was_cut_short: not (low.is_complete and high.is_complete),
    is_x: @face.is_x(impact),
    highest_is_x: face.is_x_rank(-high.floor),
  }
}

// The timings say little about the speed, so the best fit over a whole range could be anywhere that
// the range allows. The speed that's expected comes first. Returns none if there's no range, since
// the usual search is then the same as this one.
fn Target.fit_at_own_speed(self, arrivals: Arrivals, steps: Size) -> Point? {
  if @microphones.slowest == @microphones.fastest { return none }
  heard = try @microphones.at_own_speed().hear(arrivals)
  Search { face: @face, sound: heard, goal: :best_fit_on_face }.run(none, steps).best
}

const rejection = Shot {
  verdict: :rejected,
  score: 0,
  lowest_score: 0,
  highest_score: 0,
  confidence_percent: 0,
  impact: none,
  was_cut_short: false,
  is_x: false,
  highest_is_x: false,
}

// Nothing has been found to explain the timings, so they earn nothing yet, but they may be an
// arrow's.
fn Target.undecided(self) -> Shot {
  Shot {
    ..rejection,
    verdict: :needs_judge,
    highest_score: @face.score(plane.centre),
    was_cut_short: true,
    highest_is_x: @face.is_x(plane.centre),
  }
}

fn read_microphones(setup: Setup) -> Microphones fails BadSetup {
  var places = [plane.centre; 4]
  for i, position in setup.microphones {
    places[i] = read_place(position) else fail :microphone_position
    if setup.microphones[..i].has(position) { fail :repeated_microphone }
  }

  speed = Speed.of(setup.sound_speed_mm_per_s) else fail :sound_speed
  uncertainty = Uncertainty.of(setup.timing_uncertainty_ns) else fail :timing_uncertainty
  spread = setup.speed_uncertainty_mm_per_s
  if not 0 <= spread <= min(speed - 1, max_sound_speed_mm_per_s - speed) { fail :speed_uncertainty }
  Microphones { places, speed, slowest: speed - spread, fastest: speed + spread, uncertainty }
}

fn read_place(position: Position) -> Point? {
  if not -max_length_um <= position.x_um <= max_length_um { return none }
  if not -max_length_um <= position.y_um <= max_length_um { return none }
  Point { x: position.x_um, y: position.y_um }
}

fn read_face(setup: Setup) -> Face fails BadSetup {
  diameter = positive_length(setup.face_diameter_um) else fail :face_diameter
  shaft = positive_length(setup.shaft_diameter_um) else fail :shaft_diameter
  if not 1 <= setup.rings.size <= max_rings { fail :ring_count }

  var slots = [face.Ring { diameter: 0, points: 0 }; max_rings]
  for i, ring in setup.rings {
    if not 0 < ring.diameter_um <= diameter { fail :ring_diameter }
    if i > 0 and ring.diameter_um <= setup.rings[i - 1].diameter_um { fail :ring_diameter }
    if i > 0 and ring.points > setup.rings[i - 1].points { fail :ring_points }
    slots[i] = face.Ring { diameter: ring.diameter_um, points: ring.points }
  }

  x_diameter = setup.x_ring_diameter_um
  if not 0 <= x_diameter < slots[0].diameter { fail :x_ring_diameter }
  Face { diameter, shaft, slots, ring_count: setup.rings.size, x_diameter }
}

fn positive_length(um: Int) -> Length? {
  if um > 0 { Length.of(um) } else { none }
}
