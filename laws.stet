// What an archer is promised, from the firmware's setup to the scoreboard. An Arrow is a real
// one, which lands between the grid's points, and nothing about it is rounded.
//
// A target `is_from` its setup whether it's new or has been calibrated, so the laws cover both.

part of archery

// An arrow struck at x / parts and y / parts picometres. Its sound travelled at speed / parts mm/s,
// and had gone head_start / parts picometres when the clock read 0, which is negative if it struck
// later. `parts` has no limit, so these can be any fractions.
pub spec data Arrow { parts: Int, x: Int, y: Int, speed: Int, head_start: Int }

// An arrow on the face that was timed as well as the setup says is never thrown out. Its true score
// is in the reported range, and is the shot's score unless a judge is called. That goes for an X
// too. One that just missed the face may be rejected instead.
pub proof fn no_archer_is_wronged(setup: Setup, target: Target, arrow: Arrow, arrivals: Arrivals) {
  require setup.is_good(), target.is_from(setup), arrow.has_speed_of(target)
  require arrow.is_near_face(setup), arrow.was_timed_well(setup, arrivals, 0)

  spec shot = target.score(arrivals)

  claim if arrow.touches(setup, setup.face_diameter_um) { shot.verdict is not :rejected }
  claim if shot.verdict is :clear { arrow.earns(setup, shot.score) }
  claim every points: u16 {
    if shot.verdict is not :rejected and arrow.earns(setup, points) {
      shot.lowest_score <= points <= shot.highest_score
    }
  }

  claim if shot.verdict is :clear { shot.is_x == arrow.is_x(setup) }
  claim if shot.verdict is not :rejected and arrow.is_x(setup) { shot.highest_is_x }

  // The arrow's score is between those of the grid points just inside and just outside it.
  inner = arrow.point_toward_centre()
  outer = arrow.point_away_from(plane.centre)
  points_beside_could_be_it(setup, target, arrow, arrivals, inner)
  points_beside_could_be_it(setup, target, arrow, arrivals, outer)
  prove every diameter: Length {
    if arrow.touches(setup, diameter) { face.touches(setup.shaft_diameter_um, inner, diameter) }
  }

  prove every diameter: Length {
    if face.touches(setup.shaft_diameter_um, outer, diameter) { arrow.touches(setup, diameter) }
  }

  x_earns_the_most(setup, target)
}

// An X earns just the points of the innermost ring, and so does the top of a range that's an X.
pub proof fn x_is_worth_the_innermost_ring(setup: Setup, target: Target, arrivals: Arrivals) {
  require setup.is_good(), target.is_from(setup)

  spec shot = target.score(arrivals)

  claim if shot.is_x { shot.score == setup.rings[0].points }
  claim if shot.highest_is_x { shot.highest_score == setup.rings[0].points }
  claim shot.highest_score <= setup.rings[0].points

  x_earns_the_most(setup, target)
}

// A judge who looks within the reported uncertainty of the impact finds the arrow.
pub proof fn arrow_is_where_reported(
  setup: Setup,
  target: Target,
  arrow: Arrow,
  arrivals: Arrivals,
) {
  require setup.is_good(), target.is_from(setup), arrow.has_speed_of(target)
  require arrow.is_near_face(setup), arrow.was_timed_well(setup, arrivals, 0)

  spec shot = target.score(arrivals)

  claim if shot.impact is some(impact) {
    arrow.is_within(impact.uncertainty_um * arrow.um(), impact.position)
  }

  if shot.impact is some(impact) {
    found = Point { x: impact.position.x_um, y: impact.position.y_um }
    far = arrow.point_away_from(found)
    points_beside_could_be_it(setup, target, arrow, arrivals, far)
    is_no_farther(arrow, found, impact.uncertainty_um)
  }
}

// Nobody waits for a judge who has nothing to decide. A hit that could only have earned one score
// goes through, and noise is rejected, unless the timings are hard to settle.
pub proof fn round_is_not_held_up(target: Target, arrivals: Arrivals) {
  spec is_hit = any point: Point { target.could_hit(point, arrivals) }

  claim if not target.is_in_doubt(arrivals) and not target.is_hard_to_settle(arrivals) {
    target.score(arrivals).verdict == if is_hit { Verdict.clear } else { Verdict.rejected }
  }
}

// A range of speeds doesn't move an impact that the target's own speed gives.
pub proof fn own_speed_places_the_impact(target: Target, arrivals: Arrivals) {
  spec speed = target.microphones.speed
  spec plain = Target {
    ..target,
    microphones: Microphones { ..target.microphones, slowest: speed, fastest: speed },
  }

  claim if plain.score(arrivals).impact is some(expected) {
    target.score(arrivals).impact is some(impact) and impact.position == expected.position
  }

  // With a range, the target's first search is the one that gives the plain target its impact.
  if target.microphones.slowest == target.microphones.fastest {
    prove plain == target
  } else {
    first_fit = target.fit_at_own_speed(arrivals, work.max_search_steps)
    prove target.microphones.without_range() == plain.microphones
    prove if plain.score(arrivals).impact is some(expected) {
      first_fit is some(point) and is_at(expected.position, point)
    }

    if first_fit is some(point) {
      prove plain.microphones.explains(point, arrivals)
      prove target.microphones.explains(point, arrivals)
      prove target.microphones.hear(arrivals) is not none
      prove target.score(arrivals).impact is some(impact) and is_at(impact.position, point)
    }
  }
}

// A test sound that was honestly timed and measured isn't refused, and its speed stays in the
// range, which doesn't widen. So the laws above hold on the new target while the air stays the
// same.
pub proof fn calibrating_keeps_the_true_speed(
  setup: Setup,
  target: Target,
  click: Arrow,
  arrivals: Arrivals,
  place: Position,
  error_um: Int,
) {
  require setup.is_good(), target.is_from(setup), click.has_speed_of(target)
  require place.is_in_limits(), 0 <= error_um <= 20_000_000
  require click.x == place.x_um * click.um(), click.y == place.y_um * click.um()
  require click.was_timed_well(setup, arrivals, error_um)

  spec calibrated = target.calibrate(arrivals, place, error_um)

  claim calibrated.is_from(setup), click.has_speed_of(calibrated)
  claim calibrated.slowest_speed_mm_per_s() >= target.slowest_speed_mm_per_s()
  claim calibrated.fastest_speed_mm_per_s() <= target.fastest_speed_mm_per_s()

  point = Point { x: place.x_um, y: place.y_um }
  points_beside_explain_it(setup, target, click, arrivals, point, error_um)
}

// The laws would say nothing if no arrow could be timed well. This one is at (63,999.97, 33.5) um,
// and tests/arrows.tests checks its times in floats.
pub proof fn an_arrow_can_be_timed_well(setup: Setup) {
  require setup.timing_uncertainty_ns == 2_000
  require setup.microphones[0] == Position { x_um: 931_000, y_um: 382_000 }
  require setup.microphones[1] == Position { x_um: -931_000, y_um: 382_000 }
  require setup.microphones[2] == Position { x_um: -931_000, y_um: -382_000 }
  require setup.microphones[3] == Position { x_um: 931_000, y_um: -382_000 }

  spec arrow = Arrow { parts: 1, x: 63_999_970_000, y: 33_500_000, speed: 343_000, head_start: 0 }

  claim arrow.was_timed_well(setup, [2_760_131, 3_109_280, 3_109_350, 2_760_210], 0)
}

// A micrometre, in the arrow's units.
spec fn Arrow.um(self) -> Int { 1_000_000 * @parts }

// It's in a square that's twice as wide as the face and the shaft.
spec fn Arrow.is_near_face(self, setup: Setup) -> Bool {
  reach = (setup.face_diameter_um + setup.shaft_diameter_um) * @um()
  @parts >= 1 and -reach <= @x <= reach and -reach <= @y <= reach
}

spec fn Arrow.squared_distance(self, place: Position) -> Int {
  plane.squared(@x - place.x_um * @um(), @y - place.y_um * @um())
}

spec fn Arrow.is_within(self, length: Int, place: Position) -> Bool {
  length >= 0 and @squared_distance(place) <= length * length
}

spec fn Arrow.is_at_least(self, length: Int, place: Position) -> Bool {
  length <= 0 or @squared_distance(place) >= length * length
}

// Its speed is in the range that the firmware reads from the target.
spec fn Arrow.has_speed_of(self, target: Target) -> Bool {
  @parts >= 1
    and target.slowest_speed_mm_per_s() * @parts
      <= @speed
      <= target.fastest_speed_mm_per_s() * @parts
}

// In the time until each microphone heard it, give or take the uncertainty, its sound covers the
// distance to that microphone, give or take the error. Only a test sound is allowed an error.
spec fn Arrow.was_timed_well(self, setup: Setup, arrivals: Arrivals, error_um: Int) -> Bool {
  every i in 0..4 {
    shortest = @head_start + (arrivals[i] - setup.timing_uncertainty_ns) * @speed
    longest = @head_start + (arrivals[i] + setup.timing_uncertainty_ns) * @speed
    @is_at_least(shortest - error_um * @um(), setup.microphones[i])
      and @is_within(longest + error_um * @um(), setup.microphones[i])
  }
}

// Its middle is no further from the centre than the circle's radius and its own together.
spec fn Arrow.touches(self, setup: Setup, diameter_um: Int) -> Bool {
  reach = (diameter_um + setup.shaft_diameter_um) * @um()
  4 * plane.squared(@x, @y) <= reach * reach
}

spec fn Arrow.is_x(self, setup: Setup) -> Bool {
  setup.x_ring_diameter_um != 0 and @touches(setup, setup.x_ring_diameter_um)
}

// It gets every ring that its shaft touches, and no points from a ring that it doesn't.
spec fn Arrow.earns(self, setup: Setup, points: u16) -> Bool {
  is_enough = every ring in setup.rings {
    if @touches(setup, ring.diameter_um) { points >= ring.points }
  }

  is_earned = points == 0
    or any ring in setup.rings { @touches(setup, ring.diameter_um) and points == ring.points }

  is_enough and is_earned
}
