// The terms that the claims in archery.stet are written in. None of this is built, and it's kept
// apart from the code that it checks.

part of archery

spec fn Setup.is_good(self) -> Bool {
  every fault: BadSetup { not @has(fault) }
}

// The limits are those of NOTES.md. They're written out, so that the code can't move them
// unnoticed.
spec fn Setup.has(self, fault: BadSetup) -> Bool {
  match fault {
    :microphone_position => any place in @microphones { not place.is_in_limits() }
    :repeated_microphone => any i in 0..4 {
      any j in 0..i { @microphones[i] == @microphones[j] }
    }
    :sound_speed => not 1 <= @sound_speed_mm_per_s <= 20_000_000
    :timing_uncertainty => not 1 <= @timing_uncertainty_ns <= 1_000_000_000
    :face_diameter => not 1 <= @face_diameter_um <= 20_000_000
    :shaft_diameter => not 1 <= @shaft_diameter_um <= 20_000_000
    :ring_count => not 1 <= @rings.size <= 32
    :ring_diameter => any i, ring in @rings {
      inner = if i == 0 { 0 } else { @rings[i - 1].diameter_um }
      not inner < ring.diameter_um <= @face_diameter_um
    }
    :ring_points => any i in 1..@rings.size { @rings[i].points > @rings[i - 1].points }
    :speed_uncertainty => {
      (speed, spread) = (@sound_speed_mm_per_s, @speed_uncertainty_mm_per_s)
      spread < 0
        or (1 <= speed <= 20_000_000 and (speed - spread < 1 or speed + spread > 20_000_000))
    }
    :x_ring_diameter => @x_ring_diameter_um < 0
      or (@rings.size > 0 and 0 < @rings[0].diameter_um <= @x_ring_diameter_um)
  }
}

spec fn Position.is_in_limits(self) -> Bool {
  -20_000_000 <= @x_um <= 20_000_000 and -20_000_000 <= @y_um <= 20_000_000
}

spec fn is_at(position: Position, point: Point) -> Bool {
  position.x_um == point.x and position.y_um == point.y
}

// The target holds just what the setup gave, apart from its speeds.
spec fn Target.is_from(self, setup: Setup) -> Bool {
  (every i in 0..4 { is_at(setup.microphones[i], @microphones.places[i]) })
    and @microphones.uncertainty == setup.timing_uncertainty_ns
    and @face.diameter == setup.face_diameter_um
    and @face.shaft == setup.shaft_diameter_um
    and @face.x_diameter == setup.x_ring_diameter_um
    and @face.ring_count == setup.rings.size
    and every i in 0..setup.rings.size {
      @face.slots[i].diameter == setup.rings[i].diameter_um
        and @face.slots[i].points == setup.rings[i].points
    }
}

spec fn Target.has_speeds_of(self, setup: Setup) -> Bool {
  @microphones.speed == setup.sound_speed_mm_per_s
    and @microphones.slowest == setup.sound_speed_mm_per_s - setup.speed_uncertainty_mm_per_s
    and @microphones.fastest == setup.sound_speed_mm_per_s + setup.speed_uncertainty_mm_per_s
}

spec fn Target.has(
  self,
  fault: BadCalibration,
  arrivals: Arrivals,
  place: Position,
  error_um: Int,
) -> Bool {
  match fault {
    :place => not place.is_in_limits()
    :distance_error => not 0 <= error_um <= 20_000_000
    :no_speed_explains => every speed: AnySpeed {
      not @could_travel_at(speed, arrivals, place, error_um)
    }
  }
}

// The speed is in the range, and the place explains the times at it. A gap has two paths, and so
// may be out by twice the error.
spec fn Target.could_travel_at(
  self,
  speed: AnySpeed,
  arrivals: Arrivals,
  place: Position,
  error_um: Int,
) -> Bool {
  place.is_in_limits()
    and @microphones.allows(speed)
    and @microphones.explains_at(
      speed,
      Point { x: place.x_um, y: place.y_um },
      arrivals,
      2_000_000 * error_um,
    )
}

// An arrow at this point, on the face or near it, would explain the timings.
spec fn Target.could_be(self, point: Point, arrivals: Arrivals) -> Bool {
  @face.surroundings().has(point) and @microphones.explains(point, arrivals)
}

spec fn Target.could_hit(self, point: Point, arrivals: Arrivals) -> Bool {
  @face.is_hit(point) and @microphones.explains(point, arrivals)
}

// An X is a score of its own.
spec fn Target.scores_differ(self, one: Point, other: Point) -> Bool {
  @face.score(one) != @face.score(other) or @face.is_x(one) != @face.is_x(other)
}

// The timings may be an arrow's on the face, and may be one's with another score.
spec fn Target.is_in_doubt(self, arrivals: Arrivals) -> Bool {
  any hit: Point, other: Point {
    @could_hit(hit, arrivals) and @could_be(other, arrivals) and @scores_differ(hit, other)
  }
}

// The number is written out, so that lowering the limit in work.stet would break the claim. On the
// club target, a clear hit usually has a few hundred near misses.
spec fn Target.is_hard_to_settle(self, arrivals: Arrivals) -> Bool {
  heard = @microphones.hear(arrivals) else return false
  fit = Search { face: @face, sound: heard, goal: :best_fit_on_face }
  low = Search { ..fit, goal: :lowest_score }
  high = Search { ..fit, goal: :highest_score }
  fit.near_misses(Int.max_value()) > 499_000 or any hit: Point {
    rank = @face.rank(hit)
    @could_hit(hit, arrivals) and max(low.near_misses(rank), high.near_misses(-rank)) > 499_000
  }
}
