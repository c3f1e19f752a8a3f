// Lemmas for sound.stet, which tie what explains the timings to what fits a sound.

part of sound

// With no range, every fraction that's allowed is the target's own speed.
proof fn one_speed_explains(microphones: Microphones, arrivals: Arrivals) {
  require microphones.slowest == microphones.fastest

  claim every point: Point, margin: Size {
    microphones.explains_within(point, arrivals, margin)
      == microphones.explains_at(microphones.own_speed(), point, arrivals, margin)
  }
}

spec fn Microphones.own_speed(self) -> AnySpeed { AnySpeed { pm: @speed, ns: 1 } }

// What explains_at says, in the terms of speeds.stet.
spec fn Microphones.suits_at(
  self,
  speed: AnySpeed,
  times: Times,
  point: Point,
  error: Length,
  margin: Int,
) -> Bool {
  speed.suits(times, times.blur, gaps_at(@places, point, error), margin)
}

proof fn times_explain(microphones: Microphones, arrivals: Arrivals) {
  claim every point: Point, margin: Size {
    if microphones.times(arrivals) is some(times) {
      microphones.explains_within(point, arrivals, margin)
        == any speed: AnySpeed { microphones.suits_at(speed, times, point, 0, margin) }
    }
  } by {
    prove every speed: AnySpeed {
      if microphones.times(arrivals) is some(times) {
        (microphones.allows(speed) and microphones.explains_at(speed, point, arrivals, margin))
          == microphones.suits_at(speed, times, point, 0, margin)
      }
    } by {
      times_explain_at(microphones, arrivals, speed, point, 0, margin)
    }
  }

  claim every point: Point {
    if microphones.times(arrivals) is none { not microphones.explains(point, arrivals) }
  } by {
    prove every speed: AnySpeed {
      not (microphones.allows(speed) and microphones.explains_at(speed, point, arrivals, 0))
        or microphones.times(arrivals) is not none
    } by {
      times_explain_at(microphones, arrivals, speed, point, 0, 0)
    }
  }
}

proof fn times_explain_at(
  microphones: Microphones,
  arrivals: Arrivals,
  speed: AnySpeed,
  point: Point,
  error: Length,
  margin: Int,
) {
  spec explains = microphones.allows(speed)
    and microphones.explains_at(speed, point, arrivals, 2_000_000 * error + margin)

  claim if microphones.times(arrivals) is some(times) {
    explains == microphones.suits_at(speed, times, point, error, margin)
  }

  claim if explains and margin == 0 { microphones.times(arrivals) is not none }

  if explains and margin == 0 {
    prove speed.pm >= speed.ns
    prove every i in 0..4 {
      every j in 0..4 { arrivals[i] - arrivals[j] <= max_delay }
    }
  }
}

proof fn bounds_give_least_misfit(sound: Sound, times: Times, patch: Patch) {
  require sound.timing is :over_range(own) and own == times

  spec bounds = greatest_gaps(sound.places, patch)
  spec least = sound.misfit_over_range(times, bounds)

  claim every point: Point {
    if patch.has(point) { least <= sound.misfit(point) }
  } by {
    wider_gaps_fit_no_worse(sound, times, gaps_at(sound.places, point, 0), bounds)
  }

  claim every point: Point {
    if patch.only_point() == point { least >= sound.misfit(point) }
  }

  claim every point: Point {
    if least <= sound.tolerance and patch.has(point) {
      sound.fits_within(point, (2 * patch.extent() + 1) * 1_000_000)
    }
  } by {
    gaps = gaps_at(sound.places, point, 0)
    margin = (2 * patch.extent() + 1) * 1_000_000
    prove every speed: AnySpeed {
      if speed.suits(times, times.blur, bounds, 0) { speed.suits(times, times.blur, gaps, margin) }
    } by {
      speeds.still_suits(speed, times, bounds, gaps, margin)
    }
  }
}

proof fn wider_gaps_fit_no_worse(sound: Sound, times: Times, gaps: Gaps, wider: Gaps) {
  require every i in 0..4 {
    every j in 0..4 { gaps[i][j] <= wider[i][j] }
  }

  claim sound.misfit_over_range(times, wider) <= sound.misfit_over_range(times, gaps)

  if times.least_blur(gaps) is some(least) {
    speeds.can_still_suit(times, least, least, gaps, wider)
  }
}

proof fn greatest_gap_is_close(patch: Patch, point: Point, one: Point, other: Point) {
  require patch.has(point)

  spec gap = point.sixteenths_to(one) - point.sixteenths_to(other)
  spec excess = if patch.extent() == 0 { 0 } else { 32 * patch.extent() + 2 }

  claim gap <= patch.greatest_gap(patch.reach(one), patch.reach(other)) <= gap + excess
}

proof fn bounds_are_just_over(places: [Point; 4], patch: Patch, bounds: Gaps) {
  require every i in 0..4 {
    every j in 0..4 {
      gap = if i == j {
        0
      } else {
        patch.greatest_gap(patch.reach(places[i]), patch.reach(places[j]))
      }

      bounds[i][j] == gap * pm_per_sixteenth + rounding_allowance
    }
  }

  claim every point: Point {
    if patch.has(point) {
      is_just_over(bounds, gaps_at(places, point, 0), patch.extent())
    }
  } by {
    gaps = gaps_at(places, point, 0)
    excess = if patch.extent() == 0 { 0 } else { (2 * patch.extent() + 1) * pm_per_um }
    prove every i in 0..4 {
      every j in 0..4 { gaps[i][j] <= bounds[i][j] <= gaps[i][j] + excess }
    } by {
      greatest_gap_is_close(patch, point, places[i], places[j])
    }
  }
}
