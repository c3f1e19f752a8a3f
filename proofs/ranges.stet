// Lemmas for sound.stet, which tie what explains the timings to what fits a sound.

part of sound

// With no range, every fraction that's allowed is the target's own speed.
proof fn one_speed_explains(microphones: Microphones, arrivals: Arrivals) {
  require microphones.slowest == microphones.fastest

  claim every point: Point, margin: Size {
    microphones.explains_within(point, arrivals, margin)
      == microphones.explains_at(microphones.speed_as_fraction(), point, arrivals, margin)
  }
}

spec fn Microphones.speed_as_fraction(self) -> AnySpeed { AnySpeed { pm: @speed, ns: 1 } }

// What explains_at says, in the terms of speeds.stet.
spec fn Microphones.suits_at(
  self,
  speed: AnySpeed,
  times: Times,
  point: Point,
  error: Length,
  margin: Int,
) -> Bool {
  speed.suits(times, times.blur, gaps_at(@places, point, error), margin)
}

proof fn times_explain(microphones: Microphones, arrivals: Arrivals) {
  claim every point: Point, margin: Size {
    if microphones.times(arrivals) is some(times) {
      microphones.explains_within(point, arrivals, margin)
        == any speed: AnySpeed { microphones.suits_at(speed, times, point, 0, margin) }
    }
  } by {
    prove every speed: AnySpeed {
      if microphones.times(arrivals) is some(times) {
        (microphones.allows(speed) and microphones.explains_at(speed, point, arrivals, margin))
          == microphones.suits_at(speed, times, point, 0, margin)
      }
    } by {
      times_explain_at(microphones, arrivals, speed, point, 0, margin)
    }
  }

  claim every point: Point {
    if microphones.times(arrivals) is none { not microphones.explains(point, arrivals) }
  } by {
    prove every speed: AnySpeed {
      not (microphones.allows(speed) and microphones.explains_at(speed, point, arrivals, 0))
        or microphones.times(arrivals) is not none
    } by {
      times_explain_at(microphones, arrivals, speed, point, 0, 0)
    }
  }
}

proof fn times_explain_at(
  microphones: Microphones,
  arrivals: Arrivals,
  speed: AnySpeed,
  point: Point,
  error: Length,
  margin: Int,
) {
  spec explains = microphones.allows(speed)
    and microphones.explains_at(speed, point, arrivals, 2_000_000 * error + margin)

  claim if microphones.times(arrivals) is some(times) {
    explains == microphones.suits_at(speed, times, point, error, margin)
  }

  claim if explains and margin == 0 { microphones.times(arrivals) is not none }

  // The two sides say the same of each pair of microphones.
  if microphones.times(arrivals) is some(times) {
    places = microphones.places
    prove times.speeds.has(speed) == microphones.allows(speed)
    prove every i in 0..4 {
      every j in 0..4 {
        gap = (point.sixteenths_to(places[i]) - point.sixteenths_to(places[j])) * 62_500
        times.delays[i] - times.delays[j] == arrivals[i] - arrivals[j]
          and gaps_at(places, point, error)[i][j] == gap + 3_000_000 + 2_000_000 * error
      }
    }
  }

  if explains and margin == 0 {
    prove speed.pm >= speed.ns
    prove every i in 0..4 {
      every j in 0..4 { arrivals[i] - arrivals[j] <= max_delay }
    }
  }
}

proof fn bounds_give_least_misfit(sound: Sound, times: Times, patch: Patch) {
  require sound.timing is :over_range(own) and own == times

  spec bounds = gaps.greatest(sound.places, patch, rounding_allowance)
  spec least = sound.misfit_over_range(times, bounds)

  claim every point: Point {
    if patch.has(point) { least <= sound.misfit(point) }
  } by {
    wider_gaps_fit_no_worse(sound, times, gaps_at(sound.places, point, 0), bounds)
  }

  claim every point: Point {
    if patch.only_point() == point { least >= sound.misfit(point) }
  }

  claim every point: Point {
    if least <= sound.tolerance and patch.has(point) {
      sound.fits_within(point, (2 * patch.extent() + 1) * 1_000_000)
    }
  } by {
    narrow = gaps_at(sound.places, point, 0)
    margin = (2 * patch.extent() + 1) * 1_000_000
    prove every speed: AnySpeed {
      if speed.suits(times, times.blur, bounds, 0) {
        speed.suits(times, times.blur, narrow, margin)
      }
    } by {
      speeds.still_suits(speed, times, bounds, narrow, margin)
    }
  }
}

proof fn fits_suit_the_tangents(sound: Sound, times: Times, patch: Patch) {
  require sound.timing is :over_range(own) and own == times

  spec bounds = gaps.greatest_along(sound.places, patch, rounding_allowance)

  claim every point: Point {
    if patch.has(point) and sound.fits(point) { times.can_suit(times.blur, bounds) }
  } by {
    speeds.can_still_suit(times, times.blur, times.blur, gaps_at(sound.places, point, 0), bounds)
  }
}

proof fn wider_gaps_fit_no_worse(sound: Sound, times: Times, narrow: Gaps, wider: Gaps) {
  require every i in 0..4 {
    every j in 0..4 { narrow[i][j] <= wider[i][j] }
  }

  claim sound.misfit_over_range(times, wider) <= sound.misfit_over_range(times, narrow)

  if times.least_blur(narrow) is some(least) {
    speeds.can_still_suit(times, least, least, narrow, wider)
  }
}
