// A model in floats of what the microphones hear and what an arrow earns. It shares no code with
// the library.

import random
import /archery { Impact, Position, Setup }

pub fn whole(number: F64) -> Int { number.round().to_int() else panic("it's finite") }

pub fn polar(radius: F64, degrees: F64) -> (F64, F64) {
  (radius * degrees.to_radians().cos(), radius * degrees.to_radians().sin())
}

pub fn flight_ns(microphone: Position, x_um: F64, y_um: F64, mm_per_s: F64) -> F64 {
  (x_um - F64(microphone.x_um)).hypot(y_um - F64(microphone.y_um)) * 1e6 / mm_per_s
}

// The times at which the microphones would hear a sound from a place, if they were perfect.
pub fn arrivals_at_speed(setup: Setup, x_um: F64, y_um: F64, mm_per_s: F64) -> [Int; 4] {
  var arrivals = [0; 4]
  for i, microphone in setup.microphones {
    arrivals[i] = 7_000_000_000 + whole(flight_ns(microphone, x_um, y_um, mm_per_s))
  }

  arrivals
}

// The same, at the setup's own speed.
pub fn arrivals_from(setup: Setup, x_um: F64, y_um: F64) -> [Int; 4] {
  arrivals_at_speed(setup, x_um, y_um, F64(setup.sound_speed_mm_per_s))
}

pub type Jitter =
  // Each time is as early or as late as it may be, or else exact.
  | extreme
  // Each error within the uncertainty is as likely as any other.
  | even

pub fn jittered(setup: Setup, perfect: [Int; 4], jitter: Jitter, edit rng: random.Rng) -> [Int; 4] {
  // The last nanosecond is left for the rounding of the perfect times.
  most = setup.timing_uncertainty_ns - 1
  var arrivals = perfect
  for edit time in arrivals {
    time += match jitter {
      :extreme => most * rng.between(-1, 1)
      :even => rng.between(-most, most)
    }
  }

  arrivals
}

// Half of these are along an axis or a diagonal, which the search's grid makes special.
pub fn some_degrees(edit rng: random.Rng) -> F64 {
  if rng.chance(0.5) { F64(rng.below(8)) * 45.0 } else { rng.float() * 360.0 }
}

// Either end of the range, or a fraction between them.
pub fn some_speed(setup: Setup, edit rng: random.Rng) -> F64 {
  share = [-1.0, 1.0, 2.0 * rng.float() - 1.0][rng.below(3)]
  F64(setup.sound_speed_mm_per_s) + share * F64(setup.speed_uncertainty_mm_per_s)
}

pub fn true_score(setup: Setup, x_um: F64, y_um: F64) -> u16 {
  inner_edge = x_um.hypot(y_um) - F64(setup.shaft_diameter_um) / 2.0
  setup.rings.first_where(ring => inner_edge <= F64(ring.diameter_um) / 2.0)?.points else 0
}

pub fn is_true_x(setup: Setup, x_um: F64, y_um: F64) -> Bool {
  inner_edge = x_um.hypot(y_um) - F64(setup.shaft_diameter_um) / 2.0
  setup.x_ring_diameter_um > 0 and inner_edge <= F64(setup.x_ring_diameter_um) / 2.0
}

pub fn error_um(impact: Impact, x_um: F64, y_um: F64) -> F64 {
  (F64(impact.position.x_um) - x_um).hypot(F64(impact.position.y_um) - y_um)
}

// The places in a square, which reaches this far each way from its middle.
pub data Grid { middle: Position, reach_um: Int, step_um: Int }

// The chance of a score, by trying every place on a grid, at 101 speeds if the setup has a range.
pub fn true_percent(setup: Setup, arrivals: [Int; 4], score: u16, grid: Grid) -> F64 {
  (own, spread) = (setup.sound_speed_mm_per_s, setup.speed_uncertainty_mm_per_s)
  steps = if spread == 0 { 0 } else { 50 }
  var agreeing = 0.0, total = 0.0
  for across in -grid.reach_um..=grid.reach_um by grid.step_um {
    for up in -grid.reach_um..=grid.reach_um by grid.step_um {
      (x, y) = (F64(grid.middle.x_um + across), F64(grid.middle.y_um + up))
      for step in -steps..=steps {
        moments = striking_moments(setup, arrivals, x, y, F64(own) + F64(step * spread) / 50.5)
        if moments <= 0.0 { continue }
        total += moments
        if true_score(setup, x, y) == score { agreeing += moments }
      }
    }
  }

  100.0 * agreeing / total
}

// A place and a speed count in proportion to the range of moments at which an arrow could have
// struck there. It's negative if there are none.
fn striking_moments(setup: Setup, arrivals: [Int; 4], x_um: F64, y_um: F64, mm_per_s: F64) -> F64 {
  var earliest = F64.infinity(), latest = -F64.infinity()
  for i, microphone in setup.microphones {
    struck = F64(arrivals[i] - arrivals[0]) - flight_ns(microphone, x_um, y_um, mm_per_s)
    (earliest, latest) = (min(earliest, struck), max(latest, struck))
  }

  2.0 * F64(setup.timing_uncertainty_ns) - (latest - earliest)
}
