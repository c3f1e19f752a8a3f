// A model in floats of what the microphones hear and what an arrow earns. It shares no code with
// the library.

import random
import /archery { Impact, Position, Setup }

pub fn whole(number: F64) -> Int { number.round().to_int() else panic("it's finite") }

pub fn polar(radius: F64, degrees: F64) -> (F64, F64) {
  (radius * degrees.to_radians().cos(), radius * degrees.to_radians().sin())
}

pub fn flight_ns(setup: Setup, microphone: Position, x_um: F64, y_um: F64) -> F64 {
  um = (x_um - F64(microphone.x_um)).hypot(y_um - F64(microphone.y_um))
  um * 1e6 / F64(setup.sound_speed_mm_per_s)
}

// The times at which the microphones would hear a sound from a place, if they were perfect.
pub fn arrivals_from(setup: Setup, x_um: F64, y_um: F64) -> [Int; 4] {
  var arrivals = [0; 4]
  for i, microphone in setup.microphones {
    ns = flight_ns(setup, microphone, x_um, y_um)
    arrivals[i] = 7_000_000_000 + whole(ns)
  }

  arrivals
}

// The times of a sound at any speed, each as early or as late as it may be, or else exact.
pub fn jittered_arrivals(
  setup: Setup,
  x_um: F64,
  y_um: F64,
  speed: F64,
  edit rng: random.Rng,
) -> [Int; 4] {
  var arrivals = [0; 4]
  for i, microphone in setup.microphones {
    ns = flight_ns(setup, microphone, x_um, y_um) * F64(setup.sound_speed_mm_per_s) / speed
    arrivals[i] = whole(ns) + (setup.timing_uncertainty_ns - 1) * rng.between(-1, 1)
  }

  arrivals
}

// Either end of the range, or a fraction between them.
pub fn some_speed(setup: Setup, edit rng: random.Rng) -> F64 {
  share = [-1.0, 1.0, 2.0 * rng.float() - 1.0][rng.below(3)]
  F64(setup.sound_speed_mm_per_s) + share * F64(setup.speed_uncertainty_mm_per_s)
}

pub fn true_score(setup: Setup, x_um: F64, y_um: F64) -> u16 {
  inner_edge = x_um.hypot(y_um) - F64(setup.shaft_diameter_um) / 2.0
  setup.rings.first_where(ring => inner_edge <= F64(ring.diameter_um) / 2.0)?.points else 0
}

pub fn is_true_x(setup: Setup, x_um: F64, y_um: F64) -> Bool {
  inner_edge = x_um.hypot(y_um) - F64(setup.shaft_diameter_um) / 2.0
  setup.x_ring_diameter_um > 0 and inner_edge <= F64(setup.x_ring_diameter_um) / 2.0
}

pub fn error_um(impact: Impact, x_um: F64, y_um: F64) -> F64 {
  (F64(impact.position.x_um) - x_um).hypot(F64(impact.position.y_um) - y_um)
}

// The chance of a score, by trying every 2 mm of the searched square. Each place counts in
// proportion to the range of moments at which an arrow there could have struck.
pub fn true_percent(setup: Setup, arrivals: [Int; 4], score: u16) -> F64 {
  reach = setup.face_diameter_um + setup.shaft_diameter_um
  var agreeing = 0.0, total = 0.0
  for x in -reach..=reach by 2_000 {
    for y in -reach..=reach by 2_000 {
      var earliest = F64.infinity(), latest = -F64.infinity()
      for i, microphone in setup.microphones {
        struck = F64(arrivals[i]) - flight_ns(setup, microphone, F64(x), F64(y))
        (earliest, latest) = (min(earliest, struck), max(latest, struck))
      }

      moments = 2.0 * F64(setup.timing_uncertainty_ns) - (latest - earliest)
      if moments <= 0.0 { continue }
      total += moments
      if true_score(setup, F64(x), F64(y)) == score { agreeing += moments }
    }
  }

  100.0 * agreeing / total
}

// The chance of a score, by trying every 0.2 mm within 16 mm of a place, at 101 speeds.
pub fn true_percent_over_range(
  setup: Setup,
  arrivals: [Int; 4],
  near: Position,
  score: u16,
) -> F64 {
  var agreeing = 0.0, total = 0.0
  for x in near.x_um - 16_000..=near.x_um + 16_000 by 200 {
    for y in near.y_um - 16_000..=near.y_um + 16_000 by 200 {
      flights = setup.microphones.map(microphone => flight_ns(setup, microphone, F64(x), F64(y)))
      for step in -50..=50 {
        own = F64(setup.sound_speed_mm_per_s)
        speed = own + F64(step * setup.speed_uncertainty_mm_per_s) / 50.5
        var earliest = F64.infinity(), latest = -F64.infinity()
        for i in 0..4 {
          struck = F64(arrivals[i] - arrivals[0]) - flights[i] * own / speed
          (earliest, latest) = (min(earliest, struck), max(latest, struck))
        }

        moments = 2.0 * F64(setup.timing_uncertainty_ns) - (latest - earliest)
        if moments <= 0.0 { continue }
        total += moments
        if true_score(setup, F64(x), F64(y)) == score { agreeing += moments }
      }
    }
  }

  100.0 * agreeing / total
}
