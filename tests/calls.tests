// One way to sum up a shot, so that a test reads as the scoreboard would.

import /archery { Setup, Shot, Target }
import ./model { arrivals_from, error_um }

// The verdict and the score, as in "clear 9", "clear 10X" or "needs_judge 10, from 9 to 10". The
// range of scores is left out only if it's just that score, and ", cut short" only if it wasn't.
pub fn call(shot: Shot) -> Text {
  (score, highest) = (mark(shot.score, shot.is_x), mark(shot.highest_score, shot.highest_is_x))
  var words = "{shot.verdict.name} {score}"
  if shot.verdict is :needs_judge or shot.lowest_score != shot.score or highest != score {
    words += ", from {shot.lowest_score} to {highest}"
  }

  if shot.was_cut_short { words += ", cut short" }
  words
}

fn mark(points: u16, is_x: Bool) -> Text {
  if is_x { "{points}X" } else { "{points}" }
}

// All that a rejected shot shows.
pub const rejection = Shot {
  verdict: :rejected,
  score: 0,
  lowest_score: 0,
  highest_score: 0,
  confidence_percent: 0,
  impact: none,
  was_cut_short: false,
  is_x: false,
  highest_is_x: false,
}

pub fn hear(setup: Setup, arrivals: [Int; 4]) -> Shot { Target.new(setup).score(arrivals) }

// Whether the impact is within a twentieth of a millimetre of this place.
pub fn is_found_at(shot: Shot, x_mm: F64, y_mm: F64) -> Bool {
  shot.impact is some(impact) and error_um(impact, x_mm * 1e3, y_mm * 1e3) <= 50.0
}

// An arrow at this place, which is timed perfectly.
pub fn shoot(setup: Setup, x_mm: F64, y_mm: F64) -> Shot {
  hear(setup, arrivals_from(setup, x_mm * 1e3, y_mm * 1e3))
}
