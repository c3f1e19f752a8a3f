// Makes a shot from a sound, by searching for its impact, for its lowest and highest scores, and
// for the farthest place that it could be.

part of archery

fn Target.score_within(self, arrivals: Arrivals, steps: Size) -> Shot {
  heard = @microphones.hear(arrivals) else return rejection
  search = Search { face: @face, sound: heard, goal: :best_fit_on_face }
  impact = @fit_at_own_speed(arrivals, steps) else {
    fit = search.run(none, steps)
    fit.best else return if fit.is_complete { rejection } else { @undecided() }
  }

  low = Search { ..search, goal: :lowest_score }.run(impact, steps)
  high = Search { ..search, goal: :highest_score }.run(impact, steps)
  far = Search { ..search, goal: :farthest_from(impact) }.run(impact, steps)

  // Distances are rounded down, so the radius is one more.
  uncertainty_um = 1 - far.floor
  rank = @face.rank(impact)
  is_clear = low.floor == -high.floor
  Shot {
    verdict: if is_clear { :clear } else { :needs_judge },
    score: @face.score(impact),
    lowest_score: face.points_of(low.floor),
    highest_score: face.points_of(-high.floor),
    confidence_percent: if is_clear { 100 } else { odds.percent_right(@face, heard, rank) },
    impact: Impact { position: Position { x_um: impact.x, y_um: impact.y }, uncertainty_um },
    was_cut_short: not (low.is_complete and high.is_complete),
    is_x: @face.is_x(impact),
    highest_is_x: face.is_x_rank(-high.floor),
  }
}

// The timings say little about the speed, so the best fit over a whole range could be anywhere that
// the range allows. The speed that's expected comes first. Returns none if there's no range, since
// the usual search is then the same as this one.
fn Target.fit_at_own_speed(self, arrivals: Arrivals, steps: Size) -> Point? {
  if @microphones.slowest == @microphones.fastest { return none }
  heard = try @microphones.without_range().hear(arrivals)
  Search { face: @face, sound: heard, goal: :best_fit_on_face }.run(none, steps).best
}

const rejection = Shot {
  verdict: :rejected,
  score: 0,
  lowest_score: 0,
  highest_score: 0,
  confidence_percent: 0,
  impact: none,
  was_cut_short: false,
  is_x: false,
  highest_is_x: false,
}

// Nothing has been found to explain the timings, so they earn nothing yet, but they may be an
// arrow's.
fn Target.undecided(self) -> Shot {
  Shot {
    ..rejection,
    verdict: :needs_judge,
    highest_score: @face.score(plane.centre),
    was_cut_short: true,
    highest_is_x: @face.is_x(plane.centre),
  }
}
