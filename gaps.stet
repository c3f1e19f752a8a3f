// How much further it is to one microphone than to another, from a point or a patch. Each
// function adds its caller's allowance to every gap as it goes, since a second copy costs stack.

part proofs/bounds

must not panic

import ./plane { Patch, Point, max_length }
import ./speeds { Gaps }

pub const pm_per_um = 1_000_000
pub const pm_per_sixteenth = pm_per_um / 16

// In picometres.
pub type Allowance = Int where 0 <= it <= 3 * max_length * pm_per_um

// Asks for the gap between each two microphones, in sixteenths of a micrometre.
inline fn of_each_pair(allowance: Allowance, sixteenths: fn(Int, Int) -> Int) -> Gaps {
  var gaps: Gaps = [[0; 4]; 4]
  for i in 0..4 {
    for j in 0..4 {
      gap = if i == j { 0 } else { sixteenths(i, j) }
      gaps[i][j] = gap * pm_per_sixteenth + allowance
    }
  }

  gaps
}

// The gaps between a point's paths.
pub fn at(places: [Point; 4], point: Point, allowance: Allowance) -> Gaps {
  claim every i in 0..4 {
    every j in 0..4 {
      result[i][j]
        == (point.sixteenths_to(places[i]) - point.sixteenths_to(places[j])) * pm_per_sixteenth
          + allowance
    }
  }

  [a, b, c, d] = places
  paths = [
    point.sixteenths_to(a),
    point.sixteenths_to(b),
    point.sixteenths_to(c),
    point.sixteenths_to(d),
  ]
  of_each_pair(allowance, (i, j) => paths[i] - paths[j])
}

// The most that each gap can be, at any point in the patch. It's inline, since a frame of its own
// would add to the stack that a shot needs.
pub inline fn greatest(places: [Point; 4], patch: Patch, allowance: Allowance) -> Gaps {
  claim every point: Point {
    if patch.has(point) {
      is_just_over(result, at(places, point, allowance), patch.extent())
    }
  }

  [a, b, c, d] = places
  reaches = [patch.reach(a), patch.reach(b), patch.reach(c), patch.reach(d)]
  gaps = of_each_pair(allowance, (i, j) => patch.greatest_gap(reaches[i], reaches[j]))
  proof bounds_are_just_over(places, patch, allowance, gaps)
  gaps
}

// The same, going by the patch's tangents. That takes longer, but is far closer on a small patch.
pub fn greatest_along(places: [Point; 4], patch: Patch, allowance: Allowance) -> Gaps {
  claim every point: Point {
    every i in 0..4 {
      every j in 0..4 {
        if patch.has(point) { at(places, point, allowance)[i][j] <= result[i][j] }
      }
    }
  }

  [a, b, c, d] = places
  tangents = [patch.tangent(a), patch.tangent(b), patch.tangent(c), patch.tangent(d)]
  of_each_pair(allowance, (i, j) => patch.greatest_gap_along(tangents[i], tangents[j]))
}

// Each bound is at least its gap. It's over by no more than twice the extent and 1 um, and not at
// all if that's 0.
pub spec fn is_just_over(bounds: Gaps, gaps: Gaps, extent: Int) -> Bool {
  excess = if extent == 0 { 0 } else { (2 * extent + 1) * pm_per_um }
  every i in 0..4 {
    every j in 0..4 { gaps[i][j] <= bounds[i][j] <= gaps[i][j] + excess }
  }
}
