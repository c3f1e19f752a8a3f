// Estimates how likely a doubtful score is to be right. It informs the judge, and decides nothing.
//
// The points that fit can be a blob, a long sliver or two islands far apart. So the face's
// surroundings are cut into smaller and smaller cells, and each cell that may hold one is sampled,
// until enough of the samples fit.

must not panic

import ./face { Face }
import ./plane { Coordinate, Patch, Point, Span, max_cuts }
import ./sound { Sound }
import ./speeds { max_likelihood }
import ./work { max_sampling_steps }

// This many give an estimate that's good to a few percent.
const enough_samples = 200

type Steps = Int where 0 <= it <= max_sampling_steps

// How many samples fit, their likelihoods together, and the part of that which earns the score.
data Tally { samples: Steps = 0, weight: i128 = 0, agreeing: i128 = 0 }
  where 0 <= agreeing <= weight, samples <= weight <= samples * max_likelihood

// The chance that the arrow earned the score with this rank, if it's as likely to land in one place
// as another, and each speed in the range and each timing error within the uncertainty is as likely
// as any other. It's 0 if the work runs out before any sample fits.
pub fn percent_right(face: Face, sound: Sound, rank: Int) -> u8 {
  claim result < 100

  var tally = Tally {}, steps_left: Steps = max_sampling_steps
  for cuts in 2..=max_cuts by 2 {
    (tally, steps_left) = sample(face, sound, rank, cuts, steps_left) else break
    if tally.samples >= enough_samples { break }
  }

  if tally.samples == 0 { return 0 }

  // Counting one more sample, which disagrees, keeps a few samples from looking sure.
  u8(100 * tally.agreeing / (tally.weight + tally.weight / tally.samples))
}

// Samples the cells that this many cuts make, which all have about the same area. Also returns the
// steps that are left. Returns none if they run out, since part of a tally would be biased.
fn sample(face: Face, sound: Sound, rank: Int, cuts: Int, steps: Steps) -> (Tally, Steps)? {
  require 0 <= cuts <= max_cuts

  // The patches that are still to be looked at, as a stack, each with the cuts that it has had.
  var pending = [(face.surroundings(), 0); max_cuts + 1], size = 1, tally = Tally {}
  for step in 0..steps {
    invariant 0 <= size <= max_cuts + 1, every i in 0..size { i <= pending[i].1 <= cuts }
    invariant tally.samples <= step

    if size == 0 { return (tally, steps - step) }
    size -= 1
    (patch, depth) = pending[size]
    if depth == cuts or patch.only_point() is not none {
      point = scattered(patch, step)
      likelihood = sound.likelihood(point)
      if likelihood == 0 { continue }
      tally = Tally {
        samples: tally.samples + 1,
        weight: tally.weight + likelihood,
        agreeing: tally.agreeing + if face.rank(point) == rank { likelihood } else { 0 },
      }
    } else if sound.least_misfit(patch) <= sound.tolerance {
      (one, other) = patch.halves()
      pending[size] = (one, depth + 1)
      pending[size + 1] = (other, depth + 1)
      size += 2
    }
  }

  none
}

// A point in the cell. It's at a different place in each, so that there are no rows of samples for
// a ring's line to run along. The strides are the R2 sequence's, which spreads points evenly.
fn scattered(cell: Patch, step: Steps) -> Point {
  Point { x: part_way(cell.xs, step * 49_472), y: part_way(cell.ys, step * 37_345) }
}

// Goes this many 65,536ths of the way along the span, starting again at each end.
fn part_way(span: Span, parts: Size) -> Coordinate {
  span.low + (span.high - span.low + 1) * (parts % 65_536) / 65_536
}
