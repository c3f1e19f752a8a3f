// A closer limit on the gap between two paths, which a search uses once it turns careful.
//
// Patch.greatest_gap goes by each path's shortest and longest length, and so is out by about the
// patch's width. Here each path is taken to be flat across the patch, and the little by which it
// isn't is added back. So the limit is just as sure, and is only out by about that little.

part of plane

// A tangent measures paths this much more finely, so that rounding its slopes hardly matters.
const parts_per_sixteenth = 1 << 26

// How much longer a path gets for each micrometre along an axis.
type Slope = Int where -steepest <= it <= steepest

const steepest = 16 * parts_per_sixteenth

// Across a patch, the path to a place is nearly how far a point is along one direction. It's never
// less, and it's more by at most the excess, which shrinks with the square of the patch's width.
pub data Tangent { place: Point, x: Slope, y: Slope, excess: Excess }

type Excess = i128 where -(1 << 100) <= it <= 1 << 100

fn Tangent.along(self, point: Point) -> Int {
  @x * (point.x - @place.x) + @y * (point.y - @place.y)
}

pub spec fn Patch.follows(self, tangent: Tangent) -> Bool {
  every point: Point {
    if @has(point) { tangent.holds_at(point) }
  }
}

spec fn Tangent.holds_at(self, point: Point) -> Bool {
  @along(point) - parts_per_sixteenth
    < point.sixteenths_to(@place) * parts_per_sixteenth
    <= @along(point) + @excess
}

pub fn Patch.tangent(self, place: Point) -> Tangent {
  claim result.place == place, @follows(result)

  middle = Point { x: @xs.middle(), y: @ys.middle() }
  (x, y) = direction(place, middle)

  // A path p is at most (p * p + r * r) / (2 * r), and is very near that if it's near r. So its
  // excess over the tangent is at most (p * p - 2 * r * along + r * r) / (2 * r).
  r = middle.sixteenths_to(place) + 1
  most = @xs.greatest_excess(place.x, x, r)
    + @ys.greatest_excess(place.y, y, r)
    + i128(r) * r * parts_per_sixteenth
  tangent = Tangent { place, x, y, excess: most / (2 * r) + 1 }
  prove every point: Point {
    if @has(point) { tangent.holds_at(point) }
  } by {
    path_is_no_shorter(tangent, point)
    path_is_little_longer(tangent, point, r, most)
  }

  tangent
}

// The slopes of the way from one point to another. Together they're just under the steepest.
fn direction(from: Point, to: Point) -> (Slope, Slope) {
  claim squared(result.0, result.1) <= steepest * steepest

  // Lengthening the step first makes the rounding of its length matter less.
  (across, up) = (to.x - from.x, to.y - from.y)
  longer = max(across.abs(), up.abs()) + 1
  (x, y) = (slope_of(across, longer), slope_of(up, longer))
  length = (x * x + y * y).isqrt() + 1
  proof slopes_are_not_too_steep(x, y, length)
  (slope_of(x, length), slope_of(y, length))
}

// The share of the steepest slope that a part is of a whole, rounded toward 0.
fn slope_of(part: Slope, whole: Int) -> Slope {
  proved require part.abs() < whole

  claim (result * whole) * (result * whole) <= (part * steepest) * (part * steepest)

  proof dividing_rounds_toward_zero(part * steepest, whole)
  part * steepest / whole
}

// An axis's excess curves upward, so it's greatest at an end of the span.
fn Span.greatest_excess(self, from: Coordinate, slope: Slope, r: MiddlePath) -> AxisExcess {
  claim every at: Coordinate {
    if @low <= at <= @high { axis_excess(at - from, slope, r) <= result }
  } by {
    excess_is_greatest_at_an_end(@low - from, at - from, @high - from, slope, r)
  }

  max(axis_excess(@low - from, slope, r), axis_excess(@high - from, slope, r))
}

// The path from a patch's middle to a place, in sixteenths and rounded up.
type MiddlePath = Int where 1 <= it <= 16 * 6 * max_length + 1
type AxisExcess = i128 where -(1 << 95) <= it <= 1 << 95

// What one axis adds to a path's excess over its tangent, times 2 * r, this far from the place.
// That's its part of p * p - 2 * r * along.
fn axis_excess(offset: Int, slope: Slope, r: MiddlePath) -> AxisExcess {
  require -4 * max_length <= offset <= 4 * max_length

  i128(offset) * offset * 256 * parts_per_sixteenth - i128(offset) * slope * 2 * r
}

// The same limit as greatest_gap. It takes longer, but on a small patch it's all but exact.
pub fn Patch.greatest_gap_along(self, one: Tangent, other: Tangent) -> Int {
  proved require @follows(one), @follows(other)

  claim every point: Point {
    if @has(point) {
      point.sixteenths_to(one.place) - point.sixteenths_to(other.place) <= result
    }
  }

  claim -16 * 6 * max_length <= result <= 16 * 6 * max_length

  corner = Point {
    x: if one.x > other.x { @xs.high } else { @xs.low },
    y: if one.y > other.y { @ys.high } else { @ys.low },
  }

  most = one.excess + one.along(corner) - other.along(corner)
  Int(min((most + parts_per_sixteenth - 1).floor_div(parts_per_sixteenth), 16 * 6 * max_length))
}
