// Points on the target's plane. Lengths are whole micrometres, and the face's centre is the origin.

part tangents, proofs/tangents

must not panic

// The longest length that a setup may give, which is 20 m. It keeps all the arithmetic exact.
pub const max_length = 20_000_000

pub type Length = Int where 0 <= it <= max_length
pub type Coordinate = Int where -2 * max_length <= it <= 2 * max_length
pub type Sixteenths = Int where 0 <= it <= 16 * 6 * max_length
pub data Point { x: Coordinate, y: Coordinate }

pub const centre = Point { x: 0, y: 0 }

pub fn Point.squared_distance(self, other: Point) -> Int {
  (@x - other.x) * (@x - other.x) + (@y - other.y) * (@y - other.y)
}

// The distance, rounded down.
pub fn Point.distance(self, other: Point) -> Int {
  spec square = (@x - other.x) * (@x - other.x) + (@y - other.y) * (@y - other.y)

  claim result * result <= square < (result + 1) * (result + 1)
  claim 0 <= result <= 6 * max_length

  @squared_distance(other).isqrt()
}

// The distance in sixteenths of a micrometre, rounded down.
pub fn Point.sixteenths_to(self, other: Point) -> Sixteenths {
  spec square = 256 * ((@x - other.x) * (@x - other.x) + (@y - other.y) * (@y - other.y))

  claim result * result <= square < (result + 1) * (result + 1)

  (256 * @squared_distance(other)).isqrt()
}

// The square of the length of a step that goes x across and y up.
pub spec fn squared(x: Int, y: Int) -> Int { x * x + y * y }

// Two steps go no further than their lengths together.
pub proof fn triangle(x1: Int, y1: Int, a: Int, x2: Int, y2: Int, b: Int) {
  require 0 <= a, squared(x1, y1) <= a * a
  require 0 <= b, squared(x2, y2) <= b * b

  claim squared(x1 + x2, y1 + y2) <= (a + b) * (a + b)

  dot = x1 * x2 + y1 * y2
  cross = x1 * y2 - y1 * x2
  prove dot * dot + cross * cross == squared(x1, y1) * squared(x2, y2)
  prove squared(x1, y1) * squared(x2, y2) <= (a * a) * (b * b)
  prove dot * dot <= (a * b) * (a * b)
  roots_keep_order(dot, a * b)
}

pub proof fn roots_keep_order(less: Int, more: Int) {
  require 0 <= more, less * less <= more * more

  claim less <= more
}

// A rectangle of points, which includes its edges.
pub data Patch { xs: Span, ys: Span }
pub data Span { low: Coordinate, high: Coordinate } where low <= high

pub spec fn Patch.has(self, point: Point) -> Bool {
  @xs.low <= point.x <= @xs.high and @ys.low <= point.y <= @ys.high
}

// Its width and its height together, which is as far apart as two of its points could be.
pub spec fn Patch.extent(self) -> Int { (@xs.high - @xs.low) + (@ys.high - @ys.low) }

// No point in a patch is much further from a place than another is.
proof fn paths_differ_little(patch: Patch, one: Point, other: Point, place: Point) {
  require patch.has(one), patch.has(other)

  claim one.sixteenths_to(place) <= other.sixteenths_to(place) + 16 * patch.extent() + 1

  (x, y) = (16 * (one.x - other.x), 16 * (one.y - other.y))
  gap = 16 * patch.extent()
  above = other.sixteenths_to(place) + 1
  triangle(16 * (other.x - place.x), 16 * (other.y - place.y), above, x, y, gap)
}

pub fn Patch.nearest_to(self, other: Point) -> Point {
  claim @has(result)
  claim every point: Point {
    if @has(point) {
      result.squared_distance(other) <= point.squared_distance(other)
    }
  }

  Point { x: other.x.clamp(@xs.low, @xs.high), y: other.y.clamp(@ys.low, @ys.high) }
}

pub fn Patch.farthest_from(self, other: Point) -> Point {
  claim @has(result)
  claim every point: Point {
    if @has(point) {
      result.squared_distance(other) >= point.squared_distance(other)
    }
  }

  Point { x: @xs.far_end(other.x), y: @ys.far_end(other.y) }
}

fn Span.far_end(self, from: Coordinate) -> Coordinate {
  if from - @low > @high - from { @low } else { @high }
}

// The shortest and the longest path from a patch to a place.
pub data Reach { place: Point, least: Sixteenths, most: Sixteenths }

pub spec fn Patch.keeps_to(self, reach: Reach) -> Bool {
  every point: Point {
    if @has(point) {
      reach.least <= point.sixteenths_to(reach.place) <= reach.most
    }
  }
}

pub fn Patch.reach(self, place: Point) -> Reach {
  claim result.place == place, @keeps_to(result)
  claim result.most - result.least <= 16 * @extent() + 1

  (nearest, farthest) = (@nearest_to(place), @farthest_from(place))
  proof paths_differ_little(self, farthest, nearest, place)
  Reach { place, least: nearest.sixteenths_to(place), most: farthest.sixteenths_to(place) }
}

// The most that the path to one place can exceed the path to the other, from a point in the patch.
pub fn Patch.greatest_gap(self, one: Reach, other: Reach) -> Int {
  proved require @keeps_to(one), @keeps_to(other)

  claim every point: Point {
    if @has(point) {
      point.sixteenths_to(one.place) - point.sixteenths_to(other.place) <= result
    }
  }

  claim -16 * 6 * max_length <= result <= one.most - other.least

  // The paths to two places that are close together grow and shrink together, and their separate
  // reaches don't show that. But a - b = (a * a - b * b) / (a + b), and that difference of squares
  // is linear, so it's greatest at a corner. Each 1 allows for the paths being rounded down.
  corner = Point {
    x: if other.place.x > one.place.x { @xs.high } else { @xs.low },
    y: if other.place.y > one.place.y { @ys.high } else { @ys.low },
  }

  squares = 256 * (corner.squared_distance(one.place) - corner.squared_distance(other.place))
  sum = if squares >= 0 { one.least + other.least } else { one.most + other.most }
  min(one.most - other.least, squares / (sum + 1) + 1)
}

pub fn Patch.square(half_width: Coordinate) -> Patch {
  require half_width >= 0

  span = Span { low: -half_width, high: half_width }
  Patch { xs: span, ys: span }
}

pub fn Patch.only_point(self) -> Point? {
  if @xs.low == @xs.high and @ys.low == @ys.high { Point { x: @xs.low, y: @ys.low } } else { none }
}

// A patch of any size is down to one point after this many cuts.
pub const max_cuts = 54

// The most cuts that it takes to get this patch down to one point.
pub spec fn Patch.cuts_left(self) -> Int {
  claim 0 <= result <= max_cuts

  @xs.cuts_left() + @ys.cuts_left()
}

spec fn Span.cuts_left(self) -> Int { u32(@high - @low).bit_width() }

// Cuts the patch across its longer side.
pub fn Patch.halves(self) -> (Patch, Patch) {
  require @only_point() is none

  claim every point: Point { @has(point) == (result.0.has(point) or result.1.has(point)) }
  claim result.0.cuts_left() < @cuts_left(), result.1.cuts_left() < @cuts_left()

  if @xs.high - @xs.low >= @ys.high - @ys.low {
    (left, right) = @xs.halves()
    (Patch { xs: left, ys: @ys }, Patch { xs: right, ys: @ys })
  } else {
    (bottom, top) = @ys.halves()
    (Patch { xs: @xs, ys: bottom }, Patch { xs: @xs, ys: top })
  }
}

fn Span.halves(self) -> (Span, Span) {
  require @low < @high

  claim result.0.cuts_left() < @cuts_left(), result.1.cuts_left() < @cuts_left()

  middle = @middle()
  (Span { low: @low, high: middle }, Span { low: middle + 1, high: @high })
}

fn Span.middle(self) -> Coordinate { @low + (@high - @low) / 2 }
