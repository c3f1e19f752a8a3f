// Points on the target's plane. Lengths are whole micrometres, and the face's centre is the origin.

must not panic

// The longest length that a setup may give, which is 20 m. It keeps all the arithmetic exact.
pub const max_length = 20_000_000

pub type Length = Int where 0 <= it <= max_length
pub type Coordinate = Int where -2 * max_length <= it <= 2 * max_length
pub data Point { x: Coordinate, y: Coordinate }

pub const centre = Point { x: 0, y: 0 }

pub fn Point.squared_distance(self, other: Point) -> Int {
  (@x - other.x) * (@x - other.x) + (@y - other.y) * (@y - other.y)
}

// The distance, rounded down.
pub fn Point.distance(self, other: Point) -> Int {
  claim 0 <= result <= 6 * max_length

  @squared_distance(other).isqrt()
}

// A rectangle of points, which includes its edges.
pub data Patch { xs: Span, ys: Span }
pub data Span { low: Coordinate, high: Coordinate } where low <= high

pub spec fn Patch.has(self, point: Point) -> Bool {
  @xs.low <= point.x <= @xs.high and @ys.low <= point.y <= @ys.high
}

pub fn Patch.nearest_to(self, other: Point) -> Point {
  claim @has(result)
  claim every point: Point {
    if @has(point) {
      result.squared_distance(other) <= point.squared_distance(other)
    }
  }

  Point { x: other.x.clamp(@xs.low, @xs.high), y: other.y.clamp(@ys.low, @ys.high) }
}

pub fn Patch.farthest_from(self, other: Point) -> Point {
  claim @has(result)
  claim every point: Point {
    if @has(point) {
      result.squared_distance(other) >= point.squared_distance(other)
    }
  }

  Point { x: @xs.far_end(other.x), y: @ys.far_end(other.y) }
}

fn Span.far_end(self, from: Coordinate) -> Coordinate {
  if from - @low > @high - from { @low } else { @high }
}
