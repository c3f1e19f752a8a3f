// Points on the target's plane. Lengths are whole micrometres, and the face's centre is the origin.

must not panic

// The longest length that a setup may give, which is 20 m. It keeps all the arithmetic exact.
pub const max_length = 20_000_000

pub type Length = Int where 0 <= it <= max_length
pub type Coordinate = Int where -2 * max_length <= it <= 2 * max_length
pub data Point { x: Coordinate, y: Coordinate }

pub const centre = Point { x: 0, y: 0 }

pub fn Point.squared_distance(self, other: Point) -> Int {
  (@x - other.x) * (@x - other.x) + (@y - other.y) * (@y - other.y)
}
