// The face's rings, and what an arrow at a known point earns.

must not panic

import ./plane { Length, Patch, Point, centre }

// The rings are kept in an array, so that the firmware needs no heap.
pub const max_rings = 32

pub type Points = u16

pub const max_rank = 2 * 65_535 + 1

// The diameter is measured to the outside of the ring's line.
pub data Ring { diameter: Length, points: Points }

pub data Face {
  diameter: Length,
  shaft: Length,
  slots: [Ring; max_rings],
  ring_count: Size,
  // The X ring isn't one of the rings. This is 0 if the face has none.
  x_diameter: Length,
} where ring_count <= max_rings

pub fn Face.rings(self) -> [Ring] { @slots[..@ring_count] }

// **Line cutters.** A shaft touches a circle if its middle is no further from the centre than the
// circle's radius and its own together. Both sides are doubled and squared, so nothing is rounded.
pub spec fn touches(shaft: Int, point: Point, diameter: Int) -> Bool {
  (2 * point.x) * (2 * point.x) + (2 * point.y) * (2 * point.y)
    <= (diameter + shaft) * (diameter + shaft)
}

fn Face.is_within(self, point: Point, diameter: Length) -> Bool {
  claim result == touches(@shaft, point, diameter)

  reach = diameter + @shaft
  4 * point.squared_distance(centre) <= reach * reach
}

// Whether any of a shaft at this point is on the face.
pub fn Face.is_hit(self, point: Point) -> Bool {
  claim result == touches(@shaft, point, @diameter)

  @is_within(point, @diameter)
}

pub fn Face.score(self, point: Point) -> Points {
  // **Line cutters.** It earns the best ring that it touches, or nothing if it touches none.
  claim every ring in @rings() {
    if touches(@shaft, point, ring.diameter) { result >= ring.points }
  }

  claim result == 0 or any ring in @rings() {
    touches(@shaft, point, ring.diameter) and result == ring.points
  }

  var best: Points = 0
  for ring in @rings() {
    if @is_within(point, ring.diameter) { best = max(best, ring.points) }
  }

  best
}

pub fn Face.is_x(self, point: Point) -> Bool {
  claim result == (@x_diameter != 0 and touches(@shaft, point, @x_diameter))

  @x_diameter > 0 and @is_within(point, @x_diameter)
}

// Puts scores in order, as one number: twice the points, and one more for an X.
pub fn Face.rank(self, point: Point) -> Int {
  2 * Int(@score(point)) + if @is_x(point) { 1 } else { 0 }
}

pub fn points_of(rank: Int) -> Points {
  require 0 <= rank <= max_rank

  u16(rank / 2)
}

pub fn is_x_rank(rank: Int) -> Bool { rank % 2 == 1 }

// Where an arrow is looked for: a square that's twice as wide as the face. It goes past the edge so
// that a shot which may have missed the face isn't taken for one that surely hit it.
pub fn Face.surroundings(self) -> Patch {
  claim every point: Point {
    if @is_hit(point) { result.has(point) }
  }

  claim every point: Point {
    result.has(point) == (max(point.x.abs(), point.y.abs()) <= @diameter + @shaft)
  }

  Patch.square(@diameter + @shaft)
}

// Moving a shaft toward the centre never takes it off the face, or lowers its score.
pub proof fn nearer_is_no_worse(face: Face, near: Point, far: Point) {
  require near.squared_distance(centre) <= far.squared_distance(centre)

  claim face.score(near) >= face.score(far), face.rank(near) >= face.rank(far)
  claim if face.is_hit(far) { face.is_hit(near) }
}
