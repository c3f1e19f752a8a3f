// A 40 cm face with three rings and an X ring, for a 6 mm shaft.
fn three_rings() -> Face {
  var slots = [Ring { diameter: 0, points: 0 }; max_rings]
  slots[0] = Ring { diameter: 40_000, points: 10 }
  slots[1] = Ring { diameter: 80_000, points: 9 }
  slots[2] = Ring { diameter: 120_000, points: 8 }
  Face { diameter: 400_000, shaft: 6_000, slots, ring_count: 3, x_diameter: 20_000 }
}

fn score_at(x: plane.Coordinate, y: plane.Coordinate) -> Points {
  three_rings().score(Point { x, y })
}

test score_at {
  0, 0           => 10
  30_000, 0      => 9
  0, -50_000     => 8
  100_000, 0     => 0
  -40_000_000, 0 => 0
}

test "a shaft that just touches a line earns the higher ring" {
  expect score_at(23_000, 0) == 10 and score_at(23_001, 0) == 9
  expect score_at(-13_800, 18_400) == 10 and score_at(-13_800, 18_401) == 9
  expect score_at(0, 63_000) == 8 and score_at(0, 63_001) == 0
}

test "half of an odd width isn't rounded up" {
  face = Face { ..three_rings(), shaft: 6_001 }
  expect face.score(Point { x: 23_000, y: 151 }) == 10
  expect face.score(Point { x: 23_000, y: 152 }) == 9
}

test "a shaft that just touches the X ring's line is an X" {
  face = three_rings()
  expect face.is_x(Point { x: 13_000, y: 0 }) and not face.is_x(Point { x: 13_001, y: 0 })
  expect face.is_x(Point { x: -5_000, y: 12_000 }) and not face.is_x(Point { x: -5_000, y: 12_001 })
}

test "a shaft that covers the centre is no X on a face with no X ring" {
  expect not Face { ..three_rings(), x_diameter: 0 }.is_x(centre)
}

test "a shaft that grazes the edge hits the face" {
  expect three_rings().is_hit(Point { x: 203_000, y: 0 })
  expect not three_rings().is_hit(Point { x: 203_001, y: 0 })
}
