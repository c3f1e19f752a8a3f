// Lemmas for laws.stet, which tie a real arrow to the four grid points around it.

part of archery

spec fn Arrow.is_in_range(self) -> Bool {
  reach = 2 * plane.max_length * @um()
  @parts >= 1 and -reach <= @x <= reach and -reach <= @y <= reach
}

spec fn Arrow.is_beside(self, point: Point) -> Bool {
  -@um() < point.x * @um() - @x < @um() and -@um() < point.y * @um() - @y < @um()
}

spec fn Arrow.point_toward_centre(self) -> Point {
  require @is_in_range()

  claim @is_beside(result)
  claim plane.squared(result.x * @um(), result.y * @um()) <= plane.squared(@x, @y)

  Point { x: rounded_toward_zero(@x, @um()), y: rounded_toward_zero(@y, @um()) }
}

spec fn Arrow.point_away_from(self, other: Point) -> Point {
  require @is_in_range()

  claim @is_beside(result)
  claim plane.squared(@x - other.x * @um(), @y - other.y * @um())
    <= plane.squared((result.x - other.x) * @um(), (result.y - other.y) * @um())

  Point { x: rounded_away(@x, @um(), other.x), y: rounded_away(@y, @um(), other.y) }
}

spec fn rounded_toward_zero(value: Int, unit: Int) -> Int {
  require unit >= 1

  claim -unit < result * unit - value < unit
  claim (result * unit) * (result * unit) <= value * value

  value / unit
}

spec fn rounded_away(value: Int, unit: Int, from: Int) -> Int {
  require unit >= 1

  claim -unit < result * unit - value < unit
  claim (value - from * unit) * (value - from * unit)
    <= ((result - from) * unit) * ((result - from) * unit)

  if value >= from * unit { value.ceil_div(unit) } else { value.floor_div(unit) }
}

proof fn is_no_farther(arrow: Arrow, found: Point, radius: Int) {
  require arrow.is_in_range(), arrow.point_away_from(found).distance(found) < radius

  claim arrow.is_within(radius * arrow.um(), Position { x_um: found.x, y_um: found.y })

  um = arrow.um()
  far = arrow.point_away_from(found)
  (x, y) = (far.x - found.x, far.y - found.y)
  scaled_step_is_no_longer(x, y, radius, um)
}

proof fn scaled_step_is_no_longer(x: Int, y: Int, length: Int, scale: Int) {
  require plane.squared(x, y) <= length * length

  claim plane.squared(x * scale, y * scale) <= (length * scale) * (length * scale)
}

spec fn Arrow.exact_speed(self) -> AnySpeed { AnySpeed { pm: @speed, ns: @parts } }

proof fn points_beside_could_be_it(
  setup: Setup,
  target: Target,
  arrow: Arrow,
  arrivals: Arrivals,
  point: Point,
) {
  require setup.is_good(), target.is_from(setup), arrow.has_speed_of(target)
  require arrow.is_near_face(setup), arrow.was_timed_well(setup, arrivals, 0)
  require arrow.is_beside(point)

  claim target.could_be(point, arrivals)

  points_beside_explain_it(setup, target, arrow, arrivals, point, 0)
}

// This is why the allowance for rounding is enough.
proof fn points_beside_explain_it(
  setup: Setup,
  target: Target,
  arrow: Arrow,
  arrivals: Arrivals,
  point: Point,
  error_um: Int,
) {
  require target.is_from(setup), arrow.parts >= 1, arrow.is_beside(point)
  require arrow.was_timed_well(setup, arrivals, error_um)

  claim target.microphones.explains_at(arrow.exact_speed(), point, arrivals, 2_000_000 * error_um)

  microphones = target.microphones
  error = error_um * arrow.um()
  prove every i in 0..4 {
    path = point.sixteenths_to(microphones.places[i]) * 62_500
    start = arrow.head_start + arrivals[i] * arrow.speed - path * arrow.parts
    blur = microphones.uncertainty * arrow.speed + error
    -(blur + 1_415_000 * arrow.parts) <= start <= blur + 1_477_500 * arrow.parts
  } by {
    path_is_nearly_the_same(
      arrow,
      point,
      microphones.places[i],
      arrow.head_start + (arrivals[i] - setup.timing_uncertainty_ns) * arrow.speed - error,
      arrow.head_start + (arrivals[i] + setup.timing_uncertainty_ns) * arrow.speed + error,
    )
  }
}

// A point beside the arrow is within 1.415 um of it, and its path is rounded down by up to 1/16 um.
proof fn path_is_nearly_the_same(arrow: Arrow, point: Point, place: Point, least: Int, most: Int) {
  spec position = Position { x_um: place.x, y_um: place.y }
  spec path = point.sixteenths_to(place) * 62_500 * arrow.parts

  require arrow.parts >= 1, arrow.is_beside(point)
  require arrow.is_at_least(least, position), arrow.is_within(most, position)

  claim least - 1_477_500 * arrow.parts <= path <= most + 1_415_000 * arrow.parts

  um = arrow.um()
  gap = 1_415_000 * arrow.parts
  above = path + 62_500 * arrow.parts
  (x, y) = ((point.x - place.x) * um, (point.y - place.y) * um)
  (dx, dy) = (arrow.x - point.x * um, arrow.y - point.y * um)
  plane.triangle(x, y, above, dx, dy, gap)
  plane.triangle(x + dx, y + dy, most, -dx, -dy, gap)
}

// No point earns more than the innermost ring, and a shaft that touches the X ring touches that.
proof fn x_earns_the_most(setup: Setup, target: Target) {
  require setup.is_good(), target.is_from(setup)

  claim every point: Point { target.face.score(point) <= setup.rings[0].points }
  claim every point: Point {
    if target.face.is_x(point) { target.face.score(point) == setup.rings[0].points }
  }
}
