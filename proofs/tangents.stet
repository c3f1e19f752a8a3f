// Lemmas for tangents.stet, which say that a tangent stays close to its path.

part of plane

proof fn slopes_are_not_too_steep(x: Slope, y: Slope, length: Int) {
  require x.abs() < length, y.abs() < length, squared(x, y) <= length * length

  spec slopes = squared(slope_of(x, length), slope_of(y, length))

  claim slopes <= steepest * steepest

  prove slopes * (length * length) <= squared(x, y) * (steepest * steepest)
}

proof fn path_is_no_shorter(tangent: Tangent, point: Point) {
  require squared(tangent.x, tangent.y) <= steepest * steepest

  claim tangent.along(point) < (point.sixteenths_to(tangent.place) + 1) * parts_per_sixteenth

  (x, y) = (point.x - tangent.place.x, point.y - tangent.place.y)
  above = point.sixteenths_to(tangent.place) + 1
  dot_is_less(tangent.x, tangent.y, steepest, 16 * x, 16 * y, above)
}

// A step that's shorter than b goes less than a * b along one that's no longer than a.
proof fn dot_is_less(x1: Int, y1: Int, a: Int, x2: Int, y2: Int, b: Int) {
  require 0 < a, squared(x1, y1) <= a * a
  require 0 < b, squared(x2, y2) < b * b

  claim x1 * x2 + y1 * y2 < a * b

  prove squared(b * x1 - a * x2, b * y1 - a * y2) >= 0
  prove b * b * squared(x1, y1) <= b * b * (a * a)
  prove a * a * squared(x2, y2) < a * a * (b * b)
}

proof fn path_is_little_longer(tangent: Tangent, point: Point, r: MiddlePath, most: Int) {
  spec x = point.x - tangent.place.x
  spec y = point.y - tangent.place.y

  require axis_excess(x, tangent.x, r) + axis_excess(y, tangent.y, r) + r * r * parts_per_sixteenth
    <= most
  require tangent.excess == most / (2 * r) + 1

  claim point.sixteenths_to(tangent.place) * parts_per_sixteenth
    <= tangent.along(point) + tangent.excess
}

proof fn dividing_rounds_toward_zero(value: Int, whole: Int) {
  require whole >= 1

  spec rounded = value / whole * whole

  claim rounded * rounded <= value * value
}

proof fn excess_is_greatest_at_an_end(low: Int, at: Int, high: Int, slope: Slope, r: MiddlePath) {
  require -4 * max_length <= low <= 4 * max_length, -4 * max_length <= high <= 4 * max_length

  claim if low <= at <= high {
    axis_excess(at, slope, r) <= max(axis_excess(low, slope, r), axis_excess(high, slope, r))
  }

  // The last factors of these two differences can't both be negative.
  if low <= at <= high {
    tilt = 2 * slope * r
    prove axis_excess(high, slope, r) - axis_excess(at, slope, r)
      == (high - at) * (256 * parts_per_sixteenth * (high + at) - tilt)
    prove axis_excess(low, slope, r) - axis_excess(at, slope, r)
      == (at - low) * (tilt - 256 * parts_per_sixteenth * (at + low))
  }
}
