// Lemmas for gaps.stet, which say that a patch's greatest gaps aren't much too great.

part of gaps

proof fn greatest_gap_is_close(patch: Patch, point: Point, one: Point, other: Point) {
  require patch.has(point)

  spec gap = point.sixteenths_to(one) - point.sixteenths_to(other)
  spec excess = if patch.extent() == 0 { 0 } else { 32 * patch.extent() + 2 }

  claim gap <= patch.greatest_gap(patch.reach(one), patch.reach(other)) <= gap + excess
}

proof fn bounds_are_just_over(
  places: [Point; 4],
  patch: Patch,
  allowance: Allowance,
  bounds: Gaps,
) {
  require every i in 0..4 {
    every j in 0..4 {
      gap = if i == j {
        0
      } else {
        patch.greatest_gap(patch.reach(places[i]), patch.reach(places[j]))
      }

      bounds[i][j] == gap * pm_per_sixteenth + allowance
    }
  }

  claim every point: Point {
    if patch.has(point) {
      is_just_over(bounds, at(places, point, allowance), patch.extent())
    }
  } by {
    gaps = at(places, point, allowance)
    excess = if patch.extent() == 0 { 0 } else { (2 * patch.extent() + 1) * pm_per_um }
    prove every i in 0..4 {
      every j in 0..4 { gaps[i][j] <= bounds[i][j] <= gaps[i][j] + excess }
    } by {
      greatest_gap_is_close(patch, point, places[i], places[j])
    }
  }
}
