test "the halves of a patch share out its points, across its longer side" {
  (left, right) = Patch.square(2).halves()
  expect left.xs == Span { low: -2, high: 0 } and right.xs == Span { low: 1, high: 2 }
  (bottom, top) = left.halves()
  expect bottom.ys == Span { low: -2, high: 0 } and top.ys == Span { low: 1, high: 2 }
  expect bottom.xs == left.xs and top.xs == left.xs
}

test "the largest patch takes max_cuts to get down to a point" {
  var patch = Patch.square(2 * max_length), cuts = 0
  while patch.only_point() is none { (patch, cuts) = (patch.halves().0, cuts + 1) }
  expect cuts == max_cuts
}

// The places are 2 cm apart and a metre away. Across the patch, each path changes by 1 mm, and the
// gap between them by under 20 um.
test "the gap between the paths to two close places is known far better than either path" {
  patch = Patch { xs: Span { low: 0, high: 1_000 }, ys: Span { low: 0, high: 1_000 } }
  one = patch.reach(Point { x: -10_000, y: -1_000_000 })
  other = patch.reach(Point { x: 10_000, y: -1_000_000 })
  expect one.most - other.least > 16 * 1_000
  expect 16 * 19 <= patch.greatest_gap(one, other) <= 16 * 21
}

// The patch is 0.1 mm wide and 4 cm behind one place, in line with the other. The gap between the
// paths is 1,280 mm all over it, to within a sixteenth of a micrometre.
test "tangents know a gap that hardly changes, where the reaches are far out" {
  patch = Patch { xs: Span { low: 680_000, high: 680_100 }, ys: Span { low: -50, high: 50 } }
  (near, far) = (Point { x: 640_000, y: 0 }, Point { x: -640_000, y: 0 })
  expect patch.greatest_gap(patch.reach(far), patch.reach(near)) >= 16 * 1_280_090
  expect patch.greatest_gap_along(patch.tangent(far), patch.tangent(near)) <= 16 * 1_280_000 + 1
  expect patch.greatest_gap_along(patch.tangent(near), patch.tangent(far)) <= -16 * 1_280_000 + 2
}
