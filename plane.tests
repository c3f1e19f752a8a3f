test "the halves of a patch share out its points, across its longer side" {
  (left, right) = Patch.square(2).halves()
  expect left.xs == Span { low: -2, high: 0 } and right.xs == Span { low: 1, high: 2 }
  (bottom, top) = left.halves()
  expect bottom.ys == Span { low: -2, high: 0 } and top.ys == Span { low: 1, high: 2 }
  expect bottom.xs == left.xs and top.xs == left.xs
}

test "the largest patch takes max_cuts to get down to a point" {
  var patch = Patch.square(2 * max_length), cuts = 0
  while patch.only_point() is none { (patch, cuts) = (patch.halves().0, cuts + 1) }
  expect cuts == max_cuts
}
