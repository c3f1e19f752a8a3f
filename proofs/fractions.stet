// Lemmas for speeds.stet, which say that allowing more error never rules a speed out.

part of speeds

pub proof fn still_suits(speed: AnySpeed, times: Times, gaps: Gaps, other: Gaps, margin: Int) {
  require speed.suits(times, times.blur, gaps, 0)
  require every i in 0..4 {
    every j in 0..4 { gaps[i][j] <= other[i][j] + margin }
  }

  claim speed.suits(times, times.blur, other, margin)
}

pub proof fn can_still_suit(times: Times, blur: Int, more_blur: Int, gaps: Gaps, wider: Gaps) {
  require times.can_suit(blur, gaps), blur <= more_blur
  require every i in 0..4 {
    every j in 0..4 { gaps[i][j] <= wider[i][j] }
  }

  claim times.can_suit(more_blur, wider)

  prove every speed: AnySpeed {
    if speed.suits(times, blur, gaps, 0) { speed.suits(times, more_blur, wider, 0) }
  }
}

proof fn more_blur_still_suits(times: Times, gaps: Gaps) {
  claim every blur: Blur, more: Blur {
    if blur <= more and times.can_suit(blur, gaps) { times.can_suit(more, gaps) }
  }
}

proof fn rounded_speeds_keep_order(slow: Ratio, fast: Ratio, scale: Int) {
  require scale >= 1, slow.pm * fast.ns <= fast.pm * slow.ns

  claim slow.pm * scale / slow.ns <= fast.pm * scale / fast.ns

  low = slow.pm * scale / slow.ns
  prove low * slow.ns <= slow.pm * scale
}
