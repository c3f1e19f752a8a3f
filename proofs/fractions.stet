// Lemmas for speeds.stet, which say that allowing more error never rules a speed out.

part of speeds

pub proof fn still_suits(
  speeds: Speeds,
  speed: AnySpeed,
  delays: Delays,
  blur: Int,
  more_blur: Int,
  gaps: Gaps,
  other: Gaps,
  margin: Int,
) {
  require speeds.has(speed), speed.suits(delays, blur, gaps), blur <= more_blur
  require every i in 0..4 {
    every j in 0..4 { gaps[i][j] <= other[i][j] + margin }
  }

  claim speed.suits_within(delays, more_blur, other, margin)
}

pub proof fn can_still_suit(
  speeds: Speeds,
  delays: Delays,
  blur: Int,
  more_blur: Int,
  gaps: Gaps,
  wider: Gaps,
) {
  require speeds.can_suit(delays, blur, gaps), blur <= more_blur
  require every i in 0..4 {
    every j in 0..4 { gaps[i][j] <= wider[i][j] }
  }

  claim speeds.can_suit(delays, more_blur, wider)

  prove every speed: AnySpeed {
    if speeds.has(speed) and speed.suits(delays, blur, gaps) {
      speed.suits(delays, more_blur, wider)
    }
  }
}

proof fn more_blur_still_suits(speeds: Speeds, delays: Delays, gaps: Gaps) {
  claim every blur: Blur, more: Blur {
    if blur <= more and speeds.can_suit(delays, blur, gaps) { speeds.can_suit(delays, more, gaps) }
  }
}

proof fn scaling_keeps_order(slow: Ratio, fast: Ratio, scale: Int) {
  require scale >= 1, slow.pm * fast.ns <= fast.pm * slow.ns

  claim slow.pm * scale / slow.ns <= fast.pm * scale / fast.ns

  low = slow.pm * scale / slow.ns
  prove low * slow.ns <= slow.pm * scale
}
