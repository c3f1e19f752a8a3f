// Microphone 1 hears the sound 1,000 ns after the others.
fn times_at(slowest: Speed, fastest: Speed) -> Times {
  Times { delays: [0, 1_000, 0, 0], blur: 10, speeds: Speeds.between(slowest, fastest) }
}

// Its path is longer than theirs by these amounts.
fn suiting(longer_by: [Term; 4], blur: Blur) -> (F64, F64)? {
  var gaps: Gaps = [[max_delay; 4]; 4]
  for j in [0, 2, 3] {
    gaps[1][j] = longer_by[j]
    gaps[j][1] = -longer_by[j]
  }

  kept = try times_at(300, 400).speeds_for(blur, gaps)
  (F64(kept.slowest.pm) / F64(kept.slowest.ns), F64(kept.fastest.pm) / F64(kept.fastest.ns))
}

test "exact times leave one speed, which may be a fraction or either end" {
  path = each(300_000, 343_250, 400_000)
  expect suiting([path; 4], 0) == (F64(path) / 1e3, F64(path) / 1e3)
}

test "a speed that's just outside the range isn't kept" {
  expect suiting([each(299_999, 400_001, 0, -350_000); 4], 0) is none
}

test "blurred times leave a range, which never passes the old ends" {
  expect suiting([350_000; 4], 50) == (350_000.0 / 1_050.0, 350_000.0 / 950.0)
  expect suiting([390_000; 4], 50) == (390_000.0 / 1_050.0, 400.0)
  expect suiting([350_000; 4], each(1_000, 5_000)) == (300.0, 400.0)
}

test "one speed has to suit every gap" { expect suiting([343_250, 0, 343_250, 343_251], 0) is none }

// The gaps are exact at 350 mm/s, so the moments rise to the whole blur there, and fall to nothing
// 1% to each side. An end of the range at 350 leaves half of that.
test "a likelihood adds up the starting moments of every speed in the range" {
  var gaps: Gaps = [[0; 4]; 4]
  for j in [0, 2, 3] { (gaps[1][j], gaps[j][1]) = (350_000, -350_000) }

  (slowest, fastest, area) =
    each((300, 400, 35.0), (350, 400, 17.5), (300, 350, 17.5), (360, 400, 0.0))
  likelihood = times_at(slowest, fastest).likelihood(gaps)
  expect (F64(Int(likelihood)) / F64(speed_parts * time_parts) - area).abs() <= area / 50.0
}
