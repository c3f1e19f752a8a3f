// Which speeds could have carried a sound, given how much further it went to one microphone than to
// another. A speed is kept as a fraction, so none is lost to rounding.
//
// Picometres per nanosecond are millimetres per second.

part proofs/fractions

must not panic

// In millimetres per second. No material carries sound faster than this.
pub const max_speed = 20_000_000

pub type Speed = Int where 1 <= it <= max_speed

// In nanoseconds. The slowest sound covers any path on a target in less.
pub const max_delay = 1_000_000_000_000_000

// When each microphone heard a sound, in nanoseconds after microphone 0 did.
pub type Delays = [Delay; 4]
pub type Delay = Int where -max_delay <= it <= max_delay

// In picometres, the most that the path to microphone i can exceed the path to microphone j.
pub type Gaps = [[Term; 4]; 4]

// How far out the time between two arrivals can be, in nanoseconds.
pub type Blur = Int where 0 <= it <= max_delay

// A time or a path. Two of them multiply to an i128.
pub type Term = Int where -3 * max_delay <= it <= 3 * max_delay

// The speed that covers this path in this time.
pub data Ratio { pm: Term, ns: Term } where pm >= 1, ns >= 1

// The same with no limit on its terms, so that it can be any fraction.
pub spec data AnySpeed { pm: Int, ns: Int }

pub spec fn Ratio.exactly(self) -> AnySpeed { AnySpeed { pm: @pm, ns: @ns } }

// Every speed from one end to the other, including both.
pub type Speeds { pub readonly slowest: Ratio, pub readonly fastest: Ratio }
  claim @slowest.pm * @fastest.ns <= @fastest.pm * @slowest.ns
  claim @slowest.ns <= @slowest.pm, @fastest.pm <= max_speed * @fastest.ns

pub fn Speeds.between(slowest: Speed, fastest: Speed) -> Speeds {
  require slowest <= fastest

  claim every speed: AnySpeed {
    result.has(speed) == (speed.ns >= 1 and slowest * speed.ns <= speed.pm <= fastest * speed.ns)
  }

  Speeds { slowest: Ratio { pm: slowest, ns: 1 }, fastest: Ratio { pm: fastest, ns: 1 } }
}

pub spec fn Speeds.has(self, speed: AnySpeed) -> Bool {
  speed.ns >= 1
    and @slowest.pm * speed.ns <= speed.pm * @slowest.ns
    and speed.pm * @fastest.ns <= @fastest.pm * speed.ns
}

// The slowest end rounded down, and the fastest rounded up.
pub fn Speeds.whole_ends(self) -> (Speed, Speed) {
  claim result.0 * @slowest.ns <= @slowest.pm < (result.0 + 1) * @slowest.ns
  claim (result.1 - 1) * @fastest.ns < @fastest.pm <= result.1 * @fastest.ns
  claim result.0 <= result.1
  claim every speed: AnySpeed {
    if @has(speed) { result.0 * speed.ns <= speed.pm <= result.1 * speed.ns }
  }

  (@slowest.pm / @slowest.ns, @fastest.pm.ceil_div(@fastest.ns))
}

// In this time, sound goes no further than this.
pub spec fn AnySpeed.stays_within(self, ns: Int, pm: Int) -> Bool { ns * @pm <= pm * @ns }

// What the microphones heard, and the speeds that could have carried it. The blur is the
// uncertainty of two arrivals together.
pub data Times { delays: Delays, blur: Blur, speeds: Speeds } where blur >= 1

// The speed is in the range, and each time between two arrivals, less the blur, is no more than
// sound takes to cover its gap and the margin, which is in picometres.
pub spec fn AnySpeed.suits(self, times: Times, blur: Int, gaps: Gaps, margin: Int) -> Bool {
  times.speeds.has(self) and every i in 0..4 {
    every j in 0..4 {
      @stays_within(times.delays[i] - times.delays[j] - blur, gaps[i][j] + margin)
    }
  }
}

// Keeps the speeds that suit all of the gaps at once. Returns none if there are none.
pub fn Times.speeds_for(self, blur: Blur, gaps: Gaps) -> Speeds? {
  claim every speed: AnySpeed {
    (result is some(kept) and kept.has(speed)) == speed.suits(self, blur, gaps, 0)
  }

  var kept = @speeds
  for i in 0..4 {
    for j in 0..4 {
      kept = try kept.staying_within(@delays[i] - @delays[j] - blur, gaps[i][j])
    }
  }

  kept
}

// The least blur with which some speed suits the gaps. Returns none if that's more than there is.
pub fn Times.least_blur(self, gaps: Gaps) -> Blur? {
  claim if result is some(least) { least <= @blur }
  claim every blur: Blur {
    if blur <= @blur {
      (result is some(least) and least <= blur) == @can_suit(blur, gaps)
    }
  }

  proof more_blur_still_suits(self, gaps)
  if not @is_enough(@blur, gaps) { return none }
  if @is_enough(0, gaps) { return 0 }

  var too_little: Blur = 0, enough = @blur
  while enough - too_little > 1 {
    decreases enough - too_little

    // More blur never rules a speed out, so the least that's enough stays between these two.
    invariant @can_suit(enough, gaps), not @can_suit(too_little, gaps)

    middle = (too_little + enough) / 2
    if @is_enough(middle, gaps) { enough = middle } else { too_little = middle }
  }

  enough
}

// Whether some speed suits the gaps with this much blur.
pub fn Times.is_enough(self, blur: Blur, gaps: Gaps) -> Bool {
  claim result == @can_suit(blur, gaps)

  kept = @speeds_for(blur, gaps) else return false
  prove kept.has(kept.slowest.exactly())
  true
}

pub spec fn Times.can_suit(self, blur: Int, gaps: Gaps) -> Bool {
  opaque
  any speed: AnySpeed { speed.suits(self, blur, gaps, 0) }
}

fn Speeds.staying_within(self, ns: Term, pm: Term) -> Speeds? {
  claim every speed: AnySpeed {
    (result is some(kept) and kept.has(speed)) == (@has(speed) and speed.stays_within(ns, pm))
  }

  keeps_slowest = i128(ns) * @slowest.pm <= i128(pm) * @slowest.ns
  keeps_fastest = i128(ns) * @fastest.pm <= i128(pm) * @fastest.ns
  if keeps_slowest and keeps_fastest { return self }
  if keeps_slowest {
    return Speeds { slowest: @slowest, fastest: Ratio { pm, ns } }
  }

  if keeps_fastest {
    return Speeds { slowest: Ratio { pm: -pm, ns: -ns }, fastest: @fastest }
  }

  none
}

// A likelihood is only an estimate, so it rounds speeds to these parts of a millimetre per second,
// and times to these parts of a nanosecond.
const speed_parts = 1 << 20
const time_parts = 64

type FineSpeed = Int where speed_parts <= it <= max_speed * speed_parts
type Moments = Int where 0 <= it <= 4 * max_delay * time_parts

// The range of moments rises and falls once across the speeds that suit, so a few of them will do.
const speeds_to_sample = 8

pub const max_likelihood: i128 = 1 << 103

// How likely the delays are, compared with other gaps, if each speed is as likely as any other.
// It's the range of moments at which the sound could have started, added up over all the speeds.
pub fn Times.likelihood(self, gaps: Gaps) -> i128 {
  claim 0 <= result <= max_likelihood

  kept = @speeds_for(@blur, gaps) else return 0
  (low, high) = kept.fine_ends()
  var total = 0
  for i in 0..speeds_to_sample {
    speed = low + (high - low) * (2 * i + 1) / (2 * speeds_to_sample)
    total += @starting_moments(speed, gaps) / speeds_to_sample
  }

  i128(high - low + 1) * (total + 1)
}

fn Speeds.fine_ends(self) -> (FineSpeed, FineSpeed) {
  claim result.0 <= result.1

  low = i128(@slowest.pm) * speed_parts / @slowest.ns
  high = i128(@fastest.pm) * speed_parts / @fastest.ns
  proof rounded_speeds_keep_order(@slowest, @fastest, speed_parts)
  (Int(low), Int(high))
}

// The blur that's left over, after the pair of microphones that needs the most of it.
fn Times.starting_moments(self, speed: FineSpeed, gaps: Gaps) -> Moments {
  var least = i128(gaps[0][0]) * speed_parts + i128(@blur) * speed
  for i in 0..4 {
    for j in 0..4 {
      least =
        min(least, i128(gaps[i][j]) * speed_parts - i128(@delays[i] - @delays[j] - @blur) * speed)
    }
  }

  // Rounding a speed can take it just outside those that suit.
  if least <= 0 { 0 } else { Int(least * time_parts / speed) }
}
