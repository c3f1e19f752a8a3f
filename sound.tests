import ./plane { Span, centre }

// Sound covers a millimetre in 4 us here, and the microphones are 500 mm from the centre.
const microphones = Microphones {
  places: [
    Point { x: 300_000, y: 400_000 },
    Point { x: -300_000, y: 400_000 },
    Point { x: -300_000, y: -400_000 },
    Point { x: 300_000, y: -400_000 },
  ],
  speed: 250_000,
  slowest: 250_000,
  fastest: 250_000,
  uncertainty: 1_000,
}

fn fits(point: Point, arrivals: Arrivals) -> Bool {
  microphones.hear(arrivals) is some(sound) and sound.fits(point)
}

test "a point fits the times that its distances give, from any start" {
  start = each(0, -5_000_000, Int.min_value(), Int.max_value() - 4_000_000)
  arrivals = [start, start + 2_400_000, start + 4_000_000, start + 3_200_000]
  expect fits(microphones.places[0], arrivals)
  expect not fits(centre, arrivals)
}

test "two times may be apart by twice the uncertainty, and 3 um for rounding" {
  expect fits(centre, [1_000, -1_012, 0, 0])
  expect not fits(centre, [1_000, -1_013, 0, 0])
  expect not fits(centre, [0, 0, 1_000, -1_013])
}

test "times at opposite ends of the clock don't wrap around" {
  expect microphones.hear([Int.max_value(), Int.min_value(), Int.min_value(), Int.min_value()])
    is none
}

test "a patch's least misfit is exact for one point, and a floor for more" {
  sound = microphones.hear([0, 100_000, 250_000, 140_000]) else panic("the gaps are short")
  point = Point { x: each(-300_000, 0, 20_000), y: each(-7, 400_000) }
  around = each(0, 1, 20)
  least = sound.least_misfit(Patch {
    xs: Span { low: point.x - around, high: point.x },
    ys: Span { low: point.y, high: point.y + around },
  })

  if around == 0 { expect least == sound.misfit(point) }
  for x in point.x - around..=point.x {
    for y in point.y..=point.y + around { expect least <= sound.misfit(Point { x, y }) }
  }
}

const in_any_weather = Microphones { ..microphones, slowest: 240_000, fastest: 260_000 }

// The paths from microphone 0 are 0, 600, 1,000 and 800 mm. These times are at 250,000 mm/s, less
// the same number of thousandths for each.
fn hurried(thousandths: [Int; 3]) -> Sound {
  [a, b, c] = thousandths
  in_any_weather.hear([0, 2_400 * (1_000 - a), 4_000 * (1_000 - b), 3_200 * (1_000 - c)])
    else panic("the gaps are short")
}

test "a point fits at any one speed in the range" {
  expect hurried([each(-41, -7, 0, 38); 3]).misfit(microphones.places[0]) == 0
  expect not hurried([each(-43, 39); 3]).fits(microphones.places[0])
}

test "the gaps can't each have a speed of their own" {
  expect not hurried([10, 20, 10]).fits(microphones.places[0])
}

test "over a range, a misfit is the share of the uncertainty that it needs" {
  half = in_any_weather.hear([500, -512, 0, 0]) else panic("the gaps are short")
  expect half.misfit(centre) == half.tolerance / 2
  all = in_any_weather.hear([1_000, -1_012, 0, 0]) else panic("the gaps are short")
  expect all.misfit(centre) == all.tolerance
  expect in_any_weather.hear([1_000, -1_013, 0, 0]) is some(sound) and not sound.fits(centre)
}

test "times that only the slowest speed could explain aren't too far apart" {
  vague = Microphones { ..microphones, speed: 10_000_000, slowest: 1, fastest: 19_999_999 }
  expect vague.hear([0, 600_000_000_000, 1_000_000_000_000, 800_000_000_000]) is some(sound)
    and sound.fits(microphones.places[0])
  expect vague.hear([Int.max_value(), Int.min_value(), 0, 0]) is none
}

// The sound is 3 cm behind microphone 0, in line with microphone 2, whose time is then made later.
// No place is more than 1,000 mm further from 2 than from 0.
fn from_behind(heard_by: Microphones, late_ns: Int) -> Sound {
  source = Point { x: 318_000, y: 424_000 }
  var arrivals = [0; 4]
  for i, place in heard_by.places {
    arrivals[i] = source.distance(place) * 1_000_000 / heard_by.slowest
  }

  arrivals[0] -= 1_000
  arrivals[2] = arrivals[0] + 1_000_000_000_000 / heard_by.slowest + late_ns
  heard_by.hear(arrivals) else panic("the gaps are short")
}

test "a patch that just fails to fit is ruled out, long before its least misfit can tell" {
  heard_by = each(microphones, in_any_weather)
  patch = Patch {
    xs: Span { low: 317_900, high: 318_100 },
    ys: Span { low: 423_900, high: 424_100 },
  }

  fitting = from_behind(heard_by, 2_012)
  expect fitting.fits(Point { x: 318_000, y: 424_000 }) and not fitting.rules_out(patch)

  late = from_behind(heard_by, 2_015)
  expect late.least_misfit(patch) <= late.tolerance and late.rules_out(patch)
}
