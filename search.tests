import ./face { Ring, max_rings }
import ./sound { Microphones }

// A target that's so small that every point near it can be tried.
fn tiny_face() -> Face {
  var slots = [Ring { diameter: 0, points: 0 }; max_rings]
  slots[0] = Ring { diameter: 9, points: 3 }
  slots[1] = Ring { diameter: 22, points: 2 }
  slots[2] = Ring { diameter: 36, points: 1 }
  Face { diameter: 36, shaft: 3, slots, ring_count: 3, x_diameter: 4 }
}

type Near = Int where -30 <= it <= 30
type Jitter = Int where -6 <= it <= 6
type Blur = Int where 1 <= it <= 4
type Spread = Int where 0 <= it <= 2
type FewSteps = Int where 0 <= it <= 60

// The microphones can be anywhere, even in a line. Sound covers a micrometre in a nanosecond,
// give or take a fifth of that for each step of the spread.
data Scene {
  places: [(Near, Near); 4],
  x: Near,
  y: Near,
  jitters: [Jitter; 4],
  blur: Blur,
  spread: Spread,
}

fn Scene.search(self, goal: Goal) -> Search {
  var places = [centre; 4], arrivals = [0; 4]
  for i, (x, y) in @places {
    places[i] = Point { x, y }
    arrivals[i] = places[i].distance(Point { x: @x, y: @y }) + @jitters[i]
  }

  microphones = Microphones {
    places,
    speed: 1_000_000,
    slowest: 1_000_000 - 200_000 * @spread,
    fastest: 1_000_000 + 200_000 * @spread,
    uncertainty: @blur,
  }

  Search { face: tiny_face(), sound: microphones.hear(arrivals) else panic("they're close"), goal }
}

fn Search.is_allowed(self, point: Point) -> Bool {
  @sound.fits(point) and (@goal is not :best_fit_on_face or @face.is_hit(point))
}

fn Search.least_cost_of_all(self) -> Int? {
  var costs = List<Int>()
  for x in -39..=39 {
    for y in -39..=39 {
      if @is_allowed(Point { x, y }) { costs.push(@cost(Point { x, y })) }
    }
  }

  costs.min()
}

test "a search agrees with trying every point" (scene: Scene, goal: Goal) {
  search = scene.search(goal)
  answer = search.run(none, 100_000)
  least = search.least_cost_of_all()
  expect answer.is_complete
  expect (answer.best is none) == (least is none)
  if answer.best is some(best) and least is some(cost) {
    expect search.is_allowed(best)
    expect answer.floor <= cost <= search.cost(best) <= answer.floor + search.slack()
  }
}

test "a search that runs out of steps has a true floor" (
  scene: Scene,
  goal: Goal,
  steps: FewSteps,
) {
  search = scene.search(goal)
  answer = search.run(none, steps)
  if search.least_cost_of_all() is some(cost) {
    expect answer.floor <= cost
    expect answer.best is not none or not answer.is_complete
  }
}

test "a careful search finds what a quick one does, but settles for the first fit" (
  scene: Scene,
  goal: Goal,
  quick_steps: FewSteps,
) {
  search = scene.search(goal)
  (quick, careful) = (search.run(none, 100_000), search.run(none, 100_000, quick_steps))
  if goal is :best_fit_on_face and quick.best is not none {
    expect careful.best is some(best)
      and search.is_allowed(best)
      and careful.floor <= search.cost(best)
  } else {
    expect careful == quick
  }
}
