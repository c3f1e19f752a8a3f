// Finds the best of all the points that fit a sound, by branch and bound.
//
// The face's surroundings are cut in half again and again, and a patch is dropped once it's sure
// that nothing in it fits, or beats the best point so far. There's no first guess and no
// approximation, so this is as reliable beside a microphone or at the edge as it is at the centre.
//
// A search starts out quick, and goes by the shortest and longest paths from each patch. A strip of
// places that only just fail to fit gets past that test. So a long search turns careful, and also
// tries each patch by the tangents of its paths, which is slower but just as sure.

part proofs/steps

must not panic

import ./face { Face, max_rank }
import ./plane { Patch, Point, centre, max_cuts }
import ./sound { Sound }
import ./work

pub type Goal = best_fit_on_face | lowest_score | highest_score | farthest_from(Point)

// Care takes longer over each patch, and drops more of those in which nothing fits.
type Care = quick | careful

pub data Search { face: Face, sound: Sound, goal: Goal }

// Which points are searched.
pub spec fn Search.allows(self, point: Point) -> Bool {
  @face.surroundings().has(point)
    and @sound.fits(point)
    and (@goal is not :best_fit_on_face or @face.is_hit(point))
}

// What the search makes as small as it can.
pub fn Search.cost(self, point: Point) -> Int {
  match @goal {
    :best_fit_on_face => @sound.misfit(point)
    :lowest_score => @face.rank(point)
    :highest_score => -@face.rank(point)
    :farthest_from(other) => -point.distance(other)
  }
}

// An improvement of no more than this isn't worth looking for. Scores have to be exact.
pub fn Search.slack(self) -> Size {
  match @goal {
    :best_fit_on_face => @sound.tolerance / 128
    :lowest_score | :highest_score => 0
    :farthest_from(_) => @sound.tolerance_um() / 32
  }
}

pub data Answer {
  // The best point that was found.
  best: Point?,
  // No point that's allowed costs less than this, even if the search is incomplete.
  floor: Int,
  // False if the search ran out of steps.
  is_complete: Bool,
}

// How many near misses a search can meet before it finds a point that costs less than `bar`, or
// learns that there's none. A near miss is a patch that looks as if it held one, and doesn't.
pub spec fn Search.near_misses(self, bar: Int) -> Int { @near_misses_in(@face.surroundings(), bar) }

spec fn Search.near_misses_in(self, patch: Patch, bar: Int) -> Int {
  decreases patch.cuts_left()

  claim result >= 0

  is_miss = not @has_better(patch, bar)
  if is_miss and not @looks_promising(patch, bar) { return 0 }
  if patch.only_point() is not none {
    return if is_miss { 1 } else { 0 }
  }

  (one, other) = patch.halves()
  (in_one, in_other) = (@near_misses_in(one, bar), @near_misses_in(other, bar))
  if is_miss { return 1 + in_one + in_other }

  // The search finds its point in the first half that has one, and either may come first.
  if @has_better(one, bar) and @has_better(other, bar) {
    max(in_one, in_other)
  } else {
    in_one + in_other
  }
}

spec fn Search.has_better(self, patch: Patch, bar: Int) -> Bool {
  any point: Point { patch.has(point) and @allows(point) and @cost(point) < bar }
}

// It nearly fits, and has a point that would be wanted if it did. This doesn't use the search's own
// bounds, so it's no excuse for those to get looser.
spec fn Search.looks_promising(self, patch: Patch, bar: Int) -> Bool {
  @sound.nearly_fits(patch) and any point: Point {
    patch.has(point)
      and if @goal is :best_fit_on_face { @face.is_hit(point) } else { @cost(point) < bar }
  }
}

// Looks at up to `max_steps` patches, for a point that's better than the one that's `known`. It
// turns careful after `quick_steps`, and a search for the best fit then settles for any fit.
pub fn Search.run(
  self,
  known: Point?,
  max_steps: Size,
  quick_steps: Size = work.quick_search_steps,
) -> Answer {
  proved require if known is some(point) { @allows(point) }

  claim every point: Point {
    if @allows(point) { result.floor <= @cost(point) }
  }

  claim if result.best is some(best) { @allows(best) } else { known is none }
  claim if result.is_complete { result.floor == @bar(result.best) }
  claim result.floor >= @least_conceivable()
  claim result.floor == @bar(result.best) or @is_conceivable(result.floor)

  // It only gives up with nothing better to show if it met a near miss at about every other step.
  claim if not result.is_complete and @bar(result.best) == @bar(known) {
    max_steps <= 2 * (@near_misses(@bar(known)) + max_cuts)
  }

  first_bar = @bar(known)
  spec enough = @steps_for(@face.surroundings(), first_bar)

  var best = known, bar = first_bar, pending = Pending {}
  if @lead(@face.surroundings(), :quick) is some(lead) { pending.push(lead) }

  proof steps_at_start(self, pending.list(), first_bar)
  for step in 0..max_steps {
    invariant bar == @bar(best), bar <= first_bar
    invariant if bar == first_bar { step + @steps_left(pending.list(), first_bar) <= enough }
    invariant every i in 0..pending.size { @is_tight(pending.leads[i]) }
    invariant if best is some(point) { @allows(point) } else { known is none }
    invariant every i in 0..pending.size { @is_valid(pending.leads[i]) }
    invariant every point: Point {
      if @allows(point) and @cost(point) < bar { pending.has(point) }
    }

    // Any point that fits will settle the score, so a better fit isn't worth a long wait.
    care: Care = if step < quick_steps { :quick } else { :careful }
    if care is :careful and @goal is :best_fit_on_face and bar < first_bar { break }

    spec before = pending.list()
    lead = pending.pop() else break
    spec rest = pending.list()
    prove before == rest + [lead]
    proof steps_after_skip(self, rest, lead, bar)
    if lead.floor >= bar { continue }

    if lead.patch.only_point() is some(point) {
      best = point
      bar = @bar(best)
    } else {
      (one, other) = lead.patch.halves()
      pending.push_best_last(@lead(one, care), @lead(other, care))
      proof steps_after_cut(self, rest, lead, pending.list(), bar, care)
    }
  }

  Answer { best, floor: pending.least_floor(bar), is_complete: pending.size == 0 }
}

// What a point has to cost less than, to be worth finding.
pub fn Search.bar(self, best: Point?) -> Int {
  if best is some(point) { @cost(point) - @slack() } else { Int.max_value() }
}

// However early a search stops, its floor is at least this, and so can be reported.
pub spec fn Search.least_conceivable(self) -> Int {
  match @goal {
    :lowest_score => 0
    :highest_score => -max_rank
    :best_fit_on_face => Int.min_value()
    :farthest_from(_) => -(1 << 32)
  }
}

// However early a search for the highest score stops, its floor is that of a score on this face.
pub spec fn Search.is_conceivable(self, floor: Int) -> Bool {
  @goal is not :highest_score or any point: Point { @cost(point) == floor }
}

// A patch that may hold a point that's allowed, with the least cost and misfit that one could have.
data Lead { patch: Patch, floor: Int, misfit: Int }

// A lead's floor is never too high, and is exact once its patch is a single point.
spec fn Search.is_valid(self, lead: Lead) -> Bool {
  opaque
  is_floor = every point: Point {
    if lead.patch.has(point) {
      @face.surroundings().has(point) and lead.floor <= @cost(point)
    }
  }

  is_exact =
    lead.patch.only_point() is not some(point) or (@allows(point) and lead.floor == @cost(point))
  is_floor and is_exact and lead.floor >= @least_conceivable() and @is_conceivable(lead.floor)
}

// A lead's floor is only under a bar if its patch does look promising.
spec fn Search.is_tight(self, lead: Lead) -> Bool {
  opaque
  every bar: Int {
    if lead.floor < bar { @looks_promising(lead.patch, bar) }
  }
}

// Returns none if no point in the patch can be allowed. It's inline, since a call for each patch
// costs an ordinary arrow 2%.
inline fn Search.lead(self, patch: Patch, care: Care) -> Lead? {
  proved require every point: Point {
    if patch.has(point) { @face.surroundings().has(point) }
  }

  claim if result is some(lead) {
    lead.patch == patch and @is_valid(lead) and @is_tight(lead)
  } else {
    every point: Point {
      if patch.has(point) { not @allows(point) }
    }
  }

  misfit = @sound.least_misfit(patch)
  if misfit > @sound.tolerance { return none }
  if @goal is :best_fit_on_face and not @face.is_hit(patch.nearest_to(centre)) { return none }
  if care is :careful and @sound.rules_out(patch) { return none }

  Lead { patch, floor: @least_cost(patch, misfit), misfit }
}

fn Search.least_cost(self, patch: Patch, least_misfit: Int) -> Int {
  proved require least_misfit == @sound.least_misfit(patch)

  claim every point: Point {
    if patch.has(point) { result <= @cost(point) }
  }

  match @goal {
    :best_fit_on_face => least_misfit
    :lowest_score => @cost(patch.farthest_from(centre))
    :highest_score => @cost(patch.nearest_to(centre))
    :farthest_from(other) => @cost(patch.farthest_from(other))
  }
}

const no_lead = Lead { patch: Patch.square(0), floor: 0, misfit: 0 }

// The leads that are still to be followed, as a stack. Each cut adds at most one.
type Pending { leads: [Lead; max_cuts + 1] = [no_lead; max_cuts + 1], size: Size = 0 }
  where size <= max_cuts + 1
  claim every i in 0..@size { i + @leads[i].patch.cuts_left() <= max_cuts }

spec fn Pending.has(self, point: Point) -> Bool {
  any i in 0..@size { @leads[i].patch.has(point) }
}

spec fn Pending.list(self) -> [Lead] { @leads[..@size] }

spec fn listed(lead: Lead?) -> [Lead] {
  if lead is some(one) { [one] } else { [] }
}

fn Pending.push(edit self, lead: Lead) {
  proved require @size + lead.patch.cuts_left() <= max_cuts

  @leads[@size] = lead
  @size += 1
}

// Following the more promising lead first soon gives a bar that rules out most of the others.
fn Pending.push_best_last(edit self, a: Lead?, b: Lead?) {
  proved require if a is some(lead) { @size + lead.patch.cuts_left() < max_cuts }
  proved require if b is some(lead) { @size + lead.patch.cuts_left() < max_cuts }

  claim @list() == (old self).list() + listed(a) + listed(b)
    or @list() == (old self).list() + listed(b) + listed(a)

  is_a_better = a is some(x) and b is some(y) and (x.floor, x.misfit) < (y.floor, y.misfit)
  (worse, better) = if is_a_better { (b, a) } else { (a, b) }
  if worse is some(lead) { @push(lead) }
  if better is some(lead) { @push(lead) }
}

fn Pending.pop(edit self) -> Lead? {
  if @size == 0 { return none }
  @size -= 1
  @leads[@size]
}

// The least of `bar` and the leads' floors.
fn Pending.least_floor(self, bar: Int) -> Int {
  claim result <= bar, every i in 0..@size { result <= @leads[i].floor }
  claim result == bar or any i in 0..@size { result == @leads[i].floor }

  var least = bar
  for i in 0..@size { least = min(least, @leads[i].floor) }
  least
}
