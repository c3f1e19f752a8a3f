// Lemmas for Search.run, which count its steps up to the first point that beats a bar.

part of search

// Each near miss adds two patches to look at, and so does each cut on the way down to the point.
spec fn Search.steps_for(self, patch: Patch, bar: Int) -> Int {
  way_down = if @has_better(patch, bar) { patch.cuts_left() } else { 0 }
  1 + 2 * (@near_misses_in(patch, bar) + way_down)
}

// The last lead is followed first, and the others only if it has no such point.
spec fn Search.steps_left(self, leads: [Lead], bar: Int) -> Int {
  claim result >= min(leads.size, 1)

  last = leads.last() else return 0
  others = if @has_better(last.patch, bar) { 0 } else { @steps_left(leads[..leads.size - 1], bar) }
  @steps_for(last.patch, bar) + others
}

proof fn steps_after_push(search: Search, rest: [Lead], lead: Lead, bar: Int) {
  claim search.steps_left(rest + [lead], bar)
    == search.steps_for(lead.patch, bar)
      + if search.has_better(lead.patch, bar) { 0 } else { search.steps_left(rest, bar) }
}

proof fn steps_at_start(search: Search, leads: [Lead], bar: Int) {
  spec whole = search.face.surroundings()

  require leads.size <= 1, every lead in leads { lead.patch == whole }

  claim search.steps_left(leads, bar) <= search.steps_for(whole, bar)
}

proof fn steps_after_skip(search: Search, rest: [Lead], lead: Lead, bar: Int) {
  require search.is_valid(lead)

  claim if lead.floor >= bar {
    search.steps_left(rest, bar) < search.steps_left(rest + [lead], bar)
  }
}

proof fn steps_after_cut(
  search: Search,
  rest: [Lead],
  lead: Lead,
  after: [Lead],
  bar: Int,
  care: Care,
) {
  require search.is_valid(lead), search.is_tight(lead), lead.floor < bar
  require lead.patch.only_point() is none

  spec halves = lead.patch.halves()
  spec a = search.lead(halves.0, care)
  spec b = search.lead(halves.1, care)

  require after == rest + listed(a) + listed(b) or after == rest + listed(b) + listed(a)

  claim search.steps_left(after, bar) < search.steps_left(rest + [lead], bar)

  prove search.looks_promising(lead.patch, bar)
  prove search.has_better(lead.patch, bar)
    == (search.has_better(halves.0, bar) or search.has_better(halves.1, bar))
  prove if a is none { not search.has_better(halves.0, bar) }
  prove if b is none { not search.has_better(halves.1, bar) }
  steps_after_push(search, rest, lead, bar)
  if a is some(x) {
    steps_after_push(search, rest, x, bar)
    steps_after_push(search, rest + listed(b), x, bar)
  }

  if b is some(y) {
    steps_after_push(search, rest, y, bar)
    steps_after_push(search, rest + listed(a), y, bar)
  }
}
