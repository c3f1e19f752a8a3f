// The false sounds, which are tried on each layout and with a range of speeds.
#ifndef NOISES_H
#define NOISES_H
#include "checks.h"
#include "targets.h"

static inline archery_IntArray4 hear_any_echo(const archery_Setup *setup) {
  return hear_with_echo(setup, anywhere_on_face(setup));
}

static inline archery_IntArray4 hear_knock_anywhere(const archery_Setup *setup) { return hear_knock_below(setup, 650); }
static inline archery_IntArray4 hear_knock_in_middle(const archery_Setup *setup) { return hear_knock_below(setup, 20); }

// This is README.md's table: the percentage of each false sound that isn't rejected. Those have
// just the timings of an arrow, and `score` checks that each one does.
static const struct {
  const char *name;
  archery_IntArray4 (*hear)(const archery_Setup *);
  double percent[LAYOUTS];
} noises[] = {
  {"echoes", hear_any_echo, {[CORNERS] = 0, [DIAMOND] = 0, [LOPSIDED] = 0}},
  {"knocks on a leg, in air", hear_knock_in_air, {[CORNERS] = 0, [DIAMOND] = 0, [LOPSIDED] = 0}},
  {"knocks on a leg, in wood", hear_knock_in_wood, {[CORNERS] = 0, [DIAMOND] = 0.2, [LOPSIDED] = 1.5}},
  {"knocks anywhere below, in wood", hear_knock_anywhere, {[CORNERS] = 5, [DIAMOND] = 0.1, [LOPSIDED] = 0.5}},
  {"knocks on the centre line, in wood", hear_knock_in_middle, {[CORNERS] = 98, [DIAMOND] = 0, [LOPSIDED] = 0}},
  {"sounds from 18 m in front", hear_from_in_front, {[CORNERS] = 84, [DIAMOND] = 99, [LOPSIDED] = 0}},
};

static inline void try_noises(const archery_Setup *setup, Layout layout, int count) {
  for (size_t n = 0; n < COUNT(noises); n++) {
    int passed = 0;
    for (int i = 0; i < count; i++) {
      archery_Shot shot = score(setup, noises[n].hear(setup));
      EXPECT(!shot.was_cut_short);
      passed += shot.verdict != archery_Verdict_rejected;
    }
    expect_about(noises[n].name, passed, count, noises[n].percent[layout]);
  }
}
#endif
