// Slides the hardest sounds to the edge between two answers, where none may be cut short.
#ifndef EDGES_H
#define EDGES_H
#include <time.h>
#include "checks.h"
#include "targets.h"

// A target on which README.md says that nothing is cut short. Its microphones are on the rim of the
// rings or just outside it, and they're evenly spaced, or mirrored about the angle `turn`, or neither.
static inline archery_Setup promised_target(archery_Ring rings[10], double turn, bool is_axis_between) {
  archery_Setup setup = borderless(rings, between(0, 1) < 0.8 ? 122000 : llround(between(4000, 122000)));
  setup.timing_uncertainty_ns = llround(fmax(1000, fmin(2000, between(0, 3000))));
  setup.speed_uncertainty_mm_per_s = llround(fmax(0, fmin(10290, between(-5000, 35000))));
  if (between(0, 1) < 0.5) setup.x_ring_diameter_um = rings[0].diameter_um / 2;

  double radius = setup.face_diameter_um / 2.0 * fmax(1, between(0.95, 1.06)), style = between(0, 1);
  double a = style < 0.5 ? 0 : between(-M_PI / 6, M_PI / 6), b = style < 0.5 ? 0 : between(-M_PI / 6, M_PI / 6);
  double mirrored[2][4] = {{0, a, 0, -a}, {a, b, -b, -a}}, *skews = mirrored[is_axis_between];
  if (style >= 0.85) draw_skews(skews, M_PI / 6);
  place_on_circle(&setup, radius, turn + (is_axis_between ? M_PI / 4 : 0), M_PI / 2, skews);

  if (between(0, 1) < 0.5) setup.face_diameter_um += setup.face_diameter_um / 30;
  return setup;
}

// The search's grid makes an axis or a diagonal special, and so is an angle that's very near one.
static inline double any_turn(void) {
  double style = between(0, 1), on_grid = M_PI / 4 * (int)between(0, 8);
  return style < 0.4 ? on_grid : style < 0.7 ? on_grid + between(-0.001, 0.001) : between(0, 2 * M_PI);
}

static double slowest_to_settle;

static inline archery_Shot settle(const archery_Setup *setup, archery_IntArray4 times) {
  clock_t start = clock();
  archery_Shot shot = score(setup, times);
  slowest_to_settle = fmax(slowest_to_settle, (double)(clock() - start) / CLOCKS_PER_SEC);
  EXPECT(!shot.was_cut_short);

  // A search for the farthest point that runs out of work has no flag, but shows here.
  if (shot.verdict == archery_Verdict_clear && shot.score > 0) {
    EXPECT(shot.impact.value.uncertainty_um < setup->face_diameter_um / 10);
  }
  return shot;
}

static inline bool is_same_call(archery_Shot one, archery_Shot other) {
  return one.verdict == other.verdict && one.lowest_score == other.lowest_score
    && one.highest_score == other.highest_score && one.highest_is_x == other.highest_is_x;
}

// The work is longest where some place only just explains the timings, or only just fails to. So
// this moves one time by up to `ns`, and closes in on the nanosecond at which the answer changes.
// Every sound on the way has to be settled.
static inline void slide_to_edge(const archery_Setup *setup, archery_IntArray4 times, int k, int64_t ns) {
  archery_Shot first = settle(setup, times);
  int64_t same = times.data[k], changed = same + ns;
  while (llabs(changed - same) > 1) {
    times.data[k] = (same + changed) / 2;
    if (is_same_call(settle(setup, times), first)) same = times.data[k];
    else changed = times.data[k];
  }
}
#endif
