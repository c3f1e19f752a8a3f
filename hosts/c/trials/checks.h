// What the trials check of each shot, and how they count.
//
// The trials try the built library on many simulated sounds, and compare its answers with the truth.
// Each .c file here is a program of its own, and test/hosts.sh runs them all side by side.
#ifndef CHECKS_H
#define CHECKS_H
#include <stdio.h>
#include <stdlib.h>
#include "../range.h"

enum { SOUNDS = 20000 };

#define COUNT(array) (sizeof array / sizeof *array)

#define EXPECT(condition) \
  do { if (!(condition)) { printf("FAILED at %s:%d: %s\n", __FILE__, __LINE__, #condition); exit(1); } } while (0)

// The library allows a gap 3 um of path for rounding, and measures paths to 1/16 um.
static const double rounding_mm = 0.003 + 0.001 / 16;

static inline archery_Target target_for(const archery_Setup *setup) {
  archery_TargetOrBadSetup made = archery_Target_new(setup);
  EXPECT(made.kind == archery_TargetOrBadSetup_ok);
  return made.ok;
}

// Each pair of microphones sets a limit on the speed, and some speed in the range has to keep them all.
static inline bool explains(const archery_Setup *setup, Spot source, archery_IntArray4 times) {
  double slowest = setup->sound_speed_mm_per_s - setup->speed_uncertainty_mm_per_s;
  double fastest = setup->sound_speed_mm_per_s + setup->speed_uncertainty_mm_per_s;
  for (int i = 0; i < 4; i++) {
    for (int j = 0; j < 4; j++) {
      double seconds = (times.data[i] - times.data[j] - 2 * setup->timing_uncertainty_ns) / 1e9;
      double mm = distance(source, spot_of(setup->microphones.data[i]))
        - distance(source, spot_of(setup->microphones.data[j])) + rounding_mm;
      if (seconds > 0) fastest = fmin(fastest, mm / seconds);
      else if (seconds < 0) slowest = fmax(slowest, mm / seconds);
      else if (mm < 0) return false;
    }
  }
  return slowest <= fastest;
}

// Scores any sound, and checks that it only earns points if its impact really explains it.
static inline archery_Shot score(const archery_Setup *setup, archery_IntArray4 times) {
  archery_Target target = target_for(setup);
  archery_Shot shot = archery_Target_score(&target, &times);
  EXPECT(shot.lowest_score <= shot.score && shot.score <= shot.highest_score);
  EXPECT((shot.confidence_percent == 100) == (shot.verdict == archery_Verdict_clear));
  EXPECT(!shot.is_x || (shot.highest_is_x && shot.score == setup->rings.data[0].points));
  EXPECT(!shot.highest_is_x || (setup->x_ring_diameter_um > 0 && shot.highest_score == setup->rings.data[0].points));
  if (shot.impact.is_some) {
    Spot at = spot_of(shot.impact.value.position);
    EXPECT(explains(setup, at, times));
    EXPECT(hypot(at.x, at.y) <= (setup->face_diameter_um + setup->shaft_diameter_um) / 2e3 + 1e-9);
  } else {
    EXPECT(shot.score == 0 && !shot.is_x && shot.verdict != archery_Verdict_clear);
  }
  return shot;
}

// Scores an arrow on the face, and checks the shot against the truth.
static inline archery_Shot shoot_timed(const archery_Setup *setup, Spot arrow, archery_IntArray4 times) {
  archery_Shot shot = score(setup, times);
  int truth = true_score(setup, arrow);
  EXPECT(shot.impact.is_some && !shot.was_cut_short);
  EXPECT(shot.lowest_score <= truth && truth <= shot.highest_score);
  EXPECT(shot.verdict == archery_Verdict_needs_judge || shot.score == truth);
  EXPECT(shot.verdict == archery_Verdict_needs_judge || shot.is_x == is_true_x(setup, arrow));
  EXPECT(shot.highest_is_x || !is_true_x(setup, arrow));
  EXPECT(distance(arrow, spot_of(shot.impact.value.position)) <= shot.impact.value.uncertainty_um / 1e3);
  return shot;
}

static inline archery_Shot shoot(const archery_Setup *setup, Spot arrow) {
  return shoot_timed(setup, arrow, hear(setup, arrow));
}

// This allows three standard deviations for sampling, and so none means none.
static inline void expect_about(const char *what, int count, int of, double stated_percent) {
  double percent = 100.0 * count / of;
  printf("  %s: %.2f%%\n", what, percent);
  EXPECT(fabs(percent - stated_percent) <= 3 * sqrt(stated_percent * (100 - stated_percent) / of));
}

static inline bool is_clear_x(archery_Shot shot) { return shot.verdict == archery_Verdict_clear && shot.is_x; }

// What became of some arrows, whose times may be further out than the setup allows.
typedef struct {
  int rejected, wrong, judged, false_xs;
  double farthest_mm;  // From an arrow to the impact that it was given.
} Fates;
static inline void count_fate(Fates *fates, const archery_Setup *setup, Spot arrow, archery_Shot shot) {
  bool is_right = shot.score == true_score(setup, arrow) && shot.is_x == is_true_x(setup, arrow);
  fates->rejected += shot.verdict == archery_Verdict_rejected;
  fates->wrong += shot.verdict == archery_Verdict_clear && !is_right;
  fates->judged += shot.verdict == archery_Verdict_needs_judge;
  fates->false_xs += is_clear_x(shot) && !is_true_x(setup, arrow);
  if (shot.impact.is_some) {
    fates->farthest_mm = fmax(fates->farthest_mm, distance(arrow, spot_of(shot.impact.value.position)));
  }
}

// An echo whose path is under 2 cm longer can pass for jitter, and so move the impact.
static inline void count_short_echo(Fates *fates, const archery_Setup *setup, Spot arrow) {
  count_fate(fates, setup, arrow, score(setup, hear_late(setup, arrow, 0, 20)));
}
#endif
