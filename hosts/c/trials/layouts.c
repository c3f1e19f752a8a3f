// Arrows and false sounds on the club target, with its microphones in each of README.md's layouts.
#include <time.h>
#include "noises.h"

static void try_bad_input(void) {
  archery_Setup blank = {0};
  EXPECT(archery_Target_new(&blank).kind == archery_TargetOrBadSetup_failed);
  EXPECT(score(&club, (archery_IntArray4){{INT64_MIN, INT64_MAX, 0, -1}}).verdict == archery_Verdict_rejected);
}

// Returns the percentage of arrows, from all over the face, that needed a judge.
static double try_arrows(const archery_Setup *setup) {
  int judged = 0;
  for (int i = 0; i < SOUNDS; i++) {
    Spot arrow = anywhere_on_face(setup);
    judged += shoot(setup, arrow).verdict == archery_Verdict_needs_judge;
  }
  return 100.0 * judged / SOUNDS;
}

static void try_short_echoes(const archery_Setup *setup) {
  Fates fates = {0};
  for (int i = 0; i < SOUNDS; i++) count_short_echo(&fates, setup, anywhere_on_face(setup));
  double wrong = 100.0 * fates.wrong / SOUNDS;
  printf("  short echoes: %.2f%% clear with the wrong score, and up to %.1f mm out\n", wrong, fates.farthest_mm);
  EXPECT(wrong < 0.3 && fates.farthest_mm < 10);
}

static void try_layout(Layout layout, const char *name) {
  archery_Setup setup = club;
  setup.microphones = microphones_in(layout);
  double judged = try_arrows(&setup);
  printf("%s: %.1f%% of arrows judged\n", name, judged);

  // The lines are 61 mm apart, and there's about 1 mm of doubt on each side of each.
  EXPECT(2 < judged && judged < 4);

  try_noises(&setup, layout, SOUNDS);
  try_short_echoes(&setup);
}

int main(void) {
  try_bad_input();
  clock_t start = clock();
  try_arrows(&club);
  printf("An arrow takes %.0f us\n", 1e6 * (clock() - start) / CLOCKS_PER_SEC / SOUNDS);

  try_layout(CORNERS, "corners");
  try_layout(DIAMOND, "diamond");
  try_layout(LOPSIDED, "lopsided");
}
