// A target's firmware in miniature. It scores a short round on a simulated range, and then one in
// warm air, before and after calibrating.
#include <stdio.h>
#include "range.h"

// Shows one sound on the scoreboard, and returns the points that go through without a judge.
static int show(const archery_Target *target, const char *what, archery_IntArray4 times) {
  archery_Shot shot = archery_Target_score(target, &times);
  printf("%-24s", what);
  if (shot.impact.is_some) {
    Spot at = spot_of(shot.impact.value.position);
    printf("(%6.1f, %6.1f) +/- %.1f mm  ", at.x, at.y, shot.impact.value.uncertainty_um / 1e3);
  } else {
    printf("%-29s", "-");
  }

  switch (shot.verdict) {
  case archery_Verdict_clear:
    printf("%d\n", shot.score);
    return shot.score;
  case archery_Verdict_needs_judge:
    printf("JUDGE: %d to %d, and %d%% sure of %d\n", shot.lowest_score, shot.highest_score,
           shot.confidence_percent, shot.score);
    return 0;
  default:
    puts("rejected");
    return 0;
  }
}

// Scores the same arrows for any target, and says what each one truly earned.
static void show_round(const archery_Target *target, const char *title, const Spot *arrows,
                       const archery_IntArray4 *times, int count) {
  printf("\n%s, at %lld to %lld mm/s:\n", title, (long long)archery_Target_slowest_speed_mm_per_s(target),
         (long long)archery_Target_fastest_speed_mm_per_s(target));
  int total = 0;
  for (int i = 0; i < count; i++) {
    char what[32];
    snprintf(what, sizeof what, "arrow worth %d", true_score(&club, arrows[i]));
    total += show(target, what, times[i]);
  }
  printf("%d points before the judge's calls\n", total);
}

// The setup is for 20 C, and the air is at 28 C. Returns false if the library refuses something.
static bool show_warm_air(const archery_Target *at_one_speed) {
  const double warm_mm_per_s = 348000;
  enum { ARROWS = 5 };
  const Spot arrows[ARROWS] = {{12, -35}, {0, 249.5}, {330, 320}, {-367, 5}, {-90, -130}};
  archery_IntArray4 times[ARROWS];
  for (int i = 0; i < ARROWS; i++) times[i] = hear_at(&club, arrows[i], warm_mm_per_s);
  show_round(at_one_speed, "In warm air with no range", arrows, times, ARROWS);

  archery_Setup setup = club;
  setup.speed_uncertainty_mm_per_s = 6000;
  archery_TargetOrBadSetup wide = archery_Target_new(&setup);
  if (wide.kind != archery_TargetOrBadSetup_ok) {
    fprintf(stderr, "bad setup: %d\n", wide.failed);
    return false;
  }
  show_round(&wide.ok, "Before calibrating", arrows, times, ARROWS);

  // The clicker is on the frame, near a microphone, and its distances are known to 0.1 mm.
  archery_Position clicker = {600000, 600000};
  archery_IntArray4 click = hear_at(&club, spot_of(clicker), warm_mm_per_s);
  archery_TargetOrBadCalibration narrow = archery_Target_calibrate(&wide.ok, &click, &clicker, 100);
  if (narrow.kind != archery_TargetOrBadCalibration_ok) {
    fprintf(stderr, "bad calibration: %d\n", narrow.failed);
    return false;
  }
  show_round(&narrow.ok, "After calibrating", arrows, times, ARROWS);
  return true;
}

int main(void) {
  archery_TargetOrBadSetup made = archery_Target_new(&club);
  if (made.kind != archery_TargetOrBadSetup_ok) {
    fprintf(stderr, "bad setup: %d\n", made.failed);
    return 1;
  }

  const archery_Target *target = &made.ok;
  int total = 0;
  for (int i = 0; i < 6; i++) total += show(target, "arrow", hear(&club, aim(120)));
  total += show(target, "arrow through a line", hear(&club, at_radius(122)));
  total += show(target, "arrow grazing a line", hear(&club, at_radius(63.9)));
  total += show(target, "arrow in the border", hear(&club, at_radius(625)));
  total += show(target, "arrow with an echo", hear_with_echo(&club, aim(120)));
  total += show(target, "knock, through the air", hear_knock_in_air(&club));
  total += show(target, "knock, through the wood", hear_knock_in_wood(&club));
  printf("%d points before the judge's calls\n", total);
  return show_warm_air(target) ? 0 : 1;
}
