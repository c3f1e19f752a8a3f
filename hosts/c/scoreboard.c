// A target's firmware in miniature. It scores a short round on a simulated range, and then one in
// warm air, before and after calibrating.
#include <stdio.h>
#include "range.h"

// What has gone through without a judge.
typedef struct { int points, xs; } Total;

static void show_total(Total total) {
  printf("%d points and %d X%s before the judge's calls\n", total.points, total.xs, total.xs == 1 ? "" : "s");
}

// A score as a scorecard has it.
typedef struct { char text[12]; } Mark;

static Mark mark(int points, bool is_x) {
  Mark written = {"X"};
  if (!is_x) snprintf(written.text, sizeof written.text, "%d", points);
  return written;
}

// Shows one sound on the scoreboard, and adds it to the total if it goes through without a judge.
static void show(const archery_Target *target, Total *total, const char *what, archery_IntArray4 times) {
  archery_Shot shot = archery_Target_score(target, &times);
  printf("%-24s", what);
  if (shot.impact.is_some) {
    Spot at = spot_of(shot.impact.value.position);
    printf("(%6.1f, %6.1f) +/- %.1f mm  ", at.x, at.y, shot.impact.value.uncertainty_um / 1e3);
  } else {
    printf("%-29s", "-");
  }

  switch (shot.verdict) {
  case archery_Verdict_clear:
    printf("%s\n", mark(shot.score, shot.is_x).text);
    total->points += shot.score;
    total->xs += shot.is_x;
    break;
  case archery_Verdict_needs_judge:
    printf("JUDGE: %d to %s, and %d%% sure of %s\n", shot.lowest_score,
           mark(shot.highest_score, shot.highest_is_x).text, shot.confidence_percent,
           mark(shot.score, shot.is_x).text);
    break;
  default:
    puts("rejected");
  }
}

// Scores the same arrows for any target, and says what each one truly earned.
static void show_round(const archery_Target *target, const char *title, const Spot *arrows,
                       const archery_IntArray4 *times, int count) {
  printf("\n%s, at %lld to %lld mm/s:\n", title, (long long)archery_Target_slowest_speed_mm_per_s(target),
         (long long)archery_Target_fastest_speed_mm_per_s(target));
  archery_Setup setup = club_with_xs();
  Total total = {0};
  for (int i = 0; i < count; i++) {
    char what[32];
    snprintf(what, sizeof what, "arrow worth %s",
             mark(true_score(&setup, arrows[i]), is_true_x(&setup, arrows[i])).text);
    show(target, &total, what, times[i]);
  }
  show_total(total);
}

// The setup is for 20 C, and the air is at 28 C. Returns false if the library refuses something.
static bool show_warm_air(const archery_Target *at_one_speed) {
  const double warm_mm_per_s = 348000;
  enum { ARROWS = 6 };
  const Spot arrows[ARROWS] = {{12, -35}, {0, 249.5}, {330, 320}, {-367, 5}, {-90, -130}, {-8, 14}};
  archery_IntArray4 times[ARROWS];
  for (int i = 0; i < ARROWS; i++) times[i] = hear_at(&club, arrows[i], warm_mm_per_s);
  show_round(at_one_speed, "In warm air with no range", arrows, times, ARROWS);

  archery_Setup setup = club_with_xs();
  setup.speed_uncertainty_mm_per_s = 6000;
  archery_TargetOrBadSetup wide = archery_Target_new(&setup);
  if (wide.kind != archery_TargetOrBadSetup_ok) {
    fprintf(stderr, "bad setup: %d\n", wide.failed);
    return false;
  }
  show_round(&wide.ok, "Before calibrating", arrows, times, ARROWS);

  // The clicker is on the frame, near a microphone, and its distances are known to 0.1 mm.
  archery_Position clicker = {600000, 600000};
  archery_IntArray4 click = hear_at(&club, spot_of(clicker), warm_mm_per_s);
  archery_TargetOrBadCalibration narrow = archery_Target_calibrate(&wide.ok, &click, &clicker, 100);
  if (narrow.kind != archery_TargetOrBadCalibration_ok) {
    fprintf(stderr, "bad calibration: %d\n", narrow.failed);
    return false;
  }
  show_round(&narrow.ok, "After calibrating", arrows, times, ARROWS);
  return true;
}

int main(void) {
  archery_Setup setup = club_with_xs();
  archery_TargetOrBadSetup made = archery_Target_new(&setup);
  if (made.kind != archery_TargetOrBadSetup_ok) {
    fprintf(stderr, "bad setup: %d\n", made.failed);
    return 1;
  }

  const archery_Target *target = &made.ok;
  Total total = {0};
  for (int i = 0; i < 6; i++) show(target, &total, "arrow", hear(&club, aim(120)));
  show(target, &total, "arrow through a line", hear(&club, at_radius(122)));
  show(target, &total, "arrow grazing a line", hear(&club, at_radius(63.9)));
  show(target, &total, "arrow in the border", hear(&club, at_radius(625)));
  show(target, &total, "arrow with an echo", hear_with_echo(&club, aim(120)));
  show(target, &total, "knock, through the air", hear_knock_in_air(&club));
  show(target, &total, "knock, through the wood", hear_knock_in_wood(&club));
  show(target, &total, "arrow in the X ring", hear(&club, at_radius(15)));
  show(target, &total, "arrow cutting the X", hear(&club, at_radius(32)));
  show(target, &total, "arrow grazing the X", hear(&club, at_radius(33.4)));
  show_total(total);
  return show_warm_air(target) ? 0 : 1;
}
