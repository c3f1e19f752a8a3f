// A target's firmware in miniature. It scores a short round on a simulated range.
#include <stdio.h>
#include "range.h"

// Shows one sound on the scoreboard, and returns the points that go through without a judge.
static int show(const archery_Target *target, const char *what, archery_IntArray4 times) {
  archery_Shot shot = archery_Target_score(target, &times);
  printf("%-24s", what);
  if (shot.impact.is_some) {
    Spot at = spot_of(shot.impact.value.position);
    printf("(%6.1f, %6.1f) +/- %.1f mm  ", at.x, at.y, shot.impact.value.uncertainty_um / 1e3);
  } else {
    printf("%-29s", "-");
  }

  switch (shot.verdict) {
  case archery_Verdict_clear:
    printf("%d\n", shot.score);
    return shot.score;
  case archery_Verdict_needs_judge:
    printf("JUDGE: %d to %d, and %d%% sure of %d\n", shot.lowest_score, shot.highest_score,
           shot.confidence_percent, shot.score);
    return 0;
  default:
    puts("rejected");
    return 0;
  }
}

int main(void) {
  archery_TargetOrBadSetup made = archery_Target_new(&club);
  if (made.kind != archery_TargetOrBadSetup_ok) {
    fprintf(stderr, "bad setup: %d\n", made.failed);
    return 1;
  }

  const archery_Target *target = &made.ok;
  int total = 0;
  for (int i = 0; i < 6; i++) total += show(target, "arrow", hear(&club, aim(120)));
  total += show(target, "arrow through a line", hear(&club, at_radius(122)));
  total += show(target, "arrow grazing a line", hear(&club, at_radius(63.9)));
  total += show(target, "arrow in the border", hear(&club, at_radius(625)));
  total += show(target, "arrow with an echo", hear_with_echo(&club, aim(120)));
  total += show(target, "knock, through the air", hear_knock_in_air(&club));
  total += show(target, "knock, through the wood", hear_knock_in_wood(&club));
  printf("%d points before the judge's calls\n", total);
}
