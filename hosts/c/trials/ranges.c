// Targets that have a range of speeds, and calibrating them.
#include "any_speed.h"
#include "noises.h"

// README.md's table of what a range costs on the club target, in percentages.
static const struct RangeCost {
  int64_t speed_uncertainty;
  double judged, fooled_by_short_echoes;
} range_costs[] = {
  {.speed_uncertainty = 600, .judged = 5.5, .fooled_by_short_echoes = 0.1},
  {.speed_uncertainty = 6000, .judged = 24.4, .fooled_by_short_echoes = 1.3},
};

static void try_range(struct RangeCost row) {
  enum { FEW = SOUNDS / 5 };
  archery_Setup setup = club;
  setup.speed_uncertainty_mm_per_s = row.speed_uncertainty;
  printf("Give or take %lld mm/s:\n", (long long)row.speed_uncertainty);

  Fates arrows = {0}, echoes = {0};
  for (int i = 0; i < FEW; i++) {
    Spot arrow = anywhere_on_face(&setup);
    count_fate(&arrows, &setup, arrow, shoot(&setup, arrow));
    count_short_echo(&echoes, &setup, arrow);
  }
  expect_about("arrows judged", arrows.judged, FEW, row.judged);
  expect_about("short echoes clear with the wrong score", echoes.wrong, FEW, row.fooled_by_short_echoes);

  // The other false sounds pass about as often as they do with no range.
  try_noises(&setup, CORNERS, FEW);
}

// A range of 3%, with microphones on the rim that are timed to 1 or 2 us. The longest searches are
// for arrows beside a microphone, or midway between two, whose times are as far out as they may be.
static void try_rims_with_a_range(void) {
  for (int i = 0; i < SOUNDS / 20; i++) {
    archery_Ring rings[10];
    archery_Setup setup = borderless(rings, i % 2 ? 122000 : llround(between(4000, 122000)));
    setup.timing_uncertainty_ns = between(0, 1) < 0.5 ? 1000 : 2000;
    setup.speed_uncertainty_mm_per_s = 10290;
    double turn = between(0, 2 * M_PI), skew = between(0, 1) < 0.5 ? 0 : M_PI / 6;
    place_on_rim(&setup, turn, M_PI / 2, skew);

    Spot arrow = anywhere_on_face(&setup);
    if (i % 3 == 1) {
      arrow = beside_microphone(&setup, 0);
    } else if (i % 3 == 2) {
      double radius = hypot(arrow.x, arrow.y), angle = turn + M_PI / 4 + between(-0.002, 0.002);
      arrow = (Spot){radius * cos(angle), radius * sin(angle)};
    }

    // Half of the speeds are at an end of the range.
    double speed = setup.sound_speed_mm_per_s + setup.speed_uncertainty_mm_per_s * fmax(-1, fmin(1, between(-2, 2)));

    // Rounding adds up to half a nanosecond, so this keeps each time within the uncertainty.
    double most = 1 - 0.5 / setup.timing_uncertainty_ns, shares[4];
    for (int k = 0; k < 4; k++) shares[k] = between(0, 1) < 0.5 ? -most : most;
    shoot_timed(&setup, arrow, hear_off_by(&setup, arrow, speed, shares));
  }
}

// README.md says how often a judge is called, after a click near a microphone in air that's steady.
static void try_calibrating(void) {
  enum { FEW = SOUNDS / 10 };
  archery_Setup setup = club;
  setup.speed_uncertainty_mm_per_s = 6000;
  archery_Target wide = target_for(&setup);
  archery_Position clicker = {600000, 600000};

  int calls = 0;
  for (int i = 0; i < FEW; i++) {
    double speed = some_speed(&setup);
    Spot offset = at_radius(between(0, 0.1));
    archery_IntArray4 click = hear_at(&setup, (Spot){600 + offset.x, 600 + offset.y}, speed);
    archery_TargetOrBadCalibration narrow = archery_Target_calibrate(&wide, &click, &clicker, 100);
    EXPECT(narrow.kind == archery_TargetOrBadCalibration_ok);
    int64_t slowest = archery_Target_slowest_speed_mm_per_s(&narrow.ok);
    int64_t fastest = archery_Target_fastest_speed_mm_per_s(&narrow.ok);
    EXPECT(337000 <= slowest && slowest <= speed && speed <= fastest && fastest <= 349000);
    EXPECT(fastest - slowest < 700);

    Spot arrow = anywhere_on_face(&setup);
    archery_IntArray4 times = hear_at(&setup, arrow, speed);
    archery_Shot shot = archery_Target_score(&narrow.ok, &times);
    int truth = true_score(&setup, arrow);
    EXPECT(shot.impact.is_some && shot.lowest_score <= truth && truth <= shot.highest_score);
    calls += shot.verdict == archery_Verdict_needs_judge;
  }
  puts("After calibrating:");
  expect_about("arrows judged", calls, FEW, 4.4);
}

// How far the microphones disagree about when a sound started, in nanoseconds, at this speed.
static double disagreement(const archery_Setup *setup, Spot source, archery_IntArray4 times, double speed) {
  double earliest = INFINITY, latest = -INFINITY;
  for (int i = 0; i < 4; i++) {
    double start = times.data[i] - times.data[0] - distance(source, spot_of(setup->microphones.data[i])) / speed * 1e9;
    earliest = fmin(earliest, start);
    latest = fmax(latest, start);
  }
  return latest - earliest;
}

// It falls and then rises across the range, so cutting off a third at a time finds the least.
static double least_disagreement(const archery_Setup *setup, Spot source, archery_IntArray4 times) {
  double low = setup->sound_speed_mm_per_s - setup->speed_uncertainty_mm_per_s;
  double high = setup->sound_speed_mm_per_s + setup->speed_uncertainty_mm_per_s;
  while (high - low > 0.001) {
    double a = (2 * low + high) / 3, b = (low + 2 * high) / 3;
    if (disagreement(setup, source, times, a) < disagreement(setup, source, times, b)) high = b;
    else low = a;
  }
  return disagreement(setup, source, times, low);
}

// An impact that the setup's own speed can't give fits as well as the true place does, to within 1%
// of the uncertainty of two times, and the 10 ns or so that are allowed for rounding.
static void try_best_fits(void) {
  for (int tried = 0; tried < SOUNDS / 40;) {
    archery_Ring rings[10];
    archery_Setup own = borderless(rings, 122000);
    place_on_rim(&own, between(0, 2 * M_PI), M_PI / 2, M_PI / 6);
    archery_Setup setup = own, steadier;
    setup.speed_uncertainty_mm_per_s = 10290;
    steadier = setup;
    steadier.timing_uncertainty_ns = llround(between(1, 2000));

    Spot arrow = beside_microphone(&setup, 0);
    if (tried % 2) arrow = anywhere_on_face(&setup);
    archery_IntArray4 times = hear(&steadier, arrow);
    if (score(&own, times).impact.is_some) continue;
    tried++;
    Spot found = spot_of(shoot_timed(&setup, arrow, times).impact.value.position);
    EXPECT(least_disagreement(&setup, found, times) <= least_disagreement(&setup, arrow, times) + 40 + 10);
  }
}

// This is the exception to rule 3 that README.md gives. It's a 3 on a face that's 20 m wide, midway
// between two microphones, and its times are as far out as they may be.
static void try_running_out_of_work(void) {
  archery_Ring rings[10];
  archery_Setup setup = borderless(rings, 2000000);
  setup.speed_uncertainty_mm_per_s = 10290;
  setup.microphones = (archery_PositionArray4){{{10000000, 0}, {0, 10000000}, {-10000000, 0}, {0, -10000000}}};
  archery_Shot shot = score(&setup, (archery_IntArray4){{20672953, 20676959, 47481626, 47485635}});
  EXPECT(shot.verdict == archery_Verdict_needs_judge && shot.was_cut_short);
  EXPECT(shot.lowest_score == 0 && shot.highest_score == 10);
}

int main(void) {
  for (size_t i = 0; i < COUNT(range_costs); i++) try_range(range_costs[i]);
  try_rims_with_a_range();
  try_calibrating();
  try_best_fits();
  try_extremes(30, true);
  try_confidence((Rims){.least_degrees = 60, .most_degrees = 90, .speed_uncertainty = 6000});
  try_running_out_of_work();
}
