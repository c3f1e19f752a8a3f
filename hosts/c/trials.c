// Tries the built library on many simulated sounds, and compares its answers with the truth.
#include <stdio.h>
#include <stdlib.h>
#include <string.h>
#include <time.h>
#include "range.h"

enum { SOUNDS = 20000 };

#define COUNT(array) (sizeof array / sizeof *array)

#define EXPECT(condition) \
  do { if (!(condition)) { printf("FAILED at line %d: %s\n", __LINE__, #condition); exit(1); } } while (0)

// The library allows a gap 3 um of path for rounding, and measures paths to 1/16 um.
static const double rounding_mm = 0.003 + 0.001 / 16;

static archery_Target target_for(const archery_Setup *setup) {
  archery_TargetOrBadSetup made = archery_Target_new(setup);
  EXPECT(made.kind == archery_TargetOrBadSetup_ok);
  return made.ok;
}

// Each pair of microphones sets a limit on the speed, and some speed in the range has to keep them all.
static bool explains(const archery_Setup *setup, Spot source, archery_IntArray4 times) {
  double slowest = setup->sound_speed_mm_per_s - setup->speed_uncertainty_mm_per_s;
  double fastest = setup->sound_speed_mm_per_s + setup->speed_uncertainty_mm_per_s;
  for (int i = 0; i < 4; i++) {
    for (int j = 0; j < 4; j++) {
      double seconds = (times.data[i] - times.data[j] - 2 * setup->timing_uncertainty_ns) / 1e9;
      double mm = distance(source, spot_of(setup->microphones.data[i]))
        - distance(source, spot_of(setup->microphones.data[j])) + rounding_mm;
      if (seconds > 0) fastest = fmin(fastest, mm / seconds);
      else if (seconds < 0) slowest = fmax(slowest, mm / seconds);
      else if (mm < 0) return false;
    }
  }
  return slowest <= fastest;
}

// Scores any sound, and checks that it only earns points if its impact really explains it.
static archery_Shot score(const archery_Setup *setup, archery_IntArray4 times) {
  archery_Target target = target_for(setup);
  archery_Shot shot = archery_Target_score(&target, &times);
  EXPECT(shot.lowest_score <= shot.score && shot.score <= shot.highest_score);
  EXPECT((shot.confidence_percent == 100) == (shot.verdict == archery_Verdict_clear));
  EXPECT(!shot.is_x || (shot.highest_is_x && shot.score == setup->rings.data[0].points));
  EXPECT(!shot.highest_is_x || (setup->x_ring_diameter_um > 0 && shot.highest_score == setup->rings.data[0].points));
  if (shot.impact.is_some) {
    Spot at = spot_of(shot.impact.value.position);
    EXPECT(explains(setup, at, times));
    EXPECT(hypot(at.x, at.y) <= (setup->face_diameter_um + setup->shaft_diameter_um) / 2e3 + 1e-9);
  } else {
    EXPECT(shot.score == 0 && !shot.is_x && shot.verdict != archery_Verdict_clear);
  }
  return shot;
}

static Spot anywhere_on_face(const archery_Setup *setup) {
  return at_radius(setup->face_diameter_um / 2e3 * sqrt(between(0, 1)));
}

// Scores an arrow on the face, and checks the shot against the truth.
static archery_Shot shoot_timed(const archery_Setup *setup, Spot arrow, archery_IntArray4 times) {
  archery_Shot shot = score(setup, times);
  int truth = true_score(setup, arrow);
  EXPECT(shot.impact.is_some && !shot.was_cut_short);
  EXPECT(shot.lowest_score <= truth && truth <= shot.highest_score);
  EXPECT(shot.verdict == archery_Verdict_needs_judge || shot.score == truth);
  EXPECT(shot.verdict == archery_Verdict_needs_judge || shot.is_x == is_true_x(setup, arrow));
  EXPECT(shot.highest_is_x || !is_true_x(setup, arrow));
  EXPECT(distance(arrow, spot_of(shot.impact.value.position)) <= shot.impact.value.uncertainty_um / 1e3);
  return shot;
}

static archery_Shot shoot(const archery_Setup *setup, Spot arrow) {
  return shoot_timed(setup, arrow, hear(setup, arrow));
}

// This allows three standard deviations for sampling, and so none means none.
static void expect_about(const char *what, int count, int of, double stated_percent) {
  double percent = 100.0 * count / of;
  printf("  %s: %.2f%%\n", what, percent);
  EXPECT(fabs(percent - stated_percent) <= 3 * sqrt(stated_percent * (100 - stated_percent) / of));
}

static bool is_clear_x(archery_Shot shot) { return shot.verdict == archery_Verdict_clear && shot.is_x; }

// What became of some arrows, whose times may be further out than the setup allows.
typedef struct {
  int rejected, wrong, judged, false_xs;
  double farthest_mm;  // From an arrow to the impact that it was given.
} Fates;

static void count_fate(Fates *fates, const archery_Setup *setup, Spot arrow, archery_Shot shot) {
  bool is_right = shot.score == true_score(setup, arrow) && shot.is_x == is_true_x(setup, arrow);
  fates->rejected += shot.verdict == archery_Verdict_rejected;
  fates->wrong += shot.verdict == archery_Verdict_clear && !is_right;
  fates->judged += shot.verdict == archery_Verdict_needs_judge;
  fates->false_xs += is_clear_x(shot) && !is_true_x(setup, arrow);
  if (shot.impact.is_some) {
    fates->farthest_mm = fmax(fates->farthest_mm, distance(arrow, spot_of(shot.impact.value.position)));
  }
}

// An echo whose path is under 2 cm longer can pass for jitter, and so move the impact.
static void count_short_echo(Fates *fates, const archery_Setup *setup, Spot arrow) {
  count_fate(fates, setup, arrow, score(setup, hear_late(setup, arrow, 0, 20)));
}

// Returns the percentage of arrows, from all over the face, that needed a judge.
static double try_arrows(const archery_Setup *setup) {
  int judged = 0;
  for (int i = 0; i < SOUNDS; i++) {
    Spot arrow = anywhere_on_face(setup);
    judged += shoot(setup, arrow).verdict == archery_Verdict_needs_judge;
  }
  return 100.0 * judged / SOUNDS;
}

static archery_IntArray4 hear_any_echo(const archery_Setup *setup) {
  return hear_with_echo(setup, anywhere_on_face(setup));
}

static archery_IntArray4 hear_knock_anywhere(const archery_Setup *setup) { return hear_knock_below(setup, 650); }
static archery_IntArray4 hear_knock_in_middle(const archery_Setup *setup) { return hear_knock_below(setup, 20); }

typedef enum { CORNERS, DIAMOND, LOPSIDED, LAYOUTS } Layout;

static archery_PositionArray4 microphones_in(Layout layout) {
  const archery_PositionArray4 layouts[LAYOUTS] = {
    [CORNERS] = club.microphones,
    [DIAMOND] = {{{640000, 0}, {0, 640000}, {-640000, 0}, {0, -640000}}},
    [LOPSIDED] = {{{700000, 300000}, {-500000, -600000}, {-650000, 350000}, {450000, -600000}}},
  };
  return layouts[layout];
}

// This is README.md's table: the percentage of each false sound that isn't rejected. Those have
// just the timings of an arrow, and `score` checks that each one does.
static const struct {
  const char *name;
  archery_IntArray4 (*hear)(const archery_Setup *);
  double percent[LAYOUTS];
} noises[] = {
  {"echoes", hear_any_echo, {[CORNERS] = 0, [DIAMOND] = 0, [LOPSIDED] = 0}},
  {"knocks on a leg, in air", hear_knock_in_air, {[CORNERS] = 0, [DIAMOND] = 0, [LOPSIDED] = 0}},
  {"knocks on a leg, in wood", hear_knock_in_wood, {[CORNERS] = 0, [DIAMOND] = 0.2, [LOPSIDED] = 1.5}},
  {"knocks anywhere below, in wood", hear_knock_anywhere, {[CORNERS] = 5, [DIAMOND] = 0.1, [LOPSIDED] = 0.5}},
  {"knocks on the centre line, in wood", hear_knock_in_middle, {[CORNERS] = 98, [DIAMOND] = 0, [LOPSIDED] = 0}},
  {"sounds from 18 m in front", hear_from_in_front, {[CORNERS] = 84, [DIAMOND] = 99, [LOPSIDED] = 0}},
};

static void try_noises(const archery_Setup *setup, Layout layout, int count) {
  for (size_t n = 0; n < COUNT(noises); n++) {
    int passed = 0;
    for (int i = 0; i < count; i++) {
      archery_Shot shot = score(setup, noises[n].hear(setup));
      EXPECT(!shot.was_cut_short);
      passed += shot.verdict != archery_Verdict_rejected;
    }
    expect_about(noises[n].name, passed, count, noises[n].percent[layout]);
  }
}

static void try_short_echoes(const archery_Setup *setup) {
  Fates fates = {0};
  for (int i = 0; i < SOUNDS; i++) count_short_echo(&fates, setup, anywhere_on_face(setup));
  double wrong = 100.0 * fates.wrong / SOUNDS;
  printf("  short echoes: %.2f%% clear with the wrong score, and up to %.1f mm out\n", wrong, fates.farthest_mm);
  EXPECT(wrong < 0.3 && fates.farthest_mm < 10);
}

static void try_layout(Layout layout, const char *name) {
  archery_Setup setup = club;
  setup.microphones = microphones_in(layout);
  double judged = try_arrows(&setup);
  printf("%s: %.1f%% of arrows judged\n", name, judged);

  // The lines are 61 mm apart, and there's about 1 mm of doubt on each side of each.
  EXPECT(2 < judged && judged < 4);

  try_noises(&setup, layout, SOUNDS);
  try_short_echoes(&setup);
}

// Ten rings on a face with no border. The setup borrows `rings`.
static archery_Setup borderless(archery_Ring rings[10], int64_t step_um) {
  for (int k = 0; k < 10; k++) rings[k] = (archery_Ring){step_um * (k + 1), 10 - k};

  archery_Setup setup = club;
  setup.rings = (archery_RingSlice){rings, 10};
  setup.face_diameter_um = 10 * step_um;
  return setup;
}

// Puts the microphones on a circle, `gap` radians apart from the angle `turn`, and moves each by its skew.
static void place_on_circle(archery_Setup *setup, double radius_um, double turn, double gap, const double skews[4]) {
  for (int k = 0; k < 4; k++) {
    double angle = turn + k * gap + skews[k];
    setup->microphones.data[k] = (archery_Position){llround(radius_um * cos(angle)), llround(radius_um * sin(angle))};
  }
}

static void draw_skews(double skews[4], double most) {
  for (int k = 0; k < 4; k++) skews[k] = between(-most, most);
}

// Puts them right on the rim, and moves each by up to `skew`.
static void place_on_rim(archery_Setup *setup, double turn, double gap, double skew) {
  double skews[4];
  draw_skews(skews, skew);
  place_on_circle(setup, setup->face_diameter_um / 2.0, turn, gap, skews);
}

// Within a shaft's radius of a microphone, so that the arrow is on the face if that's on the rim.
static Spot beside_microphone(const archery_Setup *setup, int k) {
  Spot microphone = spot_of(setup->microphones.data[k]), offset = at_radius(between(0, 2.99));
  return (Spot){microphone.x + offset.x, microphone.y + offset.y};
}

// Faces from 2 to 122 cm with no border, timed to between 10 ns and 50 us. The microphones are right
// on the rim, and up to 30 degrees from evenly spaced. Every other arrow lands beside one of them.
static void try_rims(void) {
  for (int i = 0; i < SOUNDS; i++) {
    archery_Ring rings[10];
    archery_Setup setup = borderless(rings, llround(2000 * pow(61, between(0, 1))));
    setup.timing_uncertainty_ns = llround(10 * pow(5000, between(0, 1)));
    double turn = between(0, 2 * M_PI), skew = between(0, 1) < 0.5 ? 0 : M_PI / 6;
    place_on_rim(&setup, turn, M_PI / 2, skew);

    Spot arrow = anywhere_on_face(&setup);
    if (i % 2) arrow = beside_microphone(&setup, i / 2 % 4);
    shoot(&setup, arrow);
  }
}

// Faces from 20 to 122 cm, timed to between 1 ns and 5 us, with the microphones from 2 to 90 degrees
// apart. `shoot` expects each arrow to be settled, so a judge only sees those that are in doubt.
static void try_bunches(void) {
  for (int i = 0; i < SOUNDS / 10; i++) {
    archery_Ring rings[10];
    archery_Setup setup = borderless(rings, llround(between(20000, 122000)));
    setup.timing_uncertainty_ns = llround(pow(5000, between(0, 1)));
    double gap = M_PI / 90 * pow(45, between(0, 1));
    place_on_rim(&setup, between(0, 2 * M_PI), gap, 0.3 * gap);
    shoot(&setup, anywhere_on_face(&setup));
  }
}

// How far apart the microphones are on the rim, and how well the speed is known.
typedef struct {
  double least_degrees, most_degrees;
  int64_t speed_uncertainty;
} Rims;

// Whatever the layout, doubtful scores are right about as often as their confidence says. That's
// checked for each band of confidence, so that errors each way can't cancel. The arrows land all
// over the searched square, since the confidence favours no part of it.
static void try_confidence(Rims rims) {
  enum { BANDS = 4 };
  int shots[BANDS] = {0}, promised[BANDS] = {0}, right[BANDS] = {0};
  for (int judged = 0; judged < SOUNDS / 10;) {
    archery_Ring rings[10];
    archery_Setup setup = borderless(rings, llround(between(40000, 122000)));
    setup.timing_uncertainty_ns = llround(500 * pow(40, between(0, 1)));
    setup.speed_uncertainty_mm_per_s = rims.speed_uncertainty;
    double gap = between(rims.least_degrees, rims.most_degrees) * M_PI / 180;
    place_on_rim(&setup, between(0, 2 * M_PI), gap, 0.45 * gap);

    double reach = (setup.face_diameter_um + setup.shaft_diameter_um) / 1e3, x = between(-reach, reach);
    Spot arrow = {x, between(-reach, reach)};
    archery_Shot shot = score(&setup, hear(&setup, arrow));
    if (shot.verdict != archery_Verdict_needs_judge) continue;
    int band = shot.confidence_percent * BANDS / 100;
    judged++;
    shots[band]++;
    promised[band] += shot.confidence_percent;
    right[band] += 100 * (shot.score == true_score(&setup, arrow));
  }

  printf("Confidence, with microphones %.0f to %.0f degrees apart, give or take %lld mm/s:\n",
         rims.least_degrees, rims.most_degrees, (long long)rims.speed_uncertainty);
  for (int band = 0; band < BANDS; band++) {
    EXPECT(shots[band] >= 50);
    double said = 1.0 * promised[band] / shots[band], was = 1.0 * right[band] / shots[band];
    printf("  %d shots were said to be %.0f%% sure, and %.0f%% were right\n", shots[band], said, was);

    // This allows three standard deviations for sampling, and 1 for rounding down.
    EXPECT(fabs(said - was) <= 1 + 3 * sqrt(said * (100 - said) / shots[band]));
  }
}

// The slowest setups: the largest numbers, every ring, and microphones that can tell almost nothing.
static void try_extremes(int count, bool has_range) {
  archery_Ring rings[archery_max_rings];
  for (int i = 0; i < archery_max_rings; i++) {
    rings[i] = (archery_Ring){archery_max_length_um / archery_max_rings * (i + 1), UINT16_MAX - i};
  }

  double slowest = 0;
  for (int i = 0; i < count; i++) {
    archery_Setup setup = club;
    setup.rings = (archery_RingSlice){rings, archery_max_rings};
    setup.face_diameter_um = archery_max_length_um;
    setup.shaft_diameter_um = llround(pow(archery_max_length_um, between(0, 1)));
    setup.sound_speed_mm_per_s = llround(pow(archery_max_sound_speed_mm_per_s, between(0, 1)));
    setup.timing_uncertainty_ns = llround(pow(archery_max_timing_uncertainty_ns, between(0, 1)));
    if (has_range) {
      int64_t speed = setup.sound_speed_mm_per_s;
      setup.speed_uncertainty_mm_per_s = fmin(pow(speed, between(0.5, 1)) - 1, archery_max_sound_speed_mm_per_s - speed);
    }
    int64_t reach = llround(pow(archery_max_length_um, between(0, 1)));
    setup.microphones = (archery_PositionArray4){{{reach, 0}, {-reach, 0}, {0, reach}, {reach, reach}}};

    Spot arrow = at_radius(between(0, archery_max_length_um / 2e3));
    archery_IntArray4 times = hear(&setup, arrow);
    clock_t start = clock();
    archery_Shot shot = score(&setup, times);
    slowest = fmax(slowest, (double)(clock() - start) / CLOCKS_PER_SEC);
    EXPECT(shot.verdict != archery_Verdict_rejected);
    EXPECT(shot.lowest_score <= true_score(&setup, arrow) && true_score(&setup, arrow) <= shot.highest_score);
  }
  printf("The slowest shot on an extreme setup%s took %.0f ms\n", has_range ? " with a range" : "", slowest * 1e3);
}

// README.md's table of what a range costs on the club target, in percentages.
static const struct RangeCost {
  int64_t speed_uncertainty;
  double judged, fooled_by_short_echoes;
} range_costs[] = {
  {.speed_uncertainty = 600, .judged = 5.5, .fooled_by_short_echoes = 0.1},
  {.speed_uncertainty = 6000, .judged = 24.4, .fooled_by_short_echoes = 1.3},
};

static void try_range(struct RangeCost row) {
  enum { FEW = SOUNDS / 5 };
  archery_Setup setup = club;
  setup.speed_uncertainty_mm_per_s = row.speed_uncertainty;
  printf("Give or take %lld mm/s:\n", (long long)row.speed_uncertainty);

  Fates arrows = {0}, echoes = {0};
  for (int i = 0; i < FEW; i++) {
    Spot arrow = anywhere_on_face(&setup);
    count_fate(&arrows, &setup, arrow, shoot(&setup, arrow));
    count_short_echo(&echoes, &setup, arrow);
  }
  expect_about("arrows judged", arrows.judged, FEW, row.judged);
  expect_about("short echoes clear with the wrong score", echoes.wrong, FEW, row.fooled_by_short_echoes);

  // The other false sounds pass about as often as they do with no range.
  try_noises(&setup, CORNERS, FEW);
}

// How far the microphones disagree about when a sound started, in nanoseconds, at this speed.
static double disagreement(const archery_Setup *setup, Spot source, archery_IntArray4 times, double speed) {
  double earliest = INFINITY, latest = -INFINITY;
  for (int i = 0; i < 4; i++) {
    double start = times.data[i] - times.data[0] - distance(source, spot_of(setup->microphones.data[i])) / speed * 1e9;
    earliest = fmin(earliest, start);
    latest = fmax(latest, start);
  }
  return latest - earliest;
}

// It falls and then rises across the range, so cutting off a third at a time finds the least.
static double least_disagreement(const archery_Setup *setup, Spot source, archery_IntArray4 times) {
  double low = setup->sound_speed_mm_per_s - setup->speed_uncertainty_mm_per_s;
  double high = setup->sound_speed_mm_per_s + setup->speed_uncertainty_mm_per_s;
  while (high - low > 0.001) {
    double a = (2 * low + high) / 3, b = (low + 2 * high) / 3;
    if (disagreement(setup, source, times, a) < disagreement(setup, source, times, b)) high = b;
    else low = a;
  }
  return disagreement(setup, source, times, low);
}

// An impact that the setup's own speed can't give fits as well as the true place does, to within 1%
// of the uncertainty of two times, and the 10 ns or so that are allowed for rounding.
static void try_best_fits(void) {
  for (int tried = 0; tried < SOUNDS / 40;) {
    archery_Ring rings[10];
    archery_Setup own = borderless(rings, 122000);
    place_on_rim(&own, between(0, 2 * M_PI), M_PI / 2, M_PI / 6);
    archery_Setup setup = own, steadier;
    setup.speed_uncertainty_mm_per_s = 10290;
    steadier = setup;
    steadier.timing_uncertainty_ns = llround(between(1, 2000));

    Spot arrow = beside_microphone(&setup, 0);
    if (tried % 2) arrow = anywhere_on_face(&setup);
    archery_IntArray4 times = hear(&steadier, arrow);
    if (score(&own, times).impact.is_some) continue;
    tried++;
    Spot found = spot_of(shoot_timed(&setup, arrow, times).impact.value.position);
    EXPECT(least_disagreement(&setup, found, times) <= least_disagreement(&setup, arrow, times) + 40 + 10);
  }
}

// A range of 3%, with microphones on the rim that are timed to 1 or 2 us. The longest searches are
// for arrows beside a microphone, or midway between two, whose times are as far out as they may be.
static void try_rims_with_a_range(void) {
  for (int i = 0; i < SOUNDS / 20; i++) {
    archery_Ring rings[10];
    archery_Setup setup = borderless(rings, i % 2 ? 122000 : llround(between(4000, 122000)));
    setup.timing_uncertainty_ns = between(0, 1) < 0.5 ? 1000 : 2000;
    setup.speed_uncertainty_mm_per_s = 10290;
    double turn = between(0, 2 * M_PI), skew = between(0, 1) < 0.5 ? 0 : M_PI / 6;
    place_on_rim(&setup, turn, M_PI / 2, skew);

    Spot arrow = anywhere_on_face(&setup);
    if (i % 3 == 1) {
      arrow = beside_microphone(&setup, 0);
    } else if (i % 3 == 2) {
      double radius = hypot(arrow.x, arrow.y), angle = turn + M_PI / 4 + between(-0.002, 0.002);
      arrow = (Spot){radius * cos(angle), radius * sin(angle)};
    }

    // Half of the speeds are at an end of the range.
    double speed = setup.sound_speed_mm_per_s + setup.speed_uncertainty_mm_per_s * fmax(-1, fmin(1, between(-2, 2)));

    // Rounding adds up to half a nanosecond, so this keeps each time within the uncertainty.
    double most = 1 - 0.5 / setup.timing_uncertainty_ns, shares[4];
    for (int k = 0; k < 4; k++) shares[k] = between(0, 1) < 0.5 ? -most : most;
    shoot_timed(&setup, arrow, hear_off_by(&setup, arrow, speed, shares));
  }
}

// README.md says how often a judge is called, after a click near a microphone in air that's steady.
static void try_calibrating(void) {
  enum { FEW = SOUNDS / 10 };
  archery_Setup setup = club;
  setup.speed_uncertainty_mm_per_s = 6000;
  archery_Target wide = target_for(&setup);
  archery_Position clicker = {600000, 600000};

  int calls = 0;
  for (int i = 0; i < FEW; i++) {
    double speed = some_speed(&setup);
    Spot offset = at_radius(between(0, 0.1));
    archery_IntArray4 click = hear_at(&setup, (Spot){600 + offset.x, 600 + offset.y}, speed);
    archery_TargetOrBadCalibration narrow = archery_Target_calibrate(&wide, &click, &clicker, 100);
    EXPECT(narrow.kind == archery_TargetOrBadCalibration_ok);
    int64_t slowest = archery_Target_slowest_speed_mm_per_s(&narrow.ok);
    int64_t fastest = archery_Target_fastest_speed_mm_per_s(&narrow.ok);
    EXPECT(337000 <= slowest && slowest <= speed && speed <= fastest && fastest <= 349000);
    EXPECT(fastest - slowest < 700);

    Spot arrow = anywhere_on_face(&setup);
    archery_IntArray4 times = hear_at(&setup, arrow, speed);
    archery_Shot shot = archery_Target_score(&narrow.ok, &times);
    int truth = true_score(&setup, arrow);
    EXPECT(shot.impact.is_some && shot.lowest_score <= truth && truth <= shot.highest_score);
    calls += shot.verdict == archery_Verdict_needs_judge;
  }
  puts("After calibrating:");
  expect_about("arrows judged", calls, FEW, 4.4);
}

// README.md's percentages of the arrows in the 10 ring that go to a judge, without an X ring and with one.
static const struct XCost {
  int64_t speed_uncertainty;
  double judged_without, judged_with;
} x_costs[] = {
  {.speed_uncertainty = 0, .judged_without = 2.3, .judged_with = 4.8},
  {.speed_uncertainty = 6000, .judged_without = 5.7, .judged_with = 10},
};

static void try_tens(struct XCost row) {
  enum { FEW = SOUNDS / 10 };
  archery_Setup plain = club, setup = club_with_xs();
  plain.speed_uncertainty_mm_per_s = setup.speed_uncertainty_mm_per_s = row.speed_uncertainty;

  int without = 0, with = 0;
  for (int i = 0; i < FEW; i++) {
    Spot arrow = at_radius(64 * sqrt(between(0, 1)));
    archery_IntArray4 times = hear(&setup, arrow);
    without += shoot_timed(&plain, arrow, times).verdict == archery_Verdict_needs_judge;
    with += shoot_timed(&setup, arrow, times).verdict == archery_Verdict_needs_judge;
  }
  printf("Arrows in the 10, give or take %lld mm/s:\n", (long long)row.speed_uncertainty);
  expect_about("judged with no X ring", without, FEW, row.judged_without);
  expect_about("judged with one", with, FEW, row.judged_with);
}

// Arrows beside the line of an X ring of any size are settled in time, on faces from 4 to 122 cm,
// with a range of 3% or none. Every other face has just one ring, so the line can be near the rim.
static void try_x_lines(void) {
  for (int i = 0; i < SOUNDS / 10; i++) {
    archery_Ring rings[10];
    archery_Setup setup = borderless(rings, llround(between(4000, 122000)));
    if (i % 2) setup.rings = (archery_RingSlice){rings + 9, 1};
    setup.x_ring_diameter_um = between(1, setup.rings.data[0].diameter_um);
    setup.timing_uncertainty_ns = between(0, 1) < 0.5 ? 1000 : 2000;
    setup.speed_uncertainty_mm_per_s = between(0, 1) < 0.5 ? 0 : 10290;
    place_on_rim(&setup, between(0, 2 * M_PI), M_PI / 2, M_PI / 6);

    double radius = (setup.x_ring_diameter_um + setup.shaft_diameter_um) / 2e3 + between(-2, 2);
    shoot(&setup, at_radius(fmin(radius, setup.face_diameter_um / 2e3)));
  }
}

// A target on which README.md says that nothing is cut short. Its microphones are on the rim of the
// rings or just outside it, and they're evenly spaced, or mirrored about the angle `turn`, or neither.
static archery_Setup promised_target(archery_Ring rings[10], double turn, bool is_axis_between) {
  archery_Setup setup = borderless(rings, between(0, 1) < 0.8 ? 122000 : llround(between(4000, 122000)));
  setup.timing_uncertainty_ns = llround(fmax(1000, fmin(2000, between(0, 3000))));
  setup.speed_uncertainty_mm_per_s = llround(fmax(0, fmin(10290, between(-5000, 35000))));
  if (between(0, 1) < 0.5) setup.x_ring_diameter_um = rings[0].diameter_um / 2;

  double radius = setup.face_diameter_um / 2.0 * fmax(1, between(0.95, 1.06)), style = between(0, 1);
  double a = style < 0.5 ? 0 : between(-M_PI / 6, M_PI / 6), b = style < 0.5 ? 0 : between(-M_PI / 6, M_PI / 6);
  double mirrored[2][4] = {{0, a, 0, -a}, {a, b, -b, -a}}, *skews = mirrored[is_axis_between];
  if (style >= 0.85) draw_skews(skews, M_PI / 6);
  place_on_circle(&setup, radius, turn + (is_axis_between ? M_PI / 4 : 0), M_PI / 2, skews);

  if (between(0, 1) < 0.5) setup.face_diameter_um += setup.face_diameter_um / 30;
  return setup;
}

// The search's grid makes an axis or a diagonal special, and so is an angle that's very near one.
static double any_turn(void) {
  double style = between(0, 1), on_grid = M_PI / 4 * (int)between(0, 8);
  return style < 0.4 ? on_grid : style < 0.7 ? on_grid + between(-0.001, 0.001) : between(0, 2 * M_PI);
}

static double slowest_to_settle;

static archery_Shot settle(const archery_Setup *setup, archery_IntArray4 times) {
  clock_t start = clock();
  archery_Shot shot = score(setup, times);
  slowest_to_settle = fmax(slowest_to_settle, (double)(clock() - start) / CLOCKS_PER_SEC);
  EXPECT(!shot.was_cut_short);

  // A search for the farthest point that runs out of work has no flag, but shows here.
  if (shot.verdict == archery_Verdict_clear && shot.score > 0) {
    EXPECT(shot.impact.value.uncertainty_um < setup->face_diameter_um / 10);
  }
  return shot;
}

static bool is_same_call(archery_Shot one, archery_Shot other) {
  return one.verdict == other.verdict && one.lowest_score == other.lowest_score
    && one.highest_score == other.highest_score && one.highest_is_x == other.highest_is_x;
}

// The work is longest where some place only just explains the timings, or only just fails to. So
// this moves one time by up to `ns`, and closes in on the nanosecond at which the answer changes.
// Every sound on the way has to be settled.
static void slide_to_edge(const archery_Setup *setup, archery_IntArray4 times, int k, int64_t ns) {
  archery_Shot first = settle(setup, times);
  int64_t same = times.data[k], changed = same + ns;
  while (llabs(changed - same) > 1) {
    times.data[k] = (same + changed) / 2;
    if (is_same_call(settle(setup, times), first)) same = times.data[k];
    else changed = times.data[k];
  }
}

// Behind a microphone, in line with another, the gap between their paths hardly changes from place
// to place. These sounds are there, on the face or off it, with that gap at a limit. One that's off
// the face at the fastest speed has nearly the times of an arrow that's on it at the slowest.
static void try_edges_behind_microphones(void) {
  for (int i = 0; i < SOUNDS / 100; i++) {
    archery_Ring rings[10];
    archery_Setup setup = promised_target(rings, any_turn(), false);
    int other = i % 5 ? 2 : 1, sign = i % 2 ? 1 : -1;
    Spot near = spot_of(setup.microphones.data[0]), far = spot_of(setup.microphones.data[other]);
    double behind = sign > 0 ? between(0, 0.02) : between(0.015, 0.032);
    Spot source = {near.x + behind * (near.x - far.x), near.y + behind * (near.y - far.y)};

    double shares[4] = {-sign, between(-0.5, 0.5), between(-0.5, 0.5), between(-0.5, 0.5)};
    shares[other] = sign;
    double speed = setup.sound_speed_mm_per_s - sign * setup.speed_uncertainty_mm_per_s;
    slide_to_edge(&setup, hear_off_by(&setup, source, speed, shares), other, sign * 512);
  }
  printf("The slowest sound behind a microphone took %.0f ms\n", slowest_to_settle * 1e3);
}

// Midway between two microphones, moving outward looks just like a change of speed, so the places
// that explain the timings make a strip. With the times early and late by turns, it's at its thinnest.
static void try_edges_between_microphones(void) {
  for (int i = 0; i < SOUNDS / 250; i++) {
    archery_Ring rings[10];
    double turn = any_turn(), sign = i % 2 ? 1 : -1;
    archery_Setup setup = promised_target(rings, turn, true);
    double radius = setup.face_diameter_um / 2e3 * (1 - between(0, 0.5) * between(0, 1));
    Spot source = {radius * cos(turn), radius * sin(turn)};

    double shares[4] = {sign, -sign, sign, -sign};
    archery_IntArray4 times = hear_off_by(&setup, source, some_speed(&setup), shares);
    times.data[0] += llround(sign * between(0, 12));
    slide_to_edge(&setup, times, 2, sign * 64);
  }
  printf("The slowest sound between two microphones took %.0f ms\n", slowest_to_settle * 1e3);
}

// This is the exception to rule 3 that README.md gives. It's a 3 on a face that's 20 m wide, midway
// between two microphones, and its times are as far out as they may be.
static void try_running_out_of_work(void) {
  archery_Ring rings[10];
  archery_Setup setup = borderless(rings, 2000000);
  setup.speed_uncertainty_mm_per_s = 10290;
  setup.microphones = (archery_PositionArray4){{{10000000, 0}, {0, 10000000}, {-10000000, 0}, {0, -10000000}}};
  archery_Shot shot = score(&setup, (archery_IntArray4){{20672953, 20676959, 47481626, 47485635}});
  EXPECT(shot.verdict == archery_Verdict_needs_judge && shot.was_cut_short);
  EXPECT(shot.lowest_score == 0 && shot.highest_score == 10);
}

// The fates that README.md's tables give, in percentages.
typedef struct { double rejected, wrong, judged; } Shares;

static void expect_fates(Fates fates, int of, Shares stated) {
  expect_about("rejected", fates.rejected, of, stated.rejected);
  expect_about("clear with the wrong score", fates.wrong, of, stated.wrong);
  expect_about("judged", fates.judged, of, stated.judged);
}

static Spot anywhere_in_rings(void) { return at_radius(610 * sqrt(between(0, 1))); }

// A face of 40 to 122 cm, in air from -10 to 40 C. Each microphone is from on the rim to half as far
// out again, and up to 30 degrees from evenly spaced. The clock is perfect, so that a rule for what
// to add to its uncertainty gets no help from it.
static archery_Setup any_target(archery_Ring rings[10]) {
  archery_Setup setup = borderless(rings, llround(between(40000, 122000)));
  setup.sound_speed_mm_per_s = 331300 + 600 * (between(0, 1) < 0.5 ? -10 : llround(between(-10, 40)));
  setup.timing_uncertainty_ns = 1;
  place_on_rim(&setup, between(0, 2 * M_PI), M_PI / 2, between(0, 1) < 0.5 ? 0 : M_PI / 6);
  for (int k = 0; k < 4; k++) {
    archery_Position *microphone = &setup.microphones.data[k];
    double scale = fmax(1, between(0.5, 1.5));
    *microphone = (archery_Position){llround(scale * microphone->x_um), llround(scale * microphone->y_um)};
  }
  return setup;
}

// Half of these are at the edge of the face, where it's nearest to a microphone.
static Spot any_arrow(const archery_Setup *setup) {
  if (between(0, 1) < 0.5) return anywhere_on_face(setup);
  Spot microphone = spot_of(setup->microphones.data[(int)between(0, 4)]);
  double scale = setup->face_diameter_um / 2e3 / hypot(microphone.x, microphone.y);
  return (Spot){scale * microphone.x, scale * microphone.y};
}

// The arrow's own place explains its times once this is added, and its shot allows for the truth.
static void expect_covered(archery_Setup setup, double added_ns, Spot arrow, archery_IntArray4 times) {
  setup.timing_uncertainty_ns += llround(added_ns);
  EXPECT(explains(&setup, arrow, times));
  shoot_timed(&setup, arrow, times);
}

// README.md's table for a wind that blows from left to right.
static const struct WindRow {
  double m_per_s;
  int64_t speed_uncertainty, added_ns;
  Shares shares;
} winds[] = {
  {.m_per_s = 1, .shares = {.rejected = 12, .wrong = 1.7, .judged = 1.8}},
  {.m_per_s = 3, .shares = {.rejected = 64, .wrong = 4.5, .judged = 0.8}},
  {.m_per_s = 3, .speed_uncertainty = 6000, .shares = {.rejected = 35, .wrong = 1.1, .judged = 10}},
  {.m_per_s = 1, .added_ns = 9200, .shares = {.rejected = 0, .wrong = 0, .judged = 17}},
  {.m_per_s = 3, .added_ns = 27600, .shares = {.rejected = 0, .wrong = 0, .judged = 45}},
  {.m_per_s = 5, .added_ns = 46000, .shares = {.rejected = 0, .wrong = 0, .judged = 73}},
};

static void try_wind(struct WindRow row) {
  enum { FEW = SOUNDS / 5 };
  archery_Setup setup = club_with_xs();
  setup.speed_uncertainty_mm_per_s = row.speed_uncertainty;
  setup.timing_uncertainty_ns += row.added_ns;

  Fates fates = {0};
  for (int i = 0; i < FEW; i++) {
    Spot arrow = anywhere_in_rings();
    count_fate(&fates, &setup, arrow, score(&setup, hear_in_wind(&club, arrow, (Wind){1000 * row.m_per_s, 0, 0})));
  }
  printf("A wind of %.0f m/s, give or take %lld mm/s, with %lld ns added:\n",
         row.m_per_s, (long long)row.speed_uncertainty, (long long)row.added_ns);
  expect_fates(fates, FEW, row.shares);
}

// README.md's rule is 10 ns for each m/s, and each millimetre from the centre to the farthest
// microphone. It's for winds of up to 15 m/s, from any direction.
static void try_rule_for_wind(void) {
  for (int i = 0; i < SOUNDS / 5; i++) {
    archery_Ring rings[10];
    archery_Setup setup = any_target(rings);
    double farthest = 0;
    for (int k = 0; k < 4; k++) farthest = fmax(farthest, distance(spot_of(setup.microphones.data[k]), (Spot){0, 0}));

    double m_per_s = fmin(15, between(0, 20)), tilt = i % 4 ? 0 : between(-M_PI / 2, M_PI / 2);
    Spot across = at_radius(1000 * m_per_s * cos(tilt)), arrow = any_arrow(&setup);
    Wind wind = {across.x, across.y, 1000 * m_per_s * sin(tilt)};
    expect_covered(setup, 10 * m_per_s * farthest, arrow, hear_in_wind(&setup, arrow, wind));
  }

  // The club target can do with a little less, at its own speed and in up to 5 m/s.
  archery_Setup perfect = club;
  perfect.timing_uncertainty_ns = 1;
  for (int i = 0; i < SOUNDS / 20; i++) {
    double m_per_s = fmin(5, between(0, 10));
    Spot across = at_radius(1000 * m_per_s), arrow = any_arrow(&perfect);
    expect_covered(perfect, 8000 * m_per_s, arrow, hear_in_wind(&perfect, arrow, (Wind){across.x, across.y, 0}));
  }
}

// README.md's table for echoes at two neighbouring microphones, in percentages.
static const struct EchoRow {
  double least_mm, most_mm;
  double not_rejected, wrong, false_xs;
} two_echoes[] = {
  {.least_mm = 20, .most_mm = 20, .not_rejected = 21, .wrong = 5.1, .false_xs = 0.07},
  {.least_mm = 50, .most_mm = 50, .not_rejected = 8.2, .wrong = 5.4, .false_xs = 0.17},
  {.least_mm = 100, .most_mm = 100, .not_rejected = 3.9, .wrong = 3.8, .false_xs = 0.19},
  {.least_mm = 300, .most_mm = 300, .not_rejected = 1.1, .wrong = 1, .false_xs = 0.07},
  {.least_mm = 20, .most_mm = 1000, .not_rejected = 0.32, .wrong = 0.27, .false_xs = 0.002},
};

static void try_two_echoes(struct EchoRow row) {
  archery_Setup setup = club_with_xs();
  Fates fates = {0};
  for (int i = 0; i < SOUNDS; i++) {
    Spot arrow = anywhere_in_rings();
    double one = between(row.least_mm, row.most_mm), other = between(row.least_mm, row.most_mm);
    count_fate(&fates, &setup, arrow, score(&setup, hear_two_echoes(&setup, arrow, one, other)));
  }
  printf("Two echoes that are %.0f to %.0f mm longer:\n", row.least_mm, row.most_mm);
  expect_about("not rejected", SOUNDS - fates.rejected, SOUNDS, row.not_rejected);
  expect_about("clear with the wrong score", fates.wrong, SOUNDS, row.wrong);
  expect_about("wrongly a clear X", fates.false_xs, SOUNDS, row.false_xs);
}

static void try_xs_from_in_front(void) {
  archery_Setup setup = club_with_xs();
  int xs = 0;
  for (int i = 0; i < SOUNDS / 5; i++) xs += is_clear_x(score(&setup, hear_from_in_front(&setup)));
  puts("Sounds from 18 m in front:");
  expect_about("a clear X", xs, SOUNDS / 5, 32);
}

// README.md's table for microphones that are in front of the face.
static const struct FrameRow {
  Layout layout;
  double ahead_mm;
  int64_t added_ns;
  Shares shares;
} frames[] = {
  {.layout = CORNERS, .ahead_mm = 30, .shares = {.rejected = 0, .wrong = 0.01, .judged = 2.5}},
  {.layout = CORNERS, .ahead_mm = 30, .added_ns = 2600, .shares = {.rejected = 0, .wrong = 0, .judged = 6.3}},
  {.layout = CORNERS, .ahead_mm = 100, .shares = {.rejected = 5, .wrong = 2.9, .judged = 2.2}},
  {.layout = CORNERS, .ahead_mm = 100, .added_ns = 27200, .shares = {.rejected = 0, .wrong = 0, .judged = 44}},
  {.layout = DIAMOND, .ahead_mm = 30, .shares = {.rejected = 0.7, .wrong = 0.2, .judged = 2.9}},
  {.layout = DIAMOND, .ahead_mm = 30, .added_ns = 38100, .shares = {.rejected = 0, .wrong = 0, .judged = 74}},
};

static void try_frame(struct FrameRow row) {
  enum { FEW = SOUNDS / 5 };
  archery_Setup real = club_with_xs();
  real.microphones = microphones_in(row.layout);
  archery_Setup setup = real;
  setup.timing_uncertainty_ns += row.added_ns;

  Fates fates = {0};
  double ahead[4] = {row.ahead_mm, row.ahead_mm, row.ahead_mm, row.ahead_mm};
  for (int i = 0; i < FEW; i++) {
    Spot arrow = anywhere_in_rings();
    count_fate(&fates, &setup, arrow, score(&setup, hear_ahead(&real, arrow, ahead)));
  }
  printf("Microphones %.0f mm in front, with %lld ns added:\n", row.ahead_mm, (long long)row.added_ns);
  expect_fates(fates, FEW, row.shares);
}

// README.md's rule is 1,600 ns for each millimetre by which the shortest path is made longer. The
// microphones are up to 30 cm from the plane, and on every other target each has its own distance.
static void try_rule_for_frames(void) {
  for (int i = 0; i < SOUNDS / 5; i++) {
    archery_Ring rings[10];
    archery_Setup setup = any_target(rings);
    double most = pow(300, between(0, 1)), ahead[4], gap = INFINITY;
    for (int k = 0; k < 4; k++) {
      ahead[k] = i % 2 ? most : most * fmax(-1, fmin(1, between(-2, 2)));
      gap = fmin(gap, distance(spot_of(setup.microphones.data[k]), (Spot){0, 0}) - setup.face_diameter_um / 2e3);
    }

    gap = fmax(0, gap - setup.shaft_diameter_um / 2e3);
    Spot arrow = any_arrow(&setup);
    expect_covered(setup, 1600 * (hypot(gap, most) - gap), arrow, hear_ahead(&setup, arrow, ahead));
  }
}

static void try_bad_input(void) {
  archery_Setup blank = {0};
  EXPECT(archery_Target_new(&blank).kind == archery_TargetOrBadSetup_failed);
  EXPECT(score(&club, (archery_IntArray4){{INT64_MIN, INT64_MAX, 0, -1}}).verdict == archery_Verdict_rejected);
}

static void try_ranges(void) {
  for (size_t i = 0; i < COUNT(range_costs); i++) try_range(range_costs[i]);
  try_rims_with_a_range();
  try_calibrating();
  try_best_fits();
  try_extremes(30, true);
  try_confidence((Rims){.least_degrees = 60, .most_degrees = 90, .speed_uncertainty = 6000});
  try_running_out_of_work();
}

// The wrong scores that README.md warns of, and its rules for avoiding them.
static void try_warnings(void) {
  for (size_t i = 0; i < COUNT(winds); i++) try_wind(winds[i]);
  try_rule_for_wind();

  for (size_t i = 0; i < COUNT(two_echoes); i++) try_two_echoes(two_echoes[i]);
  try_xs_from_in_front();

  for (size_t i = 0; i < COUNT(frames); i++) try_frame(frames[i]);
  try_rule_for_frames();
}

static void try_basics(void) {
  try_bad_input();
  clock_t start = clock();
  try_arrows(&club);
  printf("An arrow takes %.0f us\n", 1e6 * (clock() - start) / CLOCKS_PER_SEC / SOUNDS);

  try_layout(CORNERS, "corners");
  try_layout(DIAMOND, "diamond");
  try_layout(LOPSIDED, "lopsided");
}

static void try_other_targets(void) {
  try_rims();
  try_extremes(300, false);
  try_bunches();
  try_confidence((Rims){.least_degrees = 30, .most_degrees = 90});
  try_confidence((Rims){.least_degrees = 5, .most_degrees = 30});
  for (size_t i = 0; i < COUNT(x_costs); i++) try_tens(x_costs[i]);
  try_x_lines();
}

// The trials are in parts, so that they can run side by side.
int main(int count, char **arguments) {
  EXPECT(count == 2);
  if (strcmp(arguments[1], "basics") == 0) try_basics();
  else if (strcmp(arguments[1], "targets") == 0) try_other_targets();
  else if (strcmp(arguments[1], "ranges") == 0) try_ranges();
  else if (strcmp(arguments[1], "behind") == 0) try_edges_behind_microphones();
  else if (strcmp(arguments[1], "between") == 0) try_edges_between_microphones();
  else if (strcmp(arguments[1], "warnings") == 0) try_warnings();
  else EXPECT(!"the argument names a part");
}
