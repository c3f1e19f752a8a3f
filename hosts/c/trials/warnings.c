// The wrong scores that README.md warns of, and its rules for avoiding them.
#include "checks.h"
#include "targets.h"

// The fates that README.md's tables give, in percentages.
typedef struct { double rejected, wrong, judged; } Shares;

static void expect_fates(Fates fates, int of, Shares stated) {
  expect_about("rejected", fates.rejected, of, stated.rejected);
  expect_about("clear with the wrong score", fates.wrong, of, stated.wrong);
  expect_about("judged", fates.judged, of, stated.judged);
}

static Spot anywhere_in_rings(void) { return at_radius(610 * sqrt(between(0, 1))); }

// A face of 40 to 122 cm, in air from -10 to 40 C. Each microphone is from on the rim to half as far
// out again, and up to 30 degrees from evenly spaced. The clock is perfect, so that a rule for what
// to add to its uncertainty gets no help from it.
static archery_Setup any_target(archery_Ring rings[10]) {
  archery_Setup setup = borderless(rings, llround(between(40000, 122000)));
  setup.sound_speed_mm_per_s = 331300 + 600 * (between(0, 1) < 0.5 ? -10 : llround(between(-10, 40)));
  setup.timing_uncertainty_ns = 1;
  place_on_rim(&setup, between(0, 2 * M_PI), M_PI / 2, between(0, 1) < 0.5 ? 0 : M_PI / 6);
  for (int k = 0; k < 4; k++) {
    archery_Position *microphone = &setup.microphones.data[k];
    double scale = fmax(1, between(0.5, 1.5));
    *microphone = (archery_Position){llround(scale * microphone->x_um), llround(scale * microphone->y_um)};
  }
  return setup;
}

// Half of these are at the edge of the face, where it's nearest to a microphone.
static Spot any_arrow(const archery_Setup *setup) {
  if (between(0, 1) < 0.5) return anywhere_on_face(setup);
  Spot microphone = spot_of(setup->microphones.data[(int)between(0, 4)]);
  double scale = setup->face_diameter_um / 2e3 / hypot(microphone.x, microphone.y);
  return (Spot){scale * microphone.x, scale * microphone.y};
}

// The arrow's own place explains its times once this is added, and its shot allows for the truth.
static void expect_covered(archery_Setup setup, double added_ns, Spot arrow, archery_IntArray4 times) {
  setup.timing_uncertainty_ns += llround(added_ns);
  EXPECT(explains(&setup, arrow, times));
  shoot_timed(&setup, arrow, times);
}

// README.md's table for a wind that blows from left to right.
static const struct WindRow {
  double m_per_s;
  int64_t speed_uncertainty, added_ns;
  Shares shares;
} winds[] = {
  {.m_per_s = 1, .shares = {.rejected = 12, .wrong = 1.7, .judged = 1.8}},
  {.m_per_s = 3, .shares = {.rejected = 64, .wrong = 4.5, .judged = 0.8}},
  {.m_per_s = 3, .speed_uncertainty = 6000, .shares = {.rejected = 35, .wrong = 1.1, .judged = 10}},
  {.m_per_s = 1, .added_ns = 9200, .shares = {.rejected = 0, .wrong = 0, .judged = 17}},
  {.m_per_s = 3, .added_ns = 27600, .shares = {.rejected = 0, .wrong = 0, .judged = 45}},
  {.m_per_s = 5, .added_ns = 46000, .shares = {.rejected = 0, .wrong = 0, .judged = 73}},
};

static void try_wind(struct WindRow row) {
  enum { FEW = SOUNDS / 5 };
  archery_Setup setup = club_with_xs();
  setup.speed_uncertainty_mm_per_s = row.speed_uncertainty;
  setup.timing_uncertainty_ns += row.added_ns;

  Fates fates = {0};
  for (int i = 0; i < FEW; i++) {
    Spot arrow = anywhere_in_rings();
    count_fate(&fates, &setup, arrow, score(&setup, hear_in_wind(&club, arrow, (Wind){1000 * row.m_per_s, 0, 0})));
  }
  printf("A wind of %.0f m/s, give or take %lld mm/s, with %lld ns added:\n",
         row.m_per_s, (long long)row.speed_uncertainty, (long long)row.added_ns);
  expect_fates(fates, FEW, row.shares);
}

// README.md's rule is 10 ns for each m/s, and each millimetre from the centre to the farthest
// microphone. It's for winds of up to 15 m/s, from any direction.
static void try_rule_for_wind(void) {
  for (int i = 0; i < SOUNDS / 5; i++) {
    archery_Ring rings[10];
    archery_Setup setup = any_target(rings);
    double farthest = 0;
    for (int k = 0; k < 4; k++) farthest = fmax(farthest, distance(spot_of(setup.microphones.data[k]), (Spot){0, 0}));

    double m_per_s = fmin(15, between(0, 20)), tilt = i % 4 ? 0 : between(-M_PI / 2, M_PI / 2);
    Spot across = at_radius(1000 * m_per_s * cos(tilt)), arrow = any_arrow(&setup);
    Wind wind = {across.x, across.y, 1000 * m_per_s * sin(tilt)};
    expect_covered(setup, 10 * m_per_s * farthest, arrow, hear_in_wind(&setup, arrow, wind));
  }

  // The club target can do with a little less, at its own speed and in up to 5 m/s.
  archery_Setup perfect = club;
  perfect.timing_uncertainty_ns = 1;
  for (int i = 0; i < SOUNDS / 20; i++) {
    double m_per_s = fmin(5, between(0, 10));
    Spot across = at_radius(1000 * m_per_s), arrow = any_arrow(&perfect);
    expect_covered(perfect, 8000 * m_per_s, arrow, hear_in_wind(&perfect, arrow, (Wind){across.x, across.y, 0}));
  }
}

// README.md's table for echoes at two neighbouring microphones, in percentages.
static const struct EchoRow {
  double least_mm, most_mm;
  double not_rejected, wrong, false_xs;
} two_echoes[] = {
  {.least_mm = 20, .most_mm = 20, .not_rejected = 21, .wrong = 5.1, .false_xs = 0.07},
  {.least_mm = 50, .most_mm = 50, .not_rejected = 8.2, .wrong = 5.4, .false_xs = 0.17},
  {.least_mm = 100, .most_mm = 100, .not_rejected = 3.9, .wrong = 3.8, .false_xs = 0.19},
  {.least_mm = 300, .most_mm = 300, .not_rejected = 1.1, .wrong = 1, .false_xs = 0.07},
  {.least_mm = 20, .most_mm = 1000, .not_rejected = 0.32, .wrong = 0.27, .false_xs = 0.002},
};

static void try_two_echoes(struct EchoRow row) {
  archery_Setup setup = club_with_xs();
  Fates fates = {0};
  for (int i = 0; i < SOUNDS; i++) {
    Spot arrow = anywhere_in_rings();
    double one = between(row.least_mm, row.most_mm), other = between(row.least_mm, row.most_mm);
    count_fate(&fates, &setup, arrow, score(&setup, hear_two_echoes(&setup, arrow, one, other)));
  }
  printf("Two echoes that are %.0f to %.0f mm longer:\n", row.least_mm, row.most_mm);
  expect_about("not rejected", SOUNDS - fates.rejected, SOUNDS, row.not_rejected);
  expect_about("clear with the wrong score", fates.wrong, SOUNDS, row.wrong);
  expect_about("wrongly a clear X", fates.false_xs, SOUNDS, row.false_xs);
}

static void try_xs_from_in_front(void) {
  archery_Setup setup = club_with_xs();
  int xs = 0;
  for (int i = 0; i < SOUNDS / 5; i++) xs += is_clear_x(score(&setup, hear_from_in_front(&setup)));
  puts("Sounds from 18 m in front:");
  expect_about("a clear X", xs, SOUNDS / 5, 32);
}

// README.md's table for microphones that are in front of the face.
static const struct FrameRow {
  Layout layout;
  double ahead_mm;
  int64_t added_ns;
  Shares shares;
} frames[] = {
  {.layout = CORNERS, .ahead_mm = 30, .shares = {.rejected = 0, .wrong = 0.01, .judged = 2.5}},
  {.layout = CORNERS, .ahead_mm = 30, .added_ns = 2600, .shares = {.rejected = 0, .wrong = 0, .judged = 6.3}},
  {.layout = CORNERS, .ahead_mm = 100, .shares = {.rejected = 5, .wrong = 2.9, .judged = 2.2}},
  {.layout = CORNERS, .ahead_mm = 100, .added_ns = 27200, .shares = {.rejected = 0, .wrong = 0, .judged = 44}},
  {.layout = DIAMOND, .ahead_mm = 30, .shares = {.rejected = 0.7, .wrong = 0.2, .judged = 2.9}},
  {.layout = DIAMOND, .ahead_mm = 30, .added_ns = 38100, .shares = {.rejected = 0, .wrong = 0, .judged = 74}},
};

static void try_frame(struct FrameRow row) {
  enum { FEW = SOUNDS / 5 };
  archery_Setup real = club_with_xs();
  real.microphones = microphones_in(row.layout);
  archery_Setup setup = real;
  setup.timing_uncertainty_ns += row.added_ns;

  Fates fates = {0};
  double ahead[4] = {row.ahead_mm, row.ahead_mm, row.ahead_mm, row.ahead_mm};
  for (int i = 0; i < FEW; i++) {
    Spot arrow = anywhere_in_rings();
    count_fate(&fates, &setup, arrow, score(&setup, hear_ahead(&real, arrow, ahead)));
  }
  printf("Microphones %.0f mm in front, with %lld ns added:\n", row.ahead_mm, (long long)row.added_ns);
  expect_fates(fates, FEW, row.shares);
}

// README.md's rule is 1,600 ns for each millimetre by which the shortest path is made longer. The
// microphones are up to 30 cm from the plane, and on every other target each has its own distance.
static void try_rule_for_frames(void) {
  for (int i = 0; i < SOUNDS / 5; i++) {
    archery_Ring rings[10];
    archery_Setup setup = any_target(rings);
    double most = pow(300, between(0, 1)), ahead[4], gap = INFINITY;
    for (int k = 0; k < 4; k++) {
      ahead[k] = i % 2 ? most : most * fmax(-1, fmin(1, between(-2, 2)));
      gap = fmin(gap, distance(spot_of(setup.microphones.data[k]), (Spot){0, 0}) - setup.face_diameter_um / 2e3);
    }

    gap = fmax(0, gap - setup.shaft_diameter_um / 2e3);
    Spot arrow = any_arrow(&setup);
    expect_covered(setup, 1600 * (hypot(gap, most) - gap), arrow, hear_ahead(&setup, arrow, ahead));
  }
}

int main(void) {
  for (size_t i = 0; i < COUNT(winds); i++) try_wind(winds[i]);
  try_rule_for_wind();

  for (size_t i = 0; i < COUNT(two_echoes); i++) try_two_echoes(two_echoes[i]);
  try_xs_from_in_front();

  for (size_t i = 0; i < COUNT(frames); i++) try_frame(frames[i]);
  try_rule_for_frames();
}
