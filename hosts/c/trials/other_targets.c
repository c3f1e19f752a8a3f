// Faces of other sizes, microphones on the rim or in a bunch, and X rings.
#include "any_speed.h"

// Faces from 2 to 122 cm with no border, timed to between 10 ns and 50 us. The microphones are right
// on the rim, and up to 30 degrees from evenly spaced. Every other arrow lands beside one of them.
static void try_rims(void) {
  for (int i = 0; i < SOUNDS; i++) {
    archery_Ring rings[10];
    archery_Setup setup = borderless(rings, llround(2000 * pow(61, between(0, 1))));
    setup.timing_uncertainty_ns = llround(10 * pow(5000, between(0, 1)));
    double turn = between(0, 2 * M_PI), skew = between(0, 1) < 0.5 ? 0 : M_PI / 6;
    place_on_rim(&setup, turn, M_PI / 2, skew);

    Spot arrow = anywhere_on_face(&setup);
    if (i % 2) arrow = beside_microphone(&setup, i / 2 % 4);
    shoot(&setup, arrow);
  }
}

// Faces from 20 to 122 cm, timed to between 1 ns and 5 us, with the microphones from 2 to 90 degrees
// apart. `shoot` expects each arrow to be settled, so a judge only sees those that are in doubt.
static void try_bunches(void) {
  for (int i = 0; i < SOUNDS / 10; i++) {
    archery_Ring rings[10];
    archery_Setup setup = borderless(rings, llround(between(20000, 122000)));
    setup.timing_uncertainty_ns = llround(pow(5000, between(0, 1)));
    double gap = M_PI / 90 * pow(45, between(0, 1));
    place_on_rim(&setup, between(0, 2 * M_PI), gap, 0.3 * gap);
    shoot(&setup, anywhere_on_face(&setup));
  }
}

// README.md's percentages of the arrows in the 10 ring that go to a judge, without an X ring and with one.
static const struct XCost {
  int64_t speed_uncertainty;
  double judged_without, judged_with;
} x_costs[] = {
  {.speed_uncertainty = 0, .judged_without = 2.3, .judged_with = 4.8},
  {.speed_uncertainty = 6000, .judged_without = 5.7, .judged_with = 10},
};

static void try_tens(struct XCost row) {
  enum { FEW = SOUNDS / 10 };
  archery_Setup plain = club, setup = club_with_xs();
  plain.speed_uncertainty_mm_per_s = setup.speed_uncertainty_mm_per_s = row.speed_uncertainty;

  int without = 0, with = 0;
  for (int i = 0; i < FEW; i++) {
    Spot arrow = at_radius(64 * sqrt(between(0, 1)));
    archery_IntArray4 times = hear(&setup, arrow);
    without += shoot_timed(&plain, arrow, times).verdict == archery_Verdict_needs_judge;
    with += shoot_timed(&setup, arrow, times).verdict == archery_Verdict_needs_judge;
  }
  printf("Arrows in the 10, give or take %lld mm/s:\n", (long long)row.speed_uncertainty);
  expect_about("judged with no X ring", without, FEW, row.judged_without);
  expect_about("judged with one", with, FEW, row.judged_with);
}

// Arrows beside the line of an X ring of any size are settled in time, on faces from 4 to 122 cm,
// with a range of 3% or none. Every other face has just one ring, so the line can be near the rim.
static void try_x_lines(void) {
  for (int i = 0; i < SOUNDS / 10; i++) {
    archery_Ring rings[10];
    archery_Setup setup = borderless(rings, llround(between(4000, 122000)));
    if (i % 2) setup.rings = (archery_RingSlice){rings + 9, 1};
    setup.x_ring_diameter_um = between(1, setup.rings.data[0].diameter_um);
    setup.timing_uncertainty_ns = between(0, 1) < 0.5 ? 1000 : 2000;
    setup.speed_uncertainty_mm_per_s = between(0, 1) < 0.5 ? 0 : 10290;
    place_on_rim(&setup, between(0, 2 * M_PI), M_PI / 2, M_PI / 6);

    double radius = (setup.x_ring_diameter_um + setup.shaft_diameter_um) / 2e3 + between(-2, 2);
    shoot(&setup, at_radius(fmin(radius, setup.face_diameter_um / 2e3)));
  }
}

int main(void) {
  try_rims();
  try_extremes(300, false);
  try_bunches();
  try_confidence((Rims){.least_degrees = 30, .most_degrees = 90});
  try_confidence((Rims){.least_degrees = 5, .most_degrees = 30});
  for (size_t i = 0; i < COUNT(x_costs); i++) try_tens(x_costs[i]);
  try_x_lines();
}
