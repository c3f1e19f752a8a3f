// The trials that are run both at one speed and with a range.
#ifndef ANY_SPEED_H
#define ANY_SPEED_H
#include <time.h>
#include "checks.h"
#include "targets.h"

// How far apart the microphones are on the rim, and how well the speed is known.
typedef struct {
  double least_degrees, most_degrees;
  int64_t speed_uncertainty;
} Rims;

// Whatever the layout, doubtful scores are right about as often as their confidence says. That's
// checked for each band of confidence, so that errors each way can't cancel. The arrows land all
// over the searched square, since the confidence favours no part of it.
static inline void try_confidence(Rims rims) {
  enum { BANDS = 4 };
  int shots[BANDS] = {0}, promised[BANDS] = {0}, right[BANDS] = {0};
  for (int judged = 0; judged < SOUNDS / 10;) {
    archery_Ring rings[10];
    archery_Setup setup = borderless(rings, llround(between(40000, 122000)));
    setup.timing_uncertainty_ns = llround(500 * pow(40, between(0, 1)));
    setup.speed_uncertainty_mm_per_s = rims.speed_uncertainty;
    double gap = between(rims.least_degrees, rims.most_degrees) * M_PI / 180;
    place_on_rim(&setup, between(0, 2 * M_PI), gap, 0.45 * gap);

    double reach = (setup.face_diameter_um + setup.shaft_diameter_um) / 1e3, x = between(-reach, reach);
    Spot arrow = {x, between(-reach, reach)};
    archery_Shot shot = score(&setup, hear(&setup, arrow));
    if (shot.verdict != archery_Verdict_needs_judge) continue;
    int band = shot.confidence_percent * BANDS / 100;
    judged++;
    shots[band]++;
    promised[band] += shot.confidence_percent;
    right[band] += 100 * (shot.score == true_score(&setup, arrow));
  }

  printf("Confidence, with microphones %.0f to %.0f degrees apart, give or take %lld mm/s:\n",
         rims.least_degrees, rims.most_degrees, (long long)rims.speed_uncertainty);
  for (int band = 0; band < BANDS; band++) {
    EXPECT(shots[band] >= 50);
    double said = 1.0 * promised[band] / shots[band], was = 1.0 * right[band] / shots[band];
    printf("  %d shots were said to be %.0f%% sure, and %.0f%% were right\n", shots[band], said, was);

    // This allows three standard deviations for sampling, and 1 for rounding down.
    EXPECT(fabs(said - was) <= 1 + 3 * sqrt(said * (100 - said) / shots[band]));
  }
}

// The slowest setups: the largest numbers, every ring, and microphones that can tell almost nothing.
static inline void try_extremes(int count, bool has_range) {
  archery_Ring rings[archery_max_rings];
  for (int i = 0; i < archery_max_rings; i++) {
    rings[i] = (archery_Ring){archery_max_length_um / archery_max_rings * (i + 1), UINT16_MAX - i};
  }

  double slowest = 0;
  for (int i = 0; i < count; i++) {
    archery_Setup setup = club;
    setup.rings = (archery_RingSlice){rings, archery_max_rings};
    setup.face_diameter_um = archery_max_length_um;
    setup.shaft_diameter_um = llround(pow(archery_max_length_um, between(0, 1)));
    setup.sound_speed_mm_per_s = llround(pow(archery_max_sound_speed_mm_per_s, between(0, 1)));
    setup.timing_uncertainty_ns = llround(pow(archery_max_timing_uncertainty_ns, between(0, 1)));
    if (has_range) {
      int64_t speed = setup.sound_speed_mm_per_s;
      setup.speed_uncertainty_mm_per_s = fmin(pow(speed, between(0.5, 1)) - 1, archery_max_sound_speed_mm_per_s - speed);
    }
    int64_t reach = llround(pow(archery_max_length_um, between(0, 1)));
    setup.microphones = (archery_PositionArray4){{{reach, 0}, {-reach, 0}, {0, reach}, {reach, reach}}};

    Spot arrow = at_radius(between(0, archery_max_length_um / 2e3));
    archery_IntArray4 times = hear(&setup, arrow);
    clock_t start = clock();
    archery_Shot shot = score(&setup, times);
    slowest = fmax(slowest, (double)(clock() - start) / CLOCKS_PER_SEC);
    EXPECT(shot.verdict != archery_Verdict_rejected);
    EXPECT(shot.lowest_score <= true_score(&setup, arrow) && true_score(&setup, arrow) <= shot.highest_score);
  }
  printf("The slowest shot on an extreme setup%s took %.0f ms\n", has_range ? " with a range" : "", slowest * 1e3);
}
#endif
