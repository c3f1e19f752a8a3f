// A simulated range, which stands in for the firmware's sound detection. Its lengths are in
// millimetres. It works out the truth in doubles, and asks the library for none of it.
#ifndef RANGE_H
#define RANGE_H
#include <math.h>
#include "archery.h"

// README.md's club target, without its X ring.
static const archery_Ring club_rings[] = {
  {.diameter_um = 122000, .points = 10}, {.diameter_um = 244000, .points = 9},
  {.diameter_um = 366000, .points = 8},  {.diameter_um = 488000, .points = 7},
  {.diameter_um = 610000, .points = 6},  {.diameter_um = 732000, .points = 5},
  {.diameter_um = 854000, .points = 4},  {.diameter_um = 976000, .points = 3},
  {.diameter_um = 1098000, .points = 2}, {.diameter_um = 1220000, .points = 1},
};

static const archery_Setup club = {
  .microphones = {{{650000, 650000}, {-650000, 650000}, {-650000, -650000}, {650000, -650000}}},
  .sound_speed_mm_per_s = 343000,
  .timing_uncertainty_ns = 2000,
  .rings = {club_rings, 10},
  .face_diameter_um = 1260000,
  .shaft_diameter_um = 6000,
  .speed_uncertainty_mm_per_s = 0,
};

// The same, with its X ring.
static inline archery_Setup club_with_xs(void) {
  archery_Setup setup = club;
  setup.x_ring_diameter_um = 61000;
  return setup;
}

typedef struct { double x, y; } Spot;

// A number from `low` to `high`, by SplitMix64, so that each run is the same.
static inline double between(double low, double high) {
  static uint64_t state;
  uint64_t z = state += 0x9e3779b97f4a7c15;
  z = (z ^ z >> 30) * 0xbf58476d1ce4e5b9;
  z = (z ^ z >> 27) * 0x94d049bb133111eb;
  return low + (high - low) * ((z ^ z >> 31) >> 11) * 0x1p-53;
}

static inline Spot at_radius(double radius) {
  double angle = between(0, 2 * M_PI);
  return (Spot){radius * cos(angle), radius * sin(angle)};
}

// Where an archer's arrow lands, with this standard deviation on each axis.
static inline Spot aim(double spread) { return at_radius(spread * sqrt(-2 * log(between(1e-9, 1)))); }

static inline Spot spot_of(archery_Position p) { return (Spot){p.x_um / 1e3, p.y_um / 1e3}; }
static inline double distance(Spot a, Spot b) { return hypot(a.x - b.x, a.y - b.y); }

static inline bool touches(const archery_Setup *setup, Spot arrow, int64_t diameter_um) {
  return hypot(arrow.x, arrow.y) <= (diameter_um + setup->shaft_diameter_um) / 2e3;
}

static inline int true_score(const archery_Setup *setup, Spot arrow) {
  for (size_t i = 0; i < setup->rings.size; i++) {
    if (touches(setup, arrow, setup->rings.data[i].diameter_um)) return setup->rings.data[i].points;
  }
  return 0;
}

static inline bool is_true_x(const archery_Setup *setup, Spot arrow) {
  return setup->x_ring_diameter_um > 0 && touches(setup, arrow, setup->x_ring_diameter_um);
}

// The times at which the microphones hear a sound that travels at this speed, with timing jitter.
static inline archery_IntArray4 hear_at(const archery_Setup *setup, Spot source, double mm_per_s) {
  archery_IntArray4 times;
  int64_t start = (int64_t)between(0, 1e15);
  double jitter = setup->timing_uncertainty_ns - 0.5;  // Rounding adds the other half.
  for (int i = 0; i < 4; i++) {
    double ns = distance(source, spot_of(setup->microphones.data[i])) / mm_per_s * 1e9;
    times.data[i] = start + llround(ns + between(-jitter, jitter));
  }
  return times;
}

// Any speed in the setup's range.
static inline double some_speed(const archery_Setup *setup) {
  int64_t spread = setup->speed_uncertainty_mm_per_s;
  return setup->sound_speed_mm_per_s + (spread ? between(-spread, spread) : 0);
}

static inline archery_IntArray4 hear(const archery_Setup *setup, Spot source) {
  return hear_at(setup, source, some_speed(setup));
}

// Each time is late by its share of the uncertainty, from -1 to 1, before it's rounded.
static inline archery_IntArray4 hear_off_by(const archery_Setup *setup, Spot source, double mm_per_s, const double shares[4]) {
  archery_IntArray4 times;
  for (int i = 0; i < 4; i++) {
    double ns = distance(source, spot_of(setup->microphones.data[i])) / mm_per_s * 1e9;
    times.data[i] = llround(ns + shares[i] * setup->timing_uncertainty_ns);
  }
  return times;
}

// The times of a sound whose paths are this much longer than the straight ones across the face.
static inline archery_IntArray4 hear_longer(const archery_Setup *setup, Spot source, double mm_per_s, const double mm[4]) {
  archery_IntArray4 times = hear_at(setup, source, mm_per_s);
  for (int i = 0; i < 4; i++) times.data[i] += llround(mm[i] / mm_per_s * 1e9);
  return times;
}

// Each microphone is this far in front of the face, or behind it if that's negative.
static inline archery_IntArray4 hear_ahead(const archery_Setup *setup, Spot source, const double mm[4]) {
  double longer[4];
  for (int i = 0; i < 4; i++) {
    double across = distance(source, spot_of(setup->microphones.data[i]));
    longer[i] = hypot(across, mm[i]) - across;
  }
  return hear_longer(setup, source, some_speed(setup), longer);
}

// In millimetres per second. It blows across the face in x and y, and toward the archer in z.
typedef struct { double x, y, z; } Wind;

// The sound spreads out from a centre that drifts with the wind.
static inline archery_IntArray4 hear_in_wind(const archery_Setup *setup, Spot source, Wind wind) {
  double speed = setup->sound_speed_mm_per_s, longer[4];
  double squares = speed * speed - wind.x * wind.x - wind.y * wind.y - wind.z * wind.z;
  for (int i = 0; i < 4; i++) {
    Spot microphone = spot_of(setup->microphones.data[i]);
    double path = distance(source, microphone);
    double along = wind.x * (microphone.x - source.x) + wind.y * (microphone.y - source.y);
    longer[i] = speed * (sqrt(along * along + squares * path * path) - along) / squares - path;
  }
  return hear_longer(setup, source, speed, longer);
}

// One microphone misses the direct sound, and hears an echo whose path is this much longer.
static inline archery_IntArray4 hear_late(const archery_Setup *setup, Spot source, double least, double most) {
  double speed = some_speed(setup);
  archery_IntArray4 times = hear_at(setup, source, speed);
  int late = (int)between(0, 4);
  times.data[late] += llround(between(least, most) / speed * 1e9);
  return times;
}

static inline archery_IntArray4 hear_with_echo(const archery_Setup *setup, Spot source) {
  return hear_late(setup, source, 20, 1000);
}

// Two neighbours among the microphones each hear an echo, whose paths are this much longer.
static inline archery_IntArray4 hear_two_echoes(const archery_Setup *setup, Spot source, double one_mm, double other_mm) {
  double longer[4] = {0};
  int first = (int)between(0, 4);
  longer[first] = one_mm;
  longer[(first + 1) % 4] = other_mm;
  return hear_longer(setup, source, some_speed(setup), longer);
}

// Somewhere on one of the stand's legs, below the frame.
static inline Spot on_the_stand(void) {
  double side = between(0, 1) < 0.5 ? -1 : 1;
  double x = side * between(400, 650);
  return (Spot){x, between(-1300, -700)};
}

// A knock is heard through the air, or else through the wood, which is ten times as fast.
static inline archery_IntArray4 hear_knock_in_air(const archery_Setup *setup) {
  return hear(setup, on_the_stand());
}

static inline archery_IntArray4 hear_knock_in_wood(const archery_Setup *setup) {
  return hear_at(setup, on_the_stand(), 3500000);
}

// A knock through the wood, 0.7 to 1.3 m below the centre and up to this far from the centre line.
static inline archery_IntArray4 hear_knock_below(const archery_Setup *setup, double reach) {
  double x = between(-reach, reach);
  return hear_at(setup, (Spot){x, between(-1300, -700)}, 3500000);
}

// A sound on the shooting line, 18 m in front of the face and up to 1 m off its axis each way.
static inline archery_IntArray4 hear_from_in_front(const archery_Setup *setup) {
  double x = between(-1000, 1000);
  Spot opposite = {x, between(-1000, 1000)};
  return hear_ahead(setup, opposite, (double[4]){18000, 18000, 18000, 18000});
}
#endif
