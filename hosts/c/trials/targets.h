// The targets that the trials shoot at, and where their arrows land.
#ifndef TARGETS_H
#define TARGETS_H
#include "../range.h"

typedef enum { CORNERS, DIAMOND, LOPSIDED, LAYOUTS } Layout;

static inline archery_PositionArray4 microphones_in(Layout layout) {
  const archery_PositionArray4 layouts[LAYOUTS] = {
    [CORNERS] = club.microphones,
    [DIAMOND] = {{{640000, 0}, {0, 640000}, {-640000, 0}, {0, -640000}}},
    [LOPSIDED] = {{{700000, 300000}, {-500000, -600000}, {-650000, 350000}, {450000, -600000}}},
  };
  return layouts[layout];
}

// Ten rings on a face with no border. The setup borrows `rings`.
static inline archery_Setup borderless(archery_Ring rings[10], int64_t step_um) {
  for (int k = 0; k < 10; k++) rings[k] = (archery_Ring){step_um * (k + 1), 10 - k};

  archery_Setup setup = club;
  setup.rings = (archery_RingSlice){rings, 10};
  setup.face_diameter_um = 10 * step_um;
  return setup;
}

// Puts the microphones on a circle, `gap` radians apart from the angle `turn`, and moves each by its skew.
static inline void place_on_circle(archery_Setup *setup, double radius_um, double turn, double gap, const double skews[4]) {
  for (int k = 0; k < 4; k++) {
    double angle = turn + k * gap + skews[k];
    setup->microphones.data[k] = (archery_Position){llround(radius_um * cos(angle)), llround(radius_um * sin(angle))};
  }
}

static inline void draw_skews(double skews[4], double most) {
  for (int k = 0; k < 4; k++) skews[k] = between(-most, most);
}

// Puts them right on the rim, and moves each by up to `skew`.
static inline void place_on_rim(archery_Setup *setup, double turn, double gap, double skew) {
  double skews[4];
  draw_skews(skews, skew);
  place_on_circle(setup, setup->face_diameter_um / 2.0, turn, gap, skews);
}

static inline Spot anywhere_on_face(const archery_Setup *setup) {
  return at_radius(setup->face_diameter_um / 2e3 * sqrt(between(0, 1)));
}

// Within a shaft's radius of a microphone, so that the arrow is on the face if that's on the rim.
static inline Spot beside_microphone(const archery_Setup *setup, int k) {
  Spot microphone = spot_of(setup->microphones.data[k]), offset = at_radius(between(0, 2.99));
  return (Spot){microphone.x + offset.x, microphone.y + offset.y};
}
#endif
