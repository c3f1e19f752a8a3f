// The hardest sounds behind a microphone are settled.
#include "edges.h"

// Behind a microphone, in line with another, the gap between their paths hardly changes from place
// to place. These sounds are there, on the face or off it, with that gap at a limit. One that's off
// the face at the fastest speed has nearly the times of an arrow that's on it at the slowest.
int main(void) {
  for (int i = 0; i < SOUNDS / 100; i++) {
    archery_Ring rings[10];
    archery_Setup setup = promised_target(rings, any_turn(), false);
    int other = i % 5 ? 2 : 1, sign = i % 2 ? 1 : -1;
    Spot near = spot_of(setup.microphones.data[0]), far = spot_of(setup.microphones.data[other]);
    double behind = sign > 0 ? between(0, 0.02) : between(0.015, 0.032);
    Spot source = {near.x + behind * (near.x - far.x), near.y + behind * (near.y - far.y)};

    double shares[4] = {-sign, between(-0.5, 0.5), between(-0.5, 0.5), between(-0.5, 0.5)};
    shares[other] = sign;
    double speed = setup.sound_speed_mm_per_s - sign * setup.speed_uncertainty_mm_per_s;
    slide_to_edge(&setup, hear_off_by(&setup, source, speed, shares), other, sign * 512);
  }
  printf("The slowest sound behind a microphone took %.0f ms\n", slowest_to_settle * 1e3);
}
