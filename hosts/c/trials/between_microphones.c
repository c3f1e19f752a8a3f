// The hardest sounds midway between two microphones are settled.
#include "edges.h"

// Midway between two microphones, moving outward looks just like a change of speed, so the places
// that explain the timings make a strip. With the times early and late by turns, it's at its thinnest.
int main(void) {
  for (int i = 0; i < SOUNDS / 250; i++) {
    archery_Ring rings[10];
    double turn = any_turn(), sign = i % 2 ? 1 : -1;
    archery_Setup setup = promised_target(rings, turn, true);
    double radius = setup.face_diameter_um / 2e3 * (1 - between(0, 0.5) * between(0, 1));
    Spot source = {radius * cos(turn), radius * sin(turn)};

    double shares[4] = {sign, -sign, sign, -sign};
    archery_IntArray4 times = hear_off_by(&setup, source, some_speed(&setup), shares);
    times.data[0] += llround(sign * between(0, 12));
    slide_to_edge(&setup, times, 2, sign * 64);
  }
  printf("The slowest sound between two microphones took %.0f ms\n", slowest_to_settle * 1e3);
}
