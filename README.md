# Archery target scorer

A library for an electronic target's C firmware. It takes the times at which four microphones heard a sound, and returns the impact point, its uncertainty, a score, a confidence and one of three verdicts:

| Verdict | Meaning |
|-|-|
| `clear` | Every place on or near the face where the arrow could be earns this score. |
| `needs_judge` | The timings allow scores from `lowest_score` to `highest_score`. `score` is the best fit's. |
| `rejected` | No single impact on the face could explain the timings. The score is 0. |

## Using it
This builds the library, and runs a caller that scores a simulated round:

```sh
stet release archery.stet --lib c --freestanding -o out
cc -O2 -iquote out hosts/c/scoreboard.c out/archery_rt.c out/libarchery.a -lm -o out/scoreboard
out/scoreboard
```

A program of your own compiles the same way, and out/archery.h describes each field.

```c
#include <stdio.h>
#include "archery.h"

int main(void) {
  // Positions are in micrometres from the centre of the face. Rings go from the innermost out.
  archery_Ring rings[] = {{.diameter_um = 122000, .points = 10}, {.diameter_um = 244000, .points = 9}};
  archery_Setup setup = {
    .microphones = {{{650000, 650000}, {-650000, 650000}, {-650000, -650000}, {650000, -650000}}},
    .sound_speed_mm_per_s = 343000,
    .timing_uncertainty_ns = 2000,
    .rings = {rings, 2},
    .face_diameter_um = 1260000,
    .shaft_diameter_um = 6000,
  };
  archery_TargetOrBadSetup target = archery_Target_new(&setup);
  if (target.kind != archery_TargetOrBadSetup_ok) return 1;  // target.failed says what's wrong.

  archery_IntArray4 arrivals_ns = {{0, 411700, 411700, 0}};
  archery_Shot shot = archery_Target_score(&target.ok, &arrivals_ns);
  if (shot.verdict == archery_Verdict_clear) printf("%d points\n", shot.score);  // 9 points
  else if (shot.verdict == archery_Verdict_needs_judge) puts("Judge, please");
  else puts("No score");
}
```

It needs a 64-bit processor and no heap. **Leave 77,824 bytes of stack** for a call, which is `archery_stet_stack` in the header. The library's own frames take about 7 KB of that, and the rest is a margin, which covers the C around them and which a release's checks assume. Too little stack isn't detected.

An arrow takes about 70 µs on a desktop, or 400 µs if it needs a judge. The slowest shot on an absurd setup took about 90 ms.

**The answers are only as good as `timing_uncertainty_ns`.** It's the most that any one time can be out, for any reason. In air, 1 °C changes the speed of sound enough to matter, so make a new target as the temperature changes.

**Four times can't expose every false sound.** A sound from somewhere else can have exactly an arrow's timings, and is then scored, nearly always as a clear hit with points. Only the firmware's sound detection can tell those apart. This is how many of each weren't rejected, of 20,000 on a 122 cm face with the timing above:

| False sound | Microphones at the corners | In a diamond | Lopsided |
|-|-:|-:|-:|
| An echo whose path is 2 cm to 1 m longer | none | none | none |
| A knock on a leg, through the air | none | none | none |
| A knock on a leg, through the wood | none | 0.2% | 1.5% |
| A knock through the wood, anywhere across the stand, 0.7 to 1.3 m below the centre | 5% | 0.1% | 0.5% |
| The same, within 2 cm of the centre line | **98%** | none | none |
| A sound 18 m in front of the face, up to 1 m off its axis each way | **84%** | **99%** | none |

Symmetry is what lets most of those through. For example, the times 506690, 506690, 210926 and 210926 are a knock on the centre line, and also a clear 9. Every layout has some places that fool it, and other stands and sounds will give other figures.

An echo whose path is under 2 cm longer can pass for jitter. In the same trials, those moved the impact by under 1 cm, and under 0.3% of them went through with the wrong score.

## How it works
A point *explains* the timings if an arrow there would give each gap between two arrivals, to within the uncertainty of both. The library searches all the points on a micrometre grid, by branch and bound in exact integers. It finds the best fit on the face, the lowest and highest scores that any explaining point earns, and the farthest such point. The search covers a square that's twice as wide as the face, so it sees when an arrow may have missed. Its work is limited, and if it runs out (`was_cut_short`), what's unsettled goes to a judge. That flag is only about the score. If the work on the best fit or the farthest point runs out, the impact is a poorer fit or its uncertainty is too wide, with no flag. In one-off trials, that only made a difference when the microphones were in a bunch.

For a doubtful shot, it samples the explaining points ever more finely until it has 200, and the confidence is the share of their likelihood that earns the score.

## What's proved
A setup is accepted exactly when it keeps the limits in NOTES.md, and a refusal names a fault that it really has. The target holds just what the setup gave.

These hold for every accepted setup and every real arrow that was timed within the uncertainty (laws.stet). It can be at any fraction of a micrometre, and nothing is rounded. It has to be in the searched square.
- An arrow on the face is never rejected.
- Unless it's rejected, its true score is in the reported range. If the shot is clear, it gets the best ring that its shaft touches, even if it only touches the line.
- It's within the reported uncertainty of any impact that's given.

These hold for every accepted setup and any four times. Points are whole micrometres, paths are measured to 1/16 µm, and a gap is allowed 3 µm of path for rounding.
- A point scores the best ring that a shaft there touches, even if it only touches the line.
- A shot that earns points has an impact on the face that explains its timings, and earns that impact's score.
- Timings that an impact on the face explains are never rejected.
- Unless the shot is rejected, every explaining point in the square has a score in the reported range, and is within the reported uncertainty of any impact that's given. A clear shot's range is one score.
- Unless the work was cut short, a judge is only called when two explaining points really earn different scores.
- A hit that could only have earned one score is clear, and timings that no impact on the face explains are rejected, unless they have over 49,000 *near misses*. Neither is cut short with fewer. A near miss is a patch of the search that would have changed the answer, and fails to explain the timings by no more than about twice its width and height together. How many a given target has isn't proved. In a one-off count of 976 clear hits on the setup above, the most was 1,903.
- The score is always in the reported range. A rejected shot has no impact, and its score, range and confidence are all 0.
- Confidence is 100 exactly when the shot is clear, is never more, and is 0 if there's no impact.
- Both calls always end and never panic, and scoring never allocates.

## Where the proofs stop
- They take sound to travel straight across the plane of the face, at the speed that the setup gives. They can't say that the timings came from an arrow, or that the uncertainty is honest.
- They say nothing of where a sound from outside the searched square came from. If an impact on the face explains it, it's scored. In a one-off trial of 200,000 sounds in the face's plane, outside the square and up to 4 m out each way, none earned points on the three layouts above. With the microphones in a row below the face, 0.8% did.
- They'd still hold if every doubtful shot were cut short with no impact, if the uncertainty were far too large, or if a doubtful confidence were always 0. Only tests rule those out.
- They show that a call ends, but not how long it takes or how much stack it needs.
- They're about the Stet source, and trust its compiler and the generated C. The firmware has to pass a target that the library made, and the true number of rings.

At run time, the only check is that of the setup, in `archery_Target_new`.

## What's only tested
- That the work isn't cut short when the microphones are spread around the rim or right on it, on faces from 2 to 122 cm. In a one-off trial of 2 million such arrows, with uncertainties of up to 1 ms, none was. Microphones in a bunch are tested too, down to 2° apart on the rim. In one-off trials, none of 30,000 arrows was cut short at 5° apart. At 2°, 2 of 4,932 clear hits went to a judge, and at 0.5°, timed to 10 ns or better, 4 of 715 did.
- That the impact is the best fit, and that its uncertainty isn't much too large.
- That a doubtful score is right about as often as its confidence says, in each quarter of its range, with the microphones from 5° to 90° apart on the rim.
- The C interface, and how simulated arrows, echoes, knocks and sounds from in front fare (hosts/c/trials.c, which test/hosts.sh runs). That script also runs the example above, and compares the stack size here with the header's.
