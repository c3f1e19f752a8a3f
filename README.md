# Archery target scorer

This library scores arrows for an electronic target's C firmware. The firmware passes it the times at which four microphones around the rim heard a sound. It returns where the arrow struck, what it earned and how sure that is, and it says when a judge should look.

Read [the limits](#limits) before you trust it with a competition. The end of this page says [what's proved](#whats-proved) and [what's only tested](#whats-only-tested).

## Scoring an arrow
First describe your target. This is **the club target**, which the rest of this page uses. It has ten rings and an X ring on a 126 cm face, with a microphone at each corner of its frame.

```c
// club.h
#include "archery.h"

// Rings go from the innermost out, and are measured to the outside of their lines.
static const archery_Ring rings[] = {
  {122000, 10}, {244000, 9}, {366000, 8}, {488000, 7},  {610000, 6},
  {732000, 5},  {854000, 4}, {976000, 3}, {1098000, 2}, {1220000, 1},
};

// Lengths are in micrometres, and positions are from the centre of the face.
static const archery_Setup club = {
  .microphones = {{{650000, 650000}, {-650000, 650000}, {-650000, -650000}, {650000, -650000}}},
  .sound_speed_mm_per_s = 343000,
  .speed_uncertainty_mm_per_s = 0,
  .timing_uncertainty_ns = 2000,
  .rings = {rings, 10},
  .x_ring_diameter_um = 61000,
  .face_diameter_um = 1260000,
  .shaft_diameter_um = 6000,
};
```

**The answers are only as good as the two uncertainties.** `timing_uncertainty_ns` is a hard limit on how far any one time can be out, and `speed_uncertainty_mm_per_s` is the same for the speed of sound. Leave that 0 only if you know the speed exactly, and otherwise [choose a range](#warm-and-cool-air).

Then make a target, and give it each sound's times in the order of the microphones. The times are in nanoseconds from any moment, but the firmware has to undo any wrap of its clock between them.

```c
// score.c
#include <stdio.h>
#include "club.h"

int main(void) {
  archery_TargetOrBadSetup target = archery_Target_new(&club);
  if (target.kind != archery_TargetOrBadSetup_ok) return 1;  // target.failed says what's wrong.

  archery_IntArray4 sounds[] = {
    {{0, 411700, 411700, 0}}, {{0, 0, 0, 0}}, {{0, 0, 263146, 263146}}, {{0, 0, 0, 1000000}},
  };
  for (int i = 0; i < 4; i++) {
    archery_Shot shot = archery_Target_score(&target.ok, &sounds[i]);
    if (shot.verdict == archery_Verdict_clear) printf("%d points%s\n", shot.score, shot.is_x ? ", X" : "");
    else if (shot.verdict == archery_Verdict_needs_judge) puts("Judge, please");
    else puts("No score");
  }
}
```

Save those two files in this folder, and then build the library and run the program:

```sh
stet release archery.stet --lib c --freestanding -o out
cc -O2 -iquote out score.c out/archery_rt.c out/libarchery.a -lm -o out/score
out/score
```

```text
9 points
10 points, X
Judge, please
No score
```

hosts/c/scoreboard.c builds the same way. It scores a simulated round with jitter, echoes and knocks, and then one in warm air.

### Reading a shot
A shot has one of three verdicts. It also has the impact point, its uncertainty and a confidence, and out/archery.h describes each field.

| Verdict | Meaning |
|-|-|
| `clear` | Every place on or near the face where the arrow could be earns this score. |
| `needs_judge` | The timings allow scores from `lowest_score` to `highest_score`, which is an X if `highest_is_x`. `score` and `is_x` are the best fit's. |
| `rejected` | No single impact on the face could explain the timings. The score is 0, and no judge is called, even if an echo spoiled a real arrow's timings. |

### Xs
The X ring has to be smaller than the innermost ring, and isn't listed in `rings`. Leave its diameter 0 if the face has none.

`is_x` is set when a shaft at the impact touches the X ring or its line, and `score` is then the innermost ring's points. Count an X when the shot is `clear`, and otherwise wait for the judge, as you do for points.

**An X is a score of its own, so doubt between an X and a 10 calls a judge.** Such a shot has 10 as both `lowest_score` and `highest_score`, with `highest_is_x` set, and its confidence is the chance that `is_x` is right.

## Warm and cool air
**Choose a range of speeds from the temperature.** Sound in air travels at about 331,300 + 600 × °C mm/s. Set the speed for the middle of the temperatures that the air across the face may have, and the speed uncertainty to 600 for each degree that it may be from that. Damp air is faster, by up to 1,300 mm/s at 20 °C and more in the heat, so allow for that too. For 10 to 30 °C in dry air, that's 343,300 give or take 6,000. Each sound may then have any one speed in the range, including its ends.

**A range [costs judges](#a-range-of-speeds), and calibrating narrows it.** Make a test sound at a known place in the face's plane, such as a clicker on the frame. Put it near one microphone and far from another, since a sound that's equally far from all four tells nothing. Give its times, its place, and the most that its distance to any one microphone may be out:

```c
// calibrate.c
#include <stdio.h>
#include "club.h"

int main(void) {
  archery_Setup setup = club;
  setup.speed_uncertainty_mm_per_s = 6000;
  archery_TargetOrBadSetup wide = archery_Target_new(&setup);
  if (wide.kind != archery_TargetOrBadSetup_ok) return 1;

  archery_Position clicker = {600000, 600000};
  archery_IntArray4 click = {{0, 3391634, 4876598, 3391634}};
  archery_TargetOrBadCalibration narrow = archery_Target_calibrate(&wide.ok, &click, &clicker, 100);
  if (narrow.kind != archery_TargetOrBadCalibration_ok) return 1;  // narrow.failed says why.
  printf("%lld to %lld mm/s\n", (long long)archery_Target_slowest_speed_mm_per_s(&narrow.ok),
         (long long)archery_Target_fastest_speed_mm_per_s(&narrow.ok));

  // On the wide target, this arrow needs a judge.
  archery_IntArray4 arrow = {{0, 0, 995103, 995103}};
  archery_Shot shot = archery_Target_score(&narrow.ok, &arrow);
  if (shot.verdict == archery_Verdict_clear) printf("%d points\n", shot.score);
}
```

```text
347673 to 348328 mm/s
6 points
```

**Calibrate often, and start each time from the first target,** which is unchanged. A calibrated target can be calibrated again, but its range can only get narrower. If the first target refuses with `no_speed_explains`, the air is outside its range, or the click was badly timed or measured.

## Limits
A wind, an echo or a stale calibration can pass a wrong score, and the library can't tell. The figures below are for simulated arrows from all over the club target, unless they say otherwise. Some use other microphones: the *diamond* has them 640 mm from the centre along the axes, and the *lopsided* layout has them unevenly around the rim.

### A range of speeds
**A range costs judges, and lets an echo at one microphone pass for a change of speed.** These figures leave out the X ring:

| Speed uncertainty, mm/s | 0 | 600 | 3,000 | 6,000 | 10,290 |
|-|-:|-:|-:|-:|-:|
| In °C | 0 | 1 | 5 | 10 | 17 |
| Arrows that go to a judge | 2.8% | 5.5% | 16% | 24% | 32% |
| Echoes at one microphone, under 2 cm longer, that go through with the wrong score | 0.2% | 0.1% | 0.4% | 1.3% | 3% |
| The farthest that one of those echoes moved an impact | 5 mm | 8 mm | 20 mm | 33 mm | 50 mm |

At 10,290, which is 3%, the diamond sent 42% of arrows to a judge and the lopsided layout 34%, and even 0.01% of longer echoes weren't rejected. After the example's calibration, about 4% go to a judge. Of the arrows in the 10 ring, the X ring takes the share that go to a judge from 2.3% to 4.8% at one exact speed, and from 5.7% to 10% give or take 6,000 mm/s.

With a range, a doubtful shot may show the less likely score, since the target's own speed places the impact. Its confidence says so.

### Calibrating
**A calibration lasts only while the air stays the same.** Half a degree can take the speed out of a range as narrow as the example's. Arrows can then be thrown out or get the wrong score.

**An echo in a test sound can be accepted, and lose the true speed,** since that sound isn't honestly timed. In air at 343,000 mm/s, the example's clicker gives a range of 343,998 to 344,049 mm/s if its first path is 5 mm longer.

### Wind
**A light wind throws arrows out and passes wrong scores.** In 3 m/s across the face, a 9 at (-67, 0) mm is a clear 10. **A range of speeds is no cure,** since a wind speeds a sound to one microphone and slows it to another.

**Add 10 ns to the timing uncertainty for each m/s of wind, times the millimetres from the centre of the face to the farthest microphone.** Go by the strongest gust. The club target's microphones are 920 mm out, so that's 9,200 ns for each m/s, on top of its 2,000. The rule covers up to 15 m/s from any direction, in air down to -10 °C, if the microphones are around the rim and the wind is the same all over the face. It has a margin for cold air, so at 343,000 mm/s and up to 5 m/s, 8,000 ns for each m/s is enough for the club target.

**That costs many judges,** so shelter the target if you can. This wind is from left to right:

| Wind | Allowed for by | Rejected | Clear with the wrong score | Go to a judge |
|-|-|-:|-:|-:|
| 1 m/s | Nothing | 12% | **1.7%** | 1.8% |
| 3 m/s | Nothing | 64% | **4.5%** | 0.8% |
| 3 m/s | A speed uncertainty of 6,000 mm/s | 35% | **1.1%** | 10% |
| 1 m/s | Adding 9,200 ns | none | none | 17% |
| 3 m/s | Adding 27,600 ns | none | none | 45% |
| 5 m/s | Adding 46,000 ns | none | none | 73% |

### Microphones out of the plane
**The microphones belong in the plane of the face.** A setup can't say that they're in front of it or behind it, and the library can't tell. With the club target's microphones 10 cm in front, a 1 at (0, 553) mm is a clear 2.

**If they aren't in the plane, add 1,600 ns to the timing uncertainty for each millimetre of √(g² + h²) − g.** That's how much longer the shortest path gets. h is the farthest that a microphone is from the plane. g is the least distance along the plane from a microphone to a shaft's middle, with the shaft touching the face, or 0 if a microphone is over the face. On the club target g is 286 mm, so 10 cm in front adds 17 mm, or 27,200 ns. The rule covers arrows on the face, in air down to -10 °C. Add it on top of what a wind needs.

That costs judges, most of all with microphones near the rim:

| Microphones | In front by | Added, ns | Rejected | Clear with the wrong score | Go to a judge |
|-|-:|-:|-:|-:|-:|
| At the corners | 3 cm | 0 | none | **0.01%** | 2.5% |
| | | 2,600 | none | none | 6.3% |
| | 10 cm | 0 | 5% | **2.9%** | 2.2% |
| | | 27,200 | none | none | 44% |
| In a diamond | 3 cm | 0 | 0.7% | **0.2%** | 2.9% |
| | | 38,100 | none | none | 74% |

### False sounds and echoes
**Four times can't expose every false sound.** One that has exactly an arrow's timings is scored, nearly always as a clear hit with points. Only the firmware's sound detection can tell those apart. This is how many of 20,000 weren't rejected:

| False sound | Microphones at the corners | In a diamond | Lopsided |
|-|-:|-:|-:|
| An echo at **one** microphone, whose path is 2 cm to 1 m longer | none | none | none |
| A knock on a leg, through the air | none | none | none |
| A knock on a leg, through the wood | none | 0.2% | 1.5% |
| A knock through the wood, anywhere across the stand, 0.7 to 1.3 m below the centre | 5% | 0.1% | 0.5% |
| The same, within 2 cm of the centre line | **98%** | none | none |
| A sound 18 m in front of the face, up to 1 m off its axis each way | **84%** | **99%** | none |

They pass about as often with a range of 3%, except that knocks through the wood pass twice as often on the lopsided layout. Symmetry lets most of them through: the times 506690, 506690, 210926 and 210926 are both a knock on the centre line and a clear 9. Every layout has places that fool it, and other stands will give other figures.

An echo at one microphone whose path is under 2 cm longer can pass for jitter. With no X ring, those moved the impact by under 1 cm on all three layouts, and under 0.3% went through with the wrong score.

**Echoes at two neighbouring microphones do get through, even long ones:**

| How much longer the two paths are | Not rejected | Clear with the wrong score | Wrongly a clear X |
|-|-:|-:|-:|
| Both 2 cm | 21% | **5.1%** | 0.07% |
| Both 5 cm | 8.2% | **5.4%** | 0.17% |
| Both 10 cm | 3.9% | **3.8%** | 0.19% |
| Both 30 cm | 1.1% | **1%** | 0.07% |
| Each its own length, from 2 cm to 1 m | 0.32% | **0.27%** | 0.002% |

**A false sound or an echo can be a clear X, and so break a tie.** A 9 at (0, -100) mm is a clear X if its paths to both bottom microphones are 10 cm longer. So is a 10 at (24, 24) mm if its first path is 2 mm longer, and so were 32% of the sounds from 18 m in front. Before Xs decide a tie, look at the face.

**A distant miss can earn points if the microphones are in a row or a bunch.** The library only searches a square that's twice as wide as the face, and a sound from beyond that is scored if an impact on the face explains it. Of 200,000 such sounds in the face's plane, up to 4 m out each way, none earned points on the three layouts. With the microphones in a row below the face, 0.8% did.

### Time and memory
The library needs a 64-bit processor and no heap. **Leave 77,824 bytes of stack** for a call, which is `archery_stet_stack` in the header. Its own frames take about 6 KB, and the rest is a margin that covers the C around them and that a release's checks assume. Too little stack isn't detected.

On a desktop, an arrow takes about 70 µs at one exact speed, or 400 µs if it needs a judge. With a range of speeds it takes 0.4 to 2.3 ms on average. **A watchdog has to allow for far longer.** On a 122 cm face with a range of 3%, the hardest sounds that were found took about 0.25 s near a microphone, and 0.6 s midway between two. The slowest shot on an absurd setup took about 1.5 s at one speed, and 3.1 s with a range.

**The work on a shot is limited,** to 5.1 million patches of the search. What isn't settled by then goes to a judge, marked `was_cut_short`. Nothing is cut short on a face of up to 122 cm, with a range of up to 3% and microphones that are spread around the rim and timed to a microsecond or two. On a far larger face, a rare clear hit is.

That flag is only about the score. If the work on the impact runs out, it's a poorer fit or its uncertainty is too wide, with no flag. That happens to the best fit for 0.1 to 0.2% of arrows beside a microphone, but at one speed it only made a difference with the microphones in a bunch.

## How it works
A point *explains* the timings if an arrow there would give each gap between two arrivals, to within the uncertainty of both, at one speed in the range.

The library searches a micrometre grid for such points, in exact arithmetic. It cuts the square into ever smaller patches, and drops those that can't hold a wanted point. A search that takes over 100,000 patches turns careful, and uses a slower test that drops more of them.

It finds the best fit on the face, then the lowest and highest scores that any explaining point earns, and then the farthest such point. For a doubtful shot it also samples about 200 explaining points, and the confidence is the share of their likelihood that earns the score.

## What's proved
A setup is accepted exactly when it keeps the limits in NOTES.md, and a refusal names a fault that it really has. The target holds just what the setup gave.

These hold for every target, new or calibrated, and every real arrow in the searched square that was timed within the uncertainty (laws.stet). It can be at any fraction of a micrometre, and its sound can have any speed in the target's range.
- An arrow on the face is never rejected.
- If the shot is clear, it gets the best ring that its shaft touches, even if it only touches the line. It's then an X exactly when its shaft touches an X ring.
- Unless it's rejected, its true score is in the reported range of scores, and that goes for an X too.
- It's within the reported uncertainty of any impact that's given.

These hold for every target and any four times. Points are on a micrometre grid, paths are measured to 1/16 µm, and a gap is allowed 3 µm of path for rounding. An X and a 10 are different scores.
- A point scores the best ring that a shaft there touches, even if it only touches the line.
- A shot is marked as an X exactly when it has an impact, there's an X ring, and a shaft at the impact touches that. An X earns just the innermost ring's points. With no X ring, `highest_is_x` is never set either.
- A shot that earns points has an impact on the face that explains its timings, and earns that impact's score.
- Timings that an impact on the face explains are never rejected.
- Adding a speed uncertainty never moves an impact that the target would give without it.
- Unless the shot is rejected, every explaining point in the square has a score in the reported range of scores, and is within the reported uncertainty of any impact that's given. A clear shot's range is one score.
- Unless the work was cut short, a judge is only called when two explaining points really earn different scores.
- A hit that could only have earned one score is clear, and timings that no impact on the face explains are rejected, unless the work is cut short. For those, that takes over 499,000 *near misses*, which are patches of the search that almost explain the timings and would have changed the answer.
- The score is always from `lowest_score` to `highest_score`. A rejected shot has no impact, and its score, range and confidence are all 0.
- Confidence is 100 exactly when the shot is clear, is never more, and is 0 if there's no impact.
- Every call ends and never panics, and scoring and calibrating never allocate.

These hold for every calibration.
- A test sound that was honestly timed and measured, at any speed in the range, isn't refused, and its speed is in the new range.
- The range never widens. It keeps every speed of the old one at which the place explains the times, and each end is less than 1 mm/s from such a speed.
- The new target's own speed is the middle of its range, rounded down, and all else is copied.
- A sound is refused exactly when its place or its error is beyond the limits, or no speed in the range explains it. The reason is a fault that it really has.

### Where the proofs stop
- They take sound to travel straight across the plane of the face, at one speed in the range, so they don't cover a wind, microphones out of that plane, or air that's warmer on one side, except as an error in the times. They can't say that the timings came from an arrow, that the uncertainties are honest, or that the air hasn't changed since a calibration.
- They say nothing of where a sound from outside the searched square came from.
- They don't say that every clear hit goes through. A near miss is a patch that fails to explain the timings by no more than about twice its width and height together, and nothing limits how many a real arrow has.
- They'd still hold if every doubtful shot were cut short with no impact, if the uncertainty were far too large, or if a doubtful confidence were always 0. Only tests rule those out.
- They show that a call ends, but not how long it takes or how much stack it needs.
- They're about the Stet source, and trust its compiler and the generated C. The firmware has to pass a target that the library made, and the true number of rings.

At run time, the only checks are those of the setup and the test sound, in `archery_Target_new` and `archery_Target_calibrate`.

## What's only tested
Beside the .tests files, test/hosts.sh runs the C trials in hosts/c/trials/.

- It's only tested that the work isn't cut short. At one speed, the tests have faces from 2 to 122 cm with the microphones spread around the rim or right on it, and bunches down to 2° apart. With a range of up to 3%, or beside an X ring of any size, they have faces from 4 to 122 cm.
- The hardest sounds are behind a microphone or midway between two, and the trials slide those to the nanosecond at which the answer changes. The hardest that's known needs about 310,000 of the million patches that one search may take.
- Tests check that the impact is the best fit, that its uncertainty isn't much too large, and that an X ring changes neither the impact nor the points.
- A doubtful score or X is right about as often as its confidence says. For scores, that's tested in each quarter of its range, with the microphones from 5° to 90° apart on the rim, and from 60° with a range of speeds.
- The rules for a wind and for microphones up to 30 cm out of the plane are tested on faces from 40 to 122 cm, with the microphones from on the rim to half as far out again.
- The trials check the tables for wind, microphones out of the plane, false sounds and echoes, and the figures for Xs and for calibrating. Of the table for a range, they check the shares at 600 and 6,000 mm/s. The other shares and the running times are from one-off trials.
- The script also runs this page's examples, and compares its stack size with the header's.
