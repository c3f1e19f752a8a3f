# Archery target scorer

A library for an electronic target's C firmware. It takes the times at which four microphones heard a sound, and returns the impact point, its uncertainty, a score, whether that's an X, a confidence and one of three verdicts:

| Verdict | Meaning |
|-|-|
| `clear` | Every place on or near the face where the arrow could be earns this score. |
| `needs_judge` | The timings allow scores from `lowest_score` to `highest_score`, which is an X if `highest_is_x`. `score` and `is_x` are the best fit's. |
| `rejected` | No single impact on the face could explain the timings. The score is 0, and no judge is called, even if an echo spoiled a real arrow's timings. |

## Using it
This builds the library, and runs a caller that scores a simulated round, and then one in warm air, before and after calibrating:

```sh
stet release archery.stet --lib c --freestanding -o out
cc -O2 -iquote out hosts/c/scoreboard.c out/archery_rt.c out/libarchery.a -lm -o out/scoreboard
out/scoreboard
```

A program of your own compiles the same way, and out/archery.h describes each field.

```c
#include <stdio.h>
#include "archery.h"

int main(void) {
  // Positions are in micrometres from the centre of the face, and the microphones are in its plane.
  // Rings go from the innermost out.
  archery_Ring rings[] = {{.diameter_um = 122000, .points = 10}, {.diameter_um = 244000, .points = 9}};
  archery_Setup setup = {
    .microphones = {{{650000, 650000}, {-650000, 650000}, {-650000, -650000}, {650000, -650000}}},
    .sound_speed_mm_per_s = 343000,
    .timing_uncertainty_ns = 2000,
    .rings = {rings, 2},
    .face_diameter_um = 1260000,
    .shaft_diameter_um = 6000,
    .speed_uncertainty_mm_per_s = 6000,  // The air may be 10 degrees warmer or cooler.
    .x_ring_diameter_um = 61000,         // Leave this 0 if the face has no X ring.
  };
  archery_TargetOrBadSetup target = archery_Target_new(&setup);
  if (target.kind != archery_TargetOrBadSetup_ok) return 1;  // target.failed says what's wrong.

  // These print "9 points" and "10 points, X".
  archery_IntArray4 arrivals_ns[] = {{{0, 411700, 411700, 0}}, {{0, 0, 0, 0}}};
  for (int i = 0; i < 2; i++) {
    archery_Shot shot = archery_Target_score(&target.ok, &arrivals_ns[i]);
    if (shot.verdict == archery_Verdict_clear) printf("%d points%s\n", shot.score, shot.is_x ? ", X" : "");
    else if (shot.verdict == archery_Verdict_needs_judge) puts("Judge, please");
    else puts("No score");
  }
}
```

A ring's diameter is measured to the outside of its line. The times may count from any moment, but the firmware has to undo any wrap of its clock between them.

It needs a 64-bit processor and no heap. **Leave 77,824 bytes of stack** for a call, which is `archery_stet_stack` in the header. The library's own frames take about 6 KB of that, and the rest is a margin, which covers the C around them and which a release's checks assume. Too little stack isn't detected.

At one exact speed, an arrow takes about 70 µs on a desktop, or 400 µs if it needs a judge. The slowest shot on an absurd setup took about 1.5 s. With a range of speeds, an arrow takes 0.4 to 2.3 ms on average, and the slowest shot on an absurd setup took about 3.1 s. On a 122 cm face with a range of 3%, the hardest sounds that a search found took about 0.25 s near a microphone, and **about 0.6 s** midway between two. Those are within nanoseconds of having another answer. No shot looks at more than 5.1 million patches of the search.

**The answers are only as good as the two uncertainties.** `timing_uncertainty_ns` is the most that any one time can be out, and `speed_uncertainty_mm_per_s` is the most that the speed of sound can be. Leave that 0 only if you know the speed exactly.

**The microphones belong in the plane of the face.** A setup can't say that they're in front of it or behind it, and the library can't tell. With those above on a frame 10 cm in front, a 1 at (0, 553) mm is a clear 2.

**If they aren't in the plane, add 1,600 ns to the timing uncertainty for each millimetre of √(g² + h²) − g.** That's how much longer the shortest path gets. h is the farthest that a microphone is from the plane. g is the least distance along the plane from a microphone to a shaft's middle, with the shaft touching the face, or 0 if a microphone is over the face. For the setup above g is 286 mm, so 10 cm in front adds 17 mm, or 27,200 ns. The rule covers arrows on the face, in air down to -10 °C. Add it on top of what a [wind](#wind) needs.

That costs judges, most of all with microphones near the rim, like the diamond's, which are 640 mm from the centre. These are for the setup above with ten rings and its X ring, at one exact speed, with arrows from all over the rings:

| Microphones | In front by | Added, ns | Rejected | Clear with the wrong score | Go to a judge |
|-|-:|-:|-:|-:|-:|
| At the corners | 3 cm | 0 | none | **0.01%** | 2.5% |
| | | 2,600 | none | none | 6.3% |
| | 10 cm | 0 | 5% | **2.9%** | 2.2% |
| | | 27,200 | none | none | 44% |
| In a diamond | 3 cm | 0 | 0.7% | **0.2%** | 2.9% |
| | | 38,100 | none | none | 74% |

**Four times can't expose every false sound.** A sound from somewhere else can have exactly an arrow's timings, and is then scored, nearly always as a clear hit with points. Only the firmware's sound detection can tell those apart. This is how many of each weren't rejected, of 20,000 on a 122 cm face with the timing above and one exact speed:

| False sound | Microphones at the corners | In a diamond | Lopsided |
|-|-:|-:|-:|
| An echo at **one** microphone, whose path is 2 cm to 1 m longer | none | none | none |
| A knock on a leg, through the air | none | none | none |
| A knock on a leg, through the wood | none | 0.2% | 1.5% |
| A knock through the wood, anywhere across the stand, 0.7 to 1.3 m below the centre | 5% | 0.1% | 0.5% |
| The same, within 2 cm of the centre line | **98%** | none | none |
| A sound 18 m in front of the face, up to 1 m off its axis each way | **84%** | **99%** | none |

Symmetry is what lets most of those through. For example, the times 506690, 506690, 210926 and 210926 are a knock on the centre line, and also a clear 9. Every layout has some places that fool it, and other stands and sounds will give other figures.

An echo at one microphone whose path is under 2 cm longer can pass for jitter. In the same trials, those moved the impact by under 1 cm, and under 0.3% of them went through with the wrong score.

**Echoes at two neighbouring microphones do get through, even long ones.** All of this page's other figures for echoes are for one microphone. These are for the setup above with ten rings and its X ring, at one exact speed, with arrows from all over the rings:

| How much longer the two paths are | Not rejected | Clear with the wrong score | Wrongly a clear X |
|-|-:|-:|-:|
| Both 2 cm | 21% | **5.1%** | 0.07% |
| Both 5 cm | 8.2% | **5.4%** | 0.17% |
| Both 10 cm | 3.9% | **3.8%** | 0.19% |
| Both 30 cm | 1.1% | **1%** | 0.07% |
| Each its own length, from 2 cm to 1 m | 0.32% | **0.27%** | 0.002% |

**A false sound or an echo can be a clear X, and so break a tie.** A 9 at (0, -100) mm is a clear X if its paths to both bottom microphones are 10 cm longer. So is a 10 at (24, 24) mm, if just its first path is 2 mm longer. With the same setup, 32% of the sounds from 18 m in front were clear Xs. Before Xs decide a tie, look at the face.

## Xs
**To ask for Xs,** set `x_ring_diameter_um`, as above. It's measured to the outside of the line, and has to be less than the innermost ring's diameter. Don't list it in `rings`. A calibrated target keeps it.

**To read them,** look at `is_x`, which is set when a shaft at the impact touches the X ring or its line. `score` is then the innermost ring's points. Count an X when the shot is `clear`, and otherwise wait for the judge, as you do for points.

**An X is a score of its own, so doubt between an X and a 10 calls a judge.** Such a shot has 10 as both `lowest_score` and `highest_score`, with `highest_is_x` set, and its confidence is the chance that `is_x` is right. With the setup above and arrows from all over the 10 ring, an X ring takes the share that go to a judge from 2.3% to 4.8% at one exact speed, and from 5.7% to 10% give or take 6,000 mm/s. The other figures on this page are for faces with no X ring, unless they say otherwise.

## Warm and cool air
**Choose a range from the temperature.** Sound in air travels at about 331,300 + 600 × °C mm/s. Set the speed for the middle of the temperatures that the air across the face may have, and the speed uncertainty to 600 for each degree that it may be from that. Damp air is faster, by up to 1,300 mm/s at 20 °C and more in the heat, so allow for that too. For 10 to 30 °C in dry air, that's 343,300 give or take 6,000. Each sound may have any one speed in the range.

**A range costs judges, and lets more echoes through.** These are for the setup above with ten rings, and arrows from all over a 122 cm face:

| Speed uncertainty, mm/s | 0 | 600 | 3,000 | 6,000 | 10,290 |
|-|-:|-:|-:|-:|-:|
| In °C | 0 | 1 | 5 | 10 | 17 |
| Arrows that go to a judge | 2.8% | 5.5% | 16% | 24% | 32% |
| Echoes at one microphone, under 2 cm longer, that go through with the wrong score | 0.2% | 0.1% | 0.4% | 1.3% | 3% |
| The farthest that one of those echoes moved an impact | 5 mm | 8 mm | 20 mm | 33 mm | 50 mm |

With a range, a doubtful shot may show the less likely score, since the target's own speed places the impact. Its confidence says so.

A range lets an echo pass for a change of speed. At 10,290, which is 3%, even 0.01% of the longer echoes weren't rejected. The other false sounds in the first table passed about as often as they do at one speed, except that knocks through the wood passed twice as often on the lopsided layout. At 3%, the diamond sent 42% of arrows to a judge, and the lopsided layout 34%.

**Calibrating narrows the range.** Make a test sound at a known place in the face's plane, such as a clicker on the frame. Give its times, its place, and the most that its distance to any one microphone may be out:

```
archery_Position clicker = {600000, 600000};
archery_TargetOrBadCalibration narrow = archery_Target_calibrate(&target.ok, &click_ns, &clicker, 100);
if (narrow.kind == archery_TargetOrBadCalibration_ok) { /* Score with &narrow.ok. */ }
```

The new target keeps just the speeds that explain that sound, and `archery_Target_slowest_speed_mm_per_s` and `archery_Target_fastest_speed_mm_per_s` read any target's range. Put the clicker near one microphone and far from another, since a sound that's equally far from all four tells nothing. The click above narrows a range of 12,000 mm/s to under 700, and about 4% of arrows then go to a judge.

**A calibration lasts only while the air stays the same.** Half a degree can take the speed out of a range that narrow. Arrows can then be thrown out or get the wrong score, and the library can't tell. So calibrate often, and start each time from the first target, which is unchanged. A calibrated target can be calibrated again, but its range can only get narrower. If the first target refuses with `no_speed_explains`, the air is outside its range, or the click was badly timed or measured.

**An echo in a test sound can be accepted, and lose the true speed,** since that sound isn't honestly timed. In air at 343,000 mm/s, the click above gives a range of 343,998 to 344,049 mm/s if its first path is 5 mm longer.

## Wind
**A light wind throws arrows out and passes wrong scores,** and the library can't tell. In 3 m/s across the face, a 9 at (-67, 0) mm has just the times of a 10 in still air, and is a clear 10. **A range of speeds is no cure.** A wind speeds a sound to one microphone and slows it to another, and a range only allows one speed to all four.

**Add 10 ns to the timing uncertainty for each m/s of wind, times the millimetres from the centre of the face to the farthest microphone.** Go by the strongest gust. The microphones above are 920 mm out, so that's 9,200 ns for each m/s, and 3 m/s takes their 2,000 ns to 29,600. The rule covers up to 15 m/s from any direction, in air down to -10 °C, if the microphones are around the rim and the wind is the same all over the face. It has a margin for cold air, so at 343,000 mm/s and up to 5 m/s, 8,000 ns for each m/s is enough for the setup above.

**That costs many judges,** so shelter the target if you can. These are for the setup above with ten rings and its X ring, at one exact speed unless it says otherwise, with arrows from all over the rings and a wind from left to right:

| Wind | Allowed for by | Rejected | Clear with the wrong score | Go to a judge |
|-|-|-:|-:|-:|
| 1 m/s | Nothing | 12% | **1.7%** | 1.8% |
| 3 m/s | Nothing | 64% | **4.5%** | 0.8% |
| 3 m/s | A speed uncertainty of 6,000 mm/s | 35% | **1.1%** | 10% |
| 1 m/s | Adding 9,200 ns | none | none | 17% |
| 3 m/s | Adding 27,600 ns | none | none | 45% |
| 5 m/s | Adding 46,000 ns | none | none | 73% |

## How it works
A point *explains* the timings if an arrow there would give each gap between two arrivals, to within the uncertainty of both, at one speed in the range. The library searches all the points on a micrometre grid, by branch and bound in exact integers, with speeds as exact fractions. It finds the best fit on the face, at the target's own speed if there is one and otherwise over the range. Then it finds the lowest and highest scores that any explaining point earns, and the farthest such point. The search covers a square that's twice as wide as the face, so it sees when an arrow may have missed. After 100,000 patches a search turns careful, and follows each path's tangent to drop those that only just fail. It's limited to a million, and if the work runs out (`was_cut_short`), what's unsettled goes to a judge. That flag is only about the score. The search for the best fit only goes past 100,000 until it finds a first fit. If the work on the best fit or the farthest point runs out, the impact is a poorer fit or its uncertainty is too wide, with no flag. In one-off trials at one speed, that only made a difference when the microphones were in a bunch. With or without a range, the work on the best fit ran out for 0.1 to 0.2% of arrows that were beside a microphone.

For a doubtful shot, it samples the explaining points ever more finely until it has 200, and the confidence is the share of their likelihood that earns the score. Each point's likelihood is added up over the range of speeds.

## What's proved
A setup is accepted exactly when it keeps the limits in NOTES.md, and a refusal names a fault that it really has. The target holds just what the setup gave.

These hold for every target, new or calibrated, and every real arrow that was timed within the uncertainty (laws.stet). It can be at any fraction of a micrometre, its sound can have any speed in the target's range, and nothing is rounded. It has to be in the searched square, which is twice as wide as the face.
- An arrow on the face is never rejected.
- If the shot is clear, it gets the best ring that its shaft touches, even if it only touches the line. It's then an X exactly when its shaft touches an X ring.
- Unless it's rejected, its true score is in the reported range of scores, and that goes for an X too.
- It's within the reported uncertainty of any impact that's given.

These hold for every target and any four times. A point *explains* the timings if an arrow there could have given them, within the uncertainties. Points are on a micrometre grid, paths are measured to 1/16 µm, and a gap is allowed 3 µm of path for rounding. An X and a 10 are different scores.
- A point scores the best ring that a shaft there touches, even if it only touches the line.
- A shot is marked as an X exactly when it has an impact, there's an X ring, and a shaft at the impact touches that. An X earns just the innermost ring's points. With no X ring, `highest_is_x` is never set either.
- A shot that earns points has an impact on the face that explains its timings, and earns that impact's score.
- Timings that an impact on the face explains are never rejected.
- Adding a speed uncertainty never moves an impact that the target would give without it.
- Unless the shot is rejected, every explaining point in the square has a score in the reported range of scores, and is within the reported uncertainty of any impact that's given. A clear shot's range is one score.
- Unless the work was cut short, a judge is only called when two explaining points really earn different scores.
- A hit that could only have earned one score is clear, and timings that no impact on the face explains are rejected, unless the work is cut short. For those, that takes over 499,000 *near misses*, which are patches of the search that almost explain the timings and would have changed the answer. It isn't proved that a real arrow has fewer, and on a far larger face than 122 cm, a rare one has more.
- The score is always from `lowest_score` to `highest_score`. A rejected shot has no impact, and its score, range and confidence are all 0.
- Confidence is 100 exactly when the shot is clear, is never more, and is 0 if there's no impact.
- Every call ends and never panics, and scoring and calibrating never allocate.

These hold for every calibration.
- A test sound that was honestly timed and measured, at any speed in the range, isn't refused, and its speed is in the new range.
- The range never widens. It keeps every speed of the old one at which the place explains the times, and each end is less than 1 mm/s from such a speed.
- The new target's own speed is the middle of its range, rounded down, and all else is copied.
- A sound is refused exactly when its place or its error is beyond the limits, or no speed in the range explains it. The reason is a fault that it really has.

## Where the proofs stop
- They take sound to travel straight across the plane of the face, at one speed in the range, so they don't cover a wind, microphones out of that plane, or air that's warmer on one side, except as an error in the times. They can't say that the timings came from an arrow, that the uncertainties are honest, or that the air hasn't changed since a calibration.
- They say nothing of where a sound from outside the searched square came from. If an impact on the face explains it, it's scored. In a one-off trial of 200,000 sounds in the face's plane, outside the square and up to 4 m out each way, none earned points on the three layouts above. With the microphones in a row below the face, 0.8% did.
- They don't say that every clear hit goes through. A near miss is a patch that fails to explain the timings by no more than about twice its width and height together, and nothing limits how many there are. Of 976 clear hits on the setup above, at one speed, the most was 1,903.
- They'd still hold if every doubtful shot were cut short with no impact, if the uncertainty were far too large, or if a doubtful confidence were always 0. Only tests rule those out.
- They show that a call ends, but not how long it takes or how much stack it needs.
- They're about the Stet source, and trust its compiler and the generated C. The firmware has to pass a target that the library made, and the true number of rings.

At run time, the only checks are those of the setup and the test sound, in `archery_Target_new` and `archery_Target_calibrate`.

## What's only tested
- That the work isn't cut short when the microphones are spread around the rim or right on it, on faces from 2 to 122 cm. In a one-off trial of 2 million such arrows, with uncertainties of up to 1 ms, none was. Microphones in a bunch are tested too, down to 2° apart on the rim. In one-off trials, none of 30,000 arrows was cut short at 5° apart, none of 10,000 at 2°, and none of 10,000 at 0.5°, timed to 10 ns or better.
- That the work isn't cut short with a range of up to 3%, on faces from 4 to 122 cm with the microphones spread around the rim and timed to 1 or 2 µs. That goes for arrows, and for timings that just fail to be an arrow's. The hardest are behind a microphone or midway between two, so the trials slide such sounds to the nanosecond at which the answer changes. In a one-off trial of 3,600 slides, none was cut short, and a search for the hardest found none that needs over 310,000 of the million patches.
- That far larger faces are seldom cut short. Of over 20,000 arrows each on faces of 3.7, 7.3 and 19.5 m, midway between two microphones with every time as far out as it may be, none was in a one-off trial. The trials have one on a 20 m face that is.
- That the work isn't cut short beside the line of an X ring of any size, on the same faces from 4 to 122 cm, with a range of 3% or none. In a one-off trial of 80,000 such arrows, with ordinary jitter, none was.
- That an X ring changes neither the impact nor the points, and that a doubtful X or 10 is right about as often as its confidence says.
- That the impact is the best fit, at one speed or over a range, and that its uncertainty isn't much too large.
- That a doubtful score is right about as often as its confidence says, in each quarter of its range, with the microphones from 5° to 90° apart on the rim, and from 60° with a range of speeds.
- The rules for a wind and for microphones up to 30 cm out of the plane, on faces from 40 to 122 cm with the microphones from on the rim to half as far out again, and their tables.
- The C interface, and how simulated arrows, echoes, knocks and sounds from in front fare (hosts/c/trials/, which test/hosts.sh runs). Of the figures for a range, it checks the judges and the false sounds at 600 and 6,000 mm/s with corner microphones, and after calibrating. It checks the figures for Xs and for echoes at two microphones too. The rest are from one-off trials. That script also runs the example above, and compares the stack size here with the header's.
