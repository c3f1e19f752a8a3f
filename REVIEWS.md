# Reviews

## 2027-01-06, at a3cc180
I found one bug. No honestly timed arrow on the face was thrown out, or passed with a wrong score or X.

### Bug: a clear hit near a microphone is cut short, and goes to a judge
**Input.** Microphones at (640, 0), (0, 640), (-640, 0) and (0, -640) mm, which is the tests' diamond. A speed of 343,000 give or take 10,290 mm/s (3%), and a timing uncertainty of 1,000 ns. Ten rings of 122, 244, ... 1,220 mm, worth 10 down to 1, on a 1,220 mm face, with a 6 mm shaft. The times are **112592, 2640949, 3733658, 2640793**. That's an arrow at (602.207, 0.103) mm, heard at 332,710 mm/s, with each time within the uncertainty.

**Right answer.** A clear 1, with an uncertainty of about 2 mm. A separate scan of the searched square found that every point which explains the times is 602.0 to 604.4 mm from the centre, and a shaft earns 1 from 552 to 613 mm. Given unlimited work, a scratch copy of the library calls it clear too. SPEC.md says that clear hits go through, and NOTES.md that no arrow is cut short with up to 3%, microphones around the rim timed to a microsecond or two, and a face of up to 122 cm.

**What it did.** `needs_judge`, from 0 to 1, with `was_cut_short` set and an uncertainty of **859 mm**, in 0.23 s. It also happens with a 61 mm X ring, and on a 1,260 mm face.

Two more, with the rest of the setup the same:
- Microphones at (450, 450), (-450, 450), (-450, -450) and (450, -450) mm, and the times 112651, 2627479, 3713313, 2627757. This clear 1 at (423.493, 423.958) mm is cut short and goes to a judge, with an uncertainty of 223 mm.
- The diamond timed to 2,000 ns, and the times 113631, 2639051, 3732696, 2639462. This arrow at (601.529, 0.213) mm does need a judge, but it's cut short too.

It's rare. Those that I found were about 4 cm inward of a microphone, at or near the slowest speed, and took a search to find. None of 20,000 arrows in that part of the diamond's face, with ordinary jitter and any speed, was cut short.

### For the owner to decide
README.md or NOTES.md allows each of these, but each could hurt an archer. The setup is the ticket's: corner microphones at 650 mm, exactly 343,000 mm/s, 2,000 ns and a 61 mm X ring.
- **A noise from the shooting line can be a clear X, and so break a tie.** The times 0, 0, 105103, 105103 are a sound 18 m in front and 0.5 m off the axis. Of 5,000 sounds up to 1 m off it each way, 31.5% were clear Xs from 18 m, and all were from 70 m. README.md says that these earn points, but not Xs. Its knock on the centre line is a clear 9, as it says.
- **A short echo can make a 10 a clear X.** An arrow at (24, 24) mm whose first path is 2 mm longer gives 0, 94949, 192076, 94949. With a path 36 mm longer (5051, 0, 97127, 0), the same arrow is rejected, and no judge is called.
- **A stale calibration passes a wrong score.** After the ticket's case 6, let the air warm by 3 degrees. A 1 at (0, 552.5) mm gives 0, 0, 2028763, 2028763, and is a clear 2.
- **Microphones in a row are accepted, and can make a miss a clear X.** With them at y = -1,000 mm and x = -600, -200, 200 and 600 mm, a sound at (0, -2,000) mm gives 426783, 0, 0, 426783.
- **With a range of speeds, a doubtful shot may show the less likely score,** since the target's own speed places the impact. Give or take 6,000 mm/s, 523 of 4,403 judged arrows had a confidence under 40. The judge is called, and the confidence says so.

### What I tried
These were C callers of the released library, and aren't committed.
- The ticket's seven cases, X rings at the limits, and README.md's build steps and small caller. All were right.
- 49,000 arrows from known places, most beside a line, on random setups of up to 20 m and 32 rings, with ties in points and the worst allowed times. A third were calibrated first. Scores, Xs, ranges and uncertainties all held. Each was scored again with no X ring and its times moved to an end of the clock, which changed neither impact nor points. The slowest took 0.7 s.
- 22,000 doubtful shots' confidences, against a separate Monte Carlo model. All were within 10 points.
- 86,000 hard arrows at 3% on a 122 cm face, of which none was cut short. Then I climbed toward the most work, by counting steps in a scratch copy, and that found the bug.

## 2027-01-06, at 8815496
I looked where the review above didn't, and found no new bug. Its bug is still there: its first input is still cut short.

### For the owner to decide
README.md or NOTES.md allows each of these, but each could hurt an archer. Unless it says otherwise, the setup is the ticket's, and each share is of 5,000 arrows from all over the rings, with ordinary jitter.
- **A light wind throws arrows out and passes wrong scores, and a range of speeds doesn't cover it.** With 3 m/s across the face toward +x, a 9 at (-67, 0) mm gives 242753, 0, 0, 242753, and is a clear 10. In that wind, 63% of arrows were rejected and 4.3% passed with the wrong score. Give or take 6,000 mm/s, which holds every path's speed, it was still 35% and 1.0%. At 1 m/s and one exact speed, it was 12% and 1.7%. README.md says only that the proofs don't cover a wind.
- **An echo at two neighbouring microphones can make a 9 a clear X.** An arrow at (0, -100) mm whose paths to both bottom microphones are 10 cm longer gives 119540, 119540, 0, 0. With both 5 cm longer, 5% of arrows passed with the wrong score, and 24% of those in the 9 and 10 rings. README.md's table has "none" for echoes of that length, and doesn't say that it means an echo at one microphone.
- **Timings that nothing explains can go to a judge as "0 to X".** Take the diamond above, on a 1,220 mm face with a 61 mm X ring, timed to 2,000 ns, give or take 10,290 mm/s. The times 1363999, 1367838, 3270309, 3274390 give `needs_judge` with no impact, a score of 0 and `was_cut_short`. Given more work, a scratch copy rejects them. They're a sound at (407.490, 407.533) mm, midway between two microphones, with each time about 5 ns beyond the uncertainty. That happened to 9 of 86,000 such sounds, and to none of 81,000 that were just within the uncertainty. Whoever fixes the bug above may want this case too.
- **An echo in a test sound can be accepted, and lose the true speed.** Give or take 6,000 mm/s, in air at 343,000, let the click of the ticket's case 6 have a first path that's 5 mm longer. The times 0, 3426498, 4933109, 3426498 give a range of 343,998 to 344,049, and 0.8% of arrows then passed with the wrong score. At 10 mm it's refused.
- **Microphones in front of the face can't be described in a setup.** At 3 cm that hardly mattered. At 10 cm, 5% of arrows were rejected and 3% passed with the wrong score.

### What I tried
These were C and Python callers of the released library, and aren't committed.
- 3.2 million arrows on faces of 40, 60, 80 and 122 cm, timed to between 1 ns and 20 µs, with ranges of up to 5.8%. The seven layouts included an oblong frame, a small face in a large one, and a face off its centre. None was rejected, cut short or passed with a wrong score or X.
- 48,000 sounds beside a line, or beside a microphone that's just inside or outside the rim, against a scratch copy with 80 times the work and 25 times the samples. Verdicts and impacts were the same, no uncertainty was more than 5% wider, and confidences were within 8 points.
- 52,000 sounds, with one time of each that wasn't rejected slid to the nanosecond at which it is. That found the "0 to X" above. Then 900 climbs toward the most work, for honest arrows midway between two microphones, found none that's cut short.
- 94,000 calibrations against a model in exact fractions, at the limits, at the ends of the clock and up to three in a row. 100,000 setups, most with one or more faults. 3,000 faces that were small enough to try every point, with ties and rings worth 0 or 65,535. All agreed.
- The C side: four threads on one target, each rounding mode with floating-point traps on, a copied target whose setup's rings were overwritten, calibrating in place, five sets of compiler flags, and a link with no C library. All were right, and scoring used about 5,700 bytes of stack.
