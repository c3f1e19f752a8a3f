# Notes

## Open questions about the spec
None.

## Rules that must always hold
They hold for a sound at any one speed in the target's range. The owner has settled that they stop at the limits which README.md gives.

1. **Line cutters.** A shaft that touches a line earns the higher ring, and one that doesn't touch it doesn't.
2. **Doubt goes to a judge.** If my arrow could have earned another score, for all that the timings can tell, a judge is called.
3. **Clear hits go through.** If it could only have earned one score, it goes through without a judge.
4. **No points for noise.** Timings that no single impact on the face could explain never earn points.
5. **No arrow is thrown out** if it's on the face and was timed within the uncertainty.
6. **No crash or hang.** No timings can crash or hang the firmware. This outranks rule 3, so the work on a shot is limited.
7. **An X is a score of its own,** above a 10, so rules 1 to 4 cover it too. It's worth just the points of the innermost ring, and a setup with no X ring never gives one.
8. **No speed is lost.** Calibrating on an honestly timed and measured sound never loses a true speed that was in the range, and never widens the range.

## Other rules
### Setups
- A setup has 1 to 32 rings, lengths of up to 20 m, speeds from 1 mm/s to 20 km/s and a timing uncertainty from 1 ns to 1 s. These limits let it do without a heap, and keep its arithmetic exact.
- It's refused if two microphones are in one place, or if its rings don't grow outward, don't fit on the face, or gain in value outward. Any other layout of microphones is accepted, even a bunch or a row, and a poor one calls the judge more often.
- Its speed uncertainty is refused, with a reason of its own, if it's negative or takes either end of the range outside the limits on speed. If the speed itself is outside those, that's the reason given.
- Its X ring doesn't count toward the 32. One that's negative, or isn't less than the innermost ring, is refused with a reason of its own, after every other check.

### Shots
- A shaft that's exactly tangent to a ring touches it. The arrow is taken to be square to the face.
- An arrow is on the face if any of its shaft is. One that's on the face but outside every ring is a clear 0, and one that's surely off the face is rejected. One that may have missed goes to a judge only if it may also have earned points or an X.
- Neighbouring listed rings may be worth the same. Doubt between those calls no judge, and the ring isn't reported.
- If a place on the face explains the timings at the target's own speed, the impact is the one that a target with just that speed gives. Otherwise it's the best fit over the whole range, which is the place that needs the least timing error at any speed.
- If the work runs out before any impact is found or ruled out, the shot goes to a judge with no impact and a score of 0. Its range then goes up to the face's best score, which may be an X.
- A doubtful shot's confidence takes an arrow to be as likely anywhere in the searched square, on the face or off it, each speed in the range to be as likely as any other, and each timing error within the uncertainty to be as likely as any other. It errs low if it finds few places to go by, and is 0 if it finds none.

### Calibrating
- The new range is those speeds of the old range at which the test sound's place explains its times, allowing for the error in each distance, the timing uncertainty and 3 µm for rounding. Its ends are rounded outward to whole mm/s, but never past the old ends.
- Calibrating refuses a place beyond the limits for a microphone, an error that's negative or over 20 m, and a sound that no speed in the old range explains. Each has its own reason, and they're checked in that order.
