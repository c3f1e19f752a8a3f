# Notes

## Open questions about the spec
None.

## Rules that must always hold
1. A shaft that touches a line earns the higher ring, and one that doesn't touch it doesn't.
2. If my arrow could have earned another score, for all that the timings can tell, a judge is called.
3. If it could only have earned one score, it goes through without a judge.
4. Timings that no single impact on the face could explain never earn points.
5. An arrow on the face that was timed within the uncertainty is never thrown out.
6. No timings can crash or hang the firmware.
7. Rules 1 to 6 hold for an arrow whose sound travelled at any speed in the target's range.
8. Calibrating on an honestly timed and measured sound never loses a true speed that was in the range, and never widens the range.
9. An X is a score of its own, above a 10, so rules 1 to 4 cover it too. It's worth just the points of the innermost ring.
10. A setup with no X ring never gives an X.

The owner has settled where they stop:
- The timing uncertainty is a hard limit: no arrival time is further than that from the truth.
- Rejected timings call no judge, though they may be a real arrow's that an echo spoiled.
- A false sound or an echo that has an arrow's timings is scored, even as a clear X.
- The library doesn't guess at a wind, or at microphones that are out of the face's plane. The timing uncertainty has to allow for those, and README.md says by how much.
- Rule 6 outranks rule 3. The work on a shot is limited, and what it hasn't settled goes to a judge, marked `was_cut_short`. That flag is only about the range of scores, and a poorer fit has none.
- Rule 2 covers a square that's twice as wide as the face. With the microphones in a row or a bunch, a miss beyond that can have a hit's timings, and goes through with points.
- "No arrow runs out of work" is about faces of up to 122 cm.

## Other rules
- A ring's diameter is measured to the outside of its line. A shaft that's exactly tangent to it touches it.
- An arrow is on the face if any of its shaft is. One that's on the face but outside every ring is a clear 0, and one that's surely off the face is rejected.
- An arrow that may have missed the face goes to a judge only if it may also have earned points or an X.
- Neighbouring listed rings may be worth the same. Doubt between those calls no judge, and the ring isn't reported.
- A shot is marked as an X if a shaft at its impact touches the X ring, even if it only touches the line. One with no impact never is.
- Doubt between an X and a 10 calls a judge, though the points are the same. The range of scores says whether it reaches an X, and the confidence counts an X and a 10 as different scores.
- An X ring's diameter of 0 means that there's none. One that's negative, or isn't less than the innermost ring's, is refused with a reason of its own, after every other check. It isn't a listed ring, and doesn't count toward their limit.
- A setup is refused if two microphones are in one place, or if its rings don't grow outward, don't fit on the face, or gain in value outward. Any other layout of microphones is accepted, even a bunch or a row, and a poor one just calls the judge more often.
- A setup has 1 to 32 rings, lengths of up to 20 m, a speed of up to 20 km/s and an uncertainty of 1 ns to 1 s. These limits let it do without a heap, and keep its arithmetic exact.
- A setup's range of speeds is its speed, give or take its speed uncertainty. That's refused, with a reason of its own, if it's negative or takes either end outside 1 mm/s to 20 km/s. If the speed itself is outside those, that's the reason given.
- A sound travels at one speed in the range, the same to all four microphones. It may be either end or any fraction between, and may differ from the last sound's. The verdict, the range of scores and the impact's uncertainty cover every place that explains the timings at one such speed.
- If a place on the face explains the timings at the target's own speed, the impact is the one that a target with just that speed gives. Otherwise it's the best fit over the whole range, which is the place that needs the least timing error at any speed.
- With a speed uncertainty of up to 3%, and microphones that are spread around the rim and timed to a microsecond or two, nothing on a face of up to 122 cm is cut short. That goes for any arrow, and for timings that just fail to be an arrow's, which are rejected.
- Calibrating gives a new target, whose range is those speeds of the old range at which the test sound's place explains its times, allowing for the error in each distance, the timing uncertainty and 3 µm for rounding. The ends are rounded outward to whole mm/s, but never past the old ends. Its own speed is their middle, rounded down, and all else is copied.
- Calibrating refuses a place beyond the limits for a microphone, an error that's negative or over 20 m, and a sound that no speed in the old range explains. Each has its own reason, and they're checked in that order.
- The microphones are taken to be in the plane of the face, and the arrow to be square to it.
- Times may count from any moment, but the firmware has to undo any wrap of its clock between them.
- If the work runs out before any impact is found or ruled out, the shot goes to a judge with no impact and a score of 0. Its range then goes up to the face's best score, which may be an X.
- A doubtful shot's confidence takes an arrow to be as likely anywhere in the searched square, on the face or off it, each speed in the range to be as likely as any other, and each timing error within the uncertainty to be as likely as any other. It errs low if it finds few places to go by, and is 0 if it finds none.
