# Notes

## Open questions about the spec
- **Is the timing uncertainty a limit or a standard deviation?** It's taken as a limit: no arrival time is further than that from the truth. A firmware that knows a standard deviation should give three or four times it.
- **Should rejected timings call a judge?** Four times can't tell a knock on the stand from a real arrow that an echo spoiled. Both are `rejected`, with no points, and the firmware decides what the scoreboard does about that.
- **Can the firmware tell an arrow from a sound with the same timings?** The library can't, and scores both. With microphones at the corners, that includes most knocks on the stand's centre line and most sounds from straight in front (README.md).
- **Which wins when rule 3 and rule 6 conflict?** The work on a shot is limited, and what it hasn't settled goes to a judge, marked `was_cut_short`. With all four microphones within a few centimetres of each other, that can be a hit that had only one possible score (README.md says how rarely). Such a layout is accepted, since the spec doesn't say how to space them.
- **How far off the face can a miss be, and still count as doubt under rule 2?** Only a square that's twice as wide as the face is searched. With the microphones in a row or a bunch, a miss beyond that can have a hit's timings, and goes through with points. Searching farther would instead send every scoring hit on a row to a judge, since each has a mirror image. Such layouts could also be refused.
- **Should the firmware be told when the impact may not be the best fit?** `was_cut_short` is only about the range of scores. With the microphones in a bunch, the impact can be a poorer fit with no flag, which can change the score that's suggested to a judge, but never a clear one. Reporting it would take another field in `Shot`.

## Rules that must always hold
1. A shaft that touches a line earns the higher ring, and one that doesn't touch it doesn't.
2. If my arrow could have earned another score, for all that the timings can tell, a judge is called.
3. If it could only have earned one score, it goes through without a judge.
4. Timings that no single impact on the face could explain never earn points.
5. An arrow on the face that was timed within the uncertainty is never thrown out.
6. No timings can crash or hang the firmware.

## Other rules
- A ring's diameter is measured to the outside of its line. A shaft that's exactly tangent to it touches it.
- An arrow is on the face if any of its shaft is. One that's on the face but outside every ring is a clear 0, and one that's surely off the face is rejected.
- An arrow that may have missed the face goes to a judge only if it may also have earned points.
- Neighbouring rings may be worth the same, as an inner 10 is. Doubt between those calls no judge, and the ring isn't reported.
- A setup is refused if two microphones are in one place, or if its rings don't grow outward, don't fit on the face, or gain in value outward. Any other layout of microphones is accepted, and a poor one just calls the judge more often.
- A setup has 1 to 32 rings, lengths of up to 20 m, a speed of up to 20 km/s and an uncertainty of 1 ns to 1 s. These limits let it do without a heap, and keep its arithmetic exact.
- The microphones are taken to be in the plane of the face, and the arrow to be square to it.
- Times may count from any moment, but the firmware has to undo any wrap of its clock between them.
- If the work runs out before any impact is found or ruled out, the shot goes to a judge with no impact and a score of 0.
- A doubtful shot's confidence takes an arrow to be as likely anywhere in the searched square, on the face or off it, and each timing error within the uncertainty to be as likely as any other. It errs low if it finds few places to go by, and is 0 if it finds none.
