# Notes

## Open questions about the spec
- **Is the timing uncertainty a limit or a standard deviation?** It's taken as a limit: no arrival time is further than that from the truth. A firmware that knows a standard deviation should give three or four times it.
- **Should rejected timings call a judge?** Four times can't tell a knock on the stand from a real arrow that an echo spoiled. Both are `rejected`, with no points, and the firmware decides what the scoreboard does about that.

## Rules that must always hold
1. A shaft that touches a line earns the higher ring, and one that doesn't touch it doesn't.
2. If my arrow could have earned another score, for all that the timings can tell, a judge is called.
3. If it could only have earned one score, it goes through without a judge.
4. Timings that no single impact on the face could explain never earn points.
5. An arrow on the face that was timed within the uncertainty is never thrown out.
6. No timings can crash or hang the firmware.
