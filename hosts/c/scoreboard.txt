arrow                   ( -54.7,   24.7) +/- 0.7 mm  10
arrow                   (   2.5,   86.4) +/- 0.9 mm  9
arrow                   ( -99.3,  -11.2) +/- 0.8 mm  9
arrow                   (  98.7,  -47.2) +/- 0.9 mm  9
arrow                   ( 103.0,  -47.7) +/- 0.8 mm  9
arrow                   (  -5.7,  159.7) +/- 0.8 mm  8
arrow through a line    ( 119.7,   22.9) +/- 0.9 mm  9
arrow grazing a line    ( -62.4,   12.8) +/- 0.9 mm  JUDGE: 9 to 10, and 83% sure of 10
arrow in the border     ( 142.2, -608.2) +/- 1.2 mm  0
arrow with an echo      -                            rejected
knock, through the air  -                            rejected
knock, through the wood -                            rejected
63 points before the judge's calls

In warm air with no range, at 343000 to 343000 mm/s:
arrow worth 10          (  11.5,  -34.9) +/- 0.9 mm  10
arrow worth 6           (   0.1,  245.3) +/- 0.8 mm  7
arrow worth 3           ( 325.9,  315.3) +/- 0.4 mm  3
arrow worth 5           (-361.4,    5.3) +/- 1.0 mm  5
arrow worth 8           ( -89.1, -128.5) +/- 0.8 mm  8
33 points before the judge's calls

Before calibrating, at 337000 to 349000 mm/s:
arrow worth 10          (  11.5,  -34.9) +/- 1.6 mm  10
arrow worth 6           (   0.1,  245.3) +/- 5.2 mm  JUDGE: 6 to 7, and 68% sure of 7
arrow worth 3           ( 325.9,  315.3) +/- 8.6 mm  3
arrow worth 5           (-361.4,    5.3) +/- 7.9 mm  JUDGE: 4 to 5, and 99% sure of 5
arrow worth 8           ( -89.1, -128.5) +/- 3.6 mm  8
21 points before the judge's calls

After calibrating, at 347426 to 348081 mm/s:
arrow worth 10          (  11.7,  -35.3) +/- 1.0 mm  10
arrow worth 6           (   0.1,  248.8) +/- 1.0 mm  6
arrow worth 3           ( 330.4,  319.6) +/- 1.2 mm  3
arrow worth 5           (-366.9,    5.4) +/- 1.4 mm  5
arrow worth 8           ( -90.3, -130.3) +/- 0.9 mm  8
32 points before the judge's calls
