arrow                   ( -54.7,   24.7) +/- 0.7 mm  10
arrow                   (   2.5,   86.4) +/- 0.9 mm  9
arrow                   ( -99.3,  -11.2) +/- 0.8 mm  9
arrow                   (  98.7,  -47.2) +/- 0.9 mm  9
arrow                   ( 103.0,  -47.7) +/- 0.8 mm  9
arrow                   (  -5.7,  159.7) +/- 0.8 mm  8
arrow through a line    ( 119.7,   22.9) +/- 0.9 mm  9
arrow grazing a line    ( -62.4,   12.8) +/- 0.9 mm  JUDGE: 9 to 10, and 83% sure of 10
arrow in the border     ( 142.2, -608.2) +/- 1.2 mm  0
arrow with an echo      -                            rejected
knock, through the air  -                            rejected
knock, through the wood -                            rejected
arrow in the X ring     ( -15.0,    1.6) +/- 0.7 mm  X
arrow cutting the X     (  18.6,  -25.8) +/- 0.9 mm  X
arrow grazing the X     (  30.7,  -13.9) +/- 0.9 mm  JUDGE: 10 to X, and 76% sure of 10
83 points and 2 Xs before the judge's calls

In warm air with no range, at 343000 to 343000 mm/s:
arrow worth 10          (  12.0,  -34.4) +/- 0.7 mm  10
arrow worth 6           (  -0.0,  245.7) +/- 0.9 mm  7
arrow worth 3           ( 325.5,  315.2) +/- 0.2 mm  3
arrow worth 5           (-361.4,    5.2) +/- 1.0 mm  5
arrow worth 8           ( -88.5, -128.6) +/- 1.0 mm  8
arrow worth X           (  -7.9,   13.8) +/- 0.6 mm  X
43 points and 1 X before the judge's calls

Before calibrating, at 337000 to 349000 mm/s:
arrow worth 10          (  12.0,  -34.4) +/- 1.3 mm  10
arrow worth 6           (  -0.0,  245.7) +/- 5.3 mm  JUDGE: 6 to 7, and 63% sure of 7
arrow worth 3           ( 325.5,  315.2) +/- 8.7 mm  3
arrow worth 5           (-361.4,    5.2) +/- 8.0 mm  JUDGE: 4 to 5, and 99% sure of 5
arrow worth 8           ( -88.5, -128.6) +/- 3.5 mm  8
arrow worth X           (  -7.9,   13.8) +/- 0.8 mm  X
31 points and 1 X before the judge's calls

After calibrating, at 347761 to 348381 mm/s:
arrow worth 10          (  12.2,  -34.9) +/- 0.7 mm  10
arrow worth 6           (  -0.0,  249.5) +/- 1.1 mm  6
arrow worth 3           ( 330.3,  319.8) +/- 1.2 mm  3
arrow worth 5           (-367.2,    5.3) +/- 1.4 mm  5
arrow worth 8           ( -89.8, -130.5) +/- 1.1 mm  8
arrow worth X           (  -8.0,   14.0) +/- 0.6 mm  X
42 points and 1 X before the judge's calls
