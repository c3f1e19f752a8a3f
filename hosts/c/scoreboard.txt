arrow                   ( -54.7,   24.7) +/- 0.7 mm  10
arrow                   (   2.5,   86.4) +/- 0.9 mm  9
arrow                   ( -99.3,  -11.2) +/- 0.8 mm  9
arrow                   (  98.7,  -47.2) +/- 0.9 mm  9
arrow                   ( 103.0,  -47.7) +/- 0.8 mm  9
arrow                   (  -5.7,  159.7) +/- 0.8 mm  8
arrow through a line    ( 119.7,   22.9) +/- 0.9 mm  9
arrow grazing a line    ( -62.4,   12.8) +/- 0.9 mm  JUDGE: 9 to 10, and 83% sure of 10
arrow in the border     ( 142.2, -608.2) +/- 1.2 mm  0
arrow with an echo      -                            rejected
knock, through the air  -                            rejected
knock, through the wood -                            rejected
63 points before the judge's calls
