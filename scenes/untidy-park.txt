# The four dogs again, but unevenly placed and matched, with a cat and a fox nearby.
title An untidy afternoon

Ada: at -6,-5 speed 1.5 chases Bo
Bo:  at 7,-6  speed 1   chases Cy
Cy:  at 5,4   speed 1.3 chases Dot aiming 1 ahead
Dot: at -4,6  speed 0.9 chases Ada
Fox: at -8,1  speed 1.1 cuts off Bo
Cat: at 1,-1  speed 1.2 flees Cy keeping 3
