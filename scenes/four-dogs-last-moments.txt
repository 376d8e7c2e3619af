# The last hundredth of the four dogs' chase looks just like the whole of it.
title The four dogs' last moments
view 0,0 across 0.15
show 9.9 to 10

Ada: at -5,-5 speed 1 chases Bo
Bo:  at 5,-5  speed 1 chases Cy
Cy:  at 5,5   speed 1 chases Dot
Dot: at -5,5  speed 1 chases Ada
