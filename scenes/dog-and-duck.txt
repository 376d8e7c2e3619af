# A slower dog never catches the duck. It settles onto a circle of its own.
title The dog and the duck
until 60

Dog:  at -9,-6 speed 0.7 chases Duck
Duck: at 5,0   speed 1   circles 0,0
