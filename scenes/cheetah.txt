# The cheetah gains 8 before it tires, which isn't enough. How near does it have to start?
title The cheetah and the gazelle
until 12

Gazelle: at 10,0 speed 2 heads 0
Cheetah: at 0,0  speed 4 then 1 after 4 chases Gazelle
