# Notes

## Open questions about the spec
- Should rule 10 cover a gap that goes on halving for ever? At its present rate such a chaser is always about to arrive, so it doesn't get the larger reach, and the chase ends unfinished. That happens with `A: at 5,0 speed 1 chases B keeping 1`, `B: at 2,4 speed 1 chases C keeping 1` and `C: at 0,4 speed 1 chases A`. Today "settles" means that the gap levels off above zero.
- Should a chase end unfinished where the arithmetic keeps the ordinary reach too wide for rule 8? That takes a chaser whose whole gain is less than about a millionth of its distance from 0,0. Today it catches slightly early, with no warning. At x = 1,000,000, a dog at speed 1.002 that's 0.1 behind a cart at speed 1 catches it at 49.999 and not 50, which can split a dead heat.

## Rules that must always hold
1. Nobody is caught twice.
2. Catches in the same instant are settled together, and the order of the lines in a scene changes nothing.
3. Anyone chasing a caught runner switches to its pack, and a pack never splits.
4. Nobody runs faster than their stated speed, alone or in a pack, and nobody jumps at a catch.
5. Catches happen when and where the mathematics says, and no chaser steps through its target. A pack is reached only at its guide.
6. The picture shows the chase that was worked out, with every catch in its table.
7. A runner that aims T ahead always runs at a point on its target's present course, no more than time T ahead, and short of that only where they could meet. In a ring where all steer by each other's motion, that means the course that it supposes its target has.
8. With no `reach` set, a chaser that's faster than its target catches it when the mathematics says, and shares a dead heat, unless the chase ends unfinished. Faster means that its pack has the higher top speed.
9. With no `reach` set, a target that's running clearly faster than its chaser is never caught by a miss wider than the ordinary default reach.
10. A chase at equal speeds that settles just behind its target, within the larger reach, ends in a catch.

## Other rules
- A pack's *guide* is the runner that was caught, whose habit it follows.
- Catching a pack whose members have all been caught before catches nobody new.
- Bumping into someone is no catch. A runner only catches its own target, and never does if it flees or keeps a distance.
- A pack is where its guide is, and the other members keep the offsets that they had when they joined. This only shows with a large `reach`.
- A chaser's ordinary default reach shrinks to what it gains in a millionth of the time so far, as far as the arithmetic allows. For one that's faster than its target, that's no more than it would gain from straight behind.
- With no `reach` set, a chaser that's faster than its target, or not at its pace, only shares the instant of another catch if it really comes within reach in that instant. Finding that out has its own allowance of `--max-steps` steps. For any other chaser, it's enough that it would at its present rate of gain.
- When packs catch each other in a ring, the new guide is the last of their guides by name.
- If switching puts a pursuer within reach of its new pack, it catches that pack at the same time, just after the catch that made it switch.
- For a runner that aims ahead, to meet is to be at the same point, whatever the `reach`. Falling short by a billionth of the span or less is put down to rounding, so one that's only just fast enough still goes to meet its target.
- A runner that's too slow to cut off its target still keeps the line of sight as steady as it can, and so may run sideways.
- When runners in a ring all steer by each other's motion, each supposes that its target runs straight at its own prey, or stands still if it has none.
- A scene is refused if someone starts on the center of its circle, or right on a target that it flees or keeps a distance from.
- With no `until`, a scene in which nobody is out to catch anyone runs for the whole default time.
- Runners are listed and colored in order of their names. After ten, the colors repeat.
- The finished picture is held for 3 seconds before the animation starts again. A viewer that can't animate shows that picture.
- The output is never saved over the scene's file, whether that's named or redirected by `<`. A scene that comes through a pipe has no file to protect.
