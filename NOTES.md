# Notes

## Rules that must always hold
1. **Caught once.** Nobody is caught twice.
2. **Instants.** Catches in the same instant are settled together, and the order of the lines in a scene changes nothing. With no `reach` set, no round of catches comes less than an instant after the round before. The one exception is a *dash from afar*: a change of speed in the instant of a catch counts toward a dead heat, but a chaser that dashes in from afar in that instant gets a catch of its own.
3. **Packs.** Anyone chasing a caught runner switches to its pack, and a pack never splits.
4. **Top speed.** Nobody runs faster than their stated speed for that time, alone or in a pack, and nobody jumps at a catch.
5. **True catches.** Catches happen when and where the mathematics says, and no chaser steps through its target. A pack is reached only at its guide.
6. **True picture.** The picture shows the chase that was worked out, with every catch in its table. In a close-up, which is a scene with `view` or `show`, trails and marks are within half a pixel of that chase at every allowed zoom, between its steps too.
7. **Aiming ahead.** A runner that aims T ahead always runs at a point on its target's present course, no more than time T ahead, and short of that only where they could meet. In a ring where all steer by each other's motion, that means the course that it supposes its target has.
8. **Default reach.** With no `reach` set:
   - A chaser that's faster than its target catches it when the mathematics says, and shares a dead heat, unless the chase ends unfinished. Faster means that its pack has the higher top speed. This holds as far as the arithmetic allows.
   - A target that's running clearly faster than its chaser is never caught by a miss wider than the ordinary default reach. A target that has just joined a pack runs at the pack's speed, so a chaser may share that instant only because the pack is slower.
   - A chase at equal speeds that settles just behind its target, within the larger reach, ends in a catch. Settles means that the gap levels off above zero.
9. **Exact reach.** A chaser that's exactly at its `reach` at the start, on switching or at `until` makes its catch, whoever else is in the scene. Falling short by a millionth of the span is still a miss, unless it would make that up within the instant of another catch.
10. **Changes of speed.** A speed changes at the very time that's written, and nobody foresees that, not even the runner itself. Before then, everyone runs and catches as they would without the change, given the same `until`. But one in the instant of a catch counts toward it, as rule 2 says, though the rows have the time of that instant's start.
11. **View and show.** `view` and `show` never change the chase, its catches or its ending.
12. **Marks.** Every catch is either marked on the plot or listed as not shown, never both, and every mark lies wholly on the plot, however many catches share it. A catch that a mark only counts, as in "+10 more", is marked.

## Other rules
These are the ones that neither SPEC.md nor README.md gives.

### Running
- A runner that's too slow to cut off its target still keeps the line of sight as steady as it can, and so may run sideways.
- For a runner that aims ahead, to meet is to be at the same point, whatever the `reach`. Falling short by a billionth of the span or less is put down to rounding, so one that's only just fast enough still goes to meet its target.
- When runners in a ring all steer by each other's motion, each supposes that its target runs straight at its own prey, or stands still if it has none.
- A scene is refused if someone starts on the center of its circle, or right on a target that it flees or keeps a distance from.
- With no `until`, a scene in which nobody is out to catch anyone runs for the whole default time. The speeds of one who waits don't count toward that time.

### Catching
- Bumping into someone is no catch. A runner only catches its own target, and never does if it flees or keeps a distance.
- A pack is where its guide is, and the other members keep the offsets that they had when they joined.
- When packs catch each other in a ring, the new guide is the last of their guides by name.
- A chaser's ordinary default reach shrinks to what it gains in a millionth of the time so far, as far as the arithmetic allows. For one that's faster than its target, that's no more than it would gain from straight behind.
- At the start, on switching and at `until`, falling short of a `reach` is put down to the arithmetic up to half a millionth of the span, or of the ground that the two could have covered if that's less. So at the start, only the rounding of their places is forgiven.
- A catch that's due at the very time of a change is made. Falling short of a `reach` then, by a billionth of the span or less, is put down to rounding.

### Sharing an instant
- A chaser shares the instant of another catch if it would come within reach in it at its present rate of gain. But it has to really do so if a change of speed in the instant alters its pursuit before it's due, or if no `reach` is set and it's faster than its target or not at its pace. Finding that out has its own allowance of `--max-steps` steps.
- A chaser dashes in from afar if it wouldn't have arrived in the instant without a change of speed, its own or another's, and is over a ten-thousandth of the span short of its reach when the instant begins.
- With a `reach` set, a pursuer that switching puts within reach of its new pack catches that pack at the same time, in a round just after the catch that made it switch. With none set it shares that catch's round, even at time 0.
- An instant that begins by `until` is judged to its end, though no speed changes after `until`.

### The table and the picture
- A row of the table gives a pack's speed at the catch, and no change that's still to come. One within a millionth of the time after the catch counts as made, since a catch can be found that much early.
- Runners are listed and colored in order of their names. After ten, the colors repeat. One who waits is listed as "rests", whatever its speeds.
- The finished picture is held for 3 seconds before the animation starts again. A viewer that can't animate shows that picture.
- Catches within 8 pixels of each other share a mark, but in a close-up only those within 0.4 of a pixel do.

### Close-ups
- A runner counts as in view up to half a pixel beyond the edge, as a catch does. Its trail still stops at the edge itself.
- A trail's small ring is where its runner was at the start of the stretch, so one that comes in from outside has none.
- An arrow is where the line from the square's center to its runner crosses the edge. To keep the file small, one that changes its pace more than 60 times for each second of the film jumps 30 times a second instead. A sight line that's partly in view is always followed in full.
- The row of a catch before the stretch is lit from the start, and that of one after it lights up with the finished picture. The time line has a diamond for each instant with catches in the stretch, in view or not.
- A chase that ends within a millionth of the time after T1 has ended by T1, unless `until` ended it.
- "Shown from" gives more than five digits only where its two times would otherwise read the same.
