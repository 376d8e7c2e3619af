# Curves of the Chase

This is a command for exploring curves of pursuit. Four dogs who each chase the next draw a perfect spiral, and it lets a math teacher try less tidy cases. You write a *scene*, which says where each runner starts, how fast it goes, and whom it chases, flees or cuts off. The command works out the chase, and draws it as an animated SVG with trails, sight lines and a table of catches.

## A first chase

In scenes/three-pirates.txt, three pirates set out after one ship:

    title Three pirates

    Ship:    at 8,0 speed 1   heads 90
    Blunt:   at 0,0 speed 1.4 chases Ship
    Canny:   at 0,0 speed 1.4 chases Ship aiming 2 ahead
    Cunning: at 0,0 speed 1.4 cuts off Ship

Run these from the project's top. The first builds the command as tmp/main, the second saves a picture that plays in any browser, and the third prints the catches.

    stet build
    tmp/main scenes/three-pirates.txt -o tmp/pirates.svg
    tmp/main scenes/three-pirates.txt --table

The table shows that the pirate who cuts off the ship gets there first. The two then sail on as a *pack*, which the others catch in turn.

    #  Time    Place        Caught                  By       Then
    1  8.165   (8, 8.165)   Ship                    Cunning  Ship's pack of 2 heads 90° at speed 1; Blunt, Canny switch to it
    2  9.2576  (8, 9.258)   Cunning in Ship's pack  Canny    Ship's pack of 3 heads 90° at speed 1
    3  11.667  (8, 11.667)  Canny in Ship's pack    Blunt    Ship's pack of 4 heads 90° at speed 1
    Nobody is left to catch at time 11.667.

There are more samples in scenes/.

## Running the command

The command reads the scene from the file that you name, or else from standard input.

| Option | What it does |
|-|-|
| `-o FILE` | It saves the output, which is otherwise printed. It refuses to save over the scene's file, whether that's named or redirected by `<`. |
| `--table` | It writes the catches as text, in place of the picture. |
| `--still` | It draws just the finished picture. |
| `--seconds N` | It sets how long the chase plays, which is otherwise 12 seconds. |
| `--max-steps N` | It sets how many steps the chase may take to work out, which is otherwise 2,000,000. |

The exit code is 1 for a mistake in the scene, and 2 for a wrong option or a file that can't be read or saved. It's 3 if the chase is *unfinished*, because the steps ran out or a gap was too small for the arithmetic. The chase is then written as far as it got.

## Writing a scene

Each line is a runner or a setting, and their order doesn't matter.

    title The hare and the hounds    # a comment
    Hare:  at 0,0    speed 1   flees Hound
    Hound: at -4,-3  speed 1.5 chases Hare
    Fox:   at 6@100  speed 1.2 cuts off Hare
    Oak:   at 3,-2   waits

Each runner has a one-word name, a place, a speed and a habit. A place is `X,Y` or `RADIUS@DEGREES`, with no spaces. Angles go counterclockwise from east. Numbers go up to 1e9, and speeds, times and distances start at 1e-9.

A word that starts with # begins a comment. On a title line, one that starts with # and then a digit belongs to the heading, so `title Problem #3  # for Monday` gives "Problem #3".

| Habit | What the runner does |
|-|-|
| `chases NAME` | runs straight at it |
| `chases NAME aiming T ahead` | supposes that it keeps its velocity, and runs at the earliest place where they could meet within time T. If there's none, runs at where it will be after time T |
| `cuts off NAME` | runs to meet it, by the quickest way if it keeps its course |
| `chases NAME keeping D` | closes in or backs off to stay D away, and never catches it |
| `flees NAME` | runs straight away from it |
| `flees NAME keeping D` | only runs when it has to, to stay D away |
| `heads DEGREES` | runs in a straight line |
| `circles X,Y`, `circles X,Y clockwise` | runs round that point |
| `waits` | stands still, and needs no speed |

| Setting | Meaning | Without it |
|-|-|-|
| `title WORDS` | the picture's heading | "Curves of the chase" |
| `reach D` | how near counts as a catch | at most a ten-millionth of the span, except for [the larger reach](#the-larger-reach) |
| `until T` | when the chase ends, unless everyone is at rest sooner. One that's keeping a distance isn't at rest, even while it stands still | at the last possible catch, or when the slowest runner, at the lower of its speeds, could have crossed the span ten times |
| `view PLACE across D` | the plot is the square of side D centered there | the plot fits the trails |
| `view from NAME across D` | the square stays centered on that runner | the plot stands still |
| `show T1 to T2` | the film covers only that stretch | the whole chase |

The *span* is the diagonal of a box around the starting places and any circles.

A chaser that's exactly at its `reach` at the start, on switching to a pack or at `until` makes its catch. Falling short by a millionth of the span is still a miss.

## After a catch

The catcher and its prey become a pack. The pack takes its name and its habit from the prey, runs at its slowest member's present speed, and rests if its target is one of its own. Anyone who was after a member is now after the pack. A pack is reached only at its guide, the member whose habit it follows, so with a large `reach` a pursuer can pass other members without a catch. Catching a pack catches those of its members who were still free, which may be "nobody new".

An instant runs from its first catch for a hundred-thousandth of the time so far. Catches in the same instant are settled together, in one round, and their rows all have the time of the first. Chasers who arrive in one instant are in a *dead heat*. With no `reach` set, a chaser shares the instant if it reaches its target, or the pack that its target has just joined, before that's over, even if it only gets there because the pack is slower. Its row has it catching its own target.

There's one exception. A change of speed in the instant counts toward a dead heat, but a chaser that dashes in from afar in that instant gets a catch of its own. Afar is over a ten-thousandth of the span.

Catches at one spot share a mark, which lies wholly on the plot. One with more than six numbers or ranges gives the first five, and counts its other catches: "1, 3, 5, 7, 9 +10 more". Those still count as marked.

## Keeping a distance

A runner that keeps a distance D only moves straight toward its target or straight away. If the gap is off by a tenth of D or more, it runs at full speed to mend that. Within that tenth it eases off. Its speed toward the target is then the speed at which the target is moving away from it, plus (gap − D) / (D / 10) times the sum of its own top speed and the target's present speed, up to its top speed either way. One that flees stands still where this would take it toward the target.

No direction is right for a runner that's on top of its target, so one that flees or keeps a distance stands still until they part. On top means that the gap is at most 1e-13 of the size of the runner's larger coordinate.

## A change of speed

A speed may be followed by one change, whatever the habit:

    Cheetah: at 0,0 speed 4 then 1 after 4 chases Gazelle

The cheetah's speed is 4 until time 4, counted from the start of the chase, and 1 from then on. The change is sudden, and the second speed may be lower, higher or the same. That speed and the time each go from 1e-9 to 1e9. scenes/cheetah.txt is a sample.

Nobody foresees a change, not even their own, so those who aim ahead or cut off go by the present speeds. So does every rule here about a top speed. A change that's due after the chase has ended never happens, and doesn't keep it going.

The picture's list of runners says "chases Gazelle at speed 4 (1 after time 4)". A change has no mark on the plot, and no row in the table.

## Close-ups

A scene may have one `view` and one `show`. Neither changes the chase, its catches or its ending. D has to be at least a thousandth of the span. T1 may be 0, and T2 has to be after it. scenes/four-dogs-last-moments.txt and scenes/pirates-from-the-ship.txt are samples.

`view from` keeps north up, and stays on that very runner even after it joins a pack. Everything is drawn at its offset from that runner at its own moment, so a waiting oak leaves a trail, and the grid shows offsets.

With `show`, the stretch takes the whole playing time. Trails begin at T1, and the finished picture shows T2, or the chase's end if that's sooner. If the chase ends by T1, all of it is shown. With no `view`, the plot fits the stretch's trails, down to a thousandth of the span.

Trails and sight lines are cut off at the edge. While a runner is out of view, an arrow of its color points toward it, and its name is written where it's first in view.

Every catch keeps its row, its number and its true place, but one outside the square or the stretch has no mark. Half a pixel beyond the edge counts as inside, and so does the same instant as T1 or T2. The table then ends with those of these lines that apply:

    Shown from time 9 to 11.667.
    Catches not shown: 1, 3.
    Never in view: Elm, Oak.

At every zoom, trails and marks are within half a pixel of the chase that was worked out, between its steps too.

## The larger reach

At equal speeds, a chaser can stay at its target's heel for ever. To end such a chase, the default reach grows to a ten-thousandth of the span while all of these hold:
- The gap is closing at less than a thousandth of the sum of the two packs' top speeds, or isn't closing.
- The chaser's pack has a top speed no higher than its target's pack.
- The target's present speed is within a thousandth of the chaser's.
- At its present rate of gain, the chaser wouldn't close the gap within another tenth of the time so far.

Every other chaser has the ordinary reach, and setting `reach` turns the larger one off.

## Limits

The command gives no warning of these, except where a chase ends as unfinished.

### A chase can end as unfinished
- A chaser that gains very slowly can run out of steps.
- The larger reach only ends a chase whose gap levels off above zero. If the gap goes on halving for ever, the chaser always seems about to arrive, and the steps run out.
- Keeping a very small distance, such as `keeping 0.001`, isn't being on top of a target, and can use up the steps.
- Keeping a distance from a very slow runner can use up the steps too. A dog at speed 10 that keeps 0.5 from a snail at speed 0.01 is such a case.
- A huge rise in speed can be too quick for the arithmetic. That's so if a chaser's new speed times the time so far is over about ten million spans, as with `speed 1 then 1e9 after 4` in a span of 6. A larger `reach` mends it.

### A catch can differ from the one on paper
- A faster chaser catches on time only as far as the arithmetic allows, so set your scenes near 0,0. If its whole gain is less than about a millionth of its distance from there, it may catch slightly early or not at all. At x = 1,000,000, a dog at speed 1.002 that's 0.1 behind a cart at speed 1 should catch it at time 50. By themselves, with `until 100`, they end unfinished at 50.109. When a fox is also due at 50, the dog catches the cart at 49.999, which splits their dead heat.
- A catch by the larger reach is one that true points might never make. A far bystander widens that reach, by widening the span.
- With a tiny `reach`, another's catch can turn a near miss into a catch.
- When a kept distance equals the `reach`, as with `keeping 1` and `reach 1`, a catch and its time mean little. On paper the gap may only tend to the reach, so rounding decides.
- A chase that's very sensitive to its start can be less accurate than the tests below require, and rounding may then split a tie. A regular ring of eight or more who cut off or aim ahead is such a chase.
- A scene in which a runner is run over can end differently in a mirror.
- A runner that's on top of its target stands still until they part. If the target only moves when the runner does, they never do. So a sheep that a dog has settled on stays there for good, where true points might run on.

### Pictures and files
- The greatest zooms can show the small errors of the chase that was worked out. They come to a few pixels where a runner begins to ease off or swerves, and more along a circle after dozens of laps.
- A tiny second speed with no `until` can make a picture of tens of megabytes, because the default `until` goes by the lower speed.
- A long name in capitals can touch its habit in the picture's list of runners.
- A scene that comes by a pipe or by `<>` can be saved over, as in `cat s.txt | tmp/main -o s.txt`.

## What's proved, and what's only tested

What's proved holds for every scene, and `stet prove` checks it. What's tested has been tried on many scenes, and `stet test --scripts` tries it again.

**These are proved of every whole chase:**
- Nobody is caught twice.
- After each catch, the catchers are in one pack with their prey. No pack ever splits.
- A pack's habit is always aimed at whichever pack now holds its target. If the target is one of its own members, it rests.
- At the start of every step, a pack's top speed is that of its slowest member at that time. A second speed counts from the very time of its change.

**These are proved of one instant,** given which packs reached which:
- Those caught are exactly the members of the reached packs who were still free.
- Every catcher ends up in one pack with its prey, even if it's caught in that instant too.
- A pack that caught nobody still follows the same runner's habit.

**These are proved of the table and the plot:**
- The table has one row for each catch. It names those who were caught in it, all from the pack that was reached.
- No name is listed as caught twice, given that no two runners share a name.
- Each catch is either marked once on the plot or listed as not shown, never both.
- The place that's chosen for a mark or a name leaves room for its box on the plot, if the box is no wider than the plot. The box's width is an estimate from its words, and drawing it there is only tested.

**The default reach is proved** to be at most a ten-millionth of the span if the chaser's pack has the higher top speed, or if the target is running more than a thousandth faster. That doesn't prove that a catcher really came so near. One that shares a dead heat joins the pack from wherever it is when the instant begins, which can be far away.

None of that says that a catch is found when it should be and only then, that a pack moves as its habit says, or that a ring of catches gets the right guide and takes in no outsider.

**Speeds are checked at every step.** Nobody covers more ground than their own stated speed for that time allows, and no step runs past a change of speed. The program would stop rather than take such a step.

**The rest is only tested:**
- Who reaches whom, when and where, and how a habit steers are compared with known curves: polygons of dogs, Bouguer's pirate, the tractrix, and the dog and duck. Aiming ahead and dead heats are compared with the algebra of a meeting.
- Whole chases are compared with a slow model, on 560 random scenes with every habit, rings, ties, and both large and default reaches. 160 of them are drawn with changes of speed. The two have to agree on who catches whom and who switches to whom, on the catches to a ten-thousandth of the time and of the span, and on the trails.
- With no `reach` set, no round of catches comes less than an instant after the one before. That's tried on 300 slightly uneven rings and 800 random scenes.
- The order of the lines changes nothing, and new names change no catch until a ring of catches gets another guide by them.
- A chaser that's exactly at its `reach` makes its catch, and one that's a millionth of the span short doesn't. Those scenes are built by algebra from drawn round numbers, with and without bystanders.
- A faster chaser catches on time, a slower one doesn't catch what it misses, and one at equal speed catches if it settles within the larger reach. Drawn chases are compared with the exact curve of pursuit.
- Time goes on when a runner that flees or keeps a distance is on top of its target, or very near it.
- The catches and trails before a change of speed are exactly those of the chase without it. A change in the instant of a catch makes or breaks a dead heat as the algebra says.
- The picture shows the chase. The SVGs of 160 random scenes are read back and played. Their dots, trails and sight lines have to be within a fifth of a pixel of where the runners were, and each catch has to have its row and its number. No test uses a real browser.
- A close-up is true, and changes nothing. The curves between steps are compared with the duck's circle, the four dogs' spirals and Bouguer's curve, to a tenth of a pixel at the greatest zoom. The close-ups of 120 random scenes are read back and played, for their dots, trails, sight lines, arrows, names, marks and lists. 120 scenes have to give the very same catches and ending with `view` or `show` as without.
- Each row gives the right time, place and catchers, and says who follows whom afterward. The right catches are chosen for marks, and the rows and marks are written out as they should be.
- Scenes are read as this page says, and a name that two runners share is refused.

## Finding your way in the code

NOTES.md has the rules that must always hold, and the finer ones that this page leaves out. The modules are in src/, and each begins by saying what it's for.

- parse.stet reads a scene, and chase.stet runs it to an outcome. report.stet puts that into words, and picture.stet draws it.
- A chase moves a `State` on by the steps that steps.stet sizes. reach.stet says who has arrived, and instant.stet says who shares that instant. The allowances for the arithmetic are in allowances.stet.
- framing.stet has every way in which a close-up differs from the whole picture.
- The tests of each rule are in src/rules/, in files that begin with the rule's name. A module's own tests are beside it.
- model.tests, meeting.tests and viewer.tests check the program independently, as the spec functions do, so keep them apart from the code that they check. The tests' scenes come from fixtures.tests, drawn.tests and generated.tests.
