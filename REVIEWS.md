# Reviews

## 2027-01-08, of 42e0457

### What I tried
- 28,500 scenes on a line, with changes of speed and many ties, against a model in exact fractions. 148 differed, all with `reach` set: 138 as in bug 1, and 10 as in bug 3.
- 8,000 scenes in the plane with every habit, run again with their lines shuffled, and with a bystander that forces finer steps. The catches agreed, and the pictures were well-formed.
- 15,000 scenes in single file with all habits but circling (bug 4), and 23,000 with extreme numbers or a runner that all but stops, many as close-ups. None panicked.
- Curved chases whose catch is due exactly at a change, and rings of 2 to 60 chasers, shifted and with changes. None lost a catch or split a tie. 1,000 runners with changes took 10 s.
- Odd names and titles, line endings, a scene given twice, links, pipes and a full disk. I looked at four pictures in Chromium.

### Bugs, worst first
Each scene is run with `--table`.

**1. With `reach` set, a catch that's due exactly at `until` is lost.**

    Dog:  at 0,0 speed 1 chases Bone
    Bone: at 6,0 waits
    reach 1
    until 5

- Right: Dog catches Bone at time 5, when it's 1 away (rule 5). With `until 6` the program itself gives time 5, and with the default reach it makes a catch that's due at `until`.
- Seen: "Nobody is caught. The chase is still on at time 5." It lost the catch in all 76 such scenes that I tried, with round distances and speeds. Adding `Oak: at 3,3 speed 1 then 2 after 5 waits`, who has no part in the chase, brings it back.

**2. A runner that speeds up shortly before another's catch is given the catch from far away, and never gets there.**

    Post:     at 0,0 waits
    Tortoise: at 10,0  speed 0.001 chases Post
    Hare:     at -10,0 speed 1e-9 then 20 after 9999.59 chases Post

- Right: Tortoise arrives at 10000 and Hare at 10000.09. Whether or not that's a dead heat, Hare ends at the post (rule 5). NOTES.md says that a member's offset only shows with a large `reach`, and that one who dashes in from afar gets a catch of its own so as not to join from where it stood.
- Seen: Post is caught by "Hare, Tortoise", and Hare stops for good 1.84 short of it, which is 54 pixels in the picture. With `view 0,0 across 3`, the table lists Hare's catch at (0, 0) and then says "Never in view: Hare." `reach 0.000001` changes nothing.

**3. A pursuer that's exactly at its `reach`, on switching or at the start, may not catch.**

    Cart: at 2,0  speed 2 heads 180
    Fox:  at -5,0 speed 4 chases Cart
    Dog:  at 2,0  speed 1 chases Fox
    reach 1

- Right: Fox catches Cart at time 1 at (0, 0). Dog is then at (1, 0), so it switches and catches the pack at that same time, as NOTES.md says.
- Seen: Dog never catches, and "The chase is still on at time 70." Adding the bystander `Oak: at 0,0 speed 1 then 2 after 1 waits` gives Dog its catch.
- At the start: with `reach 0.3`, a dog at 0,0 catches a faster, fleeing hare at 0.3,0 at time 0. At 0.1,0 and 0.4,0, nobody is caught.

**4. Time all but stops when a runner settles on top of one that flees it.**

    Pup:   at 5,0  speed 2 chases Sheep keeping 3
    Dog:   at -5,0 speed 4 chases Pup keeping 3
    Sheep: at 0,0  speed 1 flees Dog

- Right: all three soon run east at speed 1, and "Time is up at 100." With Dog keeping 3.1, that answer takes 0.1 s.
- Seen: exit 3 at time 2.3524, with the advice to raise `--max-steps`. With `reach 1` and 300,000,000 steps it took 59 s to get to time 14.272, so the whole would take about eight minutes.

### For the owner to decide
README.md or NOTES.md already names these, and I saw each. All but the last exit 0 with no warning.
- **A far bystander makes a catch.** A dog at 0,0 chases a hare that flees from 5,0, both at speed 1. With `Oak: at 60000,0 waits`, it catches the hare at time 0, from 5 away.
- **Large regular rings of cutters split their tie.** Nine or ten at radius 5 are caught in two rounds.
- **A dead heat is split far from 0,0.** README.md's dog and cart at x = 1,000,000 give 49.999 when a fox is also due at 50. By themselves they don't do as README.md says, but end unfinished at 50.109 with nobody caught.
- **A dash from afar splits an instant,** as in NOTES.md's open question. Bug 2 bears on the answer.
- **A scene can still be saved over.** `cat s.txt | tmp/main -o s.txt` replaces it with its picture. So does `tmp/main -o s.txt <> s.txt`, which NOTES.md doesn't mention.
- **A huge rise in speed ends unfinished,** as with `speed 1 then 1e9 after 4`.

These aren't named anywhere.
- **Should a runner be able to stop?** A second speed can't be 0, and a tiny one makes the default `until` huge, as the ticket asks. With no `until`, the dog and duck with `speed 2 then 0.001 after 4` make an 88 MB picture, with no warning. With `then 1e-9` it's 147 MB, and unfinished.
- **One close-up wasn't drawn in 60 s,** though its table comes at once. I don't count it as a bug, since no teacher would write it:

      A: at 999.999999999,-1e-9 speed 1 then 1e9 after 3 flees B
      B: at 1000.000000004,-3e-9 speed 1000 flees A
      until 1e6
      view 1000.000000004,-3e-9 across 1e-9

## 2027-01-08, a second review, of 6c9c5e2
The code hasn't changed since the review above, so its four bugs are still open. The numbers here carry on from them.

### What I tried
- 5,000 rings of 3 to 6 dogs, with uneven places or speeds, reading their times to about nine digits (bug 5). I worked seven rings out with an integrator of my own.
- 6,600 dead heats built from a known answer: chains of cutters due at one point, triangles whose speeds keep their shape, and a pirate due just as its ship reaches port. None was split or mistimed.
- 1,440 runners only just fast enough to cut off a ship, 1,000 circlers that just graze or miss a `reach`, and 172 curved catches due exactly at `until`, with the default reach. All were right.
- 12,000 scenes on a grid with every habit, run again turned by 90° and with another unit of time. None panicked. Two ran out of steps, and one differed, but that one also changes if a start moves by 1e-9.
- 108 films played in Chromium, most of them close-ups, at 33 moments each. The tips of the trails and the ends of the sight lines stayed within half a pixel of their dots.
- How names and marks are laid out (bugs 6 and 8), crowds of up to 1,000, close-ups of hundreds of laps, odd ways to write a number, and the ends of the options' ranges.

### Bugs, worst first

**5. Catches in the same instant are settled in two rounds, when a ring of dogs is a little uneven.** With `--table`:

    Ada: at -5,-5 speed 1.1 chases Bo
    Bo:  at 5,-5  speed 1.1 chases Cy
    Cy:  at 5,5   speed 1   chases Dot
    Dot: at -5,5  speed 1   chases Ada

- Right: each dog is caught by the one behind it, and "Dot's pack of 4 rests". Catches are settled together if they're under a hundred-thousandth of the time apart (rule 2, and README.md's "After a catch"), which is 0.000095 here. By my integrator, no gap is over about 0.000011 when the first one closes. The program gives this answer with `reach 0.00001`.
- Seen: four rows at time 9.5238, in two rounds. Dot catches Ada and Bo catches Cy, and the two new packs switch to each other. Then Dot is caught by "Cy's pack" and Bo by "Ada's pack", and it's "Cy's pack of 4" that rests.
- To see the times, multiply each speed by 1e-8. The rounds are then at 952375101 and 952375606, a twentieth of an instant apart.
- The same happens with Ada alone at speed 1.01. Of the 5,000 rings, some of them repeats, 193 had two rounds less than an instant apart.

**6. A mark with many numbers runs off the picture, or over the table.** A class of 30 runs to two posts:

    { echo "East: at 10,0 waits"
      echo "West: at -10,0 waits"
      for i in $(seq 1 2 29); do echo "P$i: at 0,$i speed 1 chases West"; done
      for i in $(seq 2 2 30); do echo "P$i: at 0,$i speed 1 chases East"; done
    } | tmp/main --still -o tmp/class.svg

- Right: every catch's number is on the plot, or is listed as not shown (rule 13), and the table can be read.
- Seen: West's mark starts 106 pixels beyond the picture's left edge, so catches 1 and 3 can't be seen there, and aren't listed as not shown. East's mark hides East's name, and runs 184 pixels past the plot, where it blacks out the table's headings "#", "Time" and "Place". It leaves the plot with 26 runners too, but not with 24.

**7. Time all but stops when a runner switches to a pack that it's standing on.** This is like bug 4, but here nobody is moving. With `--table`:

    Egg: at 0,0 waits
    Hen: at 0,0 speed 2 flees Fox keeping 0.5
    Fox: at 5,0 speed 1 chases Egg
    reach 1
    until 10

- Right: Fox catches Egg at time 4, and then "Time is up at 10.", whether Hen stays or runs. With Hen at 0,0.001, that answer comes at once.
- Seen: exit 3 at time 4.02, with the advice to raise `--max-steps`. With 100,000,000 steps it took 27 s to get to time 5, so the whole would take nearly three minutes.

**8. A long name in capitals runs into its habit, in the picture's list of runners.**

    GREYHOUND: at 0,5 speed 2 chases HARE
    HARE:      at 0,0 speed 1 heads 0

- Right: there's a space between the name and "chases HARE at speed 2".
- Seen: the D is printed over the c. That's in Chromium with Liberation Sans, which has Arial's widths.

### For the owner to decide
README.md or NOTES.md allows each of these, and the review above doesn't list them. The first four exit 0 with no warning.
- **The larger reach changes a textbook answer.** Three dogs at speed 1 start at 0,0, 4,0 and 0,3, each chasing the next. As true points, none meets another until 2.8066. The table has a catch at 2.7432, with no bystander to widen the span. Should such a row say that the larger reach made it?
- **A chase that's turned or mirrored can end differently.** Take `Cart: at 0,0 speed 1.2 heads 0`, `Hen: at 5,0 speed 1 flees Cart` and `Fox: at 0,0 speed 0.5 chases Hen`. Fox catches Hen at 36.667. With `heads 180` and Hen at -5,0, or `heads 90` and Hen at 0,5, nobody is caught. It's a sensitive chase, but everyone starts exactly on an axis and has no reason to leave it.
- **With a tiny `reach`, another's catch turns a miss into a catch.** Take `Ship: at 0,0 speed 1.1 heads 0`, `Pirate: at 21,0.02 speed 1 chases Ship`, `until 20` and `reach 0.000001`. Pirate misses by over ten times its reach. Add `Dog: at 0,5 speed 1 chases Bone` and `Bone: at 10,5 waits`, and it catches Ship.
- **A runner named `#1` is dropped,** since its line is a comment.
- **Keeping a distance from a slow runner uses up the steps.** `Dog: at 0,0 speed 10 chases Snail keeping 0.5` and `Snail: at 10,0 speed 0.01 heads 90` end unfinished at 3996.8 of 10,000.

This one isn't named anywhere.
- **Should a shared mark give away a later catch?** If two dogs reach one post at times 1 and 10, the film shows "1–2" there from time 1.
