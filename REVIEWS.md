# Reviews

## 2027-01-08, of 42e0457

### What I tried
- 28,500 scenes on a line, with changes of speed and many ties, against a model in exact fractions. 148 differed, all with `reach` set: 138 as in bug 1, and 10 as in bug 3.
- 8,000 scenes in the plane with every habit, run again with their lines shuffled, and with a bystander that forces finer steps. The catches agreed, and the pictures were well-formed.
- 15,000 scenes in single file with all habits but circling (bug 4), and 23,000 with extreme numbers or a runner that all but stops, many as close-ups. None panicked.
- Curved chases whose catch is due exactly at a change, and rings of 2 to 60 chasers, shifted and with changes. None lost a catch or split a tie. 1,000 runners with changes took 10 s.
- Odd names and titles, line endings, a scene given twice, links, pipes and a full disk. I looked at four pictures in Chromium.

### Bugs, worst first
Each scene is run with `--table`.

**1. With `reach` set, a catch that's due exactly at `until` is lost.**

    Dog:  at 0,0 speed 1 chases Bone
    Bone: at 6,0 waits
    reach 1
    until 5

- Right: Dog catches Bone at time 5, when it's 1 away (rule 5). With `until 6` the program itself gives time 5, and with the default reach it makes a catch that's due at `until`.
- Seen: "Nobody is caught. The chase is still on at time 5." It lost the catch in all 76 such scenes that I tried, with round distances and speeds. Adding `Oak: at 3,3 speed 1 then 2 after 5 waits`, who has no part in the chase, brings it back.

**2. A runner that speeds up shortly before another's catch is given the catch from far away, and never gets there.**

    Post:     at 0,0 waits
    Tortoise: at 10,0  speed 0.001 chases Post
    Hare:     at -10,0 speed 1e-9 then 20 after 9999.59 chases Post

- Right: Tortoise arrives at 10000 and Hare at 10000.09. Whether or not that's a dead heat, Hare ends at the post (rule 5). NOTES.md says that a member's offset only shows with a large `reach`, and that one who dashes in from afar gets a catch of its own so as not to join from where it stood.
- Seen: Post is caught by "Hare, Tortoise", and Hare stops for good 1.84 short of it, which is 54 pixels in the picture. With `view 0,0 across 3`, the table lists Hare's catch at (0, 0) and then says "Never in view: Hare." `reach 0.000001` changes nothing.

**3. A pursuer that's exactly at its `reach`, on switching or at the start, may not catch.**

    Cart: at 2,0  speed 2 heads 180
    Fox:  at -5,0 speed 4 chases Cart
    Dog:  at 2,0  speed 1 chases Fox
    reach 1

- Right: Fox catches Cart at time 1 at (0, 0). Dog is then at (1, 0), so it switches and catches the pack at that same time, as NOTES.md says.
- Seen: Dog never catches, and "The chase is still on at time 70." Adding the bystander `Oak: at 0,0 speed 1 then 2 after 1 waits` gives Dog its catch.
- At the start: with `reach 0.3`, a dog at 0,0 catches a faster, fleeing hare at 0.3,0 at time 0. At 0.1,0 and 0.4,0, nobody is caught.

**4. Time all but stops when a runner settles on top of one that flees it.**

    Pup:   at 5,0  speed 2 chases Sheep keeping 3
    Dog:   at -5,0 speed 4 chases Pup keeping 3
    Sheep: at 0,0  speed 1 flees Dog

- Right: all three soon run east at speed 1, and "Time is up at 100." With Dog keeping 3.1, that answer takes 0.1 s.
- Seen: exit 3 at time 2.3524, with the advice to raise `--max-steps`. With `reach 1` and 300,000,000 steps it took 59 s to get to time 14.272, so the whole would take about eight minutes.

### For the owner to decide
README.md or NOTES.md already names these, and I saw each. All but the last exit 0 with no warning.
- **A far bystander makes a catch.** A dog at 0,0 chases a hare that flees from 5,0, both at speed 1. With `Oak: at 60000,0 waits`, it catches the hare at time 0, from 5 away.
- **Large regular rings of cutters split their tie.** Nine or ten at radius 5 are caught in two rounds.
- **A dead heat is split far from 0,0.** README.md's dog and cart at x = 1,000,000 give 49.999 when a fox is also due at 50. By themselves they don't do as README.md says, but end unfinished at 50.109 with nobody caught.
- **A dash from afar splits an instant,** as in NOTES.md's open question. Bug 2 bears on the answer.
- **A scene can still be saved over.** `cat s.txt | tmp/main -o s.txt` replaces it with its picture. So does `tmp/main -o s.txt <> s.txt`, which NOTES.md doesn't mention.
- **A huge rise in speed ends unfinished,** as with `speed 1 then 1e9 after 4`.

These aren't named anywhere.
- **Should a runner be able to stop?** A second speed can't be 0, and a tiny one makes the default `until` huge, as the ticket asks. With no `until`, the dog and duck with `speed 2 then 0.001 after 4` make an 88 MB picture, with no warning. With `then 1e-9` it's 147 MB, and unfinished.
- **One close-up wasn't drawn in 60 s,** though its table comes at once. I don't count it as a bug, since no teacher would write it:

      A: at 999.999999999,-1e-9 speed 1 then 1e9 after 3 flees B
      B: at 1000.000000004,-3e-9 speed 1000 flees A
      until 1e6
      view 1000.000000004,-3e-9 across 1e-9
