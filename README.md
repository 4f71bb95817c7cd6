# track

`track` estimates where a tagged animal traveled. You give it a *survey*, which has a map, the place where the animal was released, and the times when your receivers heard its tag. It prints where the animal probably was at each step, and how far off that may be.

## A first survey
In examples/well.txt, an animal is released west of some rock. Six steps later, a receiver at a well hears it.

    steps 6
    speed 2
    start 0 1
    receiver well 6 1 2
    heard 6 well
    map
    ........
    ...##...
    ...##...
    ........

Build the program, and run it on that survey:

    stet build -o tmp/track
    tmp/track examples/well.txt --threads 1

It prints this table:

    step  x  y  radius  support  heard
       0  0  1     0.0        1
       1  1  1     1.4    10639
       2  1  1     2.2    10824
       3  2  1     2.2    11595
       4  3  0     3.2    14054
       5  5  1     2.2    20897
       6  6  1     1.4    36312  well

So at step 4 the animal was probably within 3.2 cells of the cell at 3, 0, on its way around the rock. To find that out, the program guesses many routes, and keeps those that fit what the receivers reported. Without `--threads 1` it uses every core, and the numbers can differ a little from run to run. There's a larger survey to try in examples/oryx.txt.

It's proved that the guessed routes are ones that the animal could have walked. The table's accuracy is only tested, so read [When not to trust the table](#when-not-to-trust-the-table) before you rely on one.

## Reading the table
- **x and y** give the likely location. Of the places that the surviving routes were at, it's the one nearest to their mean.
- **radius** is the distance from there that holds 90% of the probability.
- **support** is about how many different guesses the row rests on. If it's below 10 after step 0, you get a warning, and should raise `--guesses` and `--pool`. The early steps of a long survey run short first.
- **heard** names the receivers that reported the tag. A `?` straight after a name, as in `near far?`, marks a detection that's probably false.

Each row is estimated by itself, so if routes pass a mesa on both sides, the rows can jump across it. `--map` shows both ways, and `--route` gives a line that the animal could have walked.

## Writing a survey
A survey is read from a file, or from standard input. It may start with one UTF-8 byte-order mark. Distances are in cells, and x and y count from 0 at the top left. Every survey needs `steps`, `speed`, `start` and `map`.

| Line | Meaning |
|-|-|
| `steps N` | The receivers listened at steps 1 to N. |
| `speed CELLS` | The animal goes at most this far in a step. |
| `start X Y` | It was released here, at step 0. |
| `receiver NAME X Y RANGE` | A receiver stands here, and hears this far. Its name can't end in `?`. |
| `heard STEP NAME` | That receiver reported the tag at that step. |
| `down NAME FIRST LAST` | That receiver wasn't listening at those steps, and reports nothing then. |
| `mute FIRST LAST` | The tag wasn't sending at those steps, so no receiver can really hear it. The animal moves as usual. |
| `noise CHANCE` | At each step, a listening receiver that doesn't really hear the tag reports it anyway with this chance. It's 0, which is the default, or from 0.000000001 to 0.1. |
| `noise CHANCE NAME` | That receiver has this noise, in place of the general figure. |
| `// …` | The line is a comment. |
| `map` | The rest of the file is the map's rows, with `.` for open ground and `#` for impassable. |

A span includes both FIRST and LAST, and needs 1 ≤ FIRST ≤ LAST ≤ `steps`. Spans may overlap or repeat. There can be one general `noise` line, and one for each receiver. A detection is refused if its receiver was down, or if the tag was mute and that receiver's noise is 0.

Check that your map is whole. Nothing gives its height, so a map that lacks its last rows reads as a smaller map.

### What the program assumes
At each step, the animal goes to any cell within its speed that it can reach by a clear line. Each of those cells is as likely as the next, however few there are, and staying put is always one of them. A line is blocked if it leaves the map or touches impassable ground, even at a corner. A blocked guess has no descendants, and its parent guesses again at no cost to its weight.

A receiver at distance d hears the tag with a chance of 0.9 × (1 − (d / range)²), and never hears it beyond its range. So silence is evidence too.

## Options
| Option | What it does |
|-|-|
| `-n`, `--guesses` | Sets how many routes to launch. The default is 100,000, and the most is a billion. |
| `-p`, `--pool` | Sets how many slots there are for the routes, which take one for each position. The default is 4,000,000, and it needs at least `steps` + 1. |
| `-j`, `--threads` | Sets the most threads, which is otherwise one for each core. Each gets an equal part of the guesses and the pool. |
| `--seed` | Sets where the random numbers start, which is otherwise 1. With one thread, a seed always gives the same output. |
| `--route` | Prints one possible route in place of the table. |
| `--map` | Also draws where the animal spent its time. |
| `--stats` | Says on standard error how the pool was used. |

The program exits with 1 if no route survives, which never happens if every detection is at a receiver with noise. It exits with 2 for a bad survey or option, and with 3 if standard output couldn't be written. A warning that's lost on standard error doesn't change the exit code.

## When not to trust the table
The program warns you of low support, and of a [receiver that was silent too long](#silent-receivers). But the kinds of survey below are beyond it, and **some of them give a wrong table with no warning.**

**A tag or a receiver failed, and the survey doesn't say so.** Without a `mute` or a `down` line, the table can be wrong with high support. You're only warned if the table has the animal in range. A failure that leaves the animal somewhere quiet to be goes unnoticed.

**A row has little support.** A support from 10 to about 20 gets no warning, but that row's radius may hold under 60% of the probability.

**Hardly any move fits a detection.** If fewer than about one in `--guesses` of the animal's moves would fit, as with a range of 1 at speed 1,000, no route may survive even though the survey is possible. With noise you get a table, but a true detection that no route reached is marked as false.

**A large survey has a close call.** The program steers its guesses by looking ahead to later detections. It does that cell by cell if that's quick, and otherwise by blocks of cells. Blocks can pick the wrong one of two stories, and the table and the marks are then wrong, with high support and no warning. That's been seen in two ways:
- The stories are about as likely, and differ over hundreds of detections. For example, a long stay could be on either side of a ridge.
- A few cells decide whether two detections can both be true. For example, one rock stands between receivers of range 1 and 3 that report a step apart. At speed 9, after 200 silent steps, that comes out right on a map of 300 × 300, and wrong on one of 400 × 400. Among scattered rocks, it takes a false detection that's a step or two from true ones, close to them and just out of their sight.

**The animal makes a very long move among rocks.** Between blocks, the look ahead follows every move if the speed is at most 64 and the map has up to a million cells. That limit falls to 16 on a map of 8,000 × 8,000. Longer moves are only sampled, so if just a few of them lead from one detection to the next, you can get low support, no table or false marks.

**The animal makes a very long or very fast trip over a large map.** The guesses fall behind, and you get a warning of low support, or else no table or false marks. That's been seen in three ways:
- The trip takes a whole year of hourly steps, at a quarter of the speed, with no detection. A trip of 6,000 steps was fine.
- It takes 500 steps at three quarters of the speed, across 3,000 cells.
- It crosses 1,100 cells with a wall every 15. That leaves a support of only 10 to 20, even at a tenth or a twentieth of the speed.

## Silent receivers
If the table keeps the animal in range of a receiver that doesn't hear it for too long, you get a warning on standard error:

    track: receiver a was silent from step 1 to 200 with the animal in range: the tag or the receiver may have failed, so don't trust those steps

If you know that it did fail, add a `down` or a `mute` line. The warning doesn't change the table or the exit code.

The rule is as follows. A receiver's *silence* is a run of steps, within 1 to `steps`, at which it didn't report the tag, and that can't be made longer at either end. Even a marked detection ends a silence, but an outage doesn't.
1. For each step of the silence, take the distance from the receiver to the row's x, y, and add the row's radius as printed.
2. Take the chance that the receiver hears nothing at that distance. That's 1 beyond its range, or if the receiver is down or the tag is mute. Noise plays no part.
3. The silence gets a warning if those chances multiply to less than one in a million, as they do for seven steps on the receiver's own cell.

These warnings follow any warning of low support. They're in order of their first steps, and then of their names.

## False detections
If your receivers sometimes report a tag that isn't there, add a `noise` line. The program then marks the detections that are probably false, and counts them on standard error, after the other warnings:

    track: probably false, and marked with ?: 3 of 41 detections

**A false detection close to the animal passes as true, and a true one far from the rest may be marked.** False reports are taken to be independent, so a run of them at one receiver looks like a visit. If a receiver was stuck, delete those lines and say that it was `down`.

To choose a noise figure, count the reports that a receiver makes when it can't be hearing the tag, such as before the release. If there were none, count one. Then divide by the steps that it listened for. Add up receivers of the same kind, so that 3 reports from 10 receivers over 3,000 steps give `noise 0.0001`. Give a receiver that's much worse than the rest its own line.

Too low a figure drags the route to false detections, and too high a one throws away lone true ones. If in doubt, try ten times more and ten times less, and see which marks change.

The rule is as follows. If p is the chance of really hearing the tag and c is the noise, a listening receiver reports the tag with a chance of p + (1 − p) × c. The table and `--map` weigh every route by that, so later detections help to decide whether one is true. On one route, a detection's chance of being false is (1 − p) × c over its chance of being reported. It's marked if the mean of that over the surviving routes, by weight, is above a half.

## One route
Joining the table's rows can give a line that goes through rock, or faster than the animal can. `--route` prints a route that does neither. For the first survey, with `--threads 1`, it's this:

    step  x  y  heard
       0  0  1
       1  1  1
       2  1  1
       3  2  0
       4  3  0
       5  5  0
       6  6  1  well

**This is one possible route of many, and its turns between detections are guesses.** The table's radius tells how far off it may be, so run the survey without `--route` too. With `--threads 1` and the same seed, the two come from the same guesses.

Of all the routes that survive to the last step, this is the closest to the table. That is, it has the smallest sum, over every step, of the squared distance from its place to the table's x, y. A route's weight plays no other part. If several tie, it's any one of them.

The heard column is the table's, so a mark speaks for all the surviving routes. With noise, this one route may be out of range of a detection that isn't marked. `--map`, the warnings, `--stats` and the exit codes are the same as without `--route`.

## Time and memory
A year of hourly steps at speed 8, on a map of 1,000 × 1,000 with 300 receivers, takes a second or two on four fast cores, and about 50 MB. A trip of thousands of steps with no detection can take a minute and 500 MB. [DESIGN.md](DESIGN.md) has more timings, and says how the program works.

Each slot in the pool takes about 2 bytes, or 8 at speeds above 8, and up to 16 in a short survey. The pool doesn't cover all of the memory:
- The map, the look ahead and the output are outside it.
- So are the lists of cells in sight, which take up to about 35 MB a thread.
- So is each *particle*, which is a guessed route that's still alive, and takes about 70 bytes. There are about `--guesses` of them, but never more than one for each slot in use. So with a huge `--guesses`, a very short survey or a detection near the end can take many times the pool's own memory.

## What's proved and what's tested
The proofs say that routes are possible, and that the pool and the guesses are accounted for. **They don't say that the table is accurate, or that a possible survey gets one.** A program in which every particle died, or that refused every survey, would keep most of these rules. Accuracy, survival and all of the look ahead are only tested.

### Proved
These hold for any survey and options, in every run that doesn't panic. They're about the survey as it was read, and reading its lines is only tested.

**Guessed routes avoid impassable ground.** At every speed, a guessed move is only accepted if it's within the speed, and its line stays on the map and touches no `#`, even at a corner. Every particle makes such a move before it's weighed, and loses no guesses or weight in finding one, however tight its spot. It's only tested that the clear moves are equally likely, and that guessing always finds one.

**Routes read back as they were made.** Every surviving route has one clear move for each step, from the start to where it ended. When the routes are followed back to make the table, each goes back by its own moves, and only those with the same past are merged. Setting that going, and turning the routes' places and weights into the table's rows, are only tested.

**The route for `--route` can be walked.** It has a place for each step, begins at the start, and makes only moves that are clear and within the speed. It's one whole surviving route, and no survivor on any thread is closer to the places that it's compared with. It's only tested that those places are the table's x, y, that the route is printed as it was chosen, and that a seed breaks ties the same way each time.

**The pool is never exceeded.** The threads' limits add up to `--pool`, and none is passed. The count of slots in use is exact, and there are always slots for the particles that move, down to the smallest pool. It's only tested that freed slots are used again, that the pool is never copied, and that `--stats` shows the true peak.

**Ancestors are kept just while they're needed.** Routes are stored in stretches of up to eight steps. At the end of each, the pool holds just the positions that the living particles' routes go through. No living particle's ancestor is ever freed or reused, and adding or freeing others never changes its route.

**No guess is lost for lack of room.** Whether particles are folded together or split up, as many guesses come to be weighed at each step as set out. A split particle's parts have its route and its weight per guess. It's only tested that folding keeps the weight and chooses fairly, and that weights keep their scale from batch to batch.

**Offspring go by weight.** A particle whose weight is N times the average, for an N of 1 or more, is given N offspring, rounded to a whole number. Together they have its weight, to 2 parts in 10 million. The rounding is within 0.52 in F32s, up to 262,144, and within 0.500001 in F64s. A particle below the average dies or is raised to it, and one with no weight has no offspring. The exception is one particle in a batch, which may be spared with its own weight so that a survey is sure of a table. Working out N, choosing F64s for a large one, and storing the offspring's number and weight, are only tested.

**Every silence is judged,** for every receiver, and nothing else is. The judging itself is only tested. That means working out the chance, comparing it with one in a million, and printing each warning once and in order.

**Outages rule out detections.** A list of spans covers just the steps that are in one of them, however they overlap. A detection is refused if its receiver is found to be down, or if the tag is found to be mute and the receiver has no noise. Finding that from the `down` and `mute` lines, and leaving such receivers out of the weights, are only tested.

**Only a receiver with noise gets a mark.** A detection at a receiver with no noise is never picked for marking. Any other always is if the tag is found to be mute. For the rest, it's only tested that those picked are the ones more likely false than true. So are printing and counting the marks.

### Checked as it runs
An index or a sum that isn't proved to fit is checked, and ends the run with a panic if it doesn't. So is the limit of 2^30 offspring for a batch.

### Only tested
**The answers are accurate.**
- The probabilities match an exact calculation on the oryx and on generated surveys, with a roomy pool and a tight one. That includes noise and outages, and far or rival runs of detections that are true, false or in doubt. On one small map, they also match with threads in many orders.
- The table and the marks match an exact calculation on generated treks, on one thread and four. Those have a ridge, a silent receiver in its pass, a mast, false detections and outages. test/trips.py has 20 more trips, with the default options, on maps up to 1,000 × 1,000. Five of them are among boulders.
- On 24 simulated surveys among scattered rocks and thin walls, with maps of 500 × 500, every row has a support of at least 10, and the radius holds the animal at most steps.
- On a survey of 2,000 steps over a large map, the estimates stay near a simulated animal's true route, with or without a mast that hears the whole map. With noise and outages added, over 90% of the false detections are marked, and under 10% of the true.
- In trials by hand, the radius held the true position 90% of the time over 24 such animals. Over 12 of the benchmark's wanderers it did so 88% of the time, with or without `noise 0.0001`.
- The warnings of silences are those that a plain version of the rule finds in the printed table, on generated surveys. A chance of exactly one in a million gets none.
- With one thread, `--route` leaves the heard column, the map, the warnings and `--stats` as they were.

**Routes survive.**
- If every detection is at a receiver with noise, a route survives. That's tried with wild generated detections, with two guesses over 10,000 steps, and with threads in many orders.
- Over open ground, routes reach a receiver with a range of 2 to 151 that takes up to half their speed, after a silence of up to 1,500 steps.

**The parts do their jobs.**
- No thread waits for another. Each thread of a team gets to the end before the next has started, and no report to the running averages is lost. The compiler also checks that a thread uses nothing outside itself but the averages.
- Cell by cell, the look ahead finds the exact chance of the observations, and puts the guesses about where the animal was. Between blocks, it counts each clear move once, goes just where those do, and in the open spreads as fast as the animal does.
- Each clear move comes up as often as the next, from generated spots, on ground from open to solid rock, and at speeds up to 65,535. The cells in sight have each clear move once, on generated maps and on every map of 4 by 4.
- A full pool takes about the memory given above, with or without `--map` or `--route`. On the survey of 2,000 steps, a billion guesses fit in the default pool.
- Guesses that all have the average weight stay exactly as many, up to a billion.
- Tracing all the routes together gives the places and chances that following each alone does.
