# track

Estimates where a tagged animal traveled, from its occasional detections at scattered receivers. It uses a particle cascade: threads advance guessed routes, and each guess multiplies or dies by comparing its weight with the running average at an observation, without waiting for the rest. Live particles and their shared ancestors are held in a pool of fixed size.

    stet build -o tmp/track
    tmp/track examples/oryx.txt --map --threads 1

Part of what that prints:

    step   x   y  radius  support  heard
       3   8   7     3.6     2403
       4  10   7     2.2     2528  spring
       5  12   8     2.2     3017  spring
       6  13   9     4.1     3246

    ...:++@++@@R@@:++:###########.::++@@++:::.......
    ...S:+@@+@@@@@++++:##########::++@@@@@+::.......
    ...::+++++@@@++@++++########:+++@@@@R@+::.###...
    ....::+:+:::++++++@+:#####:+++@@@@@@@@+::#####..
    ....::.:.::::++++@@@@@@@@@@@@@@@@@@@@@+::.###...

- **x, y** is the likely location: of the places that surviving routes were at, the nearest to their mean. Each row is estimated by itself, so if routes pass a mesa on both sides, the rows can jump across it. `--map` shows both ways, and `--route` gives a line that the animal could have walked.
- **radius** is the distance from there that holds 90% of the probability.
- **support** is about how many different guesses the row rests on. Below 10 you get a warning, and should raise `--guesses` and `--pool`. The early steps of a long survey run short first.
- **heard** has the receivers that reported the tag. A `?` straight after a name, as in `near far?`, marks a detection that's probably false.

A *silence* of a receiver is a run of steps, within 1 to `steps`, at which it didn't report the tag, and that can't be made longer at either end. Even a marked detection ends one, but an outage doesn't. For each of its steps, take the distance from the receiver to the row's x, y, add the row's radius as printed, and take the chance that the receiver hears nothing at that distance, which is 1 beyond its range, or if the receiver is down or the tag is mute. Noise plays no part. If those chances multiply to less than one in a million, as they do for seven steps on the receiver's own cell, you get this on standard error:

    track: receiver a was silent from step 1 to 200 with the animal in range: the tag or the receiver may have failed, so don't trust those steps

There's a line for each such silence, by first step and then by name, after any warning of low support. The table and the exit code are the same as without it.

These kinds of survey are beyond it:
- **A failure that the survey doesn't mention.** If a tag or a receiver fails, and no `mute` or `down` line says so, the table can be wrong with high support. The warning above only comes if the table has the animal in range. **A failure that leaves the animal somewhere quiet to be goes unnoticed.**
- **A move that hardly any guess makes.** If fewer than about one in `--guesses` of the animal's moves would fit a detection, as with a range of 1 at speed 1,000, no route may survive even though the survey is possible. With noise you get a table, but **a true detection that no route reached is marked as false.**
- **Rows with little support.** A row whose support is from 10 to about 20 gets no warning, but its radius may hold under 60% of the probability.
- **A close call in a large survey.** The program looks ahead cell by cell if that's quick, and otherwise by blocks of cells (see How it works). Blocks can pick the wrong one of two stories, and **the table and the marks are then wrong with high support and no warning.** That's been seen in two ways:
  - The stories are about as likely, and differ over hundreds of detections, as when a long stay could be on either side of a ridge.
  - A few cells decide whether two detections can both be true, as when one rock stands between receivers of range 1 and 3 that report a step apart. At speed 9, after 200 silent steps, that comes out right on a map of 300 × 300, and wrong on one of 400 × 400. Among scattered rocks, it takes a false detection that's a step or two from true ones, close to them and just out of their sight.
- **A very long move among rocks.** Between blocks, the look ahead follows every move if the speed is at most 64 and the map has up to a million cells. That limit falls to 16 on a map of 8,000 × 8,000. Longer moves are only sampled, so if just a few of them lead from one detection to the next, you can get low support, no table or false marks.
- **A very long or very fast trip over a large map.** The guesses fall behind, and you get a warning of low support, or else no table or false marks as above. That's been seen for a whole year at a quarter of the speed with no detection, where 6,000 steps were fine, and for 500 steps at three quarters of the speed across 3,000 cells. Many walls make a trip harder: crossing 1,100 cells, with a wall every 15, leaves a support of only 10 to 20 at a tenth or a twentieth of the speed.

| Option | Default | |
|-|-|-|
| `-n`, `--guesses` | 100,000 | How many routes to launch, up to a billion |
| `-p`, `--pool` | 4,000,000 | The most positions to hold. It needs at least `steps` + 1. Each takes about 2 bytes, or 8 at speeds above 8, and up to 16 in a short survey. Each particle also takes about 70 |
| `-j`, `--threads` | every core | The most threads. Each gets an equal part of the guesses and the pool |
| `--seed` | 1 | With one thread, a seed always gives the same output |
| `--route` | | Prints one possible route in place of the table |
| `--map` | | Also draws where the animal spent its time |
| `--stats` | | Says on standard error how the pool was used |

It exits with 1 if no route survives, which never happens if every detection is at a receiver with noise. It exits with 2 for a bad survey or option, and 3 if standard output couldn't be written. Exit 3 concerns only standard output: a warning that's lost on standard error doesn't change the exit code.

## One route
Joining the table's rows can give a line that goes through rock, or faster than the animal can. `--route` prints a route that doesn't, with a row for each step from 0:

    step   x   y  heard
       3   9   6
       4  10   6  spring
       5  12   7  spring
       6  14   8

**This is one possible route of many, and its turns between detections are guesses.** The table's radius tells how far off it may be, so run the survey without `--route` too. With `--threads 1` and the same seed, the two come from the same guesses.

Of all the routes that survive to the last step, it's the one with the smallest sum, over every step, of the squared distance from its place to the table's x, y. A route's weight plays no other part. If several tie, it's any one of them.

The heard column is the table's, so a mark speaks for all the surviving routes: with noise, this one may be out of range of a detection that isn't marked. `--map`, the warnings, `--stats` and the exit codes are the same as without it.

## The survey
It's read from a file, or from standard input, and may start with one UTF-8 byte-order mark. Distances are in cells, and x and y count from 0 at the top left.

| Line | Meaning |
|-|-|
| `steps N` | The receivers listened at steps 1 to N |
| `speed CELLS` | The furthest that the animal goes in a step |
| `start X Y` | Where it was released, at step 0 |
| `receiver NAME X Y RANGE` | One line for each receiver. Its name can't end in `?` |
| `heard STEP NAME` | One line for each detection |
| `down NAME FIRST LAST` | That receiver wasn't listening at those steps, inclusive, and reports nothing then |
| `mute FIRST LAST` | The tag wasn't sending at those steps, so no receiver can really hear it. The animal moves as usual |
| `noise CHANCE` | At each step, a listening receiver that doesn't really hear the tag reports it anyway with this chance. It's 0, the default, or from 0.000000001 to 0.1 |
| `noise CHANCE NAME` | The same for one receiver, in place of the general figure |
| `// …` | A comment |
| `map` | The rest of the file is rows of `.` for open ground and `#` for impassable |

Spans may overlap or repeat, and need 1 ≤ FIRST ≤ LAST ≤ `steps`. There can be one `noise` line for all, and one for each receiver. A detection is refused if its receiver was down, or if the tag was mute and that receiver's noise is 0.

Nothing gives the map's height, so a map that lacks its last rows reads as a smaller map.

At each step the animal goes to any cell within its speed that it can reach by a clear line, each as likely as the next, however few there are. Staying put is always one of them. A line is blocked if it leaves the map or touches impassable ground, even at a corner. A blocked guess has no descendants, and its parent guesses again at no cost to its weight. A receiver at distance d hears the tag with a chance of 0.9 × (1 − (d / range)²), and never beyond its range, so silence is evidence too.

## False detections
If p is the chance of really hearing the tag and c is the noise, a listening receiver reports it with a chance of p + (1 − p) × c. The table and `--map` weigh every route by that, so later detections help to decide whether one is true. On one route, its chance of being false is (1 − p) × c over its chance of being reported. It's marked if the mean of that over the surviving routes, by weight, is above a half. The marks are counted on standard error, after the other warnings:

    track: probably false, and marked with ?: 3 of 41 detections

**A false detection close to the animal passes as true, and a true one far from the rest may be marked.**

**To choose a noise figure,** count the reports that a receiver makes when it can't be hearing the tag, such as before the release, and divide by the steps that it listened for. Add up receivers of the same kind: 3 reports from 10 receivers over 3,000 steps is `noise 0.0001`. If there were none, count one. Give a receiver that's much worse than the rest its own line.

Too low a figure drags the route to false detections, and too high a one throws away lone true ones, so if in doubt, try ten times more and less, and see which marks change. False reports are taken to be independent, so a run of them at one receiver looks like a visit. For a receiver that was stuck, delete those lines and say that it was `down`.

## How it works
Each thread moves its particles in batches of 1,024, with vector instructions (src/cascade.stet). A batch's weights join the running average, and each particle is then compared with it (src/fate.stet). Threads share only those averages (src/average.stet), to which they report under a brief lock, a few times in each step.

When room is short, a particle's offspring travel together as one with a whole-number multiplicity (src/brood.stet), and light particles are folded together (src/swarm.stet). A position is kept as the move that led to it, in stretches of up to eight, which are counted by their users and reused (src/pool.stet). A blocked guess is made again (src/gait.stet). Above speed 8, if that goes on for long, the thread lists the cells that are in sight and guesses among those (src/sight.stet).

A particle's weight also includes its *promise*, the chance of every later observation from where it is. That keeps the guesses that are on their way to a far detection, and it cancels out by the end, so the answer stays fair (src/outlook.stet). The promises are worked out before the threads start, by adding up every route forward and back under the rules above (src/sweep.stet). A small survey is worked cell by cell, and its promises are all but exact. In a large one, the map is cut into square blocks, each of which is parted wherever rock divides it (src/lattice.stet). The chance of going from one part to another comes from counting the clear moves between their cells (src/traffic.stet, src/hops.stet). Finer blocks are then tried, where the coarser ones leave the animal some chance, for as long as they're affordable (src/foresight.stet).

For `--route`, the surviving routes are followed back a second time, once the table is known. Where they meet, only the closest so far goes on (src/closest.stet).

The map, the look ahead, the output and the batches of particles are outside the pool, and so are the lists of cells in sight, which take up to about 35 MB a thread. A particle takes about 70 bytes, and there are about `--guesses` of them, but never more than one for each slot in use. So with a huge `--guesses`, a very short survey or a detection near the end can take many times the pool's own memory. If one thread's routes come to outweigh the others', as with few guesses over a very long survey, that thread ends up doing most of the work.

## Speed
bench/year.py writes two surveys of 8,760 steps at speed 8, on a map of 1,000 × 1,000 with 300 receivers. With the default options, on a processor that has AVX-512:

| The animal | Heard at | Four cores | One core | Memory |
|-|-|-|-|-|
| wanders | 462 steps | 0.75 s | 2.4 s | 45 MB |
| treks and rests | 6,639 steps | 1.2 s | 3.5 s | 55 MB |

`--route` adds up to about 10% to those times.

With `noise 0.0001` and false detections at that rate (`year.py wander SURVEY 2 0.0001`), the wanderer takes about 0.9 s on four cores, and the trekker 1.9 s. At `noise 0.1` the wanderer has 260,000 detections, and takes 2 s and 200 MB.

Looking ahead is about 0.3 s of the first two times, and runs mostly on one core, whatever the options. It takes longer for a slow animal on a large map, over scrub, or with many wide receivers: commonly 1 to 5 s and up to 200 MB, and 10 s for thousands of steps over a million cells of scrub. A trip of thousands of steps with no detection can take 20 s and 500 MB, or about a minute through thick scrub.

With only AVX2 they take 30 to 40% longer. Above speed 8, moves are guessed one at a time, and each takes tens of times as long. Tight spots are slower too: at speed 8, a pen of one cell takes about 100 times as long as open ground. Judging the silences takes about 3 ns for each receiver at each step.

## What's proved and what's tested
The proofs say that routes are possible, and that the pool and the guesses are accounted for. **They don't say that the table is accurate, or that a possible survey gets one.** A program in which every particle died, or that refused every survey, would keep most of these rules. Accuracy, survival and all of the look ahead are only tested, and the kinds of survey on which they fail are listed above.

**Proved**, for any survey and options, of every run that doesn't panic. The rules are about the survey as it was read, and reading its lines is only tested.
- **The pool.** The threads' limits add up to `--pool`, and none is passed. The count of slots in use is exact, and there are always slots for the particles that move, down to the smallest pool. That freed slots are used again, that the pool is never copied, and that `--stats` shows the true peak, are only tested.
- **Ancestors.** Routes are stored in stretches of up to eight steps. At the end of each, the pool holds just the positions that the living particles' routes go through. No living particle's ancestor is ever freed or reused, and adding or freeing others never changes its route.
- **Guesses.** No guess is lost for lack of room, whether particles are folded together or split up: at each step, as many come to be weighed as set out. A split particle's parts have its route and its weight per guess. That folding keeps the weight and chooses fairly, and that weights keep their scale from batch to batch, are only tested.
- **Offspring.** A particle whose weight is N times the average, for an N of 1 or more, is given N offspring, rounded to a whole number. Together they have its weight, to 2 parts in 10 million. One below the average dies or is raised to it, and one with no weight has no offspring. The exception is one particle in a batch that may be spared with its own weight, so that a survey is sure of a table. The rounding is within 0.52 in F32s, up to 262,144, and within 0.500001 in F64s. Working out N, choosing F64s for a large one, and storing the offspring's number and weight, are only tested.
- **Impassable ground.** At every speed, a guessed move is only accepted if it's within the speed, and its line stays on the map and touches no `#`, even at a corner. Every particle makes such a move before it's weighed, and loses no guesses or weight in finding one, however tight its spot. That the clear moves are equally likely, and that guessing always finds one, are only tested.
- **Routes.** Every surviving route reads back as it was made: one clear move for each step, from the start to where it ended. When the routes are followed back to make the table, each goes back by its own moves, and only those with the same past are merged. Setting that going, and turning their places and weights into the table's rows, are only tested.
- **One route.** The route that's chosen for `--route` has a place for each step, begins at the start, and makes only moves that are clear and within the speed. It's one whole surviving route, and no survivor on any thread is closer to the places that it's compared with. That those are the table's x, y, that the route is printed as it was chosen, and that a seed breaks ties the same way each time, are only tested.
- **Silences.** Every silence of every receiver is judged, and nothing else is. The judging is only tested: working out the chance, comparing it with one in a million, and printing each warning once and in order.
- **Outages.** A list of spans covers just the steps that are in one of them, however they overlap. A detection is refused if its receiver is found to be down, or if the tag is found to be mute and the receiver has no noise. Finding that from the `down` and `mute` lines, and leaving such receivers out of the weights, are only tested.
- **Marks.** A detection at a receiver with no noise is never picked for marking, and any other always is if the tag is found to be mute. For the rest, it's only tested that those picked are the ones more likely false than true. So are printing and counting the marks.

The terms that the claims use are in src/route_spec.stet, src/terrain.stet and src/closest.stet, and the lemmas are in src/proofs/.

**Checked as it runs**
- Indexes and sums that aren't proved to fit are tested, and end the run with a panic if they don't. So is the limit of 2^30 offspring for a batch.

**Only tested**
- No thread waits for another. Each thread of a team gets to the end before the next has started, and no report to the averages is lost. The compiler also checks that a thread uses nothing outside itself but the averages.
- The probabilities match an exact calculation on the example and on generated surveys, with a roomy pool and a tight one. That includes noise and outages, and far or rival runs of detections that are true, false or in doubt. On one small map, they also match with threads in many orders.
- The table and the marks match an exact calculation on generated treks, with a ridge, a silent receiver in its pass, a mast, false detections and outages, on one thread and four. test/trips.py has 20 more trips, with the default options, on maps up to 1,000 × 1,000. Five of them are among boulders.
- Among scattered rocks and thin walls, on 24 simulated surveys with maps of 500 × 500, every row has a support of at least 10, and the radius holds the animal at most steps (test/boulders.py).
- Cell by cell, the look ahead finds the exact chance of the observations, and its promises put the guesses about where the animal was. Between blocks, it counts each clear move once, goes just where those do, and in the open spreads as fast as the animal does.
- If every detection is at a receiver with noise, a route survives: with wild generated detections, with two guesses over 10,000 steps, and with threads in many orders.
- From generated spots, on ground from open to solid rock and at speeds up to 65,535, each clear move comes up as often as the next. The cells in sight have each clear move once, on generated maps and on every map of 4 by 4.
- Over open ground, routes reach a receiver with a range of 2 to 151 that takes up to half their speed, after a silence of up to 1,500 steps.
- The warnings of silences are those that a plain version of the rule finds in the printed table, on generated surveys. A chance of exactly one in a million gets none.
- A full pool takes about the memory given above, with or without `--map` or `--route`.
- Guesses that all have the average weight stay exactly as many, up to a billion.
- Tracing all the routes together gives the places and chances that following each alone does.
- With one thread, `--route` leaves the heard column, the map, the warnings and `--stats` as they were.
- On a survey of 2,000 steps over a large map, the estimates stay near a simulated animal's true route, with or without a mast that hears the whole map, and a billion guesses fit in the same pool. Over 24 such animals, in a trial by hand, the radius held the true position 90% of the time. With noise and outages added, over 90% of the false detections are marked, and under 10% of the true. On 12 of the benchmark's wanderers, by hand, the radius held the true position 88% of the time, with or without `noise 0.0001`.
