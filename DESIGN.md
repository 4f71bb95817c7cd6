# How track works
This page is for whoever changes the program. README.md has the rules as a user meets them, and NOTES.md has those that must always hold.

The program is a *particle cascade*. Threads advance particles, each of which is a guessed route. At each observation, a particle multiplies or dies by comparing its weight with the running average there, without waiting for the rest. Live particles and their shared ancestors are held in a pool of fixed size.

## The survey and the rules
src/survey.stet has what the rangers know, and src/parser.stet reads it. The rule for a clear line is in src/terrain.stet, and the rule for hearing is in src/reception.stet.

## The cascade
Each thread moves its particles in batches of 1,024 (src/cascade.stet), with vector instructions (src/vectors.stet). They're weighed by what the receivers reported (src/hearing.stet). A batch's weights join the running average, and each particle is then compared with it (src/fate.stet). Threads share only those averages, to which they report under a brief lock, a few times in each step (src/average.stet). If one thread's routes come to outweigh the others', as with few guesses over a very long survey, that thread ends up doing most of the work.

When room is short, a particle's offspring travel together as one, with a whole-number multiplicity (src/brood.stet), and light particles are folded together (src/swarm.stet). A position is kept as the move that led to it, in stretches of up to eight, which are counted by their users and reused (src/pool.stet).

A blocked guess is made again (src/gait.stet). Above speed 8, if that goes on for long, the thread lists the cells that are in sight and guesses among those (src/sight.stet).

## The look ahead
A particle's weight also includes its *promise*, which is the chance of every later observation from where it is. That keeps the guesses that are on their way to a far detection. It cancels out by the end, so the answer stays fair (src/outlook.stet).

The promises are worked out before the threads start, by adding up every route a step at a time (src/sweep.stet, src/hop_sums.stet). One sweep goes forward and another back (src/hindsight.stet), and the promises are kept where the two give the animal some chance (src/frames.stet).

A small survey is worked cell by cell, and its promises are all but exact. In a large one, the map is cut into square blocks, each of which is parted wherever rock divides it (src/lattice.stet). The chance of going from one part to another comes from counting the clear moves between their cells (src/traffic.stet, src/hops.stet). Finer blocks are then tried, where the coarser ones leave the animal some chance, for as long as they're affordable (src/foresight.stet).

## The output
The surviving routes are followed back (src/ancestry.stet) to make the table's rows (src/estimate.stet), the marks (src/marks.stet) and the drawing (src/chart.stet). The silences are then judged (src/doubt.stet), and src/report.stet writes the text.

For `--route`, the routes are followed back a second time, once the table is known. Where they meet, only the closest so far goes on (src/closest.stet).

## Claims and tests
The terms that the claims use are in src/route_spec.stet, src/terrain.stet and src/closest.stet, and the lemmas are in src/proofs/.

A module's tests are beside it, and those of the whole command are in src/command/, by subject. src/plain.tests has slow, obvious versions of the rules, which have to stay apart from the code that they check. The scripts in test/ run the built program, and those that simulate an animal share test/desert.py with the benchmark.

Before a change lands, run `stet prove --thorough` and `stet test --thorough --scripts`.

## Speed
bench/year.py writes two surveys of 8,760 steps at speed 8, on a map of 1,000 × 1,000 with 300 receivers. These times are with the default options, on a fast processor that has AVX-512. A slower one has taken two to three times as long, so compare two builds on the same machine.

| The animal | Heard at | Four cores | One core | Memory |
|-|-|-|-|-|
| wanders | 462 steps | 0.75 s | 2.4 s | 45 MB |
| treks and rests | 6,639 steps | 1.2 s | 3.5 s | 55 MB |

`--route` adds up to about 10% to those times. With only AVX2, they take 30 to 40% longer.

With `noise 0.0001` and false detections at that rate (`year.py wander SURVEY 2 0.0001`), the wanderer takes about 0.9 s on four cores, and the trekker 1.9 s. At `noise 0.1` the wanderer has 260,000 detections, and takes 2 s and 200 MB.

Looking ahead is about 0.3 s of the first two times, and runs mostly on one core, whatever the options. It takes longer for a slow animal on a large map, over scrub, or with many wide receivers. That's commonly 1 to 5 s and up to 200 MB, and 10 s for thousands of steps over a million cells of scrub. A trip of thousands of steps with no detection can take 20 s and 500 MB, or about a minute through thick scrub.

Above speed 8, moves are guessed one at a time, and each takes tens of times as long. Tight spots are slower too. At speed 8, a pen of one cell takes about 100 times as long as open ground. Judging the silences takes about 3 ns for each receiver at each step.
