# track

Estimates where a tagged animal traveled, from its occasional detections at scattered receivers. It uses a particle cascade: threads advance guessed routes, and each guess multiplies or dies by comparing its weight with the running average at an observation, without waiting for the rest. Live particles and their shared ancestors are held in a pool of fixed size.

    stet build -o tmp/track
    tmp/track examples/oryx.txt --map --threads 1

Part of what that prints:

    step   x   y  radius  support  heard
       3   8   7     4.0     2128
       4  10   7     2.2     2215  spring
       5  12   8     2.2     2550  spring
       6  13   9     4.1     2705

    ...::@@++@@R@@++::###########.::++@@++:::.......
    ...S:+@@+@@@@@++++:##########::++@@@@++::.......
    ...::+++++@@@++@++++########:+++@@@@R@+::.###...
    ....::+:::::++++++@++#####:++++@@@@@@@+::#####..
    ....::.::::::++++@@@@@@@@@@@@@@@@@@@@@+::.###...

- **x, y** is the likely location: of the places that surviving routes were at, the nearest to their mean. Each row is estimated by itself, so if routes pass a mesa on both sides, the rows can jump across it. `--map` shows both ways.
- **radius** is the distance from there that holds 90% of the probability.
- **support** is about how many different guesses the row rests on. Below 10 you get a warning, and should raise `--guesses` and `--pool`. The early steps of a long survey run short first.

| Option | Default | |
|-|-|-|
| `-n`, `--guesses` | 100,000 | How many routes to launch, up to a billion |
| `-p`, `--pool` | 4,000,000 | The most positions to hold. It needs at least `steps` + 1. Each takes about 2 bytes, or 8 at speeds above 8, and up to 16 in a short survey |
| `-j`, `--threads` | every core | The most threads. Each gets an equal part of the guesses and the pool |
| `--seed` | 1 | With one thread, a seed always gives the same output |
| `--map` | | Also draws where the animal spent its time |
| `--stats` | | Says on standard error how the pool was used |

It exits with 1 if no route survives, 2 for a bad survey or option, and 3 if output was lost.

## The survey
It's read from a file, or from standard input. Distances are in cells, and x and y count from 0 at the top left.

| Line | Meaning |
|-|-|
| `steps N` | The receivers listened at steps 1 to N |
| `speed CELLS` | The furthest that the animal goes in a step |
| `start X Y` | Where it was released, at step 0 |
| `receiver NAME X Y RANGE` | One line for each receiver |
| `heard STEP NAME` | One line for each detection |
| `// …` | A comment |
| `map` | The rest of the file is rows of `.` for open ground and `#` for impassable |

At each step the animal goes in a straight line to any cell within its speed, each as likely as the next. A line that leaves the map or touches impassable ground, even at a corner, has no descendants. Its parent guesses again, and dies after 32 blocked guesses in a row. A receiver at distance d hears the tag with a chance of 0.9 × (1 − (d / range)²), and never beyond its range, so silence is evidence too.

## How it works
Each thread moves its particles in batches of 1,024, with vector instructions (src/cascade.stet). A batch's weights join the running average, and each particle is then compared with it (src/fate.stet). Threads share only those averages (src/average.stet), to which they report under a brief lock, a few times in each step.

When room is short, a particle's offspring travel together as one with a whole-number multiplicity (src/brood.stet), and light particles are folded together (src/swarm.stet). A position is kept as the move that led to it, in stretches of up to eight, which are counted by their users and reused (src/pool.stet). A particle's weight also looks ahead to the next detection, in a way that cancels out by the end (src/lure.stet).

The map, the output and the batches of particles are outside the pool, but there's never more than one particle for each slot in use. If one thread's routes come to outweigh the others', as with few guesses over a very long survey, that thread ends up doing most of the work.

## Speed
bench/year.py writes two surveys of 8,760 steps at speed 8, on a map of 1,000 × 1,000 with 300 receivers. With the default options, on a processor that has AVX-512:

| The animal | Heard at | Four cores | One core | Memory |
|-|-|-|-|-|
| wanders | 462 steps | 0.35 s | 1.5 s | 25 MB |
| treks and rests | 6,639 steps | 0.70 s | 2.3 s | 28 MB |

With only AVX2 they take 30 to 40% longer. Above speed 8, moves are guessed one at a time, and each takes tens of times as long.

## What's proved and what's tested
**Proved**
- No thread's count of the slots in use passes its limit, and the limits add up to `--pool`. That there are slots for the particles that move is checked at every step. That the count is right is only tested, down to the smallest pool.
- Folding two particles keeps their exact number of guesses. That it keeps their weight is only tested.
- A particle with no weight has no offspring, and one that's at or above the average has some. Working out those weights is only tested.
- Above speed 8, a guessed move is only accepted if it passes the test for impassable ground. That this test is right, and that a blocked particle then dies, are only tested.

**Only tested**
- At speeds up to 8, no move touches impassable ground. This is compared with plain geometry.
- Making room and splitting the particles lose no guess. Splitting is compared with a plain loop.
- An ancestor is freed once no surviving route uses it, and never before. This is compared with routes that each keep their own copy.
- The probabilities match an exact calculation on the example and on generated surveys, with a roomy pool and a tight one. On one small map, they also match with threads in many orders.
- A thread can finish before another has started, and no report to the averages is lost.
- On a survey of 2,000 steps over a large map, the estimates stay near a simulated animal's true route, and a billion guesses fit in the same pool. Over 24 such animals, in a trial by hand, the radius held the true position 90% of the time.
