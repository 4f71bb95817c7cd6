# Reviews

## 2027-01-09: independent review
**Tried**
- 2,500 surveys of a simulated animal, against an exact calculation written from README.md. The radii matched, with one thread and four, and with tight pools.
- 12,000 odd surveys: ranges from 5e-324 to 1.7e308, speeds from 0 to 65,535, the smallest pools, and a billion guesses. None panicked or hung. Some 25 were wrong with no warning, most of them as in question 1.
- Maps 65,535 cells wide or tall, a million steps, a full disk, closed output, and five minutes of generated and damaged inputs.
- The claims, against README.md. Three planted slips passed `stet prove`, and only tests caught them: capping the stored offspring at 100, never reusing a freed stretch, and dropping a batch's unit of weight. README.md now says that those are only tested.

**Bugs, both fixed**
1. Possible surveys were refused with "no guessed route survived". On open ground with `speed 2` and `start 5 20`, one has `receiver wide 225 20 100`, heard at step 300, which takes a fifth of the animal's speed. Another has `receiver far 1005 20 3`, heard at step 1,000. Both should get a table.
2. `--map` held every position twice, though the pool is never to be exceeded. A run with `-p 400000000` took 1,552 MB with it, and 783 MB without.

**For the owner to decide** (all since settled: README.md and NOTES.md have today's rules)
1. **Should a very unlikely survey get a warning?** Take one row of 40 open cells, with `steps 200`, `speed 1`, `start 34 0`, `receiver a 24 0 30` and no detection. The exact answer is that the animal crossed to the quieter end, at x = 1. The table says x = 38, with a radius of 1 or 2, support in the thousands and no warning, even with 10 million guesses. A failed tag or receiver would give such a survey, and then neither answer is true. The program could warn of long silences within range, or the survey could say when a receiver was down. README.md names the limit.
2. **Should a particle die after 32 blocked guesses?** Release an animal at speed 8 in a canyon that's one cell wide, 90 cells from its mouth. At step 100 the table puts it out on the plain, at x = 40. With no limit, its mean is still in the canyon, at x = 149. The alternative is to choose among the clear moves, which is slower in tight spots.
3. **Should `--pool` bound the particles' memory too?** With `-n 1000000000 -p 40000000`, a survey of 202 steps takes 225 MB, or 1,550 MB if a small receiver hears the tag at step 200. A survey of one step takes 2,660 MB. The default `--guesses` takes 27 MB. README.md now gives a particle's cost.
4. **Should guesses look past the next detection?** On open ground with `speed 2` and `start 5 40`, let `receiver wide 100 40 60` hear the tag at step 100, and `receiver den 100 5 2` at step 101. That's possible, though very unlikely, but no route survives. Long trips at 60% of the speed or more can also fail. These exit with 1, and print no table.
5. **Should the survey's format be stricter, or more forgiving?** A file that's cut short at the end of a map's row reads as a smaller map, since nothing gives its height. A byte-order mark, which some editors add, is refused as a bad first line.

The other gaps that the author named do no harm that goes unreported. The trekker benchmark is short of support on about one seed in five, and warns of it. With 1,000 guesses over a year's survey, most steps are short too, with one thread or four. From the code, a ratio that rounds the other way still keeps its weight.

## 2027-01-09: second independent review, after `--route`
**Tried**
- 1,875 surveys of a simulated animal, with rock, noise and outages, against an exact calculation written from README.md. The marks matched, and so did the radii, but for 15 surveys that were warned of low support and four in question 2.
- 22,000 odd surveys in which every detection may be false, with the smallest pools, up to a billion guesses, and extreme ranges and speeds. Each got a table, and the right warnings of silences.
- `--route` on both sets. Every route began at the start, and made only clear moves within the speed. On the first set, with one thread, the map, the marks and standard error were the same as without it.
- Odd names and numbers, a survey cut short or given twice, the program's own output as input, a full disk, and maps of 6,000 × 6,000. Nothing panicked, and no such map took over 4 s.
- The claims, against README.md. Five planted slips passed `stet prove` together: marking the likely true detections in place of the false, warning at one in a thousand, looking up the wrong step for `down` and for `mute`, and giving every offspring the average weight. README.md now says that those are only tested.

**Bugs, worst first** (all since fixed, and test/trips.py has their like)

Each trip below takes under a quarter of the animal's speed, and needs no planning before an earlier detection. So none is of the two kinds of survey that README.md says are beyond the program. The right answers are the exact calculation's. Each survey was run on seeds 1 to 10, with one thread and with four.

1. **One true detection at the release makes ten later ones come out as false, and the table wrong, with high support.** The animal is released in a box canyon that opens away from its den. A mast hears it at step 1, and then goes down.

       python3 -c '
       print("steps 400\nspeed 2\nstart 115 60\nreceiver mast 115 60 50\nreceiver den 140 60 3")
       print("noise 0.0001\nheard 1 mast\ndown mast 2 400")
       for t in range(391, 401): print("heard", t, "den")
       print("map")
       for y in range(120): print("".join(".#"[y in (56, 64) and 60 <= x <= 120 or x == 120 and 56 <= y <= 64] for x in range(200)))
       ' | tmp/main -j 1

   - **Right:** the animal walks out and around, and is at 140, 60 at step 400. Nothing is marked, as the last detection's chance of being false is 0.0001. The program gives just that without `heard 1 mast`, a line that says next to nothing, since the start is known.
   - **Seen:** the last row is `400  102  60    19.1    40404  den?`. All ten of the den's detections are marked, and there's no warning. That was so in 19 of 20 runs, and with `-n 1000000 -p 40000000`.
   - Without the `noise` line the right answer is the same, but all 20 runs exit with 1: "no guessed route survived". So does one with ten times the guesses and pool.

2. **A possible survey is refused if a silent receiver stands in the nearest pass.** A ridge has a pass with a receiver that never hears the tag, so the animal went around the ridge's end.

       python3 -c '
       print("steps 300\nspeed 2\nstart 10 10\nreceiver pass 40 10 15\nreceiver den 70 10 3\nheard 300 den\nmap")
       for y in range(120): print("".join(".#"[x == 40 and y < 70 and not 8 <= y <= 12] for x in range(80)))
       ' | tmp/main

   - **Right:** a table, with the animal near 39, 65 at step 150. The program gives just that, with support over 1,200, if the pass is filled with rock.
   - **Seen:** exit 1, "no guessed route survived step 300", in all 20 runs. With `-n 1000000 -p 40000000` it puts the animal at 5, 23 at step 150, warns of low support, and says that the sound receiver may have failed.

3. **A possible survey is refused if two wide receivers hear the tag at the same step.** This is on open ground, after the tag has been mute.

       python3 -c '
       print("steps 200\nspeed 2\nstart 20 20\nreceiver a 40 20 60\nreceiver b 150 20 61")
       print("mute 1 199\nheard 200 a\nheard 200 b\nmap")
       for y in range(41): print("." * 200)
       ' | tmp/main -j 1

   - **Right:** a table that ends near 93, 20, where the ranges overlap. If b's range is 59, which is a longer trip, the program ends at 94, 20 with support of about 47,000.
   - **Seen:** exit 1, "no guessed route survived step 200", in 17 of 20 runs. The other three have a support of 1, and warn of it.

**For the owner to decide**
1. **Should `--route` say when its route misses a detection that it shows as true?** Take one row of 30 open cells, with `steps 20`, `speed 1`, `start 0 0`, `receiver a 11 0 3`, `receiver b 0 0 1`, `heard 20 a` and `noise 0.01`. With `-j 1`, the route's last row is `20  7  0  a`, with no mark, though that's out of a's range. It happened in 9 of 124 simulated surveys with noise. The ticket asks for the table's marks, and README.md names the gap, but a ranger who has only the line won't know.
2. **Is a support of 10 enough to go without a warning?** In four simulated surveys that got none, a row or two with a support of 10 to 14 had a radius that held under 60% of the probability, in place of 90%. Three of them had `-p 200000`. A higher limit would warn more often.

The other gaps that README.md names did no harm that went unreported. With noise, trips at 60% and 75% of the speed were found, and warned of low support. The first review's failed receiver still gives a wrong table, and now gets its warning.

## 2027-01-09: third independent review, of the same code
The second review's three bugs still stood, and aren't repeated here.

**Tried**
- 600 surveys of an animal that treks between receivers at 15 to 35% of its speed and rests at them, among ridges, fences, mesas and scrub, against an exact calculation written from README.md. All got a table, but in eight it was wrong with no warning. The bugs below are cut down from those.
- 700 surveys of an animal that moves as README.md says, over up to 1,000 steps, at speeds up to 12, with noisy and sure receivers mixed. 200 of them ran twelve at a time on four cores, so that threads were held up, some with a tight pool or a billion guesses. The only ones that were off with no warning were four of those 200, as in the second review's question 2.
- Ten surveys of a year, with maps up to 3,000 × 3,000, ranges up to 600 and speeds up to 50. None took over 23 s or 175 MB.
- Other line endings, names that look like keywords or have control characters, a survey through a link or a slow pipe, and closed or full standard streams. Nothing panicked or was misread.

**Bugs, worst first** (all since fixed, and test/trips.py has their like)

Each trip takes under a quarter of the animal's speed. The right answers are the exact calculation's. Each survey was wrong in all 20 runs, on seeds 1 to 10 with one thread and with four, and also with `-n 1000000 -p 40000000`. None of those runs warned of low support or of a silence.

1. **If a receiver's range reaches across a ridge, the table keeps the animal on the wrong side, with high support.** There's no noise or outage. The den is three cells east of a ridge, and hears the tag at 36 of the last 40 steps.

       python3 -c '
       print("steps 300\nspeed 2\nstart 20 20\nreceiver den 43 20 6")
       for t in range(261, 301):
           if t % 10: print("heard", t, "den")
       print("map")
       for y in range(80): print("".join(".#"[x == 40 and y < 60] for x in range(80)))
       ' | tmp/main -j 1

   - **Right:** the animal went around the ridge's end, since from the west side the den would have missed it far more often. It's near 40, 56 at step 150, and ends near 44, 20. The program gives just that if the cells with x from 37 to 39 and y from 14 to 26 are rock.
   - **Seen:** it never crosses. Step 150 is `150  27  19    18.1     1674`, a circle that holds under 0.1% of the probability, and it ends at 38, 20. In 259 of the 301 rows, the radius holds under half.

2. **One false detection makes twenty true ones come out as false, and the table wrong, with high support.** The animal walks around a ridge to its den. Halfway through, a tank beyond the ridge makes one false report. This looks like the second review's bug 1, but needs no wide receiver, canyon or outage.

       python3 -c '
       print("steps 600\nspeed 1\nstart 50 30\nreceiver den 10 10 3\nreceiver tank 20 30 3")
       print("noise 0.001\nheard 300 tank")
       for t in range(581, 601): print("heard", t, "den")
       print("map")
       for y in range(100): print("".join(".#"[x == 40 and y < 80] for x in range(80)))
       ' | tmp/main -j 1

   - **Right:** only the tank's detection is marked, and the animal ends at 10, 10. The last detection's chance of being false is 0.0006. The program finds that walk without `heard 300 tank`.
   - **Seen:** the last row is `600  55  31    27.7    28685  den?`, which is 50 cells off, and all 21 detections are marked. The program marks the tank's detection as false, and yet that line alone changes its whole answer.

3. **A false detection some time before a real visit passes as true, and drags the table to it.** This is on open ground.

       python3 -c '
       print("steps 520\nspeed 1\nstart 10 30\nreceiver den 130 30 8\nnoise 0.001\nheard 450 den")
       for t in range(501, 521): print("heard", t, "den")
       print("map")
       for y in range(60): print("." * 150)
       ' | tmp/main -j 1

   - **Right:** the detection at step 450 is marked, as its chance of being false is 0.97. The animal is then near 112, 30, which is ten cells out of range, and where the program puts it without that line. README.md says that a false detection close to the animal passes as true, but here its own rule for weighing routes tells them apart.
   - **Seen:** `450  124  30     5.0      466  den`, with no mark. That radius holds 4% of the probability, and in 86 rows the radius holds under half.

**For the owner to decide** (all since settled: the first two surveys get their tables, and exit 3 concerns only standard output)
1. **Should one long-range mast be able to cost a survey its table?** On open ground of 150 × 40, take `steps 300`, `speed 2`, `start 10 20`, and `receiver den 130 20 3`, heard at steps 291 to 300. That gets the right table. Add `receiver mast 70 20 500`, heard at every step but each tenth, which hardly changes the exact answer, and all 20 runs exit with 1. README.md names the gap, as planning for a detection before the previous one, but a ranger won't see that it covers any mast that hears the whole area. With `noise 0.0001` the trip is found.
2. **Should README.md's limit of half the speed allow for winding ground?** Take a map of 61 × 5 whose odd columns are rock, but for a gap that's at the bottom and the top by turns. With `steps 200`, `speed 8`, `start 0 0` and `receiver den 60 2 2`, heard at step 200, the walk is under a cell a step. Of four runs, two exit with 1, and two are wrong but warn of low support.
3. **Should a lost warning give exit 3?** With `2>/dev/full`, a survey that's warned of a failed receiver prints its table and exits with 0. README.md says 3 "if output was lost", which holds only for standard output.
