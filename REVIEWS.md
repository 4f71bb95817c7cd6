# Reviews

## 2027-01-09: independent review
**Tried**
- 2,500 surveys of a simulated animal, against an exact calculation written from README.md. The radii matched, with one thread and four, and with tight pools.
- 12,000 odd surveys: ranges from 5e-324 to 1.7e308, speeds from 0 to 65,535, the smallest pools, and a billion guesses. None panicked or hung. Some 25 were wrong with no warning, most of them as in question 1.
- Maps 65,535 cells wide or tall, a million steps, a full disk, closed output, and five minutes of generated and damaged inputs.
- The claims, against README.md. Three planted slips passed `stet prove`, and only tests caught them: capping the stored offspring at 100, never reusing a freed stretch, and dropping a batch's unit of weight. README.md now says that those are only tested.

**Bugs, both fixed**
1. Possible surveys were refused with "no guessed route survived". On open ground with `speed 2` and `start 5 20`, one has `receiver wide 225 20 100`, heard at step 300, which takes a fifth of the animal's speed. Another has `receiver far 1005 20 3`, heard at step 1,000. Both should get a table.
2. `--map` held every position twice, though the pool is never to be exceeded. A run with `-p 400000000` took 1,552 MB with it, and 783 MB without.

**For the owner to decide** (all since settled: README.md and NOTES.md have today's rules)
1. **Should a very unlikely survey get a warning?** Take one row of 40 open cells, with `steps 200`, `speed 1`, `start 34 0`, `receiver a 24 0 30` and no detection. The exact answer is that the animal crossed to the quieter end, at x = 1. The table says x = 38, with a radius of 1 or 2, support in the thousands and no warning, even with 10 million guesses. A failed tag or receiver would give such a survey, and then neither answer is true. The program could warn of long silences within range, or the survey could say when a receiver was down. README.md names the limit.
2. **Should a particle die after 32 blocked guesses?** Release an animal at speed 8 in a canyon that's one cell wide, 90 cells from its mouth. At step 100 the table puts it out on the plain, at x = 40. With no limit, its mean is still in the canyon, at x = 149. The alternative is to choose among the clear moves, which is slower in tight spots.
3. **Should `--pool` bound the particles' memory too?** With `-n 1000000000 -p 40000000`, a survey of 202 steps takes 225 MB, or 1,550 MB if a small receiver hears the tag at step 200. A survey of one step takes 2,660 MB. The default `--guesses` takes 27 MB. README.md now gives a particle's cost.
4. **Should guesses look past the next detection?** On open ground with `speed 2` and `start 5 40`, let `receiver wide 100 40 60` hear the tag at step 100, and `receiver den 100 5 2` at step 101. That's possible, though very unlikely, but no route survives. Long trips at 60% of the speed or more can also fail. These exit with 1, and print no table.
5. **Should the survey's format be stricter, or more forgiving?** A file that's cut short at the end of a map's row reads as a smaller map, since nothing gives its height. A byte-order mark, which some editors add, is refused as a bad first line.

The other gaps that the author named do no harm that goes unreported. The trekker benchmark is short of support on about one seed in five, and warns of it. With 1,000 guesses over a year's survey, most steps are short too, with one thread or four. From the code, a ratio that rounds the other way still keeps its weight.

## 2027-01-09: second independent review, after `--route`
**Tried**
- 1,875 surveys of a simulated animal, with rock, noise and outages, against an exact calculation written from README.md. The marks matched, and so did the radii, but for 15 surveys that were warned of low support and four in question 2.
- 22,000 odd surveys in which every detection may be false, with the smallest pools, up to a billion guesses, and extreme ranges and speeds. Each got a table, and the right warnings of silences.
- `--route` on both sets. Every route began at the start, and made only clear moves within the speed. On the first set, with one thread, the map, the marks and standard error were the same as without it.
- Odd names and numbers, a survey cut short or given twice, the program's own output as input, a full disk, and maps of 6,000 × 6,000. Nothing panicked, and no such map took over 4 s.
- The claims, against README.md. Five planted slips passed `stet prove` together: marking the likely true detections in place of the false, warning at one in a thousand, looking up the wrong step for `down` and for `mute`, and giving every offspring the average weight. README.md now says that those are only tested.

**Bugs, worst first**

Each trip below takes under a quarter of the animal's speed, and needs no planning before an earlier detection. So none is of the two kinds of survey that README.md says are beyond the program. The right answers are the exact calculation's. Each survey was run on seeds 1 to 10, with one thread and with four.

1. **One true detection at the release makes ten later ones come out as false, and the table wrong, with high support.** The animal is released in a box canyon that opens away from its den. A mast hears it at step 1, and then goes down.

       python3 -c '
       print("steps 400\nspeed 2\nstart 115 60\nreceiver mast 115 60 50\nreceiver den 140 60 3")
       print("noise 0.0001\nheard 1 mast\ndown mast 2 400")
       for t in range(391, 401): print("heard", t, "den")
       print("map")
       for y in range(120): print("".join(".#"[y in (56, 64) and 60 <= x <= 120 or x == 120 and 56 <= y <= 64] for x in range(200)))
       ' | tmp/main -j 1

   - **Right:** the animal walks out and around, and is at 140, 60 at step 400. Nothing is marked, as the last detection's chance of being false is 0.0001. The program gives just that without `heard 1 mast`, a line that says next to nothing, since the start is known.
   - **Seen:** the last row is `400  102  60    19.1    40404  den?`. All ten of the den's detections are marked, and there's no warning. That was so in 19 of 20 runs, and with `-n 1000000 -p 40000000`.
   - Without the `noise` line the right answer is the same, but all 20 runs exit with 1: "no guessed route survived". So does one with ten times the guesses and pool.

2. **A possible survey is refused if a silent receiver stands in the nearest pass.** A ridge has a pass with a receiver that never hears the tag, so the animal went around the ridge's end.

       python3 -c '
       print("steps 300\nspeed 2\nstart 10 10\nreceiver pass 40 10 15\nreceiver den 70 10 3\nheard 300 den\nmap")
       for y in range(120): print("".join(".#"[x == 40 and y < 70 and not 8 <= y <= 12] for x in range(80)))
       ' | tmp/main

   - **Right:** a table, with the animal near 39, 65 at step 150. The program gives just that, with support over 1,200, if the pass is filled with rock.
   - **Seen:** exit 1, "no guessed route survived step 300", in all 20 runs. With `-n 1000000 -p 40000000` it puts the animal at 5, 23 at step 150, warns of low support, and says that the sound receiver may have failed.

3. **A possible survey is refused if two wide receivers hear the tag at the same step.** This is on open ground, after the tag has been mute.

       python3 -c '
       print("steps 200\nspeed 2\nstart 20 20\nreceiver a 40 20 60\nreceiver b 150 20 61")
       print("mute 1 199\nheard 200 a\nheard 200 b\nmap")
       for y in range(41): print("." * 200)
       ' | tmp/main -j 1

   - **Right:** a table that ends near 93, 20, where the ranges overlap. If b's range is 59, which is a longer trip, the program ends at 94, 20 with support of about 47,000.
   - **Seen:** exit 1, "no guessed route survived step 200", in 17 of 20 runs. The other three have a support of 1, and warn of it.

**For the owner to decide**
1. **Should `--route` say when its route misses a detection that it shows as true?** Take one row of 30 open cells, with `steps 20`, `speed 1`, `start 0 0`, `receiver a 11 0 3`, `receiver b 0 0 1`, `heard 20 a` and `noise 0.01`. With `-j 1`, the route's last row is `20  7  0  a`, with no mark, though that's out of a's range. It happened in 9 of 124 simulated surveys with noise. The ticket asks for the table's marks, and README.md names the gap, but a ranger who has only the line won't know.
2. **Is a support of 10 enough to go without a warning?** In four simulated surveys that got none, a row or two with a support of 10 to 14 had a radius that held under 60% of the probability, in place of 90%. Three of them had `-p 200000`. A higher limit would warn more often.

The other gaps that README.md names did no harm that went unreported. With noise, trips at 60% and 75% of the speed were found, and warned of low support. The first review's failed receiver still gives a wrong table, and now gets its warning.
