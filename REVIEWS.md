# Reviews

## 2027-01-09: independent review
**Tried**
- 2,500 surveys of a simulated animal, against an exact calculation written from README.md. The radii matched, with one thread and four, and with tight pools.
- 12,000 odd surveys: ranges from 5e-324 to 1.7e308, speeds from 0 to 65,535, the smallest pools, and a billion guesses. None panicked or hung. Some 25 were wrong with no warning, most of them as in question 1.
- Maps 65,535 cells wide or tall, a million steps, a full disk, closed output, and five minutes of generated and damaged inputs.
- The claims, against README.md. Three planted slips passed `stet prove`, and only tests caught them: capping the stored offspring at 100, never reusing a freed stretch, and dropping a batch's unit of weight. README.md now says that those are only tested.

**Bugs, both fixed**
1. Possible surveys were refused with "no guessed route survived". On open ground with `speed 2` and `start 5 20`, one has `receiver wide 225 20 100`, heard at step 300, which takes a fifth of the animal's speed. Another has `receiver far 1005 20 3`, heard at step 1,000. Both should get a table.
2. `--map` held every position twice, though the pool is never to be exceeded. A run with `-p 400000000` took 1,552 MB with it, and 783 MB without.

**For the owner to decide** (all since settled: README.md and NOTES.md have today's rules)
1. **Should a very unlikely survey get a warning?** Take one row of 40 open cells, with `steps 200`, `speed 1`, `start 34 0`, `receiver a 24 0 30` and no detection. The exact answer is that the animal crossed to the quieter end, at x = 1. The table says x = 38, with a radius of 1 or 2, support in the thousands and no warning, even with 10 million guesses. A failed tag or receiver would give such a survey, and then neither answer is true. The program could warn of long silences within range, or the survey could say when a receiver was down. README.md names the limit.
2. **Should a particle die after 32 blocked guesses?** Release an animal at speed 8 in a canyon that's one cell wide, 90 cells from its mouth. At step 100 the table puts it out on the plain, at x = 40. With no limit, its mean is still in the canyon, at x = 149. The alternative is to choose among the clear moves, which is slower in tight spots.
3. **Should `--pool` bound the particles' memory too?** With `-n 1000000000 -p 40000000`, a survey of 202 steps takes 225 MB, or 1,550 MB if a small receiver hears the tag at step 200. A survey of one step takes 2,660 MB. The default `--guesses` takes 27 MB. README.md now gives a particle's cost.
4. **Should guesses look past the next detection?** On open ground with `speed 2` and `start 5 40`, let `receiver wide 100 40 60` hear the tag at step 100, and `receiver den 100 5 2` at step 101. That's possible, though very unlikely, but no route survives. Long trips at 60% of the speed or more can also fail. These exit with 1, and print no table.
5. **Should the survey's format be stricter, or more forgiving?** A file that's cut short at the end of a map's row reads as a smaller map, since nothing gives its height. A byte-order mark, which some editors add, is refused as a bad first line.

The other gaps that the author named do no harm that goes unreported. The trekker benchmark is short of support on about one seed in five, and warns of it. With 1,000 guesses over a year's survey, most steps are short too, with one thread or four. From the code, a ratio that rounds the other way still keeps its weight.
