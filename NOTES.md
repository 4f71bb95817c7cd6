# Notes

## Rules that always hold
1. Live particles and their ancestors never take more slots than the pool has, and no offspring is lost for lack of room. Those that don't fit are carried as a whole-number multiplicity.
2. An ancestor's position is freed once no surviving route uses it, and never before.
3. A route through impassable ground has no descendants.
4. Every clear move from a cell is as likely as every other, and staying put is always one of them. So no route ends or loses weight for want of a clear move, at any speed.
5. No thread waits for another to reach an observation.
6. The answer is fair: neither a full pool nor the order of the threads favors one route over another.
7. The table and the marks are those that README.md's rules give, to within sampling error, with the default guesses and pool and on any number of threads, but for the kinds of survey that README.md says are beyond the program.
8. The look ahead has a way wherever the animal has a clear move, however large its blocks, but for the very long moves that README.md names.
9. A receiver says nothing about where the animal is while it's down or the tag is mute.
10. If every detection is at a receiver with noise above 0, the survey gets a table, however wild the detections.
11. A detection is marked exactly when the surviving routes make it more likely false than true.
12. A silence gets a warning exactly when its chance, by README.md's rule, is less than one in a million.
13. `--route` prints one whole surviving route, which begins at the start and makes only moves that are clear and within the speed. No other survivor is closer to the table, on any thread, even one whose weight is too small to show in the table.

## Other rules
### The survey
- A survey's lines can come in any order before `map`. A repeated detection counts once, and any other repeat but a `down` or `mute` span is refused, even a `noise` line with the same figure.
- A CHANCE is written like a RANGE, so `1e-4` will do. One that isn't 0 is refused even if it's so small that an F64 would round it to 0.
- A receiver may stand on impassable ground, and rock doesn't block a signal. The start has to be on open ground.
- A map has at most 65,535 rows and columns, which is also the highest speed.

### What's printed
- A seed's table may change between versions.
- If no route survives, nothing is printed on standard output, and the message names the step where the last one died, and suggests `noise`.
- So that rounding can't tip a silence into a warning, a chance within a part in 10^12 of one in a million counts as equal to it. Six steps on the receiver's own cell have just that chance.
- Warnings of silences that start at the same step are ordered by their names' bytes, so `B` comes before `a`, and `r10` before `r2`.
- The count of marked detections is in plain digits, and always says "detections", as in `1 of 1 detections`.

### Guesses and the pool
- Fewer threads run than were asked for if there are fewer cores, or if each couldn't have a guess and room for a whole route.
- Every move takes a slot, so ancestry alone can fill the pool. Light particles are then folded together: one of two goes on, chosen in proportion to weight, and carries the multiplicity and the weight of both. The other's route ends, which frees its slots.
- Routes grow by stretches of up to eight steps. Positions that a stretch leaves unused are freed together at its end, before the next one counts its room. Routes that part within a stretch each take slots for all of it, which shows in `--stats`. Inside a stretch, the descendants of one guess count once toward a row's support, and so do neighboring guesses that happened to make the same moves from the same ancestor.
- The running average is per guess launched, so that the number of guesses stays near `--guesses`, even if a thread's have all died. It includes the batch that a particle arrives in.
- A particle's number of offspring is worked out in F32s up to 131,072, so a ratio within a few hundredths of a half may round either way. If no detection is at a receiver without noise, which includes a survey with none at all, one particle of each batch may be spared with the weight that it has, so that they never all die by chance.

### The look ahead
- A particle is compared with the average by its weight times its promise. A guess that strays where the look ahead gives the animal next to no chance, under 1/65,536 of an even share of the places in view, may have next to no promise, and then all but surely dies.
- How finely the program looks ahead depends on the survey alone. Raising `--guesses` or `--pool` doesn't make it finer.
- Ground is *rough* if more than one cell in 20 is beside a rock. There, if a detection may be false, the program spends a second or two more to look ahead cell by cell, when that's enough. On other ground, if the animal is too fast for the look ahead to follow all of its moves, it follows just those of up to 16 cells.
