# Notes

## Open questions
- **Should a survey that's very unlikely be flagged?** After a long silence within a receiver's range, the table can be wrong with no warning. REVIEWS.md has a case, and the alternatives.
- **Should `--pool` also bound the particles' memory?** It counts positions, and a particle takes far more bytes than a position. Allowing fewer particles than slots would bound it, but would give a short survey less support from the same pool.
- **Does a seed have to give the same table in every version?** Here it doesn't. A new version estimates the same probabilities, but a seed's table can change by about as much as a new seed would change it. Keeping the digits would rule out most changes to how routes are guessed.
- **What happens when the ancestry alone fills the pool?** Every move takes a slot, so a long silence can fill the pool even if nobody multiplies. SPEC.md only speaks of surplus offspring. Here, light particles are then folded together: one of two goes on, chosen in proportion to weight, and carries the multiplicity and the weight of both. The other's route ends, which frees its slots. The alternative is to set aside a whole route's slots for each particle, which wastes most of the pool.
- **How does the animal move, and how do receivers hear it?** SPEC.md gives no model and no file format, so README.md has the ones that were chosen.

## Rules that always hold
1. Live particles and their ancestors never take more slots than the pool has.
2. No offspring is lost for lack of room. Those that don't fit are carried as a whole-number multiplicity.
3. A route through impassable ground has no descendants.
4. An ancestor's position is freed once no surviving route uses it, and never before.
5. No thread waits for another to reach an observation.
6. The answer is fair: neither a full pool nor the order of the threads favors one route over another.
7. No route ends or loses weight for want of a clear move, at any speed.
8. Every clear move from a cell is as likely as every other. Staying put is always one of them.

## Other rules
- Routes grow by stretches of up to eight steps. Positions that a stretch leaves unused are freed together at its end, before the next one counts its room. Routes that part within a stretch each take slots for all of it, which shows in `--stats`.
- Inside a stretch, the descendants of one guess count once toward its row's support. So do neighboring guesses that happened to make the same moves from the same ancestor.
- The running average is per guess launched, so that the number of guesses stays near `--guesses`, even if a thread's have all died. It includes the batch that a particle arrives in. A particle above it has the nearest whole number of offspring, though up to 131,072 that ratio is worked out in F32s, so one within a few hundredths of a half may round either way. One below it either dies or is raised to it.
- Fewer threads run than were asked for if there are fewer cores, or if each couldn't have a guess and room for a whole route.
- If no route survives, nothing is printed on standard output, and the message names the step where the last one died.
- A survey's lines can come in any order before `map`. A repeated detection counts once, and any other repeat is refused.
- A receiver may stand on impassable ground, and rock doesn't block a signal. The start has to be on open ground.
- A map has at most 65,535 rows and columns, which is also the highest speed.
