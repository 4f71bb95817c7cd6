// Finds the silences that can't be believed, if the animal was where the table says.
import ./estimate { Estimate }
import ./reception
import ./survey { Silence, Survey }

// Six steps on a receiver's own cell are exactly one in a million, but in F64s they come to a
// little less. The margin is for that rounding.
const least_believed_chance = 1e-6 * (1.0 - 1e-12)

// Returns them in order of their first steps, and then of their receivers' names.
pub fn silences(survey: Survey, estimates: [Estimate]) -> List<Silence> {
  require estimates.size == survey.steps + 1
  claim every run: Silence {
    result.has(run) == (survey.is_silence(run) and is_doubtful(run, survey, estimates))
  }

  survey.silences()
    .filter(run => is_doubtful(run, survey, estimates))
    .sorted_by(run => (run.first, survey.receivers[run.receiver].name[..]))
}

fn is_doubtful(run: Silence, survey: Survey, estimates: [Estimate]) -> Bool {
  chance_unheard(run, survey, estimates) < least_believed_chance
}

// Gives the silence the benefit of the doubt, by putting the animal at the far side of each radius.
fn chance_unheard(run: Silence, survey: Survey, estimates: [Estimate]) -> F64 {
  receiver = survey.receivers[run.receiver]
  var chance = 1.0
  for at, likely in estimates[run.first..run.last + 1] {
    // Most rows are out of range, and need no square root.
    if F64(receiver.place.squared_distance(likely.place)) > receiver.range.powi(2) { continue }
    if not survey.is_audible(run.receiver, run.first + at) { continue }
    furthest = receiver.place.distance(likely.place) + likely.printed_radius()
    chance *= 1.0 - reception.chance_heard(receiver, furthest * furthest)
  }

  chance
}
