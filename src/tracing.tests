// Lets a test look at the surviving routes.
import ./ancestry { Sighting }
import ./cascade { Outcome }
import ./gait { Gait }

// Calls `visit` with each step and its sightings, from the last step back to the start.
pub fn trace_back(outcomes: [Outcome], gait: Gait, visit: fn(Int, [Sighting])) {
  ancestry.study_each_step(
    outcomes,
    gait,
    (_, seen) => seen.list(),
    (step, seen) => visit(step, seen),
  )
}
