// Follows the surviving routes back from their ends to the start.
import ./cascade { End, Outcome }
import ./gait { Gait }
import ./pool { Pool }
import ./terrain { Place }

// A position that surviving routes share, and their part of the whole weight.
pub data Sighting { place: Place, chance: F64 }

// A position within a stretch, with the moves that led there from the stretch before.
data Position { parent: u32, place: Place, trail: u64, chance: F64 }

// Calls `visit` with each step and its sightings, from the last step back to the start. It keeps
// only one step at a time, and reads each ancestor once however many routes share it. Some route
// has to have survived.
pub fn trace_back(outcomes: [Outcome], gait: Gait, visit: fn(Int, [Sighting])) {
  survivor =
    outcomes.first_where(outcome => not outcome.ends.is_empty()) else panic("a route survived")
  var ends = normalized_ends(outcomes), sightings = List<Sighting>(), step = survivor.last_step
  for length in reverse survivor.pool.lengths {
    var levels = List.filled_by(outcomes.size, thread => enter(ends[thread], outcomes[thread].pool))
    for _ in 0..length {
      sightings.clear()
      for edit level in levels {
        for each in level {
          sightings.push(Sighting { place: each.place, chance: each.chance })
        }

        step_back(edit level, gait)
      }

      visit(step, sightings)
      step -= 1
    }

    ends = levels.map(level => level.map(each => {
      End { stretch: each.parent, place: each.place, weight: each.chance }
    }))
  }
}

// Returns each thread's ends, with weights that add up to 1 over all the threads.
fn normalized_ends(outcomes: [Outcome]) -> List<List<End>> {
  survivors =
    outcomes.filter_map(outcome => if outcome.ends.is_empty() { none } else { outcome.log_unit })
  log_unit = survivors.max_by(unit => unit) else panic("some route has survived")
  var ends = outcomes.map(outcome => outcome.ends.map(end => {
    End { ..end, weight: end.weight * (outcome.log_unit - log_unit).exp() }
  }))

  total = ends.sum(thread => thread.sum(end => end.weight))
  for edit thread in ends {
    for edit end in thread { end.weight /= total }
  }

  ends
}

// Returns the last position of each of these stretches.
fn enter(ends: [End], pool: Pool) -> List<Position> {
  ends.map(end => {
    stretch = pool.stretches[end.stretch]
    Position { parent: stretch.parent, place: end.place, trail: stretch.trail, chance: end.weight }
  })
}

// Undoes a move. Positions that then have the same past become one, with the chance of them all.
// They're side by side, since a swarm keeps relatives together.
fn step_back(edit positions: List<Position>, gait: Gait) {
  var count = 0
  for at in 0..positions.size {
    var earlier = positions[at]
    gait.step_back(edit earlier.place, edit earlier.trail)
    if edit positions.get(count - 1) is some(last)
        and last.parent == earlier.parent
        and last.trail == earlier.trail {
      last.chance += earlier.chance
    } else {
      positions[count] = earlier
      count += 1
    }
  }

  positions.truncate(count)
}
