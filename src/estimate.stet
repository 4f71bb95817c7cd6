// Works out where the animal probably was, from the routes that survived to the end.
import ./cascade { Outcome, Weighted }
import ./pool { Pool }
import ./terrain { Place }

const radius_coverage = 0.9

// A position that surviving routes share, and their part of the whole weight.
pub data Sighting { place: Place, chance: F64 }

// `radius` is the distance from `place` that holds 90% of the weight. `support` is how many
// different positions the estimate rests on, with the light ones counting for less than one.
pub data Estimate { place: Place, radius: F64, support: F64 }

// Returns an estimate for each step, from the start. Some route has to have survived.
pub fn each_step(outcomes: [Outcome], last_step: Int) -> List<Estimate> {
  var estimates = List<Estimate>()
  trace_back(outcomes, last_step, (_, sightings) => estimates.push(summarize(sightings)))
  estimates.reverse()
  estimates
}

// Calls `visit` with each step and its sightings, from the last step back to the start. It keeps
// only one step at a time, and reads each ancestor once however many routes share it.
pub fn trace_back(outcomes: [Outcome], last_step: Int, visit: fn(Int, [Sighting])) {
  var levels = normalized_ends(outcomes), sightings = List<Sighting>()
  for step in reverse 0..=last_step {
    sightings.clear()
    for thread, outcome in outcomes {
      for each in levels[thread] {
        sightings.push(Sighting { place: outcome.pool.place(each.slot), chance: each.weight })
      }

      levels[thread] = parents_of(levels[thread], outcome.pool)
    }

    visit(step, sightings)
  }
}

// Returns each thread's ends, with weights that add up to 1 over all the threads.
fn normalized_ends(outcomes: [Outcome]) -> List<List<Weighted>> {
  survivors =
    outcomes.filter_map(outcome => if outcome.ends.is_empty() { none } else { outcome.log_unit })
  log_unit = survivors.max_by(unit => unit) else panic("some route has survived")
  var ends = outcomes.map(outcome => outcome.ends.map(end => {
    Weighted { ..end, weight: end.weight * (outcome.log_unit - log_unit).exp() }
  }))

  total = ends.sum(thread => thread.sum(end => end.weight))
  for edit thread in ends {
    for edit end in thread { end.weight /= total }
  }

  ends
}

// Returns each parent once, with the weight of all its children.
fn parents_of(children: [Weighted], pool: Pool) -> List<Weighted> {
  var parents = children.filter_map(child => {
    Weighted { slot: try pool.previous(child.slot), weight: child.weight }
  })

  parents.sort_by_int(parent => parent.slot)
  var merged = List<Weighted>()
  for parent in parents {
    if edit merged.last() is some(last) and last.slot == parent.slot {
      last.weight += parent.weight
    } else {
      merged.push(parent)
    }
  }

  merged
}

// The mean itself could be inside a mesa that routes pass on both sides, so the estimate is the
// nearest place to it that some route was at.
fn summarize(sightings: [Sighting]) -> Estimate {
  claim sightings.any(sighting => sighting.place == result.place)

  mean_x = sightings.sum(sighting => sighting.chance * F64(sighting.place.x))
  mean_y = sightings.sum(sighting => sighting.chance * F64(sighting.place.y))
  nearest = sightings.min_by(sighting => {
    (F64(sighting.place.x) - mean_x).powi(2) + (F64(sighting.place.y) - mean_y).powi(2)
  }) else panic("every step has a sighting")

  Estimate {
    place: nearest.place,
    radius: radius_around(nearest.place, sightings),
    support: 1.0 / sightings.sum(sighting => sighting.chance * sighting.chance),
  }
}

fn radius_around(center: Place, sightings: [Sighting]) -> F64 {
  var nearest_first = copy sightings, covered = 0.0
  nearest_first.sort_by_int(sighting => center.squared_distance(sighting.place))
  for sighting in nearest_first {
    covered += sighting.chance
    if covered >= radius_coverage { return F64(center.squared_distance(sighting.place)).sqrt() }
  }

  panic("the chances add up to 1")
}
