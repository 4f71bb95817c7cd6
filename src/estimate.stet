// Works out where the animal probably was, from the routes that survived to the end.
import ./ancestry { Sighting }
import ./cascade { Outcome }
import ./gait { Gait }
import ./terrain { Place }

const radius_coverage = 0.9

// `radius` is the distance from `place` that holds 90% of the weight. `support` is how many
// different positions the estimate rests on, with the light ones counting for less than one.
pub data Estimate { place: Place, radius: F64, support: F64 }

// Returns an estimate for each step, from the start. Some route has to have survived.
pub fn each_step(outcomes: [Outcome], gait: Gait) -> List<Estimate> {
  var estimates = List<Estimate>()
  ancestry.trace_back(outcomes, gait, (_, sightings) => estimates.push(summarize(sightings)))
  estimates.reverse()
  estimates
}

// The mean itself could be inside a mesa that routes pass on both sides, so the estimate is the
// nearest place to it that some route was at.
fn summarize(sightings: [Sighting]) -> Estimate {
  claim sightings.any(sighting => sighting.place == result.place)

  mean_x = sightings.sum(sighting => sighting.chance * F64(sighting.place.x))
  mean_y = sightings.sum(sighting => sighting.chance * F64(sighting.place.y))
  nearest = sightings.min_by(sighting => {
    (F64(sighting.place.x) - mean_x).powi(2) + (F64(sighting.place.y) - mean_y).powi(2)
  }) else panic("every step has a sighting")

  Estimate {
    place: nearest.place,
    radius: radius_around(nearest.place, sightings),
    support: 1.0 / sightings.sum(sighting => sighting.chance * sighting.chance),
  }
}

fn radius_around(center: Place, sightings: [Sighting]) -> F64 {
  var nearest_first = copy sightings, covered = 0.0
  nearest_first.sort_by_int(sighting => center.squared_distance(sighting.place))
  for sighting in nearest_first {
    covered += sighting.chance
    if covered >= radius_coverage { return F64(center.squared_distance(sighting.place)).sqrt() }
  }

  panic("the chances add up to 1")
}
