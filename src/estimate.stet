// Works out where the animal probably was, from the routes that survived to the end.
import math
import ./ancestry { Sighting }
import ./cascade { Outcome }
import ./chart { Chart }
import ./marks
import ./model { Model }
import ./survey { Detection }
import ./terrain { Place }

const radius_coverage = 0.9

// `radius` is the distance from `place` that holds 90% of the weight. `support` is how many
// different positions the estimate rests on, with the light ones counting for less than one.
pub data Estimate { place: Place, radius: F64, support: F64 }

pub fn Estimate.printed_radius(self) -> F64 { @radius.round_to(1) }

// Has an estimate for each step, from the start, and the detections that are probably false.
pub data Findings { estimates: List<Estimate>, marked: Set<Detection> = Set() }

// Also adds each step to the chart, if there is one. Some route has to have survived.
pub fn each_step(outcomes: [Outcome], model: Model, edit chart: Chart?) -> Findings {
  is_charted = chart is not none
  var estimates = List<Estimate>(), marked = Set<Detection>()
  ancestry.study_each_step(
    outcomes,
    model.gait,
    (step, sightings) => (
      summarize(sightings),
      marks.at_step(model.survey, step, sightings),
      if is_charted { sightings.list() } else { List() },
    ),
    (_, (likely, probably_false, sightings)) => {
      estimates.push(likely)
      marked.extend(probably_false)
      if edit chart is some(so_far) { so_far.add(model.survey.terrain, sightings) }
    },
  )

  estimates.reverse()
  Findings { estimates, marked }
}

// The mean itself could be inside a mesa that routes pass on both sides, so the estimate is the
// nearest place to it that some route was at.
simd fn summarize(sightings: [Sighting]) -> Estimate {
  claim sightings.any(sighting => sighting.place == result.place)

  total = math.sum_of(sightings, each => F64(each.chance))  // This is 1, but for rounding.
  mean_x = math.sum_of(sightings, each => F64(each.chance) * F64(each.place.x)) / total
  mean_y = math.sum_of(sightings, each => F64(each.chance) * F64(each.place.y)) / total
  nearest = sightings.min_by(sighting => {
    (F64(sighting.place.x) - mean_x).powi(2) + (F64(sighting.place.y) - mean_y).powi(2)
  }) else panic("every step has a sighting")

  Estimate {
    place: nearest.place,
    radius: radius_around(nearest.place, sightings),
    support: total * total / math.sum_of(sightings, each => F64(each.chance) * F64(each.chance)),
  }
}

// Finds the squared radius a byte at a time, from the highest, which is quicker than sorting.
simd fn radius_around(center: Place, sightings: [Sighting]) -> F64 {
  var furthest = 0, found = 0, covered = 0.0
  for sighting in sightings {
    furthest = max(furthest, center.squared_distance(sighting.place))
  }

  for byte in reverse 0..furthest.bit_width().ceil_div(8) {
    var rings = [0.0; 256]
    for sighting in sightings {
      leading = center.squared_distance(sighting.place) >> (8 * byte)
      if (leading >> 8) == found { rings[leading & 0xff] += F64(sighting.chance) }
    }

    // Rounding could leave the sum just short of what it was a byte ago, so stop at the last ring.
    last = rings.find_last_where(chance => chance > 0.0) else panic("the chances add up to 1")
    var ring = 0
    while ring < last and covered + rings[ring] < radius_coverage {
      covered += rings[ring]
      ring += 1
    }

    found = found * 256 + ring
  }

  F64(found).sqrt()
}
