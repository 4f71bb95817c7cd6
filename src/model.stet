// How the animal moves, and how likely the receivers are to hear it.
import ./gait { Gait }
import ./lure { Lure, Lures }
import ./survey { Receiver, Speed, Survey }
import ./terrain { Place }

// Even right beside a receiver the tag is sometimes missed, so silence never rules a place out.
const best_chance = 0.9

// `silence` has, for each cell, the chance that no receiver hears an animal that's there.
pub type Model {
  pub readonly survey: Survey,
  pub readonly gait: Gait,
  lures: Lures,
  silence: List<F64>,
}

// What the receivers reported at one step. Those that aren't listed heard nothing.
pub type Observation { heard: List<Receiver> }

pub fn Model.new(take survey: Survey) -> Model {
  ground = survey.terrain
  var silence = List.filled(ground.width * ground.height, 1.0)
  for receiver in survey.receivers {
    ground.area_around(receiver.place, receiver.range).each_place(place => {
      silence[ground.index_of(place)] *= 1.0 - chance_heard(receiver, place)
    })
  }

  Model { gait: Gait(survey.speed, ground), lures: Lures(survey), survey, silence }
}

fn chance_heard(receiver: Receiver, place: Place) -> F64 {
  // Dividing twice keeps a tiny range from being squared to 0.
  squared_fraction = F64(receiver.place.squared_distance(place)) / receiver.range / receiver.range
  if squared_fraction < 1.0 { best_chance * (1.0 - squared_fraction) } else { 0.0 }
}

pub fn Model.observation(self, step: Int) -> Observation {
  Observation { heard: @survey.heard_at(step) }
}

// The way to an observation, with the lure that a particle leaves and the one that it arrives in.
pub type Leg { observation: Observation, last_lure: Lure, lure: Lure }

pub fn Model.leg(self, step: Int) -> Leg {
  Leg {
    observation: @observation(step),
    last_lure: @lures.at(@survey, step - 1),
    lure: @lures.at(@survey, step),
  }
}

// Sets each score to the base 2 logarithm of what a move multiplies a weight by.
pub fn Model.score(self, leg: Leg, origins: [Place], places: [Place], edit scores: [F32]) {
  for at, place in places {
    lured = leg.lure.promise(place) / leg.last_lure.promise(origins[at])
    scores[at] = F32((@likelihood(leg.observation, place) * lured).log2())
  }
}

// Returns the chance of this observation, if the animal is at this place.
pub inline fn Model.likelihood(self, observation: Observation, place: Place) -> F64 {
  var chance = @silence[@survey.terrain.index_of(place)]
  for receiver in observation.heard {
    heard = chance_heard(receiver, place)
    chance *= heard / (1.0 - heard)
  }

  chance
}
