// All that the threads know about the survey, and what it says of a guessed move.
import ./gait { Gait }
import ./hearing { Hearing, Observation }
import ./lure { Lure, Lures }
import ./survey { Survey }
import ./terrain { Place }

pub type Model {
  pub readonly survey: Survey,
  pub readonly gait: Gait,
  hearing: Hearing,
  lures: Lures,
}
  claim @gait.suits(@survey.terrain) and @gait.speed() == @survey.speed

// The way to an observation, with the lure that a particle leaves and the one that it arrives in.
pub type Leg { observation: Observation, last_lure: Lure, lure: Lure }

pub fn Model.new(take survey: Survey) -> Model {
  Model {
    lures: Lures(survey),
    gait: Gait(survey.speed, survey.terrain),
    hearing: Hearing(survey),
    survey,
  }
}

pub fn Model.leg(self, step: Int) -> Leg {
  Leg {
    observation: @hearing.observation(@survey, step),
    last_lure: @lures.at(@survey, step - 1),
    lure: @lures.at(@survey, step),
  }
}

// Judges each particle's move from its origin to its place. Its new weight is what this leaves in
// `weights`, times 2 to the power of its score.
pub fn Model.judge(
  self,
  leg: Leg,
  origins: [Place],
  places: [Place],
  edit weights: [F32],
  edit scores: [F32],
) {
  leg.lure.score(leg.last_lure, origins, places, edit scores)
  @hearing.apply(leg.observation, u16(@survey.terrain.width), places, edit weights, edit scores)
}
