// All that the threads know about the survey, and what it says of a guessed move.
import ./blend { Blend }
import ./gait { Gait }
import ./hearing { Hearing, Observation }
import ./leads { Leads }
import ./lure { Lure, Lures }
import ./survey { Survey }
import ./terrain { Place }

pub type Model {
  pub readonly survey: Survey,
  pub readonly gait: Gait,
  pub readonly fits_any_route: Bool,  // Every detection may be false, so some route has to survive.
  hearing: Hearing,
  lures: Lures,
  leads: Leads?,  // There are only leads if some detection may be false.
}
  claim @gait.suits(@survey.terrain) and @gait.speed() == @survey.speed

// The way to an observation, with the lure that a particle leaves and the one that it arrives in.
pub type Leg { observation: Observation, last_lure: Lure, lure: Lure }

pub fn Model.new(take survey: Survey) -> Model {
  doubtful = survey.detections.count(detection => survey.receivers[detection.receiver].noise > 0.0)
  leads: Leads? = if doubtful > 0 { Leads(survey) } else { none }
  Model {
    lures: if leads is some(found) { Lures.of(found.trips(), survey) } else { Lures(survey) },
    leads,
    fits_any_route: doubtful == survey.detections.size,
    gait: Gait(survey.speed, survey.terrain),
    hearing: Hearing(survey),
    survey,
  }
}

pub fn Model.observation(self, step: Int) -> Observation { @hearing.observation(@survey, step) }

// If some detection may be false, returns the blend that a particle leaves on its way to a step,
// and the one that it arrives in. They take the place of a leg's lures.
pub fn Model.blends(self, step: Int) -> (Blend, Blend)? {
  leads = try @leads
  last = if step == 1 { [] } else { leads.at(step - 1) }  // Every guess is launched alike.
  (Blend(last, step - 1, @lures, @survey), Blend(leads.at(step), step, @lures, @survey))
}

pub fn Model.leg(self, step: Int) -> Leg {
  Leg {
    observation: @observation(step),
    last_lure: @lures.at(@survey, step - 1),
    lure: @lures.at(@survey, step),
  }
}

// Judges each particle's move from its origin to its place. Its new weight is what this leaves in
// `weights`, times 2 to the power of its score.
pub fn Model.judge(
  self,
  leg: Leg,
  origins: [Place],
  places: [Place],
  edit weights: [F32],
  edit scores: [F32],
) {
  leg.lure.score(leg.last_lure, origins, places, edit scores)
  @observe(leg.observation, places, edit weights, edit scores)
}

// Weighs each particle by the observation alone.
pub fn Model.observe(
  self,
  observation: Observation,
  places: [Place],
  edit weights: [F32],
  edit scores: [F32],
) {
  @hearing.apply(observation, u16(@survey.terrain.width), places, edit weights, edit scores)
}
