// All that the threads know about the survey, and what it says of a guessed move.
import ./foresight
import ./gait { Gait }
import ./hearing { Hearing, Observation }
import ./outlook { Outlook }
import ./promises { Promises }
import ./survey { Survey }
import ./terrain { Place }

pub type Model {
  pub readonly survey: Survey,
  pub readonly gait: Gait,
  pub readonly fits_any_route: Bool,  // Every detection may be false, so some route has to survive.
  pub readonly outlook: Outlook,
  hearing: Hearing,
}
  claim @gait.suits(@survey.terrain) and @gait.speed() == @survey.speed

pub fn Model.new(take survey: Survey) -> Model {
  Model {
    outlook: foresight.look_ahead(survey),
    fits_any_route: survey.detections.all(each => survey.receivers[each.receiver].noise > 0.0),
    gait: Gait(survey.speed, survey.terrain),
    hearing: Hearing(survey),
    survey,
  }
}

pub fn Model.observation(self, step: Int) -> Observation { @hearing.observation(@survey, step) }

// Judges each particle's move to its place, and gives it the promise there. Its new weight is what
// this leaves in `weights`, times 2 to the power of its score.
pub fn Model.judge(
  self,
  observation: Observation,
  promises: Promises,
  places: [Place],
  edit log_promises: [F32],
  edit weights: [F32],
  edit scores: [F32],
) {
  width = u16(@survey.terrain.width)
  promises.score(@outlook, width, places, edit log_promises, edit scores)
  @hearing.apply(observation, width, places, edit weights, edit scores)
}
