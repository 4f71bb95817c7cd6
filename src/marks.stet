// Finds the detections that the surviving routes make more likely false than true.
import math
import ./ancestry { Sighting }
import ./reception { chance_false }
import ./survey { Detection, Survey }

// Returns the detections to mark at a step, given where the surviving routes were then.
pub fn at_step(survey: Survey, step: Int, sightings: [Sighting]) -> List<Detection> {
  claim every detection: Detection {
    result.has(detection)
      == (survey.detections.has(detection)
        and detection.step == step
        and is_probably_false(detection, survey, sightings))
  }

  // Wherever the routes are, a sure detection is never marked, and one of a mute tag always is.
  claim every detection in result { survey.receivers[detection.receiver].noise > 0.0 }
  claim every detection in survey.detections {
    if detection.step == step
        and survey.is_mute(step)
        and survey.receivers[detection.receiver].noise > 0.0 {
      result.has(detection)
    }
  }

  survey.detections_at(step).filter(detection => is_probably_false(detection, survey, sightings))
}

fn is_probably_false(detection: Detection, survey: Survey, sightings: [Sighting]) -> Bool {
  receiver = survey.receivers[detection.receiver]
  if receiver.noise == 0.0 { return false }
  if survey.is_mute(detection.step) { return true }

  total = math.sum_of(sightings, each => F64(each.chance))  // This is 1, but for rounding.
  math.sum_of(sightings, each => F64(each.chance) * chance_false(receiver, each.place))
    > total / 2.0
}
