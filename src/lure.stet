// Favors the guesses that are well placed for the next detection.
//
// After a long silence almost no blind guess happens to be at the right receiver, and they could
// all die there. So a particle's weight is multiplied by its *promise*, a rough chance that it will
// get there in time. Each move divides the last promise out again, and after the last detection
// every promise is 1. So a poor promise wastes effort, but doesn't make the answer unfair.
import parallel
import ./approach { Approach }
import ./survey { Receiver, Survey }
import ./terrain { Place }

// A promise is never less than e to this power, so that it's safe to divide by.
const least_exponent = -300.0

// Has the approach to each receiver that a lure leads to, by its name.
pub type Lures { approaches: Map<Text, Approach> }

// A bell curve over the walk to a receiver. With no receiver ahead, it's flat.
pub type Lure { approach: read Approach?, sharpness: F64 }

pub fn Lures.new(survey: Survey) -> Lures {
  var longest_waits = Map<Text, Int>(), step = 0
  while survey.next_heard_after(step) is some(next) {
    edit longest = longest_waits.get_or_insert(target_at(survey, next).name, 0)
    longest = max(longest, next - step)
    step = next
  }

  targets = survey.receivers.filter(receiver => longest_waits.has(receiver.name))
  approaches = parallel.map(targets, receiver => {
    wait = longest_waits.get(receiver.name) else panic("a target has a wait")
    (copy receiver.name, Approach.to(receiver, wait * survey.speed, survey.terrain))
  })

  Lures { approaches: Map.of_pairs(approaches) }
}

// Of the receivers that heard the tag, the one with the shortest range says most about where it
// was.
fn target_at(survey: Survey, step: Int) -> Receiver {
  survey.heard_at(step).min_by(receiver => receiver.range) else panic("a receiver heard it")
}

pub fn Lures.at(self, survey: Survey, step: Int) -> Lure {
  next = survey.next_heard_after(step) else return Lure { approach: none, sharpness: 0.0 }
  receiver = target_at(survey, next)
  approach = @approaches.get(receiver.name) else panic("every target has an approach")

  // Along each axis, a point in a disc has a variance of a quarter of its squared radius, and the
  // variances add up. Half a cell on each radius allows for the grid.
  wandering = F64(next - step) * (F64(survey.speed) + 0.5).powi(2)
  variance = (wandering + (receiver.range + 0.5).powi(2)) / 4.0
  Lure { approach, sharpness: 0.5 / variance }
}

pub inline fn Lure.promise(self, place: Place) -> F64 {
  approach = @approach else return 1.0
  distance = F64(approach.distance(place))
  max(-@sharpness * distance * distance, least_exponent).exp()
}
