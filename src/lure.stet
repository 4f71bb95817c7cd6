// Favors the guesses that are well placed for the next detection.
//
// After a long silence almost no blind guess happens to be at the right receiver, and they could
// all die there. So a particle's weight is multiplied by its *promise*, a rough chance that it will
// get there in time. Each move divides the last promise out again, and after the last detection
// every promise is 1. So a poor promise wastes effort, but doesn't make the answer unfair.
import ./survey { Survey }
import ./terrain { Place }

// A promise is never less than e to this power, so that it's safe to divide by.
const least_exponent = -300.0

// A bell curve around the receiver. If `sharpness` is 0, it's flat.
pub type Lure { center: Place, sharpness: F64 }

pub fn Lure.at(survey: Survey, step: Int) -> Lure {
  next = survey.next_heard_after(step) else return Lure { center: survey.start, sharpness: 0.0 }
  receiver = survey.heard_at(next).min_by(each => each.range) else panic("a receiver heard it")

  // Along each axis, a point in a disc has a variance of a quarter of its squared radius, and the
  // variances add up. Half a cell on each radius allows for the grid.
  wandering = F64(next - step) * (F64(survey.speed) + 0.5).powi(2)
  variance = (wandering + (receiver.range + 0.5).powi(2)) / 4.0
  Lure { center: receiver.place, sharpness: 0.5 / variance }
}

pub inline fn Lure.promise(self, place: Place) -> F64 {
  max(-@sharpness * F64(@center.squared_distance(place)), least_exponent).exp()
}
