// Favors the guesses that are well placed for any of several leads, without losing the others.
//
// If a detection may be false, its lure alone would draw every route away from where the animal
// really was. So a particle's promise is the best that any lead gives it, and is never less than 1,
// which stands for no lead being true. As with one lure, each move divides the last promise out.
//
// A lure's chances can be out by a factor of millions, which would be enough for one lead to take
// every guess. So each has a *gain*, which is set at each step from the thread's own particles, to
// give it a fitting share of them.
import cpu/simd512
import ./batch { Batch }
import ./fate
import ./leads { Lead }
import ./lure { Lure, Lures }
import ./survey { Survey }
import ./terrain { Place }

// These are the base 2 logarithms of shares of the guesses, next to that of the likeliest lead. One
// is for those that follow no lead, and the other is the least that any lead gets.
const unled_share = -1.0
const least_share = -3.0

pub type Blend { parts: List<Part> }

// The gain is a base 2 logarithm, like the worth.
type Part { lure: Lure, worth: F64, gain: F32 = 0.0 }

pub fn Blend.new(leads: [Lead], step: Int, lures: Lures, survey: Survey) -> Blend {
  from lures

  var parts = List<Part>()
  for lead in leads {
    parts.push(Part { lure: lures.toward(lead.trip, lead.step - step, survey), worth: lead.worth })
  }

  Blend { parts }
}

pub fn Blend.set_gains(edit self, gains: [F32]) {
  require gains.size == @parts.size

  for at, edit part in @parts { part.gain = gains[at] }
}

// Adds `sign` times the base 2 logarithm of each place's promise to its score.
pub simd fn Blend.add_to(self, sign: F32, places: [Place], edit scores: [F32]) {
  require scores.size == places.size, places.size <= batch.capacity

  simd512.enable()
  var promises = [F32(0); batch.capacity]
  for part in @parts {
    if part.gain.is_finite() {
      part.lure.raise(part.gain, places, edit promises[..places.size])
    }
  }

  for at, edit score in scores { score = promises[at].mul_add(sign, score) }
}

// The base 2 logarithms of some particles' whole weight: as it is, and times each lead's chance.
pub type Tally { unled: F64 = -F64.infinity(), led: List<F64> }

pub fn Blend.empty_tally(self) -> Tally { Tally { led: @parts.map(_ => -F64.infinity()) } }

// Adds a batch to a tally, with each particle's weight multiplied by 2 to the power of its score.
// The batches all have to have the same unit of weight.
pub simd fn Blend.count(self, edit tally: Tally, moved: Batch, scores: [F32]) {
  require scores.size == moved.size

  simd512.enable()
  size = moved.size
  var weights = [F32(0); batch.capacity], led = [F32(0); batch.capacity]
  for at in 0..size {
    weights[at] = moved.weights[at] * F32(moved.multiplicities[at])
  }

  tally.unled = log_sum(tally.unled, fate.log_total(scores, weights[..size]))
  for index, part in @parts {
    led[..size].fill(-F32.infinity())
    part.lure.raise(0.0, moved.places[..size], edit led[..size])
    for at, score in scores { led[at] += score }
    tally.led[index] = log_sum(tally.led[index], fate.log_total(led[..size], weights[..size]))
  }
}

fn log_sum(a: F64, b: F64) -> F64 {
  (low, high) = (min(a, b), max(a, b))
  if low.is_finite() { high + (1.0 + (low - high).exp2()).log2() } else { high }
}

// Returns the gains that give each lead its share of these particles. A lead that none of them can
// reach gets none.
pub fn Blend.fitting_gains(self, tally: Tally) -> List<F32> {
  var best = tally.unled
  for at, part in @parts { best = max(best, tally.led[at] + part.worth) }
  List.filled_by(@parts.size, at => {
    led = tally.led[at]
    if not led.is_finite() { return -F32.infinity() }
    share = max(led + @parts[at].worth - best, least_share)
    F32((share - led) - (unled_share - tally.unled))
  })
}
