// Weighs particles by what all the receivers reported at a step. The rule for one receiver is in
// reception.stet.
import cpu/simd512
import ./batch
import ./reception { Factor, chance_heard_at, max_exact_range }
import ./survey { Receiver, Survey }
import ./terrain { Area, Place }

// A weight can be multiplied by this, and still be far from too small for an F32.
const least_safe_chance: F32 = 1e-24

// `log_silence` has, for each cell, the base 2 logarithm of the chance that no receiver hears an
// animal that's there. `neighbors` has the receivers whose ranges overlap one that heard the tag.
pub type Hearing { log_silence: List<F32>, neighbors: Map<Int, List<Int>> }

// What the receivers reported at one step. After a sure detection only the few nearby matter, and
// each is a factor. Otherwise the chance is that of silence, corrected for any receivers that heard
// or are down.
pub type Observation = factors(List<Factor>) | silence_except(List<Exception>)

// A receiver that wasn't silent. If it didn't really hear the tag, it had this chance of doing what
// it did. That's its noise, or 1 if it's down, since it then does the same wherever the animal is.
data Exception { receiver: read Receiver, chance_anyway: F64 }

pub fn Hearing.new(survey: Survey) -> Hearing {
  ground = survey.terrain
  var log_silence = List.filled(ground.width * ground.height, F32(0))
  for receiver in survey.receivers {
    ground.area_around(receiver.place, receiver.range).each_place(place => {
      heard = chance_heard_at(receiver, place)
      if heard > 0.0 {
        log_silence[ground.index_of(place)] += F32(1.0 - heard).log2()
      }
    })
  }

  var neighbors = Map<Int, List<Int>>(), step = 0
  while survey.next_heard_after(step) is some(next) {
    keenest = survey.keenest_at(next)
    if not neighbors.has(keenest) { neighbors[keenest] = overlapping(keenest, survey.receivers) }
    step = next
  }

  Hearing { log_silence, neighbors }
}

// A receiver overlaps itself.
fn overlapping(center: Int, receivers: [Receiver]) -> List<Int> {
  var found = List<Int>()
  for index, other in receivers {
    reach = receivers[center].range + other.range
    if receivers[center].place.distance(other.place) <= reach { found.push(index) }
  }

  found
}

pub fn Hearing.observation(self, survey: Survey, step: Int) -> Observation {
  if survey.is_mute(step) { return :factors([]) }  // No place is likelier than another.
  if take @factors(survey, step) is some(factors) { return :factors(factors) }
  var exceptions = List<Exception>()
  for index in survey.hearers_at(step) {
    receiver = survey.receivers[index]
    exceptions.push(Exception { receiver, chance_anyway: receiver.noise })
  }

  for index in survey.down_at(step) {
    exceptions.push(Exception { receiver: survey.receivers[index], chance_anyway: 1.0 })
  }

  :silence_except(exceptions)
}

// Returns none if no receiver heard the tag, if one with noise did, if two that are far apart did,
// or if F32s wouldn't do.
fn Hearing.factors(self, survey: Survey, step: Int) -> List<Factor>? {
  hearers = survey.hearers_at(step)
  if hearers.is_empty() or hearers.any(index => survey.receivers[index].noise > 0.0) { return none }
  nearby = @neighbors.get(survey.keenest_at(step)) else panic("each keenest has neighbors")
  if not hearers.all(index => nearby.has(index)) { return none }

  var factors = List<Factor>(), least: F32 = 1.0
  for index in nearby {
    if survey.is_down(index, step) { continue }
    if survey.receivers[index].range > max_exact_range { return none }
    factor = Factor(survey.receivers[index], hearers.has(index))
    least *= factor.least()
    if least < least_safe_chance { return none }
    factors.push(factor)
  }

  factors
}

// Weighs each particle by the chance of the observation, if the animal is at its place. That chance
// goes either in its weight, or as a base 2 logarithm in its score. It leaves out a factor for each
// receiver's noise, which is the same at every place.
pub fn Hearing.apply(
  self,
  observation: Observation,
  map_width: u16,
  places: [Place],
  edit weights: [F32],
  edit scores: [F32],
) {
  match observation {
    :factors(factors) => for factor in factors { multiply_by(factor, places, edit weights) }
    :silence_except(exceptions) => {
      add_from_map(@log_silence, map_width, places, edit scores)
      if exceptions.is_empty() or places.is_empty() { return }
      bounds = Area.covering(places)
      for exception in exceptions { exception.correct(bounds, places, edit scores) }
    }
  }
}

// Corrects the scores, which have counted this receiver's silence. The places are all within
// `bounds`.
fn Exception.correct(self, bounds: Area, places: [Place], edit scores: [F32]) {
  if @chance_anyway > 0.0 {
    if not reception.is_in_range(@receiver, bounds.nearest_to(@receiver.place)) { return }
    if @receiver.range <= max_exact_range {
      scale = F32(1.0 / @chance_anyway)
      return correct_quickly(Factor(@receiver, true), scale, places, edit scores)
    }
  }

  for at, place in places {
    heard = chance_heard_at(@receiver, place)
    scores[at] += F32(reception.correction(heard, @chance_anyway)).log2()
  }
}

simd fn correct_quickly(heard: Factor, scale: F32, places: [Place], edit scores: [F32]) {
  require scores.size == places.size

  simd512.enable()
  for at, place in places {
    scores[at] += reception.quick_correction(heard.at(place), scale).log2()
  }
}

simd fn multiply_by(factor: Factor, places: [Place], edit weights: [F32]) {
  require weights.size == places.size

  simd512.enable()
  for at, place in places { weights[at] *= factor.at(place) }
}

simd fn add_from_map(map: [F32], width: u16, places: [Place], edit scores: [F32]) {
  require scores.size == places.size, places.size <= batch.capacity

  simd512.enable()
  batch.look_up(places, width, cell => map[cell], (at, found) => { scores[at] += found })
}
