// How likely the receivers are to hear the animal.
import cpu/simd512
import ./batch
import ./survey { Receiver, Survey }
import ./terrain { Area, Place }

// Even right beside a receiver the tag is sometimes missed, so silence never rules a place out.
pub const best_chance = 0.9

// An F32 holds every squared distance within this range exactly.
const max_exact_range = 4096.0

// A weight can be multiplied by this, and still be far from too small for an F32.
const least_safe_chance: F32 = 1e-24

// `log_silence` has, for each cell, the base 2 logarithm of the chance that no receiver hears an
// animal that's there. `neighbors` has the receivers whose ranges overlap one that heard the tag.
pub type Hearing { log_silence: List<F32>, neighbors: Map<Int, List<Int>> }

// What the receivers reported at one step. After a sure detection only the few nearby matter, and
// each is a factor. Otherwise the chance is that of silence, corrected for any receivers that heard
// or are down.
pub type Observation = factors(List<Factor>) | silence_except(List<Exception>)

// A receiver that wasn't silent. If it didn't really hear the tag, it had this chance of doing what
// it did. That's its noise, or 1 if it's down, since it then does the same wherever the animal is.
data Exception { receiver: read Receiver, chance_anyway: F64 }

// The chance of what one receiver reported. Out to `edge`, the last whole squared distance in its
// range, that's a straight line. It's measured from there so that a faint chance isn't rounded off.
data Factor { center: Place, edge: F32, at_edge: F32, slope: F32, beyond: F32 }

pub fn Hearing.new(survey: Survey) -> Hearing {
  ground = survey.terrain
  var log_silence = List.filled(ground.width * ground.height, F32(0))
  for receiver in survey.receivers {
    ground.area_around(receiver.place, receiver.range).each_place(place => {
      heard = chance_heard(receiver, F64(receiver.place.squared_distance(place)))
      if heard > 0.0 {
        log_silence[ground.index_of(place)] += F32(1.0 - heard).log2()
      }
    })
  }

  var neighbors = Map<Int, List<Int>>(), step = 0
  while survey.next_heard_after(step) is some(next) {
    keenest = survey.keenest_at(next)
    if not neighbors.has(keenest) { neighbors[keenest] = overlapping(keenest, survey.receivers) }
    step = next
  }

  Hearing { log_silence, neighbors }
}

pub fn chance_heard(receiver: Receiver, squared_distance: F64) -> F64 {
  // Dividing twice keeps a tiny range from being squared to 0.
  squared_fraction = squared_distance / receiver.range / receiver.range
  if squared_fraction < 1.0 { best_chance * (1.0 - squared_fraction) } else { 0.0 }
}

// A receiver overlaps itself.
fn overlapping(center: Int, receivers: [Receiver]) -> List<Int> {
  var found = List<Int>()
  for index, other in receivers {
    reach = receivers[center].range + other.range
    if receivers[center].place.distance(other.place) <= reach { found.push(index) }
  }

  found
}

fn Factor.new(receiver: Receiver, has_heard: Bool) -> Factor {
  require receiver.range <= max_exact_range

  var edge = receiver.range.powi(2).to_int() else panic("the range is finite")
  if chance_heard(receiver, F64(edge)) == 0.0 { edge -= 1 }
  at_edge = chance_heard(receiver, F64(edge))
  slope = if edge == 0 { 0.0 } else { best_chance / receiver.range.powi(2) }
  Factor {
    center: receiver.place,
    edge: F32(edge),
    at_edge: F32(if has_heard { at_edge } else { 1.0 - at_edge }),
    slope: F32(if has_heard { slope } else { -slope }),
    beyond: if has_heard { 0.0 } else { 1.0 },
  }
}

// Returns the least chance that the factor gives anywhere in range.
fn Factor.least(self) -> F32 { min(@at_edge, @at_edge + @slope * @edge) }

pub fn Hearing.observation(self, survey: Survey, step: Int) -> Observation {
  if survey.is_mute(step) { return :factors([]) }  // No place is likelier than another.
  if take @factors(survey, step) is some(factors) { return :factors(factors) }
  var exceptions = List<Exception>()
  for index in survey.hearers_at(step) {
    receiver = survey.receivers[index]
    exceptions.push(Exception { receiver, chance_anyway: receiver.noise })
  }

  for index in survey.down_at(step) {
    exceptions.push(Exception { receiver: survey.receivers[index], chance_anyway: 1.0 })
  }

  :silence_except(exceptions)
}

// Returns none if no receiver heard the tag, if one with noise did, if two that are far apart did,
// or if F32s wouldn't do.
fn Hearing.factors(self, survey: Survey, step: Int) -> List<Factor>? {
  hearers = survey.hearers_at(step)
  if hearers.is_empty() or hearers.any(index => survey.receivers[index].noise > 0.0) { return none }
  nearby = @neighbors.get(survey.keenest_at(step)) else panic("each keenest has neighbors")
  if not hearers.all(index => nearby.has(index)) { return none }

  var factors = List<Factor>(), least: F32 = 1.0
  for index in nearby {
    if survey.is_down(index, step) { continue }
    if survey.receivers[index].range > max_exact_range { return none }
    factor = Factor(survey.receivers[index], hearers.has(index))
    least *= factor.least()
    if least < least_safe_chance { return none }
    factors.push(factor)
  }

  factors
}

// Weighs each particle by the chance of the observation, if the animal is at its place. That chance
// goes either in its weight, or as a base 2 logarithm in its score. It leaves out a factor for each
// receiver's noise, which is the same at every place.
pub fn Hearing.apply(
  self,
  observation: Observation,
  map_width: u16,
  places: [Place],
  edit weights: [F32],
  edit scores: [F32],
) {
  match observation {
    :factors(factors) => for factor in factors { factor.apply(places, edit weights) }
    :silence_except(exceptions) => {
      add_from_map(@log_silence, map_width, places, edit scores)
      if exceptions.is_empty() or places.is_empty() { return }
      bounds = Area.covering(places)
      for exception in exceptions { exception.correct(bounds, places, edit scores) }
    }
  }
}

// The scores have counted this receiver's silence, at a chance of 1 - p. Its real chance is
// p + (1 - p) * chance_anyway. That's taken over `chance_anyway` unless that's 0, so that nothing
// needs doing if the places, which are all within `bounds`, are out of range.
fn Exception.correct(self, bounds: Area, places: [Place], edit scores: [F32]) {
  if @chance_anyway > 0.0 {
    if not @receiver.can_hear(bounds.nearest_to(@receiver.place)) { return }
    if @receiver.range <= max_exact_range {
      return Factor(@receiver, true).add_odds(F32(1.0 / @chance_anyway), places, edit scores)
    }
  }

  for at, place in places {
    heard = chance_heard(@receiver, F64(@receiver.place.squared_distance(place)))
    odds = heard / (1.0 - heard)
    scores[at] += F32(if @chance_anyway > 0.0 { 1.0 + odds / @chance_anyway } else { odds }).log2()
  }
}

inline fn Factor.at(self, place: Place) -> F32 {
  inside = @edge - @center.rough_squared_distance(place)
  if inside >= 0.0 { inside.mul_add(@slope, @at_edge) } else { @beyond }
}

simd fn Factor.add_odds(self, scale: F32, places: [Place], edit scores: [F32]) {
  require scores.size == places.size

  simd512.enable()
  for at, place in places {
    heard = @at(place)
    scores[at] += (heard / (1.0 - heard)).mul_add(scale, 1.0).log2()
  }
}

simd fn Factor.apply(self, places: [Place], edit weights: [F32]) {
  require weights.size == places.size

  simd512.enable()
  for at, place in places { weights[at] *= @at(place) }
}

simd fn add_from_map(map: [F32], width: u16, places: [Place], edit scores: [F32]) {
  require scores.size == places.size, places.size <= batch.capacity

  // Single reads from a list of cells are faster than a gather instruction.
  simd512.enable()
  var cells = [u32(0); batch.capacity]
  for at, place in places { cells[at] = place.cell(width) }
  for row in 0..places.size / 16 {
    var found = [F32(0); 16]
    for lane in 0..16 { found[lane] = map[cells[row * 16 + lane]] }
    for lane in 0..16 { scores[row * 16 + lane] += found[lane] }
  }

  for at in places.size / 16 * 16..places.size { scores[at] += map[cells[at]] }
}
