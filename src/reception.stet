// The hearing rule: how likely a receiver is to hear the tag, and what a report of it says.
//
// `chance_heard` is the rule itself. It has two more forms, and a change has to be made to all
// three, which reception.tests compares:
// - A `Factor` weighs particles. That's the hottest use, so it's one multiply and add in F32s,
//   which vectors do many at a time. But it only serves up to `max_exact_range`.
// - An `Earshot` weighs the look ahead's patches. It takes a rectangle in place of a cell, and has
//   to serve for any range, but it needn't be exact, since it only guides the guesses.
//
// Plain F32s would round off the faint chance at the edge of a range, and make a possible survey
// impossible. A Factor's way around that needs a short range, so an Earshot has its own.
//
// Other modules assume that the chance is below 1, falls with distance, and is 0 beyond the range.
// The tests' slow models and simulated animals state the rule for themselves, so as to check it.
import ./survey { Receiver }
import ./terrain { Place }
import ./vectors { higher }

// Even right beside a receiver the tag is sometimes missed, so silence never rules a place out.
const best_chance = 0.9

// An F32 holds every squared distance within this range exactly.
pub const max_exact_range = 4096.0

pub fn chance_heard(receiver: Receiver, squared_distance: F64) -> F64 {
  // Dividing twice keeps a tiny range from being squared to 0.
  squared_fraction = squared_distance / receiver.range / receiver.range
  if squared_fraction < 1.0 { best_chance * (1.0 - squared_fraction) } else { 0.0 }
}

pub fn chance_heard_at(receiver: Receiver, place: Place) -> F64 {
  chance_heard(receiver, F64(receiver.place.squared_distance(place)))
}

pub fn is_in_range(receiver: Receiver, place: Place) -> Bool {
  receiver.place.distance(place) < receiver.range
}

// Returns the chance that a detection is false, if the tag was sending from this place.
pub fn chance_false(receiver: Receiver, place: Place) -> F64 {
  heard = chance_heard_at(receiver, place)
  falsely = (1.0 - heard) * receiver.noise
  falsely / (heard + falsely)
}

// Weights begin by counting every receiver as silent, at a chance of 1 - `heard`. Multiplying by
// these odds corrects that for a detection that can't be false.
pub inline fn odds<T: Float>(heard: T) -> T { heard / (1.0 - heard) }

// Does the same for a receiver that had some chance of doing what it did without hearing the tag.
// Its real chance is heard + (1 - heard) * chance_anyway. That's taken over `chance_anyway` unless
// that's 0, so that the correction is 1 out of range, and can be skipped there.
pub fn correction(heard: F64, chance_anyway: F64) -> F64 {
  if chance_anyway > 0.0 { 1.0 + odds(heard) / chance_anyway } else { odds(heard) }
}

// This is `correction` for vector code. `scale` is 1 / chance_anyway, which saves a division.
pub inline fn quick_correction(heard: F32, scale: F32) -> F32 { odds(heard).mul_add(scale, 1.0) }

// The chance of what one receiver reported. Out to `edge`, the last whole squared distance in its
// range, that's a straight line. It's measured from there so that a faint chance isn't rounded off.
pub type Factor { center: Place, edge: F32, at_edge: F32, slope: F32, beyond: F32 }

pub fn Factor.new(receiver: Receiver, has_heard: Bool) -> Factor {
  require receiver.range <= max_exact_range

  var edge = receiver.range.powi(2).to_int() else panic("the range is finite")
  if chance_heard(receiver, F64(edge)) == 0.0 { edge -= 1 }
  at_edge = chance_heard(receiver, F64(edge))
  slope = if edge == 0 { 0.0 } else { best_chance / receiver.range.powi(2) }
  Factor {
    center: receiver.place,
    edge: F32(edge),
    at_edge: F32(if has_heard { at_edge } else { 1.0 - at_edge }),
    slope: F32(if has_heard { slope } else { -slope }),
    beyond: if has_heard { 0.0 } else { 1.0 },
  }
}

// Returns the least chance that the factor gives anywhere in range.
pub fn Factor.least(self) -> F32 { min(@at_edge, @at_edge + @slope * @edge) }

pub inline fn Factor.at(self, place: Place) -> F32 {
  inside = @edge - @center.rough_squared_distance(place)
  if inside >= 0.0 { inside.mul_add(@slope, @at_edge) } else { @beyond }
}

// A receiver's range, whose square is `edge` + `beyond`. It's in two parts so that the faint chance
// at the edge isn't rounded off.
pub type Earshot { center: Place, edge: F32, beyond: F32, slope: F32 }

pub fn Earshot.new(receiver: Receiver) -> Earshot {
  // Any shorter range has just the receiver's own cell, and any longer one is as good as endless.
  square = receiver.range.clamp(0.5, 1e12).powi(2)
  Earshot {
    center: receiver.place,
    edge: F32(square),
    beyond: F32(square - F64(F32(square))),
    slope: F32(best_chance / square),
  }
}

// Returns the mean chance of being heard over a rectangle, taking its squared distances to be
// evenly spread. That's exact for one cell, and is above 0 if any of the cells is in range.
pub inline fn Earshot.chance(self, low: Place, high: Place) -> F32 {
  (near_x, far_x) = gaps(@center.x, low.x, high.x)
  (near_y, far_y) = gaps(@center.y, low.y, high.y)
  (near, far) = (near_x * near_x + near_y * near_y, far_x * far_x + far_y * far_y)
  (most, least) = (higher(@edge - near + @beyond, 0.0), higher(@edge - far + @beyond, 0.0))
  (mean, share) = (0.5 * @slope * (most + least), (most + 1.0) / (far - near + 1.0))
  if share < 1.0 { mean * share } else { mean }
}

// Returns how far a coordinate is from the nearest and the furthest of those from `low` to `high`.
inline fn gaps(from: u16, low: u16, high: u16) -> (F32, F32) {
  (before, after) = (F32(u32(low)) - F32(from), F32(from) - F32(u32(high)))
  (higher(higher(before, after), 0.0), higher(-before, -after))
}
