// Weighs a batch of particles that have reached an observation, and lets each multiply or die.
import math
import cpu/simd512
import ./vectors { higher, highest, lanes, power_of_two }

// 2^32 divided by the golden ratio. Its multiples are spread evenly over the u32s.
const golden_step: u32 = 0x9e37_79b9

// A ratio is at most the number of guesses that were launched, which is at most a billion.
const max_offspring = 1 << 30

// Up to this ratio, an F32 is precise to a small part of one offspring. F64s are slower.
const max_rough_ratio = 1 << 17

// From this ratio up, a particle has offspring however the ratio is rounded.
const safe_ratio = 1.25

// A batch that's this light needs no heir, since a far heavier one has come before, and has its
// own.
const least_heir_ratio = 1e-12

// `weight` is that of each guess.
pub data Offspring { multiplicity: u32, weight: F32 }

// Whether all of these offspring together have this weight, but for the rounding of an F32.
spec fn Offspring.keep(self, whole: F64) -> Bool {
  (F64(@multiplicity) * F64(@weight) - whole).abs() <= 2e-7 * whole
}

// Decides the fate of a particle whose weight is `ratio` times the running average, given a random
// `draw` that's above 0 and at most 1. One that's above the average shares its weight among that
// many offspring. One that's below it either dies or is raised to the average, which on the whole
// keeps its weight. The result's weight is also a multiple of the average.
inline fn offspring(ratio: F32, draw: F32) -> Offspring {
  claim if ratio == 0.0 and draw > 0.0 { result.multiplicity == 0 }
  claim if ratio >= 1.0 and draw <= 1.0 { result.multiplicity >= 1 }
  claim if 1.0 <= ratio <= F32(max_offspring) and draw <= 1.0 { result.keep(F64(ratio)) }
  claim if 1.0 <= ratio <= F32(2 * max_rough_ratio) and draw <= 1.0 {
    (F64(result.multiplicity) - F64(ratio)).abs() <= 0.52
  }

  claim if ratio < 1.0 {
    result.multiplicity == u32(draw <= ratio) and result.weight == 1.0
  }

  raised = if ratio > 1.0 { ratio } else { F32(1) }
  nearest = raised.round()

  // `branch` requires the ratios to add up to no more than this limit, so it's never reached.
  count = u32(nearest.to_int_clamped(1, max_offspring))
  prove if 1.0 <= ratio <= F32(max_offspring) { 1.0 <= nearest <= F32(max_offspring) }
  prove if 1.0 <= ratio <= F32(max_offspring) { F64(count) == F64(nearest) }
  prove if 1.0 <= ratio <= F32(max_offspring) {
    (F64(nearest) * F64(raised / nearest) - F64(ratio)).abs() <= 2e-7 * F64(ratio)
  }

  Offspring { multiplicity: if draw <= ratio { count } else { 0 }, weight: raised / nearest }
}

// Does the same for a ratio that may be too large for an F32 to count.
inline fn precise_offspring(ratio: F64, draw: F64) -> Offspring {
  claim if ratio == 0.0 and draw > 0.0 { result.multiplicity == 0 }
  claim if ratio >= 1.0 and draw <= 1.0 { result.multiplicity >= 1 }
  claim if 1.0 <= ratio <= F64(max_offspring) and draw <= 1.0 {
    result.keep(ratio) and (F64(result.multiplicity) - ratio).abs() <= 0.500_001
  }

  claim if ratio < 1.0 {
    result.multiplicity == u32(draw <= ratio) and result.weight == 1.0
  }

  raised = if ratio > 1.0 { ratio } else { 1.0 }
  nearest = raised.round()
  count = u32(nearest.to_int_clamped(1, max_offspring))
  prove if 1.0 <= ratio <= F64(max_offspring) { 1.0 <= nearest <= F64(max_offspring) }
  prove if 1.0 <= ratio <= F64(max_offspring) { F64(count) == nearest }
  prove if 1.0 <= ratio <= F64(max_offspring) {
    (nearest * F64(F32(raised / nearest)) - ratio).abs() <= 2e-7 * ratio
  }

  Offspring { multiplicity: if draw <= ratio { count } else { 0 }, weight: F32(raised / nearest) }
}

// Replaces each particle with its offspring. `arrived` has the weight that each of its guesses came
// with, `total` is that of all the guesses, and `average` is the running average in the same units.
// In the units of `weights`, the average is `unit`.
pub simd fn branch(
  arrived: [F32],
  total: F64,
  average: F64,
  unit: F32,
  seed: u32,
  edit multiplicities: [u32],
  edit weights: [F32],
) {
  require multiplicities.size == arrived.size, weights.size == arrived.size
  require total <= average * F64(max_offspring)
  claim every at, weight in arrived {
    if weight == 0.0 { multiplicities[at] == 0 }
  }

  simd512.enable()
  heavy = average * F64(max_rough_ratio)
  if total <= heavy or are_all_within(F32(heavy), arrived, multiplicities) {
    scale = F32(1.0 / average.sqrt())  // This is applied twice, as its square may not fit an F32.
    for at, weight in arrived {
      children = offspring(weight * F32(multiplicities[at]) * scale * scale, draw_for(at, seed))
      multiplicities[at] = children.multiplicity
      weights[at] = children.weight * unit
    }
  } else {
    scale = 1.0 / average
    for at, weight in arrived {
      ratio = F64(weight) * F64(multiplicities[at]) * scale
      children = precise_offspring(ratio, draw_for(at, seed))
      multiplicities[at] = children.multiplicity
      weights[at] = children.weight * unit
    }
  }
}

// A particle that's to survive as one guess. `ratio` is its weight over the average.
pub data Heir { at: Size, ratio: F64 }

// Returns a particle to spare, if a batch might otherwise all die by chance. That's fair, since it
// keeps its own weight, and is chosen before any draw. The arguments are as for `branch`.
pub fn heir(arrived: [F32], total: F64, average: F64, multiplicities: [u32]) -> Heir? {
  typical = total / F64(arrived.size) / 2.0
  for at, weight in arrived {
    whole = F64(weight) * F64(multiplicities[at])
    if whole < typical { continue }
    ratio = whole / average
    return if least_heir_ratio <= ratio < safe_ratio { Heir { at, ratio } } else { none }
  }

  panic("some particle has at least the mean weight")
}

inline fn are_all_within(limit: F32, weights: [F32], multiplicities: [u32]) -> Bool {
  var over: u32 = 0
  for at, weight in weights { over |= u32(weight * F32(multiplicities[at]) > limit) }
  over == 0
}

// Each draw is uniform, since the seed is, and together they vary less than separate ones.
inline fn draw_for(at: Size, seed: u32) -> F32 {
  claim 0.0 < result <= 1.0

  bits = seed +% u32.wrap(at) *% golden_step
  (F32(bits) + 1.0) * (1.0 / 4_294_967_296.0)
}

// The weights of a batch's guesses are in units of 2^exponent, and add up to `weight`.
pub data Weighed { exponent: Int, weight: F64 }

// Each score is the base 2 logarithm of what a move multiplies its particle's weight by. This
// replaces it with the weight that each of the particle's guesses then has.
pub simd fn weigh(edit scores: [F32], multiplicities: [u32], weights: [F32]) -> Weighed {
  require multiplicities.size == scores.size, weights.size == scores.size

  simd512.enable()

  // If they're all impossible, any unit will do.
  exponent = best_score(scores, weights).ceil().to_int() else 0
  top = F32(exponent)
  var all_bits: u32 = 0
  for at, edit score in scores {
    score = power_of_two(score - top) * weights[at]
    all_bits |= multiplicities[at] ^ 1
  }

  weight = if all_bits == 0 { F64(math.sum(scores)) } else { precise_total(scores, multiplicities) }
  Weighed { exponent, weight }
}

// An F32 would round off a large multiplicity, and so move the average by more than one guess.
inline fn precise_total(weights: [F32], multiplicities: [u32]) -> F64 {
  var totals = [0.0; lanes], total = 0.0
  for row in 0..weights.size / lanes {
    var each = [0.0; lanes], guesses = [0.0; lanes]
    for lane in 0..lanes { each[lane] = F64(weights[row * lanes + lane]) }
    for lane in 0..lanes { guesses[lane] = F64(multiplicities[row * lanes + lane]) }
    for lane in 0..lanes {
      totals[lane] = each[lane].mul_add(guesses[lane], totals[lane])
    }
  }

  for at in weights.size / lanes * lanes..weights.size {
    total += F64(weights[at]) * F64(multiplicities[at])
  }

  total + totals.sum()
}

// Leaves out the particles that have no weight.
inline fn best_score(scores: [F32], weights: [F32]) -> F32 {
  var tops = [-F32.infinity(); lanes], top = -F32.infinity()
  for row in 0..scores.size / lanes {
    for lane in 0..lanes {
      at = row * lanes + lane
      tops[lane] = higher(if weights[at] > 0.0 { scores[at] } else { -F32.infinity() }, tops[lane])
    }
  }

  for at in scores.size / lanes * lanes..scores.size {
    if weights[at] > 0.0 { top = higher(scores[at], top) }
  }

  higher(highest(tops), top)
}
