import random

test "a particle above the average shares its weight among the nearest whole number" {
  draw: F32 = each(0.1, 1.0)
  expect offspring(1.0, draw) == Offspring { multiplicity: 1, weight: 1.0 }
  expect offspring(2.4, draw) == Offspring { multiplicity: 2, weight: 1.2 }
  expect offspring(2.5, draw) == Offspring { multiplicity: 3, weight: F32(2.5) / 3.0 }
}

test "a particle below the average dies or is raised to it" {
  expect offspring(0.25, 0.25) == Offspring { multiplicity: 1, weight: 1.0 }
  expect offspring(0.25, 0.26).multiplicity == 0
  expect offspring(0.0, 1e-30).multiplicity == 0
}

test "each particle of a batch keeps its weight on average, and one with none never survives" {
  arrived = List.filled_by(40, at => F32(at) / 4.0)
  var rng = random.new(1), totals = List.filled(40, 0.0)
  var multiplicities = List.filled(40, u32(0)), weights = List.filled(40, F32(0))
  for run in 0..4000 {
    seed = if run == 0 { 0 } else { u32.wrap(rng.next()) }
    multiplicities.fill(1)
    branch(arrived, 195.0, 4.0, 8.0, seed, edit multiplicities, edit weights)
    for at, edit total in totals { total += F64(weights[at]) * F64(multiplicities[at]) }
  }

  expect totals[0] == 0.0
  for at, total in totals {
    expect (total / 4000.0 - 2.0 * F64(arrived[at])).abs() < 0.25
  }
}

test "a batch has an heir unless it's sure of offspring, or is far outweighed" {
  arrived: [F32; 4] = [0.0, 0.125, 1.0, 2.875]
  expect heir(arrived, 4.0, 8.0, [1; 4]) == Heir { at: 2, ratio: 0.125 }
  expect heir(arrived, 4.0, 1.0, [1; 4]) == Heir { at: 2, ratio: 1.0 }
  expect heir(arrived, 4.0, each(0.5, 1e13), [1; 4]) is none
  expect heir(arrived, 4.875, 8.0, [1, 8, 1, 1]) == Heir { at: 1, ratio: 0.125 }
}

test "a batch is weighed as it would be one at a time, however low its scores" (
  picks: List<u8>,
  depth: u16,
) {
  before = picks.map(pick => if pick == 0 { -F32.infinity() } else { F32(pick) / 8.0 - F32(depth) })
  var scores = copy before
  guesses: u32 = each(1, 3, 999_999_999)
  weighed = weigh(edit scores, picks.map(_ => guesses), picks.map(_ => F32(0.5)))
  expected = before.map(score => 0.5 * (F64(score) - F64(weighed.exponent)).exp2())
  for at, weight in expected { expect (F64(scores[at]) - weight).abs() <= 1e-6 * weight }
  expect (weighed.weight / F64(guesses) - expected.sum()).abs() <= 1e-5 * expected.sum()
  expect (weighed.weight > 0.0) == picks.any(pick => pick > 0)
}

test "weights that are nearly too small for an F32 branch like any others" {
  var multiplicities = [u32(1); 2], weights = [F32(0); 2]
  branch(
    [F32(3).ldexp(-140), 0.0],
    F64(3).ldexp(-140),
    F64(1).ldexp(-140),
    1.0,
    7,
    edit multiplicities,
    edit weights,
  )
  expect multiplicities == [3, 0] and weights[0] == 1.0
}

type Guesses = u32 where 1 <= it <= 50_000_000
type Multiplicities = List<Guesses> where 1 <= it.size <= 20

test "guesses that all have the average weight stay exactly as many" (
  before: Multiplicities,
  score: u8,
) {
  var multiplicities = List<u32>(), weights = before.map(_ => F32(1))
  for guesses in before { multiplicities.push(guesses) }
  var scores = before.map(_ => F32(score) / -7.0)
  total = weigh(edit scores, before, weights).weight
  average = total / F64(before.sum(guesses => Int(guesses)))
  branch(scores, total, average, 1.0, 5, edit multiplicities, edit weights)
  expect multiplicities == before
  expect weights.all(weight => (weight - 1.0).abs() < 1e-6)
}

test "a heavy particle's offspring are the nearest whole number, and keep its weight" (
  guesses: Guesses,
  eighths: u8,
) {
  weight = 1.0 + F32(eighths % 64) / 8.0
  whole = F64(weight) * F64(guesses)
  var multiplicities = [u32(guesses)], weights = [F32(0)]
  branch([weight], whole, 1.0, 1.0, 5, edit multiplicities, edit weights)
  expect F64(multiplicities[0]) == whole.round()
  expect (F64(multiplicities[0]) * F64(weights[0]) / whole - 1.0).abs() < 2e-7
}
