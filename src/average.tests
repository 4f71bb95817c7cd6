import cores

with Averages = Board(3)

fn is_close(a: F64, b: F64) -> Bool { (a - b).abs() <= 1e-9 * b.abs() }

// Adds an arrival by itself, and returns its weight as a multiple of the average.
fn RunningAverage.compare(edit self, weight: F64, guesses: F64, exponent: Int = 0) -> F64 {
  totals = @add(Totals { weight, exponent, guesses })
  if weight == 0.0 { 0.0 } else { weight / totals.average(exponent) }
}

test "each arrival is compared with the mean of those so far" (weights: List<u8>) {
  var average = RunningAverage.at(1)
  for at, weight in weights {
    mean = F64(weights[..=at].sum(each => Int(each))) / F64(at + 1)
    expect is_close(
      average.compare(F64(weight), 1.0),
      if weight == 0 { 0.0 } else { F64(weight) / mean },
    )
  }
}

test "an arrival with a multiplicity counts as that many" {
  var average = RunningAverage.at(1)
  expect average.compare(6.0, 3.0) == 3.0
  expect average.compare(2.0, 5.0) == 2.0
}

test "threads share an average, though their units differ and are too small for an F64" {
  var first = RunningAverage.at(2)
  _ = first.compare(24.0, 7.0, -7000)
  first.report()

  var second = RunningAverage.at(2), other_step = RunningAverage.at(3)
  expect is_close(second.compare(1.0, 1.0, -6997), 2.0)
  expect other_step.compare(1.0, 1.0) == 1.0
}

test "a thread that's hopelessly outweighed compares as 0" {
  _ = Averages.report(1, Totals { weight: 1.0, guesses: 1.0 })
  var average = RunningAverage.at(1)
  expect average.compare(1.0, 1.0, -7000) == 0.0
}

test "no arrival is lost or counted twice when threads report at once" {
  simulate(only: [], () => with Averages = Board(1) {
    _ = cores.map([1.0, 2.0, 3.0], weight => {
      var average = RunningAverage.at(1)
      for _ in 0..2500 { _ = average.compare(weight, 1.0) }
      average.report()
      weight
    })

    totals = Averages.report(1, Totals {})
    expect totals.guesses == 7500.0 and is_close(totals.weight.ldexp(totals.exponent), 15_000.0)
  })
}
