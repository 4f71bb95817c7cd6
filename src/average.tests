import cores

with Averages = Board(3)

fn is_close(a: F64, b: F64) -> Bool { (a - b).abs() <= 1e-9 * b.abs() }

test "each arrival is compared with the mean of those so far" (weights: List<u8>) {
  var average = RunningAverage.at(1, 0.0)
  for at, weight in weights {
    mean = F64(weights[..=at].sum(each => Int(each))) / F64(at + 1)
    expect is_close(
      average.compare(F64(weight), 1.0),
      if weight == 0 { 0.0 } else { F64(weight) / mean },
    )
  }
}

test "an arrival with a multiplicity counts as that many" {
  var average = RunningAverage.at(1, 0.0)
  expect average.compare(6.0, 3.0) == 3.0
  expect average.compare(2.0, 5.0) == 2.0
}

test "threads share an average, though their units differ and are too small for an F64" {
  var first = RunningAverage.at(2, -5000.0)
  _ = first.compare(30.0, 7.0)
  first.report()

  var second = RunningAverage.at(2, -5000.0 + F64(10).ln()), other_step = RunningAverage.at(3, 0.0)
  expect is_close(second.compare(1.0, 1.0), 2.0)
  expect other_step.compare(1.0, 1.0) == 1.0
}

test "a thread that's hopelessly outweighed compares as 0" {
  _ = Averages.report(1, Totals { log_weight: 0.0, guesses: 1.0 })
  var average = RunningAverage.at(1, -5000.0)
  expect average.compare(1.0, 1.0) == 0.0
}

test "no arrival is lost or counted twice when threads report at once" {
  simulate(only: [], () => with Averages = Board(1) {
    _ = cores.map([1.0, 2.0, 3.0], weight => {
      var average = RunningAverage.at(1, 0.0)
      for _ in 0..2500 { _ = average.compare(weight, 1.0) }
      average.report()
      weight
    })

    totals = Averages.report(1, Totals {})
    expect totals.guesses == 7500.0 and is_close(totals.log_weight.exp(), 15_000.0)
  })
}
