import sim
import ./average { Averages, Board, Totals }
import ./plain
import ./samples { scrub_map }
import ./tracing

test "a thread is only started if it can have a guess and a whole route" {
  expect divide(Share { guesses: 7, slots: 100 }, 2, 9)
    == [Share { guesses: 3, slots: 50 }, Share { guesses: 4, slots: 50 }]
  expect divide(Share { guesses: 3, slots: 100 }, 8, 9).size == 3
  expect divide(Share { guesses: 9, slots: 29 }, 8, 9).size == 2
}

test "however the threads interleave, they keep within the pool and find the exact chances" {
  check_interleaved(plain.canyon)
}

test "they also do that with a detection that may be false" {
  set_time_limit(120s)
  check_interleaved("noise 0.01\nheard 4 north\n{plain.canyon}")
}

fn check_interleaved(text: Str) {
  model = Model(survey.parse(text))
  exact = plain.exact(model.survey)
  whole = Share { guesses: 90_000, slots: 450_000 }
  simulate(only: [], () => {
    outcomes = with Averages = Board(8) { run(model, whole, 3, Sim.below(1000)) }
    expect outcomes.size == 3 and outcomes.sum(outcome => outcome.pool.peak) <= whole.slots

    weight = outcomes.sum(outcome => outcome.ends.sum(end => end.weight) * outcome.log_unit.exp())
    expect (weight / F64(whole.guesses) / exact.evidence_over_noise - 1.0).abs() < 0.2
    tracing.trace_back(outcomes, model.gait, (step, sightings) => {
      north = sightings.sum(each => if each.place.y < 2 { F64(each.chance) } else { 0.0 })
      expect (north - exact.chances[step][..14].sum()).abs() < 0.1
    })
  })
}

test "a thread can finish before another has started, and its averages then guide that one" {
  model = Model(survey.parse(plain.canyon))
  with Averages = Board(8) {
    first = cascade.run(model, Share { guesses: 5000, slots: 100_000 }, random.new(1))
    expect first.last_step == 8 and not first.ends.is_empty()

    // After a thread whose weights are far greater, this one's guesses are all below the average.
    _ = Averages.report(3, Totals { weight: 1.0, exponent: 144, guesses: 5000.0 })
    second = cascade.run(model, Share { guesses: 5000, slots: 100_000 }, random.new(2))
    expect second.last_step == 3 and second.ends.is_empty()
  }
}

// Notes each arrival's step, and its number of guesses, which tells the threads apart. It's shared
// and not locked, which keeps the threads on one core. There one only gives way if it waits.
shared type WatchedBoard { board: Board, arrivals: List<(F64, Int)> = [] }

WatchedBoard is Averages {
  fn report(edit self, step: Int, arrivals: Totals) -> Totals {
    if arrivals.guesses > 0.0 { @arrivals.push((arrivals.guesses, step)) }
    @board.report(step, arrivals)
  }
}

// A barrier would either mix up the threads' steps, or never be passed.
test "each of a team's threads gets to the end while the next hasn't started"
    with Averages = WatchedBoard { board: Board(40) } {
  model = Model(survey.parse("steps 40\nspeed 0\nstart 0 0\nmap\n."))
  _ = run(model, Share { guesses: 21, slots: each(82, 9000) }, 2, 1)
  expect Averages.arrivals
    == [10.0, 11.0].flat_map(guesses => List.filled_by(40, done => (guesses, done + 1)))
}

// This is small so that the simulation can try many orders.
test "in any order, threads in a tight pool end with whole routes and no slot astray" {
  model = Model(survey.parse("steps 3\nspeed 1\nstart 0 0\nreceiver a 1 0 2\nheard 2 a\nmap\n..#."))
  simulate(only: [], () => {
    outcomes = with Averages = Board(3) { run(model, Share { guesses: 60, slots: 36 }, 3, 1) }
    var positions = 0
    tracing.trace_back(outcomes, model.gait, (_, sightings) => {
      positions += sightings.size
      expect not sightings.is_empty() and sightings.all(each => each.place.x < 2)
    })

    expect outcomes.sum(outcome => outcome.pool.free_slots()) == 36 - positions
  })
}

test "a thread makes up the number of guesses of one that has died out" {
  model = Model(survey.parse("steps 4\nspeed 0\nstart 0 0\nmap\n."))
  doomed = Model(survey.parse("steps 4\nspeed 0\nstart 0 0\nreceiver a 1 0 1\nheard 2 a\nmap\n.."))
  share = Share { guesses: 100, slots: 10_000 }
  with Averages = Board(4) {
    expect cascade.run(doomed, share, random.new(1)).last_step == 2
    expect cascade.run(model, share, random.new(2)).ends.size == 200
  }
}

// Each decision is fair by itself, but a few guesses could all be unlucky at once.
test "if every detection may be false, even a few guesses never all die" {
  set_time_limit(120s)
  heard = each("", "noise 0.1\nheard 9 a\nheard 20 b\nheard 21 b\n")
  receivers = "receiver a 1 0 2\nreceiver b 4 1 3\nreceiver c 3 0 1\n"
  model =
    Model(survey.parse("steps 10000\nspeed 2\nstart 0 0\n{receivers}{heard}map\n......\n......"))
  (guesses, threads) = each((2, 1), (2, 2))
  for seed in 0..25 {
    outcomes = with Averages = Board(10_000) {
      run(model, Share { guesses, slots: 200_000 }, threads, seed)
    }

    expect outcomes.any(outcome => not outcome.ends.is_empty())
  }
}

test "in any order, some thread's route survives detections that may all be false" {
  lines = "noise 1e-9\nreceiver a 1 0 2\nreceiver b 3 0 1\nheard 2 a\nheard 3 b\n"
  model = Model(survey.parse("steps 5\nspeed 1\nstart 0 0\n{lines}map\n..#."))
  simulate(only: [], () => {
    whole = Share { guesses: 3, slots: 90 }
    outcomes = with Averages = Board(5) { run(model, whole, 3, Sim.below(1000)) }
    expect outcomes.any(outcome => not outcome.ends.is_empty())
  })
}

data Report { step: u8, receiver: u8, repeats: u8 }
type Reports = List<Report> where it.size <= 12

test "however wild the detections, a route survives if each is at a receiver with noise" (
  reports: Reports,
  seed: u16,
) {
  set_time_limit(120s)
  var rng = random.new(seed)
  speed = [0, 1, 3, 8, 9, 65_535][rng.below(6)]
  var text = "steps 80\nspeed {speed}\nstart 0 0\nmute 70 75\nreceiver quiet 1 1 3\n"
  for index in 0..8 {
    range = [5e-324, 1.0, 2.236068, 6.0, 5000.0, 1.7e308][rng.below(6)]
    text.add("receiver r{index} {rng.below(40)} {rng.below(4)} {range}\n")
    text.add("noise {[1e-9, 1e-9, 1e-4, 0.1][rng.below(4)]} r{index}\n")
  }

  for report in reports {
    first = 1 + Int(report.step) % 80
    for step in first..=min(first + report.repeats % 40, 80) {
      text.add("heard {step} r{report.receiver % 8}\n")
    }
  }

  model = Model(survey.parse(text + scrub_map(40, 4, edit rng)))
  whole = Share {
    guesses: [1, 2, 5, 3000, 1_000_000_000][rng.below(5)],
    slots: [81, 400, 50_000][rng.below(3)],
  }

  outcomes = with Averages = Board(80) { run(model, whole, 1 + rng.below(4), seed) }
  expect outcomes.any(outcome => outcome.ends.any(end => end.weight > 0.0))
  expect outcomes.all(outcome => outcome.ends.all(end => end.weight.is_finite()))
}
