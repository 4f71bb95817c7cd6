import sim
import ./average { Averages, Board, Totals }
import ./plain
import ./tracing

test "a thread is only started if it can have a guess and a whole route" {
  expect divide(Share { guesses: 7, slots: 100 }, 2, 9)
    == [Share { guesses: 3, slots: 50 }, Share { guesses: 4, slots: 50 }]
  expect divide(Share { guesses: 3, slots: 100 }, 8, 9).size == 3
  expect divide(Share { guesses: 9, slots: 29 }, 8, 9).size == 2
}

test "however the threads interleave, they keep within the pool and find the exact chances" {
  set_time_limit(120s)
  model = Model(survey.parse(each("", "noise 0.01\nheard 4 north\n") + plain.canyon))
  exact = plain.exact(model.survey)
  var evidence = exact.evidence
  for step in 1..=8 { evidence /= plain.noise_alone(model.survey, step) }
  whole = Share { guesses: 90_000, slots: 450_000 }
  simulate(only: [], () => {
    outcomes = with Averages = Board(8) { run(model, whole, 3, Sim.below(1000)) }
    expect outcomes.size == 3 and outcomes.sum(outcome => outcome.pool.peak) <= whole.slots

    weight = outcomes.sum(outcome => outcome.ends.sum(end => end.weight) * outcome.log_unit.exp())
    expect (weight / F64(whole.guesses) / evidence - 1.0).abs() < 0.2
    tracing.trace_back(outcomes, model.gait, (step, sightings) => {
      north = sightings.sum(each => if each.place.y < 2 { F64(each.chance) } else { 0.0 })
      expect (north - exact.chances[step][..14].sum()).abs() < 0.1
    })
  })
}

test "a thread can finish before another has started, and its averages then guide that one" {
  model = Model(survey.parse(plain.canyon))
  with Averages = Board(8) {
    first = cascade.run(model, Share { guesses: 5000, slots: 100_000 }, random.new(1))
    expect first.last_step == 8 and not first.ends.is_empty()

    // After a thread whose weights are far greater, this one's guesses are all below the average.
    _ = Averages.report(3, Totals { weight: 1.0, exponent: 144, guesses: 5000.0 })
    second = cascade.run(model, Share { guesses: 5000, slots: 100_000 }, random.new(2))
    expect second.last_step == 3 and second.ends.is_empty()
  }
}

// Notes each arrival's step, and its number of guesses, which tells the threads apart. It's shared
// and not locked, which keeps the threads on one core. There one only gives way if it waits.
shared type WatchedBoard { board: Board, arrivals: List<(F64, Int)> = [] }

WatchedBoard is Averages {
  fn report(edit self, step: Int, arrivals: Totals) -> Totals {
    if arrivals.guesses > 0.0 { @arrivals.push((arrivals.guesses, step)) }
    @board.report(step, arrivals)
  }
}

// A barrier would either mix up the threads' steps, or never be passed.
test "each of a team's threads gets to the end while the next hasn't started"
    with Averages = WatchedBoard { board: Board(40) } {
  model = Model(survey.parse("steps 40\nspeed 0\nstart 0 0\nmap\n."))
  _ = run(model, Share { guesses: 21, slots: each(82, 9000) }, 2, 1)
  expect Averages.arrivals
    == [10.0, 11.0].flat_map(guesses => List.filled_by(40, done => (guesses, done + 1)))
}

// This is small so that the simulation can try many orders.
test "in any order, threads in a tight pool end with whole routes and no slot astray" {
  model = Model(survey.parse("steps 3\nspeed 1\nstart 0 0\nreceiver a 1 0 2\nheard 2 a\nmap\n..#."))
  simulate(only: [], () => {
    outcomes = with Averages = Board(3) { run(model, Share { guesses: 60, slots: 36 }, 3, 1) }
    var positions = 0
    tracing.trace_back(outcomes, model.gait, (_, sightings) => {
      positions += sightings.size
      expect not sightings.is_empty() and sightings.all(each => each.place.x < 2)
    })

    expect outcomes.sum(outcome => outcome.pool.free_slots()) == 36 - positions
  })
}

test "a thread makes up the number of guesses of one that has died out" {
  model = Model(survey.parse("steps 4\nspeed 0\nstart 0 0\nmap\n."))
  doomed = Model(survey.parse("steps 4\nspeed 0\nstart 0 0\nreceiver a 1 0 1\nheard 2 a\nmap\n.."))
  share = Share { guesses: 100, slots: 10_000 }
  with Averages = Board(4) {
    expect cascade.run(doomed, share, random.new(1)).last_step == 2
    expect cascade.run(model, share, random.new(2)).ends.size == 200
  }
}
