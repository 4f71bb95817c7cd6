import random
import ./average { Averages, Board }
import ./cascade { Share }
import ./model { Model }
import ./plain
import ./samples { heard_lines, scrub_map }
import ./survey
import ./tracing { trace_back }

fn trail(moves: [(u64, u64)]) -> u64 {
  var bits: u64 = 0
  for (dx, dy) in moves { bits = (bits << 32) | (dy << 16) | dx }
  bits
}

// Two routes that share their first move, and a third that doesn't. They can share it as a stretch,
// or each have it in a longer stretch of their own.
fn three_routes(log_unit: F64, row: u16, is_one_stretch: Bool) -> Outcome {
  var pool = Pool(7), lasts = [u32(0); 3]
  trails = [trail([(1, row), (1, 0)]), trail([(1, row), (4, 0)]), trail([(3, row), (1, 0)])]
  if not is_one_stretch {
    pool.extend([0, 2], 1, edit lasts, at => trails[at] >> 32)
    pool.end_the_rest(1)
    lasts[1] = lasts[0]
  }

  length: u8 = if is_one_stretch { 2 } else { 1 }
  pool.extend([0, 1, 2], length, edit lasts, at => trails[at])
  pool.end_the_rest(length)
  ends = List.filled_by(3, at => {
    End {
      stretch: lasts[at],
      place: Place { x: u16([2, 5, 4][at]), y: row },
      weight: [1.0, 2.0, 2.0][at],
    }
  })

  Outcome { pool, ends, log_unit, last_step: 2, largest_multiplicity: 1 }
}

test "an ancestor has its descendants' weight, on a scale that all threads share" {
  is_long = each(false, true)
  extinct = Outcome { ..three_routes(0.0, 3, is_long), ends: [] }
  outcomes = [
    three_routes(-5000.0, 1, is_long),
    extinct,
    three_routes(-5000.0 + F64(3).ln(), 2, is_long),
  ]
  var steps = List<Text>()
  trace_back(outcomes, Gait(9, plain.with_rocks(1, 1, [])), (step, sightings) => {
    parts =
      sightings.map(each => "{each.place.x},{each.place.y}={(F64(each.chance) * 20.0).round_to(6)}")
    steps.push("{step}: {parts.sorted().join(" ")}")
  })

  expect steps
    == ["2: 2,1=1 2,2=3 4,1=2 4,2=6 5,1=2 5,2=6", "1: 1,1=3 1,2=9 3,1=2 3,2=6", "0: 0,0=15 0,0=5"]
}

test "each cell's chance is near the exact one, whether or not the pool is short of room" {
  model = Model(survey.parse(plain.canyon))
  exact = plain.exact(model.survey)
  share = Share { guesses: 400_000, slots: each(1_600_000, 8_000_000) }
  outcome = with Averages = Board(8) { cascade.run(model, share, random.new(1)) }
  trace_back([outcome], model.gait, (step, sightings) => {
    var errors = copy exact.chances[step]
    for sighting in sightings {
      errors[model.survey.terrain.index_of(sighting.place)] -= sighting.chance
    }

    expect errors.sum(error => error.abs()) / 2.0 < 0.03
  })
}

// Returns a survey of a small map, with the detections of an animal that really crossed it.
// `faults` has any lines for noise and outages.
fn simulated_survey(steps: Int, speed: Int, seed: Int, faults: Str = "") -> Text {
  var rng = random.new(seed), text = "steps {steps}\nspeed {speed}\nstart 0 0\n{faults}"
  for name in ["a", "b", "c"] {
    text.add("receiver {name} {rng.below(6)} {rng.below(5)} {1.5 + 2.0 * rng.float()}\n")
  }

  map = scrub_map(6, 5, edit rng, open_cells: 6)
  silent = survey.parse(text + map)
  var place = silent.start
  for step in 1..=steps {
    place =
      plain.cells(6, 5)[rng.weighted(plain.move_chances(silent, place)) else panic("it can rest")]
    for index, receiver in silent.receivers {
      if silent.is_down(index, step) { continue }
      heard = plain.really_heard(silent, receiver, step, place)
      if rng.float() < heard + (1.0 - heard) * receiver.noise {
        text.add("heard {step} {receiver.name}\n")
      }
    }
  }

  text + map
}

// At every step, the chance of each cell has to be as near the exact one as its support promises.
fn check_against_exact(text: [u8], share: Share, seed: Int) {
  model = Model(survey.parse(text))
  exact = plain.exact(model.survey)
  outcome = with Averages = Board(model.survey.steps) {
    cascade.run(model, share, random.new(seed))
  }

  trace_back([outcome], model.gait, (step, sightings) => {
    var errors = copy exact.chances[step]
    for sighting in sightings {
      cell = model.survey.terrain.index_of(sighting.place)
      expect exact.chances[step][cell] > 0.0
      errors[cell] -= sighting.chance
    }

    // For independent guesses, this product would be below 1 on average.
    support = 1.0 / sightings.sum(sighting => F64(sighting.chance).powi(2))
    expect errors.sum(error => error * error) * support < 16.0
    expect step == 0 or support > 10.0
  })
}

type Steps = Int where 1 <= it <= 140
type SmallSpeed = Int where 0 <= it <= 10

test "generated surveys get the exact chances, with stretches of any length" (
  steps: Steps,
  speed: SmallSpeed,
  is_tight: Bool,
  seed: u16,
) {
  set_time_limit(120s)
  share = Share { guesses: 20_000, slots: if is_tight { 300_000 } else { 4_000_000 } }
  check_against_exact(simulated_survey(steps, speed, seed), share, seed)
}

test "generated surveys with noise and outages get the exact chances" (
  steps: Steps,
  speed: SmallSpeed,
  is_tight: Bool,
  seed: u16,
) {
  set_time_limit(120s)
  var rng = random.new(seed), faults = "noise {[0.1, 0.01, 1e-4][rng.below(3)]}\n"
  if rng.chance(0.5) { faults.add("noise {[0.0, 0.1][rng.below(2)]} b\n") }
  for opening in ["mute", "down a", "down b"] {
    first = 1 + rng.below(steps)
    if rng.chance(0.5) {
      faults.add("{opening} {first} {min(first + rng.below(20), steps)}\n")
    }
  }

  share = Share { guesses: 20_000, slots: if is_tight { 300_000 } else { 4_000_000 } }
  check_against_exact(simulated_survey(steps, speed, seed, faults), share, seed)
}

// With few detections the animal stays near the start, and with many it goes where blind guesses
// never would. In between, both have to be followed.
test "a far run of detections gets the exact chances, whether it's true, false or in doubt" {
  set_time_limit(120s)
  text = far_run(each(50, 60), each(1e-9, 1e-4), each(1..=4))
  check_against_exact(text, Share { guesses: 200_000, slots: 12_000_000 }, 1)
}

fn far_run(x: Int, noise: F64, count: Int) -> Text {
  lines = "noise {noise}\nreceiver far {x} 0 3\n{heard_lines("far", 50, 49 + count)}"
  "steps 60\nspeed 2\nstart 0 0\n{lines}map\n{".".repeat(90)}"
}

// With or without noise, so few routes keep up that support overstates how different they are.
test "a run of detections that takes 70% of the speed still gets the exact mean" {
  set_time_limit(120s)
  model = Model(survey.parse(far_run(75, 1e-9, each(1..=4))))
  exact = plain.exact(model.survey)
  share = Share { guesses: 200_000, slots: 12_000_000 }
  outcome = with Averages = Board(60) { cascade.run(model, share, random.new(1)) }
  trace_back([outcome], model.gait, (step, sightings) => {
    var error = sightings.sum(each => F64(each.chance) * F64(each.place.x))
    for x, chance in exact.chances[step] { error -= chance * F64(x) }
    expect error.abs() < 2.0
  })
}

test "rival runs of detections get the exact chances, even if one is behind a wall" {
  set_time_limit(120s)
  receivers = "noise 0.0001\nreceiver west 10 0 3\nreceiver east 85 0 3\n"
  heard = heard_lines("west", 40, 42) + heard_lines("east", 45, each(46, 47, 48, 59))
  row = "{".".repeat(80)}{each(".", "#")}{".".repeat(19)}"
  text = "steps 60\nspeed 2\nstart 50 0\n{receivers}{heard}map\n{row}"
  check_against_exact(text, Share { guesses: 50_000, slots: 4_000_000 }, 1)
}

test "long surveys get the exact chances, whether their moves are dealt or drawn" {
  set_time_limit(120s)
  check_against_exact(
    simulated_survey(130, each(1, 8, 9), 1),
    Share { guesses: 20_000, slots: 400_000 },
    1,
  )
}

const oryx: [u8] = embed "../examples/oryx.txt"

test "the example's oryx gets the exact chances" {
  set_time_limit(120s)
  check_against_exact(oryx, Share { guesses: 50_000, slots: 4_000_000 }, 1)
}
