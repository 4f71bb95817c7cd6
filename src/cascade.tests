import ./average { Averages, Board }
import ./plain
import ./survey
import ./terrain { Place }
import ./tracing

fn run_alone(model: Model, share: Share, seed: Int) -> Outcome {
  with Averages = Board(model.survey.steps) { run(model, share, random.new(seed)) }
}

// Returns the places of the route that ends here, from the start. It adds their slots to `used`.
fn route_to(end: End, pool: Pool, model: Model, edit used: Set<(u32, Int)>) -> List<Place> {
  var places = List<Place>(), place = end.place, stretch = end.stretch
  for length in reverse pool.lengths {
    var trail = copy pool.stretches[stretch].trail
    for slot in 0..length {
      places.push(place)
      used.add((stretch, slot))
      model.gait.step_back(edit place, edit trail)
    }

    stretch = pool.stretches[stretch].parent
  }

  places.reversed()
}

type Steps = Int where 4 <= it <= 140
type Spare = Int where 0 <= it <= 200
type Guesses = Int where 1 <= it <= 300
type Rocks = List<u8> where it.size <= 8

fn rocky_survey(rocks: Rocks, is_heard: Bool, steps: Steps, speed: Int) -> Text {
  var rows = copy "......\n".repeat(5).bytes
  for rock in rocks {
    cell = 1 + Int(rock) % 29
    rows[cell / 6 * 7 + cell % 6] = '#'
  }

  heard = if is_heard { "heard 4 well" } else { "" }
  "steps {steps}\nspeed {speed}\nstart 0 0\nreceiver well 3 3 3\n{heard}\nmap\n{rows.utf8_lossy()}"
}

test "the pool ends up holding just the surviving routes, and each of those is possible" (
  rocks: Rocks,
  is_heard: Bool,
  steps: Steps,
  is_fast: Bool,
  guesses: Guesses,
  spare: Spare,
  seed: u8,
) {
  model = Model(survey.parse(rocky_survey(rocks, is_heard, steps, if is_fast { 9 } else { 2 })))
  slots = steps + 1 + spare * each(1, 10)
  outcome = run_alone(model, Share { guesses, slots }, seed)
  var used = Set<(u32, Int)>()
  for end in outcome.ends {
    places = route_to(end, outcome.pool, model, edit used)
    expect places.size == steps + 1 and places[0] == Place { x: 0, y: 0 }
    for step in 1..=steps {
      expect plain.can_move(model.survey, places[step - 1], places[step])
      expect plain.likelihood(model.survey, step, places[step]) > 0.0
    }
  }

  expect outcome.pool.peak <= slots and outcome.pool.free_slots() == slots - used.size
}

test "tracing the routes back together sees what following each alone does" (
  rocks: Rocks,
  steps: Steps,
  is_fast: Bool,
  guesses: Guesses,
  seed: u8,
) {
  model = Model(survey.parse(rocky_survey(rocks, false, steps, if is_fast { 9 } else { 2 })))
  outcome = run_alone(model, Share { guesses, slots: steps + 2000 }, seed)
  if outcome.ends.is_empty() { return }
  var used = Set<(u32, Int)>(), routes = List<List<Place>>(), steps_left = steps + 1
  for end in outcome.ends { routes.push(route_to(end, outcome.pool, model, edit used)) }
  total = outcome.ends.sum(end => end.weight)
  tracing.trace_back([outcome], model.gait, (step, sightings) => {
    steps_left -= 1
    var errors = Map<Place, F64>()
    for at, end in outcome.ends {
      errors.get_or_insert(routes[at][step], 0.0) += end.weight / total
    }

    expect step == steps_left and sightings.all(each => errors.has(each.place))
    for each in sightings { errors.get_or_insert(each.place, 0.0) -= each.chance }
    expect errors.all((_, error) => error.abs() < 1e-6)
  })

  expect steps_left == 0
}

test "a pool with room for one route carries a million guesses as a multiplicity" {
  model = Model(survey.parse("steps 5\nspeed 0\nstart 0 0\nmap\n."))
  outcome = run_alone(model, Share { guesses: 1_000_000, slots: 6 }, 1)
  expect outcome.ends.size == 1 and outcome.largest_multiplicity == 1_000_000
  expect (outcome.ends[0].weight * outcome.log_unit.exp()).round() == 1e6
}

test "no route reaches a receiver that's walled off" {
  model = Model(survey.parse("steps 9\nspeed 3\nstart 0 0\nreceiver a 2 0 1\nheard 4 a\nmap\n.#."))
  outcome = run_alone(model, Share { guesses: 5000, slots: 50_000 }, 1)
  expect outcome.ends.is_empty() and outcome.last_step == 4
  expect outcome.pool.free_slots() == 50_000
}

test "a route in a pen keeps all of its weight" {
  model = Model(survey.parse("steps 9\nspeed {each(8, 60_000)}\nstart 1 1\nmap\n###\n#.#\n###"))
  outcome = run_alone(model, Share { guesses: 1000, slots: each(10, 10_000) }, 1)
  expect (outcome.ends.sum(end => end.weight) * outcome.log_unit.exp() - 1000.0).abs() < 0.01
}

test "a route whose chance is too small for an F64 still has its weight" {
  model = Model(survey.parse("steps 2000\nspeed 0\nstart 0 0\nreceiver a 0 0 1\nmap\n."))
  outcome = run_alone(model, Share { guesses: 1, slots: 2001 }, 1)
  each_step = (outcome.ends[0].weight.ln() + outcome.log_unit) / 2000.0
  expect (each_step - F64(0.1).ln()).abs() < 3e-7  // A step's factor is rounded to an F32.
}

// If a full pool lost weight or made some up, this mean would be off.
test "the surviving weight is on average the exact chance of the observations, in any pool" {
  set_time_limit(120s)
  faults = each("", "noise 0.01\nheard 3 east\nheard 5 north\nmute 2 2\ndown north 6 8\n")
  model = Model(survey.parse(faults + plain.canyon))
  share = Share { guesses: 100, slots: each(100, 300, 10_000) }
  evidence = plain.exact(model.survey).evidence_over_noise
  runs = 2000
  estimates = List.filled_by(runs, seed => {
    outcome = run_alone(model, share, seed)
    outcome.ends.sum(end => end.weight) * outcome.log_unit.exp() / 100.0 / evidence
  })

  mean = estimates.sum() / F64(runs)
  standard_error = estimates.sum(estimate => (estimate - mean).powi(2)).sqrt() / F64(runs)
  expect standard_error < 0.1 and (mean - 1.0).abs() < 4.0 * standard_error
}

// Fewer than one blind guess in a billion would be there in time.
test "routes reach a far receiver after a long silence" {
  rows = "{".".repeat(90)}\n".repeat(41)
  text = "steps 100\nspeed 2\nstart 5 20\nreceiver far 80 20 2\nheard 100 far\nmap\n{rows}"
  outcome = run_alone(Model(survey.parse(text)), Share { guesses: 2000, slots: 200_000 }, 1)
  expect not outcome.ends.is_empty()
}

test "routes find the long way around a wall, though it leads away from the receiver" {
  side = ".".repeat(30)
  rows = "{side}#{side}\n".repeat(60) + "{side}.{side}\n".repeat(20)
  text = "steps 100\nspeed 4\nstart 25 5\nreceiver a 35 5 3\nheard 100 a\nmap\n{rows}"
  outcome = run_alone(Model(survey.parse(text)), Share { guesses: 2000, slots: 200_000 }, 1)
  expect not outcome.ends.is_empty()
}

test "routes reach a receiver that takes two thirds of their speed all the way" {
  rows = "{".".repeat(160)}\n".repeat(70)
  text = "steps 100\nspeed 2\nstart 5 20\nreceiver far 140 50 2\nheard 100 far\nmap\n{rows}"
  outcome =
    run_alone(Model(survey.parse(text)), Share { guesses: 2000, slots: 200_000 }, each(1..6))
  expect not outcome.ends.is_empty()
}

test "routes reach a wide receiver that takes only a fifth of their speed" {
  rows = "{".".repeat(240)}\n".repeat(41)
  text = "steps 300\nspeed 2\nstart 5 20\nreceiver wide 225 20 100\nheard 300 wide\nmap\n{rows}"
  outcome = run_alone(Model(survey.parse(text)), Share { guesses: 2000, slots: 200_000 }, 1)
  expect not outcome.ends.is_empty()
}

test "routes follow a long migration at half their speed" {
  set_time_limit(120s)
  rows = "{".".repeat(1020)}\n".repeat(41)
  text = "steps 1000\nspeed 2\nstart 5 20\nreceiver far 1005 20 3\nheard 1000 far\nmap\n{rows}"
  outcome = run_alone(Model(survey.parse(text)), Share { guesses: 2000, slots: 200_000 }, 1)
  expect not outcome.ends.is_empty()
}

test "over open ground, routes reach any receiver that takes at most half their speed" (seed: u16) {
  set_time_limit(10m)  // Unoptimized, looking ahead over the longest trip takes about 90 s.
  var rng = random.new(seed)
  speed = 1 + rng.below(10)
  steps = 1 + rng.below([15, 150, 1500][rng.below(3)])
  range = 2 + rng.below([5, 150][rng.below(2)])
  angle = (90.0 * rng.float()).to_radians()

  // Limiting the way to the edge of the range keeps the map small.
  distance = min(0.5 * rng.float().sqrt() * F64(steps * speed), 1000.0) + F64(range - 1)
  x = 20 + (distance * angle.cos()).to_int_clamped(0, 2000)
  y = 20 + (distance * angle.sin()).to_int_clamped(0, 2000)
  rows = "{".".repeat(x + 20)}\n".repeat(y + 20)
  receiver = "receiver a {x} {y} {range}\nheard {steps} a"
  model = Model(survey.parse("steps {steps}\nspeed {speed}\nstart 20 20\n{receiver}\nmap\n{rows}"))
  outcome = run_alone(model, Share { guesses: 3000, slots: 1_000_000 }, seed)
  expect not outcome.ends.is_empty()
}

test "a long trip to a sure detection isn't lost among detections that may be false" {
  set_time_limit(120s)
  side = ".".repeat(30)
  (steps, lines, rows) = each(
    (1000, "speed 2\nreceiver far 1005 20 3", "{".".repeat(1020)}\n".repeat(41)),
    (
      150,
      "speed 4\nreceiver far 35 5 3",
      "{side}#{side}\n".repeat(60) + "{side}.{side}\n".repeat(20),
    ),
  )

  chatter = List.filled_by(steps / 10, at => "heard {10 * at + 5} home\n").join("")
  home = "receiver home 5 5 3\nnoise 0.000000001 home\n{chatter}"
  text = "steps {steps}\nstart 5 20\n{lines}\nheard {steps} far\n{home}map\n{rows}"
  outcome = run_alone(Model(survey.parse(text)), Share { guesses: 20_000, slots: 2_000_000 }, 1)
  expect not outcome.ends.is_empty()
}
