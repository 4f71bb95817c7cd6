import random
import ./average { Averages, Board }
import ./cascade { Share }
import ./chart { Chart }
import ./estimate
import ./gait
import ./plain
import ./samples { scrub_map }
import ./survey
import ./team
import ./tracing

fn on_row(xs: [u16]) -> List<Place> { xs.map(x => Place { x, y: 0 }) }

// Returns a thread's outcome, with routes along the top row that share no stretch but the start.
fn outcome_of(routes: [([u16; 3], F64)]) -> Outcome {
  var held = Pool(100), anchors = List.filled(routes.size, pool.root)
  held.extend(List.filled_by(routes.size, at => u32(at)), 2, edit anchors, at => {
    xs = routes[at].0
    gait.joined(xs[1] -% xs[0], xs[2] -% xs[1])
  })

  held.end_the_rest(2)
  ends = List.filled_by(routes.size, at => {
    End { stretch: anchors[at], place: Place { x: routes[at].0[2], y: 0 }, weight: routes[at].1 }
  })

  Outcome { pool: held, ends, log_unit: 0.0, last_step: 2, largest_multiplicity: 1 }
}

fn strip() -> Model {
  Model(survey.parse("steps 2\nspeed 65535\nstart 0 0\nmap\n{".".repeat(65_535)}"))
}

test "the closest route wins by its squared distances, whatever its weight or its thread" {
  // The first two are nearer by plain distances, and each of them is on the table at some step.
  var outcomes = [
    outcome_of([([0, 5, 8], 1e9), ([0, 2, 5], 1e9)]),
    Outcome { ..outcome_of([]), pool: Pool(100), last_step: 1 },
    outcome_of([([0, 9, 9], 1.0), ([0, 7, 3], each(1.0, 0.0)), ([0, 1, 1], 1.0)]),
  ].list()

  if each(false, true) { outcomes.reverse() }
  expect find(outcomes, strip(), on_row([0, 5, 5])) == on_row([0, 7, 3])
}

test "one cell tells two routes apart, even a whole map away from the table" {
  outcome = outcome_of([([0, 65_534, 1], 1.0), ([0, 65_534, 0], 1.0), ([0, 65_534, 2], 1.0)])
  expect find([outcome], strip(), on_row([0, 0, 0])) == on_row([0, 65_534, 0])
}

// Returns each survivor's places, by tracing it alone.
fn survivors(outcomes: [Outcome], model: Model) -> List<List<Place>> {
  outcomes.flat_map(outcome => outcome.ends.map(end => {
    var places = List<Place>()
    tracing.trace_back([Outcome { ..outcome, ends: [end] }], model.gait, (_, seen) => {
      places.push(seen[0].place)
    })

    places.reversed()
  }))
}

fn plain_gap(places: [Place], likely: [Place]) -> Int {
  var gap = 0
  for step, row in likely {
    gap += (Int(places[step].x) - Int(row.x)).pow(2) + (Int(places[step].y) - Int(row.y)).pow(2)
  }

  gap
}

type Steps = Int where 1 <= it <= 140
type SmallSpeed = Int where 0 <= it <= 10

test "on generated surveys, it's a walk from the start, and no survivor is closer" (
  steps: Steps,
  speed: SmallSpeed,
  seed: u16,
) {
  set_time_limit(120s)
  var rng = random.new(seed)
  cells = plain.cells(7, 5)
  map = scrub_map(7, 5, edit rng)
  heard = "noise 0.01\nreceiver a 4 3 3\nheard {1 + rng.below(steps)} a\n"
  model = Model(survey.parse("steps {steps}\nspeed {speed}\nstart 0 0\n{heard}{map}"))
  whole = Share {
    guesses: [1, 7, 100][rng.below(3)],
    slots: (steps + 1) * [1, 9, 200][rng.below(3)],
  }

  outcomes = with Averages = Board(steps) { team.run(model, whole, 1 + rng.below(3), seed) }

  var no_chart: Chart? = none
  real_table = estimate.each_step(outcomes, model, edit no_chart).estimates.map(row => row.place)
  any_table = real_table.map(_ => cells[rng.below(cells.size)])
  routes = survivors(outcomes, model)
  for likely in [real_table, any_table] {
    found = find(outcomes, model, likely)
    expect routes.has(found)
    expect plain_gap(found, likely) == routes.map(places => plain_gap(places, likely)).min()
    expect found.size == steps + 1 and found[0] == model.survey.start
    for step in 1..=steps {
      expect plain.can_move(model.survey, found[step - 1], found[step])
    }
  }
}
