import random
import ./average { Averages, Board }
import ./cascade { Share }
import ./model { Model }
import ./plain
import ./survey

fn seen(x: u16, y: u16, chance: F64) -> Sighting { Sighting { place: Place { x, y }, chance } }

test "the estimate is a place that a route was at, even if the mean isn't" {
  estimate = summarize([seen(0, 0, 0.25), seen(6, 8, 0.5), seen(0, 0, 0.125), seen(9, 12, 0.125)])
  expect estimate.place == Place { x: 6, y: 8 } and estimate.radius == 10.0
}

test "the radius leaves out the furthest tenth of the weight" {
  expect summarize([seen(1, 1, 0.8), seen(1, 9, 0.09), seen(3, 1, 0.11)]).radius == 2.0
  expect summarize([seen(1, 1, 0.8), seen(1, 9, 0.11), seen(3, 1, 0.09)]).radius == 8.0
}

test "a light position adds little support" {
  expect summarize([seen(0, 0, 0.5), seen(0, 0, 0.5)]).support == 2.0
  expect summarize([seen(0, 0, 0.999), seen(0, 0, 0.001)]).support < 1.01
}

// Two routes that share their first move, and a third that doesn't.
fn three_routes(log_unit: F64, row: u16) -> Outcome {
  var pool = Pool(Place { x: 0, y: 0 }, 6), middles = [u32(0); 2]
  pool.extend([0, 1], [1, 3].map(x => Place { x: u16(x), y: row }), edit middles)
  var lasts = [middles[0], middles[1], middles[0]]
  pool.extend([0, 1, 2], [2, 4, 5].map(x => Place { x: u16(x), y: row }), edit lasts)
  ends = List.filled_by(3, at => Weighted { slot: lasts[at], weight: [1.0, 2.0, 2.0][at] })
  Outcome { pool, ends, log_unit, last_step: 2, largest_multiplicity: 1 }
}

test "an ancestor has its descendants' weight, on a scale that all threads share" {
  extinct = Outcome { ..three_routes(0.0, 3), ends: [] }
  outcomes = [three_routes(-5000.0, 1), extinct, three_routes(-5000.0 + F64(3).ln(), 2)]
  var steps = List<Text>()
  trace_back(outcomes, 2, (step, sightings) => {
    parts =
      sightings.map(each => "{each.place.x},{each.place.y}={(each.chance * 20.0).round_to(6)}")
    steps.push("{step}: {parts.join(" ")}")
  })

  expect steps
    == ["2: 2,1=1 4,1=2 5,1=2 2,2=3 4,2=6 5,2=6", "1: 1,1=3 3,1=2 1,2=9 3,2=6", "0: 0,0=5 0,0=15"]
}

test "each cell's chance is near the exact one, whether or not the pool is short of room" {
  model = Model(survey.parse(plain.canyon))
  exact = plain.exact(model.survey)
  share = Share { guesses: 400_000, slots: each(1_600_000, 8_000_000) }
  outcome = with Averages = Board(8) { cascade.run(model, share, random.new(1)) }
  trace_back([outcome], 8, (step, sightings) => {
    var errors = copy exact.chances[step]
    for sighting in sightings {
      errors[model.survey.terrain.index_of(sighting.place)] -= sighting.chance
    }

    expect errors.sum(error => error.abs()) / 2.0 < 0.03
  })
}
