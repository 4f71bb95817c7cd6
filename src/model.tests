import ./plain

const overlapping = """
  steps 3
  speed 3
  start 2 2
  receiver near 1 1 2.5
  receiver far 5 3 4
  receiver everywhere 0 4 1e300
  receiver pinpoint 6 0 1e-300
  heard 2 near
  heard 2 far
  heard 3 pinpoint
  map
  .......
  ...#...
  .......
  .#.....
  .......
  """

test "an observation's likelihood counts every receiver, whether it heard or not" {
  model = Model(survey.parse(overlapping))
  step = each(1, 2, 3)
  for place in plain.cells(7, 5) {
    expected = plain.likelihood(model.survey, step, place)
    expect (model.likelihood(model.observation(step), place) - expected).abs() < 1e-12
  }
}

test "clear moves within the speed are equally likely, and there are no others" {
  model = Model(survey.parse(overlapping.replace("speed 3", "speed {each(0, 1, 3, 20)}")))
  start = model.survey.start
  tries = 40_000
  var rng = random.new(1), arrivals = Map<Place, Int>()
  for _ in 0..tries {
    if model.guess_move(start, edit rng) is some(to) { arrivals.increment(to) }
  }

  chances = plain.move_chances(model.survey, start)
  for at, place in plain.cells(7, 5) {
    expected = F64(tries) * chances[at]
    expect (F64(arrivals.get(place) else 0) - expected).abs() <= 4.0 * expected.sqrt()
  }
}
