import ./plain

const overlapping = """
  steps 3
  speed 3
  start 2 2
  receiver near 1 1 2.5
  receiver far 5 3 4
  receiver everywhere 0 4 1e300
  receiver pinpoint 6 0 1e-300
  heard 2 near
  heard 2 far
  heard 3 pinpoint
  map
  .......
  ...#...
  .......
  .#.....
  .......
  """

test "an observation's likelihood counts every receiver, whether it heard or not" {
  model = Model(survey.parse(overlapping))
  step = each(1, 2, 3)
  for place in plain.cells(7, 5) {
    expected = plain.likelihood(model.survey, step, place)
    expect (model.likelihood(model.observation(step), place) - expected).abs() < 1e-12
  }
}
