const hook = """
  steps 1
  speed 1
  start 0 0
  receiver open 0 0 0.5
  receiver on_rock 1 0 1.5
  map
  .#..#.
  .#..#.
  ....#.
  """

fn walk(receiver: Int, margin: F64, x: u16, y: u16) -> F32 {
  known = survey.parse(hook)
  area = known.area_near(receiver, margin)
  Approach.to(known.receivers[receiver], area, known.terrain).distance(Place { x, y })
}

test "a walk goes around rock, and doesn't cut its corners" {
  expect walk(0, 99, 0, 0) == 0.0 and walk(0, 99, 2, 0) == 6.0
  expect (walk(0, 99, 3, 1) - 5.4142).abs() < 0.001
}

test "a receiver hears over rock" { expect walk(1, 99, 2, 0) == 1.0 and walk(1, 99, 3, 0) == 2.0 }

test "a place that's walled off, or too far away, has no distance" {
  expect walk(0, 99, 5, 0) == F32.infinity()
  expect walk(0, 1, 0, 1) == 1.0 and walk(0, 1, 0, 2) == F32.infinity()
}
