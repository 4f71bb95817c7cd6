fn seen(x: u16, y: u16, chance: F64) -> Sighting { Sighting { place: Place { x, y }, chance } }

test "the estimate is a place that a route was at, even if the mean isn't" {
  estimate = summarize([seen(0, 0, 0.25), seen(6, 8, 0.5), seen(0, 0, 0.125), seen(9, 12, 0.125)])
  expect estimate.place == Place { x: 6, y: 8 } and estimate.radius == 10.0
}

test "the radius leaves out the furthest tenth of the weight" {
  expect summarize([seen(1, 1, 0.8), seen(1, 9, 0.09), seen(3, 1, 0.11)]).radius == 2.0
  expect summarize([seen(1, 1, 0.8), seen(1, 9, 0.11), seen(3, 1, 0.09)]).radius == 8.0
}

test "a light position adds little support" {
  expect summarize([seen(0, 0, 0.5), seen(0, 0, 0.5)]).support == 2.0
  expect summarize([seen(0, 0, 0.999), seen(0, 0, 0.001)]).support < 1.01
}
