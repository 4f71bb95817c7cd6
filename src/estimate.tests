fn seen(x: u16, y: u16, chance: F32) -> Sighting { Sighting { place: Place { x, y }, chance } }

test "the estimate is a place that a route was at, even if the mean isn't" {
  estimate = summarize([seen(0, 0, 0.25), seen(6, 8, 0.5), seen(0, 0, 0.125), seen(9, 12, 0.125)])
  expect estimate.place == Place { x: 6, y: 8 } and estimate.radius == 10.0
}

test "the radius leaves out the furthest tenth of the weight" {
  expect summarize([seen(1, 1, 0.8), seen(1, 9, 0.09), seen(3, 1, 0.11)]).radius == 2.0
  expect summarize([seen(1, 1, 0.8), seen(1, 9, 0.11), seen(3, 1, 0.09)]).radius == 8.0
}

test "a light position adds little support" {
  expect summarize([seen(0, 0, 0.5), seen(0, 0, 0.5)]).support == 2.0
  expect summarize([seen(0, 0, 0.999), seen(0, 0, 0.001)]).support < 1.01
}

fn plain_radius_around(center: Place, sightings: [Sighting]) -> F64 {
  var nearest_first = copy sightings, covered = 0.0
  nearest_first.sort_by_int(sighting => center.squared_distance(sighting.place))
  for sighting in nearest_first {
    covered += sighting.chance
    if covered >= radius_coverage { return F64(center.squared_distance(sighting.place)).sqrt() }
  }

  panic("the chances add up to 1")
}

test "the radius is the one that sorting finds" (center: Place, places: [Place; 32]) {
  shift = each(0, 8, 13)
  sightings = places.map(place => seen(place.x >> shift, place.y >> shift, 1.0 / 32.0))
  near = Place { x: center.x >> shift, y: center.y >> shift }
  expect radius_around(near, sightings) == plain_radius_around(near, sightings)
}
