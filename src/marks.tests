import ./terrain { Place }

// Whether a detection by a receiver at 0, 0 with a range of 3 is marked, if routes with these
// weights were at these distances from it.
fn is_marked(noise: F64, routes: [(Int, F32)]) -> Bool {
  known =
    survey.parse("steps 1\nspeed 0\nstart 0 0\nnoise {noise}\nreceiver a 0 0 3\nheard 1 a\nmap\n.")
  sightings = routes.map(((x, chance)) => Sighting { place: Place { x: u16(x), y: 0 }, chance })
  not at_step(known, 1, sightings).is_empty()
}

test "the routes count by their weight, and not by their number" {
  expect is_marked(1e-9, [(0, 0.24), (1, 0.25), (3, 0.51)])
  expect not is_marked(1e-9, [(0, 0.51), (3, 0.24), (9, 0.25)])
}

test "even a route in range leaves some chance that it's false" {
  // At a distance of 2, that's 0.05 / 0.55. So the mean is a half if 45% of the weight is beyond.
  expect is_marked(0.1, [(2, 0.549), (3, 0.451)])
  expect not is_marked(0.1, [(2, 0.551), (3, 0.449)])
}

test "a receiver with no noise is never doubted" { expect not is_marked(0.0, [(2, 1.0), (9, 0.0)]) }
