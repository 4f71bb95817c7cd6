// Returns a survey of open ground, with a receiver beside the start that reports the tag at the
// end.
fn open_ground(size: Size, steps: Int, speed: Int, range: Int) -> Survey {
  lines = "start {size / 2} {size / 2}\nreceiver a {size / 2} {size / 2} {range}\nheard {steps} a\n"
  rows = "{".".repeat(size)}\n".repeat(size)
  survey.parse("steps {steps}\nspeed {speed}\n{lines}noise 0.001\nmap\n{rows}")
}

fn first_side(known: Survey, is_hurried: Bool = false) -> Int {
  finest_side(known, Corridor(known), Clearance(known.terrain), is_hurried)
}

test "a small survey gets single cells, and a year on a large map gets blocks as wide as a move" {
  expect first_side(open_ground(100, 600, each(0, 1, 2, 4), 12)) == 1
  expect first_side(open_ground(1000, 8760, 8, 12)) == 8
}

test "a short range or a hurried trip is worth a finer lattice" {
  expect first_side(open_ground(200, 200, 9, 12)) == 2
  expect first_side(open_ground(200, 200, 9, 1)) == 1
  expect first_side(open_ground(1000, 8760, 8, 12), is_hurried: true) == 4
}

test "among rocks, a detection that may be false is worth single cells, if they're affordable" {
  (size, marks, noise, side) = each(
    (200, "...#", 0.001, 1),
    (200, "...#", 0.0, 2),
    (200, "....", 0.001, 2),
    (600, "...#", 0.001, 4),
  )

  lines = "start 100 100\nreceiver a 100 100 12\nheard 200 a\nnoise {noise}\n"
  rows = "{marks.repeat(size / 4)}\n".repeat(size)
  expect first_side(survey.parse("steps 200\nspeed 9\n{lines}map\n{rows}")) == side
}

test "with no receivers, no place is favored" {
  expect look_ahead(survey.parse("steps 9\nspeed 1\nstart 0 0\nmap\n....")).frames.is_empty()
}
