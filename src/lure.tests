// Returns the base 2 logarithm of a place's promise, as `score` gives it.
fn Lure.log_score(self, place: Place) -> F64 {
  var scores = [F32(0)]
  @score(Lure { bell: Bell { center: place } }, [place], [place], edit scores)
  F64(scores[0])
}

fn Lure.promise(self, place: Place) -> F64 { @log_score(place).exp2() }

fn along_a_row(step: Int, x: u16) -> F64 {
  row = ".".repeat(1000)
  text = "steps 9\nspeed 2\nstart 0 0\nreceiver a 5 0 1\nheard 8 a\nmap\n{row}"
  known = survey.parse(text)
  Lures(known).at(known, step).promise(Place { x, y: 0 })
}

test "a place's promise falls with its distance, and faster as the detection nears" {
  expect along_a_row(1, 5) == 1.0
  expect along_a_row(1, 7) > along_a_row(1, 9)
  expect along_a_row(1, 9) > along_a_row(7, 9)
}

test "even a hopeless place has some promise, whether it's far away or walled off" {
  row = each(".".repeat(1000), "..#{".".repeat(997)}")
  known = survey.parse("steps 9\nspeed 2\nstart 0 0\nreceiver a 5 0 1\nheard 8 a\nmap\n{row}")
  expect Lures(known).at(known, 7).log_score(Place { x: each(0, 999), y: 0 }).is_finite()
}

test "from the last detection on, no place is favored" {
  expect along_a_row(each(8, 9), each(0, 5, 999)) == 1.0
}

// The receiver is 20 cells from the start, with a wall of this length halfway between them.
fn walled(length: Size) -> Survey {
  side = ".".repeat(30)
  open_rows = "{side}.{side}\n".repeat(50 - length / 2)
  rows = open_rows + "{side}#{side}\n".repeat(length) + open_rows
  survey.parse("steps 60\nspeed 4\nstart 20 50\nreceiver a 40 50 3\nheard 60 a\nmap\n{rows}")
}

test "a lure leads around a long wall, and ignores a boulder" {
  length = each(0, 4, 36, 90)
  known = walled(length)
  lures = Lures(known)
  lure = lures.at(known, 30)
  (behind, in_front) = (lure.promise(Place { x: 25, y: 50 }), lure.promise(Place { x: 55, y: 50 }))
  expect if length <= 4 { behind == in_front } else { behind < in_front / 10.0 }
}
