fn along_a_row(step: Int, x: u16) -> F64 {
  row = ".".repeat(1000)
  text = "steps 9\nspeed 2\nstart 0 0\nreceiver a 5 0 1\nheard 8 a\nmap\n{row}"
  known = survey.parse(text)
  Lures(known).at(known, step).promise(Place { x, y: 0 })
}

test "a place's promise falls with its distance, and faster as the detection nears" {
  expect along_a_row(1, 5) == 1.0
  expect along_a_row(1, 7) > along_a_row(1, 9)
  expect along_a_row(1, 9) > along_a_row(7, 9)
}

test "even a hopeless place has some promise" { expect along_a_row(7, 999) > 0.0 }

test "from the last detection on, no place is favored" {
  expect along_a_row(each(8, 9), each(0, 5, 999)) == 1.0
}
