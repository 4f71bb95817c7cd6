// Returns the first and the last column of each window.
fn columns(lines: Str) -> List<(Int, Int)> {
  known = survey.parse("steps 4\nspeed 2\nstart 3 0\n{lines}\nmap\n{".".repeat(30)}")
  Corridor(known).windows.map(window => (window.left, window.left + window.width - 1))
}

test "it widens at the animal's speed, whatever a receiver with noise reports" {
  expect columns(each("", "receiver a 8 0 1\nnoise 0.1\nheard 3 a"))
    == [(3, 3), (1, 5), (0, 7), (0, 9), (0, 11)]
}

test "it narrows toward a sure detection, and jumps to one that's too far" {
  expect columns("receiver a 8 0 1\nheard 3 a") == [(3, 3), (3, 5), (5, 7), (7, 9), (5, 11)]
  expect columns("receiver a 20 0 1\nheard 3 a") == [(3, 3), (1, 5), (0, 7), (19, 21), (17, 23)]
}
