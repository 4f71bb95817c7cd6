// Surveys that leave the animal just one way to go, which few blind guesses would find.
import server/scenarios
import /src/main { marks_warning, with_tool }
import /src/samples { heard_lines }
import ./no_route { check_no_route }
import ./route { check_route }

// Returns the rows of a route that goes straight from each corner to the next, a cell at a time,
// and then rests until the last step. `heard` gives each step's names.
fn walk_by(corners: [(Int, Int)], steps: Int, heard: fn(Int) -> Text) -> List<Text> {
  var places: List<(Int, Int)> = [corners[0]]
  for (to_x, to_y) in corners {
    while places[places.size - 1] != (to_x, to_y) {
      (x, y) = places[places.size - 1]
      places.push((x + (to_x - x).sign(), y + (to_y - y).sign()))
    }
  }

  List.filled_by(steps + 1, step => {
    (x, y) = places[min(step, places.size - 1)]
    "{step} {x} {y} {heard(step)}"
  })
}

fn den_from(first: Int, step: Int) -> Text {
  if step >= first { "den" } else { "" }
}

test "the animal takes the long way if the short one has silent receivers" with scenarios {
  (steps, noise) = each((23, 0.0), (25, 1e-6))
  silent = List.filled_by(7, at => "receiver p{at + 2} {at + 2} 0 {5 - (at - 3).abs()}\n").join("")
  lines = "receiver den 10 0 1\n{silent}{heard_lines("den", 22, steps)}noise {noise}\n"
  map = "...........\n{".#########.\n".repeat(5)}...........\n"
  input = "steps {steps}\nspeed 1\nstart 0 0\n{lines}map\n{map}"
  rows = walk_by([(0, 0), (0, 6), (10, 6), (10, 0)], steps, step => den_from(22, step))
  with_tool(() => { _ = check_route(input, rows) })
}

test "a false detection beyond a ridge doesn't spoil the true ones after it" with scenarios {
  receivers = "receiver den 3 1 1\nreceiver tank 3 5 1\nnoise 0.00001\n"
  lines = "{receivers}heard 9 tank\n{heard_lines("den", 15, 17)}"
  input = "steps 17\nspeed 1\nstart 0 1\n{lines}map\n{".##.\n".repeat(7)}....\n"
  rows = walk_by([(0, 1), (0, 7), (3, 7), (3, 1)], 17, step => {
    if step == 9 { "tank?" } else { den_from(15, step) }
  })

  with_tool(() => {
    stderr = check_route(input, rows)
    expect stderr.lines().has(marks_warning(1, 4))
  })
}

test "a true detection at the release doesn't hide the way to the den" with scenarios {
  mast = "receiver mast 0 3 12\nheard 1 mast\ndown mast 2 26\n"
  lines = "receiver den 2 2 1\n{mast}{heard_lines("den", 21, 26)}noise 0.0001\n"
  input = "steps 26\nspeed 1\nstart 0 3\n{lines}map\n{".#.\n".repeat(12)}...\n"
  rows = walk_by([(0, 3), (0, 12), (2, 12), (2, 2)], 26, step => {
    if step == 1 { "mast" } else { den_from(21, step) }
  })

  with_tool(() => { _ = check_route(input, rows) })
}

test "the animal goes around a ridge that the den's range only just reaches across" with scenarios {
  lines = "receiver den 1 0 1.43\n{heard_lines("den", 15, 21)}"
  input = "steps 21\nspeed 1\nstart 0 2\n{lines}map\n#..\n{".#.\n".repeat(7)}...\n"
  rows = walk_by([(0, 2), (0, 8), (2, 8), (2, 0), (1, 0)], 21, step => den_from(15, step))
  with_tool(() => { _ = check_route(input, rows) })
}

fn dash_past_mast(steps: Int) -> Text {
  mast = "receiver mast 5 0 500\n{heard_lines("mast", 1, 9)}{heard_lines("mast", 11, steps)}"
  lines = "receiver den 16 0 1\nheard {steps} den\n{mast}"
  "steps {steps}\nspeed 1\nstart 0 0\n{lines}map\n{".".repeat(17)}\n"
}

test "a mast that hears everything doesn't hide a trip, or make up one that's too far"
    with scenarios {
  with_tool(() => {
    rows = walk_by([(0, 0), (16, 0)], 16, step => {
      if step % 10 == 0 { "" } else { "{den_from(16, step)} mast" }
    })

    _ = check_route(dash_past_mast(16), rows)
    check_no_route(dash_past_mast(15), 15)
  })
}

test "the animal lines up with the gap in a thin wall" with scenarios {
  half = ".......\n".repeat(3)
  lines = "steps 2\nspeed 8\nstart 0 0\nreceiver den 1 6 1.0\nheard 2 den\n"
  input = "{lines}map\n{half}###.###\n{half}"
  with_tool(() => { _ = check_route(input, ["0 0 0", "1 5 0", "2 1 6 den"]) })
}

// Returns a map that has rock where x + slope × y is a multiple of `period`.
fn boulders(width: Size, height: Size, slope: Int, period: Int) -> Text {
  rows = List.filled_by(height, y => {
    List.filled_by(width, x => if (x + slope * y) % period == 0 { "#" } else { "." }).join("")
  })

  "map\n{rows.join("\n")}\n"
}

test "the animal dashes between boulders, with or without noise" with scenarios {
  receivers = "receiver a 7 15 1.0\nreceiver b 3 5 1.0\nreceiver c 14 4 1.0\n"
  lines = "{receivers}heard 1 a\nheard 2 b\nheard 3 c\n{each("", "noise 0.000001\n")}"
  input = "steps 3\nspeed 12\nstart 7 15\n{lines}{boulders(16, 18, 4, 11)}"
  with_tool(() => {
    _ = check_route(input, ["0 7 15", "1 7 15 a", "2 3 5 b", "3 14 4 c"])
  })
}

test "a detection behind a boulder is marked, or leaves no route" with scenarios {
  lines = "speed 12\nstart 7 15\nreceiver a 7 15 1.0\nreceiver b 0 7 1.0\nheard 1 a\nheard 2 b\n"
  map = boulders(16, 18, 4, 11)
  noisy = "steps 3\n{lines}heard 2 a\nheard 3 a\nnoise 0.000001\n{map}"
  with_tool(() => {
    _ = check_route(noisy, ["0 7 15", "1 7 15 a", "2 7 15 a b?", "3 7 15 a"])
    check_no_route("steps 2\n{lines}{map}", 2)
  })
}

test "the animal dashes between boulders from one long stay to another" with scenarios {
  receivers = "receiver a 109 95 1.0\nreceiver b 112 102 1.0\nreceiver c 114 109 1.0\n"
  heard = "{heard_lines("a", 1, 14)}heard 15 b\n{heard_lines("c", 16, 30)}noise 0.000001\n"
  input = "steps 30\nspeed 8\nstart 109 95\n{receivers}{heard}{boulders(130, 130, 3, 13)}"
  rows = List.filled_by(31, step => match step {
    0 => "0 109 95"
    1..=14 => "{step} 109 95 a"
    15 => "15 112 102 b"
    else => "{step} 114 109 c"
  })

  with_tool(() => { _ = check_route(input, rows) })
}
