import ./plain
import ./promises { Promises }

fn on_cells(known: Survey, max_strips: Int = 1 << 20) -> Look? {
  look(known, Corridor(known), 1, Clearance(known.terrain), -40.0, max_strips)
}

// The den is beyond a ridge, whose pass has a silent receiver.
fn beyond_ridge(lines: Str) -> Survey {
  receivers = "receiver pass 20 3 5\nreceiver den 36 3 2\nheard 79 den\nheard 80 den\n"
  rows = List.filled_by(
    16,
    y => "{".".repeat(20)}{if y == 3 or y > 12 { "." } else { "#" }}{".".repeat(19)}\n",
  )
  survey.parse("steps 90\nspeed 2\nstart 2 3\n{receivers}{lines}map\n{rows.join("")}")
}

test "at every step, the promises put the guesses about where the animal really was" {
  known = beyond_ridge(each("", "noise 0.001\nheard 30 den\n", "down pass 1 60\nmute 70 75\n"))
  found = on_cells(known) else panic("there's room")
  (ahead, narrower) = (found.outlook, found.corridor)
  (exact, places) = (plain.exact(known), plain.cells(40, 16))
  var promises = Promises(ahead), scores = places.map(_ => F32(0))
  for step in 1..=known.steps {
    promises.go_to(step, ahead, known)
    var had = places.map(_ => F32(0))
    promises.score(ahead, 40, places, edit had, edit scores)
    weights = List.filled_by(places.size, at => exact.so_far[step][at] * F64(scores[at]).exp2())
    total = weights.sum()
    for at, chance in exact.chances[step] {
      if chance > 1e-3 { expect 0.4 < weights[at] / total / chance < 2.5 }
      if chance > 1e-8 {
        expect weights[at] > 0.0
        expect narrower.windows[step].nearest_to(places[at]) == places[at]
      }
    }
  }
}

test "a long silence shares its frames, and there's no outlook without room for them" {
  text = "steps 900\nspeed 1\nstart 0 0\nreceiver a 30 0 2\nheard 900 a\nmap\n{".".repeat(40)}"
  ahead = on_cells(survey.parse(text))?.outlook else panic("there's room")
  expect ahead.frames.size < 200
  expect on_cells(survey.parse(text), ahead.frames.sum(frame => frame.strips.size) - 1) is none
}

// The far trip costs 0.18 doublings a step. By step 750 that's 135, and the best place that's still
// in the corridor has cost 33.
test "only a trip in a hurry is a surprise" {
  (x, is_hurried) = each((10, false), (400, true))
  lines = "steps 1000\nspeed 1\nstart 0 0\nreceiver a {x} 0 2\nheard 1000 a\n"
  found = on_cells(survey.parse("{lines}map\n{".".repeat(420)}")) else panic("there's room")
  expect if is_hurried { found.surprise > 90 } else { found.surprise < 15 }
}
