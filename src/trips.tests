// Whatever stands between the animal and its detections, the table has to be the exact one.
import random { Rng }
import ./average { Averages, Board }
import ./cascade { Share }
import ./chart { Chart }
import ./estimate
import ./model { Model }
import ./plain
import ./survey { Survey }
import ./team

const width = 36
const height = 24

// Returns a survey in which the tag is heard on visits to receivers that are far apart, with a
// ridge in the way. It may have a pass with a silent receiver, a mast, stray detections and
// outages.
fn trek(edit rng: Rng) -> Text {
  speed = 1 + rng.below(3)
  steps = 240 / speed
  (ridge, end, pass) = (12 + rng.below(12), 14 + rng.below(8), rng.below(24))
  var text = "steps {steps}\nspeed {speed}\nstart {rng.below(8)} {rng.below(12)}\n"
  text.add("receiver pass {ridge} {pass} {2 + rng.below(8)}\n")
  text.add("receiver den {ridge + 1 + rng.below(10)} {rng.below(12)} {2 + rng.below(5)}\n")
  text.add("receiver tank {rng.below(width)} {rng.below(height)} {2 + rng.below(3)}\n")
  for step in steps - 1 - rng.below(20)..=steps {
    if rng.chance(0.9) { text.add("heard {step} den\n") }
  }

  if rng.chance(0.5) {
    text.add("noise {[1e-2, 1e-4, 1e-9][rng.below(3)]}\n")
    for name in ["tank", "den"] {
      if rng.chance(0.6) { text.add("heard {1 + rng.below(steps)} {name}\n") }
    }
  }

  if rng.chance(0.5) {
    last = [1, steps / 2, steps - 1][rng.below(3)]
    text.add("receiver mast {rng.below(width)} {rng.below(height)} {50 + rng.below(500)}\n")
    text.add("down mast {last + 1} {steps}\n")
    for step in 1..=last {
      if rng.chance(0.9) { text.add("heard {step} mast\n") }
    }
  }

  if rng.chance(0.3) { text.add("down pass 1 {1 + rng.below(steps)}\n") }
  rows = List.filled_by(height, y => {
    middle = if y < end and (y - pass).abs() > 1 { "#" } else { "." }
    "{".".repeat(ridge)}{middle}{".".repeat(width - ridge - 1)}\n"
  })

  "{text}map\n{rows.join("")}"
}

fn check_table(known: Survey, threads: Int, seed: Int) {
  model = Model(known)
  exact = plain.exact(known)
  outcomes = with Averages = Board(known.steps) {
    team.run(model, Share { guesses: 20_000, slots: 2_000_000 }, threads, seed)
  }

  expect outcomes.any(outcome => not outcome.ends.is_empty())
  var no_chart: Chart? = none
  findings = estimate.each_step(outcomes, model, edit no_chart)
  places = plain.cells(width, height)
  for step, row in findings.estimates {
    var held = 0.0
    for at, place in places {
      if place.distance(row.place) <= row.radius { held += exact.chances[step][at] }
    }

    expect held > 0.75 and (step == 0 or row.support >= 10.0)
  }

  for detection in known.detections {
    (receiver, step) = (known.receivers[detection.receiver], detection.step)
    var chance_false = 0.0
    for at, place in places {
      heard = plain.really_heard(known, receiver, step, place)
      falsely = (1.0 - heard) * receiver.noise
      if falsely > 0.0 {
        chance_false += exact.chances[step][at] * falsely / (heard + falsely)
      }
    }

    expect if findings.marked.has(detection) { chance_false > 0.35 } else { chance_false < 0.65 }
  }
}

test "a trek gets the exact table and marks, on one thread or four" (seed: u16, is_alone: Bool) {
  set_time_limit(120s)
  var rng = random.new(seed)
  check_table(survey.parse(trek(edit rng)), if is_alone { 1 } else { 4 }, seed)
}

test "so does one that the generated test once found wrong" {
  var rng = random.new(58)
  check_table(survey.parse(trek(edit rng)), 4, 58)
}
