import random
import ./report
import ./terrain { Place }

fn row(x: Int, radius: F64) -> Estimate {
  Estimate { place: Place { x: u16(x), y: 0 }, radius, support: 100.0 }
}

// Whether a receiver at 0, 0 is doubted for its silence at rows that each have an x and a radius.
fn is_doubted(range: F64, rows: [(Int, F64)]) -> Bool {
  known = survey.parse("steps {rows.size}\nspeed 0\nstart 0 0\nreceiver a 0 0 {range}\nmap\n.")
  estimates = [row(0, 0.0)].list() + rows.map(((x, radius)) => row(x, radius))
  not silences(known, estimates).is_empty()
}

test "on the receiver's own cell, it takes seven steps" {
  steps = each(1, 5, 6, 7, 8, 400)
  expect is_doubted(each(5e-324, 3.0, 1.7e308), List.filled(steps, (0, 0.0))) == (steps >= 7)
}

test "exactly one in a million is believed, however it comes about" {
  // At a third and two thirds of the range, the chances of silence are 0.2 and 0.5.
  pairs = each(1..=6)
  rows = List.filled(6 - pairs, (0, 0.0)) + [(1, 0.0), (1, 1.0)].repeat(pairs)
  expect not is_doubted(3.0, rows + [(3, 0.0), (0, 3.0), (9, 0.0)])
  expect is_doubted(3.0, rows + [(0, 2.9)])
}

test "the radius counts as it's printed" {
  six = List.filled(6, (0, 0.0))
  expect is_doubted(1.41, six + [(0, F64(2).sqrt())])       // 1.414 is printed as 1.4.
  expect not is_doubted(3.18, six + [(0, F64(10).sqrt())])  // 3.162 is printed as 3.2.
}

// Works out the warnings from the printed table, by trying every run of steps. `excused` has the
// steps at which each receiver was down, or the tag was mute.
fn plain_warnings(known: Survey, table: Str, excused: Set<(Text, Int)>) -> List<Text> {
  rows = table.lines()[1..].map(line => line.words().list())
  var warnings = List<Text>()
  for first in 1..=known.steps {
    for receiver in known.receivers.sorted_by(each => each.name) {
      if first > 1 and not rows[first - 1][5..].has(receiver.name) { continue }
      var chance = 1.0
      for last in first..=known.steps {
        if rows[last][5..].has(receiver.name) { break }
        [x, y, radius] = rows[last][1..4].map(word => word.to_float() else panic("it's a number"))
          else panic("there are three")
        distance = (x - F64(receiver.place.x)).hypot(y - F64(receiver.place.y)) + radius
        is_excused = excused.has((receiver.name, last))
        if distance < receiver.range and not is_excused {
          chance *= 0.1 + 0.9 * (distance / receiver.range).powi(2)
        }

        is_whole = last == known.steps or rows[last + 1][5..].has(receiver.name)
        if is_whole and chance < 1e-6 {
          warnings.push(
            "receiver {receiver.name} was silent from step {first} to {last} with the animal in range: "
              + "the tag or the receiver may have failed, so don't trust those steps"
          )
        }
      }
    }
  }

  warnings
}

// Ends a line of a survey with a random span, and returns its steps.
fn add_span(edit text: Text, opening: Str, steps: Int, edit rng: random.Rng) -> List<Int> {
  first = 1 + rng.below(steps)
  last = min(first + rng.below(12), steps)
  text.add("{opening} {first} {last}\n")
  List.filled_by(last - first + 1, at => first + at)
}

test "the warnings are those that the plain rule finds in the printed table" (seed: u16) {
  var rng = random.new(seed)
  steps = 1 + rng.below(80)
  var text = "steps {steps}\nspeed 1\nstart 0 0\n"
  var excused = Set<(Text, Int)>(), mute = Set<Int>()
  for _ in 0..rng.below(3) { mute.extend(add_span(edit text, "mute", steps, edit rng)) }
  for name in ["r2", "well", "r10", "Mast"] {
    text.add("receiver {name} {rng.below(5)} {rng.below(3)} {0.5 + 15.0 * rng.float()}\n")
    rate = 0.2 * rng.float()
    var down = Set<Int>()
    for _ in 0..rng.below(3) {
      down.extend(add_span(edit text, "down {name}", steps, edit rng))
    }

    for step in 1..=steps {
      if mute.has(step) or down.has(step) {
        excused.add((name, step))
      } else if rng.chance(rate) {
        text.add("heard {step} {name}\n")
      }
    }
  }

  known = survey.parse("{text}map\n{".....\n".repeat(3)}")
  estimates = List.filled_by(steps + 1, _ => row(rng.below(5), F64(rng.below(12)).sqrt()))
  findings = estimate.Findings { estimates }
  expect report.warnings(known, findings)
    == plain_warnings(known, report.location_table(known, findings), excused)
}
