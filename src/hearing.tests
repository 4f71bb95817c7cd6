import ./plain

const crowded = """
  steps 3
  speed 3
  start 2 2
  receiver near 1 1 2.5
  receiver far 5 3 4
  receiver everywhere 0 4 1e300
  receiver pinpoint 6 0 1e-300
  heard 2 near
  heard 2 far
  heard 3 pinpoint
  map
  .......
  ...#...
  .......
  .#.....
  .......
  """

// Compares the chance of each observation at each cell with the plain one.
fn check_likelihoods(text: Str) {
  known = survey.parse(text)
  hearing = Hearing(known)
  places = plain.cells(known.terrain.width, known.terrain.height)
  for step in 1..=known.steps {
    observation = hearing.observation(known, step)

    // A detection can add 33 to a score, over its noise, and a larger F32 is rounded more coarsely.
    margin = 1e-5 - 3e-7 * plain.noise_alone(known, step).log2()

    // A receiver may be out of range of a few places, where it isn't of the whole map.
    for batch in places.chunks(places.size).list() + places.chunks(4).list() {
      var weights = batch.map(_ => F32(1)), scores = batch.map(_ => F32(0))
      hearing.apply(observation, u16(known.terrain.width), batch, edit weights, edit scores)
      for at, place in batch {
        expected = plain.likelihood(known, step, place) / plain.noise_alone(known, step)
        expect (F64(weights[at]) * F64(scores[at]).exp2() - expected).abs() <= margin * expected
      }
    }
  }
}

test "an observation's likelihood counts every receiver, whether it heard or not" {
  // The last range only just reaches the cells that are a knight's move away.
  check_likelihoods(
    crowded.replace("1e300", each("1e300", "4096", "5")).replace("2.5", each("2.5", "2.236068"))
  )
}

data Listener { x: u8, y: u8, range: u8, has_heard: Bool }
type Listeners = List<Listener> where it.size <= 6

test "any receivers are weighed as the plain rule says" (listeners: Listeners) {
  var text = "steps 2\nspeed 1\nstart 0 0\n"
  for at, each in listeners {
    text.add("receiver r{at} {each.x % 9} {each.y % 6} {(F64(each.range) + 1.0) / 20.0}\n")
    if each.has_heard { text.add("heard 1 r{at}\n") }
  }

  check_likelihoods("{text}map\n{".........\n".repeat(6)}")
}

test "a receiver that's down is left out, and so is every one while the tag is mute" (
  listeners: Listeners,
  is_down: [Bool; 6],
) {
  var text = "steps 3\nspeed 1\nstart 0 0\nmute 3 3\n"
  for at, each in listeners {
    range = if each.range == 255 { 5000.0 } else { (F64(each.range) + 1.0) / 20.0 }
    text.add("receiver r{at} {each.x % 14} {each.y % 6} {range}\n")
    if is_down[at] { text.add("down r{at} 1 2\n") }
    if each.has_heard and not is_down[at] { text.add("heard 1 r{at}\n") }
  }

  check_likelihoods("{text}map\n{"..............\n".repeat(6)}")
}

test "a detection may be false if its receiver has noise" (listeners: Listeners, kinds: [u8; 6]) {
  var text = "steps 3\nspeed 1\nstart 0 0\nmute 3 3\n"
  for at, each in listeners {
    range =
      [(F64(each.range) + 1.0) / 20.0, 2.236068, 1e-300, 5000.0][max(Int(kinds[at]) / 32 - 4, 0)]
    noise = [0.0, 1e-9, 1e-4, 0.1][kinds[at] % 4]
    text.add("receiver r{at} {each.x % 14} {each.y % 6} {range}\nnoise {noise} r{at}\n")
    text.add(if each.has_heard { "heard 1 r{at}\n" } else { "down r{at} 2 2\n" })
    if noise > 0.0 and each.has_heard { text.add("heard 2 r{at}\nheard 3 r{at}\n") }
  }

  check_likelihoods("{text}map\n{"..............\n".repeat(6)}")
}

test "detections at the least noise can pile up in one score" {
  var text = "steps 1\nspeed 1\nstart 0 0\nreceiver silent 0 0 4.7\n"
  for at, range in [4.65, 4.6, 4.7, 4.7, 4.7] {
    text.add("receiver r{at} 0 0 {range}\nheard 1 r{at}\n")
    if at < 3 { text.add("noise 1e-9 r{at}\n") }
  }

  check_likelihoods("{text}map\n{"..............\n".repeat(6)}")
}

test "no place fits detections by two receivers that are far apart" {
  check_likelihoods("receiver lone 0 0 0.05\nheard 3 lone\n{crowded.replace("4 1e300", "4 1")}")
}

test "a chance that's too small for an F32 is kept" {
  receivers = List.filled_by(60, at => "receiver r{at} 0 0 1\n").join("")
  known = survey.parse("steps 1\nspeed 0\nstart 0 0\n{receivers}heard 1 r0\nmap\n.")
  hearing = Hearing(known)
  var weights = [F32(1)], scores = [F32(0)]
  hearing.apply(hearing.observation(known, 1), 1, [known.start], edit weights, edit scores)
  expect (F64(weights[0]) * F64(scores[0]).exp2() / 0.9e-59 - 1.0).abs() < 1e-3
}
