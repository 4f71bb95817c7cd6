// These change pieces of the `sample` in survey.tests.

test "a survey is read with either kind of line ending" {
  survey = parse(sample.replace("\n", each("\n", "\r\n")) + each("", "\n\n"))
  expect survey.steps == 9 and survey.speed == 2 and survey.start == Place { x: 0, y: 1 }
  expect survey.receivers[0] == Receiver { name: "spring", place: Place { x: 3, y: 0 }, range: 1.5 }
  expect survey.terrain.width == 4 and survey.terrain.height == 2
  expect not survey.terrain.is_open(Place { x: 1, y: 0 })
}

fn names_heard(survey: Survey, step: Int) -> Text {
  survey.hearers_at(step).map(index => survey.receivers[index].name).join(",")
}

test "detections can come in any order, and a repeat counts once" {
  survey = parse(sample)
  expect [1, 3, 4, 7, 9].map(step => names_heard(survey, step))
    == ["", "spring,well", "", "well", ""]
}

// Returns what's wrong with the sample once one piece of it has been replaced.
fn mistake(piece: Str, replacement: Str) -> (Int?, Problem)? {
  _ = parse(sample.replace(piece, replacement)) catch e { return (e.line, e.problem) }
  none
}

test mistake {
  "steps 9", "stops 9"               => (3, :unknown_line)
  "steps 9", "steps 0"               => (3, :bad_steps)
  "steps 9", "steps 4294967296"      => (3, :bad_steps)
  "steps 9", "steps 9 9"             => (3, :bad_steps)
  "steps 9", "steps 6"               => (2, :step_out_of_range)
  "steps 9", "steps 7"               => none
  "steps 9", ""                      => (none, :no_steps)
  "speed 2", "speed -1"              => (4, :bad_speed)
  "speed 2", "steps 9"               => (4, :repeated)
  "speed 2", ""                      => (none, :no_speed)
  "start 0 1", "start 0"             => (6, :bad_start)
  "start 0 1", "start 0 2"           => (6, :off_the_map)
  "start 0 1", "start 1 0"           => (6, :impassable_start)
  "start 0 1", ""                    => (none, :no_start)
  "3 0 1.5", "3 0"                   => (7, :bad_receiver)
  "3 0 1.5", "3 0 0"                 => (7, :bad_receiver)
  "3 0 1.5", "3 0 1e999"             => (7, :bad_receiver)
  "3 0 1.5", "-1 0 1.5"              => (7, :off_the_map)
  "3 0 1.5", "1 0 1.5"               => none
  "receiver well", "receiver spring" => (8, :repeated)
  "heard 3 well", "heard 3"          => (9, :bad_detection)
  "heard 3 well", "heard 0 well"     => (9, :step_out_of_range)
  "heard 3 well", "heard 3 wall"     => (9, :unknown_receiver)
  ".#..", ".x.."                     => (13, :bad_ground)
  ".#..", ".#."                      => (14, :uneven_rows)
  ".#..\n....", ""                   => (none, :no_map)
}

// Returns what's wrong with the sample once these lines are put in, from line 5 on.
fn mistake_in(lines: Str) -> (Int?, Problem)? { mistake("speed 2", "speed 2\n{lines}") }

test mistake_in {
  "down spring 4 9\ndown spring 4 9"  => none
  "down well 4 6\nmute 1 2\nmute 8 9" => none
  "receiver ?old?well 0 0 1"          => none
  "receiver well? 0 0 1"              => (5, :marked_name)
  "receiver ? 0 0 1"                  => (5, :marked_name)
  "down well 1"                       => (5, :bad_outage)
  "down well 1 2 2"                   => (5, :bad_outage)
  "down well 1 2.0"                   => (5, :bad_outage)
  "down wall 1 2"                     => (5, :unknown_receiver)
  "down well 0 2"                     => (5, :step_out_of_range)
  "down well 8 10"                    => (5, :step_out_of_range)
  "down well 2 1"                     => (5, :backward_span)
  "down well 7 7"                     => (2, :heard_while_down)
  "down spring 1 3"                   => (11, :heard_while_down)
  "mute 1"                            => (5, :bad_mute)
  "mute well 1 2"                     => (5, :bad_mute)
  "mute 0 1"                          => (5, :step_out_of_range)
  "mute 9 10"                         => (5, :step_out_of_range)
  "mute 2 1"                          => (5, :backward_span)
  "mute 3 4"                          => (10, :heard_while_mute)
  "mute 3 4\nnoise 0.1"               => none
  "mute 3 4\nnoise 0.1 well"          => (12, :heard_while_mute)
  "mute 3 4\nnoise 0.1\nnoise 0 well" => (12, :heard_while_mute)
  "down well 7 7\nnoise 0.1"          => (2, :heard_while_down)
  "noise 0.000000001\nnoise 0e1 well" => none
  "noise"                             => (5, :bad_noise)
  "noise well"                        => (5, :bad_noise)
  "noise well 0.1"                    => (5, :bad_noise)
  "noise 0.1 well well"               => (5, :bad_noise)
  "noise 0.00000000099"               => (5, :bad_noise)
  "noise 1e-400"                      => (5, :bad_noise)
  "noise 0.1000001 well"              => (5, :bad_noise)
  "noise -0.01"                       => (5, :bad_noise)
  "noise nan"                         => (5, :bad_noise)
  "noise 0.1 wall"                    => (5, :unknown_receiver)
  "noise 0\nnoise 0"                  => (6, :repeated)
  "noise 0 well\nnoise 0.1 well"      => (6, :repeated)
}

test "a receiver's own noise takes the place of the general figure, in either order" {
  (lines, expected) = each(
    ("", [0.0, 0.0]),
    ("noise 0.01", [0.01, 0.01]),
    ("noise 1e-4 well", [0.0, 0.0001]),
    ("noise 0.01\nnoise 0 well", [0.01, 0.0]),
    ("noise 0.1 spring\nnoise 0.01", [0.1, 0.01]),
  )

  expect parse("{lines}\n{sample}").receivers.map(receiver => F64(receiver.noise)) == expected
}

test "a map can't have more rows or columns than a coordinate can count" {
  expect mistake(".#..\n....", "....\n".repeat(65_535)) is none
  expect mistake(".#..\n....", "....\n".repeat(65_536)) == (65_548, :map_too_large)
  expect mistake(".#..", ".".repeat(65_536)) == (13, :map_too_large)
}

test "a byte-order mark is only skipped once, at the very start" {
  expect mistake("// A day", "\u{feff}// A day") is none
  expect mistake("// A day", each("\u{feff}\u{feff}", " \u{feff}") + "// A day")
    == (1, :unknown_line)
  expect mistake("// A day", "\n\u{feff}// A day") == (2, :unknown_line)
  expect mistake("....", "\u{feff}....") == (14, :bad_ground)
  expect parse(each("", "\u{feff}")) fails Invalid { line: none, problem: :no_steps }
}

expect parse([0xff]) fails Invalid { line: 1, problem: :not_utf8 }
