// Runs the real main on a simulated machine. This file tests how it reads and writes, and has the
// helpers for the rest of its tests, which are in command/, by subject.
import server/scenarios { CommandResult, run_command, start_command }

// Only one route fits this, since each receiver hears just its own cell.
pub const corridor = """
  steps 3
  speed 1
  start 0 0
  receiver gate 2 0 0.5
  receiver well 2 1 0.5
  heard 2 gate
  heard 3 well
  map
  ...
  ##.
  """

pub const oryx: [u8] = embed "../examples/oryx.txt"

pub fn with_tool(scene: fn()) {
  scenarios.run(main, autostart: false, files: [("corridor", corridor)], scene)
}

// Returns the table without its support column, which depends on chance.
pub fn locations(result: CommandResult) -> List<Text> {
  expect result.exit_code == 0
  result.stdout.lines().map(line => {
    words = line.words().list()
    (words[..4] + words[5..]).join(" ")
  })
}

// Returns the table of one guess that stays at a place, and isn't heard.
pub fn resting_table(steps: Int, x: Int, y: Int) -> Text {
  rows = List.filled_by(steps + 1, step => "{"{step}".pad_start(4)}  {x}  {y}     0.0        1\n")
  "step  x  y  radius  support  heard\n{rows.join("")}"
}

// Returns that table with these words in its heard column.
pub fn heard_table(steps: Int, heard: [(Int, Str)], x: Int = 0) -> Text {
  var rows = resting_table(steps, x, 0).lines().map(line => "{line}")
  for (step, names) in heard { rows[step + 1].add("  {names}") }
  "{rows.join("\n")}\n"
}

pub fn silence_warning(name: Str, first: Int, last: Int) -> Text {
  "track: receiver {name} was silent from step {first} to {last} with the animal in range: "
    + "the tag or the receiver may have failed, so don't trust those steps"
}

pub fn marks_warning(marked: Int, total: Int) -> Text {
  "track: probably false, and marked with ?: {marked} of {total} detections"
}

const corridor_route: List<Text> = [
  "step x y radius heard",
  "0 0 0 0.0",
  "1 1 0 0.0",
  "2 2 0 0.0 gate",
  "3 2 1 0.0 well",
]

test "it finds the only possible route, from a file or standard input" with scenarios {
  with_tool(() => {
    expect locations(run_command("corridor -n 1000 -p 5000")) == corridor_route
    expect locations(run_command("-n 1000 -p 5000", input: corridor)) == corridor_route
  })
}

test "a survey's lines can come in any order, and end in CR LF" with scenarios {
  heard = "heard 2 far\nnoise 1e-4 far\ndown well 3 3\nheard 1 well\n\n"
  receivers = "// the receivers\nreceiver well 1 0 2\nreceiver far 3 0 2\n"
  text = "{heard}{receivers}start 1 0\nspeed 0\nsteps 3\nmap\n#..#\n"
  with_tool(() => {
    scenarios.write_file("survey.txt", text.replace("\n", "\r\n"))
    result = run_command("survey.txt -n 1")
    expect result.exit_code == 0 and result.stderr.lines().has(marks_warning(1, 2))
    expect result.stdout == heard_table(3, [(1, "well"), (2, "far?")], x: 1)
  })
}

test "a survey can start with a byte-order mark, in a file or on standard input" with scenarios {
  with_tool(() => {
    scenarios.write_file("survey.txt", "\u{feff}steps 2\nspeed 0\nstart 1 0\nmap\n..\n")
    expect run_command("survey.txt -n 1").stdout == resting_table(2, 1, 0)
    commented = "\u{feff}// saved by an editor\nsteps 1\nspeed 0\nstart 0 0\nmap\n.\n"
    expect run_command("-n 1", input: commented).stdout == resting_table(1, 0, 0)

    result = run_command("-n 1", input: "\u{feff}steps 1\n\u{feff}speed 0\nstart 0 0\nmap\n.\n")
    expect result.exit_code == 2 and result.stdout == ""
    expect result.stderr.starts_with("track: line 2: ")
  })
}

test "output that nobody reads exits with 3" with scenarios {
  with_tool(() => {
    process = start_command("corridor -n 1000 -p 5000")
    process.close_output()
    expect process.wait_for_exit(1m) == 3
  })
}
