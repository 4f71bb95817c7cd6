// These tests run the real main on a simulated machine.
import server/scenarios { CommandResult, run_command, start_command }
import ./samples { heard_lines }

// Only one route fits this, since each receiver hears just its own cell.
const corridor = """
  steps 3
  speed 1
  start 0 0
  receiver gate 2 0 0.5
  receiver well 2 1 0.5
  heard 2 gate
  heard 3 well
  map
  ...
  ##.
  """

fn with_tool(scene: fn()) {
  scenarios.run(main, autostart: false, files: [("corridor", corridor)], scene)
}

// Returns the table without its support column, which depends on chance.
fn locations(result: CommandResult) -> List<Text> {
  expect result.exit_code == 0
  result.stdout.lines().map(line => {
    words = line.words().list()
    (words[..4] + words[5..]).join(" ")
  })
}

const corridor_route: List<Text> = [
  "step x y radius heard",
  "0 0 0 0.0",
  "1 1 0 0.0",
  "2 2 0 0.0 gate",
  "3 2 1 0.0 well",
]

test "it finds the only possible route, from a file or standard input" with scenarios {
  with_tool(() => {
    expect locations(run_command("corridor -n 1000 -p 5000")) == corridor_route
    expect locations(run_command("-n 1000 -p 5000", input: corridor)) == corridor_route
  })
}

test "--map draws the route after the table" with scenarios {
  // Five eighths of the time is spent at the start, and the rest beside it.
  pen = "steps 3\nspeed 1\nstart 0 0\nreceiver far 3 0 1\nmap\n..#.\n###."
  with_tool(() => {
    lines = run_command("-n 1000 -p 50000 --map", input: pen).stdout.lines()
    expect lines.size == 9 and lines[5..8] == ["", "S+#R", "###."]
  })
}

const oryx: [u8] = embed "../examples/oryx.txt"

test "the example's oryx goes south of the mesa" with scenarios {
  with_tool(() => {
    rows = locations(run_command("-n 5000 -p 200000", input: oryx))
    step_12 = rows[13].words().list()
    expect step_12[2].to_int() is some(y) and y > 10
  })
}

test "an animal in a narrow canyon isn't put out on the plain" with scenarios {
  beside = "{".".repeat(20)}{"#".repeat(100)}\n".repeat(10)
  canyon = "steps 200\nspeed 8\nstart 80 10\nmap\n{beside}{".".repeat(120)}\n{beside}"
  with_tool(() => {
    rows = locations(run_command("-n 20000", input: canyon))
    for (step, likely_x) in [(50, 75), (100, 66)] {
      words = rows[step + 1].words().list()
      expect words[1].to_int() is some(x) and (x - likely_x).abs() <= 1 and words[2] == "10"
    }
  })
}

// Returns the table of one guess that stays at a place, and isn't heard.
fn resting_table(steps: Int, x: Int, y: Int) -> Text {
  rows = List.filled_by(steps + 1, step => "{"{step}".pad_start(4)}  {x}  {y}     0.0        1\n")
  "step  x  y  radius  support  heard\n{rows.join("")}"
}

test "an animal that can't move stays put, at any speed" with scenarios {
  pen = "steps 3\nspeed {each(1000, 8)}\nstart 1 1\nmap\n###\n#.#\n###\n"
  corner = "steps 10\nspeed 65535\nstart 0 0\nmap\n.#..\n#...\n....\n"
  with_tool(() => {
    expect run_command("-n 1", input: pen).stdout == resting_table(3, 1, 1)
    expect run_command("-n 1", input: corner).stdout == resting_table(10, 0, 0)
  })
}

// A blind guess would find the pen's one cell once in a million tries.
test "a pen in the middle of a large map doesn't take long" with scenarios {
  (rows, side) = ("{".".repeat(1003)}\n".repeat(500), ".".repeat(500))
  map = "{rows}{side}###{side}\n{side}#.#{side}\n{side}###{side}\n{rows}"
  with_tool(() => {
    result = run_command("-n 10000", input: "steps 20\nspeed 65535\nstart 501 501\nmap\n{map}")
    expect locations(result)[1..] == List.filled_by(21, step => "{step} 501 501 0.0")
  })
}

// Expects every route to die at this step, and nothing to be printed but that.
fn check_no_route(input: Str, step: Int, options: Str = "") {
  stderr = "track: no guessed route survived step {step}: check the survey, "
    + "allow for false detections with `noise`, or raise --guesses and --pool\n"
  expect run_command(options, input: input) == CommandResult { exit_code: 1, stderr }
}

// Returns a survey with these lines, in which a receiver behind a wall reports the tag at step 2.
fn walled(speed: Int, lines: Str = "") -> Text {
  "steps 3\nspeed {speed}\nstart 0 0\nreceiver far 2 0 1\n{lines}heard 2 far\nmap\n.#.\n"
}

test "an animal that can't move doesn't reach a receiver behind the wall" with scenarios {
  with_tool(() => check_no_route(walled(8), 2))
}

test "the smallest pool holds one route" with scenarios {
  resting = "steps 1\nspeed 0\nstart 1 0\nreceiver den 0 0 2\nheard 1 den\nmap\n#."
  with_tool(() => {
    expect run_command("--pool 2", input: resting).stdout.lines() == [
      "step  x  y  radius  support  heard",
      "   0  1  0     0.0        1",
      "   1  1  0     0.0        1  den",
    ]

    expect run_command("--pool 1", input: resting)
      == CommandResult { exit_code: 2, stderr: "track: --pool needs 2 slots for one whole route\n" }
  })
}

test "it warns of estimates that rest on few routes, and says how the pool was used"
    with scenarios {
  resting = "steps 2\nspeed 0\nstart 0 0\nmap\n."
  with_tool(() => {
    expect run_command("-n 20 -p 100", input: resting).stderr == ""
    expect run_command("-n 500 -p 3 --stats", input: resting).stderr.lines() == [
      "threads: 1",
      "slots used: 3 of 3",
      "largest multiplicity moved: 500",
      "surviving routes: 1",
      "track: too few routes survived to trust 2 steps: raise --guesses and --pool",
    ]
  })
}

fn silence_warning(name: Str, first: Int, last: Int) -> Text {
  "track: receiver {name} was silent from step {first} to {last} with the animal in range: "
    + "the tag or the receiver may have failed, so don't trust those steps"
}

test "it warns of a receiver that never hears an animal in its range" with scenarios {
  failed = "steps 200\nspeed 1\nstart 34 0\nreceiver a 24 0 30\nmap\n{".".repeat(40)}\n"
  with_tool(() => {
    result = run_command("-n 20000", input: failed)
    expect locations(result).size == 202 and result.stderr.lines() == [silence_warning("a", 1, 200)]
  })
}

test "each silence is judged alone, and its warning follows that of low support" with scenarios {
  well = "speed 0\nstart 0 0\nreceiver well 0 0 3\n"
  gap = "steps 12\n{well}heard 1 well\nheard 9 well\nmap\n.\n"
  mast =
    "steps 13\n{well}receiver mast 3 0 6\nheard 4 well\nheard 8 well\nheard 12 well\nmap\n....\n"
  (input, steps, heard, warning) = each(
    (gap, 12, [1, 9].list(), silence_warning("well", 2, 8)),
    (mast, 13, [4, 8, 12].list(), silence_warning("mast", 1, 13)),
  )

  rows = resting_table(steps, 0, 0).lines().map(line => {
    is_heard = line[..4].trim().to_int() is some(step) and heard.has(step)
    if is_heard { "{line}  well\n" } else { "{line}\n" }
  })

  weak = "track: too few routes survived to trust {steps} steps: raise --guesses and --pool"
  with_tool(() => {
    expect run_command("-n 1", input: input)
      == CommandResult { exit_code: 0, stdout: rows.join(""), stderr: "{weak}\n{warning}\n" }
  })
}

// Returns that table with these words in its heard column.
fn heard_table(steps: Int, heard: [(Int, Str)], x: Int = 0) -> Text {
  var rows = resting_table(steps, x, 0).lines().map(line => "{line}")
  for (step, names) in heard { rows[step + 1].add("  {names}") }
  "{rows.join("\n")}\n"
}

fn marks_warning(marked: Int, total: Int) -> Text {
  "track: probably false, and marked with ?: {marked} of {total} detections"
}

test "a detection out of range is marked, and a repeat of it counts once" with scenarios {
  receivers = "noise 0.001\nreceiver near 0 0 3\nreceiver far 4 0 2\n"
  heard = "heard 1 near\nheard 2 far\nheard 2 near\nheard 2 far\n"
  with_tool(() => {
    result =
      run_command("-n 1", input: "steps 3\nspeed 0\nstart 0 0\n{receivers}{heard}map\n.....\n")
    expect result.exit_code == 0
      and result.stdout == heard_table(3, [(1, "near"), (2, "near far?")])
    expect result.stderr.lines()[1..] == [marks_warning(1, 3)]
  })
}

test "at the edge of a range, the mark depends on that receiver's noise" with scenarios {
  receivers = "receiver a 10 0 10.5\nreceiver b 10 0 10.6\nreceiver c 10 0 10.5\n"
  lines = "noise 0.01 c\nnoise 0.1\n{receivers}heard 1 a\nheard 2 b\nheard 3 c\n"
  with_tool(() => {
    result = run_command("-n 1", input: "steps 3\nspeed 0\nstart 0 0\n{lines}map\n...........\n")
    expect result.exit_code == 0
      and result.stdout == heard_table(3, [(1, "a?"), (2, "b"), (3, "c")])
    expect result.stderr.lines()[1..] == [marks_warning(1, 3)]
  })
}

test "a detection of a mute tag is marked, however small the noise" with scenarios {
  heard = "heard 1 well\nheard 2 well\nheard 4 well\nheard 5 well\n"
  lines = "receiver well 0 0 3\nnoise 0.000000001\nmute 2 4\n{heard}"
  with_tool(() => {
    result = run_command("-n 1", input: "steps 5\nspeed 0\nstart 0 0\n{lines}map\n.\n")
    expect result.exit_code == 0 and result.stderr.lines()[1..] == [marks_warning(2, 4)]
    expect result.stdout == heard_table(5, [(1, "well"), (2, "well?"), (4, "well?"), (5, "well")])
  })
}

test "a lone far detection is taken as false, and three in a row as true" with scenarios {
  (heard, likely_x, label, stderr) = each(
    ("heard 50 far", 8, "far?", "{marks_warning(1, 1)}\n"),
    ("heard 50 far\nheard 51 far\nheard 52 far", 43, "far", ""),
  )

  lines = "receiver far 45 0 3\nnoise 0.001\n{heard}\n"
  with_tool(() => {
    result =
      run_command("-n 20000", input: "steps 60\nspeed 2\nstart 0 0\n{lines}map\n{".".repeat(60)}")
    words = locations(result)[51].words().list()
    expect words[1].to_int() is some(x) and (x - likely_x).abs() <= 1
    expect words[4..] == [label] and result.stderr == stderr
  })
}

test "a marked detection ends a silence, and the count of marks comes last" with scenarios {
  lines = "receiver well 0 0 3\nnoise 0.1\nmute 8 8\nheard 8 well\n"
  with_tool(() => {
    expect run_command("-n 1", input: "steps 14\nspeed 0\nstart 0 0\n{lines}map\n.\n").stderr
        .lines()
      == [
        "track: too few routes survived to trust 14 steps: raise --guesses and --pool",
        silence_warning("well", 1, 7),
        marks_warning(1, 1),
      ]
  })
}

test "a silence runs on through an outage, whose steps don't count against it" with scenarios {
  last_mute = each(6, 7)
  spans = "down well 3 4\ndown well 4 5\nmute 5 {last_mute}\n"
  well = "receiver well 0 0 3\nheard 1 well\nheard 13 well\n"
  input = "steps 13\nspeed 0\nstart 0 0\n{spans}{well}map\n.\n"
  with_tool(() => {
    result = run_command("-n 1", input: input)
    expect result.exit_code == 0 and result.stdout == heard_table(13, [(1, "well"), (13, "well")])
    expect result.stderr.lines().has(silence_warning("well", 2, 12)) == (last_mute == 6)
  })
}

test "a receiver that says nothing doesn't drive the animal away" with scenarios {
  open = "steps 200\nspeed 1\nstart 34 0\nmap\n{".".repeat(40)}\n"
  spans = each("down a 1 200", "mute 1 200", "down a 1 120\nmute 90 200")
  with_tool(() => {
    result = run_command("-n 5000 -j 1", input: "receiver a 24 0 30\n{spans}\n{open}")
    expect result.stderr == ""

    // Rounding can change which guesses survive, so the two are only as alike as two seeds' tables.
    without = locations(run_command("-n 5000 -j 1", input: open))
    for step in 0..=200 {
      xs = [locations(result), without].map(rows => rows[step + 1].words().get(1)?.to_int())
      expect xs is [some(x), some(usual_x)] and (x - usual_x).abs() <= 1
    }
  })
}

fn check_refusal(input: Str, message: Str, options: Str = "") {
  expect run_command(options, input: input)
    == CommandResult { exit_code: 2, stderr: "track: {message}\n" }
}

test "a detection that can't have been made is refused by its line" with scenarios {
  well = "steps 5\nspeed 0\nstart 0 0\nreceiver well 0 0 3\n"
  (lines, message) = each(
    (
      "noise 0.01\nheard 1 well\nheard 4 well\ndown well 2 4",
      "line 7: that receiver was down at that step",
    ),
    (
      "receiver mast 0 0 3\nnoise 0.01 mast\nmute 2 3\nheard 2 mast\nheard 3 well",
      "line 9: the tag was mute at that step, and that receiver's noise is 0",
    ),
  )

  with_tool(() => check_refusal("{well}{lines}\nmap\n.\n", message))
}

test "only its own noise excuses a receiver behind a wall, and the message suggests it"
    with scenarios {
  with_tool(() => {
    expect run_command("", input: walled(8, "noise 0.01\n")).exit_code == 0
    check_no_route(walled(8, "noise 0.01\nnoise 0 far\n"), 2)
  })
}

test "a span that ends too late is refused" with scenarios {
  input = "steps 5\nspeed 0\nstart 0 0\nreceiver well 0 0 3\nmute 5 5\ndown well 4 6\nmap\n.\n"
  message = "line 6: the step has to be from 1 to the number of steps"
  with_tool(() => check_refusal(input, message))
}

// Expects --route to print just these rows, each of which has a step, its x and y, and any names,
// and then `after`. Returns what's on standard error.
fn check_route(input: Str, rows: [Text], options: Str = "", after: Str = "") -> Text {
  var cells: List<List<Str>> = [["step", "x", "y", "heard"]]
  for row in rows { cells.push(row.words().list()) }
  widths = [0, 1, 2].map(column => cells.map(words => words[column].size).max() else 0)
  lines = cells.map(words => {
    numbers = [0, 1, 2].map(column => words[column].pad_start(widths[column])).join("  ")
    if words.size > 3 { "{numbers}  {words[3..].join(" ")}\n" } else { "{numbers}\n" }
  })

  result = run_command("--route {options}", input: input)
  expect result.exit_code == 0 and result.stdout == lines.join("") + after
  result.stderr
}

test "--route goes around the rock" with scenarios {
  (input, rows) = each(
    (
      "steps 4\nspeed 2\nstart 0 0\nreceiver well 4 3 1\nheard 4 well\n"
        + "map\n.....\n.....\n.##..\n.....\n",
      ["0 0 0", "1 1 1", "2 3 1", "3 3 2", "4 4 3 well"],
    ),
    (
      "steps 4\nspeed 3\nstart 0 3\nreceiver well 5 2 1\nheard 4 well\n"
        + "map\n......\n......\n..###.\n..###.\n......\n",
      ["0 0 3", "1 0 2", "2 2 1", "3 5 1", "4 5 2 well"],
    ),
  )

  with_tool(() => { _ = check_route(input, rows.map(row => copy row)) })
}

test "--route has the table's marks" with scenarios {
  receivers = "receiver well 4 1 1\nreceiver mast 0 0 1\nnoise 0.001 mast\n"
  map = "map\n.....\n.....\n..##.\n.....\n"
  input = "steps 6\nspeed 1\nstart 0 3\n{receivers}heard 2 mast\nheard 6 well\n{map}"
  rows: List<Text> = ["0 0 3", "1 1 3", "2 2 3 mast?", "3 3 3", "4 4 3", "5 4 2", "6 4 1 well"]
  with_tool(() => {
    stderr = check_route(input, rows, "-j 1")
    expect stderr == "{marks_warning(1, 2)}\n"
  })
}

test "--route widens its columns, and a name can have a ? inside it" with scenarios {
  lines = "receiver old?well 14 0 1\nheard 3 old?well\n"
  with_tool(() => {
    result =
      run_command("--route", input: "steps 3\nspeed 2\nstart 8 0\n{lines}map\n...............\n")
    expect result.exit_code == 0
      and result.stdout
        == "step   x  y  heard\n   0   8  0\n   1  10  0\n   2  12  0\n   3  14  0  old?well\n"
  })
}

const legend =
  "S start  R receiver  # impassable  @ half of the time  + the next 30%  : the next 15%"

test "--map and the warnings still come with --route" with scenarios {
  lines = "receiver well 0 0 4\nreceiver mast 2 0 4\nheard 2 mast\nheard 8 mast\nheard 8 well\n"
  input = "steps 8\nspeed 0\nstart 0 0\n{lines}map\n.#..\n"
  rows: List<Text> = [
    "0 0 0", "1 0 0", "2 0 0 mast", "3 0 0", "4 0 0", "5 0 0", "6 0 0", "7 0 0", "8 0 0 well mast",
  ]
  with_tool(() => {
    stderr = check_route(input, rows, "--map", "\nS#R.\n{legend}\n")
    expect stderr == "{silence_warning("well", 1, 7)}\n"
  })
}

test "--route changes only the table, and a seed repeats it" with scenarios {
  options = "-j 1 --seed 3 --map --stats {each("-n 300", "-n 300 -p 2000")}"
  with_tool(() => {
    usual = run_command(options, input: oryx)
    routed = run_command("{options} --route", input: oryx)
    expect routed.exit_code == 0 and routed.stderr == usual.stderr
    expect routed.stdout.cut_text("\n\n").1 is some(map) and usual.stdout.ends_with("\n\n{map}")
    expect run_command("{options} --route", input: oryx) == routed
  })
}

test "--route prints nothing if no route survives" with scenarios {
  with_tool(() => check_no_route(walled(2), 2, options: "--route"))
}

// Returns the rows of a route that goes straight from each corner to the next, a cell at a time,
// and then rests until the last step. `heard` gives each step's names.
fn walk_by(corners: [(Int, Int)], steps: Int, heard: fn(Int) -> Text) -> List<Text> {
  var places: List<(Int, Int)> = [corners[0]]
  for (to_x, to_y) in corners {
    while places[places.size - 1] != (to_x, to_y) {
      (x, y) = places[places.size - 1]
      places.push((x + (to_x - x).sign(), y + (to_y - y).sign()))
    }
  }

  List.filled_by(steps + 1, step => {
    (x, y) = places[min(step, places.size - 1)]
    "{step} {x} {y} {heard(step)}"
  })
}

fn den_from(first: Int, step: Int) -> Text {
  if step >= first { "den" } else { "" }
}

test "the animal takes the long way if the short one has silent receivers" with scenarios {
  (steps, noise) = each((23, 0.0), (25, 1e-6))
  silent = List.filled_by(7, at => "receiver p{at + 2} {at + 2} 0 {5 - (at - 3).abs()}\n").join("")
  lines = "receiver den 10 0 1\n{silent}{heard_lines("den", 22, steps)}noise {noise}\n"
  map = "...........\n{".#########.\n".repeat(5)}...........\n"
  input = "steps {steps}\nspeed 1\nstart 0 0\n{lines}map\n{map}"
  rows = walk_by([(0, 0), (0, 6), (10, 6), (10, 0)], steps, step => den_from(22, step))
  with_tool(() => { _ = check_route(input, rows) })
}

test "a false detection beyond a ridge doesn't spoil the true ones after it" with scenarios {
  receivers = "receiver den 3 1 1\nreceiver tank 3 5 1\nnoise 0.00001\n"
  lines = "{receivers}heard 9 tank\n{heard_lines("den", 15, 17)}"
  input = "steps 17\nspeed 1\nstart 0 1\n{lines}map\n{".##.\n".repeat(7)}....\n"
  rows = walk_by([(0, 1), (0, 7), (3, 7), (3, 1)], 17, step => {
    if step == 9 { "tank?" } else { den_from(15, step) }
  })

  with_tool(() => {
    stderr = check_route(input, rows)
    expect stderr.lines().has(marks_warning(1, 4))
  })
}

test "a true detection at the release doesn't hide the way to the den" with scenarios {
  mast = "receiver mast 0 3 12\nheard 1 mast\ndown mast 2 26\n"
  lines = "receiver den 2 2 1\n{mast}{heard_lines("den", 21, 26)}noise 0.0001\n"
  input = "steps 26\nspeed 1\nstart 0 3\n{lines}map\n{".#.\n".repeat(12)}...\n"
  rows = walk_by([(0, 3), (0, 12), (2, 12), (2, 2)], 26, step => {
    if step == 1 { "mast" } else { den_from(21, step) }
  })

  with_tool(() => { _ = check_route(input, rows) })
}

test "the animal goes around a ridge that the den's range only just reaches across" with scenarios {
  lines = "receiver den 1 0 1.43\n{heard_lines("den", 15, 21)}"
  input = "steps 21\nspeed 1\nstart 0 2\n{lines}map\n#..\n{".#.\n".repeat(7)}...\n"
  rows = walk_by([(0, 2), (0, 8), (2, 8), (2, 0), (1, 0)], 21, step => den_from(15, step))
  with_tool(() => { _ = check_route(input, rows) })
}

fn dash_past_mast(steps: Int) -> Text {
  mast = "receiver mast 5 0 500\n{heard_lines("mast", 1, 9)}{heard_lines("mast", 11, steps)}"
  lines = "receiver den 16 0 1\nheard {steps} den\n{mast}"
  "steps {steps}\nspeed 1\nstart 0 0\n{lines}map\n{".".repeat(17)}\n"
}

test "a mast that hears everything doesn't hide a trip, or make up one that's too far"
    with scenarios {
  with_tool(() => {
    rows = walk_by([(0, 0), (16, 0)], 16, step => {
      if step % 10 == 0 { "" } else { "{den_from(16, step)} mast" }
    })

    _ = check_route(dash_past_mast(16), rows)
    check_no_route(dash_past_mast(15), 15)
  })
}

// Returns a map that has rock where x + slope × y is a multiple of `period`.
fn boulders(width: Size, height: Size, slope: Int, period: Int) -> Text {
  rows = List.filled_by(height, y => {
    List.filled_by(width, x => if (x + slope * y) % period == 0 { "#" } else { "." }).join("")
  })

  "map\n{rows.join("\n")}\n"
}

test "the animal dashes between boulders, with or without noise" with scenarios {
  receivers = "receiver a 7 15 1.0\nreceiver b 3 5 1.0\nreceiver c 14 4 1.0\n"
  lines = "{receivers}heard 1 a\nheard 2 b\nheard 3 c\n{each("", "noise 0.000001\n")}"
  input = "steps 3\nspeed 12\nstart 7 15\n{lines}{boulders(16, 18, 4, 11)}"
  with_tool(() => {
    _ = check_route(input, ["0 7 15", "1 7 15 a", "2 3 5 b", "3 14 4 c"])
  })
}

test "a detection behind a boulder is marked, or leaves no route" with scenarios {
  lines = "speed 12\nstart 7 15\nreceiver a 7 15 1.0\nreceiver b 0 7 1.0\nheard 1 a\nheard 2 b\n"
  map = boulders(16, 18, 4, 11)
  noisy = "steps 3\n{lines}heard 2 a\nheard 3 a\nnoise 0.000001\n{map}"
  with_tool(() => {
    _ = check_route(noisy, ["0 7 15", "1 7 15 a", "2 7 15 a b?", "3 7 15 a"])
    check_no_route("steps 2\n{lines}{map}", 2)
  })
}

test "the animal lines up with the gap in a thin wall" with scenarios {
  half = ".......\n".repeat(3)
  lines = "steps 2\nspeed 8\nstart 0 0\nreceiver den 1 6 1.0\nheard 2 den\n"
  input = "{lines}map\n{half}###.###\n{half}"
  with_tool(() => { _ = check_route(input, ["0 0 0", "1 5 0", "2 1 6 den"]) })
}

test "the animal dashes between boulders from one long stay to another" with scenarios {
  receivers = "receiver a 109 95 1.0\nreceiver b 112 102 1.0\nreceiver c 114 109 1.0\n"
  heard = "{heard_lines("a", 1, 14)}heard 15 b\n{heard_lines("c", 16, 30)}noise 0.000001\n"
  input = "steps 30\nspeed 8\nstart 109 95\n{receivers}{heard}{boulders(130, 130, 3, 13)}"
  rows = List.filled_by(31, step => match step {
    0 => "0 109 95"
    1..=14 => "{step} 109 95 a"
    15 => "15 112 102 b"
    else => "{step} 114 109 c"
  })

  with_tool(() => { _ = check_route(input, rows) })
}

test "a receiver whose name would look marked is refused" with scenarios {
  input = "steps 3\nspeed 0\nstart 0 0\nreceiver near 0 0 3\nreceiver far? 2 0 1\nmap\n...\n"
  message = "line 5: a receiver's name can't end in ?, which marks a false detection"
  with_tool(() => check_refusal(input, message))
}

test "a multiplicity that's too large for an F32 is still exact" with scenarios {
  guesses = each(16_777_217, 999_999_999)
  resting = "steps 5\nspeed 0\nstart 0 0\n{each("", "receiver den 0 0 2\n")}map\n."
  with_tool(() => {
    statistics = run_command("-n {guesses} -j 1 -p 6 --stats", input: resting).stderr
    expect statistics.lines().has("largest multiplicity moved: {guesses}")
  })
}

test "it says where every route died, and prints no estimate" with scenarios {
  with_tool(() => check_no_route(corridor.replace("...", ".#."), 2, options: "-n 1000 -p 5000"))
}

test "bad input and bad options exit with 2" with scenarios {
  with_tool(() => {
    check_refusal("", "\"x\": no such file or folder", options: "x")
    check_refusal(corridor.replace("3 well", "3 wall"), "line 7: no receiver has that name")
    check_refusal("", "there's no `steps` line")
    expect run_command("corridor --guesses 0").exit_code == 2
    expect run_command("corridor --pool 4294967296").exit_code == 2
    expect run_command("--help").stdout.contains("usage")
  })
}

test "a survey can start with a byte-order mark, in a file or on standard input" with scenarios {
  with_tool(() => {
    scenarios.write_file("survey.txt", "\u{feff}steps 2\nspeed 0\nstart 1 0\nmap\n..\n")
    expect run_command("survey.txt -n 1").stdout == resting_table(2, 1, 0)
    commented = "\u{feff}// saved by an editor\nsteps 1\nspeed 0\nstart 0 0\nmap\n.\n"
    expect run_command("-n 1", input: commented).stdout == resting_table(1, 0, 0)

    result = run_command("-n 1", input: "\u{feff}steps 1\n\u{feff}speed 0\nstart 0 0\nmap\n.\n")
    expect result.exit_code == 2 and result.stdout == ""
    expect result.stderr.starts_with("track: line 2: ")
  })
}

test "a survey's lines can come in any order, and end in CR LF" with scenarios {
  heard = "heard 2 far\nnoise 1e-4 far\ndown well 3 3\nheard 1 well\n\n"
  receivers = "// the receivers\nreceiver well 1 0 2\nreceiver far 3 0 2\n"
  text = "{heard}{receivers}start 1 0\nspeed 0\nsteps 3\nmap\n#..#\n"
  with_tool(() => {
    scenarios.write_file("survey.txt", text.replace("\n", "\r\n"))
    result = run_command("survey.txt -n 1")
    expect result.exit_code == 0 and result.stderr.lines().has(marks_warning(1, 2))
    expect result.stdout == heard_table(3, [(1, "well"), (2, "far?")], x: 1)
  })
}

test "--map draws all the routes after the one that --route prints" with scenarios {
  input = "steps 4\nspeed 1\nstart 0 1\nreceiver well 3 0 3\nheard 4 well\nmap\n#.##\n....\n.#..\n"
  rows: List<Text> = ["0 0 1", "1 0 1", "2 0 1", "3 1 1", "4 1 1 well"]
  with_tool(() => {
    _ = check_route(input, rows, "--map", "\n#:#R\nS@:.\n+#..\n{legend}\n")
  })
}

test "the smallest pool carries a billion guesses" with scenarios {
  input = "steps 3\nspeed 0\nstart 0 0\nreceiver den 0 0 2\nheard 2 den\nmap\n.\n"
  with_tool(() => {
    result = run_command("-n 1000000000 -p 4 --stats", input: input)
    expect result.exit_code == 0 and result.stdout == heard_table(3, [(2, "den")])
    expect result.stderr.lines().has("largest multiplicity moved: 1000000000")
  })
}

test "a pool that has no slot for the start is refused" with scenarios {
  input = "steps 3\nspeed 0\nstart 0 0\nmap\n.\n"
  with_tool(() => check_refusal(input, "--pool needs 4 slots for one whole route", "--pool 3"))
}

test "a bad start, map or noise is refused by its line" with scenarios {
  (lines, message) = each(
    ("start 1 0\nmap\n.#.", "line 3: the start is on impassable ground"),
    ("start 0 0\nmap\n...\n...\n..\n...", "line 7: this row isn't as long as the first"),
    (
      "start 0 0\nnoise 0.001\nreceiver well 0 0 2\nnoise 0.001\nmap\n...",
      "line 6: this was already given",
    ),
    (
      "start 0 0\nreceiver well 0 0 2\nnoise 1e-400 well\nmap\n...",
      "line 5: expected `noise CHANCE` or `noise CHANCE NAME`, with 0 or 0.000000001 to 0.1",
    ),
  )

  with_tool(() => check_refusal("steps 3\nspeed 1\n{lines}\n", message))
}

test "output that nobody reads exits with 3" with scenarios {
  with_tool(() => {
    process = start_command("corridor -n 1000 -p 5000")
    process.close_output()
    expect process.wait_for_exit(1m) == 3
  })
}
