// What --route prints.
import server/scenarios { run_command }
import /src/main { marks_warning, oryx, silence_warning, with_tool }

// Expects --route to print just these rows, each of which has a step, its x and y, and any names,
// and then `after`. Returns what's on standard error.
pub fn check_route(input: Str, rows: [Text], options: Str = "", after: Str = "") -> Text {
  var cells: List<List<Str>> = [["step", "x", "y", "heard"]]
  for row in rows { cells.push(row.words().list()) }
  widths = [0, 1, 2].map(column => cells.map(words => words[column].size).max() else 0)
  lines = cells.map(words => {
    numbers = [0, 1, 2].map(column => words[column].pad_start(widths[column])).join("  ")
    if words.size > 3 { "{numbers}  {words[3..].join(" ")}\n" } else { "{numbers}\n" }
  })

  result = run_command("--route {options}", input: input)
  expect result.exit_code == 0 and result.stdout == lines.join("") + after
  result.stderr
}

test "--route goes around the rock" with scenarios {
  (input, rows) = each(
    (
      "steps 4\nspeed 2\nstart 0 0\nreceiver well 4 3 1\nheard 4 well\n"
        + "map\n.....\n.....\n.##..\n.....\n",
      ["0 0 0", "1 1 1", "2 3 1", "3 3 2", "4 4 3 well"],
    ),
    (
      "steps 4\nspeed 3\nstart 0 3\nreceiver well 5 2 1\nheard 4 well\n"
        + "map\n......\n......\n..###.\n..###.\n......\n",
      ["0 0 3", "1 0 2", "2 2 1", "3 5 1", "4 5 2 well"],
    ),
  )

  with_tool(() => { _ = check_route(input, rows.map(row => copy row)) })
}

test "--route has the table's marks" with scenarios {
  receivers = "receiver well 4 1 1\nreceiver mast 0 0 1\nnoise 0.001 mast\n"
  map = "map\n.....\n.....\n..##.\n.....\n"
  input = "steps 6\nspeed 1\nstart 0 3\n{receivers}heard 2 mast\nheard 6 well\n{map}"
  rows: List<Text> = ["0 0 3", "1 1 3", "2 2 3 mast?", "3 3 3", "4 4 3", "5 4 2", "6 4 1 well"]
  with_tool(() => {
    stderr = check_route(input, rows, "-j 1")
    expect stderr == "{marks_warning(1, 2)}\n"
  })
}

test "--route widens its columns, and a name can have a ? inside it" with scenarios {
  lines = "receiver old?well 14 0 1\nheard 3 old?well\n"
  with_tool(() => {
    result =
      run_command("--route", input: "steps 3\nspeed 2\nstart 8 0\n{lines}map\n...............\n")
    expect result.exit_code == 0
      and result.stdout
        == "step   x  y  heard\n   0   8  0\n   1  10  0\n   2  12  0\n   3  14  0  old?well\n"
  })
}

const legend =
  "S start  R receiver  # impassable  @ half of the time  + the next 30%  : the next 15%"

test "--map draws all the routes after the one that --route prints" with scenarios {
  input = "steps 4\nspeed 1\nstart 0 1\nreceiver well 3 0 3\nheard 4 well\nmap\n#.##\n....\n.#..\n"
  rows: List<Text> = ["0 0 1", "1 0 1", "2 0 1", "3 1 1", "4 1 1 well"]
  with_tool(() => {
    _ = check_route(input, rows, "--map", "\n#:#R\nS@:.\n+#..\n{legend}\n")
  })
}

test "--map and the warnings still come with --route" with scenarios {
  lines = "receiver well 0 0 4\nreceiver mast 2 0 4\nheard 2 mast\nheard 8 mast\nheard 8 well\n"
  input = "steps 8\nspeed 0\nstart 0 0\n{lines}map\n.#..\n"
  rows: List<Text> = [
    "0 0 0", "1 0 0", "2 0 0 mast", "3 0 0", "4 0 0", "5 0 0", "6 0 0", "7 0 0", "8 0 0 well mast",
  ]
  with_tool(() => {
    stderr = check_route(input, rows, "--map", "\nS#R.\n{legend}\n")
    expect stderr == "{silence_warning("well", 1, 7)}\n"
  })
}

test "--route changes only the table, and a seed repeats it" with scenarios {
  options = "-j 1 --seed 3 --map --stats {each("-n 300", "-n 300 -p 2000")}"
  with_tool(() => {
    usual = run_command(options, input: oryx)
    routed = run_command("{options} --route", input: oryx)
    expect routed.exit_code == 0 and routed.stderr == usual.stderr
    expect routed.stdout.cut_text("\n\n").1 is some(map) and usual.stdout.ends_with("\n\n{map}")
    expect run_command("{options} --route", input: oryx) == routed
  })
}
