// The places in the table, and the drawing that --map adds.
import server/scenarios { run_command }
import /src/main { locations, oryx, resting_table, with_tool }

test "the example's oryx goes south of the mesa" with scenarios {
  with_tool(() => {
    rows = locations(run_command("-n 5000 -p 200000", input: oryx))
    step_12 = rows[13].words().list()
    expect step_12[2].to_int() is some(y) and y > 10
  })
}

test "an animal in a narrow canyon isn't put out on the plain" with scenarios {
  beside = "{".".repeat(20)}{"#".repeat(100)}\n".repeat(10)
  canyon = "steps 200\nspeed 8\nstart 80 10\nmap\n{beside}{".".repeat(120)}\n{beside}"
  with_tool(() => {
    rows = locations(run_command("-n 20000", input: canyon))
    for (step, likely_x) in [(50, 75), (100, 66)] {
      words = rows[step + 1].words().list()
      expect words[1].to_int() is some(x) and (x - likely_x).abs() <= 1 and words[2] == "10"
    }
  })
}

test "an animal that can't move stays put, at any speed" with scenarios {
  pen = "steps 3\nspeed {each(1000, 8)}\nstart 1 1\nmap\n###\n#.#\n###\n"
  corner = "steps 10\nspeed 65535\nstart 0 0\nmap\n.#..\n#...\n....\n"
  with_tool(() => {
    expect run_command("-n 1", input: pen).stdout == resting_table(3, 1, 1)
    expect run_command("-n 1", input: corner).stdout == resting_table(10, 0, 0)
  })
}

// A blind guess would find the pen's one cell once in a million tries.
test "a pen in the middle of a large map doesn't take long" with scenarios {
  (rows, side) = ("{".".repeat(1003)}\n".repeat(500), ".".repeat(500))
  map = "{rows}{side}###{side}\n{side}#.#{side}\n{side}###{side}\n{rows}"
  with_tool(() => {
    result = run_command("-n 10000", input: "steps 20\nspeed 65535\nstart 501 501\nmap\n{map}")
    expect locations(result)[1..] == List.filled_by(21, step => "{step} 501 501 0.0")
  })
}

test "a receiver that says nothing doesn't drive the animal away" with scenarios {
  open = "steps 200\nspeed 1\nstart 34 0\nmap\n{".".repeat(40)}\n"
  spans = each("down a 1 200", "mute 1 200", "down a 1 120\nmute 90 200")
  with_tool(() => {
    result = run_command("-n 5000 -j 1", input: "receiver a 24 0 30\n{spans}\n{open}")
    expect result.stderr == ""

    // Rounding can change which guesses survive, so the two are only as alike as two seeds' tables.
    without = locations(run_command("-n 5000 -j 1", input: open))
    for step in 0..=200 {
      xs = [locations(result), without].map(rows => rows[step + 1].words().get(1)?.to_int())
      expect xs is [some(x), some(usual_x)] and (x - usual_x).abs() <= 1
    }
  })
}

test "--map draws the route after the table" with scenarios {
  // Five eighths of the time is spent at the start, and the rest beside it.
  pen = "steps 3\nspeed 1\nstart 0 0\nreceiver far 3 0 1\nmap\n..#.\n###."
  with_tool(() => {
    lines = run_command("-n 1000 -p 50000 --map", input: pen).stdout.lines()
    expect lines.size == 9 and lines[5..8] == ["", "S+#R", "###."]
  })
}
