// The marks on detections that are probably false.
import server/scenarios { run_command }
import /src/main { heard_table, locations, marks_warning, with_tool }

test "a detection out of range is marked, and a repeat of it counts once" with scenarios {
  receivers = "noise 0.001\nreceiver near 0 0 3\nreceiver far 4 0 2\n"
  heard = "heard 1 near\nheard 2 far\nheard 2 near\nheard 2 far\n"
  with_tool(() => {
    result =
      run_command("-n 1", input: "steps 3\nspeed 0\nstart 0 0\n{receivers}{heard}map\n.....\n")
    expect result.exit_code == 0
      and result.stdout == heard_table(3, [(1, "near"), (2, "near far?")])
    expect result.stderr.lines()[1..] == [marks_warning(1, 3)]
  })
}

test "at the edge of a range, the mark depends on that receiver's noise" with scenarios {
  receivers = "receiver a 10 0 10.5\nreceiver b 10 0 10.6\nreceiver c 10 0 10.5\n"
  lines = "noise 0.01 c\nnoise 0.1\n{receivers}heard 1 a\nheard 2 b\nheard 3 c\n"
  with_tool(() => {
    result = run_command("-n 1", input: "steps 3\nspeed 0\nstart 0 0\n{lines}map\n...........\n")
    expect result.exit_code == 0
      and result.stdout == heard_table(3, [(1, "a?"), (2, "b"), (3, "c")])
    expect result.stderr.lines()[1..] == [marks_warning(1, 3)]
  })
}

test "a detection of a mute tag is marked, however small the noise" with scenarios {
  heard = "heard 1 well\nheard 2 well\nheard 4 well\nheard 5 well\n"
  lines = "receiver well 0 0 3\nnoise 0.000000001\nmute 2 4\n{heard}"
  with_tool(() => {
    result = run_command("-n 1", input: "steps 5\nspeed 0\nstart 0 0\n{lines}map\n.\n")
    expect result.exit_code == 0 and result.stderr.lines()[1..] == [marks_warning(2, 4)]
    expect result.stdout == heard_table(5, [(1, "well"), (2, "well?"), (4, "well?"), (5, "well")])
  })
}

test "a lone far detection is taken as false, and three in a row as true" with scenarios {
  (heard, likely_x, label, stderr) = each(
    ("heard 50 far", 8, "far?", "{marks_warning(1, 1)}\n"),
    ("heard 50 far\nheard 51 far\nheard 52 far", 43, "far", ""),
  )

  lines = "receiver far 45 0 3\nnoise 0.001\n{heard}\n"
  with_tool(() => {
    result =
      run_command("-n 20000", input: "steps 60\nspeed 2\nstart 0 0\n{lines}map\n{".".repeat(60)}")
    words = locations(result)[51].words().list()
    expect words[1].to_int() is some(x) and (x - likely_x).abs() <= 1
    expect words[4..] == [label] and result.stderr == stderr
  })
}
