// The warnings of receivers that should have heard the tag.
import server/scenarios { CommandResult, run_command }
import /src/main {
  heard_table, locations, marks_warning, resting_table, silence_warning, with_tool,
}

test "it warns of a receiver that never hears an animal in its range" with scenarios {
  failed = "steps 200\nspeed 1\nstart 34 0\nreceiver a 24 0 30\nmap\n{".".repeat(40)}\n"
  with_tool(() => {
    result = run_command("-n 20000", input: failed)
    expect locations(result).size == 202 and result.stderr.lines() == [silence_warning("a", 1, 200)]
  })
}

test "each silence is judged alone, and its warning follows that of low support" with scenarios {
  well = "speed 0\nstart 0 0\nreceiver well 0 0 3\n"
  gap = "steps 12\n{well}heard 1 well\nheard 9 well\nmap\n.\n"
  mast =
    "steps 13\n{well}receiver mast 3 0 6\nheard 4 well\nheard 8 well\nheard 12 well\nmap\n....\n"
  (input, steps, heard, warning) = each(
    (gap, 12, [1, 9].list(), silence_warning("well", 2, 8)),
    (mast, 13, [4, 8, 12].list(), silence_warning("mast", 1, 13)),
  )

  rows = resting_table(steps, 0, 0).lines().map(line => {
    is_heard = line[..4].trim().to_int() is some(step) and heard.has(step)
    if is_heard { "{line}  well\n" } else { "{line}\n" }
  })

  weak = "track: too few routes survived to trust {steps} steps: raise --guesses and --pool"
  with_tool(() => {
    expect run_command("-n 1", input: input)
      == CommandResult { exit_code: 0, stdout: rows.join(""), stderr: "{weak}\n{warning}\n" }
  })
}

test "a marked detection ends a silence, and the count of marks comes last" with scenarios {
  lines = "receiver well 0 0 3\nnoise 0.1\nmute 8 8\nheard 8 well\n"
  with_tool(() => {
    expect run_command("-n 1", input: "steps 14\nspeed 0\nstart 0 0\n{lines}map\n.\n").stderr
        .lines()
      == [
        "track: too few routes survived to trust 14 steps: raise --guesses and --pool",
        silence_warning("well", 1, 7),
        marks_warning(1, 1),
      ]
  })
}

test "a silence runs on through an outage, whose steps don't count against it" with scenarios {
  last_mute = each(6, 7)
  spans = "down well 3 4\ndown well 4 5\nmute 5 {last_mute}\n"
  well = "receiver well 0 0 3\nheard 1 well\nheard 13 well\n"
  input = "steps 13\nspeed 0\nstart 0 0\n{spans}{well}map\n.\n"
  with_tool(() => {
    result = run_command("-n 1", input: input)
    expect result.exit_code == 0 and result.stdout == heard_table(13, [(1, "well"), (13, "well")])
    expect result.stderr.lines().has(silence_warning("well", 2, 12)) == (last_mute == 6)
  })
}
