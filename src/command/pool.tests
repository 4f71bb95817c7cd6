// Small pools, and what --stats says of them.
import server/scenarios { CommandResult, run_command }
import /src/main { heard_table, with_tool }

test "the smallest pool holds one route" with scenarios {
  resting = "steps 1\nspeed 0\nstart 1 0\nreceiver den 0 0 2\nheard 1 den\nmap\n#."
  with_tool(() => {
    expect run_command("--pool 2", input: resting).stdout.lines() == [
      "step  x  y  radius  support  heard",
      "   0  1  0     0.0        1",
      "   1  1  0     0.0        1  den",
    ]

    expect run_command("--pool 1", input: resting)
      == CommandResult { exit_code: 2, stderr: "track: --pool needs 2 slots for one whole route\n" }
  })
}

test "the smallest pool carries a billion guesses" with scenarios {
  input = "steps 3\nspeed 0\nstart 0 0\nreceiver den 0 0 2\nheard 2 den\nmap\n.\n"
  with_tool(() => {
    result = run_command("-n 1000000000 -p 4 --stats", input: input)
    expect result.exit_code == 0 and result.stdout == heard_table(3, [(2, "den")])
    expect result.stderr.lines().has("largest multiplicity moved: 1000000000")
  })
}

test "a multiplicity that's too large for an F32 is still exact" with scenarios {
  guesses = each(16_777_217, 999_999_999)
  resting = "steps 5\nspeed 0\nstart 0 0\n{each("", "receiver den 0 0 2\n")}map\n."
  with_tool(() => {
    statistics = run_command("-n {guesses} -j 1 -p 6 --stats", input: resting).stderr
    expect statistics.lines().has("largest multiplicity moved: {guesses}")
  })
}

test "it warns of estimates that rest on few routes, and says how the pool was used"
    with scenarios {
  resting = "steps 2\nspeed 0\nstart 0 0\nmap\n."
  with_tool(() => {
    expect run_command("-n 20 -p 100", input: resting).stderr == ""
    expect run_command("-n 500 -p 3 --stats", input: resting).stderr.lines() == [
      "threads: 1",
      "slots used: 3 of 3",
      "largest multiplicity moved: 500",
      "surviving routes: 1",
      "track: too few routes survived to trust 2 steps: raise --guesses and --pool",
    ]
  })
}
