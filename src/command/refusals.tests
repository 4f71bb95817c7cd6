// Bad surveys and options, which exit with 2.
import server/scenarios { CommandResult, run_command }
import /src/main { corridor, with_tool }

fn check_refusal(input: Str, message: Str, options: Str = "") {
  expect run_command(options, input: input)
    == CommandResult { exit_code: 2, stderr: "track: {message}\n" }
}

test "bad input and bad options exit with 2" with scenarios {
  with_tool(() => {
    check_refusal("", "\"x\": no such file or folder", options: "x")
    check_refusal(corridor.replace("3 well", "3 wall"), "line 7: no receiver has that name")
    check_refusal("", "there's no `steps` line")
    expect run_command("corridor --guesses 0").exit_code == 2
    expect run_command("corridor --pool 4294967296").exit_code == 2
    expect run_command("--help").stdout.contains("usage")
  })
}

test "a pool that has no slot for the start is refused" with scenarios {
  input = "steps 3\nspeed 0\nstart 0 0\nmap\n.\n"
  with_tool(() => check_refusal(input, "--pool needs 4 slots for one whole route", "--pool 3"))
}

test "a bad start, map or noise is refused by its line" with scenarios {
  (lines, message) = each(
    ("start 1 0\nmap\n.#.", "line 3: the start is on impassable ground"),
    ("start 0 0\nmap\n...\n...\n..\n...", "line 7: this row isn't as long as the first"),
    (
      "start 0 0\nnoise 0.001\nreceiver well 0 0 2\nnoise 0.001\nmap\n...",
      "line 6: this was already given",
    ),
    (
      "start 0 0\nreceiver well 0 0 2\nnoise 1e-400 well\nmap\n...",
      "line 5: expected `noise CHANCE` or `noise CHANCE NAME`, with 0 or 0.000000001 to 0.1",
    ),
  )

  with_tool(() => check_refusal("steps 3\nspeed 1\n{lines}\n", message))
}

test "a receiver whose name would look marked is refused" with scenarios {
  input = "steps 3\nspeed 0\nstart 0 0\nreceiver near 0 0 3\nreceiver far? 2 0 1\nmap\n...\n"
  message = "line 5: a receiver's name can't end in ?, which marks a false detection"
  with_tool(() => check_refusal(input, message))
}

test "a span that ends too late is refused" with scenarios {
  input = "steps 5\nspeed 0\nstart 0 0\nreceiver well 0 0 3\nmute 5 5\ndown well 4 6\nmap\n.\n"
  message = "line 6: the step has to be from 1 to the number of steps"
  with_tool(() => check_refusal(input, message))
}

test "a detection that can't have been made is refused by its line" with scenarios {
  well = "steps 5\nspeed 0\nstart 0 0\nreceiver well 0 0 3\n"
  (lines, message) = each(
    (
      "noise 0.01\nheard 1 well\nheard 4 well\ndown well 2 4",
      "line 7: that receiver was down at that step",
    ),
    (
      "receiver mast 0 0 3\nnoise 0.01 mast\nmute 2 3\nheard 2 mast\nheard 3 well",
      "line 9: the tag was mute at that step, and that receiver's noise is 0",
    ),
  )

  with_tool(() => check_refusal("{well}{lines}\nmap\n.\n", message))
}
