// Surveys that no route fits, which exit with 1.
import server/scenarios { CommandResult, run_command }
import /src/main { corridor, with_tool }

// Expects every route to die at this step, and nothing to be printed but that.
pub fn check_no_route(input: Str, step: Int, options: Str = "") {
  stderr = "track: no guessed route survived step {step}: check the survey, "
    + "allow for false detections with `noise`, or raise --guesses and --pool\n"
  expect run_command(options, input: input) == CommandResult { exit_code: 1, stderr }
}

test "it says where every route died, and prints no estimate" with scenarios {
  with_tool(() => check_no_route(corridor.replace("...", ".#."), 2, options: "-n 1000 -p 5000"))
}

// Returns a survey with these lines, in which a receiver behind a wall reports the tag at step 2.
fn walled(speed: Int, lines: Str = "") -> Text {
  "steps 3\nspeed {speed}\nstart 0 0\nreceiver far 2 0 1\n{lines}heard 2 far\nmap\n.#.\n"
}

test "an animal that can't move doesn't reach a receiver behind the wall" with scenarios {
  with_tool(() => check_no_route(walled(8), 2))
}

test "only its own noise excuses a receiver behind a wall, and the message suggests it"
    with scenarios {
  with_tool(() => {
    expect run_command("", input: walled(8, "noise 0.01\n")).exit_code == 0
    check_no_route(walled(8, "noise 0.01\nnoise 0 far\n"), 2)
  })
}

test "--route prints nothing if no route survives" with scenarios {
  with_tool(() => check_no_route(walled(2), 2, options: "--route"))
}
