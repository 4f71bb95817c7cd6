// README.md's first survey has to run as it's shown.
import server/scenarios { run_command }
import /src/main { with_tool }

const readme: [u8] = embed "../../README.md"
const well: [u8] = embed "../../examples/well.txt"

// Whether README.md has a block of just these lines.
fn is_shown(text: Str) -> Bool {
  readme.contains("\n\n{text.lines().map(line => "    {line}\n").join("")}\n")
}

test "README.md shows the first survey, its table and its route" with scenarios {
  expect is_shown(well.utf8_lossy())
  with_tool(() => {
    result = run_command(each("--threads 1", "--threads 1 --route"), input: well)
    expect result.exit_code == 0 and result.stderr == "" and is_shown(result.stdout)
  })
}
