#!/bin/sh
# Tests the output and exit codes of the built program, $PROGRAM. It runs in an empty folder.
set -eu

# Runs the program, saves what it prints in the files out and err, and checks its exit code.
expect_exit() {
  expected_code=$1
  shift
  code=0
  "$PROGRAM" "$@" > out 2> err || code=$?
  if [ "$code" != "$expected_code" ]; then
    echo "$*: expected exit code $expected_code, but got $code: $(cat err)"
    exit 1
  fi
}

cat > survey <<END
steps 6
speed 1
start 0 0
receiver well 2 0 0.5
heard 6 well
map
.#.
.#.
...
END

# There's only time for one way around the wall.
expect_exit 0 survey --guesses 1000000
test "$(awk 'NR > 1 { printf "%s,%s ", $2, $3 }' out)" = "0,0 0,1 0,2 1,2 2,2 2,1 2,0 "

sed 's/^\.\.\.$/.#./' survey > walled
expect_exit 1 walled
grep -q 'no guessed route survived step 6' err

expect_exit 2 missing
grep -q 'no such file or folder' err

# One thread gives the same answer each time.
expect_exit 0 survey --guesses 1000000 --threads 1 --seed 7
mv out first
expect_exit 0 survey --guesses 1000000 --threads 1 --seed 7
diff first out
