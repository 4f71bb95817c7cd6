#!/usr/bin/env python3
"""Checks that a full pool takes the memory that README.md says, whatever the other options are."""
import itertools
import os
import subprocess

POOL_BYTES, STEPS = 100_000_000, 1200

# There's no room for a second copy of the pool. An optimized build takes about 120 MB in all, and
# the one that's tested without --thorough takes about 170 MB.
ALLOWED_BYTES = 1.85 * POOL_BYTES


def run(options):
    """Returns the most bytes that the program held, and its standard error."""
    command = [os.environ["PROGRAM"], "survey", *options]
    child = subprocess.Popen(command, stdout=subprocess.DEVNULL, stderr=subprocess.PIPE, text=True)
    errors = child.stderr.read()
    _, status, usage = os.wait4(child.pid, 0)
    assert status == 0, errors
    return usage.ru_maxrss * 1024, errors


for speed, bytes_per_slot in [(4, 2), (9, 8)]:
    with open("survey", "w") as file:
        file.write(f"steps {STEPS}\nspeed {speed}\nstart 50 50\nmap\n" + ("." * 100 + "\n") * 100)

    slots = POOL_BYTES // bytes_per_slot
    for threads, extras in itertools.product(["1", "4"], [[], ["--map"], ["--route"]]):
        options = ["-n", str(slots // 1000), "-p", str(slots), "-j", threads, "--stats", *extras]
        held, statistics = run(options)
        print(f"speed {speed}, {' '.join(options)}: {held // 1_000_000} MB")
        assert int(statistics.split("slots used: ")[1].split()[0]) > 0.9 * slots
        assert held < ALLOWED_BYTES
