#!/usr/bin/env python3
"""Simulates an animal in a large desert, and checks the built program against its true route."""
import math
import os
import random
import resource
import subprocess
import sys

SIDE, STEPS, SPEED, RANGE, NOISE = 1000, 2000, 8, 12, 0.0001


def make_rocks(rng):
    rocks = set()
    for _ in range(400):
        x, y, radius = rng.randrange(SIDE), rng.randrange(SIDE), rng.randrange(3, 15)
        span = range(-radius, radius + 1)
        rocks.update((x + dx, y + dy) for dx in span for dy in span if math.hypot(dx, dy) <= radius)
    return rocks


def can_move(x, y, dx, dy, rocks):
    """Only allows a move if the whole rectangle around it is open."""
    columns = range(min(x, x + dx), max(x, x + dx) + 1)
    rows = range(min(y, y + dy), max(y, y + dy) + 1)
    return math.hypot(dx, dy) <= SPEED and all(
        0 <= column < SIDE and 0 <= row < SIDE and (column, row) not in rocks
        for column in columns
        for row in rows
    )


def make_route(rng, rocks):
    x = y = SIDE // 2
    while (x, y) in rocks:
        x += 1
    route = [(x, y)]
    while len(route) <= STEPS:
        dx, dy = rng.randint(-SPEED, SPEED), rng.randint(-SPEED, SPEED)
        if can_move(x, y, dx, dy, rocks):
            x, y = x + dx, y + dy
            route.append((x, y))
    return route


def write_survey(path, rng, rocks, route):
    receivers = [(rng.randrange(SIDE), rng.randrange(SIDE)) for _ in range(300)]
    lines = [f"steps {STEPS}", f"speed {SPEED}", "start %d %d" % route[0]]
    for number, place in enumerate(receivers):
        lines.append(f"receiver r{number} {place[0]} {place[1]} {RANGE}")
        for step in range(1, STEPS + 1):
            if rng.random() < 0.9 * (1 - (math.dist(place, route[step]) / RANGE) ** 2):
                lines.append(f"heard {step} r{number}")
    lines.append("map")
    lines += ["".join(".#"[(x, y) in rocks] for x in range(SIDE)) for y in range(SIDE)]
    with open(path, "w") as file:
        file.write("\n".join(lines) + "\n")


def add_faults(path, rng):
    """Adds outages and false detections to a survey. Returns those that are true, and the rest."""
    with open(path) as file:
        lines = file.read().splitlines()
    mute = range(900, 1001)
    starts = [rng.randrange(1, STEPS - 300) for _ in range(300)]
    down = {f"r{number}": range(start, start + 300) for number, start in enumerate(starts)}
    heard = {(int(line.split()[1]), line.split()[2]) for line in lines if line.startswith("heard")}
    true = {(step, name) for step, name in heard if step not in mute and step not in down[name]}
    false = {
        (step, name)
        for name in down
        for step in range(1, STEPS + 1)
        if step not in down[name] and rng.random() < NOISE
    } - true

    faults = [f"noise {NOISE}", f"mute {mute[0]} {mute[-1]}"]
    faults += [f"down {name} {steps[0]} {steps[-1]}" for name, steps in down.items()]
    faults += ["heard %d %s" % detection for detection in sorted(true | false)]
    rest = [line for line in lines if not line.startswith("heard")]
    with open(path, "w") as file:
        file.write("\n".join(faults + rest) + "\n")
    return true, false


def add_mast(path, rng, route):
    """Writes a copy of the survey, with a mast that hears the whole map."""
    mast, reach = (SIDE // 2, SIDE // 2), 2 * SIDE
    lines = [f"receiver mast {mast[0]} {mast[1]} {reach}"]
    for step in range(1, STEPS + 1):
        if rng.random() < 0.9 * (1 - (math.dist(mast, route[step]) / reach) ** 2):
            lines.append(f"heard {step} mast")
    with open("survey") as survey, open(path, "w") as file:
        file.write("\n".join(lines) + "\n" + survey.read())


def printed_rows(options, path="survey"):
    command = [os.environ["PROGRAM"], path, *options]
    table = subprocess.run(command, check=True, stdout=subprocess.PIPE, text=True).stdout
    return [line.split() for line in table.splitlines()[1:]]


def check(options, rocks, route, path="survey"):
    """Returns the detections that are marked."""
    rows = printed_rows(options, path)
    places = [(int(row[1]), int(row[2])) for row in rows]
    misses = [math.dist(place, truth) for place, truth in zip(places, route)]
    covered = sum(miss <= float(row[3]) + 0.05 for miss, row in zip(misses, rows)) / len(rows)
    mean_miss = sum(misses) / len(misses)
    print(f"{options}: {covered:.0%} within the radius, off by {mean_miss:.1f} cells on average")
    assert len(rows) == STEPS + 1 and rocks.isdisjoint(places)

    # One route's misses come in long runs, so only the mean of many routes would be near 90%.
    assert covered > 0.75
    assert mean_miss < sum(float(row[3]) for row in rows) / len(rows) < 70
    return {(int(row[0]), name[:-1]) for row in rows for name in row[5:] if name.endswith("?")}


def is_clear(x, y, dx, dy, rocks):
    """Whether a move's line stays on the map and touches no rock, even at a corner."""
    return all(
        0 <= x + right < SIDE and 0 <= y + down < SIDE and (x + right, y + down) not in rocks
        for right in range(min(dx, 0), max(dx, 0) + 1)
        for down in range(min(dy, 0), max(dy, 0) + 1)
        if 2 * abs(dx * down - dy * right) <= abs(dx) + abs(dy)
    )


def check_route(options, rocks, start):
    """Returns the rows of --route, once it's checked that the animal could have walked them."""
    rows = printed_rows(["--route", *options])
    places = [(int(row[1]), int(row[2])) for row in rows]
    assert [int(row[0]) for row in rows] == list(range(STEPS + 1)) and places[0] == start
    for (x, y), (next_x, next_y) in zip(places, places[1:]):
        dx, dy = next_x - x, next_y - y
        assert dx * dx + dy * dy <= SPEED * SPEED and is_clear(x, y, dx, dy, rocks)
    return rows


def main():
    rng = random.Random(int(sys.argv[1]) if len(sys.argv) > 1 else 1)
    rocks = make_rocks(rng)
    route = make_route(rng, rocks)
    write_survey("survey", rng, rocks, route)
    check([], rocks, route)
    check_route([], rocks, route[0])

    add_mast("with-mast", random.Random(1), route)
    check([], rocks, route, "with-mast")
    assert all(int(row[4]) >= 10 for row in printed_rows([], "with-mast")[1:])

    # However many guesses there are, the pool sets the memory. 4,000,000 slots are about 8 MB.
    check(["--guesses", "1000000000"], rocks, route)

    true, false = add_faults("survey", rng)
    for options in [], ["--guesses", "1000000000"]:
        marked = check(options, rocks, route)
        print(f"marked {len(marked & false)} of {len(false)} false, and {len(marked & true)} true")
        assert len(marked & false) > 0.9 * len(false) and len(marked & true) < 0.1 * len(true)

    # With one thread, the route comes from the same guesses as the table.
    options = ["--threads", "1", "--guesses", "10000"]
    heard = [row[3:] for row in check_route(options, rocks, route[0])]
    assert heard == [row[5:] for row in printed_rows(options)]
    assert resource.getrusage(resource.RUSAGE_CHILDREN).ru_maxrss < 150_000


main()
