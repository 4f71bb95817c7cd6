#!/usr/bin/env python3
"""Simulates an animal in a large desert, and checks the built program against its true route."""
import math
import os
import random
import resource
import subprocess
import sys

from desert import Ground, Receiver, receiver_lines, survey_text

SIDE, STEPS, SPEED, RANGE, NOISE = 1000, 2000, 8, 12, 0.0001


def make_ground(rng):
    rocks = set()
    for _ in range(400):
        x, y, radius = rng.randrange(SIDE), rng.randrange(SIDE), rng.randrange(3, 15)
        span = range(-radius, radius + 1)
        rocks.update((x + dx, y + dy) for dx in span for dy in span if math.hypot(dx, dy) <= radius)
    return Ground(SIDE, rocks)


def is_roomy(ground, x, y, dx, dy):
    """Whether the whole rectangle around a move is open. This animal takes no narrower way."""
    columns = range(min(x, x + dx), max(x, x + dx) + 1)
    rows = range(min(y, y + dy), max(y, y + dy) + 1)
    return all(ground.is_open(column, row) for column in columns for row in rows)


def make_route(rng, ground):
    x, y = ground.open_near_middle()
    route = [(x, y)]
    while len(route) <= STEPS:
        dx, dy = rng.randint(-SPEED, SPEED), rng.randint(-SPEED, SPEED)
        if math.hypot(dx, dy) <= SPEED and is_roomy(ground, x, y, dx, dy):
            x, y = x + dx, y + dy
            route.append((x, y))
    return route


def write_survey(path, rng, ground, route):
    lines = receiver_lines(rng, ground.random_receivers(rng, 300, RANGE), route)
    with open(path, "w") as file:
        file.write(survey_text(ground, SPEED, route, lines))


def add_faults(path, rng):
    """Adds outages and false detections to a survey. Returns those that are true, and the rest."""
    with open(path) as file:
        lines = file.read().splitlines()
    mute = range(900, 1001)
    starts = [rng.randrange(1, STEPS - 300) for _ in range(300)]
    down = {f"r{number}": range(start, start + 300) for number, start in enumerate(starts)}
    heard = {(int(line.split()[1]), line.split()[2]) for line in lines if line.startswith("heard")}
    true = {(step, name) for step, name in heard if step not in mute and step not in down[name]}
    false = {
        (step, name)
        for name in down
        for step in range(1, STEPS + 1)
        if step not in down[name] and rng.random() < NOISE
    } - true

    faults = [f"noise {NOISE}", f"mute {mute[0]} {mute[-1]}"]
    faults += [f"down {name} {steps[0]} {steps[-1]}" for name, steps in down.items()]
    faults += ["heard %d %s" % detection for detection in sorted(true | false)]
    rest = [line for line in lines if not line.startswith("heard")]
    with open(path, "w") as file:
        file.write("\n".join(faults + rest) + "\n")
    return true, false


def add_mast(path, rng, route):
    """Writes a copy of the survey, with a mast that hears the whole map."""
    lines = receiver_lines(rng, [Receiver("mast", (SIDE // 2, SIDE // 2), 2 * SIDE)], route)
    with open("survey") as survey, open(path, "w") as file:
        file.write("\n".join(lines) + "\n" + survey.read())


def printed_rows(options, path="survey"):
    command = [os.environ["PROGRAM"], path, *options]
    table = subprocess.run(command, check=True, stdout=subprocess.PIPE, text=True).stdout
    return [line.split() for line in table.splitlines()[1:]]


def check(options, ground, route, path="survey"):
    """Returns the detections that are marked."""
    rows = printed_rows(options, path)
    places = [(int(row[1]), int(row[2])) for row in rows]
    misses = [math.dist(place, truth) for place, truth in zip(places, route)]
    covered = sum(miss <= float(row[3]) + 0.05 for miss, row in zip(misses, rows)) / len(rows)
    mean_miss = sum(misses) / len(misses)
    print(f"{options}: {covered:.0%} within the radius, off by {mean_miss:.1f} cells on average")
    assert len(rows) == STEPS + 1 and ground.rocks.isdisjoint(places)

    # One route's misses come in long runs, so only the mean of many routes would be near 90%.
    assert covered > 0.75
    assert mean_miss < sum(float(row[3]) for row in rows) / len(rows) < 70
    return {(int(row[0]), name[:-1]) for row in rows for name in row[5:] if name.endswith("?")}


def check_route(options, ground, start):
    """Returns the rows of --route, once it's checked that the animal could have walked them."""
    rows = printed_rows(["--route", *options])
    places = [(int(row[1]), int(row[2])) for row in rows]
    assert [int(row[0]) for row in rows] == list(range(STEPS + 1)) and places[0] == start
    for (x, y), (next_x, next_y) in zip(places, places[1:]):
        dx, dy = next_x - x, next_y - y
        assert dx * dx + dy * dy <= SPEED * SPEED and ground.is_clear((x, y), (dx, dy))
    return rows


def main():
    rng = random.Random(int(sys.argv[1]) if len(sys.argv) > 1 else 1)
    ground = make_ground(rng)
    route = make_route(rng, ground)
    write_survey("survey", rng, ground, route)
    check([], ground, route)
    check_route([], ground, route[0])

    add_mast("with-mast", random.Random(1), route)
    check([], ground, route, "with-mast")
    assert all(int(row[4]) >= 10 for row in printed_rows([], "with-mast")[1:])

    # However many guesses there are, the pool sets the memory. 4,000,000 slots are about 8 MB.
    check(["--guesses", "1000000000"], ground, route)

    true, false = add_faults("survey", rng)
    for options in [], ["--guesses", "1000000000"]:
        marked = check(options, ground, route)
        print(f"marked {len(marked & false)} of {len(false)} false, and {len(marked & true)} true")
        assert len(marked & false) > 0.9 * len(false) and len(marked & true) < 0.1 * len(true)

    # With one thread, the route comes from the same guesses as the table.
    options = ["--threads", "1", "--guesses", "10000"]
    heard = [row[3:] for row in check_route(options, ground, route[0])]
    assert heard == [row[5:] for row in printed_rows(options)]
    assert resource.getrusage(resource.RUSAGE_CHILDREN).ru_maxrss < 150_000


main()
