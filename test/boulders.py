#!/usr/bin/env python3
"""Simulates animals among scattered rocks and thin walls, and checks the built program's tables.

The maps are large, so that most are worked by blocks. usage: boulders.py [FIRST_SEED [COUNT]]
"""
import concurrent.futures
import functools
import math
import os
import random
import subprocess
import sys

SIDE, STEPS, RECEIVERS, NOISE = 500, 720, 30, 0.0001


def make_rocks(rng, has_walls):
    cells = [(x, y) for x in range(SIDE) for y in range(SIDE)]
    if has_walls:
        spacing = rng.randrange(8, 20)
        return {(x, y) for x, y in cells if 0 in (x % spacing, y % spacing) and rng.random() < 0.85}
    density = rng.uniform(0.05, 0.3)
    return {cell for cell in cells if rng.random() < density}


@functools.cache
def lines_within(speed):
    """Returns the cells that each move's line touches, even at a corner."""
    span = range(-speed, speed + 1)
    return {
        (dx, dy): [
            (x, y)
            for x in range(min(dx, 0), max(dx, 0) + 1)
            for y in range(min(dy, 0), max(dy, 0) + 1)
            if 2 * abs(dx * y - dy * x) <= abs(dx) + abs(dy)
        ]
        for dx in span
        for dy in span
        if math.hypot(dx, dy) <= speed
    }


def clear_moves(place, speed, rocks):
    x, y = place
    return [
        (x + dx, y + dy)
        for (dx, dy), touched in lines_within(speed).items()
        if 0 <= x + dx < SIDE and 0 <= y + dy < SIDE
        if not any((x + right, y + down) in rocks for right, down in touched)
    ]


def make_route(rng, speed, rocks, drifts):
    """Moves by README.md's rule, but one that drifts sometimes takes the better of two moves."""
    start = (SIDE // 2, SIDE // 2)
    while len(clear_moves(start, speed, rocks)) < 10:
        start = (start[0] + 1, start[1])
    route = [start]
    for step in range(STEPS):
        if step % 200 == 0:
            goal = (rng.randrange(SIDE), rng.randrange(SIDE))
        tries = 2 if drifts and rng.random() < 0.5 else 1
        moves = rng.choices(clear_moves(route[-1], speed, rocks), k=tries)
        route.append(min(moves, key=lambda place: math.dist(place, goal)))
    return route


def make_survey(rng, speed, rocks, route, noise):
    lines = [f"steps {STEPS}", f"speed {speed}", "start %d %d" % route[0], f"noise {noise}"]
    for number in range(RECEIVERS):
        place = [min(max(part + rng.randint(-8, 8), 0), SIDE - 1) for part in rng.choice(route)]
        reach = rng.randint(3, 8)
        lines.append(f"receiver r{number} {place[0]} {place[1]} {reach}")
        for step in range(1, STEPS + 1):
            chance = 0.9 * (1 - (math.dist(place, route[step]) / reach) ** 2)
            if rng.random() < chance or rng.random() < noise:
                lines.append(f"heard {step} r{number}")
    lines.append("map")
    lines += ["".join(".#"[(x, y) in rocks] for x in range(SIDE)) for y in range(SIDE)]
    return "\n".join(lines) + "\n"


def fault(seed):
    """Says what's wrong with a drawn survey's table, if anything."""
    rng = random.Random(seed)
    speed = 12 if seed % 8 == 0 else rng.randint(7, 8)
    rocks = make_rocks(rng, has_walls=seed % 3 == 0)
    route = make_route(rng, speed, rocks, drifts=seed % 2 == 1)
    survey = make_survey(rng, speed, rocks, route, rng.choice([0, NOISE]))
    command = [os.environ["PROGRAM"], "--threads", "1"]
    result = subprocess.run(command, input=survey, capture_output=True, text=True)
    if result.returncode != 0 or "too few routes" in result.stderr:
        return f"survey {seed}: {result.stderr.splitlines()[0]}"

    rows = [[float(word) for word in line.split()[1:4]] for line in result.stdout.splitlines()[1:]]
    held = sum(math.dist(row[:2], truth) <= row[2] + 0.05 for row, truth in zip(rows, route))

    # One route's misses come in long runs, and drifting isn't quite by the rule.
    if held < 0.7 * len(route):
        return f"survey {seed}: the radius held the animal at {held} of {len(route)} steps"
    return None


def main():
    first = int(sys.argv[1]) if len(sys.argv) > 1 else 0
    count = int(sys.argv[2]) if len(sys.argv) > 2 else 24
    with concurrent.futures.ThreadPoolExecutor(os.cpu_count()) as threads:
        faults = [found for found in threads.map(fault, range(first, first + count)) if found]
    sys.exit("\n".join(faults) or None)


main()
