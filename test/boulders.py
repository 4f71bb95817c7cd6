#!/usr/bin/env python3
"""Simulates animals among scattered rocks and thin walls, and checks the built program's tables.

The maps are large, so that most are worked by blocks. usage: boulders.py [FIRST_SEED [COUNT]]
"""
import concurrent.futures
import math
import os
import random
import subprocess
import sys

from desert import Ground, Receiver, moves_within, receiver_lines, survey_text

SIDE, STEPS, RECEIVERS, NOISE = 500, 720, 30, 0.0001


def make_rocks(rng, has_walls):
    cells = [(x, y) for x in range(SIDE) for y in range(SIDE)]
    if has_walls:
        spacing = rng.randrange(8, 20)
        return {(x, y) for x, y in cells if 0 in (x % spacing, y % spacing) and rng.random() < 0.85}
    density = rng.uniform(0.05, 0.3)
    return {cell for cell in cells if rng.random() < density}


def clear_moves(place, speed, ground):
    moves = [move for move in moves_within(speed) if ground.is_clear(place, move)]
    return [(place[0] + dx, place[1] + dy) for dx, dy in moves]


def make_route(rng, speed, ground, drifts):
    """Moves by README.md's rule, but one that drifts sometimes takes the better of two moves."""
    start = (SIDE // 2, SIDE // 2)
    while len(clear_moves(start, speed, ground)) < 10:
        start = (start[0] + 1, start[1])
    route = [start]
    for step in range(STEPS):
        if step % 200 == 0:
            goal = ground.random_place(rng)
        tries = 2 if drifts and rng.random() < 0.5 else 1
        moves = rng.choices(clear_moves(route[-1], speed, ground), k=tries)
        route.append(min(moves, key=lambda place: math.dist(place, goal)))
    return route


def make_survey(rng, speed, ground, route, noise):
    lines = [f"noise {noise}"]
    for number in range(RECEIVERS):
        place = [min(max(part + rng.randint(-8, 8), 0), SIDE - 1) for part in rng.choice(route)]
        receiver = Receiver(f"r{number}", place, rng.randint(3, 8))
        lines += receiver_lines(rng, [receiver], route, noise)
    return survey_text(ground, speed, route, lines)


def fault(seed):
    """Says what's wrong with a drawn survey's table, if anything."""
    rng = random.Random(seed)
    speed = 12 if seed % 8 == 0 else rng.randint(7, 8)
    ground = Ground(SIDE, make_rocks(rng, has_walls=seed % 3 == 0))
    route = make_route(rng, speed, ground, drifts=seed % 2 == 1)
    survey = make_survey(rng, speed, ground, route, rng.choice([0, NOISE]))
    command = [os.environ["PROGRAM"], "--threads", "1"]
    result = subprocess.run(command, input=survey, capture_output=True, text=True)
    if result.returncode != 0 or "too few routes" in result.stderr:
        return f"survey {seed}: {result.stderr.splitlines()[0]}"

    rows = [[float(word) for word in line.split()[1:4]] for line in result.stdout.splitlines()[1:]]
    held = sum(math.dist(row[:2], truth) <= row[2] + 0.05 for row, truth in zip(rows, route))

    # One route's misses come in long runs, and drifting isn't quite by the rule.
    if held < 0.7 * len(route):
        return f"survey {seed}: the radius held the animal at {held} of {len(route)} steps"
    return None


def main():
    first = int(sys.argv[1]) if len(sys.argv) > 1 else 0
    count = int(sys.argv[2]) if len(sys.argv) > 2 else 24
    with concurrent.futures.ThreadPoolExecutor(os.cpu_count()) as threads:
        faults = [found for found in threads.map(fault, range(first, first + count)) if found]
    sys.exit("\n".join(faults) or None)


main()
