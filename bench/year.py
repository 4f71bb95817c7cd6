#!/usr/bin/env python3
"""Writes one of the two surveys that the program is timed on: a year of hourly listening.

usage: year.py wander|trek SURVEY [SEED [NOISE]]

The animal's true route goes in SURVEY.route. NOISE adds false detections to the same survey.
"""
import math
import random
import sys

SIDE, STEPS, SPEED, RECEIVERS, RANGE = 1000, 8760, 8, 300, 12
SPAN = range(-SPEED, SPEED + 1)
MOVES = [(dx, dy) for dx in SPAN for dy in SPAN if math.hypot(dx, dy) <= SPEED]


def make_mesas(rng):
    rocks = set()
    while len(rocks) < SIDE * SIDE // 10:
        x, y, radius = rng.randrange(SIDE), rng.randrange(SIDE), rng.randrange(3, 15)
        rocks.update(
            (column, row)
            for column in range(max(x - radius, 0), min(x + radius + 1, SIDE))
            for row in range(max(y - radius, 0), min(y + radius + 1, SIDE))
            if math.hypot(column - x, row - y) <= radius
        )
    return rocks


def touched_cells(dx, dy):
    """Lists the cells that a move's line touches, even at a corner."""
    return [
        (x, y)
        for x in range(min(dx, 0), max(dx, 0) + 1)
        for y in range(min(dy, 0), max(dy, 0) + 1)
        if 2 * abs(dx * y - dy * x) <= abs(dx) + abs(dy)
    ]


TOUCHED = {move: touched_cells(*move) for move in MOVES}


def random_step(rng, rocks, place):
    while True:
        move = rng.choice(MOVES)
        cells = [(place[0] + x, place[1] + y) for x, y in TOUCHED[move]]
        if all(0 <= x < SIDE and 0 <= y < SIDE and (x, y) not in rocks for x, y in cells):
            return place[0] + move[0], place[1] + move[1]


def wander(rng, rocks, _receivers, place):
    while True:
        place = random_step(rng, rocks, place)
        yield place


def trek(rng, rocks, receivers, place):
    """Goes to one of the nearest receivers, rests beside it, and goes on to another."""

    def toward(goal, choices):
        steps = [random_step(rng, rocks, place) for _ in range(choices)]
        return min(steps, key=lambda to: math.dist(to, goal))

    camps = [receiver for receiver in receivers if receiver not in rocks]
    while True:
        goal = rng.choice(sorted(camps, key=lambda camp: math.dist(camp, place))[1:6])
        while math.dist(place, goal) > RANGE / 2:
            place = toward(goal, 4)
            yield place
        for _ in range(rng.randrange(20, 60)):
            place = toward(goal, 6)
            yield place


def main():
    animal, path = {"wander": wander, "trek": trek}[sys.argv[1]], sys.argv[2]
    rng = random.Random(int(sys.argv[3]) if len(sys.argv) > 3 else 2)
    rocks = make_mesas(rng)
    receivers = [(rng.randrange(SIDE), rng.randrange(SIDE)) for _ in range(RECEIVERS)]
    start = next((x, SIDE // 2) for x in range(SIDE // 2, SIDE) if (x, SIDE // 2) not in rocks)
    walk = animal(rng, rocks, receivers, start)
    route = [start] + [next(walk) for _ in range(STEPS)]

    lines = [f"steps {STEPS}", f"speed {SPEED}", "start %d %d" % start]
    for number, place in enumerate(receivers):
        lines.append(f"receiver r{number} {place[0]} {place[1]} {RANGE}")
        for step in range(1, STEPS + 1):
            if rng.random() < 0.9 * (1 - (math.dist(place, route[step]) / RANGE) ** 2):
                lines.append(f"heard {step} r{number}")
    if len(sys.argv) > 4:
        noise = float(sys.argv[4])
        lines.append(f"noise {noise}")
        for number in range(RECEIVERS):
            steps = [step for step in range(1, STEPS + 1) if rng.random() < noise]
            lines += [f"heard {step} r{number}" for step in steps]
    lines.append("map")
    lines += ["".join(".#"[(x, y) in rocks] for x in range(SIDE)) for y in range(SIDE)]
    with open(path, "w") as file:
        file.write("\n".join(lines) + "\n")
    with open(path + ".route", "w") as file:
        file.writelines("%d %d\n" % place for place in route)


main()
