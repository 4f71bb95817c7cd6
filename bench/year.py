#!/usr/bin/env python3
"""Writes one of the two surveys that the program is timed on: a year of hourly listening.

usage: year.py wander|trek SURVEY [SEED [NOISE]]

The animal's true route goes in SURVEY.route. NOISE adds false detections to the same survey.
"""
import math
import pathlib
import random
import sys

sys.path.insert(0, str(pathlib.Path(__file__).resolve().parent.parent / "test"))
from desert import Ground, moves_within, receiver_lines, survey_text

SIDE, STEPS, SPEED, RECEIVERS, RANGE = 1000, 8760, 8, 300, 12


def make_mesas(rng):
    rocks = set()
    while len(rocks) < SIDE * SIDE // 10:
        x, y, radius = rng.randrange(SIDE), rng.randrange(SIDE), rng.randrange(3, 15)
        rocks.update(
            (column, row)
            for column in range(max(x - radius, 0), min(x + radius + 1, SIDE))
            for row in range(max(y - radius, 0), min(y + radius + 1, SIDE))
            if math.hypot(column - x, row - y) <= radius
        )
    return Ground(SIDE, rocks)


def random_step(rng, ground, place):
    while True:
        move = rng.choice(moves_within(SPEED))
        if ground.is_clear(place, move):
            return place[0] + move[0], place[1] + move[1]


def wander(rng, ground, _receivers, place):
    while True:
        place = random_step(rng, ground, place)
        yield place


def trek(rng, ground, receivers, place):
    """Goes to one of the nearest receivers, rests beside it, and goes on to another."""

    def toward(goal, choices):
        steps = [random_step(rng, ground, place) for _ in range(choices)]
        return min(steps, key=lambda to: math.dist(to, goal))

    camps = [receiver.place for receiver in receivers if ground.is_open(*receiver.place)]
    while True:
        goal = rng.choice(sorted(camps, key=lambda camp: math.dist(camp, place))[1:6])
        while math.dist(place, goal) > RANGE / 2:
            place = toward(goal, 4)
            yield place
        for _ in range(rng.randrange(20, 60)):
            place = toward(goal, 6)
            yield place


def main():
    animal, path = {"wander": wander, "trek": trek}[sys.argv[1]], sys.argv[2]
    rng = random.Random(int(sys.argv[3]) if len(sys.argv) > 3 else 2)
    ground = make_mesas(rng)
    receivers = ground.random_receivers(rng, RECEIVERS, RANGE)
    start = ground.open_near_middle()
    walk = animal(rng, ground, receivers, start)
    route = [start] + [next(walk) for _ in range(STEPS)]

    lines = receiver_lines(rng, receivers, route)
    if len(sys.argv) > 4:
        noise = float(sys.argv[4])
        lines.append(f"noise {noise}")
        for receiver in receivers:
            steps = [step for step in range(1, STEPS + 1) if rng.random() < noise]
            lines += [f"heard {step} {receiver.name}" for step in steps]
    with open(path, "w") as file:
        file.write(survey_text(ground, SPEED, route, lines))
    with open(path + ".route", "w") as file:
        file.writelines("%d %d\n" % place for place in route)


main()
