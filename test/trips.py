#!/usr/bin/env python3
"""Runs surveys whose trips few blind guesses would find, with the default guesses and pool.

The right places and marks come from an exact calculation by README.md's rules.
"""
import collections
import math
import os
import subprocess
import sys

# `places` has the animal's mean place at some steps, `marked` the detections that are false, and
# `radii` the radius at some steps.
Trip = collections.namedtuple(
    "Trip", "name size is_rock lines places marked radii", defaults=[[], {}]
)


def heard(name, first, last, but_every=None):
    steps = [step for step in range(first, last + 1) if not but_every or step % but_every]
    return "".join(f"heard {step} {name}\n" for step in steps)


def dash(first):
    return "".join(f"heard {first + at} {name}\n" for at, name in enumerate("abc"))


def is_never(_x, _y):
    return False


def silent_pass(noise):
    return Trip(
        f"a silent receiver in the nearest pass, with noise {noise}",
        (80, 120),
        lambda x, y: x == 40 and y < 70 and not 8 <= y <= 12,
        "steps 310\nspeed 2\nstart 10 10\nreceiver pass 40 10 15\nreceiver den 70 10 3\n"
        f"noise {noise}\n{heard('den', 301, 310)}",
        {150: (39.3, 65.4), 310: (70, 10)},
    )


def box_canyon(noise):
    return Trip(
        f"one true detection at the release, with noise {noise}",
        (200, 120),
        lambda x, y: (y in (56, 64) and 60 <= x <= 120) or (x == 120 and 56 <= y <= 64),
        "steps 400\nspeed 2\nstart 115 60\nreceiver mast 115 60 50\nreceiver den 140 60 3\n"
        f"noise {noise}\nheard 1 mast\ndown mast 2 400\n{heard('den', 391, 400)}",
        {150: (66, 60), 400: (140, 60)},
    )


TRIPS = [
    silent_pass(0.0001),
    silent_pass(0),
    Trip(
        "one false detection before twenty true ones",
        (80, 100),
        lambda x, y: x == 40 and y < 80,
        "steps 600\nspeed 1\nstart 50 30\nreceiver den 10 10 3\nreceiver tank 20 30 3\n"
        f"noise 0.001\nheard 300 tank\n{heard('den', 581, 600)}",
        {250: (38.3, 75.1), 600: (10, 10)},
        [(300, "tank")],
    ),
    Trip(
        "a range that reaches across a ridge",
        (80, 80),
        lambda x, y: x == 40 and y < 60,
        f"steps 300\nspeed 2\nstart 20 20\nreceiver den 43 20 6\n{heard('den', 261, 300, 10)}",
        {150: (39.9, 56.1), 300: (43.6, 20)},
    ),
    box_canyon(0.0001),
    box_canyon(0),
    Trip(
        "a mast that hears the whole area",
        (150, 40),
        is_never,
        "steps 300\nspeed 2\nstart 10 20\nreceiver den 130 20 3\nreceiver mast 70 20 500\n"
        f"{heard('den', 291, 300)}{heard('mast', 1, 300, 10)}",
        {150: (70.6, 20.2), 300: (130, 20)},
    ),
    Trip(
        "rivals with a rock between them",
        (14, 12),
        lambda x, y: (x, y) == (7, 4),
        "steps 3\nspeed 9\nstart 8 7\nreceiver a 7 3 1\nreceiver b 9 10 3\n"
        "noise 0.000000001\nheard 2 a\nheard 3 b\n",
        {3: (8.7, 9.2)},
        [(2, "a")],
    ),
    Trip(
        "two wide receivers that hear at once",
        (200, 41),
        is_never,
        "steps 200\nspeed 2\nstart 20 20\nreceiver a 40 20 60\nreceiver b 150 20 61\n"
        "mute 1 199\nheard 200 a\nheard 200 b\n",
        {100: (56.4, 20), 200: (92.9, 20)},
    ),
    Trip(
        "a false detection some time before a real visit",
        (150, 60),
        is_never,
        "steps 520\nspeed 1\nstart 10 30\nreceiver den 130 30 8\n"
        f"noise 0.001\nheard 450 den\n{heard('den', 501, 520)}",
        {450: (111.9, 30), 520: (129.2, 30)},
        [(450, "den")],
    ),
    Trip(
        "a detection that needs planning before the one before",
        (200, 81),
        is_never,
        "steps 101\nspeed 2\nstart 5 40\nreceiver wide 100 40 60\nreceiver den 100 5 2\n"
        "heard 100 wide\nheard 101 den\n",
        {50: (41.8, 12.2), 101: (99.2, 4.5)},
    ),
    Trip(
        "winding ground",
        (61, 5),
        lambda x, y: x % 2 == 1 and y != (4 if x % 4 == 1 else 0),
        "steps 200\nspeed 8\nstart 0 0\nreceiver den 60 2 2\nheard 200 den\n",
        {100: (29.4, 2), 200: (60, 2)},
    ),
    # The rest are on larger maps, where the look ahead has to choose how finely to work.
    Trip(
        "a silent receiver in the nearest pass, on a large map",
        (1000, 1000),
        lambda x, y: x == 163 and y < 280 and not 32 <= y <= 48,
        "steps 310\nspeed 8\nstart 40 40\nreceiver pass 160 40 60\nreceiver den 280 40 12\n"
        f"noise 0.0001\n{heard('den', 301, 310)}",
        {150: (159.2, 262.2), 310: (280, 40)},
    ),
    Trip(
        "a long trip at half the speed",
        (760, 760),
        is_never,
        "steps 1000\nspeed 2\nstart 20 20\nreceiver far 720 720 3\nheard 1000 far\n",
        {500: (369.3, 369.3), 1000: (718.8, 718.8)},
    ),
    Trip(
        "rivals with a rock between them, after a long silence",
        (200, 200),
        lambda x, y: (x, y) == (100, 101),
        "steps 200\nspeed 9\nstart 101 104\nreceiver a 100 100 1\nreceiver b 102 107 3\n"
        "noise 0.000000001\nheard 199 a\nheard 200 b\n",
        {200: (101.9, 106.5)},
        [(199, "a")],
    ),
    # In these, only a few lines between the boulders lead from one receiver to the next.
    Trip(
        "two sure detections among boulders",
        (300, 300),
        lambda x, y: (x + 4 * y) % 11 == 0,
        "steps 400\nspeed 12\nstart 150 150\nreceiver a 151 158 2\nreceiver b 146 148 2\n"
        "heard 390 a\nheard 391 b\n",
        {390: (150.1, 157.9), 391: (146.1, 148.2)},
    ),
    Trip(
        "three dashes among boulders",
        (200, 200),
        lambda x, y: (x + 3 * y) % 13 == 0,
        "steps 400\nspeed 12\nstart 100 100\nreceiver a 95 101 2\nreceiver b 100 91 2\n"
        f"receiver c 90 92 2\nnoise 0.000001\n{dash(100)}{dash(200)}{dash(300)}",
        {100: (95.9, 101.1), 201: (100, 91.3), 302: (90, 92.4)},
    ),
    Trip(
        "one dash among boulders",
        (200, 200),
        lambda x, y: (x + 3 * y) % 13 == 0,
        "steps 400\nspeed 8\nstart 100 100\nreceiver a 109 95 2\nreceiver b 113 102 2\n"
        f"receiver c 115 109 2\nnoise 0.000001\n{dash(390)}",
        {390: (109.4, 95.5), 391: (112.2, 102), 392: (114.1, 108.6)},
        radii={390: 1.4},
    ),
    # In these no line does, though blocks of 2 by 2 show a way.
    Trip(
        "a dash among boulders whose first detection is false",
        (200, 200),
        lambda x, y: (x + 3 * y) % 13 == 0,
        "steps 400\nspeed 8\nstart 100 100\nreceiver a 97 99 2\nreceiver b 89 99 2\n"
        f"receiver c 86 94 3\nnoise 0.000001\n{dash(390)}",
        {390: (89.2, 99.2), 391: (89, 98.8), 392: (86.3, 94.1)},
        [(390, "a")],
    ),
    Trip(
        "a dash among boulders whose last detection is false",
        (200, 200),
        lambda x, y: (x + 3 * y) % 13 == 0,
        "steps 400\nspeed 8\nstart 100 100\nreceiver a 102 97 2\nreceiver b 105 93 2\n"
        f"receiver c 110 87 2\nnoise 0.000001\n{dash(390)}",
        {390: (103, 96.8), 391: (104.8, 92.7), 392: (105.3, 92)},
        [(392, "c")],
    ),
]


def fault(trip, threads):
    """Says what's wrong with the table, if anything."""
    command = [os.environ["PROGRAM"], "survey", "--threads", threads]
    result = subprocess.run(command, capture_output=True, text=True)
    if result.returncode != 0 or "too few routes" in result.stderr:
        return result.stderr.strip()

    rows = [line.split() for line in result.stdout.splitlines()[1:]]
    for step, place in trip.places.items():
        x, y, radius = map(float, rows[step][1:4])

        # The table has a whole cell that a route was at, which the mean needn't be.
        if math.dist((x, y), place) > 1.5 + radius / 5:
            return f"step {step} is at {x:g}, {y:g}, and not near {place}"

    for step, radius in trip.radii.items():
        if float(rows[step][3]) != radius:
            return f"step {step} has a radius of {rows[step][3]}, and not {radius}"

    marked = [(int(row[0]), name[:-1]) for row in rows for name in row[5:] if name.endswith("?")]
    return None if marked == trip.marked else f"{marked} are marked"


def main():
    faults = []
    for trip in TRIPS:
        columns, rows = map(range, trip.size)
        ground = ["".join(".#"[trip.is_rock(x, y)] for x in columns) for y in rows]
        with open("survey", "w") as file:
            file.write(trip.lines + "map\n" + "\n".join(ground) + "\n")
        for threads in "1", "4":
            if found := fault(trip, threads):
                faults.append(f"{trip.name}, on {threads} threads: {found}")
    sys.exit("\n".join(faults) or None)


main()
