"""README.md's rules for moving and for being heard, for the scripts that simulate an animal.

A script's survey depends on the order of its random draws, so changing that order here would give
every script new surveys.
"""
import collections
import functools
import math

Receiver = collections.namedtuple("Receiver", "name place range")


@functools.cache
def moves_within(speed):
    span = range(-speed, speed + 1)
    return [(dx, dy) for dx in span for dy in span if math.hypot(dx, dy) <= speed]


@functools.cache
def touched_cells(dx, dy):
    """Lists the cells that a move's line touches, even at a corner."""
    return [
        (x, y)
        for x in range(min(dx, 0), max(dx, 0) + 1)
        for y in range(min(dy, 0), max(dy, 0) + 1)
        if 2 * abs(dx * y - dy * x) <= abs(dx) + abs(dy)
    ]


class Ground:
    """A square map, and the set of its impassable cells."""

    def __init__(self, side, rocks):
        self.side, self.rocks = side, rocks

    def is_open(self, x, y):
        return 0 <= x < self.side and 0 <= y < self.side and (x, y) not in self.rocks

    def is_clear(self, place, move):
        """Whether a move's line stays on the map and touches no rock."""
        (x, y), (dx, dy) = place, move
        return self.is_open(x + dx, y + dy) and not any(
            (x + right, y + down) in self.rocks for right, down in touched_cells(dx, dy)
        )

    def open_near_middle(self):
        """Returns the first open cell that's east of the middle, or the middle itself."""
        middle = self.side // 2
        return next((x, middle) for x in range(middle, self.side) if self.is_open(x, middle))

    def random_place(self, rng):
        return rng.randrange(self.side), rng.randrange(self.side)

    def random_receivers(self, rng, count, reach):
        return [Receiver(f"r{number}", self.random_place(rng), reach) for number in range(count)]


def receiver_lines(rng, receivers, route, noise=None):
    """Returns each receiver's line, and those of its detections of an animal on this route.

    With a `noise`, even 0, it draws again for a false detection at each step that has no true one.
    """
    lines = []
    for name, place, reach in receivers:
        lines.append(f"receiver {name} {place[0]} {place[1]} {reach}")
        for step in range(1, len(route)):
            chance = 0.9 * (1 - (math.dist(place, route[step]) / reach) ** 2)
            if rng.random() < chance or (noise is not None and rng.random() < noise):
                lines.append(f"heard {step} {name}")
    return lines


def survey_text(ground, speed, route, lines):
    """Returns the survey of an animal on this route, with these lines before its map."""
    opening = [f"steps {len(route) - 1}", f"speed {speed}", "start %d %d" % route[0]]
    span = range(ground.side)
    rows = ["".join(".#"[(x, y) in ground.rocks] for x in span) for y in span]
    return "\n".join([*opening, *lines, "map", *rows]) + "\n"
