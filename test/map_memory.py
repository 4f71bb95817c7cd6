#!/usr/bin/env python3
"""Checks that drawing the map takes little memory beside a large, full pool."""
import os
import subprocess


def peak_memory(*options):
    command = [os.environ["PROGRAM"], "survey", "-n", "50000", "-p", "50000000", *options]
    child = subprocess.Popen(command, stdout=subprocess.DEVNULL)
    _, status, usage = os.wait4(child.pid, 0)
    assert status == 0
    return usage.ru_maxrss


with open("survey", "w") as file:
    file.write("steps 1200\nspeed 4\nstart 50 50\nmap\n" + ("." * 100 + "\n") * 100)

plain, with_map = peak_memory(), peak_memory("--map")
print(f"{plain} KB, and {with_map} KB with --map")
assert with_map < 1.25 * plain
