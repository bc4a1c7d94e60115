"""Runs the built program, $PROGRAM, and takes apart what it prints."""
import os
import re
import subprocess
from fractions import Fraction

MESH = re.compile(r"(\d+) +(\S.*?) +drives +(\d+) +(\S.*)")
CLOSING = (
    "Wheels on the same arbor turn together. Drift is measured against the periods as entered.\n"
)
STOPPED = "The search stopped early, so a better plan may exist.\n"


def run(arguments, seconds):
    print(*arguments, flush=True)
    command = [os.environ["PROGRAM"], *arguments]
    return subprocess.run(command, capture_output=True, encoding="utf-8", timeout=seconds)


def split_shortlist(output):
    """Returns the entry for each train."""
    return output.split("\n\n")[1:-1]


def split_plan(output):
    """Returns the entry for each planet, and the lines that list the wheels."""
    *entries, lists, _ = output.split("\n\n")
    return entries, lists.split("\n")


def follow(entry):
    """Turns the shaft once. Returns the wheels that were used, and the planet's signed turns."""
    wheels, turns, place = [], Fraction(1), "on the shaft"
    for driver, driver_place, driven, driven_place in MESH.findall(entry):
        assert driver_place == place
        if place == "(idler)":
            assert int(driver) == wheels[-1]
        else:
            wheels.append(int(driver))
        wheels.append(int(driven))
        turns *= Fraction(-int(driver), int(driven))
        place = driven_place
    assert place == "on the planet"
    return wheels, turns
