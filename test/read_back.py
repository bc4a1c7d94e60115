#!/usr/bin/env python3
"""Reads the built program's shortlists as a builder would, and compares them with brute force."""
import itertools
import math
import os
import random
import re
import subprocess
from collections import Counter
from fractions import Fraction

MESH = re.compile(r"(\d+) +(\S.*?) +drives +(\d+) +(\S.*)")
DRIFT = re.compile(r"(gains|loses) 1° in ([\d,.]+) (day|year)")


def follow(entry):
    """Turns the shaft once. Returns the wheels that were used, and the planet's signed turns."""
    wheels, turns, place = [], Fraction(1), "on the shaft"
    for driver, driver_place, driven, driven_place in MESH.findall(entry):
        assert driver_place == place
        if place == "(idler)":
            assert int(driver) == wheels[-1]
        else:
            wheels.append(int(driver))
        wheels.append(int(driven))
        turns *= Fraction(-int(driver), int(driven))
        place = driven_place
    assert place == "on the planet"
    return wheels, turns


def read_shortlist(planet, shaft, opposite, options, supply):
    """Checks each printed train, and returns its count of wheels and its miss."""
    command = [os.environ["PROGRAM"], "--planet", planet, "--shaft", shaft, *options]
    command += ["--opposite"] * opposite
    print(*command[1:])
    output = subprocess.run(command, check=True, capture_output=True, encoding="utf-8").stdout

    target = Fraction(shaft) / Fraction(planet)
    shortlist = []
    for entry in output.split("\n\n")[1:-1]:
        wheels, turns = follow(entry)
        ratio, miss = abs(turns), abs(abs(turns) - target)
        assert Counter(wheels) <= supply and (turns < 0) == opposite
        assert entry.startswith(f"{len(wheels)} wheels")
        assert f"ratio {ratio.numerator}/{ratio.denominator}," in entry
        assert ("exact" in entry) == (miss == 0)
        if miss:
            way, number, unit = DRIFT.search(entry).groups()
            days = Fraction(number.replace(",", "")) * (Fraction("365.25") if unit == "year" else 1)
            assert Fraction("0.99") < days / Fraction(shaft) * miss * 360 <= 1
            assert (way == "gains") == (ratio > target)
        shortlist.append((len(wheels), miss))
    return shortlist, output


def brute_force(target, opposite, owned):
    shortlist = []
    for stages in range(1, 7):
        wheel_count = 2 * stages + (stages % 2 != opposite)
        if wheel_count > len(owned):
            break
        ratios = set()
        for drivers in set(itertools.combinations(owned, stages)):
            left = (Counter(owned) - Counter(drivers)).elements()
            for driven in itertools.combinations(left, stages):
                ratios.add((math.prod(drivers), math.prod(driven)))
        miss = min(abs(Fraction(*ratio) - target) for ratio in ratios)
        if not shortlist or miss < shortlist[-1][1]:
            shortlist.append((wheel_count, miss))
    return shortlist


def small_drawers():
    rng = random.Random(1)
    for size in [*range(3, 14)] * 2:
        owned = sorted(rng.choices(range(8, rng.choice([20, 60])), k=size))
        planet = rng.choice(["1", "29.530589", "87.9691", "224.701", "686.98", "4332.59"])
        shaft, opposite = rng.choice(["1", "7", "365.25"]), rng.random() < 0.5
        options = ["--own", ",".join(map(str, owned)), "--stages", "6"]
        shortlist, _ = read_shortlist(planet, shaft, opposite, options, Counter(owned))
        assert shortlist == brute_force(Fraction(shaft) / Fraction(planet), opposite, owned)


def largest_inputs():
    plenty = Counter({teeth: 13 for teeth in range(1, 1001)})
    longest = "3." + str(7**200)[:98]

    shortlist, output = read_shortlist(longest, "1", False, ["--cut", "1-1000"], plenty)
    assert len(shortlist) == 2 and "3 or more stages weren't searched" in output

    shortlist, _ = read_shortlist("87.9691", "365.25636", False, ["--cut", "8-200"], plenty)
    assert len(shortlist) == 4

    # These halves come close to the largest product, and their cross products are far past it.
    options = ["--cut", "985-1000", "--stages", "6"]
    shortlist, _ = read_shortlist("1.09", "1", True, options, plenty)
    assert shortlist[-1][0] == 13


small_drawers()
largest_inputs()
