#!/usr/bin/env python3
"""Reads the built program's shortlists as a builder would, and compares them with brute force."""
import bisect
import itertools
import math
import os
import random
import re
import subprocess
from collections import Counter
from fractions import Fraction

MESH = re.compile(r"(\d+) +(\S.*?) +drives +(\d+) +(\S.*)")
DRIFT = re.compile(r"(gains|loses) 1° in ([\d,.]+) (day|year)")
PLANETS = ["1", "29.530589", "87.9691", "224.701", "686.98", "4332.59"]
PLENTY = 13  # No train has more wheels than this.


def follow(entry):
    """Turns the shaft once. Returns the wheels that were used, and the planet's signed turns."""
    wheels, turns, place = [], Fraction(1), "on the shaft"
    for driver, driver_place, driven, driven_place in MESH.findall(entry):
        assert driver_place == place
        if place == "(idler)":
            assert int(driver) == wheels[-1]
        else:
            wheels.append(int(driver))
        wheels.append(int(driven))
        turns *= Fraction(-int(driver), int(driven))
        place = driven_place
    assert place == "on the planet"
    return wheels, turns


def read_shortlist(planet, shaft, opposite, options, supply, seconds=None):
    """Checks each printed train, and returns its count of wheels and its miss."""
    command = [os.environ["PROGRAM"], "--planet", planet, "--shaft", shaft, *options]
    command += ["--opposite"] * opposite
    print(*command[1:])
    output = subprocess.check_output(command, encoding="utf-8", timeout=seconds)

    target = Fraction(shaft) / Fraction(planet)
    shortlist = []
    for entry in output.split("\n\n")[1:-1]:
        wheels, turns = follow(entry)
        ratio, miss = abs(turns), abs(abs(turns) - target)
        assert Counter(wheels) <= supply and (turns < 0) == opposite
        assert entry.startswith(f"{len(wheels)} wheels")
        assert f"ratio {ratio.numerator}/{ratio.denominator}," in entry
        assert ("exact" in entry) == (miss == 0)
        if miss:
            way, number, unit = DRIFT.search(entry).groups()
            days = Fraction(number.replace(",", "")) * (Fraction("365.25") if unit == "year" else 1)
            assert Fraction("0.99") < days / Fraction(shaft) * miss * 360 <= 1
            assert (way == "gains") == (ratio > target)
        shortlist.append((len(wheels), miss))
    return shortlist, output


def ways_to_draw(supply, count):
    """Each choice of `count` wheels from a Counter."""
    if count == 0:
        return [()]
    if not supply:
        return []
    (teeth, held), *others = supply.items()
    return [
        (teeth,) * taken + rest
        for taken in range(min(held, count) + 1)
        for rest in ways_to_draw(Counter(dict(others)), count - taken)
    ]


def least_miss_of_any_pair(target, supply, stages):
    ratios = {
        (math.prod(drivers), math.prod(driven))
        for drivers in ways_to_draw(supply, stages)
        for driven in ways_to_draw(supply - Counter(drivers), stages)
    }
    return min(abs(Fraction(*ratio) - target) for ratio in ratios)


def least_miss_when_all_are_cut(target, supply, stages):
    """No wheel runs out, so only the two driving halves beside the ideal one can be closest."""
    halves = itertools.combinations_with_replacement(supply, stages)
    products = sorted(set(map(math.prod, halves)))
    top, bottom = target.as_integer_ratio()
    least_gap, least_driven = 1, 0  # The miss is gap / (driven * bottom), and starts out infinite.
    for driven in products:
        ideal = top * driven
        above = bisect.bisect(products, ideal // bottom)
        for drivers in products[max(above - 1, 0) : above + 1]:
            gap = abs(drivers * bottom - ideal)
            if gap * least_driven < least_gap * driven:
                least_gap, least_driven = gap, driven
    return Fraction(least_gap, least_driven * bottom)


def check_best(planet, shaft, opposite, options, supply, most_stages, least_miss):
    """Checks that the shortlist has the best train of each length that beats the shorter ones."""
    expected = []
    for stages in range(1, most_stages + 1):
        wheel_count = 2 * stages + (stages % 2 != opposite)
        if wheel_count > supply.total():
            break
        miss = least_miss(Fraction(shaft) / Fraction(planet), supply, stages)
        if not expected or miss < expected[-1][1]:
            expected.append((wheel_count, miss))

    shortlist, output = read_shortlist(planet, shaft, opposite, options, supply)
    assert shortlist == expected, (shortlist, expected)
    return shortlist, output


def check_cut_range(planet, shaft, opposite, low, high, most_stages, options=()):
    supply = Counter({teeth: PLENTY for teeth in range(low, high + 1)})
    options = ["--cut", f"{low}-{high}", *options]
    return check_best(
        planet, shaft, opposite, options, supply, most_stages, least_miss_when_all_are_cut
    )


def small_drawers():
    rng = random.Random(1)
    for size in [*range(3, 14)] * 2:
        owned = sorted(rng.choices(range(8, rng.choice([20, 60])), k=size))
        planet = rng.choice(PLANETS)
        shaft, opposite = rng.choice(["1", "7", "365.25"]), rng.random() < 0.5
        options = ["--own", ",".join(map(str, owned)), "--stages", "6"]
        check_best(planet, shaft, opposite, options, Counter(owned), 6, least_miss_of_any_pair)


def mixed_drawers():
    """Some sizes can be cut and the rest run out."""
    rng = random.Random(2)
    for _ in range(20):
        cut, owned = rng.sample(range(8, 40), rng.choice([1, 2])), rng.choices(range(8, 40), k=6)
        supply = Counter(owned) | Counter({teeth: PLENTY for teeth in cut})
        planet, shaft = rng.choice(PLANETS[2:5]), rng.choice(["100", "1461/4"])
        options = ["--cut", ",".join(map(str, cut)), "--stages", "6"]
        options += [f"--own={teeth}x{held}" for teeth, held in Counter(owned).items()]
        check_best(planet, shaft, rng.random() < 0.5, options, supply, 6, least_miss_of_any_pair)


def largest_inputs():
    longest = "3." + str(7**200)[:98]
    shortlist, output = check_cut_range(longest, "1", False, 1, 1000, 2)
    assert len(shortlist) == 2 and "3 or more stages weren't searched" in output

    check_cut_range("29.530589", "7", True, 12, 120, 4)

    # It takes most of a minute to confirm that these are the best, so slow/widest_range.py does.
    plenty = Counter({teeth: PLENTY for teeth in range(8, 201)})
    shortlist, _ = read_shortlist("87.9691", "365.25636", False, ["--cut", "8-200"], plenty)
    assert len(shortlist) == 4

    # These halves come close to the largest product, and their cross products are far past it.
    shortlist, _ = check_cut_range("1.09", "1", True, 985, 1000, 6, ["--stages", "6"])
    assert shortlist[-1][0] == 13


if __name__ == "__main__":
    small_drawers()
    mixed_drawers()
    largest_inputs()
