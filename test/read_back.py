#!/usr/bin/env python3
"""Reads the built program's shortlists as a builder would, and compares them with brute force."""
import random
from collections import Counter

from support.brute_force import check_best, check_cut_range, least_miss_of_any_pair
from support.samples import PLANETS
from support.shortlists import read_shortlist
from support.wheels import supply_of


def small_drawers():
    rng = random.Random(1)
    for size in [*range(3, 14)] * 2:
        owned = sorted(rng.choices(range(8, rng.choice([20, 60])), k=size))
        planet = rng.choice(PLANETS)
        shaft, opposite = rng.choice(["1", "7", "365.25"]), rng.random() < 0.5
        options = ["--own", ",".join(map(str, owned)), "--stages", "6"]
        check_best(planet, shaft, opposite, options, Counter(owned), 6, least_miss_of_any_pair)


def mixed_drawers():
    """Some sizes can be cut and the rest run out."""
    rng = random.Random(2)
    for _ in range(20):
        cut, owned = rng.sample(range(8, 40), rng.choice([1, 2])), rng.choices(range(8, 40), k=6)
        supply = supply_of(cut, owned)
        planet, shaft = rng.choice(PLANETS[2:5]), rng.choice(["100", "1461/4"])
        options = ["--cut", ",".join(map(str, cut)), "--stages", "6"]
        options += [f"--own={teeth}x{held}" for teeth, held in Counter(owned).items()]
        check_best(planet, shaft, rng.random() < 0.5, options, supply, 6, least_miss_of_any_pair)


def largest_inputs():
    longest = "3." + str(7**200)[:98]
    shortlist, output = check_cut_range(longest, "1", False, 1, 1000, 2)
    assert len(shortlist) == 2 and "3 or more stages weren't searched" in output

    check_cut_range("29.530589", "7", True, 12, 120, 4)

    # It takes most of a minute to confirm that these are the best, so slow/widest_range.py does.
    plenty = supply_of(range(8, 201))
    shortlist, _ = read_shortlist("87.9691", "365.25636", False, ["--cut", "8-200"], plenty)
    assert len(shortlist) == 4

    # These halves come close to the largest product, and their cross products are far past it.
    shortlist, _ = check_cut_range("1.09", "1", True, 985, 1000, 6, ["--stages", "6"])
    assert shortlist[-1][0] == 13


if __name__ == "__main__":
    small_drawers()
    mixed_drawers()
    largest_inputs()
