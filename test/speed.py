#!/usr/bin/env python3
"""Runs drawers in which one tooth product can be made in very many ways. None may take long."""
import math
import random
from collections import Counter

from support.printed import follow, split_shortlist
from support.shortlists import read_shortlist
from support.wheels import PLENTY, easy_sizes

SECONDS = 30  # Each run takes a few at most, which leaves room for a slow machine.


def run_in_time(planet, shaft, sizes, held):
    """Returns the longest train's wheels and its miss."""
    option, count = ("--cut", "") if held == PLENTY else ("--own", f"x{held}")
    options = ["--stages", "6", option, ",".join(f"{teeth}{count}" for teeth in sizes)]
    supply = Counter({teeth: held for teeth in sizes})
    shortlist, output = read_shortlist(planet, shaft, False, options, supply, SECONDS)
    wheels, _ = follow(split_shortlist(output)[-1])
    return wheels, shortlist[-1][1]


def month_from_a_minute_shaft():
    """A great many trains are exact, and this one has the fewest teeth."""
    wheels, miss = run_in_time("30", "1/1440", easy_sizes(24, 200, 19), PLENTY)
    assert miss == 0 and wheels == [24, 128, 24, 144, 24, 144, 24, 144, 24, 144, 24, 150]


def precession_from_a_minute_shaft():
    wheels, _ = run_in_time("9413223", "1/1440", easy_sizes(12, 1000, 13), 2)
    assert len(wheels) == 12


def five_stage_reach(sizes, held):
    wheels = sorted(sizes * held)
    return math.prod(wheels[-5:]) // math.prod(wheels[:5])


def round_ratios():
    """Only six stages reach these, and many trains tie, whether they're exact or a hair off."""
    rng = random.Random(3)
    for held in [1, 2, 3, PLENTY] * 2:
        low, high = rng.choice([12, 16, 20, 24]), rng.choice([160, 180, 200])
        sizes = easy_sizes(low, high, rng.choice([13, 19]))
        reach = five_stage_reach(sizes, held)
        ratio = rng.choice(easy_sizes(reach + 1, reach * 5 // 4, 5))
        periods = [f"{ratio}{rng.choice(['', '.000000001'])}", "1"]
        rng.shuffle(periods)
        run_in_time(*periods, sizes, held)


def steep_ratios():
    """These take the largest wheels, whose products have very many small factors."""
    rng = random.Random(4)
    for held in [1, 2, 3, PLENTY]:
        sizes = easy_sizes(rng.choice([10, 12, 16]), rng.choice([900, 1000]), rng.choice([11, 13]))
        reach = five_stage_reach(sizes, held)
        periods = [f"{rng.randrange(reach * 2, reach * 12)}.{rng.randrange(1000)}", "1"]
        rng.shuffle(periods)
        run_in_time(*periods, sizes, held)


if __name__ == "__main__":
    round_ratios()
    steep_ratios()
    month_from_a_minute_shaft()
    precession_from_a_minute_shaft()
