#!/usr/bin/env python3
"""Runs the slowest known searches with four odd wheels, which have to finish.

Run it as `PROGRAM=tmp/main slow/slowest_odd_wheels.py`.
"""
import pathlib
import sys
import time
from collections import Counter

sys.path.insert(0, str(pathlib.Path(__file__).resolve().parent.parent / "test"))
from support.orreries import Orrery, finished_plan
from support.printed import CLOSING
from support.shortlists import read_shortlist
from support.wheels import easy_sizes, supply_of

SECONDS = 150


def slowest_plan():
    """Each tooth product can be made in very many ways, and the best plans tie."""
    planets = {f"P{at}": "180000" for at in range(12)}
    orrery = Orrery(planets, "100000", Counter([7, 127, 131, 1000]), easy_sizes(24, 200, 19), "1", 6)
    trains, _ = finished_plan(orrery, SECONDS)
    assert sum(map(len, trains)) == 143


def slowest_shortlist():
    """The odd wheels are prime, so they add the most products, and the periods are the longest."""
    planet, shaft = f"1.000001{7**300}"[:100], f"1.000000{3**300}"[:100]
    options = ["--cut", "20-80", "--own", "977,983,991,997", "--stages", "6"]
    supply = supply_of(range(20, 81), [977, 983, 991, 997])
    shortlist, output = read_shortlist(planet, shaft, False, options, supply, SECONDS)
    assert shortlist[-1][0] == 12 and output.endswith(CLOSING)


for search in [slowest_plan, slowest_shortlist]:
    start = time.monotonic()
    search()
    print(f"{time.monotonic() - start:.0f} s")
