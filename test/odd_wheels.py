#!/usr/bin/env python3
"""Runs wide ranges of --cut beside a few odd wheels, which are owned and can't be cut."""
from collections import Counter

from support.orreries import Orrery, finished_plan
from support.printed import CLOSING
from support.samples import SKY, first_planets
from support.shortlists import read_shortlist
from support.wheels import supply_of

# Each leaves room for a slow machine.
QUICK = 10  # These runs take about a second.
SLOW = 90  # These take under ten.

NEPTUNE_WITH_127 = """\
11 wheels: loses 1° in 3,718,556 years
  ratio 135/8124571, period about 60,182.0074074 days
  12  on the shaft  drives  104  on arbor A
  12  on arbor A    drives  111  on arbor B
  12  on arbor B    drives  112  on arbor C
  12  on arbor C    drives  114  on arbor D
  15  on arbor D    drives   12  (idler)
  12  (idler)       drives  127  on the planet

"""
NEPTUNE_WITH_FIVE = """\
Target: 1/60182 turns of the planet for each turn of the shaft, the same way round.

3 wheels: gains 1° in 0.126 days
  ratio 8/365, period about 45.625 days
   8  on the shaft  drives   12  (idler)
  12  (idler)       drives  365  on the planet

4 wheels: gains 1° in 1.45 days
  ratio 96/50005, period about 520.885416667 days
   8  on the shaft  drives  137  on arbor A
  12  on arbor A    drives  365  on the planet

7 wheels: gains 1° in 17.4 days
  ratio 1152/6550655, period about 5,686.33246528 days
   8  on the shaft  drives  131  on arbor A
  12  on arbor A    drives  137  on arbor B
  12  on arbor B    drives   12  (idler)
  12  (idler)       drives  365  on the planet

8 wheels: gains 1° in 16,712 years
  ratio 13824/831933185, period about 60,180.3519242 days
   8  on the shaft  drives  127  on arbor A
  12  on arbor A    drives  131  on arbor B
  12  on arbor B    drives  137  on arbor C
  12  on arbor C    drives  365  on the planet

Wheels on the same arbor turn together. Drift is measured against the periods as entered.
Trains of 5 or more stages weren't searched, as there are too many. List fewer sizes to reach them.
"""


def nine_planets():
    planets, owned = first_planets(8) | {"Pluto": "90560"}, Counter([8, 8, 365, 365])
    trains, _ = finished_plan(Orrery(planets, "25", owned, range(15, 81), "29.530589"), QUICK)
    assert trains == [
        [17, 44, 53, 61],
        [20, 54, 22, 62],
        [17, 71, 26, 77],
        [8, 52, 19, 68],
        [18, 71, 18, 73, 19, 73, 31, 74],
        [15, 62, 16, 72, 16, 72, 17, 74],
        [8, 65, 15, 71, 15, 76, 15, 80],
        [15, 76, 15, 77, 16, 79, 23, 365],
        [15, 69, 15, 78, 15, 79, 15, 365],
    ]


def too_few_to_share():
    planets = {name: SKY[name] for name in ["Jupiter", "Saturn"]}
    result = Orrery(planets, "1", Counter([6, 6, 6]), range(24, 81), "7").run(QUICK)
    assert (result.returncode, result.stdout) == (1, "") and result.stderr.endswith(" share\n")


def fewest_wheels():
    owned = Counter([6, 8, 200, 200])
    orrery = Orrery(first_planets(6), "1", owned, range(30, 81), "29.530589", 6)
    trains, _ = finished_plan(orrery, QUICK)
    assert trains == [
        [34, 50, 39, 79],
        [32, 56, 46, 200],
        [31, 69, 36, 200],
        [6, 68, 38, 78],
        [8, 75, 30, 78, 30, 79, 35, 80],
        [30, 80, 30, 80, 30, 80, 30, 80, 30, 80, 30, 80],
    ]


def with_a_chosen_idler():
    sky = SKY | {"Pluto": "90560", "Nodes": "-6798.38"}
    planets = {name: sky[name] for name in "Moon Mercury Pluto Mars Nodes Neptune Ceres".split()}
    owned = Counter([127, 6, 10])
    orrery = Orrery(planets, "1", owned, range(20, 73), "100", opposite=True, idler=40)
    trains, lists = finished_plan(orrery, QUICK)
    assert trains == [
        [62, 26, 66, 40, 43],
        [25, 22],
        [10, 72, 20, 72, 20, 72, 20, 40, 127],
        [21, 46, 22, 40, 69],
        [20, 38, 20, 65, 20, 68, 21, 68],
        [6, 72, 20, 72, 20, 72, 20, 40, 72],
        [20, 47, 21, 65, 29, 67],
    ]
    assert lists == [
        "Wheels in all: 44",
        "From the drawer: 6,10,127",
        "To cut: 20x10,21x3,22x2,25,26,29,38,40x4,43,46,47,62,65x2,66,67,68x2,69,72x7",
        "Left in the drawer: none",
    ]


def one_more_wheel():
    """At five stages, --cut 12-120 is just within the ten million half trains."""
    orrery = Orrery({"Neptune": "60182"}, "10", Counter([127]), range(12, 121), "1", stages=5)
    result = orrery.run(SLOW)
    lists = "Wheels in all: 11\nFrom the drawer: 127\nTo cut: 12x5,15,104,111,112,114\n"
    plan = f"Neptune, the same way round\n{NEPTUNE_WITH_127}{lists}Left in the drawer: none\n\n"
    assert (result.returncode, result.stdout) == (0, plan + CLOSING)

    options = ["--cut", "12-120", "--own", "127", "--stages", "5"]
    _, output = read_shortlist("60182", "1", False, options, orrery.supply(), SLOW)
    assert output.endswith(NEPTUNE_WITH_127 + CLOSING)


def alike_planets():
    """Without an odd wheel, each takes six stages. The first gets the most accurate train."""
    planets = {f"Nodes {at}": SKY["Moon's nodes"] for at in range(12)}
    orrery = Orrery(planets, "100", Counter([6, 9, 18, 500]), range(20, 81), "7", stages=5)
    result = orrery.run(SLOW)
    assert (result.returncode, result.stdout) == (1, "") and result.stderr.endswith(" share\n")

    orrery.stages = 6
    result = orrery.run(SLOW)
    assert result.returncode == 0 and result.stdout.endswith(CLOSING)
    misses = [miss for _, miss in orrery.read(result.stdout)]
    assert misses == sorted(misses) and misses[0] < misses[-1]


def largest_plan():
    """Twelve planets and four odd wheels, at the limit on half trains. --cut alone does worse."""
    wheel_counts = []
    for owned in [[], [8, 144, 240, 997]]:
        orrery = Orrery(SKY, "10", Counter(owned), range(12, 121), "1", stages=5)
        trains, _ = finished_plan(orrery, SLOW)
        wheel_counts.append(sum(map(len, trains)))
    assert wheel_counts[1] < wheel_counts[0]


def too_many_to_cut():
    result = Orrery({"Neptune": "60182"}, "10", Counter(), range(12, 131), "1", 5).run(SLOW)
    assert (result.returncode, result.stdout) == (4, "")
    assert result.stderr.endswith("stopped early, before it found a plan: list fewer sizes\n")


def hopeless_beside_too_many_to_cut():
    """No train is steep enough for the precession, and Neptune needs a length that's too large."""
    planets = {"Neptune": "60182", "Precession": "9413223"}
    result = Orrery(planets, "10", Counter(), range(12, 131), "1", 5).run(SLOW)
    assert (result.returncode, result.stdout) == (4, "")
    assert result.stderr.endswith("drawer to itself, for Precession: list fewer sizes\n")


def five_odd_wheels():
    """With one more than four, their half trains count toward the ten million."""
    options = ["--cut", "12-120", "--own", "8,127,131,137,365", "--stages", "5"]
    supply = supply_of(range(12, 121), [8, 127, 131, 137, 365])
    _, output = read_shortlist("60182", "1", False, options, supply, SLOW)
    assert output == NEPTUNE_WITH_FIVE


if __name__ == "__main__":
    nine_planets()
    too_few_to_share()
    fewest_wheels()
    with_a_chosen_idler()
    one_more_wheel()
    alike_planets()
    largest_plan()
    too_many_to_cut()
    hopeless_beside_too_many_to_cut()
    five_odd_wheels()
