#!/usr/bin/env python3
"""Runs wide ranges of --cut beside a few odd wheels, which are owned and can't be cut."""
from collections import Counter

from plans import Orrery
from read_back import read_shortlist

SECONDS = 60  # Each run takes a few at most, which leaves room for a slow machine.

NEPTUNE_WITH_127 = """\
11 wheels: loses 1° in 3,718,556 years
  ratio 135/8124571, period about 60,182.0074074 days
  12  on the shaft  drives  104  on arbor A
  12  on arbor A    drives  111  on arbor B
  12  on arbor B    drives  112  on arbor C
  12  on arbor C    drives  114  on arbor D
  15  on arbor D    drives   12  (idler)
  12  (idler)       drives  127  on the planet

"""
CLOSING = (
    "Wheels on the same arbor turn together. Drift is measured against the periods as entered.\n"
)


def one_more_wheel():
    """At five stages, --cut 12-120 is just within the ten million half trains."""
    orrery = Orrery({"Neptune": "60182"}, "10", Counter([127]), range(12, 121), "1", stages=5)
    result = orrery.run(SECONDS)
    lists = "Wheels in all: 11\nFrom the drawer: 127\nTo cut: 12x5,15,104,111,112,114\n"
    plan = f"Neptune, the same way round\n{NEPTUNE_WITH_127}{lists}Left in the drawer: none\n\n"
    assert (result.returncode, result.stdout) == (0, plan + CLOSING)

    options = ["--cut", "12-120", "--own", "127", "--stages", "5"]
    _, output = read_shortlist("60182", "1", False, options, orrery.supply(), SECONDS)
    assert output.endswith(NEPTUNE_WITH_127 + CLOSING)


def too_many_to_cut():
    result = Orrery({"Neptune": "60182"}, "10", Counter(), range(12, 131), "1", 5).run(SECONDS)
    assert (result.returncode, result.stdout) == (4, "")
    assert result.stderr.endswith("stopped early, before it found a plan: list fewer sizes\n")


if __name__ == "__main__":
    one_more_wheel()
    too_many_to_cut()
