#!/usr/bin/env python3
"""Runs searches that are too large to finish. Run it as `PROGRAM=tmp/main slow/stopping.py`."""
import pathlib
import sys
import time
from collections import Counter

sys.path.insert(0, str(pathlib.Path(__file__).resolve().parent.parent / "test"))
from support.brute_force import qualifying_trains
from support.orreries import Orrery
from support.printed import STOPPED
from support.samples import OLD_WHEELS, SKY


def run_twice(orrery):
    """Each run stops within a minute, and at the same point."""
    start = time.monotonic()
    first, second = orrery.run(60), orrery.run(60)
    print(f"{(time.monotonic() - start) / 2:.0f} s each")
    assert (first.returncode, first.stdout) == (second.returncode, second.stdout)
    return first


def stops_with_a_plan(orrery):
    result = run_twice(orrery)
    assert result.returncode == 0 and result.stdout.endswith(f"as entered.\n{STOPPED}")

    # No planet has a simpler train that qualifies, among its own wheels and the spare ones.
    trains = orrery.read(result.stdout)
    spare = orrery.supply() - sum((wheels for wheels, _ in trains), Counter())
    for name, (wheels, _) in zip(orrery.planets, trains):
        assert not qualifying_trains(orrery, name, spare + wheels, most_wheels=wheels.total() - 1)


def stops_with_no_plan(orrery):
    result = run_twice(orrery)
    assert (result.returncode, result.stdout) == (4, "") and "stopped early" in result.stderr
    assert result.stderr.endswith("a shorter --keep, fewer planets or more wheels to cut\n")


round_periods = {days: days for days in "12 60 24 7 30 28 365 10 14 20 15 36".split()}
stops_with_a_plan(Orrery(round_periods, "100", Counter(range(10, 121)), shaft="1"))
stops_with_no_plan(Orrery({f"Mars {at}": SKY["Mars"] for at in range(6)}, "25", OLD_WHEELS))

# The longest periods make the arithmetic as slow as it gets.
twins = {f"Mars {at}": f"686.980000{7**200}"[:100] for at in range(12)}
years, shaft = f"100.{11**200}"[:100], f"365.25636{3**300}"[:100]
stops_with_no_plan(Orrery(twins, years, Counter(range(12, 71)), shaft=shaft, stages=6))
