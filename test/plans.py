#!/usr/bin/env python3
"""Reads the built program's plans as a builder would, and compares them with brute force."""
import functools
import math
import os
import random
import subprocess
from collections import Counter
from dataclasses import dataclass
from fractions import Fraction

from read_back import follow, ways_to_draw

SKY = {
    "Mercury": "87.9691", "Venus": "224.701", "Earth": "365.25636", "Mars": "686.98",
    "Jupiter": "4332.59", "Saturn": "10759.22", "Uranus": "30688.5", "Neptune": "60182",
    "Moon": "27.321661", "Moon's nodes": "-6798.38", "Moon's apse": "3232.6", "Ceres": "1680.5",
}
OLD_WHEELS = Counter(
    [12, 12, 15, 16, 18, 20, 20, 24, 25, 28, 30, 30, 32, 35, 36, 38, 40, 40, 42, 45, 47, 48, 50]
    + [54, 56, 57, 59, 60, 60, 61, 64, 72, 76, 79, 80, 90, 96, 100, 120]
)
PLENTY = 999  # No plan has more wheels than this.
STOPPED = "The search stopped early, so a better plan may exist.\n"


def first_planets(count):
    return dict(list(SKY.items())[:count])


def listed(wheels):
    counts = sorted(wheels.items())
    return ",".join(f"{teeth}x{n}" if n > 1 else str(teeth) for teeth, n in counts) or "none"


@dataclass
class Orrery:
    planets: dict
    years: str
    owned: Counter
    cut: range = range(0)
    shaft: str = "365.25636"
    stages: int = 4
    opposite: bool = False

    def run(self, seconds, *options):
        command = [os.environ["PROGRAM"], "--shaft", self.shaft, "--keep", self.years, *options]
        command += [f"--planet={name}={days}" for name, days in self.planets.items()]
        command += ["--stages", str(self.stages)] + ["--opposite"] * self.opposite
        command += ["--own", listed(self.owned)] * bool(self.owned)
        command += ["--cut", ",".join(map(str, self.cut))] * bool(self.cut)
        print(*command[1:], flush=True)
        return subprocess.run(command, capture_output=True, encoding="utf-8", timeout=seconds)

    def supply(self):
        return self.owned | Counter({teeth: PLENTY for teeth in self.cut})

    def target(self, name):
        """The planet's turns for each of the shaft's, which are negative if it turns against it."""
        return Fraction(self.shaft) / Fraction(self.planets[name]) * (-1 if self.opposite else 1)

    @functools.cached_property
    def tolerance(self):
        return Fraction(self.shaft) / (360 * Fraction(self.years) * Fraction("365.25"))

    def read(self, output):
        """Checks the plan, and returns each planet's wheels and its miss."""
        *entries, summary, _ = output.split("\n\n")
        trains, idlers = [], []
        for name, entry in zip(self.planets, entries, strict=True):
            wheels, turns = follow(entry)
            target = self.target(name)
            way = "same" if target > 0 else "opposite"
            assert entry.startswith(f"{name}, the {way} way round\n{len(wheels)} wheels")
            assert turns * target > 0 and abs(turns - target) <= self.tolerance
            assert len(wheels) // 2 <= self.stages
            trains.append((Counter(wheels), abs(turns - target)))
            idlers += wheels[-2:-1] * (len(wheels) % 2)

        used = sum((wheels for wheels, _ in trains), Counter())
        assert used <= self.supply()
        assert idlers == sorted((self.supply() - used + Counter(idlers)).elements())[: len(idlers)]
        self.check_lists(summary, used)
        return trains

    def check_lists(self, summary, used):
        assert summary.split("\n") == [
            f"Wheels in all: {used.total()}",
            f"From the drawer: {listed(used & self.owned)}",
            f"To cut: {listed(used - self.owned)}",
            f"Left in the drawer: {listed(self.owned - used)}",
        ]

    def trains(self, name, supply, most_wheels=13):
        """Each qualifying train: its count of wheels, its miss, and its wheels but for the idler."""
        target, found = self.target(name), set()
        for stages in range(1, self.stages + 1):
            count = 2 * stages + (stages % 2 != (target < 0))
            if count > min(most_wheels, supply.total()):
                break
            halves = [(math.prod(half), half) for half in ways_to_draw(supply, stages)]
            for bottom, driven in halves:
                low = math.ceil((abs(target) - self.tolerance) * bottom)
                high = math.floor((abs(target) + self.tolerance) * bottom)
                for top, drivers in halves:
                    if low <= top <= high and Counter(drivers + driven) <= supply:
                        miss = abs(Fraction(top, bottom) - abs(target))
                        found.add((count, miss, tuple(sorted(drivers + driven))))
        return [(count, miss, Counter(wheels)) for count, miss, wheels in sorted(found)]


def best_rank(choices, supply):
    """The least of (wheels, misses, teeth) over every way to give each planet a choice."""
    best = None

    def share(waiting, left, count, misses):
        nonlocal best
        if not waiting:
            used = supply - left
            idlers = sorted(left.elements())[: count - used.total()]
            rank = (count, misses, sum(used.elements()) + sum(idlers))
            best = min(best or rank, rank)
            return
        for more, miss, wheels in waiting[0]:
            least = count + more + sum(trains[0][0] for trains in waiting[1:])
            hope = (least, misses + [miss])
            if least > supply.total() or best and hope > (best[0], best[1][: len(misses) + 1]):
                return
            rest = left - wheels
            others = [[train for train in trains if train[2] <= rest] for trains in waiting[1:]]
            if all(others):
                share(others, rest, count + more, misses + [miss])

    if all(choices):
        share(choices, supply, 0, [])
    return best


def check_best(orrery):
    result = orrery.run(30)
    choices = [orrery.trains(name, orrery.supply()) for name in orrery.planets]
    best = best_rank(choices, orrery.supply())
    if best is None:
        hopeless = [name for name, trains in zip(orrery.planets, choices) if not trains]
        assert (result.returncode, result.stdout) == (1, "")
        assert result.stderr.endswith(f" for {', '.join(hopeless)}\n" if hopeless else " share\n")
        return "hopeless" if hopeless else "share"

    assert result.returncode == 0 and not result.stdout.endswith(STOPPED)
    trains = orrery.read(result.stdout)
    wheels = [teeth for used, _ in trains for teeth in used.elements()]
    assert (len(wheels), [miss for _, miss in trains], sum(wheels)) == best
    return "plan"


def small_orreries(seed, count):
    """The sky's periods, or round ones for which many trains tie. Some planets are alike."""
    rng, answers = random.Random(seed), Counter()
    for _ in range(count):
        if rng.random() < 0.5:
            periods, shaft = list(SKY.values())[:6], "365.25636"
            years = rng.choice(["1/2", "2", "9"])
            sizes = range(10, rng.choice([50, 100]))
        else:
            periods, shaft = "1 2 -2 3 3/2 -2/3 5/2 6 -12".split(), "1"
            years = rng.choice(["1/500", "1"])
            sizes = [8, 9, 10, 12, 15, 16, 18, 20, 24, 30, 32, 36, 40, 48, 60]
        planets = {f"P{at}": rng.choice(periods) for at in range(rng.randint(2, 4))}
        owned = Counter(rng.choices(sizes, k=rng.randint(9, 15)))
        cut = rng.sample(sizes, rng.choice([0, 0, 1, 2]))
        stages = rng.randint(2, 3 if cut or len(owned) > 11 else 6)
        orrery = Orrery(planets, years, owned, cut, shaft, stages, rng.random() < 0.3)
        answers[check_best(orrery)] += 1
    print(answers)
    assert len(answers) == 3


def wheels_in_all(orrery):
    result = orrery.run(40)  # Each takes a few seconds at most, even on a slow machine.
    assert result.returncode == 0 and not result.stdout.endswith(STOPPED)
    return sum(wheels.total() for wheels, _ in orrery.read(result.stdout))


def large_orreries():
    """These are too large for brute force, so the counts of wheels only guard against a change."""
    assert wheels_in_all(Orrery(first_planets(6), "100", OLD_WHEELS)) == 37
    assert wheels_in_all(Orrery(SKY, "100000", Counter(range(12, 121)))) == 75
    assert wheels_in_all(Orrery(SKY, "100000", Counter(), range(1, 1001), stages=6)) == 48

    # Uranus and Neptune want the same few small wheels.
    wheels_in_all(Orrery(first_planets(8), "1", OLD_WHEELS))

    # Every train qualifies, and then a great many are exact.
    assert wheels_in_all(Orrery(SKY, "0.0001", Counter(range(1, 1001)))) == 35
    exact = {days: days for days in "2 3 4 5 6 3/2 4/3 5/2 7 8 5/3 7/2".split()}
    assert wheels_in_all(Orrery(exact, "100", Counter(range(10, 121)), shaft="1")) == 36

    # No train of two stages lasts this long, and three have too many halves.
    result = Orrery(SKY, "1" + "0" * 14, Counter(), range(1, 1001)).run(60)
    assert (result.returncode, result.stdout) == (4, "") and "stopped early" in result.stderr


if __name__ == "__main__":
    small_orreries(1, 120)
    large_orreries()
