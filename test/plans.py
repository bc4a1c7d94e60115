#!/usr/bin/env python3
"""Reads the built program's plans as a builder would, and compares them with brute force."""
import random
from collections import Counter

from support.brute_force import qualifying_trains
from support.orreries import Orrery
from support.printed import STOPPED
from support.samples import OLD_WHEELS, SKY, first_planets


def best_rank(choices, supply):
    """The least of (wheels, misses, teeth) over every way to give each planet a choice."""
    best = None

    def share(waiting, left, count, misses):
        nonlocal best
        if not waiting:
            used = supply - left
            idlers = sorted(left.elements())[: count - used.total()]
            rank = (count, misses, sum(used.elements()) + sum(idlers))
            best = min(best or rank, rank)
            return
        for more, miss, wheels in waiting[0]:
            least = count + more + sum(trains[0][0] for trains in waiting[1:])
            hope = (least, misses + [miss])
            if least > supply.total() or best and hope > (best[0], best[1][: len(misses) + 1]):
                return
            rest = left - wheels
            others = [[train for train in trains if train[2] <= rest] for trains in waiting[1:]]
            if all(others):
                share(others, rest, count + more, misses + [miss])

    if all(choices):
        share(choices, supply, 0, [])
    return best


def check_best(orrery):
    result = orrery.run(30)
    choices = [qualifying_trains(orrery, name, orrery.supply()) for name in orrery.planets]
    best = best_rank(choices, orrery.supply())
    if best is None:
        hopeless = [name for name, trains in zip(orrery.planets, choices) if not trains]
        assert (result.returncode, result.stdout) == (1, "")
        assert result.stderr.endswith(f" for {', '.join(hopeless)}\n" if hopeless else " share\n")
        return "hopeless" if hopeless else "share"

    assert result.returncode == 0 and not result.stdout.endswith(STOPPED)
    trains = orrery.read(result.stdout)
    wheels = [teeth for used, _ in trains for teeth in used.elements()]
    assert (len(wheels), [miss for _, miss in trains], sum(wheels)) == best
    return "plan"


def small_orreries(seed, count):
    """The sky's periods, or round ones for which many trains tie. Some planets are alike."""
    rng, answers = random.Random(seed), Counter()
    for _ in range(count):
        if rng.random() < 0.5:
            periods, shaft = list(SKY.values())[:6], "365.25636"
            years = rng.choice(["1/2", "2", "9"])
            sizes = range(10, rng.choice([50, 100]))
        else:
            periods, shaft = "1 2 -2 3 3/2 -2/3 5/2 6 -12".split(), "1"
            years = rng.choice(["1/500", "1"])
            sizes = [8, 9, 10, 12, 15, 16, 18, 20, 24, 30, 32, 36, 40, 48, 60]
        planets = {f"P{at}": rng.choice(periods) for at in range(rng.randint(2, 4))}
        owned = Counter(rng.choices(sizes, k=rng.randint(9, 15)))
        cut = rng.sample(sizes, rng.choice([0, 0, 1, 2]))
        stages = rng.randint(2, 3 if cut or len(owned) > 11 else 6)
        orrery = Orrery(planets, years, owned, cut, shaft, stages, rng.random() < 0.3)
        answers[check_best(orrery)] += 1
    print(answers)
    assert len(answers) == 3


def wheels_in_all(orrery):
    result = orrery.run(40)  # Each takes a few seconds at most, even on a slow machine.
    assert result.returncode == 0 and not result.stdout.endswith(STOPPED)
    return sum(wheels.total() for wheels, _ in orrery.read(result.stdout))


def large_orreries():
    """These are too large for brute force, so the counts of wheels only guard against a change."""
    assert wheels_in_all(Orrery(first_planets(6), "100", OLD_WHEELS)) == 37
    assert wheels_in_all(Orrery(SKY, "100000", Counter(range(12, 121)))) == 75
    assert wheels_in_all(Orrery(SKY, "100000", Counter(), range(1, 1001), stages=6)) == 48

    # Uranus and Neptune want the same few small wheels.
    wheels_in_all(Orrery(first_planets(8), "1", OLD_WHEELS))

    # Every train qualifies, and then a great many are exact.
    assert wheels_in_all(Orrery(SKY, "0.0001", Counter(range(1, 1001)))) == 35
    exact = {days: days for days in "2 3 4 5 6 3/2 4/3 5/2 7 8 5/3 7/2".split()}
    assert wheels_in_all(Orrery(exact, "100", Counter(range(10, 121)), shaft="1")) == 36

    # No train of two stages lasts this long, and three have too many halves.
    result = Orrery(SKY, "1" + "0" * 14, Counter(), range(1, 1001)).run(60)
    assert (result.returncode, result.stdout) == (4, "") and "stopped early" in result.stderr


if __name__ == "__main__":
    small_orreries(1, 120)
    large_orreries()
