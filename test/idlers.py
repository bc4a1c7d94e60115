#!/usr/bin/env python3
"""Runs the built program with and without --idler, and checks that only the idlers change."""
import random
from collections import Counter
from dataclasses import replace

from support.orreries import Orrery
from support.printed import follow, split_plan, split_shortlist
from support.samples import PLANETS, SKY
from support.shortlists import read_shortlist
from support.wheels import listed, supply_of


def take_apart(entry):
    """Returns the idler, if there is one, and all else that's said of the train."""
    wheels, turns = follow(entry)
    idler = wheels.pop(-2) if len(wheels) % 2 else None
    return idler, (wheels, turns, [line for line in entry.split("\n") if "drives" not in line])


def wheels_in(entries):
    return Counter(teeth for entry in entries for teeth in follow(entry)[0])


def compare(before, after, chosen, supply):
    """Checks trains that are built at once. Returns whether each idler has the chosen size."""
    is_chosen = []
    for (usual, rest), (idler, same) in zip(
        map(take_apart, before), map(take_apart, after), strict=True
    ):
        assert rest == same and idler in (usual, chosen)
        is_chosen += [idler == chosen] * bool(idler)

    used = wheels_in(after)
    assert used <= supply
    assert all(is_chosen) or used[chosen] == supply[chosen]
    return is_chosen


def check_plan(orrery, chosen):
    with_idler = replace(orrery, idler=chosen)
    usual, result = orrery.run(40), with_idler.run(40)
    assert result.returncode == usual.returncode
    if usual.returncode:
        assert (result.stdout, result.stderr) == ("", usual.stderr)
        return []

    with_idler.read(result.stdout)
    usual_entries, _ = split_plan(usual.stdout)
    entries, _ = split_plan(result.stdout)
    is_chosen = compare(usual_entries, entries, chosen, orrery.supply())
    if all(is_chosen):
        assert result.stderr == ""
    else:
        assert f"--idler {chosen}: {is_chosen.count(False)} train" in result.stderr
    return is_chosen


def check_shortlist(planet, opposite, options, supply, chosen):
    def entries(*more):
        _, output = read_shortlist(planet, "365.25636", opposite, [*options, *more], supply)
        return split_shortlist(output)

    for before, after in zip(entries(), entries(f"--idler={chosen}"), strict=True):
        compare([before], [after], chosen, supply)


def small_drawers():
    rng, seen = random.Random(1), set()
    sizes = [8, 10, 12, 16, 20, 24, 30, 36, 48]
    for _ in range(40):
        owned, chosen = Counter(rng.choices(sizes, k=rng.randint(10, 18))), rng.choice(sizes)
        planets = {f"P{at}": rng.choice("1 2 -2 3 3/2 -12".split()) for at in range(4)}
        orrery = Orrery(planets, "1", owned, rng.sample(sizes, rng.choice([0, 1])), "1")
        seen.add(frozenset(check_plan(orrery, chosen)))
        options = ["--own", listed(owned)]
        check_shortlist(rng.choice(PLANETS), rng.random() < 0.5, options, owned, chosen)

    # There were wheels for all of a plan's idlers, for some and for none.
    assert seen >= {frozenset(kinds) for kinds in ([True], [True, False], [False])}


def largest_inputs():
    widest = Orrery(SKY, "1", Counter(), range(1, 1001), stages=6)
    assert set(check_plan(widest, 1000)) == {True}
    plenty = supply_of(range(1, 1001))
    check_shortlist("87.9691", True, ["--cut", "1-1000", "--stages", "6"], plenty, 1000)


if __name__ == "__main__":
    small_drawers()
    largest_inputs()
