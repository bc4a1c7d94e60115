"""Works out the best trains the slow way, to compare the program's with."""
import bisect
import itertools
import math
from collections import Counter
from fractions import Fraction

from .shortlists import read_shortlist
from .wheels import supply_of


def ways_to_draw(supply, count):
    """Each choice of `count` wheels from a Counter."""
    if count == 0:
        return [()]
    if not supply:
        return []
    (teeth, held), *others = supply.items()
    return [
        (teeth,) * taken + rest
        for taken in range(min(held, count) + 1)
        for rest in ways_to_draw(Counter(dict(others)), count - taken)
    ]


def least_miss_of_any_pair(target, supply, stages):
    ratios = {
        (math.prod(drivers), math.prod(driven))
        for drivers in ways_to_draw(supply, stages)
        for driven in ways_to_draw(supply - Counter(drivers), stages)
    }
    return min(abs(Fraction(*ratio) - target) for ratio in ratios)


def least_miss_when_all_are_cut(target, supply, stages):
    """No wheel runs out, so only the two driving halves beside the ideal one can be closest."""
    halves = itertools.combinations_with_replacement(supply, stages)
    products = sorted(set(map(math.prod, halves)))
    top, bottom = target.as_integer_ratio()
    least_gap, least_driven = 1, 0  # The miss is gap / (driven * bottom), and starts out infinite.
    for driven in products:
        ideal = top * driven
        above = bisect.bisect(products, ideal // bottom)
        for drivers in products[max(above - 1, 0) : above + 1]:
            gap = abs(drivers * bottom - ideal)
            if gap * least_driven < least_gap * driven:
                least_gap, least_driven = gap, driven
    return Fraction(least_gap, least_driven * bottom)


def check_best(planet, shaft, opposite, options, supply, most_stages, least_miss):
    """Checks that the shortlist has the best train of each length that beats the shorter ones."""
    expected = []
    for stages in range(1, most_stages + 1):
        wheel_count = 2 * stages + (stages % 2 != opposite)
        if wheel_count > supply.total():
            break
        miss = least_miss(Fraction(shaft) / Fraction(planet), supply, stages)
        if not expected or miss < expected[-1][1]:
            expected.append((wheel_count, miss))

    shortlist, output = read_shortlist(planet, shaft, opposite, options, supply)
    assert shortlist == expected, (shortlist, expected)
    return shortlist, output


def check_cut_range(planet, shaft, opposite, low, high, most_stages, options=()):
    supply = supply_of(range(low, high + 1))
    options = ["--cut", f"{low}-{high}", *options]
    return check_best(
        planet, shaft, opposite, options, supply, most_stages, least_miss_when_all_are_cut
    )


def qualifying_trains(orrery, name, supply, most_wheels=13):
    """Each qualifying train: its count of wheels, its miss, and its wheels but for the idler."""
    target, found = orrery.target(name), set()
    for stages in range(1, orrery.stages + 1):
        count = 2 * stages + (stages % 2 != (target < 0))
        if count > min(most_wheels, supply.total()):
            break
        halves = [(math.prod(half), half) for half in ways_to_draw(supply, stages)]
        for bottom, driven in halves:
            low = math.ceil((abs(target) - orrery.tolerance) * bottom)
            high = math.floor((abs(target) + orrery.tolerance) * bottom)
            for top, drivers in halves:
                if low <= top <= high and Counter(drivers + driven) <= supply:
                    miss = abs(Fraction(top, bottom) - abs(target))
                    found.add((count, miss, tuple(sorted(drivers + driven))))
    return [(count, miss, Counter(wheels)) for count, miss, wheels in sorted(found)]
