"""Asks for a shortlist, and reads it as a builder would."""
import re
from collections import Counter
from fractions import Fraction

from .printed import follow, run, split_shortlist

DRIFT = re.compile(r"(gains|loses) 1° in ([\d,.]+) (day|year)")


def read_shortlist(planet, shaft, opposite, options, supply, seconds=None):
    """Checks each printed train, and returns its count of wheels and its miss."""
    arguments = ["--planet", planet, "--shaft", shaft, *options] + ["--opposite"] * opposite
    result = run(arguments, seconds)
    assert result.returncode == 0, result.stderr

    target = Fraction(shaft) / Fraction(planet)
    shortlist = []
    for entry in split_shortlist(result.stdout):
        wheels, turns = follow(entry)
        ratio, miss = abs(turns), abs(abs(turns) - target)
        assert Counter(wheels) <= supply and (turns < 0) == opposite
        assert entry.startswith(f"{len(wheels)} wheels")
        assert f"ratio {ratio.numerator}/{ratio.denominator}," in entry
        assert ("exact" in entry) == (miss == 0)
        if miss:
            way, number, unit = DRIFT.search(entry).groups()
            days = Fraction(number.replace(",", "")) * (Fraction("365.25") if unit == "year" else 1)
            assert Fraction("0.99") < days / Fraction(shaft) * miss * 360 <= 1
            assert (way == "gains") == (ratio > target)
        shortlist.append((len(wheels), miss))
    return shortlist, result.stdout
