"""The Python side of exact.stet."""
import fractions

from stet import Fraction, Reading


def to_stet(value: fractions.Fraction) -> Fraction:
    return Fraction(value.numerator, value.denominator)


def target(planet: str, shaft: str) -> Reading:
    planet_days, shaft_days = fractions.Fraction(planet), fractions.Fraction(shaft)
    return Reading(to_stet(planet_days), to_stet(shaft_days), to_stet(shaft_days / planet_days))


def lowest_terms(ratio: Fraction) -> Fraction:
    return to_stet(fractions.Fraction(ratio.numerator, ratio.denominator))
