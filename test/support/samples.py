"""Periods and wheels that several scripts try."""
from collections import Counter

PLANETS = ["1", "29.530589", "87.9691", "224.701", "686.98", "4332.59"]
SKY = {
    "Mercury": "87.9691", "Venus": "224.701", "Earth": "365.25636", "Mars": "686.98",
    "Jupiter": "4332.59", "Saturn": "10759.22", "Uranus": "30688.5", "Neptune": "60182",
    "Moon": "27.321661", "Moon's nodes": "-6798.38", "Moon's apse": "3232.6", "Ceres": "1680.5",
}
OLD_WHEELS = Counter(
    [12, 12, 15, 16, 18, 20, 20, 24, 25, 28, 30, 30, 32, 35, 36, 38, 40, 40, 42, 45, 47, 48, 50]
    + [54, 56, 57, 59, 60, 60, 61, 64, 72, 76, 79, 80, 90, 96, 100, 120]
)


def first_planets(count):
    return dict(list(SKY.items())[:count])
