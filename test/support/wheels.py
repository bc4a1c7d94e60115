"""Sets of wheels. A supply is a Counter of how many of each size can be had."""
from collections import Counter

PLENTY = 999  # No train or plan has more wheels than this.


def supply_of(cut=(), owned=()):
    return Counter(owned) | Counter({teeth: PLENTY for teeth in cut})


def listed(wheels):
    counts = sorted(wheels.items())
    return ",".join(f"{teeth}x{n}" if n > 1 else str(teeth) for teeth, n in counts) or "none"


def easy_sizes(low, high, largest_prime):
    """The tooth counts with only small factors, which a dividing head can index."""

    def is_easy(teeth):
        for factor in range(2, largest_prime + 1):
            while teeth % factor == 0:
                teeth //= factor
        return teeth == 1

    return list(filter(is_easy, range(low, high + 1)))
