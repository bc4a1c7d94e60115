"""Asks for a plan, and reads it as a builder would."""
import functools
from collections import Counter
from dataclasses import dataclass
from fractions import Fraction

from .printed import CLOSING, follow, run, split_plan
from .wheels import listed, supply_of


@dataclass
class Orrery:
    planets: dict
    years: str
    owned: Counter
    cut: range = range(0)
    shaft: str = "365.25636"
    stages: int = 4
    opposite: bool = False
    idler: int | None = None

    def run(self, seconds):
        arguments = ["--shaft", self.shaft, "--keep", self.years]
        arguments += [f"--planet={name}={days}" for name, days in self.planets.items()]
        arguments += ["--stages", str(self.stages)] + ["--opposite"] * self.opposite
        arguments += ["--own", listed(self.owned)] * bool(self.owned)
        arguments += ["--cut", ",".join(map(str, self.cut))] * bool(self.cut)
        arguments += [f"--idler={self.idler}"] * bool(self.idler)
        return run(arguments, seconds)

    def supply(self):
        return supply_of(self.cut, self.owned)

    def target(self, name):
        """The planet's turns for each of the shaft's, which are negative if it turns against it."""
        return Fraction(self.shaft) / Fraction(self.planets[name]) * (-1 if self.opposite else 1)

    @functools.cached_property
    def tolerance(self):
        return Fraction(self.shaft) / (360 * Fraction(self.years) * Fraction("365.25"))

    def read(self, output):
        """Checks the plan, and returns each planet's wheels and its miss."""
        entries, lists = split_plan(output)
        trains, idlers = [], []
        for name, entry in zip(self.planets, entries, strict=True):
            wheels, turns = follow(entry)
            target = self.target(name)
            way = "same" if target > 0 else "opposite"
            assert entry.startswith(f"{name}, the {way} way round\n{len(wheels)} wheels")
            assert turns * target > 0 and abs(turns - target) <= self.tolerance
            assert len(wheels) // 2 <= self.stages
            trains.append((Counter(wheels), abs(turns - target)))
            idlers += wheels[-2:-1] * (len(wheels) % 2)

        used = sum((wheels for wheels, _ in trains), Counter())
        assert used <= self.supply()
        self.check_idlers(idlers, self.supply() - used)
        self.check_lists(lists, used)
        return trains

    def check_idlers(self, idlers, left):
        """They have the chosen size unless there's none left, or with no choice, the smallest."""
        if self.idler:
            assert set(idlers) <= {self.idler} or not left[self.idler]
        else:
            assert idlers == sorted((left + Counter(idlers)).elements())[: len(idlers)]

    def check_lists(self, lists, used):
        assert lists == [
            f"Wheels in all: {used.total()}",
            f"From the drawer: {listed(used & self.owned)}",
            f"To cut: {listed(used - self.owned)}",
            f"Left in the drawer: {listed(self.owned - used)}",
        ]


def finished_plan(orrery, seconds):
    """Checks the plan. Returns each planet's wheels, from the shaft on, and the lists of wheels."""
    result = orrery.run(seconds)
    assert result.returncode == 0 and result.stdout.endswith(CLOSING)
    orrery.read(result.stdout)
    entries, lists = split_plan(result.stdout)
    return [follow(entry)[0] for entry in entries], lists
