# Gear trains for orreries

Give it a planet's period, the time that one turn of the driving shaft stands for, and the wheels
that you can cut or already own. It lists the best train for each count of wheels, shows which wheel
meshes with which, and says how long the planet takes to drift a degree.

Build it with `stet build`, which needs Python 3.11 or later and a C compiler. That writes tmp/main,
and a folder tmp/main.foreign that has to stay beside it. This is Mercury, from a shaft that turns
once a year:

    $ tmp/main --planet 87.9691 --shaft 365.25636 --cut 12-120 --stages 2
    Target: 18262818/4398455 turns of the planet for each turn of the shaft, the same way round.

    3 wheels: gains 1° in 1.58 years
      ratio 54/13, period about 87.9320866667 days
      54  on the shaft  drives  12  (idler)
      12  (idler)       drives  13  on the planet

    4 wheels: loses 1° in 5,498 years
      ratio 2375/572, period about 87.9691107032 days
      25  on the shaft  drives  22  on arbor A
      95  on arbor A    drives  26  on the planet

    Wheels on the same arbor turn together. Drift is measured against the periods as entered.

And this is the Moon, from a daily shaft and a drawer of old wheels:

    $ tmp/main --planet 29.530589 --shaft 1 --own 8x2,12,20,48x2,59,60,64 --opposite

| Option | Meaning |
|-|-|
| `--planet`, `--shaft` | Days, as a decimal or a fraction such as `1/24`, in up to 100 characters. |
| `--cut 12-100,127` | Tooth counts that you can cut, as many of each as it takes. They run from 1 to 1000. |
| `--own 20,48x2,60` | Wheels that you have: one 20, two 48s and one 60. Use it with `--cut`, or alone. |
| `--opposite` | The planet turns the opposite way to the shaft. Without it, they turn the same way. |
| `--stages N` | The most pairs of wheels in a train, from 1 to 6. The default is 4. |

A train is **simpler** if it has fewer wheels, counting its idler. A longer train is only listed if
it's more accurate than all the shorter ones. Between equals, the one with the fewest teeth wins.
Nothing checks that the wheels clear each other's arbors, or that a steep mesh will run well.

If a length has over ten million half trains with different tooth products, the search stops before it and says
so. That keeps a run to a few seconds as a rule. `--cut 8-200` reaches four stages.

It exits with 1 if there are too few wheels for any train, with 2 for a mistake in the options, and
with 3 if a result failed its recheck, which would be a bug.

## How it works

Python's `fractions` makes the exact target and reduces the ratios (src/exact.py). The search lists
the tooth products of half trains (src/halves.stet), finds the driving halves nearest to each driven
half (src/search.stet), and joins them (src/assemble.stet). Each result is rechecked from scratch
(src/recheck.stet), and the survivors are ranked (src/shortlist.stet).

## What's proved, and what isn't

These rules are **checked on every run, and the check is proved right,** whatever the search or
Python's reducing returns:

- No listed train uses a wheel more often than the drawer can supply it, counting the idler.
- Every listed train turns the planet the way that was asked.
- Its ratio is the one that its wheels give, and its miss is zero only if that equals the target.
  The arithmetic is on integers of any size, so overflow can't pass for a match.
- The target is the shaft's period over the planet's, as Python read them.

These are **proved:**

- No train is listed if another sound one that the search found is both simpler and more accurate.
  One is only dropped for another that has no more wheels and is no less accurate.
- The time to drift a degree is worked out exactly from the miss, before it's rounded for printing.

These are **only tested:**

- That the search finds the best train of each length, so that none that it missed is simpler and
  more accurate. It's compared with brute force on small drawers, up to six stages.
- Reading the options and the periods, and that Python's ratios are in lowest terms.
- The printed text, with its order, meshes, idlers and rounding. A script reads it back as a builder
  would, and works each train out again.
