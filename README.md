# Gear trains for orreries

Give it a planet's period, the time that one turn of the driving shaft stands for, and the wheels
that you can cut or already own. It lists the best train for each count of wheels, shows which wheel
meshes with which, and says how long the planet takes to drift a degree.

Build it with `stet build`, which needs Python 3.11 or later and a C compiler. That writes tmp/main,
and a folder tmp/main.foreign that has to stay beside it. This is Mercury, from a shaft that turns
once a year:

    $ tmp/main --planet 87.9691 --shaft 365.25636 --cut 12-120 --stages 2
    Target: 18262818/4398455 turns of the planet for each turn of the shaft, the same way round.

    3 wheels: gains 1° in 1.58 years
      ratio 54/13, period about 87.9320866667 days
      54  on the shaft  drives  12  (idler)
      12  (idler)       drives  13  on the planet

    4 wheels: loses 1° in 5,498 years
      ratio 2375/572, period about 87.9691107032 days
      25  on the shaft  drives  22  on arbor A
      95  on arbor A    drives  26  on the planet

    Wheels on the same arbor turn together. Drift is measured against the periods as entered.

And this is the Moon, from a daily shaft and a drawer of old wheels:

    $ tmp/main --planet 29.530589 --shaft 1 --own 8x2,12,20,48x2,59,60,64 --opposite

| Option | Meaning |
|-|-|
| `--planet`, `--shaft` | Days, as a decimal or a fraction such as `1/24`, in up to 100 characters. |
| `--cut 12-100,127` | Tooth counts that you can cut, as many of each as it takes. They run from 1 to 1000. |
| `--own 20,48x2,60` | Wheels that you have: one 20, two 48s and one 60. Use it with `--cut`, or alone. |
| `--opposite` | The planet turns the opposite way to the shaft. Without it, they turn the same way. |
| `--stages N` | The most pairs of wheels in a train, from 1 to 6. The default is 4. |

A train is **simpler** if it has fewer wheels, counting its idler. A longer train is only listed if
it's more accurate than all the shorter ones. Between equals, the one with the fewest teeth wins.
Nothing checks that the wheels clear each other's arbors, or that a steep mesh will run well.

If a length has over ten million half trains with different tooth products, the search stops before
it and says so. That keeps a run to a few seconds as a rule. `--cut 8-200` reaches four stages. The
slowest drawer known takes up to half a minute: dozens of single wheels, all prime, for a ratio of 1.

It exits with 1 if there are too few wheels for any train, with 2 for a mistake in the options, and
with 3 if a result failed its recheck, which would be a bug.

## How it works

Python's `fractions` makes the exact target and reduces the ratios (src/exact.py). The search lists
the tooth products of half trains (src/halves.stet), finds the driving halves nearest to each driven
half (src/search.stet), and joins them (src/assemble.stet). Each result is rechecked from scratch
(src/recheck.stet), and the survivors are ranked (src/shortlist.stet). The longer proofs are in
src/proofs/.

## What's proved, and what isn't

These are **proved,** for every drawer, target and direction:

- No listed train uses a wheel more often than the drawer can supply it, counting the idler, and
  every one turns the planet the way that was asked.
- A listed train is more accurate than every simpler one that the drawer allows, and at least as
  accurate as any with as many wheels. The simplest comes first.
- Nothing is missed. For any train of a length that was searched, one is listed that's as simple and
  as accurate.
- If the wheels can make a train at all, one is listed. The search always ends, and never overflows.
- A train is called exact just when its wheels give the target. Otherwise the line rightly says
  whether the planet gains or loses, and after the time that's printed, in days or years and with
  its rounding, the planet is at most 1° out and more than 0.99°. That's for the periods as entered,
  and a year of 365.25 days.

Python isn't proved. So its answers are **checked on every run, and the check is proved right:**

- Each period is the number that was typed, and the target is the shaft's over the planet's. If not,
  nothing is listed.
- The ratio beside a train is the one that its wheels give. If not, that train is left out.

Either failure exits with 3, and is an exception to "nothing is missed" and "one is listed" above.
The same recheck goes over each train's wheels and direction again.

The proofs start once the drawer and the periods have been read, and end at each train's count of
wheels, drift and ratio in the report. Outside the search, they don't rule out a crash. These are
**only tested:**

- Reading the options and the lists of wheels after `--cut` and `--own`, that valid ones go on to a
  search, and the code that the command exits with.
- The "Target" line, with its words for the direction.
- The lines that give each wheel's teeth and what it meshes with, and so that the idler is shown.
  They're read back for generated trains, and a script follows the built program's from the shaft
  to the planet.
- That the fewest teeth win between equals, which is compared with brute force up to three stages.
- That the search only stops early past ten million half trains, and says so when it does.
- How long a search takes. test/speed.py times round and very steep ratios, which are hard cases.
- That Python's ratios are in lowest terms, the digits of a printed ratio, and the "period about"
  figure.

test/read_back.py also works out the best trains for itself, for small drawers of up to six stages
and for wide ranges such as `--cut 12-120`. slow/widest_range.py does that for `--cut 8-200`, and is
run by hand, since it takes most of a minute.
