# Gear trains for orreries

Give it a planet's period, the time that one turn of the driving shaft stands for, and the wheels
that you can cut or already own. It lists the best train for each count of wheels, shows which wheel
meshes with which, and says how long the planet takes to drift a degree. With `--keep`, it
plans a whole orrery from one drawer instead.

Build it with `stet build`, which needs Python 3.11 or later and a C compiler. That writes tmp/main,
and a folder tmp/main.foreign that has to stay beside it. This is Mercury, from a shaft that turns
once a year:

    $ tmp/main --planet 87.9691 --shaft 365.25636 --cut 12-120 --stages 2
    Target: 18262818/4398455 turns of the planet for each turn of the shaft, the same way round.

    3 wheels: gains 1° in 1.58 years
      ratio 54/13, period about 87.9320866667 days
      54  on the shaft  drives  12  (idler)
      12  (idler)       drives  13  on the planet

    4 wheels: loses 1° in 5,498 years
      ratio 2375/572, period about 87.9691107032 days
      25  on the shaft  drives  22  on arbor A
      95  on arbor A    drives  26  on the planet

    Wheels on the same arbor turn together. Drift is measured against the periods as entered.

And this is the Moon, from a daily shaft and a drawer of old wheels:

    $ tmp/main --planet 29.530589 --shaft 1 --own 8x2,12,20,48x2,59,60,64 --opposite

| Option | Meaning |
|-|-|
| `--planet`, `--shaft` | Days, as a decimal or a fraction such as `1/24`, in up to 100 characters. |
| `--cut 12-100,127` | Tooth counts that you can cut, as many of each as it takes. They run from 1 to 1000. |
| `--own 20,48x2,60` | Wheels that you have: one 20, two 48s and one 60. Use it with `--cut`, or alone. |
| `--opposite` | The planet turns the opposite way to the shaft. Without it, they turn the same way. |
| `--stages N` | The most pairs of wheels in a train, from 1 to 6. The default is 4. |
| `--idler TEETH` | The size for any idlers, from 1 to 1000, in place of the smallest wheel. |
| `--keep YEARS` | Asks for a plan, in which every planet keeps within a degree for this long. |

In `--own`, the size comes first. An entry with a single size under 6 and a count of 6 or more, such
as `2x48`, is refused as a slip for `48x2`. `1x5`, `6x48` and ranges such as `1-20x6` are read as
they're written.

A train is **simpler** if it has fewer wheels, counting its idler. A longer train is only listed if
it's more accurate than all the shorter ones. Between equals, the one with the fewest teeth wins.
Nothing checks that the wheels clear each other's arbors, or that a steep mesh will run well.

If a length has over ten million half trains with different tooth products, the search stops before
it and says so. That keeps a run to a few seconds as a rule. `--cut 8-200` reaches four stages. The
slowest drawer known takes up to half a minute: dozens of single wheels, all prime, for a ratio of 1.

An owned wheel is **odd** if its size isn't in `--cut`, so `8x2,365x2` is four of them beside
`--cut 15-80`. With `--cut` and at most four odd wheels, only the half trains of `--cut` alone count
toward the ten million. So adding those wheels never costs you a length. The slowest such shortlist
known takes about 20 seconds: `--cut 20-80 --own 977,983,991,997 --stages 6`, with two periods of 100
characters.

It exits with 1 if there are too few wheels for any train, with 2 for a mistake in the options, and
with 3 if a result failed its recheck, which would be a bug.

## Planning a whole orrery

With `--keep`, give one to twelve planets, each as `NAME=DAYS`. The other options serve them all,
and a minus sign before a planet's days reverses its direction.

    $ tmp/main --planet Mars=686.98 --planet Venus=224.701 --shaft 365.25636 --keep 5 \
        --own 12,18,25,35,38,42,50,60,79
    Mars, the same way round
    4 wheels: gains 1° in 8.79 years
      ratio 133/250, period about 686.572105263 days
      38  on the shaft  drives  50  on arbor A
      42  on arbor A    drives  60  on the planet

    Venus, the same way round
    4 wheels: loses 1° in 7.33 years
      ratio 1422/875, period about 224.753386076 days
      18  on the shaft  drives  25  on arbor A
      79  on arbor A    drives  35  on the planet

    Wheels in all: 8
    From the drawer: 18,25,35,38,42,50,60,79
    To cut: none
    Left in the drawer: 12

    Wheels on the same arbor turn together. Drift is measured against the periods as entered.

No wheel serves two planets. The plan has the fewest wheels in all, counting idlers. Among those,
the first planet named is as accurate as it can be, then the second, and so on, and then the fewest
teeth win. So a planet may get a train that its own shortlist wouldn't show. Owned wheels of a size
are used up before any of that size is cut.

If there's no plan, it exits with 1. It names the planets that have no qualifying train even with
the drawer to themselves, or else says that there are too few wheels to share.

Most orreries take a second or less. A search that grows too large stops within about half a minute,
at the same point on every run. It prints the best plan that it found and says that it stopped
early, or exits with 4 if it found none. That's likeliest if the wheels are only just enough, with
ten or more planets, or with several that are as slow as Uranus. As for a shortlist, a length with
over ten million half trains isn't searched, and if that could matter, it counts as stopping early.

With `--cut` and at most four odd wheels, the search never gives up for its size. It finds the best
plan or shows that there's none, unless a length that could matter has too many half trains. That
takes seconds as a rule, but it has no limit on its time. The slowest such runs known take 45 to 50
seconds. One is twelve planets of 180000 days, with `--shaft 1 --keep 100000 --stages 6`,
`--own 7,127,131,1000`, and every size from 24 to 200 to cut that has no prime factor over 19.
slow/slowest_odd_wheels.py times that and the slowest shortlist, and is run by hand.

With exit code 4, the message says what to change. If a length had too many half trains, that's to
list fewer sizes. If the search grew too large in any other way, it's a shorter `--keep`, fewer
planets or more wheels to cut. If both happened, it says both.

## Choosing the idler's size

An idler is the smallest wheel that's left, unless you give `--idler TEETH`, for a shortlist or for
every planet of a plan. The trains are the ones that you'd get without it, and only their idlers are
swapped. So "the fewest teeth" counts idlers at the sizes that they'd have had. A plan's lists of
wheels count the idlers that are shown.

The size has to be in `--cut`, or be a wheel in `--own` that isn't otherwise in use. A train for
which there's no such wheel keeps its usual idler. A warning on standard error says how many did, and
the exit code is still 0. In a plan, the spare wheels go to the planets in their order.

## How it works

Python's `fractions` makes the exact target and reduces the ratios (src/exact.py). The search lists
the tooth products of half trains (src/halves.stet), finds the driving halves nearest to each driven
half (src/search.stet), and joins them (src/assemble.stet). Each result is rechecked from scratch
(src/recheck.stet), and the survivors are ranked (src/shortlist.stet). The longer proofs are in
src/proofs/.

For a plan, each planet's qualifying trains are listed from the same halves (src/pairs.stet,
src/choices.stet and src/catalog.stet). A backtracking search shares the wheels out to meet a goal
(src/sharing.stet, with the bounds in src/seat.stet and src/steepness.stet), and the goal is
tightened until it can't be met (src/planner.stet). With at most four odd wheels, if that doesn't
soon finish, each planet's best train is found for each handful of them, and they're dealt out in the
best way (src/dealing.stet). The result is rechecked (src/plan.stet).

For both, idlers are swapped after the search and before the recheck (src/idlers.stet).

## What's proved, and what isn't

The proofs start once the options and the drawer have been read. Reading them is only tested, and so
is the code that the command exits with. Only a shortlist's search is proved not to crash.

### Shortlists

These are **proved,** for every drawer, target and direction:

- No listed train uses a wheel more often than the drawer can supply it, counting the idler, and
  every one turns the planet the way that was asked.
- A listed train is more accurate than every simpler one that the drawer allows, and at least as
  accurate as any with as many wheels. The simplest comes first.
- Nothing is missed. For any train of a length that was searched, one is listed that's as simple and
  as accurate.
- If the wheels can make a train at all, one is listed. The search always ends, and never overflows.
- A train is called exact just when its wheels give the target. Otherwise the line rightly says
  whether the planet gains or loses, and after the time that's printed, in days or years and with
  its rounding, the planet is at most 1° out and more than 0.99°. That's for the periods as entered,
  and a year of 365.25 days.

Python isn't proved. So its answers are **checked on every run, and the check is proved right:**

- Each period is the number that was typed, and the target is the shaft's over the planet's. If not,
  nothing is listed.
- The ratio beside a train is the one that its wheels give. If not, that train is left out.

Either failure exits with 3, and is an exception to "nothing is missed" and "one is listed" above.
The same recheck goes over each train's wheels and direction again.

Of the printed text, the proofs cover each train's count of wheels, drift and ratio. These are
**only tested:**

- That valid options go on to a search.
- The "Target" line, with its words for the direction.
- The lines that give each wheel's teeth and what it meshes with, and so that the idler is shown.
  They're read back for generated trains, and a script follows the built program's from the shaft
  to the planet.
- That the fewest teeth win between equals, which is compared with brute force up to three stages.
- That the search only stops early past ten million half trains, and says so when it does.
- That up to four odd wheels don't count toward those, and so never make the best train worse.
- How long a search takes. test/speed.py times round and very steep ratios, which are hard cases.
- That Python's ratios are in lowest terms, the digits of a printed ratio, and the "period about"
  figure.

test/read_back.py also works out the best trains for itself, for small drawers of up to six stages
and for wide ranges such as `--cut 12-120`. slow/widest_range.py does that for `--cut 8-200`, and is
run by hand, since it takes most of a minute.

### Plans

The search for a plan isn't proved. Its answer is **checked on every run,** and it's **proved** that
no plan is printed unless:

- It can be built all at once. No wheel is used more often than the drawer can supply it, across all
  the planets and counting idlers.
- Every planet that was named has a train, which turns it the way that was asked and leaves it at
  most 1° out after the years that were asked for. That's for the periods and years as typed.

If the check fails, nothing is printed and the command exits with 3. Those proofs are about the plan
itself, before it's turned into text. These are **only tested:**

- That a good plan passes the check.
- That "no plan" is only said when none exists within `--stages`, that the right planets are named,
  and that the plan is the best one and keeps to `--stages`. src/planner.tests and test/plans.py
  each compare them with a brute force of their own, for drawn orreries of up to five planets.
- That a search which stops early says so, stops in time and at the same point, and leaves no train
  that a simpler one could replace. slow/stopping.py tries that at full size, and is run by hand,
  since it takes two minutes.
- That with `--cut` and up to four odd wheels, the search finishes with the best plan, and that those
  wheels never lose a plan or make it worse. src/planner.tests tries drawn orreries with little or no
  effort allowed, and test/odd_wheels.py tries some at full size.
- The advice that comes with exit code 4.
- Which names are refused, the order of the idlers, and the printed text with its lists of wheels.

### The idler's size

What's said above holds with `--idler` too. These are also **proved,** of a shortlist or a plan
before it's turned into text:

- Swapping the idlers changes nothing else. Each train keeps its other wheels, its ratio, its drift
  and its direction, and it neither gains nor loses an idler.
- A shortlist's search finds the same trains as it would without `--idler`.
- Each idler has the chosen size, unless that can't be cut and there's no such wheel left. Then it has
  the size that the search gave it.
- Trains that could be built before the swap still can.

These are **only tested,** by test/idlers.py and others that read the output back:

- That a plan's search finds the same trains as it would without `--idler`.
- That a plan's lists of wheels agree with the printed trains.
- Which planets get the spare wheels, the warning, and the printed idlers.
