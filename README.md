# Gear trains for orreries

This command helps someone who is building an orrery to choose its wheels. You give it a planet's
period, the time that one turn of the driving shaft stands for, and the wheels that you can cut or
already own. It prints a **shortlist** of the best trains, shows which wheel meshes with which, and
says how long the planet takes to drift a degree from the sky. It can also **plan** a whole orrery
from one drawer of wheels.

A **train** is the wheels that lead from the shaft to the planet. Each **stage** of it is a pair, in
which one wheel drives the other, so a train's **length** is its count of stages. Every mesh
reverses the direction. If that would leave the planet turning the wrong way, the train gets an
**idler**, which is an extra wheel that doesn't change the ratio.

## Finding trains for one planet

Build the command with `stet build`, which needs Python 3.11 or later and a C compiler. That writes
tmp/main, and a folder tmp/main.foreign that has to stay beside it. This is Mercury, from a shaft
that turns once a year, for a builder who can cut any wheel of 12 to 120 teeth:

    $ tmp/main --planet 87.9691 --shaft 365.25636 --cut 12-120 --stages 2
    Target: 18262818/4398455 turns of the planet for each turn of the shaft, the same way round.

    3 wheels: gains 1° in 1.58 years
      ratio 54/13, period about 87.9320866667 days
      54  on the shaft  drives  12  (idler)
      12  (idler)       drives  13  on the planet

    4 wheels: loses 1° in 5,498 years
      ratio 2375/572, period about 87.9691107032 days
      25  on the shaft  drives  22  on arbor A
      95  on arbor A    drives  26  on the planet

    Wheels on the same arbor turn together. Drift is measured against the periods as entered.

A train is **simpler** if it has fewer wheels, counting its idler. The simplest comes first, and a
longer train is only listed if it's more accurate than all the shorter ones. Between equals, the one
with the fewest teeth wins. Nothing checks that the wheels clear each other's arbors, or that a
steep mesh will run well.

This is the Moon, from a daily shaft and a drawer of old wheels:

    $ tmp/main --planet 29.530589 --shaft 1 --own 8x2,12,20,48x2,59,60,64 --opposite
    Target: 1000000/29530589 turns of the planet for each turn of the shaft, the opposite way round.

    2 wheels: gains 1° in 0.0304 days
      ratio 1/8, period about 8 days
      8  on the shaft  drives  64  on the planet

    5 wheels: gains 1° in 79.1 days
      ratio 2/59, period about 29.5 days
       8  on the shaft  drives  48  on arbor A
      12  on arbor A    drives   8  (idler)
       8  (idler)       drives  59  on the planet

    Wheels on the same arbor turn together. Drift is measured against the periods as entered.

| Option | Meaning |
|-|-|
| `--planet`, `--shaft` | Each is a number of days, as a decimal or a fraction such as `1/24`, in up to 100 characters. |
| `--cut 12-100,127` | You can cut these tooth counts, as many of each as it takes. They run from 1 to 1000. |
| `--own 20,48x2,60` | You have one 20, two 48s and one 60. Use it with `--cut`, or alone. |
| `--opposite` | The planet turns the opposite way to the shaft. Without it, they turn the same way. |
| `--stages N` | A train has at most this many stages, from 1 to 6. The default is 4. |
| `--idler TEETH` | Idlers have this size, from 1 to 1000, in place of the smallest wheel. |
| `--keep YEARS` | This asks for a plan, in which every planet keeps within a degree for that long. |

In `--own`, the size comes first. An entry with a single size under 6 and a count of 6 or more, such
as `2x48`, is refused as a slip for `48x2`. `1x5`, `6x48` and ranges such as `1-20x6` are read as
they're written.

## Planning a whole orrery

With `--keep`, give one to twelve planets, each as `NAME=DAYS`. The other options serve them all,
and a minus sign before a planet's days reverses its direction.

    $ tmp/main --planet Mars=686.98 --planet Venus=224.701 --shaft 365.25636 --keep 5 \
        --own 12,18,25,35,38,42,50,60,79
    Mars, the same way round
    4 wheels: gains 1° in 8.79 years
      ratio 133/250, period about 686.572105263 days
      38  on the shaft  drives  50  on arbor A
      42  on arbor A    drives  60  on the planet

    Venus, the same way round
    4 wheels: loses 1° in 7.33 years
      ratio 1422/875, period about 224.753386076 days
      18  on the shaft  drives  25  on arbor A
      79  on arbor A    drives  35  on the planet

    Wheels in all: 8
    From the drawer: 18,25,35,38,42,50,60,79
    To cut: none
    Left in the drawer: 12

    Wheels on the same arbor turn together. Drift is measured against the periods as entered.

No wheel serves two planets. The plan has the fewest wheels in all, counting idlers. Among those,
the first planet named is as accurate as it can be, then the second, and so on, and then the fewest
teeth win. So a planet may get a train that its own shortlist wouldn't show. Owned wheels of a size
are used up before any of that size is cut.

## Choosing the idler's size

An idler is the smallest wheel that's left, unless you give `--idler TEETH`, for a shortlist or for
every planet of a plan. The trains are the ones that you'd get without it, and only their idlers are
swapped. So "the fewest teeth" counts idlers at the sizes that they'd have had. A plan's lists of
wheels count the idlers that are shown.

`--idler 40` doesn't mean that you can cut 40s. The size has to be in `--cut`, where it may change
the other wheels too, or be a wheel in `--own` that isn't otherwise in use. In a plan, the spare
wheels go to the planets in their order. A train for which there's no such wheel keeps its usual
idler, and a warning on standard error says how many did.

## The limits on a search

A train's ratio is the product of its driving wheels' teeth over that of its driven wheels'. Each of
those two sets of wheels is a **half train**. The search lists all the half trains of one length,
and then pairs them up.

**A length isn't searched if it has over ten million half trains** with different tooth products.
`--cut 8-200` reaches four stages. A shortlist stops before such a length, and says so. For a plan,
it counts as stopping early if that length could matter. This keeps a shortlist to a few seconds as
a rule. The slowest drawer known takes up to half a minute. It has dozens of single wheels, all
prime, and is asked for a ratio of 1.

**A plan's search also stops early if it grows too large,** within about half a minute, and at the
same point on every run. Most orreries take a second or less. Stopping is likeliest if the wheels
are only just enough, with ten or more planets, or with several that are as slow as Uranus.

**Up to four odd wheels never cost you an answer.** An owned wheel is **odd** if its size isn't in
`--cut`, so `8x2,365x2` is four of them beside `--cut 15-80`. With `--cut` and at most four odd
wheels, only the half trains of `--cut` alone count toward the ten million, and a plan's search
never gives up for its size. It finds the best plan or shows that there's none, unless a length that
could matter has too many half trains. That takes seconds as a rule, but it has no limit on its
time. These are the slowest such runs known, which slow/slowest_odd_wheels.py times:

- A shortlist takes about 20 seconds for `--cut 20-80 --own 977,983,991,997 --stages 6`, with two
  periods of 100 characters.
- A plan takes 45 to 50 seconds for twelve planets of 180000 days, with
  `--shaft 1 --keep 100000 --stages 6 --own 7,127,131,1000`, and every size from 24 to 200 to cut
  that has no prime factor over 19.

## Exit codes

| Code | Meaning |
|-|-|
| 0 | A shortlist or a plan was printed. If the search stopped early, the last line says so, and a plan is the best that was found. The warning about idlers doesn't change the code. |
| 1 | There are too few wheels for any train, or there's no plan. For a plan, the message names the planets that have no qualifying train even with the drawer to themselves, or else says that there are too few wheels to share. |
| 2 | There's a mistake in the options. |
| 3 | A result failed its recheck, which would be a bug. |
| 4 | A plan's search stopped early before it found a plan, or before it could tell for every planet that there's none. The message names any that are known to have no train. |

With code 4, the message also says what to change. If a length had too many half trains, that's to
list fewer sizes. If the search grew too large in any other way, it's a shorter `--keep`, fewer
planets or more wheels to cut. If both happened, it says both.

## What's proved, and what's only tested

What's **proved** holds for every input, and what's **only tested** has been tried on many. The
proofs start once the options and the drawer have been read. Reading them is only tested, and so is
the code that the command exits with. Only a shortlist's search is proved not to crash.

### Shortlists

These are **proved,** for every drawer, target and direction:

- No listed train uses a wheel more often than the drawer can supply it, counting the idler, and
  every one turns the planet the way that was asked.
- A listed train is more accurate than every simpler one that the drawer allows, and at least as
  accurate as any with as many wheels. The simplest comes first.
- Nothing is missed. For any train of a length that was searched, one is listed that's as simple and
  as accurate.
- If the wheels can make a train at all, one is listed. The search always ends, and never overflows.
- A train is called exact just when its wheels give the target. Otherwise the line rightly says
  whether the planet gains or loses, and after the time that's printed, in days or years and with
  its rounding, the planet is at most 1° out and more than 0.99°. That's for the periods as entered,
  and a year of 365.25 days.

Python reads the periods and reduces the ratios, and it isn't proved. So its answers are **checked
on every run, and the check is proved right:**

- Each period is the number that was typed, and the target is the shaft's over the planet's. If not,
  nothing is listed.
- The ratio beside a train is the one that its wheels give. If not, that train is left out.

Either failure exits with 3, and is an exception to "nothing is missed" and "one is listed" above.
The same recheck goes over each train's wheels and direction again.

Of the printed text, the proofs cover each train's count of wheels, drift and ratio. These are
**only tested:**

- Valid options go on to a search.
- The "Target" line gives the target and the direction.
- The lines under a train give each wheel's teeth and what it meshes with, so the idler is shown.
  They're read back for generated trains, and a script follows the built program's from the shaft
  to the planet.
- The fewest teeth win between equals. That's compared with brute force up to three stages.
- The search only stops early past ten million half trains, and says so when it does.
- Up to four odd wheels don't count toward those, and so never make the best train worse.
- A search ends in good time. test/speed.py times round and very steep ratios, which are hard cases.
- A ratio is in lowest terms and has the right digits, and the "period about" figure is right.

test/read_back.py also works out the best trains for itself, for small drawers of up to six stages
and for wide ranges such as `--cut 12-120`. slow/widest_range.py does that for `--cut 8-200`.

### Plans

The search for a plan isn't proved. Its answer is **checked on every run,** and it's **proved** that
no plan is printed unless:

- It can be built all at once. No wheel is used more often than the drawer can supply it, across all
  the planets and counting idlers.
- Every planet that was named has a train, which turns it the way that was asked and leaves it at
  most 1° out after the years that were asked for. That's for the periods and years as typed.

If the check fails, nothing is printed and the command exits with 3. Those proofs are about the plan
itself, before it's turned into text. These are **only tested:**

- A good plan passes the check.
- "No plan" is only said when none exists within `--stages`, and the right planets are named. The
  plan is the best one, and keeps to `--stages`. src/planner.tests and test/plans.py each compare
  those with a brute force of their own, for drawn orreries of up to five planets.
- A search that stops early says so, stops in time and at the same point, and leaves no train that a
  simpler one could replace. slow/stopping.py tries that at full size.
- With `--cut` and up to four odd wheels, the search finishes with the best plan, and those wheels
  never lose a plan or make it worse. src/planner.tests tries drawn orreries with little or no
  effort allowed, and test/odd_wheels.py tries some at full size.
- A tie between equally good plans keeps going the same way.
- The advice that comes with exit code 4 fits what stopped the search.
- Bad names are refused, the idlers are handed out in order, and the printed text and its lists of
  wheels are right.

### The idler's size

What's said above holds with `--idler` too. These are also **proved,** of a shortlist or a plan
before it's turned into text:

- Swapping the idlers changes nothing else. Each train keeps its other wheels, its ratio, its drift
  and its direction, and it neither gains nor loses an idler.
- A shortlist's search finds the same trains as it would without `--idler`.
- Each idler has the chosen size, unless that can't be cut and there's no such wheel left. Then it
  has the size that the search gave it.
- Trains that could be built before the swap still can.

These are **only tested,** by test/idlers.py and others that read the output back:

- A plan's search finds the same trains as it would without `--idler`.
- A plan's lists of wheels agree with the printed trains.
- The spare wheels go to the first planets, and the warning and the printed idlers are right.

## Finding your way in the code

src/main.stet reads the options (src/options.stet), and hands them to src/shortlist_job.stet or
src/plan_job.stet. Python's `fractions` makes the exact target and reduces the ratios
(src/exact.py). Both jobs search, swap the idlers (src/idlers.stet), recheck the result from
scratch, and print it (src/report.stet). The longer proofs are in src/proofs/.

For a shortlist, the search lists the tooth products of half trains (src/halves.stet), finds the
driving halves nearest to each driven half (src/search.stet), and joins them (src/assemble.stet).
Each train is rechecked (src/recheck.stet), and the survivors are ranked (src/shortlist.stet).

For a plan, start at src/planner.stet. Each planet's qualifying trains are listed from the same
halves (src/pairs.stet, src/choices.stet and src/catalog.stet). Backtracking shares the wheels out
to meet a goal (src/sharing.stet, with the bounds in src/seat.stet and src/steepness.stet), and the
goal is tightened until it can't be met (src/attempt.stet). With at most four odd wheels, if that
doesn't soon finish, they're dealt out in the best way (src/dealing.stet). The plan is then
rechecked (src/plan.stet). The search counts its effort in place of timing it. src/limits.stet says
how much it may spend, and src/costs.stet what each step costs.

`stet prove --thorough` checks the proofs, and `stet test --thorough --scripts` runs the tests. A
module's tests are beside it, and those of the whole command are in src/scenes/. The scripts in
test/ run the built program, and share the helpers in test/support/. Those in slow/ take a minute or
two each, so run them by hand, as in `PROGRAM=tmp/main slow/stopping.py`.
