# Reviews

## 2027-01-06, at d2158c8

**No bug found.**

### What was tried, all through the built program
- 1,351 drawn plans against an exhaustive search written for this review: up to twelve planets and
  six stages, with twins, ties, both directions and drawers that only just suffice. The wheels, the
  misses, the teeth, "no plan" and the planets named all agreed. Each plan was run again with
  `--idler`, checking the other wheels, who gets the spares, the warning and the lists of wheels.
- About 10,000 plans from up to 70 wheels: one planet against its own shortlist, planets in reverse
  order, and plans built from a known answer. Another 12,000 had a known answer for five to twelve
  planets and few or no wheels to spare. None was missed or wrong.
- A plan that stopped early, with and without `--idler`. It said so, had the same ratios both times,
  and had no train that a simpler one could replace.
- About 750 timed shortlists, with round, very steep and nearly equal periods.
- The edges of each option, 100-character periods, huge counts of wheels, odd names, a full disk, a
  link to the program, a missing main.foreign, and a stray fractions.py in the working folder.

### For the owner to decide
README.md or NOTES.md gives each of these, so none counts as a bug. But each could cost a builder.

1. **`--idler` may not be obeyed, and the exit code is still 0.** This is NOTES.md's open question.
   `--planet 60182 --shaft 365.25636 --cut 12-30 --stages 1 --idler 40` shows a 12-tooth idler. The
   warning is only on standard error, so a saved or printed copy doesn't have it.
2. **A count written first is read as a size.** `--planet 29.530589 --shaft 1 --own 2x48,12,20,59,60`
   recommends two wheels of two teeth, with no warning, to someone who meant two 48s. Should sizes
   that are too small to mesh be refused, or warned of?
3. **A target that's out of reach gets an ordinary shortlist.** `--planet 60182 --shaft 1 --cut 20-60`
   exits with 0, and its best Neptune goes round in 81 days. Only the drift and the period show it.
4. **A tight plan may get no answer.** Six planets of 686.98 days, with `--shaft 365.25636 --keep 25`
   and the 39 old wheels in test/plans.py, exit with 4 after 21 s. The message doesn't say what to
   change. It was rare: about one in a thousand of the drawn plans stopped early.
5. **A shortlist has no limit on its time.** README.md's slowest drawer takes half a minute, and did
   here. Long periods double that: the 46 primes from 11 to 229 after `--own`, with `--stages 6` and
   two 100-character periods just above 1, took 62 s. No builder is likely to ask for that.

## 2027-01-06, again, at e59758e

**No bug found.** This review looked mostly at plans from a wide `--cut`, with and without a few
owned wheels, and at the surroundings that Python starts in. It didn't go over what README.md calls
proved.

### What was tried, all through the built program
- 511 plans of up to ten planets, from a wide `--cut` and a few owned wheels outside it. The exact
  answer came from trying every way to split the owned wheels, with a shortlist for each share. All
  496 searches that finished agreed on the wheels, the misses, "no plan" and the planets named. The
  other 15 said that they had stopped early.
- 706 plans against their planets' own shortlists: ranges of up to 400 teeth, mixed drawers, and kits
  such as Lego, Meccano and lathe change wheels, with 2 to 200 of each size. They had up to six
  stages, moons as well as planets, and shafts from half a day to a year. None disagreed, and none
  took over 32 s or a gigabyte.
- 1,043 plans from `--cut` alone, and again with owned wheels added. No printed plan got worse, but
  five runs ended with no plan (see 2 below). The 18 plans that stopped early had no train that a
  simpler one could replace.
- An empty environment, stray PYTHONPATH and PYTHONHOME, other locales, no home or temporary folder,
  closed standard streams, a deleted working folder, and a copy in a folder with spaces in its name.
  Forty runs at once agreed, and a run that was interrupted or killed left no Python behind.
- Likely slips in typing, such as `686,98`, `365 1/4`, `--own 20 40` and `20X2`. Each was refused.

### For the owner to decide
README.md allows a search to stop early, and each of these says that it did, so none counts as a bug.

1. **A few owned wheels beside a wide `--cut` often stop a plan's search.** That was 47 of 1,722 such
   drawn plans, or about one in forty, where the last review saw one in a thousand. It's mostly when
   slow planets want the same very small or very large wheels, and it takes 10 to 30 s. Should an
   orrery of this size always get its answer? The periods below are those of `SKY` in test/plans.py.
   - *A plan exists, and none is shown.* Mercury to Neptune and `Pluto=90560`, with
     `--shaft 29.530589 --keep 25 --cut 15-80 --own 8x2,365x2`, exit with 4. Yet four runs make a plan
     in under a second: the inner six with no `--own`, Uranus with `8x2`, and Neptune and Pluto with a
     `365` each.
   - *There's plainly no plan, and it can't tell, even for two planets.*
     `--planet Jupiter=4332.59 --planet Saturn=10759.22 --shaft 7 --keep 1 --cut 24-80 --own 6x3`
     exits with 4 after 10 s. There are too few wheels to share, since each needs two of the 6s:
     alone with `--own 6`, each is refused in 0.1 s.
   - *The plan has wheels that it doesn't need.* Mercury to Saturn, with
     `--shaft 29.530589 --keep 1 --cut 30-80 --own 6,8,200x2 --stages 6`, get 40 where 36 would do.
2. **Owning one more wheel can lose the answer.** README.md's own `--cut 12-120` is just under the ten
   million half trains at five stages. `--planet Neptune=60182 --shaft 1 --keep 10 --cut 12-120 --stages 5`
   gets 11 wheels in 2 s. Add `--own 127`, and it exits with 4, though those 11 can still be cut. On
   its shortlist, the best train goes from 1° in 1,754,088 years to 1° in 35.6 days. The shortlist
   says to list fewer sizes, but the plan doesn't say what to change.
