# Reviews

## 2027-01-06, at d2158c8

**No bug found.**

### What was tried, all through the built program
- 1,351 drawn plans against an exhaustive search written for this review: up to twelve planets and
  six stages, with twins, ties, both directions and drawers that only just suffice. The wheels, the
  misses, the teeth, "no plan" and the planets named all agreed. Each plan was run again with
  `--idler`, checking the other wheels, who gets the spares, the warning and the lists of wheels.
- About 10,000 plans from up to 70 wheels: one planet against its own shortlist, planets in reverse
  order, and plans built from a known answer. Another 12,000 had a known answer for five to twelve
  planets and few or no wheels to spare. None was missed or wrong.
- A plan that stopped early, with and without `--idler`. It said so, had the same ratios both times,
  and had no train that a simpler one could replace.
- About 750 timed shortlists, with round, very steep and nearly equal periods.
- The edges of each option, 100-character periods, huge counts of wheels, odd names, a full disk, a
  link to the program, a missing main.foreign, and a stray fractions.py in the working folder.

### For the owner to decide
README.md or NOTES.md gives each of these, so none counts as a bug. But each could cost a builder.

1. **`--idler` may not be obeyed, and the exit code is still 0.** This is NOTES.md's open question.
   `--planet 60182 --shaft 365.25636 --cut 12-30 --stages 1 --idler 40` shows a 12-tooth idler. The
   warning is only on standard error, so a saved or printed copy doesn't have it.
2. **A count written first is read as a size.** `--planet 29.530589 --shaft 1 --own 2x48,12,20,59,60`
   recommends two wheels of two teeth, with no warning, to someone who meant two 48s. Should sizes
   that are too small to mesh be refused, or warned of?
3. **A target that's out of reach gets an ordinary shortlist.** `--planet 60182 --shaft 1 --cut 20-60`
   exits with 0, and its best Neptune goes round in 81 days. Only the drift and the period show it.
4. **A tight plan may get no answer.** Six planets of 686.98 days, with `--shaft 365.25636 --keep 25`
   and the 39 old wheels in test/plans.py, exit with 4 after 21 s. The message doesn't say what to
   change. It was rare: about one in a thousand of the drawn plans stopped early.
5. **A shortlist has no limit on its time.** README.md's slowest drawer takes half a minute, and did
   here. Long periods double that: the 46 primes from 11 to 229 after `--own`, with `--stages 6` and
   two 100-character periods just above 1, took 62 s. No builder is likely to ask for that.
