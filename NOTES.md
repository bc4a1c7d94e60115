# Notes

## Rules that must always hold
1. I'm never told to use a wheel more often than I can cut it or have it, counting idlers. In a
   plan, that's across all of its planets, so I can build the whole of it at once.
2. Every planet turns the way I asked, and if that takes an idler, the idler is shown.
3. No train is on my shortlist if the drawer allows another that's both simpler and more accurate.
4. A train is only called exact if it is. Overflow and rounding never pass for a match.
5. The ratio that I'm shown is the one that those wheels give, and my planet keeps within a degree
   for at least as long as I'm told. In a plan, that's also for at least the years I asked.
6. If my wheels can make a train at all, I'm shown one on a shortlist. I'm only told that there's no
   plan if none exists within `--stages`.
7. Choosing the idler's size never changes a planet's ratio, drift or direction.
8. A plan's lists of wheels agree with the trains that are printed above them.
9. With `--cut` and up to four odd wheels, I get the best plan or a true "no plan", unless a length
   is too large for `--cut` alone. Adding those wheels to `--cut` never loses me a plan, or makes my
   plan or my shortlist's best train worse.

## Other rules

### Options
- `--cut` and `--own` may be repeated, and owned wheels of one size add up. `--own 20-24x2` is two
  of each size in the range.
- Each entry of `--own` is judged alone, and any with a dash is a range. So although `2x48` is
  refused, `2-2x48` is 48 wheels of two teeth, and `5x3,5x3` is six of five teeth.
- If `--shaft`, `--stages`, `--keep` or `--idler` is given twice, the last one counts.
- Without `--keep`, a name or a second `--planet` is a mistake.
- Names are compared as they're written, so `Mars` and `mars` are two planets.
- With `--opposite`, a minus sign turns that planet the same way as the shaft.

### Trains
- A train has at least one pair of wheels, even if the planet could sit on the shaft itself.
- Every mesh is between ordinary spur wheels, and reverses the direction. There are no worms or ring
  gears, and any wheel can mesh with any other.
- The smallest driver meshes with the smallest driven wheel, and so on up. The idler sits in the
  last stage.
- Owned wheels aren't preferred to cut ones. A size that's in both lists never runs out.
- A drift time is rounded down, to three significant digits or a whole number.
- If there are no wheels that come near the target, a shortlist has the nearest trains all the same,
  with no warning.

### Plans
- A plan's idlers are handed out last, in the planets' order. If there are too few wheels of the
  size after `--idler`, an idler that has that size already keeps it.
- A tie between equally good plans goes the same way on every run, and must keep going that way.
  It's the plan that backtracking ends on, even if odd wheels were dealt out first. The dealt plan
  only stands if backtracking then stops early.
- In a plan that stopped early, no train could be swapped for a simpler and more accurate one.
- A length "could matter" to a plan if it's steep enough for a planet, and an exact train of that
  length would give a better plan than the shorter ones do, or the only one.
