# Notes

## Open questions
- May a tie between equally good plans go another way than it has so far? For now it doesn't, since a
  search that finishes keeps its answer. With a few odd wheels, holding to that adds up to about 20
  seconds to a hard search that ends in a tie.

## Rules that must always hold
1. I'm never told to use a wheel more often than I can cut it or have it, and that counts the idler.
2. My planet turns the way I asked, and if that takes an idler, the idler is shown.
3. No train is on my shortlist if another is both simpler and more accurate.
4. A train is only called exact if it is. Overflow and rounding never pass for a match.
5. The ratio that I'm shown is the one that those wheels give, and my planet keeps its place for at
   least as long as I'm told.
6. If my wheels can make a train at all, I'm shown one on a shortlist.
7. I can build the whole plan at once: across all of its planets, no wheel is used more often than I
   can cut it or have it, counting idlers.
8. Every planet in a plan turns the way I asked, and keeps within a degree for at least the years I
   asked.
9. I'm only told that there's no plan if none exists within `--stages`.
10. Choosing the idler's size never changes a planet's ratio, drift or direction.
11. A plan's lists of wheels agree with the trains that are printed above them.
12. With `--cut` and up to four odd wheels, I get the best plan or a true "no plan", unless a length is
    too large for `--cut` alone.
13. Adding up to four odd wheels to `--cut` never loses me a plan, or makes my plan or my shortlist's
    best train worse.

## Other rules
- "Another train" is any that the drawer allows, and not just one that the search met.
- An idler comes from the drawer. The right way is the shaft's, unless the builder asks otherwise.
- Each entry of `--own` is judged alone, and any with a dash is a range. So although `2x48` is refused,
  `2-2x48` is 48 wheels of two teeth, and `5x3,5x3` is six of five teeth.
- A train has at least one pair of wheels, even if the planet could sit on the shaft itself.
- Every mesh is between ordinary spur wheels, and reverses the direction. There are no worms or ring
  gears, and any wheel can mesh with any other.
- The idler sits in the last stage. Without `--idler`, it's the smallest wheel that's left.
- `--idler` only swaps idlers, once the trains have been chosen. Idlers count toward the fewest teeth,
  on a shortlist and in a plan, at the sizes that they'd have without it.
- `--idler 40` doesn't mean that I can cut 40s. That takes `--cut 40`, which may change the other
  wheels too.
- If a plan has too few wheels of the size after `--idler`, an idler that has that size already keeps
  it, and the spare ones go to the other planets in their order.
- The smallest driver meshes with the smallest driven wheel, and so on up.
- Owned wheels aren't preferred to cut ones. A size that's in both lists never runs out.
- `--cut` and `--own` may be repeated, and owned wheels of one size add up. `--own 20-24x2` is two of
  each size in the range.
- A drift time is rounded down, to three significant digits or a whole number. A year is 365.25 days.
- A shortlist that stops early for its size still exits with 0, since what it lists is right.
- If there are no wheels that come near the target, a shortlist has the nearest trains all the same,
  with no warning.
- If `--shaft`, `--stages`, `--keep` or `--idler` is given twice, the last one counts.
- `--keep YEARS` asks for one plan for one to twelve named planets. Without it, a name or a second
  `--planet` is a mistake.
- A plan has the fewest wheels in all. Then each planet in turn is as accurate as it can be, and then
  the fewest teeth win. Its idlers are handed out last, in the planets' order.
- If two plans are equal in all of those, either may be shown, but it's the same one on every run.
- A plan that stopped early says so and exits with 0, and none of its trains could be swapped for a
  simpler and more accurate one. Stopping with no plan exits with 4.
- A search that stops before it can tell for every planet exits with 4, and names those that are known
  to have no train.
- A length "could matter" to a plan if it's steep enough for a planet, and an exact train of that length
  would give a better plan than the shorter ones do, or the only one.
- With `--opposite`, a minus sign turns that planet the same way as the shaft.
- Names are compared as they're written, so `Mars` and `mars` are two planets.
