# Notes

## Open questions
- Does "another train" mean any that the drawer allows, or just those that the search met? It's
  taken to mean any. Trains with more stages than were searched have more wheels, so they're never
  simpler than one on the list.
- Is an idler one of the builder's wheels? It's taken to be: it has to come from the drawer, and it
  makes a train less simple.
- Which way is "the right way"? It's taken to be the way the shaft turns, unless the builder asks
  for the opposite.
- Should there be a smallest wheel? Any count from 1 is taken, so `--own 2x48` is read as 48 wheels of
  two teeth, and they may be recommended.
- Should a target that's out of the wheels' reach get a warning? For now the nearest trains are
  listed, and only their drift times show that they're useless.

## Rules that must always hold
1. I'm never told to use a wheel more often than I can cut it or have it, and that counts the idler.
2. My planet turns the way I asked, and if that takes an idler, the idler is shown.
3. No train is on my shortlist if another is both simpler and more accurate.
4. A train is only called exact if it is. Overflow and rounding never pass for a match.
5. The ratio that I'm shown is the one that those wheels give, and my planet keeps its place for at
   least as long as I'm told.
6. If my wheels can make a train at all, I'm shown one.

## Other rules
- A train has at least one pair of wheels, even if the planet could sit on the shaft itself.
- Every mesh is between ordinary spur wheels, and reverses the direction. There are no worms or ring
  gears, and any wheel can mesh with any other.
- The idler is the smallest wheel that's left, and sits in the last stage.
- The smallest driver meshes with the smallest driven wheel, and so on up.
- Owned wheels aren't preferred to cut ones. A size that's in both lists never runs out.
- `--cut` and `--own` may be repeated, and owned wheels of one size add up. `--own 20-24x2` is two of
  each size in the range.
- A drift time is rounded down, to three significant digits or a whole number. A year is 365.25 days.
- A search that stops early for its size still exits with 0, since what it lists is right.
- If there are no wheels that come near the target, the nearest trains are listed all the same.
- If `--planet`, `--shaft` or `--stages` is given twice, the last one counts.
