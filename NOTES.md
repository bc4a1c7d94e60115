# Notes

## Open questions
- Does "another train" mean any that the drawer allows, or just those that the search met? It's
  taken to mean any. Trains with more stages than were searched have more wheels, so they're never
  simpler than one on the list.
- Is an idler one of the builder's wheels? It's taken to be: it has to come from the drawer, and it
  makes a train less simple.
- Which way is "the right way"? It's taken to be the way the shaft turns, unless the builder asks
  for the opposite.

## Rules that must always hold
1. I'm never told to use a wheel more often than I can cut it or have it, and that counts the idler.
2. My planet turns the way I asked, and if that takes an idler, the idler is shown.
3. No train is on my shortlist if another is both simpler and more accurate.
4. A train is only called exact if it is. Overflow and rounding never pass for a match.
5. The ratio that I'm shown is the one that those wheels give, and my planet keeps its place for at
   least as long as I'm told.
6. If my wheels can make a train at all, I'm shown one.
