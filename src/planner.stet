// Finds the best plan. It chooses how to search the drawer, and what each attempt may spend.
import ./attempt { Attempt }
import ./catalog { Catalog }
import ./dealing
import ./effort { Effort }
import ./halves { StageCount }
import ./limits { Budget, Limits }
import ./outcome { Outcome }
import ./plan { Orrery }

pub fn plan(orrery: Orrery, most_stages: StageCount, limits: Limits = Limits {}) -> Outcome {
  catalog = Catalog(orrery, most_stages, limits.products, limits.first_room)
  if orrery.drawer.is_mostly_cut() {
    backtrack_or_deal(catalog, limits)
  } else {
    backtrack(catalog, limits)
  }
}

// One budget pays for it all, and the search stops early if that runs out.
fn backtrack(take catalog: Catalog, limits: Limits) -> Outcome {
  var attempt = Attempt(catalog, limits.budget())
  if attempt.survey() is some(goal) { attempt.improve(goal) }
  attempt.outcome
}

// With a few odd wheels, the search has to finish. Dealing them out is sure to, but backtracking is
// quicker for most orreries, so it gets a head start.
fn backtrack_or_deal(take catalog: Catalog, limits: Limits) -> Outcome {
  // The half trains are free, as they could take all of the head start.
  full = Budget { ..limits.budget(), pays_for_halves: false }
  head_start = Budget { ..full, effort: Effort(min(limits.effort, limits.head_start)) }
  unlimited = Budget { ..full, effort: Effort.unlimited(), most_room: none }

  var first_look = Attempt(catalog, unlimited)
  goal = first_look.survey() else return first_look.outcome

  var quick = Attempt(first_look.into_catalog(), head_start)
  quick.improve(goal)
  if not quick.outcome.stopped_early() { return quick.outcome }

  listed = quick.into_catalog()
  dealt = dealing.best_plan(listed, goal.wishes)
  if not dealt.is_tied or dealt.outcome.stopped_early() { return dealt.outcome }

  // A tie goes the way that backtracking takes it, so that it doesn't depend on the head start.
  var tiebreak = Attempt(listed, full, known_best: dealt.outcome.trains)
  tiebreak.improve(goal)
  if tiebreak.outcome.stopped_early() { dealt.outcome } else { tiebreak.outcome }
}
