// Finds the best plan. It takes the ways to be better in their order: fewer wheels, then each
// planet's accuracy, then fewer teeth. It asks for a better plan in that way until there's none.
// For a drawer that's mostly cut, it deals the odd wheels out if that takes too long.
import ./catalog { Limits }
import ./dealing
import ./effort { TooLarge, endless }
import ./fraction { Fraction }
import ./halves { StageCount }
import ./outcome { Outcome }
import ./pairs { Score }
import ./plan { Orrery }
import ./sharing { Goal, Sharer }
import ./train { Train }

pub fn plan(orrery: Orrery, most_stages: StageCount, limits: Limits = Limits {}) -> Outcome {
  var planner = Planner { orrery, most_stages, limits, sharer: Sharer(orrery, most_stages, limits) }
  planner.run() catch TooLarge(_) {
    planner.outcome.stop = planner.sharer.catalog.reason_to_give_up()
  }

  planner.outcome
}

type Planner {
  orrery: read Orrery,
  most_stages: StageCount,
  limits: Limits,
  sharer: Sharer,
  outcome: Outcome = Outcome {},
  unbeaten: List<Train>? = none,  // A plan that's known to be as good as any.
}

fn Planner.run(edit self) {
  is_mostly_cut = @orrery.drawer.is_mostly_cut()
  if is_mostly_cut { @sharer.allow(endless, most_room: endless) }

  goal = @try_each_alone() else return
  if is_mostly_cut { @see_through(goal) } else { @improve(goal) }
}

// Backtracking is quicker for most orreries, so it goes first. But dealing is sure to finish.
fn Planner.see_through(edit self, goal: Goal) {
  if @finishes_within(min(@limits.effort, @limits.head_start), goal) { return }

  dealt = dealing.best_plan(@sharer.catalog, goal.wishes, @most_stages)

  // A tie goes the way that backtracking takes it, so that it doesn't depend on the head start.
  @unbeaten = dealt.outcome.trains
  if dealt.is_tied
      and not dealt.outcome.stopped_early()
      and @finishes_within(@limits.effort, goal) {
    return
  }

  @outcome = dealt.outcome
}

fn Planner.finishes_within(edit self, effort: Size, goal: Goal) -> Bool {
  @outcome = Outcome {}
  @sharer.allow(effort, @limits.most_room)
  @improve(goal) catch TooLarge(_) { return false }
  not @outcome.stopped_early()
}

fn Planner.improve(edit self, take goal: Goal) {
  @make_simple(edit goal)
  if @outcome.trains is none { return }

  for at in 0..goal.wishes.size { @make_accurate(at, edit goal) }

  loop {
    goal.most_teeth = @best().sum(found => found.total_teeth()) - 1
    if not @meets(goal) { break }
  }
}

// Finds the hopeless planets, and the least length that each of the others could have. If all of
// them have a train, it returns the goal that any plan meets.
fn Planner.try_each_alone(edit self) -> Goal? {
  var goal = @sharer.loosest_goal()
  for edit wish in goal.wishes {
    alone = @sharer.find(Goal { wishes: [wish], most_wheels: goal.most_wheels })
    if alone.trains is some(trains) {
      wish.least_stages = trains[0].stages.size
    } else if alone.stopped_early() {
      @outcome.stop = alone.stop
    } else {
      @outcome.hopeless.push(@orrery.planets[wish.planet].name)
    }
  }

  if @outcome.stopped_early() or not @outcome.hopeless.is_empty() { none } else { goal }
}

// Finds the fewest wheels, and holds the goal to that. Working down soon gives a good plan, in case
// the search has to stop. But working up is quicker at the end, as few wheels leave few choices.
fn Planner.make_simple(edit self, edit goal: Goal) {
  var least = 0  // No plan has fewer.

  aside = @sharer.effort.set_aside(@sharer.effort.left / 3)
  {
    while @meets(goal) {
      goal.most_wheels = @best().sum(found => found.wheel_count()) - 1
    }

    least = goal.most_wheels + 1
  } catch TooLarge(_) {}

  @sharer.effort.give_back(aside)

  most = goal.most_wheels
  goal.most_wheels = least
  while goal.most_wheels <= most and not @meets(goal) { goal.most_wheels += 1 }
}

// Finds the planet's least miss, and holds it to that from then on.
fn Planner.make_accurate(edit self, planet: Size, edit goal: Goal) {
  loop {
    miss = @miss(planet, @best())
    goal.wishes[planet].below = Score.just_below(miss)
    if miss.is_positive() and @meets(goal) { continue }

    goal.wishes[planet].from = Score.just_below(miss)
    goal.wishes[planet].below = Score.just_above(miss)
    return
  }
}

// Returns whether a plan meets the goal, and keeps it if so.
fn Planner.meets(edit self, goal: Goal) -> Bool {
  if @unbeaten is some(trains) and not @satisfies(trains, goal) { return false }

  found = @sharer.find(goal)
  if found.stopped_early() { @outcome.stop = found.stop }
  trains = found.trains else return false
  @outcome.trains = trains
  true
}

fn Planner.satisfies(self, trains: [Train], goal: Goal) -> Bool {
  trains.sum(found => found.wheel_count()) <= goal.most_wheels
    and trains.sum(found => found.total_teeth()) <= (goal.most_teeth else Int.max_value())
    and goal.wishes.all(wish => Score.just_below(@miss(wish.planet, trains)).is_below(wish.below))
}

fn Planner.miss(self, planet: Size, trains: [Train]) -> Fraction {
  trains[planet].ratio().distance(@orrery.planets[planet].target.ratio)
}

fn Planner.best(self) -> List<Train> { @outcome.trains else panic("a plan has been found") }
