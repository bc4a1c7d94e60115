// One attempt to find the best plan by backtracking, on one budget. It takes the ways to be better
// in their order: fewer wheels, then each planet's accuracy, then fewer teeth. It asks for a better
// plan in that way until there's none.
import ./catalog { Catalog }
import ./effort { TooLarge }
import ./fraction { Fraction }
import ./limits { Budget }
import ./outcome { Outcome }
import ./pairs { Score }
import ./sharing { Goal, Sharer }
import ./train { Train }

pub type Attempt {
  sharer: Sharer,
  known_best: List<Train>?,
  pub readonly outcome: Outcome = Outcome {},
}

// If a plan is known to be as good as any, pass it as `known_best`. The attempt ends on the plan
// that it would have anyway, but spends nothing on looking for a better one than that.
pub fn Attempt.new(
  take catalog: Catalog,
  budget: Budget,
  take known_best: List<Train>? = none,
) -> Attempt {
  Attempt { sharer: Sharer(catalog, budget), known_best }
}

// The catalog has the lists that were made, which a later attempt needn't pay for again.
pub fn Attempt.into_catalog(take self) -> Catalog { @sharer.into_catalog() }

// Finds the hopeless planets, and the least length that each of the others could have. If all of
// them have a train, it returns the goal that any plan meets.
pub fn Attempt.survey(edit self) -> Goal? {
  @try_each_alone() catch TooLarge(_) {
    @give_up()
    none
  }
}

// Goes on from a survey's goal to the best plan, or as far as the budget allows.
pub fn Attempt.improve(edit self, goal: Goal) {
  @tighten(goal) catch TooLarge(_) { @give_up() }
}

fn Attempt.give_up(edit self) { @outcome.stop = @sharer.catalog.reason_to_give_up() }

fn Attempt.try_each_alone(edit self) -> Goal? {
  var goal = @sharer.loosest_goal()
  for edit wish in goal.wishes {
    alone = @sharer.find(Goal { wishes: [wish], most_wheels: goal.most_wheels })
    if alone.trains is some(trains) {
      wish.least_stages = trains[0].stages.size
    } else if alone.stopped_early() {
      @outcome.stop = alone.stop
    } else {
      @outcome.hopeless.push(@sharer.catalog.orrery.planets[wish.planet].name)
    }
  }

  if @outcome.stopped_early() or not @outcome.hopeless.is_empty() { none } else { goal }
}

fn Attempt.tighten(edit self, take goal: Goal) {
  @make_simple(edit goal)
  if @outcome.trains is none { return }

  for at in 0..goal.wishes.size { @make_accurate(at, edit goal) }

  loop {
    goal.most_teeth = @best().sum(found => found.total_teeth()) - 1
    if not @meets(goal) { break }
  }
}

// Finds the fewest wheels, and holds the goal to that. Working down soon gives a good plan, in case
// the search has to stop. But working up is quicker at the end, as few wheels leave few choices.
fn Attempt.make_simple(edit self, edit goal: Goal) {
  var least = 0  // No plan has fewer.

  // Working down may take a third of the effort.
  aside = @sharer.budget.effort.set_aside(@sharer.budget.effort.left / 3)
  {
    while @meets(goal) {
      goal.most_wheels = @best().sum(found => found.wheel_count()) - 1
    }

    least = goal.most_wheels + 1
  } catch TooLarge(_) {}

  @sharer.budget.effort.give_back(aside)

  most = goal.most_wheels
  goal.most_wheels = least
  while goal.most_wheels <= most and not @meets(goal) { goal.most_wheels += 1 }
}

// Finds the planet's least miss, and holds it to that from then on.
fn Attempt.make_accurate(edit self, planet: Size, edit goal: Goal) {
  loop {
    miss = @miss(planet, @best())
    goal.wishes[planet].below = Score.just_below(miss)
    if miss.is_positive() and @meets(goal) { continue }

    goal.wishes[planet].from = Score.just_below(miss)
    goal.wishes[planet].below = Score.just_above(miss)
    return
  }
}

// Returns whether a plan meets the goal, and keeps it if so.
fn Attempt.meets(edit self, goal: Goal) -> Bool {
  if @is_beyond_the_best(goal) { return false }

  found = @sharer.find(goal)
  if found.stopped_early() { @outcome.stop = found.stop }
  trains = found.trains else return false
  @outcome.trains = trains
  true
}

// Whether the known best plan falls short of the goal. Goals only ask for better plans, so then
// every plan does.
fn Attempt.is_beyond_the_best(self, goal: Goal) -> Bool {
  @known_best is some(trains) and not @satisfies(trains, goal)
}

fn Attempt.satisfies(self, trains: [Train], goal: Goal) -> Bool {
  trains.sum(found => found.wheel_count()) <= goal.most_wheels
    and trains.sum(found => found.total_teeth()) <= (goal.most_teeth else Int.max_value())
    and goal.wishes.all(wish => Score.just_below(@miss(wish.planet, trains)).is_below(wish.below))
}

fn Attempt.miss(self, planet: Size, trains: [Train]) -> Fraction {
  trains[planet].ratio().distance(@sharer.catalog.orrery.planets[planet].target.ratio)
}

fn Attempt.best(self) -> List<Train> { @outcome.trains else panic("a plan has been found") }
