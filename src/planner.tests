import random
import ./drawer { Drawer, Teeth }
import ./fraction { Fraction }
import ./helpers { candidate_of, draw_workshop, orrery_of }
import ./plan { Plan }
import ./train { Direction, Train }

// A small orrery. Each ratio is a count of sixtieths, and so is the tolerance.
type Puzzle {
  wanted: List<(Int, Direction)>,
  tolerance: Int,
  supply: Map<Teeth, Int>,
  most_stages: StageCount,
}

const cuttable = 99

fn draw_planets(edit rng: random.Rng, count: Int, ratios: [Int]) -> List<(Int, Direction)> {
  List.filled_by(count, _ => (ratios[rng.below(ratios.size)], Direction.all[rng.below(2)]))
}

// Up to `most` planets, whose ratios are mostly round. One time in `twin_odds`, the first is made
// the same as the last.
fn draw_with_twins(edit rng: random.Rng, most: Int, twin_odds: Int) -> List<(Int, Direction)> {
  count = 1 + rng.below(most)
  var wanted = draw_planets(edit rng, count, [10, 15, 20, 24, 30, 37, 40, 45, 60, 71, 90, 120, 225])
  if rng.below(twin_odds) == 0 { wanted[0] = wanted[count - 1] }

  wanted
}

// The sizes are small and the ratios are round, so planets often tie and want the same wheels.
fn Puzzle.new(seed: u64) -> Puzzle {
  var rng = random.new(seed), supply = Map<Teeth, Int>()
  for _ in 0..4 + rng.below(9) { supply.increment(Teeth(2 + rng.below(9))) }
  if rng.below(4) == 0 { supply[Teeth(2 + rng.below(9))] = cuttable }

  wanted = draw_with_twins(edit rng, 3, twin_odds: 4)
  Puzzle { wanted, tolerance: 1 + rng.below(5), supply, most_stages: StageCount(1 + rng.below(3)) }
}

// More planets, whose trains all have to be exact, so that the teeth decide.
fn Puzzle.tied(edit rng: random.Rng) -> Puzzle {
  var supply = Map<Teeth, Int>()
  sizes: List<Teeth> = [2, 3, 4, 5, 6, 7, 8, 9, 10, 12, 14, 15, 18, 20]
  most_stages = StageCount(1 + rng.below(2))
  count = if most_stages == 1 { 4 + rng.below(2) } else { 2 + rng.below(2) }
  for _ in 0..4 * count + rng.below(3) { supply.increment(sizes[rng.below(sizes.size)]) }

  wanted = draw_planets(edit rng, count, [15, 20, 24, 30, 40, 45, 60, 90, 120])
  Puzzle { wanted, tolerance: 0, supply, most_stages }
}

// Up to `most_planets` planets, some of them alike, for a range to cut and a few wheels beside it.
fn Puzzle.with_cut(edit rng: random.Rng, most_planets: Int) -> Puzzle {
  drawer = draw_workshop(edit rng)
  var supply = Map.of(drawer.owned.keys(), teeth => (teeth, Int(drawer.owned[teeth])))
  for teeth in drawer.cuttable { supply[teeth] = cuttable }

  wanted = draw_with_twins(edit rng, most_planets, twin_odds: 2)
  Puzzle { wanted, tolerance: rng.below(5), supply, most_stages: StageCount(1 + rng.below(3)) }
}

fn Puzzle.orrery(self) -> Orrery {
  var drawer = Drawer {}
  for teeth, held in @supply {
    if held == cuttable { drawer.cuttable.add(teeth) } else { drawer.owned[teeth] = held }
  }

  wanted = @wanted.map(((sixtieths, direction)) => (Fraction(sixtieths, 60), direction))
  tolerance = if @tolerance == 0 { Fraction(1, 1_000_000) } else { Fraction(@tolerance, 60) }
  orrery_of(wanted, tolerance, drawer)
}

// The model tries every train for every planet, and uses none of the planner's code. A layout's
// wheels alternate between driver and driven, and its miss is `gap / driven` sixtieths.
type Layout { wheels: List<Teeth>, has_idler: Bool, gap: Int, driven: Int }

fn Puzzle.layout(self, planet: Int, wheels: [Teeth]) -> Layout {
  var drivers = 1, driven = 1
  for stage in 0..wheels.size / 2 {
    drivers *= wheels[2 * stage]
    driven *= wheels[2 * stage + 1]
  }

  (sixtieths, direction) = @wanted[planet]
  has_idler = (wheels.size / 2 % 2 == 0) != (direction == :same)
  Layout { wheels, has_idler, gap: (60 * drivers - sixtieths * driven).abs(), driven }
}

fn Layout.wheel_count(self) -> Int { @wheels.size + Int(@has_idler) }

// Every qualifying layout that begins with `wheels` and takes the rest from `left`.
fn Puzzle.layouts(self, planet: Int, wheels: [Teeth], left: Map<Teeth, Int>) -> List<Layout> {
  var found = List<Layout>()
  if wheels.size > 0 and wheels.size % 2 == 0 {
    layout = @layout(planet, wheels)
    if layout.gap <= @tolerance * layout.driven { found.push(layout) }
  }

  if wheels.size == 2 * @most_stages { return found }
  for teeth, held in left {
    is_in_order = wheels.size < 2 or wheels[wheels.size - 2] <= teeth
    if is_in_order and wheels.count(wheel => wheel == teeth) < held {
      found.append(@layouts(planet, wheels + [teeth], left))
    }
  }

  found
}

fn without(left: Map<Teeth, Int>, wheels: [Teeth]) -> Map<Teeth, Int> {
  Map.of(left.keys(), teeth => (teeth, left[teeth] - wheels.count(wheel => wheel == teeth)))
}

// Lower is better. Misses are scaled to whole numbers: any driven half divides 360360^3.
type Rank = (Int, List<i128>, Int)

fn rank_of(layouts: [Layout], idlers: [Teeth]) -> Rank {
  wheels = layouts.flat_map(layout => layout.wheels) + idlers
  misses = layouts.map(layout => i128(layout.gap) * (360_360.pow(3) / layout.driven))
  (wheels.size, misses, wheels.sum(teeth => Int(teeth)))
}

fn Puzzle.best_rank(self, laid: [Layout], left: Map<Teeth, Int>) -> Rank? {
  if laid.size < @wanted.size {
    return @layouts(laid.size, [], left)
      .filter_map(next => @best_rank(laid + [next], without(left, next.wheels)))
      .min()
  }

  idlers = laid.count(layout => layout.has_idler)
  spares = left.keys().sorted().flat_map(teeth => List.filled(min(left[teeth], idlers), teeth))
  if spares.size < idlers { none } else { rank_of(laid, spares[..idlers]) }
}

fn Puzzle.hopeless(self) -> List<Text> {
  var names = List<Text>()
  for at, wanted in @wanted {
    if Puzzle { ..self, wanted: [wanted] }.best_rank([], @supply) is none {
      names.push("P{at + 1}")
    }
  }

  names
}

// Reads the planner's trains as layouts, once they've passed their recheck.
fn Puzzle.read(self, trains: [Train]) -> List<Layout> {
  expect Plan.of(@orrery(), trains.map(candidate_of)) is not none

  List.filled_by(trains.size, at => @layout(at, Train { ..trains[at], idler: none }.wheels()))
}

fn Puzzle.rank(self, outcome: Outcome) -> Rank? {
  trains = try outcome.trains
  rank_of(@read(trains), trains.filter_map(train => train.idler))
}

fn expect_best(puzzle: Puzzle) {
  (best, hopeless) = (puzzle.best_rank([], puzzle.supply), puzzle.hopeless())

  // With little room, the lists of trains are cut short and have to be made again.
  for first_room in [1, 3, 4096] {
    outcome = plan(puzzle.orrery(), puzzle.most_stages, Limits { first_room, patience: 0 })
    expect not outcome.stopped_early() and outcome.hopeless == hopeless
    expect puzzle.rank(outcome) == best
  }
}

test "the plan is the best of every way to share the drawer" (seed: u64) {
  set_time_limit(120s)
  expect_best(Puzzle(seed))
}

test "of every way that's exact, the plan has the fewest teeth" (seed: u64) {
  set_time_limit(120s)
  var rng = random.new(seed)
  for _ in 0..20 { expect_best(Puzzle.tied(edit rng)) }
}

// ## Rare puzzles
// Each of these catches a slip in the pruning that few drawn puzzles do.

// The slip is in `Sharer.roles`: giving two planets one kind for their ratio and direction alone.
// The first planet's train is 6/25 here, and its twin's is the less accurate 2/9.
test "planets that are alike aren't taken for twins once they're held to different misses" {
  expect_best(Puzzle {
    wanted: [(15, :same), (30, :opposite), (15, :same)],
    tolerance: 2,
    supply: Map.of_pairs([(6, 1), (8, 1), (9, 3), (10, 2), (4, 2), (2, 1)]),
    most_stages: 3,
  })
}

// The slip is in `Sharer.try_length`: trying no more trains after one that takes a single scarce
// wheel, as if it took none.
test "a train that's partly cut may still take the wheel that another planet needs" {
  expect_best(Puzzle {
    wanted: [(120, :opposite), (45, :same), (20, :same)],
    tolerance: 1,
    supply: Map.of_pairs([(8, 3), (4, 3), (2, 1), (3, 1), (9, 1), (6, cuttable)]),
    most_stages: 1,
  })
}

// The slip is in `steepness.affordable_stages`: taking three spare wheels to be too few for a
// stage. Here the last planet goes from two wheels to five.
test "three spare wheels buy a stage and its idler" {
  expect_best(Puzzle {
    wanted: [(24, :opposite), (45, :same), (24, :opposite)],
    tolerance: 2,
    supply: Map.of_pairs([(10, 4), (8, 2), (2, 1), (6, 1), (9, 1), (5, 1), (7, cuttable)]),
    most_stages: 3,
  })
}

// ## Limits

test "a search that's cut short says so, and has no train that a simpler one could replace" (
  seed: u64,
) {
  set_time_limit(120s)
  puzzle = Puzzle(seed)
  (orrery, stages) = (puzzle.orrery(), puzzle.most_stages)
  finished = plan(orrery, stages, Limits { first_room: 2 })

  var limits = List.filled_by(30, at => Limits { first_room: 2, effort: 3000 * at * at })
  limits.extend([5, 20, 40].map(products => Limits { first_room: 2, products }))
  limits.push(Limits { first_room: 2, most_room: 8 })
  for limit in limits {
    outcome = plan(orrery, stages, limit)
    expect outcome.stopped_early() or puzzle.rank(outcome) == puzzle.rank(finished)
    expect outcome.hopeless.all(name => finished.hopeless.has(name))

    trains = outcome.trains else continue
    for at, layout in puzzle.read(trains) {
      others = (trains[..at] + trains[at + 1..]).flat_map(train => train.wheels())
      left = without(puzzle.supply, others)
      expect puzzle.layouts(at, [], left).all(rival => rival.wheel_count() >= layout.wheel_count())
    }
  }
}

test "up to four more wheels never lose a plan, or make it worse" (seed: u64) {
  var rng = random.new(seed)
  mixed = Puzzle.with_cut(edit rng, 6)
  var cut_alone = copy mixed
  cut_alone.supply.retain((_, held) => held == cuttable)

  limits = Limits { products: Size(5 + rng.below(30)) }
  before = cut_alone.rank(plan(cut_alone.orrery(), mixed.most_stages, limits)) else return
  expect mixed.rank(plan(mixed.orrery(), mixed.most_stages, limits)) is some(after)
    and after <= before
}

// ## A few odd wheels

// A small puzzle meets these limits, as a real orrery meets the real ones.
fn draw_limits(edit rng: random.Rng) -> Limits {
  Limits { effort: Size(rng.below(3) * rng.below(200_000)), first_room: 1, most_room: 1 }
}

test "with up to four odd wheels, the plan is the best of every way, whatever the effort" (
  seed: u64,
) {
  set_time_limit(120s)
  var rng = random.new(seed), puzzle = Puzzle.with_cut(edit rng, 3)
  puzzle.most_stages = min(puzzle.most_stages, StageCount(4 - puzzle.wanted.size))

  outcome = plan(puzzle.orrery(), puzzle.most_stages, draw_limits(edit rng))
  expect not outcome.stopped_early() and outcome.hopeless == puzzle.hopeless()
  expect puzzle.rank(outcome) == puzzle.best_rank([], puzzle.supply)
}

test "with up to four odd wheels, twelve planets get as good a plan from little effort" (
  seed: u64,
) {
  set_time_limit(120s)
  var rng = random.new(seed)
  puzzle = Puzzle.with_cut(edit rng, 12)
  ample = plan(puzzle.orrery(), puzzle.most_stages)
  slight = plan(puzzle.orrery(), puzzle.most_stages, draw_limits(edit rng))
  expect not ample.stopped_early() and not slight.stopped_early()
  expect slight.hopeless == ample.hopeless and puzzle.rank(slight) == puzzle.rank(ample)
}

test "with up to four odd wheels, only a length that could matter stops the search" (seed: u64) {
  var rng = random.new(seed)
  puzzle = Puzzle.with_cut(edit rng, 4)
  orrery = puzzle.orrery()
  cut_alone = Orrery { ..orrery, drawer: Drawer { cuttable: orrery.drawer.cuttable } }

  // The limit lets in just the lengths up to `searched`, unless there's only one size to cut.
  searched = StageCount(1 + rng.below(2))
  products = halves.products(cut_alone.drawer, searched, 999) else panic("there are few")
  outcome = plan(orrery, 3, Limits { ..draw_limits(edit rng), products: products.size })
  expect outcome.stop is none | some(:too_many_halves)

  longest = if outcome.stopped_early() { searched } else { 3 }
  expect puzzle.rank(outcome) == puzzle.rank(plan(orrery, longest))

  // A planet gains nothing from a longer train than one that can be cut.
  expect not outcome.stopped_early() or plan(cut_alone, searched).trains is none
}

test "a length that's too large only stops the search if a planet could need it" {
  // A quarter takes the only 40, or else two stages, and only one stage is within the limit.
  drawer = Drawer.parse(["10,11,20"], ["40"])
  quarter = (Fraction(1, 4), Direction.opposite)
  half = (Fraction(1, 2), Direction.opposite)
  limits = Limits { effort: each(0, Effort.unlimited().left), products: 3 }

  outcome = plan(orrery_of([quarter, half], Fraction(1, 1000), drawer), 2, limits)
  expect outcome.stop is none
    and outcome.trains is some(trains)
    and trains.map(found => found.wheels()) == [[10, 40], [10, 20]]
  expect plan(orrery_of([quarter, quarter], Fraction(1, 1000), drawer), 2, limits)
    == Outcome { stop: :too_many_halves }
}

// Exact trains for a few round ratios, from a range that's wide enough to make most of them. The
// small wheels then only save teeth, and often save as many for one planet as for another.
test "a tie goes the same way, whether or not the odd wheels are dealt" (seed: u64) {
  set_time_limit(120s)
  var rng = random.new(seed)
  wanted = List.filled_by(2 + rng.below(5), _ => {
    (Fraction(1 + rng.below(3), 1 + rng.below(6)), Direction.all[rng.below(2)])
  })

  drawer = Drawer.parse(["8-24"], List.filled_by(1 + rng.below(4), _ => "{4 + rng.below(4)}"))
  orrery = orrery_of(wanted, Fraction(1, 1_000_000), drawer)
  expect plan(orrery, 3, Limits { head_start: 0 })
    == plan(orrery, 3, Limits { head_start: Effort.unlimited().left })
}

// ## Where a search stops

// The least effort with which the search finds any plan, and the least with which it finishes.
fn efforts_needed(orrery: Orrery, limits: Limits) -> [Int; 2] {
  [
    least_effort(effort => plan(orrery, 3, Limits { ..limits, effort }).trains is not none),
    least_effort(effort => not plan(orrery, 3, Limits { ..limits, effort }).stopped_early()),
  ]
}

fn least_effort(is_enough: fn(Size) -> Bool) -> Int {
  var low = 0, high = 1 << 27
  while low < high {
    middle = (low + high) / 2
    if is_enough(middle) { high = middle } else { low = middle + 1 }
  }

  low
}

// Any change to what a step costs, or to the order of the steps, moves these figures.
test "a search stops at the point where it always has" {
  set_time_limit(120s)
  wanted = [17, 29, 29, 71].map(sixtieths => (Fraction(sixtieths, 60), Direction.same))
  orrery = orrery_of(wanted, Fraction(1, 3000), Drawer.parse([], ["10-40"]))
  expect efforts_needed(orrery, Limits {}) == [2_005_821, 2_249_066]

  // These limits have it make its lists again, and fill them out.
  expect efforts_needed(orrery, Limits { first_room: 2, patience: 0 }) == [1_535_520, 19_418_956]
}
