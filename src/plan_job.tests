import random
import system { FakeLog, FakeStdout }
import ./drawer { Drawer }
import ./exact { Exact }
import ./fraction { Fraction }
import ./helpers { orrery_of }
import ./train

fn exact_orrery(ratios: [Fraction], own: Str) -> Orrery {
  wanted = ratios.map(ratio => (ratio, train.Direction.opposite))
  orrery_of(wanted, Fraction(1, 1_000_000), Drawer.parse([], [own]))
}

test "a search that stops with no plan prints nothing, and doesn't say that there's none"
    with Log = FakeLog.new(), Stdout, Console = FakeStdout.new() {
  orrery = exact_orrery([Fraction(1, 4)], "10,11,20,22,23")
  expect propose(orrery, 4, each(Limits { products: 5 }, Limits { effort: 1 })) == 4
  expect Stdout.out == "" and Log.lines.any(line => line.contains("stopped early"))
}

test "a search that stops with no plan says what to change" with Log = FakeLog.new() {
  orrery = exact_orrery([Fraction(1, 4)], "10,11,20,22,23")
  stopped = "orrery: the search stopped early, before it found a plan"
  expect propose(orrery, 4, Limits { products: 5 }) == 4
  expect propose(orrery, 4, Limits { effort: 1 }) == 4
  expect Log.lines == [
    "{stopped}: list fewer sizes",
    "{stopped}: try a shorter --keep, fewer planets or more wheels to cut",
  ]
}

// Whether it's told to list fewer sizes, and to ask for less. It's none unless the exit code is 4.
fn advice_for(orrery: Orrery, limits: Limits) -> (Bool, Bool)? {
  with Log = FakeLog.new(), Stdout, Console = FakeStdout.new() {
    if propose(orrery, 3, limits) != 4 { return none }

    expect Log.lines.size == 1 and Log.lines[0].starts_with("orrery: the search stopped early, b")
    (
      Log.lines[0].contains("list fewer sizes"),
      Log.lines[0].contains("a shorter --keep, fewer planets or more wheels to cut"),
    )
  }
}

test "whatever stops a search, its advice fits the limits that it met" (seed: u64) {
  var rng = random.new(seed)
  ratios = List.filled_by(1 + rng.below(3), _ => Fraction(1 + rng.below(4), 1 + rng.below(40)))
  orrery = exact_orrery(ratios, "6-{12 + rng.below(9)}")
  (products, effort) = (Size(rng.below(90)), Size(rng.below(500_000)))

  expect advice_for(orrery, Limits { products }) is none | some((true, false))
  expect advice_for(orrery, Limits { effort }) is none | some((false, true))
  expect advice_for(orrery, Limits { first_room: 1, most_room: 1 }) is none | some((false, true))

  // If it isn't told to ask for less, more effort wouldn't have helped.
  (fewer_sizes, ask_less) = advice_for(orrery, Limits { products, effort }) else return
  expect ask_less or (fewer_sizes and advice_for(orrery, Limits { products }) is not none)
}

test "the advice follows the names of hopeless planets" with Log = FakeLog.new() {
  orrery = exact_orrery([Fraction(1, 4), Fraction(1, 99)], "10,11,20,22,23")
  expect propose(orrery, 4, Limits { products: 5 }) == 4
  expect Log.lines == [
    "orrery: the search stopped early, but no train qualifies, even with the drawer to itself, for P2: list fewer sizes",
  ]
}

test "a search that meets both limits says both" {
  // The first planet needs two stages, and then the effort runs out on the second.
  orrery = exact_orrery([Fraction(1, 4), Fraction(1, 2)], "10,11,20,22,23")
  told = List.filled_by(200, at => advice_for(orrery, Limits { products: 5, effort: 1000 * at }))
  expect told.chunks_by(advice => advice).map(run => run[0])
    == [some((false, true)), some((true, true)), some((true, false))]
}

test "a length has too many half trains even if the effort wouldn't have paid for that many" {
  orrery = exact_orrery([Fraction(1, 500)], "10-99x2")
  expect advice_for(orrery, Limits { products: 9999, effort: 2_500_000 }) == (true, false)
}

test "a search that stops with a plan prints it, and says so last"
    with Stdout, Console = FakeStdout.new() {
  orrery = exact_orrery([Fraction(1, 2), Fraction(1, 3)], "10-40")

  // This is just enough to find a first plan.
  efforts = List.filled_by(99_999, at => Size(100 * at))
  effort = efforts[
    efforts.partition_point(
      units => planner.plan(orrery, 4, Limits { effort: units }).trains is none
    )
  ]

  expect propose(orrery, 4, Limits { effort }) == 0 and Stdout.out.contains("Wheels in all: 4")
  expect Stdout.out.ends_with(
    "as entered.\nThe search stopped early, so a better plan may exist.\n"
  )
}

test "no plan is printed if Python got a ratio wrong"
    with Log = FakeLog.new(), Stdout, Console = FakeStdout.new() {
  Exact.lowest_terms.answer_next(Fraction(1, 3))
  expect propose(exact_orrery([Fraction(1, 2)], "10,20"), 4) == 3 and Stdout.out == ""
  expect Log.lines.any(line => line.contains("plan failed its recheck"))
}
