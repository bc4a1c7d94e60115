import big { Integer }
import random
import ./drawer { Drawer, Teeth }
import ./helpers { candidate_of, draw_workshop, target_of }
import ./train { Direction }

fn wheels_for(
  target: Fraction,
  direction: Direction,
  cut: [Text],
  own: [Text],
) -> List<List<Teeth>> {
  request = Request { target: target_of(target), direction, drawer: Drawer.parse(cut, own) }
  search(request, 3).trains.map(found => found.wheels())
}

test "one stage finds 22/7 for pi, and nothing longer follows an exact match" {
  expect wheels_for(Fraction(314_159, 100_000), :opposite, ["6-40"], [])[0] == [22, 7]
  expect wheels_for(Fraction(1, 3), :same, ["10-60"], []) == [[10, 30, 10]]
}

test "the classic benchmark of 1/6.931 from wheels of 12 to 60 has its known answer" {
  expect wheels_for(Fraction(1000, 6931), :same, ["12-60"], [])[1] == [16, 43, 19, 49]
}

test "a tie that's met later still wins if it has one tooth fewer" {
  // 10 * 10 over 11 * 35 comes first, with 66 teeth.
  expect wheels_for(Fraction(20, 77), :same, ["10-40"], [])[1] == [10, 21, 12, 22]
}

test "a single wheel isn't meshed with itself" {
  expect wheels_for(Fraction(1, 1), :opposite, [], ["40,41"]) == [[40, 41]]
  expect wheels_for(Fraction(1, 1), :same, [], ["40,41"]) == []
}

test "a target far out of reach gets the steepest trains" {
  huge = Integer.from_int(10).pow(90)
  one = Integer.from_int(1)
  expect wheels_for(Fraction { numerator: huge, denominator: one }, :same, ["10-20"], [])
    == [[20, 10, 10], [20, 10, 20, 10], [20, 10, 20, 10, 20, 10, 10]]
  expect wheels_for(Fraction { numerator: one, denominator: huge }, :same, ["10-20"], [])[1]
    == [10, 20, 10, 20]
}

test "a length with too many halves is reported, and the shorter ones are kept" {
  drawer = Drawer.parse(["10-20"], [])
  outcome = search(
    Request { target: target_of(Fraction(100, 317)), direction: :same, drawer },
    4,
    limit: 100,
  )
  expect outcome.trains.size == 2 and outcome.gave_up_at == 3
}

test "up to four more wheels never cost a length, or make the best train worse" (seed: u64) {
  var rng = random.new(seed)
  target = target_of(Fraction(1 + rng.below(400), 1 + rng.below(400)))
  mixed = Request {
    target,
    direction: Direction.all[rng.below(2)],
    drawer: draw_workshop(edit rng),
  }

  cut_alone = Request { ..mixed, drawer: Drawer { cuttable: mixed.drawer.cuttable } }

  limit = Size(5 + rng.below(60))
  (before, after) = (search(cut_alone, 4, limit), search(mixed, 4, limit))
  expect (after.gave_up_at else 5) >= (before.gave_up_at else 5)

  misses = [before, after].map(outcome => {
    outcome.trains[outcome.trains.size - 1].ratio().distance(target.ratio)
  })

  expect misses[1].compare(misses[0]) <= 0
}

// The model tries every way to lay wheels out from the shaft, and uses none of the search's code.
// A train's miss is `gap / driven`, leaving out the target's denominator, which they all share.
type Layout { wheel_count: Int, gap: Int, driven: Int, teeth: Int }
type Small = Int where 1 <= it <= 12
type Term = Int where 1 <= it <= 400
type Stock = one | two | three | cuttable
type Puzzle { top: Term, bottom: Term, direction: Direction, stock: [(Small, Stock); 5] }

// Wheels alternate between driver and driven, and an odd one at the end is the idler.
fn Puzzle.score(self, wheels: [Teeth]) -> Layout {
  var drivers = 1, driven = 1
  for stage in 0..wheels.size / 2 {
    drivers *= wheels[2 * stage]
    driven *= wheels[2 * stage + 1]
  }

  gap = (drivers * @bottom - @top * driven).abs()
  Layout { wheel_count: wheels.size, gap, driven, teeth: wheels.sum(teeth => Int(teeth)) }
}

fn Puzzle.supply(self, teeth: Teeth) -> Int {
  @stock.filter(((size, _)) => size == teeth).sum(((_, stock)) => match stock {
    :one => 1
    :two => 2
    :three => 3
    :cuttable => 99
  })
}

// Keeps the best layout for each count of wheels, up to three stages and an idler.
fn Puzzle.lay_out(self, edit wheels: List<Teeth>, edit best: Map<Int, Layout>) {
  meshes = wheels.size / 2 + wheels.size % 2
  if wheels.size >= 2 and (meshes % 2 == 0) == (@direction == :same) {
    layout = @score(wheels)
    edit held = best.get_or_insert(wheels.size, layout)
    if (layout.gap * held.driven, layout.teeth) < (held.gap * layout.driven, held.teeth) {
      held = layout
    }
  }

  if wheels.size == 7 { return }
  for teeth in Set.of(@stock.map(((size, _)) => size)) {
    if wheels.count(wheel => wheel == teeth) == @supply(teeth) { continue }
    wheels.push(teeth)
    @lay_out(edit wheels, edit best)
    _ = wheels.pop()
  }
}

fn Puzzle.model(self) -> List<Layout> {
  var wheels = List<Teeth>(), best = Map<Int, Layout>()
  @lay_out(edit wheels, edit best)

  layouts = best.values().sorted_by(layout => layout.wheel_count)
  layouts.filter(layout => layouts.all(other => {
    other.wheel_count >= layout.wheel_count or layout.gap * other.driven < other.gap * layout.driven
  }))
}

fn Puzzle.request(self) -> Request {
  var drawer = Drawer {}
  for (teeth, stock) in @stock {
    if stock == :cuttable {
      drawer.cuttable.add(teeth)
    } else {
      drawer.owned[teeth] = @supply(teeth)
    }
  }

  Request { target: target_of(Fraction(@top, @bottom)), direction: @direction, drawer }
}

test "the search agrees with trying every layout" (puzzle: Puzzle) {
  request = puzzle.request()
  trains = search(request, 3).trains
  expected = puzzle.model()

  expect trains.size == expected.size
  for at, found in trains {
    layout = puzzle.score(found.wheels())
    expect layout.wheel_count == expected[at].wheel_count and layout.teeth == expected[at].teeth
    expect layout.gap * expected[at].driven == expected[at].gap * layout.driven
    expect request.recheck(candidate_of(found)) is not none
  }
}
