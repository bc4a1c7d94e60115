import ./helpers { pair, target_of }
import ./train { Stage }

fn third(direction: Direction, own: Str) -> Request {
  Request { target: target_of(Fraction(1, 3)), direction, drawer: Drawer.parse([], [own]) }
}

// Each ratio is reduced to 1/3, as Python would give it.
const direct = Candidate { train: pair(20, 60), ratio: Fraction(1, 3) }
const with_idler = Candidate { train: pair(20, 60, 20), ratio: Fraction(1, 3) }

test "a sound train survives, with its miss" {
  expect third(:opposite, "20,60").recheck(direct)?.is_exact() == true

  request = Request { ..third(:opposite, "20,60"), target: target_of(Fraction(1, 2)) }
  expect request.recheck(direct)?.miss == Fraction(1, 6)
}

test "the idler has to come from the drawer too" {
  expect third(:same, "20,60").recheck(with_idler) is none
  expect third(:same, "20x2,60").recheck(with_idler) is not none
}

test "a train that turns the wrong way is rejected" {
  expect third(:same, "20x2,60").recheck(direct) is none
  expect third(:opposite, "20x2,60").recheck(with_idler) is none
}

test "a ratio that the wheels don't give is rejected" {
  expect third(:opposite, "20,60").recheck(Candidate { ..direct, ratio: Fraction(1, 4) }) is none
}

test "a product that would wrap to the target isn't a match" {
  // These multiply to 2^64 + 2^56, which wraps to the driven wheels' 2^56.
  var stages = List.filled(7, Stage { driver: 256, driven: 256 })
  stages.push(Stage { driver: 257, driven: 1 })

  request = Request {
    target: target_of(Fraction(1, 1)),
    direction: :same,
    drawer: Drawer.parse(["1-257"], []),
  }

  train = Train { stages }
  expect request.recheck(Candidate { train, ratio: Fraction(1, 1) }) is none
  expect request.recheck(Candidate { train, ratio: Fraction(257, 1) })?.is_exact() == false
}
