import ./helpers { target_of }
import ./train { Stage }

fn third(direction: Direction, own: Str) -> Request {
  Request { target: target_of(Fraction(1, 3)), direction, drawer: Drawer.parse([], [own]) }
}

fn pair(idler: drawer.Teeth?, ratio: Fraction = Fraction(1, 3)) -> Candidate {
  Candidate { train: Train { stages: [Stage { driver: 20, driven: 60 }], idler }, ratio }
}

test "a sound train survives, with its miss" {
  expect third(:opposite, "20,60").recheck(pair(none))?.is_exact() == true

  request = Request { ..third(:opposite, "20,60"), target: target_of(Fraction(1, 2)) }
  expect request.recheck(pair(none))?.miss == Fraction(1, 6)
}

test "the idler has to come from the drawer too" {
  expect third(:same, "20,60").recheck(pair(20)) is none
  expect third(:same, "20x2,60").recheck(pair(20)) is not none
}

test "a train that turns the wrong way is rejected" {
  expect third(:same, "20x2,60").recheck(pair(none)) is none
  expect third(:opposite, "20x2,60").recheck(pair(20)) is none
}

test "a ratio that the wheels don't give is rejected" {
  expect third(:opposite, "20,60").recheck(pair(none, Fraction(1, 4))) is none
}

test "a product that would wrap to the target isn't a match" {
  // These multiply to 2^64 + 2^56, which wraps to the driven wheels' 2^56.
  var stages = List.filled(7, Stage { driver: 256, driven: 256 })
  stages.push(Stage { driver: 257, driven: 1 })

  request = Request {
    target: target_of(Fraction(1, 1)),
    direction: :same,
    drawer: Drawer.parse(["1-257"], []),
  }

  train = Train { stages }
  expect request.recheck(Candidate { train, ratio: Fraction(1, 1) }) is none
  expect request.recheck(Candidate { train, ratio: Fraction(257, 1) })?.is_exact() == false
}
