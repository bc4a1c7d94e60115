import ./drawer { Drawer, Teeth }
import ./helpers { orrery_of }
import ./limits { Limits }
import ./train { Direction }

// Exact trains for these ratios: the wheels of each, or what was answered in their place.
fn shared(
  wanted: [(Fraction, Direction)],
  own: Str,
  limits: Limits = Limits {},
  cut: [Text] = [],
) -> Text {
  orrery = orrery_of(wanted, Fraction(1, 1_000_000), Drawer.parse(cut, [own]))
  var sharer = Sharer(Catalog(orrery, 3, limits.products, limits.first_room), limits.budget())
  outcome = sharer.find(sharer.loosest_goal())
  match (outcome.trains, outcome.stop) {
    (some(trains), none) => "{trains.map(found => found.wheels())}"
    (none, none) => "impossible"
    (_, some(stop)) => stop.name
  }
}

const half_and_third: List<(Fraction, Direction)> = [
  (Fraction(1, 2), :opposite),
  (Fraction(1, 3), :opposite),
]

test "a planet gives up its best train to leave a wheel for another" {
  limits = Limits { first_room: each(1, 99) }
  expect shared(half_and_third, "10,20,30,40", limits) == "[[20, 40], [10, 30]]"
}

test "a planet takes a longer train if its short ones can't be had" {
  // Each has one pair, and both want the only 10.
  expect shared(half_and_third, "10,20,21,28,30,32,48") == "[[21, 28, 32, 48, 20], [10, 30]]"
}

test "idlers go in the planets' order, and there have to be enough" {
  wanted: List<(Fraction, Direction)> = [(Fraction(1, 2), :same), (Fraction(1, 3), :same)]
  expect shared(wanted, "7,10,11,20,30,40") == "[[20, 40, 7], [10, 30, 11]]"
  expect shared(wanted, "7,10,20,30,40") == "impossible"
}

test "a length that's too large to search isn't taken to have no train" {
  wanted: List<(Fraction, Direction)> = [(Fraction(1, 4), :same)]
  expect shared(wanted, "10,11,20,22") == "[[10, 20, 11, 22]]"
  expect shared(wanted, "10,11,20,22", Limits { products: 4 }) == "too_many_halves"
  expect shared(wanted, "10,11,20,22", Limits { effort: 1000 }) fails TooLarge {}
}

test "owning many wheels isn't taken for being able to cut them" {
  wanted: List<(Fraction, Direction)> = [(Fraction(1, 4), :same)]
  expect shared(wanted, "22", Limits { products: 6 }, ["10,11,20"]) == "[[10, 20, 10, 20]]"
  expect shared(wanted, "10-11x999,20x999,22", Limits { products: 6 }) == "too_many_halves"
}

test "planets that ask for the same aren't tried in every order" {
  twins = List.filled(12, (Fraction(1, 1), Direction.opposite))
  expect shared(twins, "20-30x2,41,43,47", Limits { effort: 1_000_000_000 }) == "impossible"
}

test "trains that take the same scarce wheels aren't each tried" {
  // Both need the only 7, and each has many ways to use it.
  wanted: List<(Fraction, Direction)> = [(Fraction(7, 8), :same), (Fraction(7, 6), :same)]
  limits = Limits { first_room: 9, effort: 30_000_000 }
  expect shared(wanted, "7", limits, ["8-12,15,16,18,20,24,25,27,30,32,36,40"]) == "impossible"
}
