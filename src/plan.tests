import ./helpers { candidate_of, orrery_of, pair }

fn two_planets(own: Str, tolerance: Fraction = Fraction(1, 60)) -> Orrery {
  wanted: List<(Fraction, Direction)> = [(Fraction(1, 3), :opposite), (Fraction(1, 2), :same)]
  orrery_of(wanted, tolerance, Drawer.parse([], [own]))
}

fn is_accepted(own: Str, trains: [Train], tolerance: Fraction = Fraction(1, 60)) -> Bool {
  Plan.of(two_planets(own, tolerance), trains.map(candidate_of)) is not none
}

test "no wheel serves two planets, even as an idler" {
  expect is_accepted("10,20x2,40,60", [pair(20, 60), pair(20, 40, 10)])
  expect not is_accepted("10,20,40,60", [pair(20, 60), pair(20, 40, 10)])
  expect not is_accepted("10,20x2,40,60", [pair(20, 60), pair(20, 40, 60)])
}

test "each planet has one train, which turns it the right way" {
  expect not is_accepted("10-60x9", [pair(20, 60)])
  expect not is_accepted("10-60x9", [pair(20, 60), pair(20, 40, 10), pair(20, 60)])
  expect not is_accepted("10-60x9", [pair(20, 60), pair(20, 40)])
}

test "a train that drifts a degree in just the years that were asked for qualifies" {
  trains = [pair(each(19, 21), 60), pair(20, 40, 10)]
  expect is_accepted("10-60x9", trains)
  expect not is_accepted("10-60x9", trains, Fraction(1_000_000, 60_000_001))
}

test "a ratio that the wheels don't give is rejected" {
  flattered = Candidate { train: pair(21, 60), ratio: Fraction(1, 3) }
  expect Plan.of(two_planets("10-60x9"), [flattered, candidate_of(pair(20, 40, 10))]) is none
}
