import ./helpers { orrery_of }
import ./train { Stage }

fn pair(driver: Teeth, driven: Teeth, idler: Teeth? = none) -> Candidate {
  train = Train { stages: [Stage { driver, driven }], idler }
  Candidate { train, ratio: train.ratio() }
}

fn is_accepted(own: Str, candidates: [Candidate], tolerance: Fraction = Fraction(1, 60)) -> Bool {
  wanted: List<(Fraction, Direction)> = [(Fraction(1, 3), :opposite), (Fraction(1, 2), :same)]
  Plan.of(orrery_of(wanted, tolerance, Drawer.parse([], [own])), candidates) is not none
}

test "no wheel serves two planets, even as an idler" {
  expect is_accepted("10,20x2,40,60", [pair(20, 60), pair(20, 40, 10)])
  expect not is_accepted("10,20,40,60", [pair(20, 60), pair(20, 40, 10)])
  expect not is_accepted("10,20x2,40,60", [pair(20, 60), pair(20, 40, 60)])
}

test "each planet has one train, which turns it the right way" {
  expect not is_accepted("10-60x9", [pair(20, 60)])
  expect not is_accepted("10-60x9", [pair(20, 60), pair(20, 40, 10), pair(20, 60)])
  expect not is_accepted("10-60x9", [pair(20, 60), pair(20, 40)])
}

test "a train that drifts a degree in just the years that were asked for qualifies" {
  candidates = [pair(each(19, 21), 60), pair(20, 40, 10)]
  expect is_accepted("10-60x9", candidates)
  expect not is_accepted("10-60x9", candidates, Fraction(1_000_000, 60_000_001))
}

test "a ratio that the wheels don't give is rejected" {
  flattered = Candidate { ..pair(21, 60), ratio: Fraction(1, 3) }
  expect not is_accepted("10-60x9", [flattered, pair(20, 40, 10)])
}
