import ./drawer { Drawer, Teeth }
import ./fraction { Fraction }
import ./helpers { candidate_of, target_of }
import ./train { Stage, Train }

// Trains for a ratio of 1/3, with an idler wherever one is needed.
fn ranked(trains: [List<(Teeth, Teeth)>]) -> Shortlist {
  request = Request {
    target: target_of(Fraction(1, 3)),
    direction: :opposite,
    drawer: Drawer.parse(["10-99"], []),
  }

  Shortlist(request, trains.map(pairs => {
    stages = pairs.map(((driver, driven)) => Stage { driver, driven })
    candidate_of(Train { stages, idler: if stages.size % 2 == 0 { 10 } else { none } })
  }))
}

fn ratios(list: Shortlist) -> List<Text> { list.entries.map(entry => "{entry.ratio}") }

test "the simplest comes first, whatever order they arrive in" {
  expect ratios(ranked([[(10, 10), (10, 30)], [(10, 31)]])) == ["10/31", "100/300"]
}

test "more wheels have to buy more accuracy" {
  expect ratios(ranked([[(10, 10), (10, 32)], [(10, 31)]])) == ["10/31"]
  expect ratios(ranked([[(10, 10), (10, 31)], [(10, 31)]])) == ["10/31"]
}

test "with as many wheels, only the closest stay, on either side of the target" {
  expect ratios(ranked([[(12, 30)], [(11, 30)], [(18, 60)]])) == ["11/30", "18/60"]
}

test "a train that fails its recheck is counted, and doesn't push out a sound one" {
  list = ranked([[(100, 300)], [(10, 10), (10, 32)]])
  expect ratios(list) == ["100/320"] and list.rejected == 1
}

test "no candidates make an empty list" { expect ranked([]).entries.is_empty() }
