import ./drawer { Drawer }
import ./fraction { Fraction }
import ./helpers { candidate_of, orrery_of, pair, target_of }
import ./recheck { Request }
import ./train { Stage }

test "a report shows each mesh, the idler, and which way the planet drifts" {
  request = Request {
    target: target_of(Fraction(1, 12)),
    direction: :opposite,
    drawer: Drawer.parse(["8-200"], []),
  }

  first = Stage { driver: 8, driven: 24 }
  candidates = [
    pair(8, 100),
    Train { stages: [first, Stage { driver: 50, driven: 199 }], idler: 9 },
    Train { stages: [first, Stage { driver: 10, driven: 20 }, Stage { driver: 10, driven: 20 }] },
  ].map(candidate_of)

  // The first misses by 1/300 of a turn a day, which is 1.2°, and the second by 1/2388.
  expect report(Shortlist(request, candidates)) == """
    Target: 1/12 turns of the planet for each turn of the shaft, the opposite way round.

    2 wheels: loses 1° in 0.833 days
      ratio 8/100, period about 12.5 days
      8  on the shaft  drives  100  on the planet

    5 wheels: gains 1° in 6.63 days
      ratio 400/4776, period about 11.94 days
       8  on the shaft  drives   24  on arbor A
      50  on arbor A    drives    9  (idler)
       9  (idler)       drives  199  on the planet

    6 wheels: exact, never drifts
      ratio 800/9600, period about 12 days
       8  on the shaft  drives  24  on arbor A
      10  on arbor A    drives  20  on arbor B
      10  on arbor B    drives  20  on the planet

    Wheels on the same arbor turn together. Drift is measured against the periods as entered.

    """
}

test "the drift and the period are in days, whatever a turn of the shaft stands for" {
  request = Request {
    target: target_of(Fraction(1, 12), shaft: Fraction(7, 1)),
    direction: :opposite,
    drawer: Drawer.parse(["8-200"], []),
  }

  text = report(Shortlist(request, [candidate_of(pair(8, 100))]))
  expect text.contains("loses 1° in 5.83 days") and text.contains("period about 87.5 days")
}

test "a plan shows each planet's train, and where its wheels come from" {
  orrery = orrery_of(
    [(Fraction(1, 3), :opposite), (Fraction(1, 2), :same)],
    Fraction(1, 10),
    Drawer.parse(["20,41"], ["60,20,9x3"]),
  )

  candidates = [pair(20, 60), pair(20, 41, 20)].map(candidate_of)

  expect plan_report(Plan.of(orrery, candidates) else panic("the plan is sound")) == """
    P1, the opposite way round
    2 wheels: exact, never drifts
      ratio 20/60, period about 394,470 days
      20  on the shaft  drives  60  on the planet

    P2, the same way round
    3 wheels: loses 1° in 82 years
      ratio 20/41, period about 269,554.5 days
      20  on the shaft  drives  20  (idler)
      20  (idler)       drives  41  on the planet

    Wheels in all: 5
    From the drawer: 20,60
    To cut: 20x2,41
    Left in the drawer: 9x3

    Wheels on the same arbor turn together. Drift is measured against the periods as entered.

    """
}

type Stages = List<Stage> where 1 <= it.size <= 6

test "the meshes lead from the shaft to the planet, through every wheel" (
  stages: Stages,
  idler: drawer.Teeth?,
) {
  var place: Text = "on the shaft", places = Set<Text>(), shown = List<(Int, Int)>()
  for line in meshes(Train { stages, idler }).lines() {
    (left, some(right)) = line.cut_text("drives") else panic("each line is a mesh")
    (driver, driver_place) = wheel_and_place(left)
    (driven, driven_place) = wheel_and_place(right)
    expect driver_place == place and not places.has(driven_place)

    shown.push((driver, driven))
    places.add(driven_place)
    place = driven_place
  }

  var expected = stages.map(stage => (Int(stage.driver), Int(stage.driven)))
  if idler is some(teeth) {
    (driver, driven) = expected.pop() else panic("there's a stage")
    expected.extend([(driver, Int(teeth)), (Int(teeth), driven)])
  }

  expect shown == expected and place == "on the planet"
  expect places.has("(idler)") == (idler is not none)
}

fn wheel_and_place(text: Str) -> (Int, Text) {
  (teeth, some(place)) = text.trim().cut(' ') else panic("a wheel has a place")
  (teeth.to_int() else panic("a wheel has a tooth count"), place.trim())
}
