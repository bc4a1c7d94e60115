import random
import ./drawer { Drawer, Teeth }
import ./fraction { Fraction }
import ./plan { Orrery, Planet }
import ./recheck { Candidate }
import ./target { Target }
import ./train { Direction, Stage, Train }

// A train of one stage.
pub fn pair(driver: Teeth, driven: Teeth, idler: Teeth? = none) -> Train {
  Train { stages: [Stage { driver, driven }], idler }
}

// The train with its true ratio.
pub fn candidate_of(train: Train) -> Candidate { Candidate { train, ratio: train.ratio() } }

// A target with this ratio, for a shaft that turns once in `shaft` days.
pub fn target_of(ratio: Fraction, shaft: Fraction = Fraction(1, 1)) -> Target {
  Target.of(shaft.over(ratio), shaft, ratio) else panic("the ratio and the period are positive")
}

// Planets with these ratios, named P1, P2 and so on. The shaft takes 360 years to turn, so a train
// qualifies if it misses its ratio by no more than `tolerance`.
pub fn orrery_of(wanted: [(Fraction, Direction)], tolerance: Fraction, drawer: Drawer) -> Orrery {
  planets = List.filled_by(wanted.size, at => Planet {
    name: "P{at + 1}",
    target: target_of(wanted[at].0, shaft: Fraction(131_490, 1)),
    direction: wanted[at].1,
  })

  Orrery { planets, years: Fraction(1, 1).over(tolerance), drawer }
}

// A range to cut, and up to four wheels to own beside it. The sizes are small, so trains often tie.
pub fn draw_workshop(edit rng: random.Rng) -> Drawer {
  low = 4 + rng.below(4)
  var drawer = Drawer.parse(["{low}-{low + rng.below(5)}"], [])
  for _ in 0..rng.below(5) { drawer.owned.get_or_insert(Teeth(2 + rng.below(14)), 0) += 1 }
  drawer
}
