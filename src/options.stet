// The command line, and the request or the orrery that it asks for.
import cli
import ./drawer { Drawer, Teeth }
import ./exact { Period, Years }
import ./halves { StageCount }
import ./plan { Orrery, Planet }
import ./planets
import ./recheck { Request }
import ./train { Direction }

// Finds gear trains that keep an orrery's planet in step with the sky.
pub data Options {
  planet: List<Text>,  // the planet's period, such as 87.9691, or with --keep, Mars=686.98 for each
  shaft: Period,  // the time that a turn of the driving shaft stands for, such as 7 or 1/24
  cut: List<Text>,  // tooth counts that you can cut any number of, such as 12-100,127
  own: List<Text>,  // wheels that you have, such as 20,48x2,60 for a 20, two 48s and a 60
  opposite: Bool,  // turn the planet the opposite way to the shaft
  stages: StageCount = 4,  // the most pairs of wheels in a train
  idler: Teeth?,  // the idler's size in place of the smallest wheel, if you can cut or spare one
  keep: Years?,  // plan all the planets from one drawer, each within a degree for this long
}
  where planet.size > 0, "--planet is needed",
    cut.size + own.size > 0, "list your wheels with --cut, --own or both"

pub Options is cli.Cli {
  planet as "--planet [NAME=]DAYS",
  shaft as "--shaft DAYS",
  cut as "--cut TEETH",
  own as "--own TEETH",
  stages as "--stages N",
  idler as "--idler TEETH",
  keep as "--keep YEARS"
}

// Whether the request is just what the options ask for.
pub spec fn Options.asks_for(self, request: Request) -> Bool {
  @planet.size == 1
    and exact.is_entered_as(request.target.planet, @planet[0])
    and exact.is_entered_as(request.target.shaft, @shaft)
    and (request.direction == :opposite) == @opposite
}

// Whether the orrery has just the planets, the directions and the years that the options ask for.
pub spec fn Options.asks_to_plan(self, orrery: Orrery) -> Bool {
  @keep is some(years)
    and exact.is_entered_as(orrery.years, years)
    and orrery.planets.size == @planet.size
    and every at, planet in orrery.planets { @describes(planet, @planet[at]) }
}

spec fn Options.describes(self, planet: Planet, text: Text) -> Bool {
  exact.is_entered_as(planet.target.shaft, @shaft) and any named: planets.Named {
    named.is_written_as(text)
      and planet.name == named.name
      and exact.is_entered_as(planet.target.planet, named.period)
      and (planet.direction == :opposite) == (named.is_reversed != @opposite)
  }
}

pub fn Options.request(self, wheels: Drawer) -> Request {
  claim if succeeds { @asks_for(result) and identical(result.drawer, wheels) }

  target = exact.read_target(planets.parse_single(@planet), @shaft)
  direction: Direction = if @opposite { :opposite } else { :same }
  Request { target, direction, drawer: wheels }
}

// `years` is what follows --keep.
pub fn Options.orrery(self, years: Years, wheels: Drawer) -> Orrery {
  claim if succeeds and @keep == years {
    @asks_to_plan(result) and identical(result.drawer, wheels)
  }

  wanted = planets.parse_named(@planet).map(named => Planet {
    name: named.name,
    target: exact.read_target(named.period, @shaft),
    direction: if named.is_reversed != @opposite { :opposite } else { :same },
  })

  Orrery { planets: wanted, years: exact.read_years(years), drawer: wheels }
}
