// A train for every planet, all from one drawer. Only this module can make a Plan, and it takes
// nothing that the planner or Python says on trust.
import ./drawer { Drawer, Teeth }
import ./drift
import ./fraction { Fraction }
import ./recheck { Candidate, Request, Survivor }
import ./target { Target }
import ./train { Direction, Train }

pub const max_planets = 12

pub data Planet { name: Text, target: Target, direction: Direction }

// What the builder asked for. Each planet has to keep within a degree for `years`.
pub data Orrery { planets: List<Planet>, years: Fraction, drawer: Drawer } where years.is_positive()

// What one planet would ask for if it had the drawer to itself.
pub fn Orrery.request_for(self, planet: Planet) -> Request {
  Request { target: planet.target, direction: planet.direction, drawer: @drawer }
}

// Whether the train turns the planet the right way, and keeps it within a degree for long enough.
pub spec fn Orrery.qualifies(self, planet: Planet, train: Train) -> Bool {
  train.stages.size > 0
    and train.direction() == planet.direction
    and drift.keeps_place(planet.target, train.true_ratio(), @years.value())
}

// Whether there's a qualifying train for each planet, and they can all be built at once.
pub spec fn Orrery.is_built_by(self, trains: [Train]) -> Bool {
  trains.size == @planets.size
    and (every at, planet in @planets { @qualifies(planet, trains[at]) })
    and @drawer.covers(trains.flat_map(train => train.parts()))
}

// `entries` are in the planets' order.
pub type Plan { pub readonly orrery: Orrery, pub readonly entries: List<Survivor> }
  claim @orrery.is_built_by(@entries.map(entry => entry.train))

  // Each train has its true ratio and miss.
  claim every at, planet in @orrery.planets { @orrery.request_for(planet).is_met_by(@entries[at]) }

// Returns none if the candidates fail their recheck, which only a bug can cause.
pub fn Plan.of(orrery: Orrery, candidates: [Candidate]) -> Plan? {
  claim if result is some(made) { identical(made.orrery, orrery) }
  claim if result is some(made) {
    made.entries.map(entry => entry.train) == candidates.map(candidate => candidate.train)
  }

  if candidates.size != orrery.planets.size { return none }

  var entries = List<Survivor>()
  for at, planet in orrery.planets {
    invariant entries.size == at and every earlier, entry in entries {
      entry.train == candidates[earlier].train
        and orrery.qualifies(orrery.planets[earlier], entry.train)
        and orrery.request_for(orrery.planets[earlier]).is_met_by(entry)
    }

    entries.push(try orrery.recheck(planet, candidates[at]))
  }

  if not orrery.drawer.can_supply(wheels_of(entries)) { return none }
  Plan { orrery, entries }
}

fn Orrery.recheck(self, planet: Planet, candidate: Candidate) -> Survivor? {
  claim if result is some(entry) {
    entry.train == candidate.train
      and @qualifies(planet, entry.train)
      and @request_for(planet).is_met_by(entry)
  }

  entry = try @request_for(planet).recheck(candidate)
  if entry.train.ratio()
        .distance(planet.target.ratio)
        .compare(drift.tolerance(planet.target, @years))
      > 0 {
    return none
  }

  entry
}

pub fn Plan.wheels(self) -> List<Teeth> { wheels_of(@entries) }

fn wheels_of(entries: [Survivor]) -> List<Teeth> {
  claim are_parts_of(result, entries.map(entry => entry.train))

  var wheels = List<Teeth>()
  for at, entry in entries {
    invariant are_parts_of(wheels, entries[..at].map(earlier => earlier.train))

    wheels.append(entry.train.wheels())
  }

  wheels
}

spec fn are_parts_of(wheels: [Teeth], trains: [Train]) -> Bool {
  every size: Teeth {
    wheels.count(wheel => wheel == size)
      == trains.flat_map(train => train.parts()).count(wheel => wheel == size)
  }
}
