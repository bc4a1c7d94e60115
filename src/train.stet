// A train of wheels from the shaft to the planet, and what it does.
import big { Integer }
import ./drawer { Teeth, max_teeth }
import ./fraction { Fraction }
import ./rational { Rational }

// How the planet turns, compared with the shaft.
pub type Direction = same | opposite

// The first stage's driver is on the shaft. Each driven wheel shares an arbor with the next stage's
// driver, and the last one carries the planet.
pub data Stage { driver: Teeth, driven: Teeth }

// An idler sits between the two wheels of the last stage. It changes the direction, but not the
// ratio.
pub data Train { stages: List<Stage>, idler: Teeth? = none }

// Both halves are in rising order, and pairing them that way keeps the steepest mesh as gentle as
// it can be.
pub fn Train.of_halves(drivers: [Teeth], driven: [Teeth], idler: Teeth? = none) -> Train {
  require drivers.size == driven.size

  stages = List.filled_by(drivers.size, at => Stage { driver: drivers[at], driven: driven[at] })
  Train { stages, idler }
}

pub spec fn Train.drivers(self) -> List<Teeth> { @stages.map(stage => stage.driver) }
pub spec fn Train.driven(self) -> List<Teeth> { @stages.map(stage => stage.driven) }

// All that has to come out of the drawer.
pub spec fn Train.parts(self) -> List<Teeth> {
  if @idler is some(idler) { @drivers() + @driven() + [idler] } else { @drivers() + @driven() }
}

pub fn Train.wheels(self) -> List<Teeth> {
  claim result.size == 2 * @stages.size + Int(@idler is not none)
  claim every size: Teeth {
    result.count(wheel => wheel == size) == @parts().count(wheel => wheel == size)
  }

  claim every size: Teeth {
    result.count(wheel => wheel == size)
      == @stages.count(stage => stage.driver == size)
        + @stages.count(stage => stage.driven == size)
        + Int(@idler == size)
  }

  var wheels = List<Teeth>()
  for stage in @stages {
    wheels.push(stage.driver)
    wheels.push(stage.driven)
  }

  if @idler is some(idler) { wheels.push(idler) }
  wheels
}

// The measure of simplicity: a train with fewer wheels is simpler.
pub fn Train.wheel_count(self) -> Int {
  claim result == @wheels().size

  2 * @stages.size + Int(@idler is not none)
}

pub fn Train.total_teeth(self) -> Int {
  claim result <= max_teeth * @wheel_count()

  @wheels().sum(teeth => Int(teeth))
}

pub fn Train.direction(self) -> Direction {
  claim result == direction_after(@stages.size + Int(@idler is not none))

  if (@stages.size % 2 == 0) == (@idler is none) { :same } else { :opposite }
}

// Each wheel turns against the one that drives it.
spec fn direction_after(meshes: Int) -> Direction {
  claim if meshes >= 0 { (result == :same) == (meshes % 2 == 0) }

  if meshes <= 0 { return :same }
  if direction_after(meshes - 1) == :same { :opposite } else { :same }
}

pub fn needs_idler(stage_count: Size, wanted: Direction) -> Bool {
  claim direction_after(stage_count + Int(result)) == wanted

  (stage_count % 2 == 0) != (wanted == :same)
}

// How many wheels any train of this length takes, counting its idler.
pub fn wheels_needed(stage_count: Size, wanted: Direction) -> Int {
  2 * stage_count + Int(needs_idler(stage_count, wanted))
}

// The planet's turns for each turn of the shaft, not reduced.
pub fn Train.ratio(self) -> Fraction {
  claim result.top() == driver_product(@stages) and result.bottom() == driven_product(@stages)

  var drivers = Integer.from_int(1), driven = Integer.from_int(1)
  for stage in @stages {
    drivers = drivers.mul_int(stage.driver)
    driven = driven.mul_int(stage.driven)
  }

  Fraction { numerator: drivers, denominator: driven }
}

pub spec fn Train.true_ratio(self) -> Rational {
  Rational { top: driver_product(@stages), bottom: driven_product(@stages) }
}

// A claim's arithmetic has no limit, so these are the true products.
pub spec fn driver_product(stages: [Stage]) -> Int {
  last = stages.last() else return 1
  driver_product(stages[..stages.size - 1]) * last.driver
}

pub spec fn driven_product(stages: [Stage]) -> Int {
  claim result > 0

  last = stages.last() else return 1
  driven_product(stages[..stages.size - 1]) * last.driven
}
