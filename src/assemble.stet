// Joins two halves into a train. Each half fits the drawer alone, but they may want the same wheel.
import ./drawer { Drawer, Teeth }
import ./halves { StageCount }
import ./train { Direction, Stage, Train }

// What every train of one length is made from. `sizes` is the drawer's, worked out once.
pub type Bench { drawer: Drawer, sizes: List<Teeth>, stage_count: StageCount, has_idler: Bool }
  claim @drawer.has_sizes(@sizes)

// Returns none if the drawer has too few wheels for any such train.
pub fn Bench.of(drawer: Drawer, stage_count: StageCount, direction: Direction) -> Bench? {
  has_idler = train.needs_idler(stage_count, direction)
  if not drawer.has_at_least(2 * stage_count + Int(has_idler)) { return none }
  Bench { drawer, sizes: drawer.sizes(), stage_count, has_idler }
}

// Returns the train with the fewest teeth whose halves have these products, if there is one.
pub fn Bench.assemble(self, driver_product: Int, driven_product: Int) -> Train? {
  driven_ways = @ways_by_teeth(driven_product)
  var best: Train? = none, fewest_teeth = Int.max_value()
  for drivers in @ways_by_teeth(driver_product) {
    for driven in driven_ways {
      if total(drivers) + total(driven) >= fewest_teeth { break }
      joined = @join(drivers, driven) else continue
      if joined.total_teeth() < fewest_teeth {
        fewest_teeth = joined.total_teeth()
        best = joined
      }
    }
  }

  best
}

fn total(wheels: [Teeth]) -> Int { wheels.sum(teeth => Int(teeth)) }

fn Bench.ways_by_teeth(self, product: Int) -> List<List<Teeth>> {
  halves.factorings(product, @stage_count, @sizes).sorted_by(way => total(way))
}

// Both halves are in rising order, and pairing them that way keeps the steepest mesh as gentle as
// it can be. The idler is the smallest wheel that's left.
fn Bench.join(self, drivers: List<Teeth>, driven: List<Teeth>) -> Train? {
  wheels = drivers + driven
  if not @drawer.can_supply(wheels) { return none }

  stages = List.filled_by(@stage_count, at => Stage { driver: drivers[at], driven: driven[at] })
  if not @has_idler { return Train { stages } }

  idler = @sizes.first_where(
    teeth => @drawer.can_supply_count(teeth, wheels.count(used => used == teeth) + 1)
  ) else panic("Bench.of saw enough wheels for an idler")
  Train { stages, idler }
}
