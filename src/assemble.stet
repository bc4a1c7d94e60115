// Joins two halves into a train. Each half fits the drawer alone, but they may want the same wheel.
import ./drawer { Drawer, Teeth, teeth_in }
import ./effort { Effort }
import ./halves { StageCount, has_every_factoring, is_factoring, product_of }
import ./train { Direction, Stage, Train }

part proofs/assemble

// What every train of one length is made from. `sizes` is the drawer's, worked out once.
pub type Bench {
  pub readonly drawer: Drawer,
  sizes: List<Teeth>,
  pub readonly stage_count: StageCount,
  has_idler: Bool,
}
  claim @drawer.has_sizes(@sizes)
  claim @drawer.holds(2 * @stage_count + Int(@has_idler))

// Returns none if the drawer has too few wheels for any such train.
pub fn Bench.of(drawer: Drawer, stage_count: StageCount, direction: Direction) -> Bench? {
  claim if result is some(bench) {
    identical(bench.drawer, drawer) and bench.stage_count == stage_count
  }

  claim if result is some(bench) {
    every layout: Train {
      bench.can_build(layout)
        == (layout.stages.size == stage_count
          and layout.direction() == direction
          and drawer.covers(layout.parts()))
    }
  }

  // If there are too few wheels for this length, there are too few for a longer one.
  claim every layout: Train {
    if layout.stages.size >= stage_count
        and layout.direction() == direction
        and drawer.covers(layout.parts()) {
      result is not none
    }
  } by {
    drawer.holds_what_it_covers(layout.parts())
  }

  if not drawer.has_at_least(train.wheels_needed(stage_count, direction)) { return none }

  has_idler = train.needs_idler(stage_count, direction)
  Bench { drawer, sizes: drawer.sizes(), stage_count, has_idler }
}

// Whether the train has this bench's length, and the drawer has all of its wheels.
pub spec fn Bench.can_build(self, layout: Train) -> Bool {
  layout.stages.size == @stage_count
    and (layout.idler is not none) == @has_idler
    and @drawer.covers(layout.parts())
}

pub spec fn Bench.makes(self, layout: Train, driver_product: Int, driven_product: Int) -> Bool {
  opaque
  @can_build(layout)
    and train.driver_product(layout.stages) == driver_product
    and train.driven_product(layout.stages) == driven_product
}

// Returns the train with the fewest teeth whose halves have these products, if there is one.
pub fn Bench.assemble(self, driver_product: Int, driven_product: Int) -> Train? {
  claim if result is some(made) { @makes(made, driver_product, driven_product) }
  claim if result is none {
    every other: Train { not @makes(other, driver_product, driven_product) }
  }

  driver_ways = @ways_by_teeth(driver_product)
  driven_ways = @ways_by_teeth(driven_product)
  var best: Train? = none, fewest_teeth = Int.max_value()
  for at, drivers in driver_ways {
    invariant if best is none {
      fewest_teeth == Int.max_value() and @none_join(driver_ways[..at], driven_ways)
    }

    for index, driven in driven_ways {
      invariant if best is some(made) { @makes(made, driver_product, driven_product) }
      invariant if best is none {
        fewest_teeth == Int.max_value() and @none_join(driver_ways[..at], driven_ways)
      }

      invariant if best is none {
        every tried in driven_ways[..index] { not @drawer.covers(drivers + tried) }
      }

      if teeth_in(drivers) + teeth_in(driven) >= fewest_teeth { break }
      joined = @join(drivers, driven) else continue
      if joined.total_teeth() < fewest_teeth {
        fewest_teeth = joined.total_teeth()
        best = joined
      }
    }
  }

  prove every other: Train {
    if @makes(other, driver_product, driven_product) { best is not none }
  } by {
    train_has_halves(self, other, driver_product, driven_product)
    prove driver_ways.has(other.drivers().sorted()) and driven_ways.has(other.driven().sorted())
  }

  best
}

spec fn Bench.none_join(self, driver_ways: [List<Teeth>], driven_ways: [List<Teeth>]) -> Bool {
  every drivers in driver_ways {
    every driven in driven_ways { not @drawer.covers(drivers + driven) }
  }
}

fn Bench.ways_by_teeth(self, product: Int) -> List<List<Teeth>> {
  claim every way in result { way.size == @stage_count and product_of(way) == product }
  claim has_every_factoring(result, product, @stage_count, @sizes)

  var effort = Effort.unlimited()
  halves.factorings(product, @stage_count, @sizes, edit effort).sorted_by(way => teeth_in(way))
}

// The idler is the smallest wheel that's left.
fn Bench.join(self, drivers: List<Teeth>, driven: List<Teeth>) -> Train? {
  proved require drivers.size == @stage_count, driven.size == @stage_count
  claim never panics
  claim (result is not none) == @drawer.covers(drivers + driven)
  claim if result is some(made) { @makes(made, product_of(drivers), product_of(driven)) } by {
    if result is some(made) { halves_make_train(self, made, drivers, driven) }
  }

  wheels = drivers + driven
  if not @drawer.can_supply(wheels) { return none }

  if not @has_idler { return Train.of_halves(drivers, driven) }

  proof @drawer.has_a_spare(wheels, @sizes)
  idler = @sizes.first_where(
    teeth => @drawer.can_supply_count(teeth, wheels.count(used => used == teeth) + 1)
  ) else panic("Bench.of saw enough wheels for an idler")
  Train.of_halves(drivers, driven, idler)
}
