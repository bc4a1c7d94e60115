part of assemble

proof fn halves_make_train(bench: Bench, train: Train, drivers: [Teeth], driven: [Teeth]) {
  require drivers.size == bench.stage_count, driven.size == bench.stage_count
  require train.stages.size == bench.stage_count, (train.idler is not none) == bench.has_idler
  require every at, stage in train.stages {
    stage.driver == drivers[at] and stage.driven == driven[at]
  }

  require bench.drawer.covers(drivers + driven)
  require if train.idler is some(idler) { bench.drawer.can_spare(idler, drivers + driven) }
  claim bench.makes(train, product_of(drivers), product_of(driven))

  products_agree(train.stages)
  prove train.drivers() == drivers and train.driven() == driven
}

// Any train's halves can be put in rising order, and that's how `factorings` finds them.
proof fn train_has_halves(bench: Bench, train: Train, driver_product: Int, driven_product: Int) {
  require bench.makes(train, driver_product, driven_product)
  claim is_factoring(train.drivers().sorted(), driver_product, bench.stage_count, bench.sizes)
  claim is_factoring(train.driven().sorted(), driven_product, bench.stage_count, bench.sizes)
  claim bench.drawer.covers(train.drivers().sorted() + train.driven().sorted())

  products_agree(train.stages)
  halves.order_keeps_product(train.drivers().sorted(), train.drivers())
  halves.order_keeps_product(train.driven().sorted(), train.driven())
  bench.drawer.covers_fewer(train.parts(), train.drivers().sorted() + train.driven().sorted())
}

pub proof fn Bench.halves_are_listed(self, layout: Train, products: [Int]) {
  require @can_build(layout), halves.has_every_half(products, @drawer, @stage_count)
  claim products.has(layout.true_ratio().top) and products.has(layout.true_ratio().bottom)

  products_agree(layout.stages)
  @drawer.covers_fewer(layout.parts(), layout.drivers())
  @drawer.covers_fewer(layout.parts(), layout.driven())
}

proof fn products_agree(stages: [Stage]) {
  claim train.driver_product(stages) == product_of(stages.map(stage => stage.driver))
  claim train.driven_product(stages) == product_of(stages.map(stage => stage.driven))

  if stages.size > 0 {
    last = stages.size - 1
    products_agree(stages[..last])
  }
}
