part of search

// ## One length

spec fn pair(drivers: Int, driven: Int) -> Rational { Rational { top: drivers, bottom: driven } }

spec fn Contest.has_matched(self, drivers: Int, driven: Int) -> Bool {
  is_matched(pair(drivers, driven).distance(@target.value()), @best, @simpler_miss)
}

// Whether no train with these products could be closer than the best so far.
spec fn Contest.rules_out(self, drivers: Int, driven: Int) -> Bool {
  opaque
  @has_matched(drivers, driven) or every layout: Train { not @bench.makes(layout, drivers, driven) }
}

// Whether this is the same contest, and all that was ruled out still is.
spec fn Contest.follows(self, earlier: Contest) -> Bool {
  @is_same_contest(earlier) and every drivers: Int {
    every driven: Int {
      if earlier.rules_out(drivers, driven) { @rules_out(drivers, driven) }
    }
  }
}

spec fn Contest.is_same_contest(self, earlier: Contest) -> Bool {
  identical(@bench, earlier.bench)
    and identical(@target, earlier.target)
    and identical(@simpler_miss, earlier.simpler_miss)
}

proof fn Contest.keeps_up_with(self, earlier: Contest) {
  require @is_same_contest(earlier)
  require if earlier.best is some(was) { is_matched(was.miss.value(), @best, none) }
  claim @follows(earlier)
}

// On either side of the target, a ratio only gets farther away.
proof fn Contest.farther_is_ruled_out(self, farther: Int, nearer: Int, driven: Int) {
  require driven > 0, @has_matched(nearer, driven)
  require if pair(nearer, driven).is_at_most(@target.value()) {
    farther <= nearer
  } else {
    farther >= nearer
  }

  claim @rules_out(farther, driven)

  near_miss = pair(nearer, driven).distance(@target.value())
  far_miss = pair(farther, driven).distance(@target.value())
  prove near_miss.is_at_most(far_miss)
  if @best is some(best) {
    // The best train is no farther out than `nearer`, and so than `farther`.
    rational.order_is_transitive(best.miss.value(), near_miss, far_miss)
  } else if @simpler_miss is some(simpler) {
    // Until this length has a train, the bar is set by the simpler ones.
    rational.order_is_transitive(simpler.value(), near_miss, far_miss)
  }
}

proof fn Contest.every_train_is_matched(self, products: [Int]) {
  require has_every_half(products, @bench.drawer, @bench.stage_count)
  require every driven in products {
    every drivers in products { @rules_out(drivers, driven) }
  }

  claim every rival: Train {
    if @bench.can_build(rival) {
      is_matched(rival.true_ratio().distance(@target.value()), @best, @simpler_miss)
    }
  } by {
    @bench.halves_are_listed(rival, products)
    prove @rules_out(rival.true_ratio().top, rival.true_ratio().bottom)
  }
}

// ## Every length

// What `search` knows once it has been through the trains of up to `searched` stages.
spec fn is_complete(request: Request, trains: [Train], searched: Int) -> Bool {
  opaque
  (every found in trains { request.is_best(found) and found.stages.size <= searched })
    and every rival: Train {
      if request.can_build(rival) and rival.stages.size <= searched {
        is_served(request, trains, rival)
      }
    }
}

// Whether `miss` is that of the last train, which is the closest.
spec fn is_least_miss(request: Request, trains: [Train], miss: Fraction?) -> Bool {
  least = miss else return trains.size == 0
  (any found in trains { request.miss_of(found) == least.value() })
    and every found in trains { least.value().is_at_most(request.miss_of(found)) }
}

spec fn has_matched_length(
  request: Request,
  stage_count: Int,
  best: Found?,
  simpler_miss: Fraction?,
) -> Bool {
  opaque
  every rival: Train {
    if request.can_build(rival) and rival.stages.size == stage_count {
      is_matched(request.miss_of(rival), best, simpler_miss)
    }
  }
}

proof fn length_adds_nothing(
  request: Request,
  trains: [Train],
  stage_count: Int,
  simpler_miss: Fraction?,
) {
  require is_complete(request, trains, stage_count - 1),
    is_least_miss(request, trains, simpler_miss)
  require has_matched_length(request, stage_count, none, simpler_miss)
  claim is_complete(request, trains, stage_count)
}

proof fn length_adds_a_train(
  request: Request,
  trains: [Train],
  found: Found,
  simpler_miss: Fraction?,
) {
  spec stage_count = found.train.stages.size

  require is_complete(request, trains, stage_count - 1),
    is_least_miss(request, trains, simpler_miss)
  require has_matched_length(request, stage_count, found, simpler_miss)
  require request.can_build(found.train), found.miss.value() == request.miss_of(found.train)
  require if simpler_miss is some(simpler) { found.miss.value().is_below(simpler.value()) }

  claim is_complete(request, trains + [found.train], stage_count)
  claim is_least_miss(request, trains + [found.train], found.miss)

  miss = found.miss.value()
  prove every shorter in trains { miss.is_below(request.miss_of(shorter)) }

  prove every rival: Train {
    if request.can_build(rival) and rival.stages.size < stage_count {
      miss.is_below(request.miss_of(rival))
    }
  } by {
    if trains.first_where(shorter => request.miss_of(shorter).is_at_most(request.miss_of(rival)))
        is some(shorter) {
      rational.order_is_transitive(miss, request.miss_of(shorter), request.miss_of(rival))
    }
  }

  prove request.is_best(found.train)
}

proof fn exact_train_ends_it(request: Request, trains: [Train], exact: Train, most_stages: Int) {
  require is_complete(request, trains, exact.stages.size), trains.has(exact)
  require request.miss_of(exact).top == 0, exact.stages.size <= most_stages
  claim is_complete(request, trains, most_stages)

  prove every rival: Train { request.miss_of(exact).is_at_most(request.miss_of(rival)) }
}

// If any train can be built, so can one of a single stage. Its idler is one of the spare wheels.
proof fn one_stage_is_enough(request: Request, layout: Train) {
  require request.can_build(layout)
  claim any short: Train { request.can_build(short) and short.stages.size == 1 }

  if layout.stages.size > 1 {
    short = Train {
      stages: [layout.stages[0]],
      idler: if request.direction == :same { layout.stages[1].driver } else { none },
    }

    prove layout.drivers() == layout.drivers()[..2] + layout.drivers()[2..]
    prove layout.driven() == layout.driven()[..1] + layout.driven()[1..]
    request.drawer.covers_fewer(layout.parts(), short.parts())
  }
}
