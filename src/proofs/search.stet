part of search

// ## One length

spec fn pair(drivers: Int, driven: Int) -> Rational { Rational { top: drivers, bottom: driven } }

spec fn Contest.has_matched(self, drivers: Int, driven: Int) -> Bool {
  is_matched(pair(drivers, driven).distance(@target.value()), @best, @simpler_miss)
}

// Whether no train with these products could be closer than the best so far.
spec fn Contest.rules_out(self, drivers: Int, driven: Int) -> Bool {
  opaque
  @has_matched(drivers, driven) or every layout: Train { not @bench.makes(layout, drivers, driven) }
}

// Whether this is the same contest, and all that was ruled out still is.
spec fn Contest.follows(self, earlier: Contest) -> Bool {
  @is_same_contest(earlier) and every drivers: Int {
    every driven: Int {
      if earlier.rules_out(drivers, driven) { @rules_out(drivers, driven) }
    }
  }
}

spec fn Contest.is_same_contest(self, earlier: Contest) -> Bool {
  identical(@bench, earlier.bench)
    and identical(@target, earlier.target)
    and identical(@simpler_miss, earlier.simpler_miss)
}

proof fn Contest.keeps_up_with(self, earlier: Contest) {
  require @is_same_contest(earlier)
  require if earlier.best is some(was) { is_matched(was.miss.value(), @best, none) }
  claim @follows(earlier)

  prove every drivers: Int {
    every driven: Int {
      if driven > 0 and earlier.has_matched(drivers, driven) { @has_matched(drivers, driven) }
    }
  }
}

// On either side of the target, a ratio only gets farther away.
proof fn Contest.farther_is_ruled_out(self, farther: Int, nearer: Int, driven: Int) {
  require driven > 0, @has_matched(nearer, driven)
  require if pair(nearer, driven).is_at_most(@target.value()) {
    farther <= nearer
  } else {
    farther >= nearer
  }

  claim @rules_out(farther, driven)

  near_miss = pair(nearer, driven).distance(@target.value())
  far_miss = pair(farther, driven).distance(@target.value())
  prove near_miss.is_at_most(far_miss)
  if @best is some(best) {
    rational.order_is_transitive(best.miss.value(), near_miss, far_miss)
  } else if @simpler_miss is some(simpler) {
    rational.order_is_transitive(simpler.value(), near_miss, far_miss)
  }
}

proof fn Contest.every_train_is_matched(self, products: [Int]) {
  require has_every_half(products, @bench.drawer, @bench.stage_count)
  require every driven in products {
    every drivers in products { @rules_out(drivers, driven) }
  }

  claim every rival: Train {
    if @bench.can_build(rival) {
      is_matched(rival.true_ratio().distance(@target.value()), @best, @simpler_miss)
    }
  } by {
    @bench.halves_are_listed(rival, products)
    prove @rules_out(rival.true_ratio().top, rival.true_ratio().bottom)
    prove @bench.makes(rival, rival.true_ratio().top, rival.true_ratio().bottom)
  }
}
