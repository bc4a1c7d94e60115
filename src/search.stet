// The meet-in-the-middle search. For each driven half, it looks up the driving halves that come
// nearest to the target, in place of trying every pair.
import ./assemble { Bench }
import ./drawer
import ./fraction { Fraction }
import ./halves { StageCount, are_products, has_every_half }
import ./rational { Rational }
import ./recheck { Request }
import ./train { Train }

part proofs/search

// This keeps a search to seconds, and to a few hundred megabytes.
pub const max_products = 10_000_000

// `trains` has the best train of each length that's closer than all the shorter ones. If a length
// had too many half trains to search, `gave_up_at` is its count of stages.
pub data Outcome { trains: List<Train>, gave_up_at: StageCount? = none }

type Found { train: Train, miss: Fraction }

// The most stages that a train could have and still have been considered.
pub spec fn Outcome.searched(self, most_stages: Int) -> Int {
  if @gave_up_at is some(stage_count) { stage_count - 1 } else { most_stages }
}

// Whether one of the trains is as simple as the rival, and as accurate.
pub spec fn is_served(request: Request, trains: [Train], rival: Train) -> Bool {
  any found in trains {
    found.wheel_count() <= rival.wheel_count()
      and request.miss_of(found).is_at_most(request.miss_of(rival))
  }
}

// Each further stage adds at least one wheel, with or without an idler. So the lengths are tried
// from the simplest up, and one that's left out is never simpler than a train that was found.
pub fn search(request: Request, most_stages: StageCount, limit: Size = max_products) -> Outcome {
  // No product overflows. The only recursion is in `factorings`, once for each stage, and in `big`.
  claim never panics except ["deep recursion"]
  claim terminates

  claim every found in result.trains { request.is_best(found) and found.stages.size <= most_stages }

  // Nothing is missed, at the lengths that were searched.
  claim every rival: Train {
    if request.can_build(rival) and rival.stages.size <= result.searched(most_stages) {
      is_served(request, result.trains, rival)
    }
  }

  // If the wheels can make a train at all, of any length, one is found.
  claim every layout: Train {
    if request.can_build(layout) and limit >= drawer.max_teeth { result.trains.size > 0 }
  } by {
    one_stage_is_enough(request, layout)
  }

  var trains = List<Train>(), simpler_miss: Fraction? = none
  for stage_count in 1..most_stages + 1 {
    invariant is_complete(request, trains, stage_count - 1)
      and is_least_miss(request, trains, simpler_miss)

    bench = Bench.of(request.drawer, stage_count, request.direction) else break
    products = halves.products(request.drawer, stage_count, limit)
      else return Outcome { trains, gave_up_at: stage_count }

    best = closest(bench, products, request.target.ratio, simpler_miss)
    found = best else {
      proof length_adds_nothing(request, trains, stage_count, simpler_miss)
      continue
    }

    proof length_adds_a_train(request, trains, found, simpler_miss)
    trains.push(found.train)
    if not found.miss.is_positive() {
      proof exact_train_ends_it(request, trains, found.train, most_stages)
      break
    }

    simpler_miss = found.miss
  }

  Outcome { trains }
}

// The state of the search for one length.
type Contest {
  bench: read Bench,
  target: read Fraction,
  simpler_miss: Fraction?,
  best: Found? = none,
}
  claim @target.top() > 0
  claim if @best is some(best) { best.is_a_gain(@bench, @target, @simpler_miss) }

spec fn Found.is_a_gain(self, bench: Bench, target: Fraction, simpler_miss: Fraction?) -> Bool {
  bench.can_build(@train)
    and @miss.value() == @train.true_ratio().distance(target.value())
    and if simpler_miss is some(simpler) { @miss.value().is_below(simpler.value()) }
}

// Whether a train that's already been found misses by no more than this.
spec fn is_matched(miss: Rational, best: Found?, simpler_miss: Fraction?) -> Bool {
  if best is some(found) { return found.miss.value().is_at_most(miss) }
  simpler_miss is some(simpler) and simpler.value().is_at_most(miss)
}

// Returns the closest train that misses by less than `simpler_miss`.
fn closest(bench: Bench, products: [Int], target: Fraction, simpler_miss: Fraction?) -> Found? {
  proved require target.top() > 0, are_products(products, bench.stage_count)
  proved require has_every_half(products, bench.drawer, bench.stage_count)
  claim if result is some(found) { found.is_a_gain(bench, target, simpler_miss) }
  claim every rival: Train {
    if bench.can_build(rival) {
      is_matched(rival.true_ratio().distance(target.value()), result, simpler_miss)
    }
  }

  var contest = Contest { bench, target, simpler_miss }

  // The last pass alone gives the answer. But if the target is out of reach, each product in turn
  // is closer than the last, and assembling them all is slow. The coarse passes set the bar first.
  for step in [4096, 64] {
    for at in 0..products.size by step { contest.try_driven(products[at], products) }
  }

  for at, driven in products {
    invariant every tried in products[..at] {
      every drivers in products { contest.rules_out(drivers, tried) }
    }

    contest.try_driven(driven, products)
  }

  proof contest.every_train_is_matched(products)
  contest.best
}

// Works outward from the ideal driving half, since the nearest ones may need wheels that `driven`
// has used up.
fn Contest.try_driven(edit self, driven: Int, products: [Int]) {
  proved require driven > 0, are_products(products, @bench.stage_count)
  claim @follows(old self)
  claim every drivers in products { @rules_out(drivers, driven) }

  first_above = first_above_ideal(@target, driven, products)
  for at in reverse 0..first_above {
    // All the halves between this one and the ideal have been dealt with.
    invariant @follows(old self)
      and every tried in at..first_above { @rules_out(products[tried], driven) }

    if not @try_pair(products[at], driven) {
      // The rest are farther out still.
      prove every farther in 0..at { @rules_out(products[farther], driven) } by {
        @farther_is_ruled_out(products[farther], products[at], driven)
      }

      break
    }
  }

  for at in first_above..products.size {
    if not @try_pair(products[at], driven) {
      prove every farther in at..products.size { @rules_out(products[farther], driven) } by {
        // As above, the rest are farther out still.
        @farther_is_ruled_out(products[farther], products[at], driven)
      }

      break
    }
  }
}

// Returns the index of the first driving half that would turn the planet too fast.
fn first_above_ideal(target: Fraction, driven: Int, products: [Int]) -> Int {
  proved require target.top() >= 0,
    driven > 0,
    every j in 0..products.size {
      every i in 0..j { products[i] < products[j] }
    }

  claim 0 <= result <= products.size
  claim every at, drivers in products {
    (at < result) == pair(drivers, driven).is_at_most(target.value())
  }

  // If it's too large for an Int, it's above them all.
  ideal = target.times(driven).floor().to_int() else return products.size
  products.partition_point(product => product <= ideal)
}

// Keeps the pair's train if it's the best so far. Returns false if its ratio is too far out to be.
fn Contest.try_pair(edit self, drivers: Int, driven: Int) -> Bool {
  proved require driven > 0
  claim @follows(old self) by { @keeps_up_with(old self) }
  claim @rules_out(drivers, driven)
  claim result or @has_matched(drivers, driven)

  miss = Fraction(drivers, driven).distance(@target)
  if not @is_in_reach(miss) { return false }
  if @would_lose_tie(drivers, driven, miss) { return true }

  assembled = @bench.assemble(drivers, driven) else return true
  found = Found { train: assembled, miss }
  if @best is some(best) and not is_better(found, best) { return true }
  @best = found
  true
}

// A tie with the best train of this length is worth a look, but a tie with a simpler one isn't.
fn Contest.is_in_reach(self, miss: Fraction) -> Bool {
  if @best is some(best) { return miss.compare(best.miss) <= 0 }
  if @simpler_miss is some(simpler) { miss.compare(simpler) < 0 } else { true }
}

// Whether the pair only equals the best train's miss, and can't have fewer teeth. Thousands of
// pairs may tie for a round ratio, and assembling them all would take minutes.
fn Contest.would_lose_tie(self, drivers: Int, driven: Int, miss: Fraction) -> Bool {
  claim if result { is_matched(miss.value(), @best, none) }

  best = @best else return false
  if miss.compare(best.miss) != 0 { return false }

  count = @bench.stage_count
  least = halves.least_teeth(drivers, count) + halves.least_teeth(driven, count)
  least >= best.train.total_teeth()
}

fn is_better(a: Found, b: Found) -> Bool {
  (a.miss.compare(b.miss), a.train.total_teeth()) < (0, b.train.total_teeth())
}
