// The meet-in-the-middle search. For each driven half, it looks up the driving halves that come
// nearest to the target, in place of trying every pair.
import ./assemble { Bench }
import ./fraction { Fraction }
import ./halves { StageCount }
import ./recheck { Request }
import ./train { Train }

// This keeps a search to seconds, and to a few hundred megabytes.
pub const max_products = 10_000_000

// `trains` has the best train of each length that's closer than all the shorter ones. If a length
// had too many half trains to search, `gave_up_at` is its count of stages.
pub data Outcome { trains: List<Train>, gave_up_at: StageCount? = none }

type Found { train: Train, miss: Fraction }

// Each further stage adds at least one wheel, with or without an idler. So the lengths are tried
// from the simplest up, and one that's left out is never simpler than a train that was found.
pub fn search(request: Request, most_stages: StageCount, limit: Size = max_products) -> Outcome {
  var trains = List<Train>(), simpler_miss: Fraction? = none
  for stage_count in 1..=most_stages {
    bench = Bench.of(request.drawer, stage_count, request.direction) else break
    products = halves.products(request.drawer, stage_count, limit)
      else return Outcome { trains, gave_up_at: stage_count }

    found = closest(bench, products, request.target.ratio, simpler_miss) else continue
    trains.push(found.train)
    if not found.miss.is_positive() { break }
    simpler_miss = found.miss
  }

  Outcome { trains }
}

// The state of the search for one length.
type Contest {
  bench: read Bench,
  target: read Fraction,
  simpler_miss: Fraction?,
  best: Found? = none,
}

// Returns the closest train that misses by less than `simpler_miss`.
fn closest(bench: Bench, products: [Int], target: Fraction, simpler_miss: Fraction?) -> Found? {
  var contest = Contest { bench, target, simpler_miss }

  // The last pass alone gives the answer. But if the target is out of reach, each product in turn
  // is closer than the last, and assembling them all is slow. The coarse passes set the bar first.
  for step in [4096, 64, 1] {
    for at in 0..products.size by step { contest.try_driven(products[at], products) }
  }

  contest.best
}

// Works outward from the ideal driving half, since the nearest ones may need wheels that `driven`
// has used up.
fn Contest.try_driven(edit self, driven: Int, products: [Int]) {
  ideal = @target.times(driven).floor().to_int()
  first_above = if ideal is some(floor) {
    products.partition_point(product => product <= floor)
  } else {
    products.size  // It's too large for an Int, so it's above them all.
  }

  for at in reverse 0..first_above {
    if not @try_pair(products[at], driven) { break }
  }

  for at in first_above..products.size {
    if not @try_pair(products[at], driven) { break }
  }
}

// Keeps the pair's train if it's the best so far. Returns false if its ratio is too far out to be.
fn Contest.try_pair(edit self, drivers: Int, driven: Int) -> Bool {
  miss = Fraction(drivers, driven).distance(@target)
  if not @is_in_reach(miss) { return false }

  assembled = @bench.assemble(drivers, driven) else return true
  found = Found { train: assembled, miss }
  if @best is some(best) and not is_better(found, best) { return true }
  @best = found
  true
}

// A tie with the best train of this length is worth a look, but a tie with a simpler one isn't.
fn Contest.is_in_reach(self, miss: Fraction) -> Bool {
  if @best is some(best) { return miss.compare(best.miss) <= 0 }
  if @simpler_miss is some(simpler) { miss.compare(simpler) < 0 } else { true }
}

fn is_better(a: Found, b: Found) -> Bool {
  (a.miss.compare(b.miss), a.train.total_teeth()) < (0, b.train.total_teeth())
}
