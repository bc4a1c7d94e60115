// Half trains. A train's ratio is the product of its drivers over the product of its driven wheels,
// so each of those two sets is a half. Many halves have the same product, so the search keeps only
// the products, and factors the few that it wants back into wheels.
import ./costs
import ./drawer { Drawer, Teeth, is_rising, max_teeth }
import ./effort { Effort }

part proofs/halves

// A half has one wheel for each stage. With more than six, its product might not fit in an Int.
pub const max_stages = 6
pub type StageCount = Int where 1 <= it <= max_stages

pub spec fn product_of(wheels: [Teeth]) -> Int {
  claim 1 <= result <= max_teeth.power(wheels.size)

  last = wheels.last() else return 1
  product_of(wheels[..wheels.size - 1]) * last
}

// Whether they rise with no repeats, and each is in the range that `count` wheels could give.
pub spec fn are_products(products: [Int], count: Int) -> Bool {
  opaque
  (every product in products { 1 <= product <= max_teeth.power(count) })
    and every j in 0..products.size {
      every i in 0..j { products[i] < products[j] }
    }
}

pub spec fn has_every_half(products: [Int], drawer: Drawer, count: Int) -> Bool {
  opaque
  every half: List<Teeth> {
    if half.size == count and drawer.covers(half) { products.has(product_of(half)) }
  }
}

// Returns each product of `count` wheels that the drawer can supply together, once and in rising
// order, or none if its `counted_sizes` alone give more than `limit`.
pub fn products(drawer: Drawer, count: StageCount, limit: Size) -> List<Int>? {
  claim if result is some(found) {
    are_products(found, count) and has_every_half(found, drawer, count)
  }

  claim if result is none { limit < max_teeth.power(count) }

  var tiers = try Tiers.of(drawer, count, limit)
  tiers.by_count.pop()
}

// The half trains of one length that a drawer can supply, by their products.
pub data Halves { stage_count: StageCount, products: List<Int> }

// Lists them for a plan, which pays for that in effort. Returns none if there are too many
// products, as `products` counts them.
pub fn Halves.of(
  drawer: Drawer,
  stage_count: StageCount,
  limit: Size,
  edit effort: Effort,
) -> Halves? {
  // A size takes one pass over the products, or one for each wheel if it could run out.
  passes = drawer.cuttable.size
    + drawer.owned.values().sum(held => if held < stage_count { Int(held) } else { 1 })
  per_product = costs.each_product(passes)
  affordable = min(limit, effort.left / per_product)
  found = products(drawer, stage_count, affordable)

  // If there were too many, it has listed one more than it could afford, at least.
  listed = found?.size else affordable + 1
  effort.spend(costs.reading_the_drawer + costs.starting_a_pass * passes + per_product * listed)
  Halves { stage_count, products: try found }
}

// by_count[n] has the products of n of a drawer's wheels. With those, it's quick to add a few more.
pub type Tiers { by_count: List<List<Int>> }
  claim 2 <= @by_count.size <= max_stages + 1 and is_orderly(@by_count)

// Returns none just when `products` does.
pub fn Tiers.of(drawer: Drawer, count: StageCount, limit: Size) -> Tiers? {
  claim if result is some(tiers) {
    tiers.by_count.size == count + 1 and has_every_half(tiers.by_count[count], drawer, count)
  }

  claim if result is none { limit < max_teeth.power(count) }

  var by_count = List.filled(count + 1, List<Int>())
  by_count[0].push(1)
  proof nothing_is_added_yet(by_count, drawer)

  // The sizes that count go first, so that the limit is tested before any other is added.
  counted = drawer.counted_sizes()
  sizes = counted + drawer.sizes().filter(teeth => not counted.has(teeth))
  for at, teeth in sizes {
    add_size(edit by_count, drawer, teeth, proof_only(sizes[..at]))
    proof products_are_few(by_count[count], count)
    if at < counted.size and by_count[count].size > limit { return none }
  }

  proof every_size_is_done(by_count[count], count, drawer, sizes)
  Tiers { by_count }
}

// The products that the drawer would have, if it had these wheels too.
pub fn Tiers.products_with(self, wheels: [Teeth]) -> List<Int> {
  var by_count = copy @by_count
  for teeth in wheels { add_one(edit by_count, teeth) }
  by_count.pop() else panic("there are two tiers at least")
}

// Adds as many wheels of one size as the drawer has, to the sizes that are `done`.
fn add_size(
  edit by_count: [List<Int>],
  drawer: Drawer,
  teeth: Teeth,
  done: ProofOnly<List<Teeth>>,
) {
  proved require 2 <= by_count.size <= max_stages + 1, by_count[0] == [1], is_orderly(by_count)
  proved require has_added(by_count, drawer, done, 1, 0)
  claim by_count[0] == [1] and is_orderly(by_count)
  claim has_added(by_count, drawer, done + [teeth], 1, 0)

  proof size_is_begun(by_count, drawer, done, teeth)
  count = by_count.size - 1
  if drawer.can_supply_count(teeth, count) {
    add_plenty(edit by_count, teeth)
    proof plenty_are_added(by_count, old by_count, drawer, done, teeth, count)
    prove every n, products in by_count {
      Progress { drawer, done: done + [teeth], teeth: 1, used: 0 }.is_listed(products, n)
    } by {
      size_is_done(products, n, Progress { drawer, done, teeth, used: n })
    }

    return
  }

  var used = 0
  while drawer.can_supply_count(teeth, used + 1) {
    invariant 0 <= used < count and by_count[0] == [1] and is_orderly(by_count)

    spec before = by_count
    add_one(edit by_count, teeth)
    proof one_is_added(by_count, before, drawer, done, teeth, used)
    used += 1
  }
}

// Going up builds on products that already have this wheel, so it's used again and again.
fn add_plenty(edit by_count: [List<Int>], teeth: Teeth) {
  proved require 1 <= by_count.size <= max_stages + 1, is_orderly(by_count)
  claim by_count[0] == (old by_count)[0] and is_orderly(by_count)
  claim every n in 1..by_count.size {
    merges(by_count[n], (old by_count)[n], by_count[n - 1], teeth)
  }

  for n in 1..by_count.size {
    by_count[n] = with_multiples(by_count[n], by_count[n - 1], teeth, proof_only(n))
  }
}

// Going down doesn't, so this adds just one wheel.
fn add_one(edit by_count: [List<Int>], teeth: Teeth) {
  proved require 1 <= by_count.size <= max_stages + 1, is_orderly(by_count)
  claim by_count[0] == (old by_count)[0] and is_orderly(by_count)
  claim every n in 1..by_count.size {
    merges(by_count[n], (old by_count)[n], (old by_count)[n - 1], teeth)
  }

  for n in reverse 1..by_count.size {
    by_count[n] = with_multiples(by_count[n], by_count[n - 1], teeth, proof_only(n))
  }
}

// Merges `known`, the products of `count` wheels, with each of `shorter` times `teeth`.
fn with_multiples(known: [Int], shorter: [Int], teeth: Teeth, count: ProofOnly<Int>) -> List<Int> {
  proved require 1 <= count <= max_stages,
    are_products(known, count),
    are_products(shorter, count - 1)
  claim are_products(result, count) and merges(result, known, shorter, teeth)

  var merged = List<Int>(), next = 0
  merged.reserve(known.size + shorter.size)
  for at, factor in shorter {
    invariant every have in merged {
      (next == known.size or have < known[next])
        and (at == shorter.size or have < shorter[at] * teeth)
    }

    product = factor * teeth
    while next < known.size and known[next] < product {
      merged.push(known[next])
      next += 1
    }

    if known.get(next) != product { merged.push(product) }
  }

  merged.extend(known[next..])
  merged
}

// No `count` wheels with this product have fewer teeth between them, whatever the drawer holds.
pub fn least_teeth(product: Int, count: StageCount) -> Int {
  claim count <= result <= count * max_teeth

  var low: Int = count, high = count * max_teeth
  while low < high {
    middle = (low + high) / 2
    if largest_product(middle, count) < product { low = middle + 1 } else { high = middle }
  }

  low
}

// Teeth multiply to the most when they're shared out evenly.
fn largest_product(teeth: Int, count: StageCount) -> Int {
  proved require count <= teeth < count * max_teeth

  var product = 1
  for wheel in 0..count {
    invariant 1 <= product <= max_teeth.power(wheel)

    product *= Teeth((teeth + wheel) / count)
  }

  product
}

pub spec fn is_factoring(half: [Teeth], product: Int, count: Int, sizes: [Teeth]) -> Bool {
  half.size == count
    and product_of(half) == product
    and is_rising(half)
    and every wheel in half { sizes.has(wheel) }
}

pub spec fn has_every_factoring(
  ways: [List<Teeth>],
  product: Int,
  count: Int,
  sizes: [Teeth],
) -> Bool {
  opaque
  every half: List<Teeth> {
    if is_factoring(half, product, count, sizes) { ways.has(half) }
  }
}

// Returns each way to write `product` with `count` of the rising `sizes`, which may repeat. The
// wheels of each way are in rising order.
pub fn factorings(
  product: Int,
  count: StageCount,
  sizes: [Teeth],
  edit effort: Effort,
) -> List<List<Teeth>> {
  proved require is_rising(sizes)
  claim every way in result { way.size == count and product_of(way) == product }
  claim has_every_factoring(result, product, count, sizes)
  decreases count

  effort.count(costs.starting_to_factor)
  var ways = List<List<Teeth>>()
  if count == 1 {
    at = sizes.partition_point(teeth => teeth < product)
    if sizes.get(at) is some(teeth) and teeth == product { ways.push([teeth]) }

    return ways
  }

  // Without this, most of the time would go on ways that begin with wheels that are too small.
  if sizes.last() is some(largest) and Int(largest).pow(count) < product {
    proof all_sizes_are_too_small(ways, product, count, sizes)
    return ways
  }

  for at, smallest in sizes {
    effort.count(costs.trying_a_size)
    if Int(smallest).pow(count) > product {
      proof later_sizes_are_too_large(ways, product, count, sizes, at)
      break
    }

    if product % smallest != 0 {
      proof size_is_tried(ways, ways, [], product, count, sizes, at)
      continue
    }

    spec earlier = ways
    rests = factorings(product / smallest, count - 1, sizes[at..], edit effort)
    for rest in rests {
      effort.count(costs.adding_a_wheel)
      proof one_wheel_more(smallest, rest)
      ways.push([smallest] + rest)
    }

    proof size_is_tried(ways, earlier, rests, product, count, sizes, at)
  }

  ways
}
