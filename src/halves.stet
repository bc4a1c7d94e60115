// Half trains. A train's ratio is the product of its drivers over the product of its driven wheels,
// so each of those two sets is a half. Many halves have the same product, so the search keeps only
// the products, and factors the few that it wants back into wheels.
import ./drawer { Drawer, Teeth }

// A half has one wheel for each stage. With more than six, its product might not fit in an Int.
pub const max_stages = 6
pub type StageCount = Int where 1 <= it <= max_stages

// Returns each product of `count` wheels that the drawer can supply together, once and in rising
// order, or none if there are more than `limit`.
pub fn products(drawer: Drawer, count: StageCount, limit: Size) -> List<Int>? {
  // by_count[n] has the products of n of the wheels that have been added so far.
  var by_count = List.filled(count + 1, List<Int>())
  by_count[0].push(1)

  for teeth in drawer.sizes() {
    if drawer.can_supply_count(teeth, count) {
      // Going up builds on products that already have this wheel, so it's used again and again.
      for n in 0..count {
        by_count[n + 1] = with_multiples(by_count[n + 1], by_count[n], teeth)
      }
    } else {
      // Going down doesn't, so each pass adds one wheel.
      for used in 1..count {
        if not drawer.can_supply_count(teeth, used) { break }
        for n in reverse 0..count {
          by_count[n + 1] = with_multiples(by_count[n + 1], by_count[n], teeth)
        }
      }
    }

    if by_count[count].size > limit { return none }
  }

  by_count.pop()
}

// Merges `known` with each of `shorter` times `teeth`. All three lists rise, with no repeats.
fn with_multiples(known: [Int], shorter: [Int], teeth: Teeth) -> List<Int> {
  var merged = List<Int>(), next = 0
  merged.reserve(known.size + shorter.size)
  for factor in shorter {
    product = factor * teeth
    while next < known.size and known[next] < product {
      merged.push(known[next])
      next += 1
    }

    if known.get(next) != product { merged.push(product) }
  }

  merged.extend(known[next..])
  merged
}

// Returns each way to write `product` with `count` of the rising `sizes`, which may repeat. The
// wheels of each way are in rising order.
pub fn factorings(product: Int, count: StageCount, sizes: [Teeth]) -> List<List<Teeth>> {
  var ways = List<List<Teeth>>()
  if count == 1 {
    at = sizes.partition_point(teeth => teeth < product)
    if sizes.get(at) is some(teeth) and teeth == product { ways.push([teeth]) }
    return ways
  }

  for at, smallest in sizes {
    if Int(smallest).pow(count) > product { break }
    if product % smallest != 0 { continue }
    for rest in factorings(product / smallest, count - 1, sizes[at..]) {
      ways.push([smallest] + rest)
    }
  }

  ways
}
