part of halves

// ## Listing the products

// Whether the half is made of the sizes that are `done`, and up to `used` wheels of one more.
spec fn is_within(half: [Teeth], done: [Teeth], teeth: Teeth, used: Int) -> Bool {
  every wheel in half {
    done.has(wheel) or (wheel == teeth and half.count(other => other == teeth) <= used)
  }
}

// How far `products` has got: it has added the sizes that are `done`, and `used` of `teeth`.
// Between sizes, `used` is 0 and `teeth` is 1, though any size would do.
spec data Progress { drawer: Drawer, done: List<Teeth>, teeth: Teeth, used: Int }

spec fn Progress.is_listed(self, products: [Int], count: Int) -> Bool {
  opaque
  every half: List<Teeth> {
    if half.size == count and @drawer.covers(half) and is_within(half, @done, @teeth, @used) {
      products.has(product_of(half))
    }
  }
}

spec fn has_added(
  by_count: [List<Int>],
  drawer: Drawer,
  done: [Teeth],
  teeth: Teeth,
  used: Int,
) -> Bool {
  every n, products in by_count {
    Progress { drawer, done, teeth, used }.is_listed(products, n)
  }
}

spec fn is_orderly(by_count: [List<Int>]) -> Bool {
  every n, products in by_count { are_products(products, n) }
}

spec fn merges(merged: [Int], known: [Int], shorter: [Int], teeth: Teeth) -> Bool {
  opaque
  (every product in known { merged.has(product) })
    and every factor in shorter { merged.has(factor * teeth) }
}

proof fn product_without(wheels: [Teeth], at: Int) {
  require 0 <= at < wheels.size
  claim product_of(wheels) == product_of(wheels.without(at)) * wheels[at]

  last = wheels.size - 1
  if at < last { product_without(wheels[..last], at) }
}

pub proof fn order_keeps_product(a: [Teeth], b: [Teeth]) {
  require is_permutation(a, b)
  claim product_of(a) == product_of(b)
  decreases a.size

  if a.size > 0 {
    if b.find(a[0]) is some(at) {
      product_without(a, 0)
      order_keeps_product(a.without(0), b.without(at))
    }
  }
}

// A half that has the new size is a shorter half, and one wheel of that size.
proof fn merging_adds_a_wheel(
  merged: [Int],
  known: [Int],
  shorter: [Int],
  count: Int,
  before: Progress,
  used: Int,
) {
  require merges(merged, known, shorter, before.teeth), before.is_listed(known, count)
  require Progress { ..before, used }.is_listed(shorter, count - 1), before.used >= 0
  claim Progress { ..before, used: used + 1 }.is_listed(merged, count)

  teeth = before.teeth
  prove every half: List<Teeth> {
    if half.size == count
        and before.drawer.covers(half)
        and is_within(half, before.done, teeth, used + 1) {
      merged.has(product_of(half))
    }
  } by {
    if half.find(teeth) is some(at) {
      rest = half.without(at)
      product_without(half, at)
      before.drawer.covers_fewer(half, rest)
      prove shorter.has(product_of(rest))
    }
  }
}

proof fn nothing_is_added_yet(by_count: [List<Int>], drawer: Drawer) {
  require by_count.size > 0, by_count[0] == [1]
  claim has_added(by_count, drawer, [], 1, 0)
}

// It makes no difference which size is next, until one of them is used.
proof fn size_is_begun(by_count: [List<Int>], drawer: Drawer, done: [Teeth], teeth: Teeth) {
  require has_added(by_count, drawer, done, 1, 0)
  claim has_added(by_count, drawer, done, teeth, 0)
}

proof fn one_is_added(
  after: [List<Int>],
  before: [List<Int>],
  drawer: Drawer,
  done: [Teeth],
  teeth: Teeth,
  used: Int,
) {
  require after.size == before.size, after.size > 0, after[0] == [1], used >= 0
  require every n in 1..after.size { merges(after[n], before[n], before[n - 1], teeth) }
  require has_added(before, drawer, done, teeth, used)
  claim has_added(after, drawer, done, teeth, used + 1)

  prove every n in 1..after.size {
    Progress { drawer, done, teeth, used: used + 1 }.is_listed(after[n], n)
  } by {
    merging_adds_a_wheel(
      after[n],
      before[n],
      before[n - 1],
      n,
      Progress { drawer, done, teeth, used },
      used,
    )
  }
}

proof fn plenty_are_added(
  after: [List<Int>],
  before: [List<Int>],
  drawer: Drawer,
  done: [Teeth],
  teeth: Teeth,
  count: Int,
) {
  require after.size == before.size, 0 <= count < after.size, after[0] == [1]
  require every n in 1..after.size { merges(after[n], before[n], after[n - 1], teeth) }
  require has_added(before, drawer, done, teeth, 0)
  claim every n in 0..=count {
    Progress { drawer, done, teeth, used: n }.is_listed(after[n], n)
  }

  progress = Progress { drawer, done, teeth, used: 0 }
  if count > 0 {
    plenty_are_added(after, before, drawer, done, teeth, count - 1)
    merging_adds_a_wheel(after[count], before[count], after[count - 1], count, progress, count - 1)
  }
}

// No half has more wheels of a size than it has in all, or than the drawer has.
proof fn size_is_done(products: [Int], count: Int, progress: Progress) {
  require progress.is_listed(products, count)
  require 0 <= progress.used <= max_stages
  require progress.used >= count
    or not progress.drawer.can_supply_count(progress.teeth, progress.used + 1)
  claim Progress {
    drawer: progress.drawer,
    done: progress.done + [progress.teeth],
    teeth: 1,
    used: 0,
  }.is_listed(products, count)

  prove every half: List<Teeth> {
    if half.size == count
        and progress.drawer.covers(half)
        and is_within(half, progress.done + [progress.teeth], 1, 0) {
      is_within(half, progress.done, progress.teeth, progress.used)
    }
  }
}

proof fn every_size_is_done(products: [Int], count: Int, drawer: Drawer, sizes: [Teeth]) {
  require Progress { drawer, done: sizes, teeth: 1, used: 0 }.is_listed(products, count),
    every teeth: Teeth {
      if drawer.can_supply_count(teeth, 1) { sizes.has(teeth) }
    }

  claim has_every_half(products, drawer, count)
}

proof fn products_are_few(products: [Int], count: Int) {
  require are_products(products, count)
  claim products.size <= max_teeth.power(count)

  prove every at, product in products { product > at }
}

// ## Factoring

// Whether each factoring that starts with one of the first `tried` sizes is among the ways.
spec fn has_factorings(
  ways: [List<Teeth>],
  product: Int,
  count: Int,
  sizes: [Teeth],
  tried: Int,
) -> Bool {
  opaque
  every half: List<Teeth> {
    if is_factoring(half, product, count, sizes) and half.size > 0 and sizes[..tried].has(half[0]) {
      ways.has(half)
    }
  }
}

proof fn one_wheel_more(smallest: Teeth, rest: [Teeth]) {
  claim product_of([smallest] + rest) == smallest * product_of(rest)
}

proof fn product_is_at_least(wheels: [Teeth], smallest: Teeth) {
  require every wheel in wheels { smallest <= wheel }
  claim Int(smallest).power(wheels.size) <= product_of(wheels)

  if wheels.last() is some(last) { product_is_at_least(wheels[..wheels.size - 1], smallest) }
}

proof fn product_is_at_most(wheels: [Teeth], largest: Teeth) {
  require every wheel in wheels { wheel <= largest }
  claim product_of(wheels) <= Int(largest).power(wheels.size)

  if wheels.last() is some(last) { product_is_at_most(wheels[..wheels.size - 1], largest) }
}

proof fn factoring_splits(half: [Teeth], product: Int, count: Int, sizes: [Teeth], at: Int) {
  require is_factoring(half, product, count, sizes), is_rising(sizes), count > 0
  require 0 <= at < sizes.size, half[0] == sizes[at]
  claim product % sizes[at] == 0
    and is_factoring(half[1..], product / sizes[at], count - 1, sizes[at..])

  one_wheel_more(half[0], half[1..])
}

proof fn size_is_tried(
  ways: [List<Teeth>],
  earlier: [List<Teeth>],
  rests: [List<Teeth>],
  product: Int,
  count: Int,
  sizes: [Teeth],
  at: Int,
) {
  require is_rising(sizes), count > 0, 0 <= at < sizes.size
  require has_factorings(earlier, product, count, sizes, at)
  require every way in earlier { ways.has(way) }
  require every rest in rests { ways.has([sizes[at]] + rest) }
  require product % sizes[at] != 0
    or has_every_factoring(rests, product / sizes[at], count - 1, sizes[at..])
  claim has_factorings(ways, product, count, sizes, at + 1)

  prove every half: List<Teeth> {
    if is_factoring(half, product, count, sizes) and half[0] == sizes[at] { ways.has(half) }
  } by {
    factoring_splits(half, product, count, sizes, at)
  }
}

proof fn later_sizes_are_too_large(
  ways: [List<Teeth>],
  product: Int,
  count: Int,
  sizes: [Teeth],
  at: Int,
) {
  require is_rising(sizes), count > 0, 0 <= at < sizes.size
  require has_factorings(ways, product, count, sizes, at), Int(sizes[at]).power(count) > product
  claim has_every_factoring(ways, product, count, sizes)

  prove every half: List<Teeth> {
    if is_factoring(half, product, count, sizes) { sizes[..at].has(half[0]) }
  } by {
    if sizes[at] <= half[0] { product_is_at_least(half, sizes[at]) }
  }
}

proof fn all_sizes_are_too_small(ways: [List<Teeth>], product: Int, count: Int, sizes: [Teeth]) {
  require is_rising(sizes), count > 0, sizes.size > 0
  require Int(sizes[sizes.size - 1]).power(count) < product
  claim has_every_factoring(ways, product, count, sizes)

  prove every half: List<Teeth> { not is_factoring(half, product, count, sizes) } by {
    if is_factoring(half, product, count, sizes) { product_is_at_most(half, sizes[sizes.size - 1]) }
  }
}
