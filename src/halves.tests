import ./effort { TooLarge }

test "a product uses each wheel only as often as the drawer has it" {
  expect products(Drawer.parse([], ["2,3,5"]), 2, 99) == [6, 10, 15]
  expect products(Drawer.parse(["2"], ["3x2,5"]), 3, 99) == [8, 12, 18, 20, 30, 45]
  expect products(Drawer.parse([], ["2,3"]), 3, 99) == []
}

test "equal products are kept once, and too many are refused" {
  drawer = Drawer.parse([], ["2,3,4,6"])
  expect products(drawer, 2, 5) == [6, 8, 12, 18, 24]
  expect products(drawer, 2, 4) is none
}

test "up to four odd wheels don't count toward the limit" {
  expect products(Drawer.parse(["4,5"], ["2,3x2,4x5,7"]), 2, 3)
    == [6, 8, 9, 10, 12, 14, 15, 16, 20, 21, 25, 28, 35]
  expect products(Drawer.parse(["4,5"], ["2,3x2,4x5,7"]), 2, 2) is none
  expect products(Drawer.parse(["4,5"], [each("2,3x3,7", "7x5")]), 2, 3) is none
  expect products(Drawer.parse([], ["4-5x999,7"]), 2, 3) is none
}

test "too many halves aren't the same as too little effort" {
  drawer = Drawer.parse(["10-99"], [])
  var ample = Effort.unlimited(), slight = Effort(200_000)
  expect Halves.of(drawer, 3, 9999, edit ample) is none
  expect Halves.of(drawer, 3, 9999, edit slight) fails TooLarge {}
}

test "halves that it can't afford to list aren't taken to be too many" {
  var effort = Effort(each(100_000, 3_000_000, 10_000_000))
  expect Halves.of(Drawer.parse(["971-1000"], []), 6, 9_999_999, edit effort) fails TooLarge {}
}

type Small = Int where 1 <= it <= 12

test "adding wheels gives the products of a drawer that has them" (
  cut: [Small; 2],
  added: [Small; 4],
  count: StageCount,
) {
  sizes = cut.map(teeth => "{teeth}")
  tiers = Tiers.of(Drawer.parse(sizes, []), count, 999) else panic("there are few")
  expect tiers.products_with(added.map(teeth => Teeth(teeth)))
    == products(Drawer.parse(sizes, added.map(teeth => "{teeth}")), count, 999)
}

fn ways_to_make(product: Int, count: StageCount, sizes: [Teeth]) -> List<List<Teeth>> {
  var effort = Effort.unlimited()
  factorings(product, count, sizes.sorted(), edit effort)
}

test "the largest half fits, and can be factored" {
  largest = 1_000_000_000_000_000_000
  expect products(Drawer.parse(["{drawer.max_teeth}"], []), max_stages, 1) == [largest]
  expect ways_to_make(largest, max_stages, [999, 1000]) == [List.filled(max_stages, 1000)]
}

test "every factoring is found, once" {
  expect ways_to_make(36, 2, [2, 3, 4, 6, 9, 12]) == [[3, 12], [4, 9], [6, 6]]
  expect ways_to_make(24, 3, [2, 3, 4, 6]) == [[2, 2, 6], [2, 3, 4]]
  expect ways_to_make(35, 2, [2, 5]) == []
}

test "the least teeth for a product are those of wheels that are nearly alike" {
  expect least_teeth(36, 2) == 6 + 6 and least_teeth(37, 2) == 6 + 7
  expect least_teeth(1, max_stages) == max_stages
  expect least_teeth(1_000_000_000_000_000_000, max_stages) == max_stages * 1000
}

type Half = List<Teeth> where 1 <= it.size <= max_stages

fn least_teeth_for(half: [Teeth]) -> Int {
  var product = 1
  for teeth in half { product *= teeth }
  least_teeth(product, half.size)
}

test "no half has fewer teeth than the least for its product" (half: Half) {
  expect least_teeth_for(half) <= half.sum(teeth => Int(teeth))
}

test "a half whose wheels are within a tooth of each other has just the least" (half: Half) {
  even = half.map(teeth => Teeth(max(half[0] - teeth % 2, 1)))
  expect least_teeth_for(even) == even.sum(teeth => Int(teeth))
}
