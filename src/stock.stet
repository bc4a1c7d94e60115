// What's left in the drawer while it's being shared out, in a form that's quick to take from.
import ./drawer { Drawer, Teeth, is_rising, max_teeth }
import ./halves { max_stages }
import ./plan { max_planets }

// No plan has more wheels than this.
pub const plenty = max_planets * (2 * max_stages + 1)

// `left` counts the wheels by their size, and `sizes` are the drawer's, including those that have
// run out.
pub type Stock { left: List<Int>, sizes: List<Teeth>, cuttable: Frozen<Set<Teeth>> }
  claim is_rising(@sizes)

// Whatever a plan takes from this many wheels of a size, there's still plenty. So that's as many as
// are worth cutting, or worth counting.
const ample = 2 * plenty

pub fn Stock.new(drawer: Drawer) -> Stock {
  var left = List.filled(max_teeth + 1, 0)
  for teeth, held in drawer.owned { left[teeth] = min(held, ample) }
  for teeth in drawer.cuttable { left[teeth] = ample }
  Stock { left, sizes: drawer.sizes(), cuttable: Frozen.of(drawer.cuttable) }
}

pub fn Stock.wheel_count(self) -> Int { @left.sum() }

pub fn Stock.sizes_left(self) -> List<Teeth> {
  claim is_rising(result)

  @sizes.filter(teeth => @left[teeth] > 0)
}

pub fn Stock.drawer(self) -> Drawer {
  var drawer = Drawer {}
  for teeth in @sizes_left() {
    if @cuttable.has(teeth) {
      drawer.cuttable.add(teeth)
    } else {
      drawer.owned[teeth] = Size(@left[teeth])
    }
  }

  drawer
}

// Whether all of these can be had at once. Wheels of one size have to be next to each other.
pub fn Stock.has(self, wheels: [Teeth]) -> Bool {
  var previous = 0, needed = 0
  for teeth in wheels {
    needed = if teeth == previous { needed + 1 } else { 1 }
    if @left[teeth] < needed { return false }
    previous = teeth
  }

  true
}

// Whether taking these leaves all that any other planet could want.
pub fn Stock.has_plenty(self, wheels: [Teeth]) -> Bool { @scarce(wheels).is_empty() }

// Those of the wheels that another planet could be left short of.
pub fn Stock.scarce(self, wheels: [Teeth]) -> List<Teeth> {
  wheels.filter(teeth => @left[teeth] < plenty)
}

pub fn Stock.remove(edit self, wheels: [Teeth]) {
  for teeth in wheels { @left[teeth] -= 1 }
}

pub fn Stock.put_back(edit self, wheels: [Teeth]) {
  for teeth in wheels { @left[teeth] += 1 }
}

// The smallest wheels that are left, in rising order.
pub fn Stock.smallest(self, count: Int) -> List<Teeth> {
  var wheels = List<Teeth>()
  for teeth in @sizes {
    if wheels.size == count { break }
    wheels.grow_by(min(@left[teeth], count - wheels.size), teeth)
  }

  wheels
}

// The largest wheels that are left, in falling order.
pub fn Stock.largest(self, count: Int) -> List<Teeth> {
  var wheels = List<Teeth>()
  for teeth in reverse @sizes {
    if wheels.size == count { break }
    wheels.grow_by(min(@left[teeth], count - wheels.size), teeth)
  }

  wheels
}

test "owned wheels run out, and those that can be cut don't" {
  var stock = Stock(Drawer.parse(["30"], ["10,20x2,30"]))
  expect stock.has([10, 20, 20, 30, 30]) and not stock.has([10, 10]) and not stock.has([11])
  expect stock.smallest(5) == [10, 20, 20, 30, 30] and stock.largest(2) == [30, 30]

  stock.remove([10, 20] + List.filled(plenty, 30))
  expect stock.smallest(2) == [20, 30] and stock.drawer() == Drawer.parse(["30"], ["20"])
  expect stock.has_plenty([30]) and stock.scarce([20, 30]) == [20]

  stock.put_back([20])
  expect stock.has([20, 20])
}
