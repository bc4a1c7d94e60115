// The wheels that the builder can cut or already owns, and how they're written on the command line.

part proofs/drawer

// Six wheels of this size multiply to 10^18, so a half train's product fits in an Int.
pub const max_teeth = 1000
pub type Teeth = Int where 1 <= it <= max_teeth

pub fn teeth_in(wheels: [Teeth]) -> Int {
  claim 0 <= result <= max_teeth * wheels.size

  wheels.sum(teeth => Int(teeth))
}

pub data Drawer {
  cuttable: Set<Teeth> = Set(),     // There's no limit to how many of these can be made.
  owned: Map<Teeth, Size> = Map(),  // How many there are of each.
}

// Whether a train may have `count` wheels of this size.
pub fn Drawer.can_supply_count(self, teeth: Teeth, count: Int) -> Bool {
  @cuttable.has(teeth) or count <= (@owned.get(teeth) else 0)
}

// Whether all of these wheels can be had at once.
pub fn Drawer.can_supply(self, wheels: [Teeth]) -> Bool {
  claim result == @covers(wheels)

  wheels.all(teeth => @can_supply_count(teeth, wheels.count(wheel => wheel == teeth)))
}

// Each size is either one that can be cut, or is used no more often than it's owned.
pub spec fn Drawer.covers(self, wheels: [Teeth]) -> Bool {
  every teeth in wheels {
    @cuttable.has(teeth)
      or (@owned.get(teeth) is some(held) and wheels.count(wheel => wheel == teeth) <= held)
  }
}

// Whether there's a wheel of this size left, once those `in_use` have been taken.
pub spec fn Drawer.can_spare(self, teeth: Teeth, in_use: [Teeth]) -> Bool {
  @cuttable.has(teeth) or in_use.count(wheel => wheel == teeth) < (@owned.get(teeth) else 0)
}

// Whether there are this many wheels, of any sizes.
pub fn Drawer.has_at_least(self, count: Int) -> Bool {
  claim result == @holds(count)

  @cuttable.size > 0 or @owned.values().sum(held => i128(held)) >= count
}

pub spec fn Drawer.holds(self, count: Int) -> Bool {
  @cuttable.size > 0 or @owned.entry_list().sum(entry => entry.value) >= count
}

// An owned wheel is odd if its size can't be cut.
const few_odd_wheels = 4

// Whether there are sizes to cut, and only a few odd wheels beside them.
pub fn Drawer.is_mostly_cut(self) -> Bool {
  odd = @owned.entry_list().filter(entry => not @cuttable.has(entry.key))
  @cuttable.size > 0 and odd.sum(entry => i128(entry.value)) <= few_odd_wheels
}

// The sizes whose half trains count toward a search's limit. A few odd wheels don't, so that owning
// them never costs the builder a length.
pub fn Drawer.counted_sizes(self) -> List<Teeth> {
  if @is_mostly_cut() { @sizes().filter(teeth => @cuttable.has(teeth)) } else { @sizes() }
}

// Each odd wheel of a drawer that's mostly cut, smallest first.
pub fn Drawer.odd_wheels(self) -> List<Teeth> {
  require @is_mostly_cut()

  odd = @sizes().filter(teeth => not @cuttable.has(teeth))
  odd.flat_map(teeth => List.filled(@owned[teeth], teeth))
}

// Returns each size that can be had, smallest first.
pub fn Drawer.sizes(self) -> List<Teeth> {
  claim @has_sizes(result)

  var sizes = List<Teeth>()
  for teeth in 1..max_teeth + 1 {
    invariant is_rising(sizes) and every size in sizes { size < teeth }

    if @can_supply_count(teeth, 1) { sizes.push(teeth) }
  }

  sizes
}

// Whether every size that can be had is among these, and they rise.
pub spec fn Drawer.has_sizes(self, sizes: [Teeth]) -> Bool {
  is_rising(sizes) and every teeth: Teeth {
    if @can_supply_count(teeth, 1) { sizes.has(teeth) }
  }
}

pub spec fn is_rising(wheels: [Teeth]) -> Bool {
  every j in 0..wheels.size {
    every i in 0..j { wheels[i] <= wheels[j] }
  }
}

pub table Problem | message: Str {
  bad_teeth       | "a tooth count is a whole number from 1 to 1000"
  backward_range  | "a range starts with its smaller end"
  bad_count       | "the count after x is a whole number, and at least 1"
  count_first     | "the size comes first, as in 48x2 for two wheels of 48 teeth"
  too_many        | "that's more wheels than can be counted"
  counted_cut     | "wheels that you can cut have no count, so list these after --own"
}

pub data BadEntry { entry: Text, problem: Problem }

// Each text is a list such as "12-60,127". An owned entry may have a count, as in "48x2", and
// entries for the same size add up.
pub fn Drawer.parse(cut: [Text], own: [Text]) -> Drawer {
  var drawer = Drawer {}
  for entry in entries(cut) {
    drawer.add_cuttable(entry) catch problem { fail BadEntry { entry, problem } }
  }

  for entry in entries(own) {
    drawer.add_owned(entry) catch problem { fail BadEntry { entry, problem } }
  }

  drawer
}

fn entries(lists: [Text]) -> List<Text> {
  lists.flat_map(list => list.split(',').map(entry => "{entry.trim()}"))
}

fn Drawer.add_cuttable(edit self, entry: Str) {
  if entry.has('x') { fail Problem.counted_cut }
  (low, high) = parse_range(entry)
  for teeth in low..=high { @cuttable.add(teeth) }
}

// If only the number after the x is this large, as in "2x48", that one was meant as the size.
const least_likely_teeth = 6

fn Drawer.add_owned(edit self, entry: Str) {
  (range, digits) = entry.cut('x')
  (low, high) = parse_range(range)
  count = (digits else "1").parse_digits(10) else fail Problem.bad_count
  if count == 0 { fail Problem.bad_count }
  if not range.has('-') and low < least_likely_teeth and count >= least_likely_teeth {
    fail Problem.count_first
  }

  added = Size.of(count) else fail Problem.too_many
  for teeth in low..=high {
    edit held = @owned.get_or_insert(teeth, 0)
    held = Size.of(held + added) else fail Problem.too_many
  }
}

// A single size is a range with both ends the same.
fn parse_range(text: Str) -> (Teeth, Teeth) {
  (first, last) = text.cut('-')
  low = parse_teeth(first)
  high = parse_teeth(last else first)
  if low > high { fail Problem.backward_range }
  (low, high)
}

fn parse_teeth(text: Str) -> Teeth {
  number = text.parse_digits(10) else fail Problem.bad_teeth
  Teeth.of(number) else fail Problem.bad_teeth
}
