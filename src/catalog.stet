// Makes the planets' lists of trains. Those from the whole drawer are kept, as every goal wants
// them.
import ./choices { Halves, Listing }
import ./drift
import ./effort { Effort, endless }
import ./fraction { Fraction }
import ./halves { StageCount }
import ./outcome { Stop }
import ./pairs { Score }
import ./plan { Orrery }
import ./search
import ./stock { Stock }

// Only tests change these.
pub data Limits {
  effort: Size = 30_000_000_000,
  head_start: Size = 500_000_000,  // What backtracking gets before a few odd wheels are dealt.
  products: Size = search.max_products,  // A length with more half trains isn't searched.
  first_room: Size = 4096,  // How many trains are listed from the whole drawer.
  most_room: Size = 1 << 19,  // No list is longer, which bounds the memory.
  patience: Size = 4_000_000,  // The effort that branches may take before lists are filled out.
}

pub type Catalog {
  pub readonly orrery: read Orrery,
  pub readonly limits: Limits,
  pub readonly whole: Stock,
  halves: Map<StageCount, Halves?> = Map(),
  listings: Map<(Size, StageCount), Frozen<Listing>> = Map(),
}

pub fn Catalog.new(orrery: Orrery, limits: Limits) -> Catalog {
  Catalog { orrery, limits, whole: Stock(orrery.drawer) }
}

pub fn Catalog.target(self, planet: Size) -> read Fraction { @orrery.planets[planet].target.ratio }

pub fn Catalog.qualifying_bar(self, planet: Size) -> Score {
  Score.just_above(drift.tolerance(@orrery.planets[planet].target, @orrery.years))
}

// The best of the planet's qualifying trains of this length, from the whole drawer. If the length
// is too large to search, the list stops before its first train.
pub fn Catalog.listing(
  edit self,
  planet: Size,
  stage_count: StageCount,
  edit effort: Effort,
) -> Frozen<Listing> {
  if @listings.get((planet, stage_count)) is some(known) { return known }
  if not @halves.has(stage_count) { @add_halves(stage_count, edit effort) }

  var listing = Listing { choices: [], horizon: Score.just_below(Fraction(0, 1)) }
  if @halves[stage_count] is some(found) {
    listing =
      found.list(@whole, @target(planet), @qualifying_bar(planet), @limits.first_room, edit effort)
  }

  @listings.get_or_insert((planet, stage_count), Frozen.of(listing))
}

// A list from the whole drawer that has been made already.
pub fn Catalog.listed(self, planet: Size, stage_count: StageCount) -> read Listing {
  @listings[(planet, stage_count)]
}

// They're only paid for once they're known not to be too many, so that a length which is too large
// never passes for a want of effort. A drawer that's mostly cut gets them free, as they could take
// all of its head start.
fn Catalog.add_halves(edit self, stage_count: StageCount, edit effort: Effort) {
  var credit = Effort(endless)
  @halves[stage_count] = Halves.of(@whole, stage_count, @limits.products, edit credit)
  if @halves[stage_count] is not none and not @orrery.drawer.is_mostly_cut() {
    effort.spend(endless - credit.left)
  }
}

// The stop for a search that has grown too large. It never learned whether a length with too many
// half trains would have mattered, so any that it listed counts.
pub fn Catalog.reason_to_give_up(self) -> Stop {
  if @halves.any((_, found) => found is none) { :both } else { :too_large }
}

// How many products a length that has been listed has, or none if it's too large to search.
pub fn Catalog.product_count(self, stage_count: StageCount) -> Size? {
  @halves[stage_count]?.products.size
}

// A fresh list from just the wheels in `stock`, for a length that isn't too large.
pub fn Catalog.listing_from(
  self,
  stock: Stock,
  planet: Size,
  stage_count: StageCount,
  bar: Score,
  room: Size,
  edit effort: Effort,
) -> Frozen<Listing> {
  found = Halves.of(stock, stage_count, @limits.products, edit effort)
    else panic("part of the drawer has no more halves than all of it")
  Frozen.of(found.list(stock, @target(planet), bar, room, edit effort))
}
