// Makes the planets' lists of trains. Those from the whole drawer are kept, as every goal wants
// them.
import ./choices { Listing }
import ./drift
import ./effort { Effort }
import ./fraction { Fraction }
import ./halves { Halves, StageCount }
import ./limits { Budget }
import ./outcome { Stop }
import ./pairs { Score }
import ./plan { Orrery }
import ./stock { Stock }

// A length with more than `most_products` half trains isn't searched, and a list from the whole
// drawer has room for `first_room` trains.
pub type Catalog {
  pub readonly orrery: read Orrery,
  pub readonly most_stages: StageCount,
  pub readonly most_products: Size,
  pub readonly first_room: Size,
  pub readonly whole: Stock,
  halves: Map<StageCount, Halves?> = Map(),
  listings: Map<(Size, StageCount), Frozen<Listing>> = Map(),
}

pub fn Catalog.new(
  orrery: Orrery,
  most_stages: StageCount,
  most_products: Size,
  first_room: Size,
) -> Catalog {
  Catalog { orrery, most_stages, most_products, first_room, whole: Stock(orrery.drawer) }
}

pub fn Catalog.target(self, planet: Size) -> read Fraction { @orrery.planets[planet].target.ratio }

pub fn Catalog.qualifying_bar(self, planet: Size) -> Score {
  Score.just_above(drift.tolerance(@orrery.planets[planet].target, @orrery.years))
}

// The best of the planet's qualifying trains of this length, from the whole drawer. If the length
// is too large to search, the list stops before its first train.
pub fn Catalog.listing(
  edit self,
  planet: Size,
  stage_count: StageCount,
  edit budget: Budget,
) -> Frozen<Listing> {
  if @listings.get((planet, stage_count)) is some(known) { return known }
  if not @halves.has(stage_count) { @add_halves(stage_count, edit budget) }

  var listing = Listing { choices: [], horizon: Score.just_below(Fraction(0, 1)) }
  if @halves[stage_count] is some(found) {
    bar = @qualifying_bar(planet)
    listing = Listing.of(found, @whole, @target(planet), bar, @first_room, edit budget.effort)
  }

  @listings.get_or_insert((planet, stage_count), Frozen.of(listing))
}

// A list from the whole drawer that has been made already.
pub fn Catalog.listed(self, planet: Size, stage_count: StageCount) -> read Listing {
  @listings[(planet, stage_count)]
}

// They're only paid for once they're known not to be too many, so that a length which is too large
// never passes for a want of effort.
fn Catalog.add_halves(edit self, stage_count: StageCount, edit budget: Budget) {
  var credit = Effort.unlimited()
  @halves[stage_count] = Halves.of(@whole.drawer(), stage_count, @most_products, edit credit)
  if @halves[stage_count] is not none and budget.pays_for_halves {
    budget.effort.spend(credit.spent_since(Effort.unlimited()))
  }
}

// The stop for a search that has grown too large. It never learned whether a length with too many
// half trains would have mattered, so any that it listed counts.
pub fn Catalog.reason_to_give_up(self) -> Stop {
  if @halves.any((_, found) => found is none) { :both } else { :too_large }
}

// How many products a length that has been listed has, or none if it's too large to search.
pub fn Catalog.product_count(self, stage_count: StageCount) -> Size? {
  @halves[stage_count]?.products.size
}

// A fresh list from just the wheels in `stock`, for a length that isn't too large.
pub fn Catalog.listing_from(
  self,
  stock: Stock,
  planet: Size,
  stage_count: StageCount,
  bar: Score,
  room: Size,
  edit effort: Effort,
) -> Frozen<Listing> {
  found = Halves.of(stock.drawer(), stage_count, @most_products, edit effort)
    else panic("part of the drawer has no more halves than all of it")
  Frozen.of(Listing.of(found, stock, @target(planet), bar, room, edit effort))
}
