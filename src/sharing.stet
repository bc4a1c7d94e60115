// Shares the drawer out, by backtracking. It looks for any trains that meet a goal together.
//
// Each planet is tried at one length before the next. So if a planet is given a train, it couldn't
// have met the goal with a shorter one, made from its own wheels and spare ones.
import ./assemble { total }
import ./choices { Choice, Halves, Listing }
import ./drift
import ./effort { Effort, TooLarge }
import ./fraction { Fraction }
import ./halves { StageCount }
import ./pairs { Score, Scored }
import ./plan { Orrery }
import ./search
import ./steepness { Demand }
import ./stock { Stock }
import ./train { Train }

// `first_room` is how many of a planet's trains are listed at first, for each length. If that's too
// few, the list is made longer, up to `most_room`, which bounds the memory. `patience` is the
// effort that a planet's branches may take before the other planets' lists are filled out.
pub data Limits {
  effort: Size = 30_000_000_000,
  products: Size = search.max_products,
  first_room: Size = 4096,
  most_room: Size = 1 << 19,
  patience: Size = 4_000_000,
}

// A planet, by its place in the orrery, and the trains that will do for it.
pub data Wish { planet: Size, least_stages: StageCount, from: Score, below: Score }

// `most_teeth` may only be set once `most_wheels` is the fewest possible, and each wish is for just
// one miss.
pub data Goal { wishes: List<Wish>, most_wheels: Int, most_teeth: Int? = none }

// `unknown` means that there's none, unless it has a length that's too large to search.
pub type Answer = found(List<Train>) | impossible | unknown

// A planet that has no train yet, and the length that it's being tried at. `usable` has the places
// in the listing of the trains that the stock can still supply. `has_all` says there are no others.
type Seat {
  wish: Size,
  stage_count: StageCount,
  listing: Frozen<Listing>,
  usable: List<Size>,
  has_all: Bool,
}

// `halves` and `listings` are for the whole drawer, and are kept from one goal to the next.
pub type Sharer {
  orrery: read Orrery,
  most_stages: StageCount,
  limits: Limits,
  pub effort: Effort,
  whole: Stock,
  halves: Map<StageCount, Halves?> = Map(),
  listings: Map<(Size, StageCount), Frozen<Listing>> = Map(),
  goal: Goal = Goal { wishes: [], most_wheels: 0 },
  steepness: List<F64> = [],
  kinds: List<Size> = [],
  stock: Stock,
  chosen: List<Choice?> = [],
  has_skipped: Bool = false,
}

pub fn Sharer.new(orrery: Orrery, most_stages: StageCount, limits: Limits) -> Sharer {
  whole = Stock(orrery.drawer)
  Sharer { orrery, most_stages, limits, effort: Effort(limits.effort), whole, stock: whole }
}

// The goal that any qualifying trains meet.
pub fn Sharer.loosest_goal(self) -> Goal {
  wishes = List.filled_by(@orrery.planets.size, planet => Wish {
    planet,
    least_stages: 1,
    from: Score.just_below(Fraction(0, 1)),
    below: @qualifying_bar(planet),
  })

  Goal { wishes, most_wheels: min(@whole.wheel_count(), stock.plenty) }
}

fn Sharer.qualifying_bar(self, planet: Size) -> Score {
  Score.just_above(drift.tolerance(@orrery.planets[planet].target, @orrery.years))
}

// The trains are in the order of the wishes.
pub fn Sharer.find(edit self, goal: Goal) -> Answer fails TooLarge {
  @goal = goal
  @steepness = goal.wishes.map(
    wish => steepness.least(@orrery.planets[wish.planet].target.ratio, wish.below.miss)
  )
  asked = goal.wishes.map(wish => {
    planet = @orrery.planets[wish.planet]
    (planet.target.ratio, planet.direction, wish.from, wish.below)
  })

  @kinds = asked.map(kind => asked.find(kind) else panic("it's in the list"))
  @stock = @whole
  @chosen = List.filled(goal.wishes.size, none)
  @has_skipped = false

  seats = List.filled_by(goal.wishes.size, at => @seat(at, goal.wishes[at].least_stages))
  spare = goal.most_wheels - seats.sum(seat => @wheel_count(seat.wish, seat.stage_count))
  if spare >= 0 and @share(seats, spare) { return :found(@trains()) }
  if @has_skipped { :unknown } else { :impossible }
}

// Chooses a train for each seat. Longer trains may add up to `spare` wheels between them.
fn Sharer.share(edit self, take seats: List<Seat>, take spare: Int) -> Bool fails TooLarge {
  loop {
    @effort.spend(500)
    if not @lengthen_empty(edit seats, edit spare) { return false }
    if @goal.most_teeth is some(most) and @least_teeth(seats, spare) > most { return false }

    // The planet with the fewest choices goes first, since it's the likeliest to run out.
    at = seats.find_min_by(seat => (not seat.has_all, seat.usable.size)) else return true
    seat = seats.remove(at)
    as_it_is = Demand { ..@demand(seat), more_stages: 0 }
    if steepness.might_meet(@stock, seats.map(other => @demand(other)) + [as_it_is], spare)
        and @try_length(seat, seats, spare) is some(is_shared) {
      return is_shared
    }

    seats.insert(at, seat)
    for edit other in seats {
      if @are_twins(seat, other) { other = Seat { ..other, usable: [], has_all: true } }
    }
  }
}

// Moves each seat that has no train left on to a length that may. Returns false if one can't be.
fn Sharer.lengthen_empty(edit self, edit seats: [Seat], edit spare: Int) -> Bool {
  for edit seat in seats {
    while seat.has_all and seat.usable.is_empty() {
      if not @can_lengthen(seat, spare) { return false }
      spare -= @extra_wheels(seat)
      seat = @narrowed(@seat(seat.wish, seat.stage_count + 1))
    }
  }

  true
}

fn Sharer.can_lengthen(self, seat: Seat, spare: Int) -> Bool {
  seat.stage_count < @most_stages and @extra_wheels(seat) <= spare
}

// Tries every train of the seat's length. Returns whether the drawer could be shared, or none if
// that's still open for a longer train.
fn Sharer.try_length(edit self, take seat: Seat, take others: List<Seat>, spare: Int) -> Bool?
    fails TooLarge {
  var bar = copy @goal.wishes[seat.wish].below, room = min(8, @limits.first_room)
  if @goal.most_teeth is some(most) { bar.teeth = most - @least_teeth(others, spare) + 1 }

  start = @effort.left
  var patience = @limits.patience
  loop {
    for at in seat.usable {
      choice = seat.listing.choices[at]
      if not choice.score.is_below(bar) { return none }
      if @try_choice(seat, choice, others, spare) { return true }

      // That left the others all that they could want, so no other train would help them.
      if @stock.has_plenty(choice.item.wheels) { return false }

      if start - @effort.left > patience {
        @fill_out(edit others, start - @effort.left)
        patience = 4 * (start - @effort.left)
      }
    }

    if seat.has_all or seat.listing.has_all_below(bar) { return none }
    if @halves[seat.stage_count] is none {
      @has_skipped = true
      return false
    }

    if room == @limits.most_room { fail TooLarge {} }
    room = min(8 * max(room, seat.usable.size), @limits.most_room)
    seat = @relisted(seat, bar, room)
  }
}

// A list that was cut short has to be made again in every branch that empties it. So once some
// branches have taken `spent`, a part as much goes on longer lists for the rest to share.
fn Sharer.fill_out(edit self, edit seats: [Seat], spent: Int) {
  room = min(spent / 20_000 / (seats.count(seat => not seat.has_all) + 1), @limits.most_room / 8)
  for edit seat in seats {
    is_affordable = @halves[seat.stage_count] is some(whole) and 50 * whole.products.size < spent
    if is_affordable and not seat.has_all and 4 * seat.usable.size < room {
      seat = @relisted(seat, copy @goal.wishes[seat.wish].below, room)
    }
  }
}

fn Sharer.try_choice(
  edit self,
  seat: Seat,
  choice: Scored<Choice>,
  others: [Seat],
  spare: Int,
) -> Bool fails TooLarge {
  @effort.spend(1000)
  @stock.remove(choice.item.wheels)
  @chosen[seat.wish] = choice.item
  if steepness.might_meet(@stock, others.map(other => @demand(other)), spare) {
    var seats = others.map(other => @narrowed(other))
    for edit other in seats {
      if @are_twins(seat, other) { other.drop_below(choice.score) }
    }

    if @share(seats, spare) { return true }
  }

  @chosen[seat.wish] = none
  @stock.put_back(choice.item.wheels)
  false
}

// Twins could swap their trains, so it's enough to try the ways in which the one that chooses first
// has the shorter train, or else the better.
fn Sharer.are_twins(self, a: Seat, b: Seat) -> Bool {
  a.stage_count == b.stage_count and @kinds[a.wish] == @kinds[b.wish]
}

fn Seat.drop_below(edit self, score: Score) {
  better = @usable.partition_point(at => @listing.choices[at].score.is_below(score))
  @usable.remove_range(0, better)
}

fn Sharer.demand(self, seat: Seat) -> Demand {
  Demand {
    steepness: @steepness[seat.wish],
    stage_count: seat.stage_count,
    more_stages: @most_stages - seat.stage_count,
    next_wheels: @extra_wheels(seat),
  }
}

// The seat without the trains that want a wheel which has been taken.
fn Sharer.narrowed(edit self, seat: Seat) -> Seat {
  @effort.spend(200 + 15 * seat.usable.size)
  usable = seat.usable.filter(at => @stock.has(seat.listing.choices[at].item.wheels))
  Seat { ..seat, usable }
}

// The seat as it would be with the whole drawer.
fn Sharer.seat(edit self, wish: Size, stage_count: StageCount) -> Seat {
  @seat_from(wish, stage_count, @listing(@goal.wishes[wish].planet, stage_count))
}

fn Sharer.seat_from(
  edit self,
  wish: Size,
  stage_count: StageCount,
  listing: Frozen<Listing>,
) -> Seat {
  Wish { from, below, .. } = @goal.wishes[wish]
  first = listing.choices.partition_point(choice => choice.score.is_below(from))
  end = listing.choices.partition_point(choice => choice.score.is_below(below))
  @effort.spend(below.cost())

  usable = List.filled_by(end - first, at => Size(first + at))
  Seat { wish, stage_count, listing, usable, has_all: listing.has_all_below(below) }
}

// The best of the planet's qualifying trains of this length, from the whole drawer.
fn Sharer.listing(edit self, planet: Size, stage_count: StageCount) -> Frozen<Listing> {
  if @listings.get((planet, stage_count)) is some(known) { return known }
  if not @halves.has(stage_count) {
    @halves[stage_count] = Halves.of(@whole, stage_count, @limits.products, edit @effort)
  }

  (target, bar) = (@orrery.planets[planet].target.ratio, @qualifying_bar(planet))
  listing = Frozen.of(
    if @halves[stage_count] is some(found) {
      found.list(@whole, target, bar, @limits.first_room, edit @effort)
    } else {
      Listing { choices: [], horizon: Score.just_below(Fraction(0, 1)) }
    }
  )

  @listings[(planet, stage_count)] = listing
  listing
}

// The seat with a fresh list, made from just the wheels that are left.
fn Sharer.relisted(edit self, seat: Seat, bar: Score, room: Size) -> Seat {
  target = @orrery.planets[@goal.wishes[seat.wish].planet].target.ratio
  found = Halves.of(@stock, seat.stage_count, @limits.products, edit @effort)
    else panic("part of the drawer has no more halves than all of it")
  listing = Frozen.of(found.list(@stock, target, bar, room, edit @effort))
  @seat_from(seat.wish, seat.stage_count, listing)
}

// No way to fill the seats, and then to hand out the idlers, gives fewer teeth in all.
fn Sharer.least_teeth(edit self, seats: [Seat], spare: Int) -> Int {
  @effort.spend(1000 + 15 * seats.sum(seat => seat.usable.size))
  var chosen_teeth = 0, wheels_to_come = spare
  for wish, chosen in @chosen {
    choice = chosen else continue
    chosen_teeth += total(choice.wheels)
    wheels_to_come += Int(@needs_idler(wish, choice.drivers.size))
  }

  wheels_to_come += seats.sum(seat => @wheel_count(seat.wish, seat.stage_count))
  smallest = @stock.smallest(wheels_to_come)

  // At best, each planet gets its first choice, and the other wheels are the smallest. Or at best
  // all the wheels are the smallest, apart from the teeth that a planet's must have beyond theirs.
  var first_choices = 0, other_wheels = smallest.size, beyond = 0
  for seat in seats {
    first = seat.usable.first() else continue
    if @can_lengthen(seat, spare) { continue }

    first_choices += seat.listing.choices[first].score.teeth
    other_wheels -= 2 * seat.stage_count
    if seat.has_all {
      beyond += seat.least_teeth_beyond(smallest[smallest.size - 1])
    }
  }

  chosen_teeth + max(first_choices + total(smallest[..other_wheels]), total(smallest) + beyond)
}

// The fewest teeth that one of the seat's trains has, counting only each wheel's teeth past `size`.
fn Seat.least_teeth_beyond(self, size: Int) -> Int {
  totals = @usable.map(at => @listing.choices[at].item.wheels.sum(teeth => max(teeth - size, 0)))
  totals.min() else panic("the seat has a train")
}

// Idlers are handed out last, in the planets' order, each the smallest wheel that's left.
fn Sharer.trains(edit self) -> List<Train> {
  var trains = List<Train>()
  for wish, chosen in @chosen {
    choice = chosen else panic("every seat has been filled")
    idler = @stock.smallest(Int(@needs_idler(wish, choice.drivers.size)))
    @stock.remove(idler)
    trains.push(choice.train(idler.first()))
  }

  trains
}

fn Sharer.needs_idler(self, wish: Size, stage_count: Size) -> Bool {
  train.needs_idler(stage_count, @orrery.planets[@goal.wishes[wish].planet].direction)
}

fn Sharer.wheel_count(self, wish: Size, stage_count: Size) -> Int {
  2 * stage_count + Int(@needs_idler(wish, stage_count))
}

// How many wheels one more stage would add.
fn Sharer.extra_wheels(self, seat: Seat) -> Int {
  @wheel_count(seat.wish, seat.stage_count + 1) - @wheel_count(seat.wish, seat.stage_count)
}
