// Shares the drawer out, by backtracking. It looks for any trains that meet a goal together.
//
// Each planet is tried at one length before the next. So if a planet is given a train, it couldn't
// have met the goal with a shorter one, made from its own wheels and spare ones.
import ./catalog { Catalog }
import ./choices { Choice, Listing }
import ./costs
import ./drawer { Teeth, teeth_in }
import ./effort { TooLarge }
import ./fraction { Fraction }
import ./halves { StageCount }
import ./limits { Budget, room_growth }
import ./outcome { Outcome, Stop }
import ./pairs { Score, Scored }
import ./seat { Role, Seat, teeth_bound }
import ./steepness { Demand }
import ./stock { Stock }
import ./train { Train }

// A planet, by its place in the orrery, and the trains that will do for it.
pub data Wish { planet: Size, least_stages: StageCount, from: Score, below: Score }

// `most_teeth` may only be set once `most_wheels` is the fewest possible, and each wish is for just
// one miss.
pub data Goal { wishes: List<Wish>, most_wheels: Int, most_teeth: Int? = none }

type Pick { wish: Size, choice: Choice, needs_idler: Bool }

// The fields from `goal` on are for the goal in hand. `stock` is what the picks have left.
pub type Sharer {
  pub readonly catalog: Catalog,
  pub budget: Budget,
  goal: Goal = Goal { wishes: [], most_wheels: 0 },
  stock: Stock,
  picks: List<Pick> = [],
  stop: Stop? = none,
}

pub fn Sharer.new(take catalog: Catalog, budget: Budget) -> Sharer {
  stock = copy catalog.whole
  Sharer { catalog, budget, stock }
}

pub fn Sharer.into_catalog(take self) -> Catalog { @catalog }

// The goal that any qualifying trains meet.
pub fn Sharer.loosest_goal(self) -> Goal {
  wishes = List.filled_by(@catalog.orrery.planets.size, planet => Wish {
    planet,
    least_stages: 1,
    from: Score.just_below(Fraction(0, 1)),
    below: @catalog.qualifying_bar(planet),
  })

  Goal { wishes, most_wheels: min(@catalog.whole.wheel_count(), stock.plenty) }
}

// The trains are in the order of the wishes. It has only stopped early if it found none, and passed
// over a length that has too many half trains.
pub fn Sharer.find(edit self, goal: Goal) -> Outcome fails TooLarge {
  @goal = goal
  @stock = @catalog.whole
  @picks.clear()
  @stop = none

  seats = @roles().map(role => @seat(role, goal.wishes[role.wish].least_stages))
  spare = goal.most_wheels - seats.sum(seat => seat.wheel_count())
  if spare >= 0 and @share(seats, spare) { return Outcome { trains: @trains() } }
  Outcome { stop: @stop }
}

fn Sharer.roles(self) -> List<Role> {
  asked = @goal.wishes.map(wish => {
    planet = @catalog.orrery.planets[wish.planet]
    (planet.target.ratio, planet.direction, wish.from, wish.below)
  })

  List.filled_by(asked.size, wish => {
    (target, direction, _, below) = asked[wish]
    Role {
      wish,
      kind: asked.find(asked[wish]) else panic("it's in the list"),
      direction,
      most_stages: @catalog.most_stages,
      steepness: steepness.least(target, below.miss),
    }
  })
}

// Chooses a train for each seat. Longer trains may add up to `spare` wheels between them.
fn Sharer.share(edit self, take seats: List<Seat>, take spare: Int) -> Bool fails TooLarge {
  loop {
    @budget.effort.spend(costs.choosing_a_seat)
    if not @lengthen_closed(edit seats, edit spare) { return false }
    if @teeth_to_spare(seats, spare) is some(teeth) and teeth < 0 { return false }

    // The planet with the fewest choices goes first, since it's the likeliest to run out.
    at = seats.find_min_by(seat => (not seat.has_all, seat.usable.size)) else return true
    seat = seats.remove(at)
    demands = seats.map(other => other.demand()) + [Demand { ..seat.demand(), more_stages: 0 }]
    if steepness.might_meet(@stock, demands, spare)
        and @try_length(seat, seats, spare) is some(is_shared) {
      return is_shared
    }

    // The seat is its own twin.
    seats.insert(at, seat)
    for edit other in seats {
      if other.is_twin_of(seat) { other.close() }
    }
  }
}

// Moves each seat that has no train left on to a length that may. Returns false if one can't be.
fn Sharer.lengthen_closed(edit self, edit seats: [Seat], edit spare: Int) -> Bool {
  for edit seat in seats {
    while seat.is_closed() {
      if not seat.can_lengthen(spare) { return false }
      spare -= seat.next_wheels()
      seat = @narrowed(@seat(seat.role, seat.stage_count + 1))
    }
  }

  true
}

// A list that's made again grows from this much room, or from the trains that it had.
const starting_room = 8

// After lists are filled out, the effort has to grow this many times over before they are again.
const patience_growth = 4

// Tries every train of the seat's length. Returns whether the drawer could be shared, or none if
// that's still open for a longer train.
fn Sharer.try_length(edit self, take seat: Seat, take others: List<Seat>, spare: Int) -> Bool?
    fails TooLarge {
  var bar = copy @goal.wishes[seat.role.wish].below
  if @teeth_to_spare(others, spare) is some(teeth) { bar.teeth = teeth + 1 }

  start = @budget.effort
  var room = min(starting_room, @catalog.first_room), patience = @budget.patience
  var tried = Set<List<Teeth>>()
  loop {
    for at in seat.usable {
      choice = seat.listing.choices[at]
      if not choice.score.is_below(bar) { return none }

      // The others only care which scarce wheels it takes. If that's none, no train would help
      // them.
      @budget.effort.spend(costs.weighing_a_train)
      scarce = @stock.scarce(choice.item.wheels)
      if tried.has(scarce) { continue }
      if @try_choice(seat, choice, others, spare) { return true }
      if scarce.is_empty() { return false }
      tried.add(scarce)

      spent = @budget.effort.spent_since(start)
      if spent > patience {
        @fill_out(edit others, spent)
        patience = patience_growth * @budget.effort.spent_since(start)
      }
    }

    if seat.has_all or seat.listing.has_all_below(bar) { return none }
    if @catalog.product_count(seat.stage_count) is none {
      @stop = :too_many_halves
      return false
    }

    // The list was cut short, so it's tried again with more room.
    if room == @budget.most_room { fail TooLarge {} }
    room = room_growth * max(room, seat.usable.size)
    if @budget.most_room is some(most) { room = min(room, most) }
    seat = @relisted(seat, bar, room)
  }
}

fn Sharer.try_choice(
  edit self,
  seat: Seat,
  choice: Scored<Choice>,
  others: [Seat],
  spare: Int,
) -> Bool fails TooLarge {
  @budget.effort.spend(costs.trying_a_train)
  @stock.remove(choice.item.wheels)
  if steepness.might_meet(@stock, others.map(other => other.demand()), spare) {
    var seats = others.map(other => @narrowed(other))
    for edit other in seats {
      if other.is_twin_of(seat) { other.drop_below(choice.score) }
    }

    needs_idler = seat.role.needs_idler(seat.stage_count)
    @picks.push(Pick { wish: seat.role.wish, choice: choice.item, needs_idler })
    if @share(seats, spare) { return true }
    _ = @picks.pop()
  }

  @stock.put_back(choice.item.wheels)
  false
}

// What the branches must have spent to earn a longer list one train of room, and to earn a fresh
// pass over each of its products.
const spent_per_train = 20_000
const spent_per_product = 50

// A list is only worth filling out if that gives it over this many times the room.
const least_growth = 4

// A list that was cut short has to be made again in every branch that empties it. So once some
// branches have taken `spent`, a part as much goes on longer lists for the rest to share. Each is
// left room to grow once more.
fn Sharer.fill_out(edit self, edit seats: [Seat], spent: Int) {
  cut_short = seats.count(seat => not seat.has_all)
  var room = spent / spent_per_train / (cut_short + 1)
  if @budget.most_room is some(most) { room = min(room, most / room_growth) }

  for edit seat in seats {
    products = @catalog.product_count(seat.stage_count) else continue
    is_worth_it = least_growth * seat.usable.size < room and spent_per_product * products < spent
    if not seat.has_all and is_worth_it {
      seat = @relisted(seat, copy @goal.wishes[seat.role.wish].below, room)
    }
  }
}

// The seat as it would be with the whole drawer.
fn Sharer.seat(edit self, role: Role, stage_count: StageCount) -> Seat {
  planet = @goal.wishes[role.wish].planet
  @seat_from(role, stage_count, @catalog.listing(planet, stage_count, edit @budget))
}

fn Sharer.relisted(edit self, seat: Seat, bar: Score, room: Size) -> Seat {
  planet = @goal.wishes[seat.role.wish].planet
  listing = @catalog.listing_from(@stock, planet, seat.stage_count, bar, room, edit @budget.effort)
  @seat_from(seat.role, seat.stage_count, listing)
}

fn Sharer.seat_from(
  edit self,
  role: Role,
  stage_count: StageCount,
  listing: Frozen<Listing>,
) -> Seat {
  wish = @goal.wishes[role.wish]
  @budget.effort.spend(costs.scoring(wish.below.miss))
  Seat(role, stage_count, listing, wish.from, wish.below)
}

fn Sharer.narrowed(edit self, seat: Seat) -> Seat {
  @budget.effort.spend(costs.narrowing(seat.usable.size))
  seat.narrowed(@stock)
}

// The most teeth that could be left of the goal's, once these seats and the idlers have theirs.
fn Sharer.teeth_to_spare(edit self, seats: [Seat], spare: Int) -> Int? {
  most = try @goal.most_teeth
  @budget.effort.spend(costs.bounding_teeth(seats.sum(seat => seat.usable.size)))
  idlers = @picks.count(pick => pick.needs_idler)
  most
    - @picks.sum(pick => teeth_in(pick.choice.wheels))
    - teeth_bound(seats, spare, idlers, @stock)
}

// Idlers are handed out last, in the planets' order, each the smallest wheel that's left.
fn Sharer.trains(edit self) -> List<Train> {
  @picks.sorted_by(pick => pick.wish).map(pick => pick.choice.finish(pick.needs_idler, edit @stock))
}
