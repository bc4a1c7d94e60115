// A planet that's waiting for its train, while the drawer is shared out.
import ./choices { Listing }
import ./drawer { teeth_in }
import ./halves { StageCount }
import ./pairs { Score }
import ./steepness { Demand }
import ./stock { Stock }
import ./train { Direction }

// What stays the same about a planet for one goal. `wish` is its place in the goal, and `kind` is
// that of the first planet which asks for just the same.
pub data Role {
  wish: Size,
  kind: Size,
  direction: Direction,
  most_stages: StageCount,
  steepness: F64,
}

pub fn Role.needs_idler(self, stage_count: Size) -> Bool {
  train.needs_idler(stage_count, @direction)
}

fn Role.wheel_count(self, stage_count: Size) -> Int { train.wheels_needed(stage_count, @direction) }

// `stage_count` is the length that's being tried. `usable` has the places in the listing of the
// trains that are still open to the planet, the best first, and `has_all` says there are no others.
pub data Seat {
  role: Role,
  stage_count: StageCount,
  listing: Frozen<Listing>,
  usable: List<Size>,
  has_all: Bool,
}

// The trains that score at least `from`, and less than `below`, are open to it.
pub fn Seat.new(
  role: Role,
  stage_count: StageCount,
  listing: Frozen<Listing>,
  from: Score,
  below: Score,
) -> Seat {
  end = listing.choices.partition_point(choice => choice.score.is_below(below))
  usable = List.filled_by(end, at => Size(at))
  var seat = Seat { role, stage_count, listing, usable, has_all: listing.has_all_below(below) }
  seat.drop_below(from)
  seat
}

pub fn Seat.drop_below(edit self, score: Score) {
  better = @usable.partition_point(at => @listing.choices[at].score.is_below(score))
  @usable.remove_range(0, better)
}

// The seat without the trains that want a wheel which has been taken.
pub fn Seat.narrowed(self, stock: Stock) -> Seat {
  Seat { ..self, usable: @usable.filter(at => stock.has(@listing.choices[at].item.wheels)) }
}

pub fn Seat.close(edit self) {
  @usable.clear()
  @has_all = true
}

pub fn Seat.is_closed(self) -> Bool { @has_all and @usable.is_empty() }

// Twins could swap their trains, so it's enough to try the ways in which the one that chooses first
// has the shorter train, or else the better.
pub fn Seat.is_twin_of(self, other: Seat) -> Bool {
  @role.kind == other.role.kind and @stage_count == other.stage_count
}

pub fn Seat.wheel_count(self) -> Int { @role.wheel_count(@stage_count) }

// How many wheels one more stage would add.
pub fn Seat.next_wheels(self) -> Int { @role.wheel_count(@stage_count + 1) - @wheel_count() }

pub fn Seat.can_lengthen(self, spare: Int) -> Bool {
  @stage_count < @role.most_stages and @next_wheels() <= spare
}

pub fn Seat.demand(self) -> Demand {
  Demand {
    steepness: @role.steepness,
    stage_count: @stage_count,
    more_stages: @role.most_stages - @stage_count,
    next_wheels: @next_wheels(),
  }
}

// No way to fill the seats and to take `idlers` more wheels has fewer teeth, if it uses all of
// `spare`. Each seat's trains have to be equally accurate, so that its first has the fewest teeth.
pub fn teeth_bound(seats: [Seat], spare: Int, idlers: Int, stock: Stock) -> Int {
  smallest = stock.smallest(seats.sum(seat => seat.wheel_count()) + spare + idlers)

  // At best, each planet gets its first choice, and the other wheels are the smallest. Or at best
  // all the wheels are the smallest, apart from the teeth that a planet's must have beyond theirs.
  var first_choices = 0, other_wheels = smallest.size, beyond = 0
  for seat in seats {
    first = seat.usable.first() else continue
    if seat.can_lengthen(spare) { continue }

    first_choices += seat.listing.choices[first].score.teeth
    other_wheels -= 2 * seat.stage_count
    if seat.has_all {
      beyond += seat.least_teeth_beyond(smallest[smallest.size - 1])
    }
  }

  max(first_choices + teeth_in(smallest[..other_wheels]), teeth_in(smallest) + beyond)
}

// The fewest teeth that one of the seat's trains has, counting only each wheel's teeth past `size`.
fn Seat.least_teeth_beyond(self, size: Int) -> Int {
  totals = @usable.map(at => @listing.choices[at].item.wheels.sum(teeth => max(teeth - size, 0)))
  totals.min() else panic("the seat has a train")
}
