// Swaps idlers for the size that the builder chose. That's done once the trains have been found, so
// the choice can't sway a search.
import ./drawer { Drawer, Teeth }
import ./recheck { Request }
import ./train { Train }

// Whether `after` is the same train, except that any idler may now have the chosen size.
pub spec fn is_resized(before: Train, after: Train, chosen: Teeth?) -> Bool {
  after.stages == before.stages
    and (after.idler is none) == (before.idler is none)
    and (after.idler == before.idler or after.idler == chosen)
}

pub spec fn are_resized(before: [Train], after: [Train], chosen: Teeth?) -> Bool {
  after.size == before.size and every at, train in before { is_resized(train, after[at], chosen) }
}

// Whether every idler has the chosen size, or else these trains leave no such wheel to be had.
pub spec fn follow_choice(trains: [Train], chosen: Teeth?, drawer: Drawer) -> Bool {
  teeth = chosen else return true
  (every train in trains { train.idler is none or train.idler == teeth })
    or not drawer.can_spare(teeth, parts_of(trains))
}

spec fn parts_of(trains: [Train]) -> List<Teeth> { trains.flat_map(train => train.parts()) }

// For a shortlist, of which only one train is built, so each has the drawer to itself.
pub fn resize_each(trains: [Train], chosen: Teeth?, drawer: Drawer) -> List<Train> {
  claim are_resized(trains, result, chosen)
  claim every resized in result { follow_choice([resized], chosen, drawer) }
  claim every at, train in trains {
    if drawer.covers(train.parts()) { drawer.covers(result[at].parts()) }
  }

  trains.map(train => resize_together([train], chosen, drawer)[0])
}

// For trains that are all built at once. Spare wheels of the chosen size go to them in order, and
// once there are none, a train keeps the idler that it has.
pub fn resize_together(trains: [Train], chosen: Teeth?, drawer: Drawer) -> List<Train> {
  claim are_resized(trains, result, chosen)
  claim follow_choice(result, chosen, drawer)

  // No planet moves differently, and what could be built still can.
  claim every at, train in trains {
    result[at].true_ratio() == train.true_ratio() and result[at].direction() == train.direction()
  }

  claim if drawer.covers(parts_of(trains)) { drawer.covers(parts_of(result)) }

  teeth = chosen else return trains

  var resized = copy trains
  for at, train in trains {
    invariant are_resized(trains, resized, chosen)

    // Every swap keeps this, by `swap_fits`.
    invariant if drawer.covers(parts_of(trains)) { drawer.covers(parts_of(resized)) }
    invariant if drawer.can_spare(teeth, parts_of(resized)) {
      every done in resized[..at] { done.idler is none or done.idler == teeth }
    }

    if train.idler is not none and drawer.can_supply_count(teeth, count_of(teeth, resized) + 1) {
      spec before = resized
      resized[at].idler = teeth
      proof swap_fits(drawer, before, resized, at, teeth)
    }
  }

  resized
}

fn count_of(teeth: Teeth, trains: [Train]) -> Int {
  claim result == parts_of(trains).count(wheel => wheel == teeth)

  trains.sum(train => train.wheels().count(wheel => wheel == teeth))
}

// A swap takes one spare wheel, and no more of any other size.
proof fn swap_fits(drawer: Drawer, before: [Train], after: [Train], at: Int, teeth: Teeth) {
  require 0 <= at < before.size, after.size == before.size
  require after[..at] == before[..at], after[at + 1..] == before[at + 1..]
  require is_resized(before[at], after[at], teeth), drawer.can_spare(teeth, parts_of(before))
  claim if drawer.covers(parts_of(before)) { drawer.covers(parts_of(after)) }

  prove before == before[..at] + [before[at]] + before[at + 1..]
  prove after == before[..at] + [after[at]] + before[at + 1..]
  prove every size: Teeth {
    parts_of(after).count(wheel => wheel == size)
      <= parts_of(before).count(wheel => wheel == size) + Int(size == teeth)
  }
}

pub proof fn best_stays_best(request: Request, before: Train, after: Train, chosen: Teeth?) {
  require request.is_best(before), is_resized(before, after, chosen)
  require if request.drawer.covers(before.parts()) { request.drawer.covers(after.parts()) }
  claim request.is_best(after)
}
