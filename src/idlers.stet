// Swaps idlers for the size that the builder chose. That's done once the trains have been found, so
// the choice can't sway a search.
import ./drawer { Drawer, Teeth }
import ./train { Train }

// For a shortlist, of which only one train is built, so each has the drawer to itself.
pub fn resize_each(trains: [Train], chosen: Teeth?, drawer: Drawer) -> List<Train> {
  trains.map(train => resize_together([train], chosen, drawer)[0])
}

// For trains that are all built at once. Spare wheels of the chosen size go to them in order, and
// once there are none, a train keeps the idler that it has.
pub fn resize_together(trains: [Train], chosen: Teeth?, drawer: Drawer) -> List<Train> {
  teeth = chosen else return trains

  var resized = copy trains
  for at, train in trains {
    in_use = resized.sum(other => other.wheels().count(wheel => wheel == teeth))
    if train.idler is not none and drawer.can_supply_count(teeth, in_use + 1) {
      resized[at].idler = teeth
    }
  }

  resized
}
