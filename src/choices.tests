import ./drawer { Drawer }

fn listing_for(
  stock: Stock,
  stage_count: StageCount,
  target: Fraction,
  bar: Score,
  room: Size,
) -> Listing {
  var effort = Effort.unlimited()
  found =
    Halves.of(stock.drawer(), stage_count, 9999, edit effort) else panic("there are few halves")
  Listing.of(found, stock, target, bar, room, edit effort)
}

const within_a_tenth = Score.just_above(Fraction(1, 10))

fn halving(cut: [Text], own: Str, room: Size) -> (List<List<Teeth>>, Bool) {
  listing = listing_for(Stock(Drawer.parse(cut, [own])), 1, Fraction(1, 2), within_a_tenth, room)
  (listing.choices.map(choice => choice.item.wheels), listing.has_all_below(within_a_tenth))
}

test "the closest come first, and then those with the fewest teeth" {
  expect halving([], "10,20,21,40", 9) == ([[10, 20], [20, 40], [10, 21], [21, 40]], true)
  expect halving([], "10,20,21,40", 3) == ([[10, 20], [20, 40], [10, 21]], false)
}

test "nothing is listed after a train whose wheels can all be cut" {
  expect halving(["20,40"], "10,21", 9) == ([[10, 20], [20, 40]], true)
}

type Small = Int where 1 <= it <= 12

test "every train below the horizon is listed, once and in order" (
  owned: [Small; 7],
  target: (Small, Small),
  room: Small,
) {
  drawer = Drawer.parse([], owned.map(teeth => "{teeth}"))
  ratio = Fraction(target.0, target.1)
  listing = listing_for(Stock(drawer), 2, ratio, within_a_tenth, room)

  var halves_of_two = List<List<Teeth>>()
  for large in drawer.sizes() {
    for small in drawer.sizes() {
      if small <= large { halves_of_two.push([small, large]) }
    }
  }

  for drivers in halves_of_two {
    for driven in halves_of_two {
      train = Train.of_halves(drivers, driven)
      score = Score { miss: train.ratio().distance(ratio), teeth: train.total_teeth() }
      times = listing.choices.count(
        choice => choice.score == score
          and Train.of_halves(choice.item.drivers, choice.item.driven) == train
      )
      is_sound = drawer.can_supply(train.wheels()) and score.is_below(within_a_tenth)
      expect Int(is_sound and score.is_below(listing.horizon)) <= times <= Int(is_sound)
    }
  }

  for at in 1..listing.choices.size {
    expect not listing.choices[at].score.is_below(listing.choices[at - 1].score)
  }
}
