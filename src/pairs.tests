import big { Integer }
import ./effort { TooLarge }

fn pairs_near(products: [Int], target: Fraction, bar: Score, room: Size) -> List<(Int, Int)> {
  var effort = Effort.unlimited()
  podium = nearest(products, 1, target, bar, room, edit effort)
  podium.entries.map(entry => (entry.item.drivers, entry.item.driven))
}

test "a pair that misses by just the bar's miss is in or out, as the bar says" {
  (products, half, tenth) = ([2, 3, 5, 10], Fraction(1, 2), Fraction(1, 10))
  expect pairs_near(products, half, Score.just_above(tenth), 9) == [(5, 10), (2, 5), (3, 5)]
  expect pairs_near(products, half, Score.just_below(tenth), 9) == [(5, 10)]
}

test "a target or a bar that no Int can hold doesn't overflow" {
  huge = Fraction { numerator: Integer.from_int(10).pow(90), denominator: Integer.from_int(1) }
  tiny = Fraction(1, 1).over(huge)
  products = [1, 1000, 1_000_000_000_000_000_000]
  expect pairs_near(products, huge, Score.just_above(huge), 1) == [(products[2], 1)]
  expect pairs_near(products, tiny, Score.just_above(huge), 1) == [(1, products[2])]
  expect pairs_near(products, each(huge, tiny), Score.just_above(tiny), 1) == []
  expect pairs_near(products, Fraction(products[2], 1), Score.just_above(tiny), 9).size == 1
}

test "it stops when its effort is spent" {
  var effort = Effort(50_000)
  one = Fraction(1, 1)
  products = List.filled_by(100, at => at + 1)
  expect nearest(products, 1, one, Score.just_above(one), 99, edit effort) fails TooLarge {}
}

type Term = Int where 1 <= it <= 60

test "no pair below the bar is missed, and the bar only falls for want of room" (
  teeth: List<Term>,
  target: (Term, Term),
  miss: (Term, Term),
  room: Term,
) {
  var effort = Effort.unlimited()
  products = Set.of(teeth.map(size => Int(size))).keys().sorted()
  (ratio, bar) = (Fraction(target.0, target.1), Score.just_above(Fraction(miss.0, 9 * miss.1)))
  podium = nearest(products, 1, ratio, bar, room, edit effort)

  var qualifying = 0
  for drivers in products {
    for driven in products {
      score = Score { miss: Fraction(drivers, driven).distance(ratio), teeth: drivers + driven }
      is_listed = podium.entries.has(Scored { score, item: Pair { drivers, driven } })
      expect is_listed or not score.is_below(podium.bar)
      expect not is_listed or score.is_below(bar)
      qualifying += Int(score.is_below(bar))
    }
  }

  expect podium.bar.is_below(bar) == (qualifying > room)
  for at in 1..podium.entries.size {
    expect not podium.entries[at].score.is_below(podium.entries[at - 1].score)
  }
}
