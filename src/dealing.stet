// Finds the best plan for a drawer that's mostly cut, and never gives up for want of effort.
//
// The planets only compete for the few odd wheels. So it finds each planet's best train from each
// hand of those, one length at a time, and then the best way to deal them out.
import ./catalog { Catalog }
import ./choices { Choice, Listing }
import ./drawer { Teeth, teeth_in }
import ./effort { Effort, TooLarge }
import ./fraction { Fraction }
import ./halves { Halves, StageCount, Tiers }
import ./limits { room_growth }
import ./outcome { Outcome }
import ./pairs { Score }
import ./sharing { Wish }
import ./steepness { Demand }
import ./stock { Stock }
import ./train { Direction, Train }

// `outcome` has the best plan at the lengths that could be searched, and has stopped early if
// another length might have given a better. `is_tied` says that another plan is just as good.
pub data Dealt { outcome: Outcome = Outcome {}, is_tied: Bool = false }

// The wishes are in the planets' order. Each is for any train that qualifies, and its least length
// has been listed in the catalog.
pub fn best_plan(catalog: Catalog, wishes: [Wish]) -> Dealt {
  var dealer = Dealer(catalog, wishes)
  for stage_count in 1..catalog.most_stages + 1 {
    if dealer.is_settled() { break }
    if not dealer.search(stage_count) {
      var dealt = dealer.dealt(stage_count - 1)
      dealt.outcome.stop = :too_many_halves
      return dealt
    }
  }

  dealer.dealt(catalog.most_stages)
}

// Some of the odd wheels, and the stock that they make with all that can be cut.
type Hand { wheels: List<Teeth>, stock: Stock }

// A hand's place in the list has a bit for each of its wheels, so it comes after its parts.
fn every_hand(catalog: Catalog) -> List<Hand> {
  odd = catalog.orrery.drawer.odd_wheels()
  var hands: List<Hand> = [Hand { wheels: [], stock: catalog.whole }]
  hands[0].stock.remove(odd)
  for teeth in odd {
    hands.append(hands.map(hand => {
      var larger = Hand { wheels: hand.wheels + [teeth], stock: hand.stock }
      larger.stock.put_back([teeth])
      larger
    }))
  }

  hands
}

fn hands_within(hand: Int) -> List<Int> {
  List.filled_by(hand + 1, part => part).filter(part => (part & hand) == part)
}

// A planet's best train from one hand, which has no shorter one that qualifies. Until `choice` is
// known, the score is the best that could be hoped for.
type Prospect {
  stage_count: Int,
  choice: Choice? = none,
  score: Score = Score.just_below(Fraction(0, 1)),
}

fn Prospect.is_open_at(self, stage_count: Int) -> Bool {
  @choice is none and @stage_count == stage_count
}

// The hands that the first few planets' trains are made from. The totals count their idlers too.
type Deal { hands: List<Int> = [], wheel_count: Int = 0, teeth: Int = 0, is_tied: Bool = false }

type Dealer {
  catalog: read Catalog,
  wishes: [Wish],
  hands: List<Hand>,
  prospects: List<List<Prospect>> = [],  // By planet, and then by hand.
}

fn Dealer.new(catalog: Catalog, wishes: [Wish]) -> Dealer {
  var dealer = Dealer { catalog, wishes, hands: every_hand(catalog) }
  for planet, wish in wishes {
    dealer.prospects.push(dealer.hands.map(hand => dealer.hope(planet, hand, wish.least_stages)))
    listing = catalog.listed(planet, wish.least_stages)
    dealer.learn(planet, dealer.hands.size - 1, wish.least_stages, listing)
  }

  dealer
}

// ## Each planet's best train from each hand

// The first length from `least` on that could be steep enough, which may be past the longest.
fn Dealer.hope(self, planet: Size, hand: Hand, least: Int) -> Prospect {
  needed = steepness.least(@catalog.target(planet), @wishes[planet].below.miss)
  var demand = Demand { steepness: needed, stage_count: least, more_stages: 0, next_wheels: 0 }
  while demand.stage_count <= @catalog.most_stages
      and not steepness.might_meet(hand.stock, [demand], 0) {
    demand.stage_count += 1
  }

  Prospect { stage_count: demand.stage_count }
}

// A hand's first list has room for this many trains, so that it may serve the hand's parts too.
const starting_room = 64

// Settles every prospect of this length, or returns false if it has too many half trains. The
// larger hands go first, since their lists often serve the smaller ones too.
fn Dealer.search(edit self, stage_count: StageCount) -> Bool {
  if not @prospects.any(by_hand => by_hand.any(prospect => prospect.is_open_at(stage_count))) {
    return true
  }

  cut = Tiers.of(@hands[0].stock.drawer(), stage_count, @catalog.most_products) else return false

  var effort = Effort.unlimited()
  for hand in reverse 0..@hands.size {
    if not @prospects.any(by_hand => by_hand[hand].is_open_at(stage_count)) { continue }

    stock = copy @hands[hand].stock
    found = Halves { stage_count, products: cut.products_with(@hands[hand].wheels) }
    for planet, wish in @wishes {
      var room = min(starting_room, @catalog.first_room)
      while @prospects[planet][hand].is_open_at(stage_count) {
        listing = Listing.of(
          found,
          stock,
          @catalog.target(planet),
          wish.below,
          room,
          edit effort,
        ) catch TooLarge(_) {
          panic("the effort has no limit")
        }

        @learn(planet, hand, stage_count, listing)
        room *= room_growth
      }
    }
  }

  true
}

// Takes what a list of trains from one hand shows about that hand, and about any part of it.
fn Dealer.learn(edit self, planet: Size, listed: Int, stage_count: StageCount, listing: Listing) {
  for at, hand in @hands {
    if not @prospects[planet][at].is_open_at(stage_count) { continue }
    if not @hands[listed].stock.has(hand.wheels) { continue }

    if listing.choices.first_where(choice => hand.stock.has(choice.item.wheels)) is some(best) {
      @prospects[planet][at] = Prospect { stage_count, choice: best.item, score: best.score }
    } else if listing.has_all_below(@wishes[planet].below) {
      @prospects[planet][at] = @hope(planet, hand, stage_count + 1)
    }
  }
}

// ## The best way to deal

// Whether there's no deal, or the best one beats all that could be hoped for from more searching.
fn Dealer.is_settled(self) -> Bool {
  deal = @best_deal(@catalog.most_stages) else return true
  not @chosen(deal).has(none)
}

fn Dealer.chosen(self, deal: Deal) -> List<Choice?> {
  List.filled_by(deal.hands.size, planet => @prospects[planet][deal.hands[planet]].choice)
}

// Of two deals from the same wheels, the better stays so whatever the later planets are given. So
// it's enough to keep the best from each hand, as the planets are added in turn.
fn Dealer.best_deal(self, longest: Int) -> Deal? {
  var deals: List<Deal?> = @hands.map(_ => some(Deal {}))
  for planet in 0..@wishes.size {
    deals = List.filled_by(@hands.size, pool => {
      var best: Deal? = none
      for given in hands_within(pool) {
        earlier = deals[pool - given] else continue
        for hand in hands_within(given) {
          if @prospects[planet][hand].stage_count > longest { continue }
          deal = @extended(earlier, hand, spare: given - hand)
          best = if take best is some(rival) { @better(rival, deal) } else { deal }
        }
      }

      best
    })
  }

  deals[@hands.size - 1]
}

// The next planet makes its train from `hand`, and takes any idler from `spare`.
fn Dealer.extended(self, deal: Deal, hand: Int, spare: Int) -> Deal {
  planet = deal.hands.size
  prospect = @prospects[planet][hand]
  idler = @hands[spare].stock.smallest(Int(@needs_idler(planet, prospect.stage_count)))
  Deal {
    hands: deal.hands + [hand],
    wheel_count: deal.wheel_count + train.wheels_needed(prospect.stage_count, @direction(planet)),
    teeth: deal.teeth + prospect.score.teeth + teeth_in(idler),
    is_tied: deal.is_tied,
  }
}

fn Dealer.direction(self, planet: Size) -> Direction { @catalog.orrery.planets[planet].direction }

fn Dealer.needs_idler(self, planet: Size, stage_count: Size) -> Bool {
  train.needs_idler(stage_count, @direction(planet))
}

// The fewest wheels decide, then each planet's accuracy, and then the fewest teeth.
fn Dealer.better(self, take a: Deal, take b: Deal) -> Deal {
  var order = a.wheel_count - b.wheel_count, is_tied = a.is_tied or b.is_tied
  for planet, by_hand in @prospects[..a.hands.size] {
    if order != 0 { break }

    (hand, other) = (a.hands[planet], b.hands[planet])
    order = by_hand[hand].score.miss.compare(by_hand[other].score.miss)
    if by_hand[hand].choice != by_hand[other].choice { is_tied = true }
  }

  if order == 0 { order = a.teeth - b.teeth }
  if order == 0 { Deal { ..a, is_tied } } else if order < 0 { a } else { b }
}

// The best plan with no train over `longest` stages, once those that could matter are known.
fn Dealer.dealt(self, longest: Int) -> Dealt {
  deal = @best_deal(longest) else return Dealt {}
  chosen = @chosen(deal).map(choice => choice else panic("it's been searched"))
  var stock = copy @catalog.whole
  for choice in chosen { stock.remove(choice.wheels) }

  trains = List.filled_by(chosen.size, planet => {
    chosen[planet].finish(@needs_idler(planet, chosen[planet].drivers.size), edit stock)
  })

  Dealt { outcome: Outcome { trains }, is_tied: deal.is_tied }
}
