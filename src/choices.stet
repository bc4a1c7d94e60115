// Lists the trains of one length that a planet could have, the best first.
import ./costs
import ./drawer { Teeth, is_rising, teeth_in }
import ./effort { Effort }
import ./fraction { Fraction }
import ./halves { Halves, StageCount }
import ./pairs { Pair, Podium, Score, Scored }
import ./stock { Stock }
import ./train { Train }

// A train that has no idler yet. Each list is in rising order, and `wheels` is both halves.
pub data Choice { drivers: List<Teeth>, driven: List<Teeth>, wheels: List<Teeth> }

// Gives it the smallest wheel that's left, if it needs an idler.
pub fn Choice.finish(self, needs_idler: Bool, edit stock: Stock) -> Train {
  idler = stock.smallest(Int(needs_idler))
  stock.remove(idler)
  Train.of_halves(@drivers, @driven, idler.first())
}

// Every train that scores below `horizon` is listed, unless an earlier one takes only wheels that
// there are plenty of. No plan is better for passing that one over.
pub data Listing { choices: List<Scored<Choice>>, horizon: Score }

pub fn Listing.has_all_below(self, bar: Score) -> Bool { not @horizon.is_below(bar) }

// Lists up to `room` of the trains from these halves that score below `bar`.
pub fn Listing.of(
  found: Halves,
  stock: Stock,
  target: Fraction,
  bar: Score,
  room: Size,
  edit effort: Effort,
) -> Listing {
  nearest = pairs.nearest(found.products, found.stage_count, target, bar, room, edit effort)
  sizes = stock.sizes_left()
  var podium = Podium<Choice> { room, bar: nearest.bar }
  for pair in nearest.entries {
    if not pair.score.is_below(podium.bar) { break }

    driver_ways = ways_to_make(pair.item.drivers, found.stage_count, stock, sizes, edit effort)
    driven_ways = ways_to_make(pair.item.driven, found.stage_count, stock, sizes, edit effort)
    for drivers in driver_ways {
      for driven in driven_ways {
        score = Score { miss: pair.score.miss, teeth: teeth_in(drivers) + teeth_in(driven) }
        effort.spend(costs.comparing(score.miss))
        if not score.is_below(podium.bar) { break }

        wheels = (copy drivers + driven).sorted()
        if not stock.has(wheels) { continue }

        effort.spend(costs.scoring(score.miss))
        podium.offer(score, Choice { drivers: copy drivers, driven: copy driven, wheels })
        if stock.has_plenty(wheels) and score.is_below(podium.bar) { podium.bar = score }
      }
    }
  }

  podium.settle()
  last = podium.entries.find_where(entry => stock.has_plenty(entry.item.wheels))
    else return Listing { choices: podium.entries, horizon: podium.bar }
  Listing { choices: podium.entries[..last + 1], horizon: bar }
}

// Each half with this product that the stock can supply, the fewest teeth first.
fn ways_to_make(
  product: Int,
  stage_count: StageCount,
  stock: Stock,
  sizes: [Teeth],
  edit effort: Effort,
) -> List<List<Teeth>> {
  proved require is_rising(sizes)

  var ways = halves.factorings(product, stage_count, sizes, edit effort)
  effort.spend(costs.sorting_factorings(ways.size))
  ways.retain(way => stock.has(way))
  ways.sort_by_int(way => teeth_in(way))
  ways
}
