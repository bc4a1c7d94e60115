// Finds the pairs of half trains whose ratios come nearest to a target. A shortlist wants only the
// nearest, but a plan may have to go far down the list.
import ./costs
import ./effort { Effort }
import ./fraction { Fraction }
import ./halves { StageCount }
import ./rational { Rational }

part proofs/pairs

// Lower is better. The miss decides, and then the teeth.
pub data Score { miss: Fraction, teeth: Int }

// A bar that lets in this miss, whatever the teeth.
pub fn Score.just_above(miss: Fraction) -> Score { Score { miss, teeth: Int.max_value() } }

// A bar that keeps out this miss, whatever the teeth.
pub fn Score.just_below(miss: Fraction) -> Score { Score { miss, teeth: 0 } }

pub fn Score.is_below(self, other: Score) -> Bool {
  (@miss.compare(other.miss), @teeth) < (0, other.teeth)
}

pub data Scored<T> { score: Score, item: T }

// Keeps about `room` of the best items. Whatever is turned away or dropped isn't below `bar`.
pub data Podium<T> { room: Size, bar: Score, entries: List<Scored<T>> = [] }

pub fn Podium.offer(edit self, take score: Score, take item: T) {
  if not score.is_below(@bar) { return }
  @entries.push(Scored { score, item })
  if @entries.size >= 2 * @room { @settle() }
}

// Puts the best first, and lowers the bar if there are too many.
pub fn Podium.settle(edit self) {
  @entries.sort_with((a, b) => a.score.is_below(b.score))
  if @entries.get(@room) is some(first_out) and first_out.score.is_below(@bar) {
    @bar = first_out.score
  }

  @entries.retain(entry => not @bar.is_below(entry.score))
  @entries.truncate(@room)
}

// The tooth products of a train's two halves.
pub data Pair { drivers: Int, driven: Int }

// How far apart the products are that each pass looks at. The last pass alone gives the answer. But
// if the bar is high, millions of pairs in turn may each be closer than the last. The coarse passes
// bring it down first.
const pass_steps = [32_768, 4096, 512, 64, 8, 1]

// Returns the best pairs of the rising `products` that score below `bar`. A pair is scored by the
// fewest teeth that its train could have.
pub fn nearest(
  products: [Int],
  stage_count: StageCount,
  target: Fraction,
  bar: Score,
  room: Size,
  edit effort: Effort,
) -> Podium<Pair> {
  var podium = Podium<Pair> { room, bar }

  for step in pass_steps {
    effort.spend(costs.scanning(products.size, step))
    podium.entries.clear()

    var window = Window.around(target, podium.bar.miss), first = 0
    for at in 0..products.size by step {
      driven = products[at]
      while first < products.size and window.is_above(products[first], driven) { first += step }

      var next = first
      while next < products.size and not window.is_below(products[next], driven) {
        drivers = products[next]
        score = Score {
          miss: Fraction(drivers, driven).distance(target),
          teeth: halves.least_teeth(drivers, stage_count) + halves.least_teeth(driven, stage_count),
        }

        effort.spend(costs.scoring(score.miss))
        held = podium.entries.size
        podium.offer(score, Pair { drivers, driven })
        if podium.entries.size < held { window = Window.around(target, podium.bar.miss) }
        next += step
      }
    }

    podium.settle()
  }

  podium
}

// The ratios from low / scale to high / scale. It saves exact arithmetic on the pairs outside it.
type Window { low: Int, high: Int, scale: Int }

// It's rounded outward, so it has every ratio of two Ints that's within `miss` of the target.
fn Window.around(target: Fraction, miss: Fraction) -> Window {
  require target.is_positive() and miss.numerator.sign() >= 0
  claim every pair: Pair {
    if pair.is_within(miss, target) {
      not result.is_above(pair.drivers, pair.driven)
        and not result.is_below(pair.drivers, pair.driven)
    }
  } by {
    low_end_is_safe(pair, target, miss, result.low, result.scale)
    high_end_is_safe(pair, target, miss, result.high, result.scale)
  }

  (high, scale) = high_end(target.plus(miss))
  Window { low: low_end(target, miss, scale), high, scale }
}

// The scale is the largest that leaves room for the high end in an Int.
fn high_end(end: Fraction) -> (Int, Int) {
  proved require end.top() >= 0
  claim result.1 > 0
  claim end.value().is_at_most(Rational { top: result.0, bottom: result.1 })
    or result == (Int.max_value(), 1)

  scale = max(Int.max_value() / above(end), 1)
  prove scale == 1 or end.top() * scale <= Int.max_value() * end.bottom() by {
    prove scale == 1 or end.top() * scale <= above(end) * scale * end.bottom()
  }

  (above(end.times(scale)), scale)
}

fn low_end(target: Fraction, miss: Fraction, scale: Int) -> Int {
  proved require scale > 0
  claim result == 0 or Rational { top: result, bottom: scale }.is_at_most(difference(target, miss))

  if miss.compare(target) < 0 { above(target.distance(miss).times(scale)) - 1 } else { 0 }
}

// The next whole number up. The largest Int stands for any that's larger, as no ratio is above it.
fn above(number: Fraction) -> Int {
  proved require number.top() >= 0
  claim result > 0 and (result - 1) * number.bottom() <= number.top()
  claim number.top() < result * number.bottom() or result == Int.max_value()

  number.floor().add_int(1).to_int() else Int.max_value()
}

fn Window.is_above(self, drivers: Int, driven: Int) -> Bool {
  i128(drivers) * @scale < i128(@low) * driven
}

fn Window.is_below(self, drivers: Int, driven: Int) -> Bool {
  i128(drivers) * @scale > i128(@high) * driven
}
