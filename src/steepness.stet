// A quick way to see that the wheels which are left can't serve the planets which are left.
//
// A train's steepness is the logarithm of how far it gears up or down, so its stages' add up. The
// slow planets all want the few small wheels, and trying their trains one by one would take hours.
import ./drawer { Teeth, max_teeth }
import ./fraction { Fraction }
import ./stock { Stock }

// Far more than the floats can be out by, so that rounding never rules a plan out.
const margin = 1e-9

const logarithms = List.filled_by(max_teeth + 1, teeth => F64(max(teeth, 1)).ln())

// The least steepness of a ratio that's within `miss` of the target.
pub fn least(target: Fraction, miss: Fraction) -> F64 {
  down = -logarithm(target.plus(miss))
  up = if miss.compare(target) < 0 { logarithm(target.distance(miss)) } else { 0.0 }
  max(max(down, up), 0.0)
}

fn logarithm(number: Fraction) -> F64 {
  (number.numerator.divide_to_float(number.denominator) else F64.infinity()).ln()
}

// A planet that needs this steepness from `stage_count` stages. It may have `more_stages` too, and
// the first of those would add `next_wheels`. One stage adds one wheel and the next three, in turn.
pub data Demand { steepness: F64, stage_count: Int, more_stages: Int, next_wheels: Int }

// Returns false only if the demands can't all be met, even with `spare` wheels for more stages.
pub fn might_meet(stock: Stock, take demands: List<Demand>, spare: Int) -> Bool {
  // Any group of planets has to pass, but the steepest are the likeliest to fail.
  demands.sort_by(demand => -demand.steepness / F64(demand.stage_count))

  most = demands.sum(demand => demand.stage_count + min(demand.more_stages, spare))
  (small, large) = (stock.smallest(most), stock.largest(most))
  var needed = 0.0, stages = 0, more_stages = 0, cheap_stages = 0, supplied = 0.0, used = 0
  for demand in demands {
    needed += demand.steepness
    stages += demand.stage_count
    more_stages += demand.more_stages
    cheap_stages += Int(demand.more_stages > 0 and demand.next_wheels == 1)

    // No stages are steeper between them than those that mesh the smallest with the largest.
    allowed = stages + min(more_stages, affordable_stages(spare, cheap_stages))
    while used < min(allowed, small.size) and small[used] < large[used] {
      supplied += logarithms[large[used]] - logarithms[small[used]]
      used += 1
    }

    if needed > supplied + margin { return false }
  }

  true
}

// The most stages that `spare` wheels could add, if `cheap` of the planets can add one for a wheel.
fn affordable_stages(spare: Int, cheap: Int) -> Int {
  if spare <= cheap { return spare }
  rest = spare - cheap
  cheap + rest / 4 * 2 + Int(rest % 4 == 3)
}
