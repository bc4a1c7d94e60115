// Checks a proposed train from scratch. Nothing that the search or Python says is taken on trust.
import ./drawer { Drawer }
import ./fraction { Fraction }
import ./rational { Rational }
import ./target { Target }
import ./train { Direction, Train, driven_product, driver_product }

// What the builder asked for.
pub data Request { target: Target, direction: Direction, drawer: Drawer }

// A train from the search, and the ratio that Python reduced it to.
pub data Candidate { train: Train, ratio: Fraction }

// `miss` is the measure of accuracy: the turns that the planet gains or loses in a turn of the
// shaft.
pub data Survivor { train: Train, ratio: Fraction, miss: Fraction }

pub spec fn Request.can_build(self, train: Train) -> Bool {
  train.stages.size > 0 and @drawer.covers(train.parts()) and train.direction() == @direction
}

pub spec fn Request.miss_of(self, train: Train) -> Rational {
  train.true_ratio().distance(@target.ratio.value())
}

// Whether, of all that can be built, every simpler train is less accurate, and none that's as
// simple is more accurate.
pub spec fn Request.is_best(self, train: Train) -> Bool {
  opaque
  @can_build(train) and every rival: Train {
    if @can_build(rival) and rival.wheel_count() <= train.wheel_count() {
      @miss_of(train).is_at_most(@miss_of(rival))
        and if rival.wheel_count() < train.wheel_count() {
          @miss_of(train).is_below(@miss_of(rival))
        }
    }
  }
}

pub spec fn Request.allows(self, train: Train, ratio: Fraction) -> Bool {
  @can_build(train) and ratio.value().equals(train.true_ratio())
}

pub spec fn Request.is_met_by(self, survivor: Survivor) -> Bool {
  ratio = survivor.ratio
  @allows(survivor.train, ratio)
    and survivor.miss.top()
      == (ratio.top() * @target.ratio.bottom() - @target.ratio.top() * ratio.bottom()).abs()
    and survivor.miss.bottom() == ratio.bottom() * @target.ratio.bottom()
}

pub fn Request.recheck(self, candidate: Candidate) -> Survivor? {
  claim (result is not none) == @allows(candidate.train, candidate.ratio)
  claim if result is some(survivor) { survivor.train == candidate.train and @is_met_by(survivor) }

  // No false match: a train is exact just when its true tooth products give the target.
  claim if result is some(survivor) {
    stages = candidate.train.stages
    survivor.is_exact()
      == (driver_product(stages) * @target.ratio.bottom()
        == @target.ratio.top() * driven_product(stages))
  }

  Candidate { train, ratio } = candidate
  if train.stages.is_empty() or train.direction() != @direction { return none }
  if not @drawer.can_supply(train.wheels()) { return none }
  if ratio.compare(train.ratio()) != 0 { return none }
  proof rational.equals_keep_order(ratio.value(), train.true_ratio(), @target.ratio.value())
  Survivor { train, ratio, miss: ratio.distance(@target.ratio) }
}

pub fn Survivor.is_exact(self) -> Bool { @miss.numerator.is_zero() }
