// How long a model planet keeps its place.
import ./fraction { Fraction }
import ./numeral { Numeral }
import ./rational { Rational, whole }
import ./target { Target }

part proofs/drift

pub type Unit = day | year
pub data Span { amount: Numeral, unit: Unit }

const days_in_year = Fraction(1461, 4)

pub spec fn Span.days(self) -> Rational {
  match @unit {
    :day => @amount.value()
    :year => @amount.value().times(Rational { top: 36_525, bottom: 100 })
  }
}

// How many degrees apart the model and the real planet are after this many days, if the model makes
// `ratio` turns for each turn of the shaft.
pub spec fn degrees_off(target: Target, ratio: Rational, days: Rational) -> Rational {
  model_turns = days.over(target.shaft.value()).times(ratio)
  sky_turns = days.over(target.planet.value())
  model_turns.distance(sky_turns).times(whole(360))
}

// Whether the model is at most a degree out after this many years.
pub spec fn keeps_place(target: Target, ratio: Rational, years: Rational) -> Bool {
  days = years.times(Rational { top: 36_525, bottom: 100 })
  degrees_off(target, ratio, days).is_at_most(whole(1))
}

// The most turns that a planet can gain or lose in a turn of the shaft, and still keep its place.
pub fn tolerance(target: Target, years: Fraction) -> Fraction {
  require years.is_positive()
  claim every ratio: Rational {
    if ratio.bottom > 0 {
      keeps_place(target, ratio, years.value())
        == ratio.distance(target.ratio.value()).is_at_most(result.value())
    }
  } by {
    drift_is_within_a_degree(target, ratio, years.value())
  }

  target.shaft.over(days_in_year).over(years.times(360))
}

// Returns none if the planet never drifts.
pub fn time_per_degree(target: Target, ratio: Fraction) -> Span? {
  claim (result is none) == ratio.value().equals(target.ratio.value())

  // By then the planet is at most a degree out, and more than 0.99 of one.
  claim if result is some(span) {
    degrees_off(target, ratio.value(), span.days()).is_just_under(whole(1))
  }

  days = try days_per_degree(ratio.distance(target.ratio), target.shaft)
  span = Span.at_most(days)
  proof drift_grows_evenly(target, ratio.value(), days.value(), span.days())
  span
}

// `miss` is the turns that the planet gains or loses in one turn of the shaft, which takes `shaft`
// days. Returns none if it never drifts.
fn days_per_degree(miss: Fraction, shaft: Fraction) -> Fraction? {
  require miss.numerator.sign() >= 0
  claim (result is none) == (miss.top() == 0)

  // (days / shaft) turns of the shaft, times the miss, times 360, make one degree.
  claim if result is some(days) {
    days.top() * shaft.bottom() * miss.top() * 360 == days.bottom() * shaft.top() * miss.bottom()
  }

  if miss.is_positive() { shaft.over(miss.times(360)) } else { none }
}

// Rounds down, so that a train is never made to look better than it is.
fn Span.at_most(days: Fraction) -> Span {
  require days.is_positive()
  claim result.days().is_just_under(days.value())

  if days.compare(days_in_year) < 0 { return Span { amount: three_digits(days), unit: :day } }
  Span { amount: three_digits(days.over(days_in_year)), unit: :year }
}

fn three_digits(amount: Fraction) -> Numeral {
  require amount.is_positive()
  claim result.value().is_just_under(amount.value())

  Numeral.round(amount, 3, :floor)
}

pub fn Span.text(self) -> Text {
  claim result == "{@amount.text()} {@unit.name}" or result == "{@amount.text()} {@unit.name}s"

  number = @amount.text()
  if number == "1" { "1 {@unit.name}" } else { "{number} {@unit.name}s" }
}
