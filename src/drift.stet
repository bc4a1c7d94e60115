// How long a model planet keeps its place.
import big { Integer }
import ./fraction { Fraction }

const days_in_year = Fraction(1461, 4)

// `miss` is the turns that the planet gains or loses in one turn of the shaft, which takes `shaft`
// days. Returns none if it never drifts.
pub fn days_per_degree(miss: Fraction, shaft: Fraction) -> Fraction? {
  require miss.numerator.sign() >= 0
  claim (result is none) == (miss.top() == 0)

  // (days / shaft) turns of the shaft, times the miss, times 360, make one degree.
  claim if result is some(days) {
    days.top() * shaft.bottom() * miss.top() * 360 == days.bottom() * shaft.top() * miss.bottom()
  }

  if miss.is_positive() { shaft.over(miss.times(360)) } else { none }
}

// Rounds down, so that a train is never made to look better than it is.
pub fn describe(days: Fraction) -> Text {
  if days.compare(days_in_year) < 0 { return with_unit(days, "day") }
  with_unit(days.over(days_in_year), "year")
}

fn with_unit(amount: Fraction, unit: Str) -> Text {
  number = decimal(amount, 3, :floor)
  if number == "1" { "1 {unit}" } else { "{number} {unit}s" }
}

// Writes a positive number with its whole part in full, and enough places to make `digits`
// significant digits.
pub fn decimal(value: Fraction, digits: Size, rounding: Round) -> Text {
  require value.is_positive() and digits > 0

  enough = Integer.from_int(10).pow(digits - 1)
  var scaled = value, places = 0
  while scaled.floor().compare(enough) < 0 {
    scaled = scaled.times(10)
    places += 1
  }

  text = "{scaled.round(rounding)}".pad_start(places + 1, '0')
  point = text.size - places
  "{text[..point].with_commas()}.{text[point..]}".without_trailing_zeros().trim_suffix(".")
}
