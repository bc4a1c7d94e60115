// Asks Python's fractions module for exact values. exact.py answers the port.
import big { Integer, Nat }
import json
import ./fraction { Fraction }
import ./rational { Rational }
import ./recheck { Candidate }
import ./target { Target }
import ./train { Train }

// A number of days, as the builder wrote it. Python would also read 1e999999999, and never finish.
pub type Period = Text
  where is_period(it),
    "has to be a number of days above 0, such as 87.9691 or 1/24, in at most 100 characters"

// Period's message, for a period that std/cli doesn't read. A `where` can't name a constant, so the
// build gets the words by having a reader refuse an empty one.
pub const not_a_period: Text = period_refusal()

fn period_refusal() -> Text {
  _ = json.decode<Period>(`""`) catch e { return "{e.reason}" }
  panic("an empty text isn't a period")
}

pub type Years = Text
  where is_period(it),
    "has to be a number of years above 0, such as 25 or 1/2, in at most 100 characters"

fn is_period(text: Str) -> Bool {
  if text.size > 100 { return false }
  if text.cut('/') is (top, some(bottom)) { return is_counting(top) and is_counting(bottom) }
  (whole, places) = text.cut('.')
  is_counting("{whole}{places else ""}")
}

// Whether the text is all digits, and isn't zero.
fn is_counting(text: Str) -> Bool {
  text.bytes.all(byte => byte.is_digit()) and text.bytes.any(byte => byte != '0')
}

// What Python made of the periods, before it's checked.
pub data Reading { planet: Fraction, shaft: Fraction, ratio: Fraction }

pub port Exact {
  target(planet: Str, shaft: Str) readonly -> Reading
  lowest_terms(ratio: Fraction) readonly -> Fraction
}

pub data WrongTarget {}

// Python's reading of the digits and its division are both checked, by cross-multiplication.
pub fn read_target(planet: Period, shaft: Period) -> Target {
  claim if succeeds {
    is_entered_as(result.planet, planet) and is_entered_as(result.shaft, shaft)
  }

  Reading { planet: planet_days, shaft: shaft_days, ratio } = Exact.target(planet, shaft)
  if not is_read_right(planet_days, planet) or not is_read_right(shaft_days, shaft) {
    fail WrongTarget {}
  }

  Target.of(planet_days, shaft_days, ratio) else fail WrongTarget {}
}

// Years are written like a period, so they're read and checked as one.
pub fn read_years(years: Years) -> Fraction {
  claim if succeeds { result.is_positive() and is_entered_as(result, years) }

  read_target(years, "1").planet
}

pub spec fn is_entered_as(days: Fraction, text: [u8]) -> Bool {
  if text.cut('/') is (top, some(bottom)) {
    return days.value()
      .equals(Rational { top: value_of_digits(top, 10), bottom: value_of_digits(bottom, 10) })
  }

  (whole, after_point) = text.cut('.')
  places = after_point else []
  days.value().equals(Rational {
    top: value_of_digits(whole + places, 10),
    bottom: big.power(10, places.size),
  })
}

fn is_read_right(days: Fraction, period: Period) -> Bool {
  claim result == is_entered_as(days, period)

  if period.cut('/') is (top, some(bottom)) {
    return is_quotient(days, number(top), number(bottom))
  }

  (whole, after_point) = period.cut('.')
  places = after_point else ""
  is_quotient(days, number("{whole}{places}"), Integer.from_int(10).pow(places.size))
}

fn is_quotient(days: Fraction, top: Integer, bottom: Integer) -> Bool {
  days.numerator.mul(bottom).compare(top.mul(days.denominator)) == 0
}

fn number(digits: Str) -> Integer {
  (Nat.parse_decimal(digits) else panic("each part of a Period is all digits")).to_integer()
}

pub spec fn has_changed_a_ratio() -> Bool {
  any Exact.lowest_terms(ratio) returned reduced { not reduced.value().equals(ratio.value()) }
}

// Python's ratios are taken as they come, and left for the recheck.
pub fn with_reduced_ratios(trains: [Train]) -> List<Candidate> {
  claim result.size == trains.size
  claim every at, found in trains { result[at].train == found }
  claim has_changed_a_ratio()
    or every candidate in result { candidate.ratio.value().equals(candidate.train.true_ratio()) }

  trains.map(found => Candidate { train: found, ratio: Exact.lowest_terms(found.ratio()) })
}
