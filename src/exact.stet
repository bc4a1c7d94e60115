// Asks Python's fractions module for exact values. exact.py answers the port.
import ./fraction { Fraction }
import ./target { Target }

// A number of days, as the builder wrote it. Python would also read 1e999999999, and never finish.
pub type Period = Text
  where is_period(it),
    "has to be a number of days above 0, such as 87.9691 or 1/24, in at most 100 characters"

fn is_period(text: Str) -> Bool {
  if text.size > 100 { return false }
  if text.cut('/') is (top, some(bottom)) { return is_counting(top) and is_counting(bottom) }
  (whole, places) = text.cut('.')
  is_counting("{whole}{places else ""}")
}

// Whether the text is all digits, and isn't zero.
fn is_counting(text: Str) -> Bool {
  text.bytes.all(byte => byte.is_digit()) and text.bytes.any(byte => byte != '0')
}

// What Python made of the periods, before it's checked.
pub data Reading { planet: Fraction, shaft: Fraction, ratio: Fraction }

pub port Exact {
  target(planet: Str, shaft: Str) readonly -> Reading
  lowest_terms(ratio: Fraction) readonly -> Fraction
}

pub data WrongTarget {}

// Python's division is checked by cross-multiplication. Its reading of the digits is trusted.
pub fn read_target(planet: Period, shaft: Period) -> Target {
  Reading { planet: planet_days, shaft: shaft_days, ratio } = Exact.target(planet, shaft)
  Target.of(planet_days, shaft_days, ratio) else fail WrongTarget {}
}
