import ./exact

test "a planet that gains a turn in 360 turns of the shaft gains a degree in one" {
  days = days_per_degree(Fraction(1, 360), Fraction(7, 1)) else panic("it drifts")
  expect days.compare(Fraction(7, 1)) == 0
  expect days_per_degree(Fraction(0, 5), Fraction(7, 1)) is none
}

fn describe(days: Fraction) -> Text { Span.at_most(days).text() }

test "times are in days or years, and are rounded down" {
  expect describe(Fraction(1, 30_000)) == "0.0000333 days"
  expect describe(Fraction(1, 1)) == "1 day"
  expect describe(Fraction(1999, 100)) == "19.9 days"
  expect describe(Fraction(100, 1)) == "100 days"
  expect describe(Fraction(36_524, 100)) == "365 days"
  expect describe(Fraction(36_525, 100)) == "1 year"
  expect describe(Fraction(730, 1)) == "1.99 years"
  expect describe(Fraction(365_250_000, 1)) == "1,000,000 years"
}

type Term = Int where 1 <= it <= 1_000_000

test "a time is never overstated, and is within 1%" (top: Term, bottom: Term) {
  shown = exact.read_target("1", three_digits(Fraction(top, bottom)).text().replace(",", "")).ratio
  expect shown.compare(Fraction(top, bottom)) <= 0
  expect shown.compare(Fraction(99 * top, 100 * bottom)) > 0
}
