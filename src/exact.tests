test "decimal periods become an exact target in lowest terms" {
  expect read_target("0.1", "0.3").ratio == Fraction(3, 1)

  moon = read_target("29.5", "1/24")
  expect moon.planet == Fraction(59, 2) and moon.shaft == Fraction(1, 24)
  expect moon.ratio == Fraction(1, 708)
}

test "no digit is lost, however long the period" {
  expect "{read_target("1", "1.0000000000000000000000001").ratio}"
    == "10000000000000000000000001/10000000000000000000000000"
}

test "what isn't a positive number is refused" {
  expect not is_period(
    each("", ".", "0", "0.00", "-3", "1e9", "1/0", "0/1", "1.5/2", "1/2/3", "1.2.3", " 1", "1_0")
  )
  expect not is_period("1".repeat(101))
}

table Piece | text: Str {
  zero      | "0"
  seven     | "7"
  point     | "."
  slash     | "/"
}

test "Python can read every period that's accepted" (pieces: List<Piece>) {
  period = Period.of(pieces.first_items(5).map(piece => piece.text).join("")) else return
  expect read_target(period, period).ratio == Fraction(1, 1)
}

test "a wrong division from Python is caught" {
  Exact.target.answer_next(Reading {
    planet: Fraction(2, 1),
    shaft: Fraction(1, 1),
    ratio: Fraction(2, 1),
  })

  expect read_target("2", "1") fails WrongTarget {}
}

test "a period that Python read as a float is caught" {
  long = "2.0000000000000000000000001"
  two = Fraction(2, 1)
  Exact.target.answer_next(Reading { planet: two, shaft: two, ratio: Fraction(1, 1) })
  (planet, shaft) = each((long, "2"), ("2", long))
  expect read_target(planet, shaft) fails WrongTarget {}
}

test "Python reduces a ratio" {
  expect Exact.lowest_terms(Fraction(140, 660)) == Fraction(7, 33)
}
