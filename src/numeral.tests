test "rounding to the nearest can carry into the whole part" {
  expect Numeral.round(Fraction(9996, 1000), 3, :half_even).text() == "10"
  expect Numeral.round(Fraction(2, 3), 12, :half_even).text() == "0.666666666667"
}

test "only the zeros at the end of the places are dropped" {
  expect Numeral { digits: Integer.from_int(1_200_050), places: 3 }.text() == "1,200.05"
  expect Numeral { digits: Integer.from_int(1_200_000), places: 3 }.text() == "1,200"
  expect Numeral { digits: Integer.from_int(0), places: 3 }.text() == "0"
}
