part of numeral

proof fn whole_number_is_spelled(number: Int) {
  require number >= 0
  claim spells(decimal_with_commas(number), rational.whole(number))

  decimal_without_commas(number)
  decimal_back(number)
}

proof fn places_are_spelled(whole: Int, rest: Int, places: Int) {
  require whole >= 0, places > 0, 0 <= rest < big.power(10, places)
  claim spells(decimal_with_commas(whole) + ['.'] + decimal(rest).pad_start(places, '0'), Rational {
    top: whole * big.power(10, places) + rest,
    bottom: big.power(10, places),
  })

  before = decimal_with_commas(whole)
  after = decimal(rest).pad_start(places, '0')
  padding_keeps_value(rest, places)
  decimal_without_commas(whole)
  decimal_back(whole)
  joined_digits(decimal(whole), after)
  prove (before + ['.'] + after).find('.') == before.size
  prove (before + ['.'] + after)[..before.size] == before
  prove (before + ['.'] + after)[before.size + 1..] == after
}

proof fn padding_keeps_value(number: Int, width: Int) {
  require width > 0, 0 <= number < big.power(10, width)
  claim decimal(number).pad_start(width, '0').size == width
  claim value_of_digits(decimal(number).pad_start(width, '0'), 10) == number

  few_digits(number, width)
  decimal_back(number)
  prove decimal(number).char_count() == decimal(number).size
  zeros_are_worth_nothing(width - decimal(number).size)
  joined_digits(repeated_byte('0', width - decimal(number).size), decimal(number))
}

proof fn few_digits(number: Int, width: Int) {
  require width > 0, 0 <= number < big.power(10, width)
  claim decimal(number).size <= width

  if number >= 10 { few_digits(number / 10, width - 1) }
}

proof fn zeros_are_worth_nothing(count: Int) {
  claim value_of_digits(repeated_byte('0', count), 10) == 0
}

proof fn joined_digits(a: [u8], b: [u8]) {
  claim value_of_digits(a + b, 10)
    == value_of_digits(a, 10) * big.power(10, b.size) + value_of_digits(b, 10)

  if b.size > 0 { joined_digits(a, b[..b.size - 1]) }
}
