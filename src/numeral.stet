// Numbers that have been rounded for printing.
import big { Integer }
import ./fraction { Fraction }
import ./rational { Rational }

part proofs/numeral

// `digits`, with a point before the last `places` of them.
pub data Numeral { digits: Integer, places: Size } where digits.sign() >= 0

pub spec fn Numeral.value(self) -> Rational {
  Rational { top: @digits.value(), bottom: big.power(10, @places) }
}

// Rounds a positive number, keeping its whole part in full, and enough places to make `digits`
// significant digits.
pub fn Numeral.round(value: Fraction, digits: Size, rounding: Round) -> Numeral {
  require value.is_positive() and digits > 0
  claim result.digits.value() >= big.power(10, digits - 1)
  claim big.is_rounded_quotient(
    result.digits.value(),
    value.top() * big.power(10, result.places),
    value.bottom(),
    rounding,
  )

  enough = Integer.from_int(10).pow(digits - 1)
  var scaled = value, places: Size = 0
  while scaled.floor().compare(enough) < 0 {
    invariant scaled.top() == value.top() * big.power(10, places)
    invariant scaled.bottom() == value.bottom()

    scaled = scaled.times(10)
    places += 1
  }

  Numeral { digits: scaled.round(rounding), places }
}

// Whether the text is this number, as in 1,234.05.
pub spec fn spells(text: [u8], value: Rational) -> Bool {
  (whole, after_point) = text.cut('.')
  places = after_point else []
  value.equals(Rational {
    top: value_of_digits(whole.filter(byte => byte != ',') + places, 10),
    bottom: big.power(10, places.size),
  })
}

// Writes it with commas, and with no zeros at the end of its places.
pub fn Numeral.text(self) -> Text {
  claim spells(result, @value())

  @shortened().text_in_full()
}

fn Numeral.shortened(self) -> Numeral {
  claim result.value().equals(@value())

  var digits = @digits, places = @places
  while places > 0 {
    invariant @value().equals(Rational { top: digits.value(), bottom: big.power(10, places) })

    shorter = split_off(digits, 1)
    if not shorter.remainder.is_zero() { break }
    digits = shorter.quotient
    places -= 1
  }

  Numeral { digits, places }
}

fn Numeral.text_in_full(self) -> Text {
  claim spells(result, @value())

  Numeral { digits, places } = self
  parts = split_off(digits, places)
  whole = parts.quotient.decimal().with_commas()
  proof whole_number_is_spelled(parts.quotient.value())
  if places == 0 { return whole }

  proof places_are_spelled(parts.quotient.value(), parts.remainder.value(), places)
  "{whole}.{parts.remainder.decimal().pad_start(places, '0')}"
}

// The remainder is the last `count` digits, and the quotient is the rest.
fn split_off(digits: Integer, count: Size) -> big.Division {
  digits.div_rem_floor(Integer.from_int(10).pow(count)) else panic("a power of ten isn't zero")
}
