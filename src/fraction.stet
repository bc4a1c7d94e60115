// Exact fractions. Their parts are integers of any size, so nothing here overflows or rounds.
import big { Integer }
import ./rational { Rational }

// It needn't be in lowest terms, so compare two of them with `compare`, and not with `==`.
pub data Fraction { numerator: Integer, denominator: Integer } where denominator.sign() > 0

pub Fraction is Shown {
  fn text(self) -> Text { "{@numerator}/{@denominator}" }
}

pub fn Fraction.new(numerator: Int, denominator: Int) -> Fraction {
  require denominator > 0
  claim result.top() == numerator and result.bottom() == denominator

  Fraction { numerator: Integer.from_int(numerator), denominator: Integer.from_int(denominator) }
}

pub spec fn Fraction.top(self) -> Int { @numerator.value() }
pub spec fn Fraction.bottom(self) -> Int { @denominator.value() }

pub spec fn Fraction.value(self) -> Rational { Rational { top: @top(), bottom: @bottom() } }

pub fn Fraction.is_positive(self) -> Bool { @numerator.sign() > 0 }

// Returns -1, 0 or 1, as this is less than, equal to or greater than `other`.
pub fn Fraction.compare(self, other: Fraction) -> Int {
  claim (result < 0) == (@top() * other.bottom() < other.top() * @bottom())
  claim (result == 0) == (@top() * other.bottom() == other.top() * @bottom())

  @numerator.mul(other.denominator).compare(other.numerator.mul(@denominator))
}

pub fn Fraction.plus(self, other: Fraction) -> Fraction {
  claim result.top() == @top() * other.bottom() + other.top() * @bottom()
  claim result.bottom() == @bottom() * other.bottom()

  Fraction {
    numerator: @numerator.mul(other.denominator).add(other.numerator.mul(@denominator)),
    denominator: @denominator.mul(other.denominator),
  }
}

pub fn Fraction.times(take self, factor: Int) -> Fraction {
  Fraction { numerator: @numerator.mul_int(factor), denominator: @denominator }
}

pub fn Fraction.floor(self) -> Integer { @round(:floor) }

pub fn Fraction.round(self, rounding: Round) -> Integer {
  @numerator.div_rounded(@denominator, rounding) else panic("a denominator is never zero")
}

pub fn Fraction.over(self, divisor: Fraction) -> Fraction {
  require divisor.is_positive()
  claim result.top() == @top() * divisor.bottom() and result.bottom() == @bottom() * divisor.top()

  Fraction {
    numerator: @numerator.mul(divisor.denominator),
    denominator: @denominator.mul(divisor.numerator),
  }
}

// How far apart the two are.
pub fn Fraction.distance(self, other: Fraction) -> Fraction {
  claim result.top() == (@top() * other.bottom() - other.top() * @bottom()).abs()
  claim result.bottom() == @bottom() * other.bottom()

  Fraction {
    numerator: @numerator.mul(other.denominator).sub(other.numerator.mul(@denominator)).abs(),
    denominator: @denominator.mul(other.denominator),
  }
}

expect Fraction(1, 3).distance(Fraction(1, 2)) == Fraction(1, 6)
expect Fraction(1, 3).plus(Fraction(1, 2)) == Fraction(5, 6)
expect Fraction(2, 3).times(4).floor() == Integer.from_int(2)
expect Fraction(2, 4).compare(Fraction(1, 2)) == 0
expect Fraction(1, 2).over(Fraction(3, 4)) == Fraction(4, 6)

test "cross products that agree in their low 64 bits aren't equal" {
  expect Fraction(1 << 32, 1).compare(Fraction(0, 1 << 32)) == 1
  expect Fraction(1 << 40, 1 << 41).compare(Fraction(1 << 42, 1 << 40)) == -1
}
