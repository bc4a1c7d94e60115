// Fractions for claims, and their laws. None of this is built into the program.

// It needn't be in lowest terms. Its comparisons only make sense if each `bottom` is positive.
pub spec data Rational { top: Int, bottom: Int }

pub spec fn whole(number: Int) -> Rational { Rational { top: number, bottom: 1 } }

pub spec fn Rational.is_below(self, other: Rational) -> Bool {
  @top * other.bottom < other.top * @bottom
}

pub spec fn Rational.is_at_most(self, other: Rational) -> Bool {
  @top * other.bottom <= other.top * @bottom
}

pub spec fn Rational.equals(self, other: Rational) -> Bool {
  @top * other.bottom == other.top * @bottom
}

// Whether it's at most `other`, and within 1% of it.
pub spec fn Rational.is_just_under(self, other: Rational) -> Bool {
  @is_at_most(other) and other.less_one_percent().is_below(self)
}

spec fn Rational.less_one_percent(self) -> Rational { @times(Rational { top: 99, bottom: 100 }) }

pub spec fn Rational.times(self, other: Rational) -> Rational {
  Rational { top: @top * other.top, bottom: @bottom * other.bottom }
}

pub spec fn Rational.over(self, other: Rational) -> Rational {
  Rational { top: @top * other.bottom, bottom: @bottom * other.top }
}

pub spec fn Rational.distance(self, other: Rational) -> Rational {
  Rational {
    top: (@top * other.bottom - other.top * @bottom).abs(),
    bottom: @bottom * other.bottom,
  }
}

pub proof fn order_is_transitive(a: Rational, b: Rational, c: Rational) {
  require a.bottom > 0, b.bottom > 0, c.bottom > 0, a.is_at_most(b), b.is_at_most(c)
  claim a.is_at_most(c)
  claim if a.is_below(b) or b.is_below(c) { a.is_below(c) }
}

pub proof fn equals_keep_order(a: Rational, b: Rational, other: Rational) {
  require a.bottom > 0, b.bottom > 0, other.bottom > 0, a.equals(b)
  claim a.is_below(other) == b.is_below(other) and other.is_below(a) == other.is_below(b)
}

pub proof fn equals_keep_distance(a: Rational, b: Rational, other: Rational) {
  require a.bottom > 0, b.bottom > 0, other.bottom > 0, a.equals(b)
  claim a.distance(other).equals(b.distance(other))
  claim other.distance(a).equals(other.distance(b))
}

pub proof fn scaling_scales_distance(factor: Rational, a: Rational, b: Rational) {
  require factor.top >= 0, factor.bottom > 0
  claim factor.times(a).distance(factor.times(b)).equals(factor.times(a.distance(b)))

  scaling_keeps_sign(a.top * b.bottom - b.top * a.bottom, factor.top * factor.bottom)
}

pub proof fn scaling_keeps_just_under(a: Rational, b: Rational, factor: Rational) {
  require factor.top > 0, factor.bottom > 0, a.is_just_under(b)
  claim a.times(factor).is_just_under(b.times(factor))
}

pub proof fn equals_keep_just_under(a: Rational, b: Rational, like_a: Rational, like_b: Rational) {
  require a.bottom > 0, b.bottom > 0, like_a.bottom > 0, like_b.bottom > 0
  require a.equals(like_a), b.equals(like_b), a.is_just_under(b)
  claim like_a.is_just_under(like_b)

  order_is_transitive(like_b.less_one_percent(), b.less_one_percent(), a)
}

proof fn scaling_keeps_sign(number: Int, factor: Int) {
  require factor >= 0
  claim (number * factor).abs() == number.abs() * factor
}
