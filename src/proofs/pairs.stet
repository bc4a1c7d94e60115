part of pairs

spec fn Pair.is_within(self, miss: Fraction, target: Fraction) -> Bool {
  ratio = Rational { top: @drivers, bottom: @driven }
  @drivers > 0 and @driven > 0 and ratio.distance(target.value()).is_at_most(miss.value())
}

spec fn difference(a: Fraction, b: Fraction) -> Rational {
  Rational { top: a.top() * b.bottom() - b.top() * a.bottom(), bottom: a.bottom() * b.bottom() }
}

proof fn low_end_is_safe(pair: Pair, target: Fraction, miss: Fraction, low: Int, scale: Int) {
  spec end = difference(target, miss)

  require pair.is_within(miss, target), scale > 0
  require low == 0 or Rational { top: low, bottom: scale }.is_at_most(end)

  claim low * pair.driven <= pair.drivers * scale

  ratio = Rational { top: pair.drivers, bottom: pair.driven }
  prove end.is_at_most(ratio)
}

proof fn high_end_is_safe(pair: Pair, target: Fraction, miss: Fraction, high: Int, scale: Int) {
  spec end = Rational {
    top: target.top() * miss.bottom() + miss.top() * target.bottom(),
    bottom: target.bottom() * miss.bottom(),
  }

  require pair.is_within(miss, target), scale > 0
  require end.top * scale <= high * end.bottom or (scale == 1 and high == Int.max_value())

  claim pair.drivers * scale <= high * pair.driven

  ratio = Rational { top: pair.drivers, bottom: pair.driven }
  prove ratio.is_at_most(end)
  if end.top * scale <= high * end.bottom {
    rational.order_is_transitive(ratio, end, Rational { top: high, bottom: scale })
  }
}
