part of drift

// If the planet is just a degree out after `limit` days, it's nearly that a little earlier.
proof fn drift_grows_evenly(target: Target, ratio: Rational, limit: Rational, days: Rational) {
  require ratio.bottom > 0, limit.bottom > 0, days.bottom > 0, days.top >= 0
  require days.is_just_under(limit)
  require limit.top * target.shaft.bottom() * ratio.distance(target.ratio.value()).top * 360
    == limit.bottom * target.shaft.top() * ratio.distance(target.ratio.value()).bottom
  claim degrees_off(target, ratio, days).is_just_under(whole(1))

  miss = ratio.distance(target.ratio.value())
  each_day = miss.times(whole(360)).over(target.shaft.value())
  degrees_follow_from_miss(target, ratio, days)
  rational.scaling_keeps_just_under(days, limit, each_day)
  rational.equals_keep_just_under(
    days.times(each_day),
    limit.times(each_day),
    degrees_off(target, ratio, days),
    whole(1),
  )
}

proof fn drift_is_within_a_degree(target: Target, ratio: Rational, years: Rational) {
  spec miss = ratio.distance(target.ratio.value())

  require ratio.bottom > 0, years.bottom > 0, years.top > 0

  claim keeps_place(target, ratio, years)
    == (miss.top * target.shaft.bottom() * years.top * 131_490
      <= miss.bottom * target.shaft.top() * years.bottom)

  days = years.times(Rational { top: 36_525, bottom: 100 })
  degrees_follow_from_miss(target, ratio, days)
  rational.equals_keep_order(
    degrees_off(target, ratio, days),
    days.times(miss.times(whole(360)).over(target.shaft.value())),
    whole(1),
  )
}

proof fn degrees_follow_from_miss(target: Target, ratio: Rational, days: Rational) {
  require ratio.bottom > 0, days.bottom > 0, days.top >= 0
  claim degrees_off(target, ratio, days).equals(
    days.times(ratio.distance(target.ratio.value()).times(whole(360)).over(target.shaft.value()))
  )

  shaft_turns = days.over(target.shaft.value())
  model_turns = shaft_turns.times(ratio)
  sky_turns = shaft_turns.times(target.ratio.value())
  prove sky_turns.equals(days.over(target.planet.value()))
  rational.equals_keep_distance(sky_turns, days.over(target.planet.value()), model_turns)
  rational.scaling_scales_distance(shaft_turns, ratio, target.ratio.value())
  rational.order_is_transitive(
    model_turns.distance(days.over(target.planet.value())),
    model_turns.distance(sky_turns),
    shaft_turns.times(ratio.distance(target.ratio.value())),
  )
  rational.order_is_transitive(
    shaft_turns.times(ratio.distance(target.ratio.value())),
    model_turns.distance(sky_turns),
    model_turns.distance(days.over(target.planet.value())),
  )
}

pub proof fn equal_ratios_drift_alike(target: Target, a: Rational, b: Rational, days: Rational) {
  require a.bottom > 0, b.bottom > 0, a.equals(b), days.bottom > 0
  require degrees_off(target, a, days).is_just_under(whole(1))
  claim degrees_off(target, b, days).is_just_under(whole(1))

  shaft_turns = days.over(target.shaft.value())
  rational.equals_keep_distance(
    shaft_turns.times(a),
    shaft_turns.times(b),
    days.over(target.planet.value()),
  )
  rational.equals_keep_just_under(
    degrees_off(target, a, days),
    whole(1),
    degrees_off(target, b, days),
    whole(1),
  )
}
