part of shortlist

// The miss was measured from the reduced ratio, which makes no difference.
proof fn best_is_unbeaten(request: Request, best: Survivor, other: Survivor) {
  require request.is_met_by(best), request.is_met_by(other), request.is_best(best.train)
  claim not beats(other, best)

  wanted = request.target.ratio.value()
  rational.equals_keep_distance(best.ratio.value(), best.train.true_ratio(), wanted)
  rational.equals_keep_distance(other.ratio.value(), other.train.true_ratio(), wanted)
  rational.equals_keep_order(best.miss.value(), request.miss_of(best.train), other.miss.value())
  rational.equals_keep_order(
    other.miss.value(),
    request.miss_of(other.train),
    request.miss_of(best.train),
  )
}
