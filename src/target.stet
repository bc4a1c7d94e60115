// What the orrery has to match. Only this module can make a Target, so the periods that a drift is
// worked out from can't come apart from the ratio that a train was measured against.
import ./fraction { Fraction }

// The periods are in days, and `ratio` is the planet's turns for each turn of the shaft.
pub type Target {
  pub readonly planet: Fraction,
  pub readonly shaft: Fraction,
  pub readonly ratio: Fraction,
}
  claim @planet.top() > 0 and @shaft.top() > 0 and @ratio.top() > 0
  claim is_quotient(@ratio, @shaft, @planet)

pub spec fn is_quotient(ratio: Fraction, shaft: Fraction, planet: Fraction) -> Bool {
  ratio.top() * planet.top() * shaft.bottom() == ratio.bottom() * planet.bottom() * shaft.top()
}

// Checks the ratio by cross-multiplication.
pub fn Target.of(planet: Fraction, shaft: Fraction, ratio: Fraction) -> Target? {
  claim (result is not none)
    == (planet.top() > 0 and shaft.top() > 0 and is_quotient(ratio, shaft, planet))
  claim if result is some(made) {
    made.planet == planet and made.shaft == shaft and made.ratio == ratio
  }

  if not planet.is_positive() or not shaft.is_positive() { return none }
  if ratio.compare(shaft.over(planet)) != 0 { return none }
  Target { planet, shaft, ratio }
}
