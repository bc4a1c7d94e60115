import ./fraction { Fraction }
import ./target { Target }

// A target with this ratio, for a shaft that turns once in `shaft` days.
pub fn target_of(ratio: Fraction, shaft: Fraction = Fraction(1, 1)) -> Target {
  Target.of(shaft.over(ratio), shaft, ratio) else panic("the ratio and the period are positive")
}
