// A Bernoulli factory: it combines coins whose odds are unknown into coins with exactly related
// odds, without ever estimating them.

pub module

import big { Integer }
import ./chance
import ./fraction as fractions

pub type Fraction = fractions.Fraction
pub type ZeroDenominator = fractions.ZeroDenominator

// Returns a fraction such as 2/3, or with one argument a whole number.
pub fn fraction(numerator: Int, denominator: Int = 1) -> Fraction fails ZeroDenominator {
  claim fails == (denominator == 0)
  claim if succeeds { result.is_ratio(numerator, denominator) }

  Fraction.of(Integer.from_int(numerator), Integer.from_int(denominator))
}
