// Coins that are generated from a list of steps, for any test that should hold of every coin.

import ./coins { Coin, Fraction }
import ./helpers { p, q }

pub type Source = p | q
pub type Sixths = Int where 0 <= it <= 6
pub type Exponent = Int where 0 <= it <= 3
pub type Coefficients = List<Sixths> where 1 <= it.size <= 6

// Each part's weight is its share of their total.
pub type Parts = List<(Sixths, Operand)> where it.size <= 7 and it.any(part => part.0 > 0)
pub type Operand = first | second | not_second

// A recipe works on two coins, which start as p and q. `source` and `constant` replace the second,
// `swap` exchanges them, and every other step makes a new first coin from them.
pub type Step =
  | swap
  | source(Source)
  | constant(Sixths)
  | complement
  | times
  | power(Exponent)
  | choose(Source)
  | mixture(Sixths)
  | wide_mixture(Parts)
  | against(Sixths)
  | scale_odds(Sixths)
  | odds_ratio
  | exp_minus(Sixths)
  | bernstein(Coefficients)
  | polynomial(Coefficients)
  | hump(Sixths)

// The states to explore multiply with each level of nesting.
pub type ShortRecipe = List<Step> where it.size <= 3
pub type Recipe = List<Step> where it.size <= 12

// Returns none if the package refuses a ratio as 0/0.
pub fn coin_of(recipe: [Step]) -> Coin? {
  var a = p(), b = q()
  for step in recipe {
    match step {
      :swap => swap(edit a, edit b)
      :source(source) => b = coins.source(source.name)
      :constant(n) => b = coins.constant(sixths(n))
      else => a = combined(step, a, b) catch coins.Refusal.zero_over_zero { return none }
    }
  }

  a
}

pub fn sixths(n: Int) -> Fraction { coins.fraction(n, 6) }

pub fn combined(step: Step, a: Coin, b: Coin) -> Coin {
  match step {
    :swap | :source(_) | :constant(_) => a
    :complement => a.complement()
    :times => a.times(b)
    :power(n) => a.power(n)
    :choose(source) => a.choose(b, coins.source(source.name))
    :mixture(n) => coins.mixture([(sixths(n), a), (sixths(6 - n), b)])
    :wide_mixture(parts) => {
      total = parts.sum(part => part.0)
      operands = [a, b, b.complement()]
      coins.mixture(parts.map(((n, part)) => (coins.fraction(n, total), operands[Int(part)])))
    }
    :against(n) => a.against(b, weight: sixths(2 * n))
    :scale_odds(n) => a.scale_odds(sixths(2 * n))
    :odds_ratio => a.odds_ratio(b)
    :exp_minus(n) => a.exp_minus(sixths(2 * n))
    :bernstein(ns) => a.bernstein(ns.map(n => sixths(n)))
    :polynomial(ns) => a.polynomial(expanded(ns.map(n => Int(n))).map(n => sixths(n)))
    :hump(n) => a.polynomial([sixths(0), sixths(3 * n), sixths(-3 * n)])
  }
}

pub fn binomial(n: Int, k: Int) -> Int {
  var ways = 1
  for i in 0..k { ways = ways * (n - i) / (i + 1) }
  ways
}

// Multiplies a Bernstein form out, and returns its ordinary coefficients.
pub fn expanded(coefficients: [Int]) -> List<Int> {
  n = coefficients.size - 1
  var terms = List.filled(n + 1, 0)
  for k, b in coefficients {
    for i in 0..=n - k {
      terms[k + i] += b * binomial(n, k) * binomial(n - k, i) * (-1).pow(i)
    }
  }

  terms
}
