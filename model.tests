// Compares generated coins with the formulas that describe them, worked out in floating point.

import ./coins { Coin }
import ./helpers { At, Tenths }
import ./recipes { Parts, ShortRecipe, Step, binomial, coin_of }
import ./solve { solve }

// Returns none if any step divides 0 by 0.
fn chance_of(recipe: [Step], p: F64, q: F64) -> F64? {
  var a = p, b = q
  for step in recipe {
    match step {
      :swap => swap(edit a, edit b)
      :source(source) => b = if source == :p { p } else { q }
      :constant(n) => b = F64(n) / 6.0
      :complement => a = 1.0 - a
      :times => a = a * b
      :power(n) => a = a.powi(n)
      :choose(source) => a = a * b + (1.0 - a) * if source == :p { p } else { q }
      :mixture(n) => a = (F64(n) * a + F64(6 - n) * b) / 6.0
      :wide_mixture(parts) => {
        operands = [a, b, 1.0 - b]
        var sum = 0.0
        for (n, part) in parts { sum += F64(n) * operands[Int(part)] }
        a = sum / F64(parts.sum(part => part.0))
      }
      :against(n) => a = try share(F64(n) * a, 3.0 * b)
      :scale_odds(n) => a = try share(F64(n) * a, 3.0 * (1.0 - a))
      :odds_ratio => a = try share(a * (1.0 - b), (1.0 - a) * b)
      :exp_minus(n) => a = (-F64(n) / 3.0 * a).exp()
      :bernstein(ns) | :polynomial(ns) => a = bernstein_at(ns.map(n => Int(n)), a) / 6.0
      :hump(n) => a = F64(n) / 2.0 * a * (1.0 - a)
    }
  }

  a
}

pub fn bernstein_at(coefficients: [Int], p: F64) -> F64 {
  n = coefficients.size - 1
  var sum = 0.0
  for k, b in coefficients {
    sum += F64(b * binomial(n, k)) * p.powi(k) * (1.0 - p).powi(n - k)
  }

  sum
}

// The model's own rounding can leave a trace where the true sum is 0.
fn share(x: F64, y: F64) -> F64? {
  if x + y < 1e-12 { none } else { x / (x + y) }
}

fn expect_formula(recipe: [Step], p: Tenths, q: Tenths) {
  expected = chance_of(recipe, F64(p) / 10.0, F64(q) / 10.0) else return
  coin = coin_of(recipe) else panic("a coin that has a chance was refused")
  expect_chance(coin, expected, p, q)
}

pub fn expect_chance(coin: Coin, expected: F64, p: Tenths, q: Tenths) {
  found = solve(coin, At.tenths(p, q), width: 1e-6, settling: :bit_by_bit)
  expect found.has_chance(expected)
  expect found.high - found.low < 1e-6
}

test "a composed coin has the chance that its formula gives" (
  recipe: ShortRecipe,
  p: Tenths,
  q: Tenths,
) {
  set_time_limit(120s)
  expect_formula(recipe, p, q)
}

test "a coin that nests one kind of step in itself has its formula's chance" {
  set_time_limit(120s)
  step = each(Step.exp_minus(5), :against(5), :odds_ratio, :hump(6), :bernstein([1, 5, 2]))
  expect_formula([step, step, step], 3, 8)
}

test "a ratio of two tiny chances has its formula's chance" {
  step = each(Step.against(1), :odds_ratio)
  expect_formula([:power(3), :power(3), :swap, :power(3), :power(3), step], 1, 2)
}

test "a mixture of many parts has its formula's chance" (parts: Parts, p: Tenths, q: Tenths) {
  expect_formula([:wide_mixture(parts)], p, q)
}
