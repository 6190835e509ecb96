// Compares generated coins with the formulas that describe them, worked out in floating point.

import ./bounds
import ./coins { Coin }
import ./helpers { At, Tenths }
import ./polynomial { Polynomial }
import ./recipes { Parts, ShortRecipe, Sixths, Step, binomial, coin_of, expanded, sixths }
import ./solve { solve }

// Returns none if any step divides 0 by 0.
fn chance_of(recipe: [Step], p: F64, q: F64) -> F64? {
  var a = p, b = q
  for step in recipe {
    match step {
      :swap => swap(edit a, edit b)
      :source(source) => b = if source == :p { p } else { q }
      :constant(n) => b = F64(n) / 6.0
      :complement => a = 1.0 - a
      :times => a = a * b
      :power(n) => a = a.powi(n)
      :choose(source) => a = a * b + (1.0 - a) * if source == :p { p } else { q }
      :mixture(n) => a = (F64(n) * a + F64(6 - n) * b) / 6.0
      :wide_mixture(parts) => {
        operands = [a, b, 1.0 - b]
        var sum = 0.0
        for (n, part) in parts { sum += F64(n) * operands[Int(part)] }
        a = sum / F64(parts.sum(part => part.0))
      }
      :against(n) => a = try share(F64(n) * a, 3.0 * b)
      :scale_odds(n) => a = try share(F64(n) * a, 3.0 * (1.0 - a))
      :odds_ratio => a = try share(a * (1.0 - b), (1.0 - a) * b)
      :exp_minus(n) => a = (-F64(n) / 3.0 * a).exp()
      :bernstein(ns) | :polynomial(ns) => a = bernstein_at(ns.map(n => Int(n)), a) / 6.0
      :hump(n) => a = F64(n) / 2.0 * a * (1.0 - a)
    }
  }

  a
}

fn bernstein_at(coefficients: [Int], p: F64) -> F64 {
  n = coefficients.size - 1
  var sum = 0.0
  for k, b in coefficients {
    sum += F64(b * binomial(n, k)) * p.powi(k) * (1.0 - p).powi(n - k)
  }

  sum
}

// The model's own rounding can leave a trace where the true sum is 0.
fn share(x: F64, y: F64) -> F64? {
  if x + y < 1e-12 { none } else { x / (x + y) }
}

fn expect_formula(recipe: [Step], p: Tenths, q: Tenths) {
  expected = chance_of(recipe, F64(p) / 10.0, F64(q) / 10.0) else return
  coin = coin_of(recipe) else panic("a coin that has a chance was refused")
  expect_chance(coin, expected, p, q)
}

fn expect_chance(coin: Coin, expected: F64, p: Tenths, q: Tenths) {
  found = solve(coin, At.tenths(p, q), width: 1e-6, settling: :bit_by_bit)
  expect found.has_chance(expected)
  expect found.high - found.low < 1e-6
}

test "a composed coin has the chance that its formula gives" (
  recipe: ShortRecipe,
  p: Tenths,
  q: Tenths,
) {
  set_time_limit(120s)
  expect_formula(recipe, p, q)
}

test "a coin that nests one kind of step in itself has its formula's chance" {
  set_time_limit(120s)
  step = each(Step.exp_minus(5), :against(5), :odds_ratio, :hump(6), :bernstein([1, 5, 2]))
  expect_formula([step, step, step], 3, 8)
}

test "a ratio of two tiny chances has its formula's chance" {
  step = each(Step.against(1), :odds_ratio)
  expect_formula([:power(3), :power(3), :swap, :power(3), :power(3), step], 1, 2)
}

test "a mixture of many parts has its formula's chance" (parts: Parts, p: Tenths, q: Tenths) {
  expect_formula([:wide_mixture(parts)], p, q)
}

// These may be outside 0 to 1, so the polynomial may need a higher degree, or be unsuitable.
type Overshoot = Int where -3 <= it <= 9
type Overshoots = List<Overshoot> where it.size <= 5

// Returns the lowest of the polynomial's dips between 0 and 1, or 1 if it has none.
fn lowest_dip(form: [Int]) -> F64 {
  values = List.filled_by(601, i => bernstein_at(form, F64(i) / 600.0))
  var lowest = 1.0
  for i in 1..600 {
    if values[i] >= values[i - 1] or values[i] > values[i + 1] { continue }
    var low = F64(i - 1) / 600.0, high = F64(i + 1) / 600.0
    for _ in 0..50 {
      third = (high - low) / 3.0
      if bernstein_at(form, low + third) < bernstein_at(form, high - third) {
        high -= third
      } else {
        low += third
      }
    }

    lowest = min(lowest, bernstein_at(form, low))
  }

  lowest
}

// Returns the Bernstein coefficients of a higher degree.
fn raised(form: [Int], degree: Int) -> List<F64> {
  var row = form.map(b => F64(b))
  for n in form.size..=degree {
    row = List.filled_by(n + 1, k => {
      (F64(k) * (row.get(k - 1) else 0.0) + F64(n - k) * (row.get(k) else 0.0)) / F64(n)
    })
  }

  row
}

// A coin's states grow with the square of its degree, and some of these would need thousands.
const solvable_degree = 150

fn expect_verdict(form: [Int], p: Tenths) {
  margin = min(lowest_dip(form), lowest_dip(form.map(b => 6 - b)))
  coefficients = expanded(form).map(n => sixths(n))
  coin = coins.source("p").polynomial(coefficients, solvable_degree) catch coins.Refusal(refusal) {
    if margin > 1e-12 {
      expect refusal == :max_degree_exceeded(solvable_degree)
      expect raised(form, solvable_degree).any(b => b < 0.0 or b > 6.0)
    } else {
      expect refusal == if margin < -1e-12 { :leaves_range } else { :touches_certainty }
      expect Polynomial.new(coefficients).as_chances(max_degree: 300) is none
    }

    return
  }

  expect margin > 1e-12
  expect_chance(coin, bernstein_at(form, F64(p) / 10.0) / 6.0, p, 0)
}

test "any polynomial either has its chance, or is refused for the right reason" (
  first: Sixths,
  middle: Overshoots,
  last: Sixths,
  p: Tenths,
) {
  set_time_limit(120s)
  expect_verdict([Int(first)] + middle.map(n => Int(n)) + [Int(last)], p)
}

test "a polynomial very close to 0 or 1 has its chance, or is refused for the right reason" {
  expect_verdict(each([5, 0, 1, 7, 7, 5], [1, 5, -1, -3, 5], [6, 3, -1, -3, 6]), 3)
}

test "a polynomial that needs 908 tosses has its chance" {
  set_time_limit(120s)
  form = [5, 0, 1, 7, 7, 5]
  coin = coins.source("p").polynomial(expanded(form).map(n => sixths(n)))
  found = bounds.bounds(coin, p: 3, q: 0, bits: 40, max_draws: 2000)
  (low, high) = (F64(found.low) / F64(found.whole), F64(found.high) / F64(found.whole))
  expect low <= bernstein_at(form, 0.3) / 6.0 <= high and high - low < 1e-6
}
