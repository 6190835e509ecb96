// Polynomials in powers of p: their Bernstein forms, their chances, and which are refused.

import ./bounds { has_chance }
import ./coins { Refusal, fraction, mixture }
import ./helpers { At, Tenths, all_over, p, q }
import ./model { bernstein_at, expect_chance }
import ./recipes { Sixths, expanded, sixths }
import ./solve { solve }

// Returns the Bernstein coefficients as text, or "none".
fn converted(numerators: [Int], denominator: Int, max_degree: Int = 100) -> Text {
  coefficients = all_over(denominator, numerators)
  chances = Polynomial.new(coefficients).as_chances(max_degree) else return "none"
  chances.map(chance => "{chance}").join(" ")
}

expect converted([0, 0, 3, -2], 1) == "0 0 1 1"
expect converted([1, -1, 0, 0], 2) == "1/2 0"
expect converted([0, 0], 1) == "0"
expect converted([3], 2) == "none" and converted([0, 2], 1) == "none"

// 3p(1 - p) has the coefficient 3/2 at degree 2.
expect converted([0, 3, -3], 1) == "0 1 1 0"
expect converted([0, 3, -3], 1, max_degree: 2) == "none"

test "the degree is raised no further than it has to be" {
  // For an odd n, the largest coefficient of cp(1 - p) is c(n + 1) / 4n, which is 1 for this c.
  n = 2 * each(1..40) + 1
  coefficients = all_over(n + 1, [0, 4 * n, -4 * n])
  polynomial = Polynomial.new(coefficients)
  expect polynomial.as_chances(each(n, Int.max_value()))?.size == n + 1
  expect polynomial.as_chances(n - 1) is none
}

test "counting roots and raising the degree agree on which small cubics are suitable" {
  coefficients = [each(0..=2), each(-4..=8), each(-8..=4), each(-2..=2)].map(n => fraction(n, 2))
  polynomial = Polynomial.new(coefficients)
  expect (polynomial.range() == :suitable) == (polynomial.as_chances(500) is not none)
}

test "polynomials in powers of p have exactly their chances" {
  expect has_chance(p().polynomial(all_over(1, [0, 0, 3, -2])), fraction(216, 1000))
  expect has_chance(p().polynomial(all_over(10, [0, 39, -39])), fraction(819, 1000))
  expect has_chance(q().polynomial(all_over(10, [3, -10, 10])), fraction(14, 100))
  expect has_chance(p().polynomial(all_over(1, [1, 0])), fraction(1))
}

test "a long polynomial takes the flips that README.md says, and its mixture of powers far fewer" {
  set_time_limit(120s)
  long = p().polynomial(List.filled(200, fraction(1, 200)))
  expect long.toss(_ => false).cost.total_flips() == 199
  powers = mixture(List.filled_by(200, k => (fraction(1, 200), p().power(k))))
  found = solve(powers, At { p: 0.3 }, width: 1e-6)
  expect (found.flips - 1.4).abs() < 0.05 and (found.low - 1.0 / 140.0).abs() < 1e-6
}

test "a polynomial that needs too high a degree says so" {
  close = all_over(100, [0, 399, -399])
  expect p().polynomial(close, max_degree: 398) fails :max_degree_exceeded(398)
  _ = p().polynomial(close, max_degree: 399)
  expect p().polynomial([]) fails :no_coefficients
}

test "max_degree only limits how far a polynomial's degree is raised" {
  expect has_chance(p().polynomial(all_over(1, [0, 0, 0, 1]), max_degree: 1), fraction(27, 1000))
  expect p().polynomial(all_over(1, [0, 3, -3]), max_degree: 2) fails Refusal(refusal)
    and "{refusal}" == "this polynomial needs more tosses than max_degree, which is 2"
}

test "a polynomial that leaves 0 to 1 is refused, however slightly it does" {
  scale = 10.pow(18)
  expect p().polynomial(all_over(1, [0, 2])) fails :leaves_range
  expect p().polynomial(all_over(2, [each(-1, 3)])) fails :leaves_range
  expect p().polynomial(all_over(scale, [-1, scale])) fails :leaves_range
  expect p().polynomial(all_over(scale, [1, 4 * scale, -4 * scale])) fails :leaves_range
}

test "a polynomial that touches 0 or 1 on the way is refused, whatever degree is allowed" {
  coefficients = all_over(1, each([0, 4, -4], [1, -4, 4]))
  expect p().polynomial(coefficients, max_degree: Int.max_value()) fails :touches_certainty
}

// These may be outside 0 to 1, so the polynomial may need a higher degree, or be unsuitable.
type Overshoot = Int where -3 <= it <= 9
type Overshoots = List<Overshoot> where it.size <= 5

// Returns the lowest of the polynomial's dips between 0 and 1, or 1 if it has none.
fn lowest_dip(form: [Int]) -> F64 {
  values = List.filled_by(601, i => bernstein_at(form, F64(i) / 600.0))
  var lowest = 1.0
  for i in 1..600 {
    if values[i] >= values[i - 1] or values[i] > values[i + 1] { continue }
    var low = F64(i - 1) / 600.0, high = F64(i + 1) / 600.0
    for _ in 0..50 {
      third = (high - low) / 3.0
      if bernstein_at(form, low + third) < bernstein_at(form, high - third) {
        high -= third
      } else {
        low += third
      }
    }

    lowest = min(lowest, bernstein_at(form, low))
  }

  lowest
}

// Returns the Bernstein coefficients of a higher degree.
fn raised(form: [Int], degree: Int) -> List<F64> {
  var row = form.map(b => F64(b))
  for n in form.size..=degree {
    row = List.filled_by(n + 1, k => {
      (F64(k) * (row.get(k - 1) else 0.0) + F64(n - k) * (row.get(k) else 0.0)) / F64(n)
    })
  }

  row
}

// A coin's states grow with the square of its degree, and some of these would need thousands.
const solvable_degree = 150

fn expect_verdict(form: [Int], tenths: Tenths) {
  margin = min(lowest_dip(form), lowest_dip(form.map(b => 6 - b)))
  coefficients = expanded(form).map(n => sixths(n))
  coin = p().polynomial(coefficients, solvable_degree) catch Refusal(refusal) {
    if margin > 1e-12 {
      expect refusal == :max_degree_exceeded(solvable_degree)
      expect raised(form, solvable_degree).any(b => b < 0.0 or b > 6.0)
    } else {
      expect refusal == if margin < -1e-12 { :leaves_range } else { :touches_certainty }
      expect Polynomial.new(coefficients).as_chances(max_degree: 300) is none
    }

    return
  }

  expect margin > 1e-12
  expect_chance(coin, bernstein_at(form, F64(tenths) / 10.0) / 6.0, tenths, 0)
}

test "any polynomial either has its chance, or is refused for the right reason" (
  first: Sixths,
  middle: Overshoots,
  last: Sixths,
  tenths: Tenths,
) {
  set_time_limit(120s)
  expect_verdict([Int(first)] + middle.map(n => Int(n)) + [Int(last)], tenths)
}

test "a polynomial very close to 0 or 1 has its chance, or is refused for the right reason" {
  expect_verdict(each([5, 0, 1, 7, 7, 5], [1, 5, -1, -3, 5], [6, 3, -1, -3, 6]), 3)
}

test "a polynomial that needs 908 tosses has its chance" {
  set_time_limit(120s)
  form = [5, 0, 1, 7, 7, 5]
  coin = p().polynomial(expanded(form).map(n => sixths(n)))
  found = bounds.bounds(coin, p: 3, q: 0, bits: 40, max_draws: 2000)
  (low, high) = (F64(found.low) / F64(found.whole), F64(found.high) / F64(found.whole))
  expect low <= bernstein_at(form, 0.3) / 6.0 <= high and high - low < 1e-6
}
