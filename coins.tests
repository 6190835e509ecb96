// Examples of the calls that need no promise: their exact chances, and when they are refused.

import ./bounds { has_chance }
import ./helpers { all_over, outcome_of, p, q }

expect has_chance(constant(fraction(5, 7)), fraction(5, 7))
expect not has_chance(constant(fraction(1, 3)), fraction(333_333_333_333_333_333, 10.pow(18)))

test "a constant outside 0 to 1 is refused" {
  value = fraction(each(-1, 1001), 1000)
  expect constant(value) fails :not_a_chance(refused) and refused == value
}

test "complements and products have exactly their chances" {
  expect has_chance(p().complement(), fraction(7, 10))
  expect has_chance(p().times(q()), fraction(24, 100))
  expect has_chance(p().times(p()), fraction(9, 100))
  expect has_chance(product([p(), q().complement(), constant(fraction(1, 3))]), fraction(2, 100))
  expect has_chance(product([]), fraction(1))
  expect has_chance(p().choose(q(), p()), fraction(45, 100))
}

test "a power has exactly its chance" {
  exponent = each(0..=13)
  expect has_chance(q().power(exponent), fraction(8.pow(exponent), 10.pow(exponent)))
}

expect p().power(-1) fails :negative_exponent(-1)

test "a coin can be nested deeper than the native stack" {
  var coin = p()
  for _ in 0..200_001 { coin = coin.complement() }
  expect not outcome_of(coin, [true]).is_heads
}

test "a mixture has exactly its chance" {
  parts = [
    (fraction(0), q()),
    (fraction(0), p()),
    (fraction(1, 2), p()),
    (fraction(1, 3), q()),
    (fraction(1, 6), p().complement()),
  ]

  expect has_chance(mixture(parts), fraction(8, 15))
  expect has_chance(mixture([(fraction(1), q())]), fraction(8, 10))
}

test "a mixture is refused unless its weights are chances that add up to 1" {
  expect mixture([(fraction(2, 3), p()), (fraction(1, 2), q())]) fails :weights_total(total)
    and total == fraction(7, 6)
  expect mixture([(fraction(2, 3), p())]) fails :weights_total(_)
  expect mixture([]) fails :weights_total(_)
  expect mixture([(fraction(-1, 2), p()), (fraction(3, 2), q())]) fails :not_a_chance(_)
}

test "ratios have exactly their chances" {
  expect has_chance(p().against(q()), fraction(3, 11))
  expect has_chance(p().against(q(), weight: fraction(5, 3)), fraction(5, 13))
  expect has_chance(p().against(q(), weight: fraction(0)), fraction(0))
  expect has_chance(p().against(constant(fraction(1))), fraction(3, 13))
  expect has_chance(p().scale_odds(fraction(2)), fraction(6, 13))
  expect has_chance(p().odds_ratio(q()), fraction(3, 31))
}

test "a coin's odds ratio with itself is von Neumann's fair coin, and needs no fair bits" {
  fair = p().odds_ratio(p())
  expect has_chance(fair, fraction(1, 2))
  outcome = outcome_of(fair, [true, true, false, false, true, false])
  expect outcome == Outcome { is_heads: true, cost: Cost { flips: Map.of_pairs([("p", 6)]) } }
}

test "a negative weight is refused, and so is a ratio that's plainly 0/0" {
  zero = constant(fraction(0))
  one = constant(fraction(1))
  expect p().against(q(), weight: fraction(-1, 9)) fails :negative(_)
  expect zero.against(p().times(zero)) fails :zero_over_zero
  expect p().against(zero, weight: fraction(0)) fails :zero_over_zero
  expect one.scale_odds(fraction(0)) fails :zero_over_zero
  expect one.odds_ratio(one) fails :zero_over_zero
  expect zero.odds_ratio(zero) fails :zero_over_zero
  expect outcome_of(one.odds_ratio(zero), []).is_heads
}

test "a ratio that's always 0/0 is refused, even if another ratio hides a 0" {
  zero = constant(fraction(0))
  one = constant(fraction(1))
  expect p().scale_odds(fraction(0)).against(q().scale_odds(fraction(0))) fails :zero_over_zero
  expect zero.against(one).against(zero) fails :zero_over_zero
  expect one.scale_odds(fraction(2)).odds_ratio(one) fails :zero_over_zero
}

test "a ratio that only one side can win lands at once" {
  one = constant(fraction(1))
  expect outcome_of(one.scale_odds(fraction(1, 10.pow(12))), []).is_heads
  expect outcome_of(one.scale_odds(fraction(2)).power(10.pow(12)), []).is_heads
  expect outcome_of(p().scale_odds(fraction(0)).exp_minus(fraction(10.pow(12))), []).is_heads
}

// Returns the number that has these digits after its decimal point.
fn point(digits: Str) -> Fraction {
  numerator = Integer.parse_decimal(digits) else panic("not digits")
  Fraction.of(numerator, Integer.from_int(10).pow(digits.size))
}

// The digits are from Python's decimal module.
test "exponentials have exactly their chances" {
  one = constant(fraction(1))
  expect has_chance(one.exp_minus(), point("3678794411714423215955237701614608674458"))
  expect has_chance(p().exp_minus(), point("7408182206817178660668737793178168721822"))
  expect has_chance(
    q().exp_minus(fraction(1, 3)),
    point("7659283383646486927116676570195051042415"),
  )
  expect has_chance(
    p().exp_minus(fraction(7, 2)),
    point("3499377491111553546717988735768156404639"),
  )
  expect has_chance(p().exp_minus(fraction(0)), fraction(1))
}

expect p().exp_minus(fraction(-1, 9)) fails :negative(_)

test "a huge rate is cheap to build and to run" {
  rate = Fraction.of(Integer.from_int(10).pow(100), Integer.from_int(7))
  expect not outcome_of(p().exp_minus(rate), [false, false, true, true]).is_heads
  expect outcome_of(constant(fraction(0)).exp_minus(rate), []).is_heads
}

test "Bernstein polynomials have exactly their chances" {
  expect has_chance(p().bernstein(all_over(7, [2])), fraction(2, 7))
  expect has_chance(p().bernstein(all_over(1, [0, 1, 0])), fraction(42, 100))
  expect has_chance(p().bernstein(all_over(1, [0, 0, 1, 1])), fraction(216, 1000))

  // (0.343 + 0.441 + 3 * 0.189 + 2 * 0.027) / 3
  expect has_chance(p().bernstein(all_over(3, [1, 1, 3, 2])), fraction(1405, 3000))
  expect has_chance(constant(fraction(1)).bernstein(all_over(3, [1, 0, 2])), fraction(2, 3))
  expect has_chance(constant(fraction(0)).bernstein(all_over(3, [1, 0, 2])), fraction(1, 3))
}

test "a best of five stops once it's decided" {
  majority = p().bernstein(all_over(1, [0, 0, 0, 1, 1, 1]))
  expect outcome_of(majority, [true, true, true]).is_heads
  expect not outcome_of(majority, [false, true, false, false]).is_heads
  expect outcome_of(majority, [false, true, false, true, true]).is_heads
  expect outcome_of(p().bernstein(all_over(1, [1, 1, 1])), []).is_heads
}

test "a Bernstein coefficient outside 0 to 1 is refused" {
  expect p().bernstein(all_over(4, [0, 5, 0])) fails :not_a_chance(value)
    and value == fraction(5, 4)
  expect p().bernstein(all_over(4, [4, 4, -1])) fails :not_a_chance(_)
  expect p().bernstein([]) fails :no_coefficients
}
