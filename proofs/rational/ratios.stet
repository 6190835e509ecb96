// What each operation and test comes to for a ratio of whole numbers.

part of rational

// Lowest terms, and when two ratios are equal.

// Euclid's method, which finds the number's continued fraction and then multiplies it out.
spec fn lowest_terms(n: Int, d: Int) -> (Int, Int) {
  require d > 0
  decreases d
  claim result.1 > 0 and result.0 * d == n * result.1

  if n.floor_mod(d) == 0 { return (n.floor_div(d), 1) }
  (a, b) = lowest_terms(d, n.floor_mod(d))
  (n.floor_div(d) * a + b, a)
}

proof fn lowest_terms_ignore_a_factor(n: Int, d: Int, k: Int) {
  require d > 0, k > 0
  decreases d
  claim lowest_terms(k * n, k * d) == lowest_terms(n, d)

  q = n.floor_div(d)
  r = n.floor_mod(d)
  prove (k * n).floor_div(k * d) == q
  if r != 0 { lowest_terms_ignore_a_factor(d, r, k) }
}

proof fn lowest_terms_go_by_value(a: Int, b: Int, c: Int, d: Int) {
  require b > 0, d > 0, a * d == c * b
  claim lowest_terms(a, b) == lowest_terms(c, d)

  lowest_terms_ignore_a_factor(a, b, d)
  lowest_terms_ignore_a_factor(c, d, b)
}

pub proof fn same_ratio(a: Int, b: Int, c: Int, d: Int) {
  require b > 0, d > 0
  claim (ratio(a, b) == ratio(c, d)) == (a * d == c * b)

  if a * d == c * b { lowest_terms_go_by_value(a, b, c, d) }
}

pub proof fn is_its_ratio(x: Rational) { claim x == ratio(x.numerator, x.denominator) }

// Arithmetic.

pub proof fn plus_of_ratios(a: Int, b: Int, c: Int, d: Int) {
  require b > 0, d > 0
  claim ratio(a, b).plus(ratio(c, d)) == ratio(a * d + c * b, b * d)

  x = ratio(a, b)
  y = ratio(c, d)
  same_ratio(
    x.numerator * y.denominator + y.numerator * x.denominator,
    x.denominator * y.denominator,
    a * d + c * b,
    b * d,
  )
}

proof fn minus_of_ratios(a: Int, b: Int, c: Int, d: Int) {
  require b > 0, d > 0
  claim ratio(a, b).minus(ratio(c, d)) == ratio(a * d - c * b, b * d)

  (x, y) = (ratio(a, b), ratio(c, d))
  same_ratio(
    x.numerator * y.denominator - y.numerator * x.denominator,
    x.denominator * y.denominator,
    a * d - c * b,
    b * d,
  )
}

pub proof fn times_of_ratios(a: Int, b: Int, c: Int, d: Int) {
  require b > 0, d > 0
  claim ratio(a, b).times(ratio(c, d)) == ratio(a * c, b * d)

  x = ratio(a, b)
  y = ratio(c, d)
  same_ratio(x.numerator * y.numerator, x.denominator * y.denominator, a * c, b * d)
}

proof fn quotient_of_ratios(a: Int, b: Int, c: Int, d: Int) {
  require b > 0, c > 0, d > 0
  claim ratio(a, b).divided_by(ratio(c, d)) == ratio(a * d, b * c)

  (x, y) = (ratio(a, b), ratio(c, d))
  same_ratio(x.numerator * y.denominator, x.denominator * y.numerator, a * d, b * c)
}

pub proof fn complement_of_ratio(a: Int, b: Int) {
  require b > 0
  claim ratio(a, b).complement() == ratio(b - a, b)

  x = ratio(a, b)
  same_ratio(x.denominator - x.numerator, x.denominator, b - a, b)
}

pub proof fn mix_of_ratios(a: Int, b: Int, c: Int, d: Int, e: Int, f: Int) {
  require b > 0, d > 0, f > 0
  claim mix(ratio(a, b), ratio(c, d), ratio(e, f)) == ratio(a * c * f + (b - a) * e * d, b * d * f)

  same_value(
    over(a, b).times(over(c, d)).plus(over(a, b).complement().times(over(e, f))),
    over(a * c * f + (b - a) * e * d, b * d * f),
  )
}

pub proof fn mix_of_numerators(h: Int, s: Int, a: Int, b: Int, d: Int) {
  require s > 0, d > 0
  claim mix(ratio(h, s), ratio(a, d), ratio(b, d)) == ratio(h * a + (s - h) * b, s * d)

  same_value(over(h, s).mix(over(a, d), over(b, d)), over(h * a + (s - h) * b, s * d))
}

pub proof fn share_of_ratios(a: Int, b: Int, d: Int) {
  require d > 0
  claim share(ratio(a, d), ratio(b, d)) == if a + b > 0 { ratio(a, a + b) } else { zero() }

  (x, y) = (ratio(a, d), ratio(b, d))
  heads = x.numerator * y.denominator
  total = heads + y.numerator * x.denominator
  scale = x.denominator * y.denominator
  prove heads * d == a * scale and total * d == (a + b) * scale
  if total > 0 {
    prove heads * (a + b) * d == a * total * d
    same_ratio(heads, total, a, a + b)
  }
}

// Order, sign and range.

pub proof fn order_of_ratios(a: Int, b: Int, c: Int, d: Int) {
  require b > 0, d > 0
  claim ratio(a, b).is_at_most(ratio(c, d)) == (a * d <= c * b)
}

pub proof fn sign_of_ratio(n: Int, d: Int) {
  require d > 0
  claim (ratio(n, d).numerator >= 0) == (n >= 0) and (ratio(n, d).numerator > 0) == (n > 0)
}

pub proof fn ratio_is_chance(n: Int, d: Int) {
  require d > 0
  claim ratio(n, d).is_chance() == (0 <= n <= d)
}

// When a number is 0, 1 or in between.
pub proof fn ends_of_ratio(n: Int, d: Int) {
  require d > 0
  claim (ratio(n, d) == zero()) == (n == 0) and (ratio(n, d) == one()) == (n == d)
  claim ratio(n, d).is_uncertain() == (0 < n < d)
}
