// Why a Form has the same values as its polynomial. If k counts the heads in n tosses of a coin
// with the chance p, then k(k - 1)...(k - j + 1) averages n(n - 1)...(n - j + 1) p^j.

part of polynomial

// (n - from)(n - from - 1)...(n - to + 1).
spec fn falling(n: Int, from: Int, to: Int) -> Int {
  decreases to - from
  claim if to <= n { result > 0 }

  if from >= to { 1 } else { (n - from) * falling(n, from + 1, to) }
}

spec fn Polynomial.has_form(self, form: Form, n: Int) -> Bool {
  degree = @numerators.size - 1
  n >= degree
    and form.terms.size == @numerators.size
    and form.denominator.value() == @denominator.value() * falling(n, 0, degree)
    and every j, term in form.terms {
      term.value() == @numerators[j].value() * falling(n, j, degree)
    }
}

// The part of coefficient k's numerator that starts at term j.
spec fn Form.tail(self, j: Int, k: Int) -> Int {
  require j >= 0
  decreases @terms.size - j

  if j >= @terms.size { 0 } else { @tail(j + 1, k) * (k - j) + @terms[j].value() }
}

spec fn Form.coefficient(self, k: Int) -> Rational { ratio(@tail(0, k), @denominator.value()) }

// s^left times the average of that part, where k is `heads` plus the heads in `left` more tosses of
// a coin with the chance h/s.
spec fn Form.total(self, j: Int, h: Int, s: Int, heads: Int, left: Int) -> Int {
  opaque

  require j >= 0
  decreases left
  claim if j >= @terms.size { result == 0 }

  if left <= 0 { return @tail(j, heads) }
  h * @total(j, h, s, heads + 1, left - 1) + (s - h) * @total(j, h, s, heads, left - 1)
}

proof fn average_by_total(form: Form, b: [Rational], h: Int, s: Int, heads: Int, left: Int) {
  require s > 0, heads >= 0, left >= 0, heads + left < b.size
  require every k in 0..b.size { b[k] == form.coefficient(k) }
  decreases left

  spec scale = form.denominator.value() * s.power(left)
  claim scale > 0
    and formula.average(b, ratio(h, s), heads, left)
      == ratio(form.total(0, h, s, heads, left), scale)

  if left > 0 {
    average_by_total(form, b, h, s, heads + 1, left - 1)
    average_by_total(form, b, h, s, heads, left - 1)
    before = form.denominator.value() * s.power(left - 1)
    rational.mix_of_numerators(
      h,
      s,
      form.total(0, h, s, heads + 1, left - 1),
      form.total(0, h, s, heads, left - 1),
      before,
    )
  }
}

proof fn total_by_next_term(form: Form, j: Int, h: Int, s: Int, heads: Int, left: Int) {
  require 0 <= j < form.terms.size, left >= 0
  decreases left
  claim form.total(j, h, s, heads, left)
    == form.terms[j].value() * s.power(left)
      + (heads - j) * form.total(j + 1, h, s, heads, left)
      + left * h * form.total(j + 1, h, s, heads + 1, left - 1)

  if left > 0 {
    total_by_next_term(form, j, h, s, heads + 1, left - 1)
    total_by_next_term(form, j, h, s, heads, left - 1)
    prove s.power(left) == s * s.power(left - 1)
  }
}

proof fn polynomial_by_total(polynomial: Polynomial, form: Form, n: Int, j: Int, h: Int, s: Int) {
  require polynomial.has_form(form, n), s > 0, 0 <= j < form.terms.size
  decreases form.terms.size - j

  spec degree = form.terms.size - 1
  spec scale = falling(n, j, degree) * s.power(n - j)
  spec d = polynomial.denominator.value()
  claim scale > 0
    and formula.polynomial(polynomial.coefficients()[j..], ratio(h, s))
      == ratio(form.total(j, h, s, j, n - j), d * scale)

  a = polynomial.numerators[j].value()
  rest = form.total(j + 1, h, s, j + 1, n - j - 1)
  power_grows_with_base(1, s, n - j)
  total_by_next_term(form, j, h, s, j, n - j)
  prove form.total(j, h, s, j, n - j) == a * scale + (n - j) * h * rest
  prove polynomial.coefficients()[j..][1..] == polynomial.coefficients()[j + 1..]
  if j < degree {
    polynomial_by_total(polynomial, form, n, j + 1, h, s)
    next = falling(n, j + 1, degree) * s.power(n - j - 1)
    prove scale == (n - j) * s * next
    rational.horner_step(a, d, h, s, rest, next, n - j)
  } else {
    rational.plain_products(ratio(h, s))
    rational.plus_zero(ratio(a, d))
    rational.same_ratio(a, d, a * scale, d * scale)
  }
}

proof fn a_form_is_the_same_polynomial(
  polynomial: Polynomial,
  form: Form,
  b: [Rational],
  p: Rational,
) {
  require polynomial.has_form(form, b.size - 1),
    every k in 0..b.size { b[k] == form.coefficient(k) }
  claim formula.bernstein(b, p) == formula.polynomial(polynomial.coefficients(), p)

  rational.is_its_ratio(p)
  average_by_total(form, b, p.numerator, p.denominator, 0, b.size - 1)
  polynomial_by_total(polynomial, form, b.size - 1, 0, p.numerator, p.denominator)
}

proof fn last_zeros_add_nothing(a: [Rational], size: Int, p: Rational) {
  require 0 <= size <= a.size, every j in size..a.size { a[j] == zero() }
  decreases a.size
  claim formula.polynomial(a[..size], p) == formula.polynomial(a, p)

  if a.size > 0 {
    last_zeros_add_nothing(a[1..], max(size - 1, 0), p)
    rational.plain_products(p)
    rational.plus_zero(zero())
  }
}
