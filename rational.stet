// Exact rational numbers, for claims to describe chances with. Nothing here is built or run.

part proofs/rational/laws, proofs/rational/methods, proofs/rational/ratios, proofs/rational/written

// It's in lowest terms, so `==` compares values.
pub spec type Rational { pub readonly numerator: Int, pub readonly denominator: Int }
  claim @denominator > 0 and lowest_terms(@numerator, @denominator) == (@numerator, @denominator)

pub spec fn ratio(numerator: Int, denominator: Int) -> Rational {
  opaque

  require denominator > 0
  claim result.numerator * denominator == numerator * result.denominator

  (top, bottom) = lowest_terms(numerator, denominator)
  proof lowest_terms_go_by_value(top, bottom, numerator, denominator)
  Rational { numerator: top, denominator: bottom }
}

pub spec fn zero() -> Rational { ratio(0, 1) }

pub spec fn one() -> Rational { ratio(1, 1) }

// The chance of heads of a coin that has landed on this side.
pub spec fn certainty(is_heads: Bool) -> Rational {
  if is_heads { one() } else { zero() }
}

pub spec fn Rational.is_chance(self) -> Bool { 0 <= @numerator <= @denominator }

// Whether it's strictly between 0 and 1.
pub spec fn Rational.is_uncertain(self) -> Bool { 0 < @numerator < @denominator }

pub spec fn Rational.is_at_most(self, other: Rational) -> Bool {
  @numerator * other.denominator <= other.numerator * @denominator
}

pub spec fn Rational.plus(self, other: Rational) -> Rational {
  opaque
  ratio(
    @numerator * other.denominator + other.numerator * @denominator,
    @denominator * other.denominator,
  )
}

pub spec fn Rational.minus(self, other: Rational) -> Rational {
  opaque
  ratio(
    @numerator * other.denominator - other.numerator * @denominator,
    @denominator * other.denominator,
  )
}

pub spec fn Rational.times(self, other: Rational) -> Rational {
  opaque

  claim if @is_chance() and other.is_chance() { result.is_chance() } by {
    ratio_is_chance(@numerator * other.numerator, @denominator * other.denominator)
  }

  ratio(@numerator * other.numerator, @denominator * other.denominator)
}

// It's taken as 0 unless the other is positive.
pub spec fn Rational.divided_by(self, other: Rational) -> Rational {
  opaque

  if other.numerator <= 0 { return zero() }
  ratio(@numerator * other.denominator, @denominator * other.numerator)
}

// 1 minus this number.
pub spec fn Rational.complement(self) -> Rational {
  opaque

  claim result.is_chance() == @is_chance() by {
    ratio_is_chance(@denominator - @numerator, @denominator)
  }

  ratio(@denominator - @numerator, @denominator)
}

pub spec fn Rational.power(self, n: Int) -> Rational {
  opaque

  if n <= 0 { one() } else { @times(@power(n - 1)) }
}

// Whether `high` is above `low` by at least the margin.
pub spec fn has_room(low: Rational, margin: Rational, high: Rational) -> Bool {
  low.plus(margin).is_at_most(high)
}

pub spec fn sum(terms: [Rational]) -> Rational {
  last = terms.last() else return zero()
  sum(terms[..terms.size - 1]).plus(last)
}

// wa + (1 - w)b: the chance of something that has the chance a if a coin with the chance w lands
// heads, and otherwise b.
pub spec fn mix(w: Rational, a: Rational, b: Rational) -> Rational {
  opaque

  claim if w.is_chance() and a.is_chance() and b.is_chance() { result.is_chance() } by {
    mix_is_chance(w, a, b)
  }

  w.times(a).plus(w.complement().times(b))
}

// x / (x + y): the chance whose odds are x to y. It's taken as 0 unless x + y is positive.
pub spec fn share(x: Rational, y: Rational) -> Rational {
  opaque

  claim if x.numerator >= 0 and y.numerator >= 0 { result.is_chance() } by {
    ratio_is_chance(0, 1)
    if x.numerator * y.denominator + y.numerator * x.denominator > 0 {
      ratio_is_chance(
        x.numerator * y.denominator,
        x.numerator * y.denominator + y.numerator * x.denominator,
      )
    }
  }

  total = x.numerator * y.denominator + y.numerator * x.denominator
  if total > 0 { ratio(x.numerator * y.denominator, total) } else { zero() }
}
