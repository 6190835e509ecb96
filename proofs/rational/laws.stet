// The general laws of rational numbers, by operation.

part of rational

// Adding, subtracting and complements.

pub proof fn plus_zero(x: Rational) { claim x.plus(zero()) == x and zero().plus(x) == x }

pub proof fn minus_zero(x: Rational) { claim x.minus(zero()) == x }

pub proof fn complement_is_zero(x: Rational) { claim (x.complement() == zero()) == (x == one()) }

pub proof fn complement_is_uncertain(x: Rational) {
  require x.is_uncertain()
  claim x.complement().is_uncertain()
}

// Sums of lists.

pub proof fn sum_of_two(xs: [Rational]) {
  require xs.size == 2
  claim sum(xs) == xs[0].plus(xs[1])

  sum_by_halves(xs[..1])
}

proof fn sums_join(xs: [Rational], ys: [Rational]) {
  claim sum(xs + ys) == sum(xs).plus(sum(ys))

  if ys.last() is some(last) {
    rest = ys[..ys.size - 1]
    sums_join(xs, rest)
    (a, b, c) = (written(sum(xs)), written(sum(rest)), written(last))
    same_value(a.plus(b).plus(c), a.plus(b.plus(c)))
  } else {
    plus_zero(sum(xs))
  }
}

pub proof fn sum_by_halves(xs: [Rational]) {
  claim sum(xs) == sum(xs[..xs.size / 2]).plus(sum(xs[xs.size / 2..]))
  claim if xs is [only] { sum(xs) == only }

  sums_join(xs[..xs.size / 2], xs[xs.size / 2..])
  if xs is [only] { plus_zero(only) }
}

pub proof fn a_term_joins_either_sum(xs: [Rational], ys: [Rational], term: Rational) {
  spec total = sum(xs).plus(sum(ys)).plus(term)

  claim sum(xs + [term]).plus(sum(ys)) == total and sum(xs).plus(sum(ys + [term])) == total

  (a, b, c) = (written(sum(xs)), written(sum(ys)), written(term))
  same_value(a.plus(c).plus(b), a.plus(b).plus(c))
  same_value(a.plus(b.plus(c)), a.plus(b).plus(c))
}

// Products and powers.

pub proof fn plain_products(x: Rational) {
  claim one().times(x) == x and x.times(one()) == x
  claim zero().times(x) == zero() and x.times(zero()) == zero()

  same_value(over(0, 1).times(written(x)), over(0, 1))
}

pub proof fn times_regroups(x: Rational, y: Rational, z: Rational) {
  claim x.times(y).times(z) == x.times(y.times(z))

  (a, b, c) = (written(x), written(y), written(z))
  same_value(a.times(b).times(c), a.times(b.times(c)))
}

proof fn zero_product(n: Int, d: Int, x: Rational) {
  require d > 0
  claim (ratio(n, d).times(x) == zero()) == (n == 0 or x == zero())

  product = over(n, d).times(written(x))
  ends_of_ratio(product.top, product.bottom)
  ends_of_ratio(x.numerator, x.denominator)
}

pub proof fn product_is_uncertain(x: Rational, y: Rational) {
  require x.is_chance(), y.is_chance(), x != zero(), y != zero()
  require x.is_uncertain() or y.is_uncertain()
  claim x.times(y).is_uncertain()

  product = written(x).times(written(y))
  ends_of_ratio(x.numerator, x.denominator)
  ends_of_ratio(y.numerator, y.denominator)
  ends_of_ratio(product.top, product.bottom)
}

pub proof fn powers_multiply(x: Rational, m: Int, n: Int) {
  require m >= 0, n >= 0
  decreases m
  claim x.power(m).times(x.power(n)) == x.power(m + n)

  if m == 0 {
    plain_products(x.power(n))
  } else {
    powers_multiply(x, m - 1, n)
    times_regroups(x, x.power(m - 1), x.power(n))
  }
}

pub proof fn power_of_product(x: Rational, y: Rational, n: Int) {
  decreases n
  claim x.power(n).times(y.power(n)) == x.times(y).power(n)

  if n > 0 {
    power_of_product(x, y, n - 1)
    (a, b, c, d) = (written(x), written(y), written(x.power(n - 1)), written(y.power(n - 1)))
    same_value(a.times(c).times(b.times(d)), a.times(b).times(c.times(d)))
  }
}

// Quotients and shares.

pub proof fn plain_quotients(x: Rational) {
  claim x.divided_by(one()) == x and zero().divided_by(x) == zero()

  if x.numerator > 0 { same_value(over(0, 1).divided_by(written(x)), over(0, 1)) }
}

pub proof fn ends_of_quotient(x: Rational, y: Rational) {
  require x.numerator >= 0, y.numerator > 0, x.is_at_most(y)
  claim x.divided_by(y).is_chance()
  claim (x.divided_by(y) == zero()) == (x.numerator == 0)
  claim (x.divided_by(y) == one()) == y.is_at_most(x)

  quotient = written(x).divided_by(written(y))
  ends_of_ratio(quotient.top, quotient.bottom)
}

pub proof fn plain_shares(x: Rational) {
  require x.is_chance()
  claim share(zero(), x) == zero() and (x == zero() or share(x, zero()) == one())
  claim one().complement() == zero() and zero().complement() == one()

  same_ratio(0, 1, 0, x.denominator)
  share_of_ratios(0, x.numerator, x.denominator)
  if x.numerator > 0 { same_ratio(x.numerator, x.numerator, 1, 1) }
}

pub proof fn share_is_uncertain(x: Rational, y: Rational) {
  require x.is_uncertain(), y.is_uncertain()
  claim share(x, y).is_uncertain()
}

// Mixes.

// What a mix comes to when one of its three parts is certain, or two are the same.
pub proof fn plain_mixes(x: Rational, y: Rational) {
  claim mix(one(), x, y) == x and mix(zero(), x, y) == y and mix(x, y, y) == y
  claim mix(x, one(), zero()) == x and mix(x, zero(), one()) == x.complement()
  claim mix(x, y, zero()) == x.times(y)

  (a, b, heads, tails) = (written(x), written(y), over(1, 1), over(0, 1))
  same_value(heads.mix(a, b), a)
  same_value(tails.mix(a, b), b)
  same_value(a.mix(b, b), b)
  same_value(a.mix(heads, tails), a)
  same_value(a.mix(tails, heads), a.complement())
  same_value(a.mix(b, tails), a.times(b))
}

pub proof fn mix_of_mix(w: Rational, a: Rational, b: Rational, c: Rational, d: Rational) {
  claim mix(mix(w, a, b), c, d) == mix(w, mix(a, c, d), mix(b, c, d))

  (v, p, q, r, s) = (written(w), written(a), written(b), written(c), written(d))
  scaled(v.mix(p, q).mix(r, s), r.bottom * s.bottom, v.mix(p.mix(r, s), q.mix(r, s)))
}

proof fn mix_of_quotients(w: Rational, x: Rational, y: Rational, t: Rational) {
  require t.numerator > 0
  claim mix(w, x.divided_by(t), y.divided_by(t)) == mix(w, x, y).divided_by(t)

  (v, a, b, c) = (written(w), written(x), written(y), written(t))
  scaled(v.mix(a, b).divided_by(c), c.top, v.mix(a.divided_by(c), b.divided_by(c)))
}

proof fn mix_is_chance(w: Rational, a: Rational, b: Rational) {
  require w.is_chance(), a.is_chance(), b.is_chance()
  claim w.times(a).plus(w.complement().times(b)).is_chance()

  (v, p, q) = (written(w), written(a), written(b))
  sum = v.times(p).plus(v.complement().times(q))
  prove 0 <= v.top * p.top <= v.top * p.bottom
  prove 0 <= (v.bottom - v.top) * q.top <= (v.bottom - v.top) * q.bottom
  mul_monotonic(v.top * p.top, v.top * p.bottom, v.bottom * q.bottom)
  mul_monotonic((v.bottom - v.top) * q.top, (v.bottom - v.top) * q.bottom, v.bottom * p.bottom)
  prove 0 <= sum.top <= sum.bottom
  ratio_is_chance(sum.top, sum.bottom)
}

pub proof fn ends_of_mix(w: Rational, a: Rational, b: Rational, side: Bool) {
  require w.is_uncertain(), a.is_chance(), b.is_chance()
  claim if mix(w, a, b) == certainty(side) { a == certainty(side) and b == certainty(side) }

  (v, p, q) = (written(w), written(a), written(b))
  whole = v.mix(p, q)
  ends_of_ratio(whole.top, whole.bottom)
  ends_of_ratio(p.top, p.bottom)
  ends_of_ratio(q.top, q.bottom)
  (x, y) = if side { (p.bottom - p.top, q.bottom - q.top) } else { (p.top, q.top) }
  prove v.top * x * q.bottom >= x and (v.bottom - v.top) * y * p.bottom >= y
  prove (if side { whole.bottom - whole.top } else { whole.top })
    == v.top * x * q.bottom + (v.bottom - v.top) * y * p.bottom
}

// Signs and order.

pub proof fn signs(x: Rational, y: Rational) {
  require x.numerator >= 0, y.numerator >= 0
  claim x.times(y).numerator >= 0 and x.plus(y).numerator >= 0
  claim (x.times(y).numerator > 0) == (x.numerator > 0 and y.numerator > 0)
  claim (x.plus(y).numerator > 0) == (x.numerator > 0 or y.numerator > 0)

  total = written(x).plus(written(y))
  sign_of_ratio(total.top, total.bottom)
}

pub proof fn ends_of_chance(x: Rational) {
  require x.is_chance()
  claim x.is_uncertain() == (x != zero() and x != one())
}

pub proof fn order_chains(x: Rational, y: Rational, z: Rational) {
  require x.is_at_most(y), y.is_at_most(z)
  claim x.is_at_most(z)
}

pub proof fn adding_raises(low: Rational, x: Rational, more: Rational) {
  require low.is_at_most(x), more.numerator >= 0
  claim low.is_at_most(x.plus(more))
  claim if more.numerator > 0 { not x.plus(more).is_at_most(low) }

  total = written(x).plus(written(more))
  same_order(written(low), total)
  same_order(total, written(low))
  mul_monotonic(low.numerator * x.denominator, x.numerator * low.denominator, more.denominator)
}

proof fn plus_keeps_order(x: Rational, y: Rational, z: Rational) {
  require x.is_at_most(y)
  claim x.plus(z).is_at_most(y.plus(z)) and z.plus(x).is_at_most(z.plus(y))

  (a, b, c) = (written(x), written(y), written(z))
  same_order(a.plus(c), b.plus(c))
  same_order(c.plus(a), c.plus(b))
}

pub proof fn times_keeps_order(n: Int, d: Int, x: Rational, y: Rational) {
  require n >= 0, d > 0, x.is_at_most(y)
  claim ratio(n, d).times(x).is_at_most(ratio(n, d).times(y))

  mul_monotonic(x.numerator * y.denominator, y.numerator * x.denominator, n * d)
  same_order(over(n, d).times(written(x)), over(n, d).times(written(y)))
}

pub proof fn sums_keep_order(xs: [Rational], ys: [Rational]) {
  require xs.size == ys.size, every i in 0..xs.size { xs[i].is_at_most(ys[i]) }
  claim sum(xs).is_at_most(sum(ys))

  if xs.size > 0 {
    last = xs.size - 1
    sums_keep_order(xs[..last], ys[..last])
    (a, b) = (sum(xs[..last]), sum(ys[..last]))
    plus_keeps_order(a, b, xs[last])
    plus_keeps_order(xs[last], ys[last], b)
    order_chains(a.plus(xs[last]), b.plus(xs[last]), b.plus(ys[last]))
  }
}

// Moving the two ends apart can only make more room.
pub proof fn more_room(
  lower: Rational,
  low: Rational,
  m: Rational,
  high: Rational,
  higher: Rational,
) {
  require lower.is_at_most(low), high.is_at_most(higher)
  claim if has_room(low, m, high) { has_room(lower, m, higher) }

  if has_room(low, m, high) { plus_keeps_order(lower, low, m) }
}
