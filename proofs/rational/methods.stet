// The algebra that serves just one method of tossing. It's here, and not with that method's other
// proofs, because it's worked out with Written. General laws are in laws.stet.

part of rational

// A race.

// A round that ends a race with the chances x for heads and y for tails, and otherwise starts it
// again, leaves it the chance x / (x + y).
pub proof fn a_round_keeps_the_share(w: Rational, p: Rational, q: Rational) {
  require w.is_chance(), p.is_chance(), q.is_chance()

  spec whole = share(w.times(p), w.complement().times(q))
  claim whole == mix(w, mix(p, one(), whole), mix(q, zero(), whole))

  (v, a, b) = (written(w), written(p), written(q))
  (x, y) = (v.times(a), v.complement().times(b))
  heads = v.top * a.top * b.bottom
  tails = (v.bottom - v.top) * b.top * a.bottom
  prove heads >= 0 and tails >= 0
  share_of_written(x, y, heads, tails, v.bottom * a.bottom * b.bottom)
  r = if heads + tails > 0 { over(heads, heads + tails) } else { over(0, 1) }
  round_keeps(v, a, b, r, heads, tails)
}

proof fn round_keeps(v: Written, a: Written, b: Written, r: Written, heads: Int, tails: Int) {
  require heads == v.top * a.top * b.bottom, tails == (v.bottom - v.top) * b.top * a.bottom
  require r.top * (heads + tails) == heads * r.bottom
  claim r.value == mix(v.value, mix(a.value, one(), r.value), mix(b.value, zero(), r.value))

  next = v.mix(a.mix(over(1, 1), r), b.mix(over(0, 1), r))
  whole = v.bottom * a.bottom * b.bottom

  // The round ends as heads, or else starts again.
  prove next.top == r.bottom * (heads * r.bottom + r.top * (whole - heads - tails))
  scaled(r, whole * r.bottom, next)
}

// Picking the first of two coins with the odds c to 1 multiplies its side of their ratio by c.
pub proof fn weighted_share(n: Int, d: Int, p: Rational, q: Rational) {
  require n >= 0, d > 0

  spec pick = ratio(n, n + d)
  claim share(pick.times(p), pick.complement().times(q)) == share(ratio(n, d).times(p), q)

  (w, a, b) = (over(n, n + d), written(p), written(q))
  (heads, tails) = (n * a.top * b.bottom, d * b.top * a.bottom)
  share_of_written(w.times(a), w.complement().times(b), heads, tails, (n + d) * a.bottom * b.bottom)
  share_of_written(over(n, d).times(a), b, heads, tails, d * a.bottom * b.bottom)
}

// It also leaves a side at 0 only if it was.
pub proof fn weighted_zeros(n: Int, d: Int, p: Rational, q: Rational) {
  require n >= 0, d > 0

  spec pick = ratio(n, n + d)
  claim if pick.times(p) == zero() { ratio(n, d).times(p) == zero() }
  claim if pick.complement().times(q) == zero() { q == zero() }

  complement_of_ratio(n, n + d)
  zero_product(d, n + d, q)
}

// A series.

// A trial that succeeds with the chance y, in a series whose next bracket is x.
pub proof fn trial_mixes(y: Rational, x: Rational) {
  claim y.times(x).complement() == mix(y, x.complement(), one())
  claim y.times(x).complement().complement() == mix(y, x, zero())

  (a, b) = (written(y), written(x))
  same_value(a.times(b).complement(), a.mix(b.complement(), over(1, 1)))
  same_value(a.times(b).complement().complement(), a.mix(b, over(0, 1)))
}

// A polynomial.

// One step of working out a polynomial at h/s, where the rest of it comes to g/(d m).
pub proof fn horner_step(a: Int, d: Int, h: Int, s: Int, g: Int, m: Int, k: Int) {
  require d > 0, s > 0, m > 0, k > 0
  claim ratio(a, d).plus(ratio(h, s).times(ratio(g, d * m)))
    == ratio(a * (k * s * m) + k * h * g, d * (k * s * m))

  plain = over(a * s * m + h * g, d * s * m)
  scaled(plain, d, over(a, d).plus(over(h, s).times(over(g, d * m))))
  scaled(plain, k, over(a * (k * s * m) + k * h * g, d * (k * s * m)))
}

// A sum, a difference and a quotient.

// Choosing between x and y with the odds a/b to c/d gives their weighted average.
pub proof fn weighted_mix(a: Int, b: Int, c: Int, d: Int, x: Rational, y: Rational) {
  require b > 0, d > 0

  spec total = a * d + c * b
  claim if total > 0 {
    ratio(total, b * d).times(mix(ratio(a * d, total), x, y))
      == ratio(a, b).times(x).plus(ratio(c, d).times(y))
  }

  (p, q) = (written(x), written(y))
  if total > 0 {
    scaled(
      over(a, b).times(p).plus(over(c, d).times(q)),
      total,
      over(total, b * d).times(over(a * d, total).mix(p, q)),
    )
  }
}

// v(w/v) is w, where w is a/b and v is c/d.
pub proof fn a_raise_is_taken_back(a: Int, b: Int, c: Int, d: Int) {
  require b > 0, c > 0, d > 0
  claim ratio(c, d).times(ratio(a * d, c * b)) == ratio(a, b)

  same_value(over(c, d).times(over(a * d, c * b)), over(a, b))
}

pub proof fn a_difference_is_a_sum(p: Rational, q: Rational, m: Rational) {
  claim p.complement().plus(q).complement() == p.minus(q)
  claim if has_room(q, m, p) { has_room(p.complement().plus(q), m, one()) }

  (a, b, c) = (written(p), written(q), written(m))
  same_value(a.complement().plus(b).complement(), a.minus(b))
  (total, low) = (a.complement().plus(b).plus(c), b.plus(c))
  same_order(total, over(1, 1))
  same_order(low, a)
  prove total.bottom - total.top == a.top * low.bottom - low.top * a.bottom
}

// p / q is p / (p + (q - p)).
pub proof fn a_quotient_is_a_share(p: Rational, q: Rational, n: Int, d: Int) {
  require p.numerator >= 0, n > 0, d > 0
  claim if has_room(p, ratio(n, d), q) {
    q.numerator > 0 and q.minus(p) != zero() and share(p, q.minus(p)) == p.divided_by(q)
  }

  if has_room(p, ratio(n, d), q) {
    (a, b) = (written(p), written(q))
    (heads, total) = (a.top * b.bottom, b.top * a.bottom)
    same_order(a.plus(over(n, d)), b)
    prove heads * d < total * d
    share_of_written(a, b.minus(a), heads, total - heads, a.bottom * b.bottom)
  }
}

// A walk.

// If s adds up the powers of x below x^n, and x^n is 1 - (1 - x)s, the next power follows suit.
pub proof fn one_more_power(s: Rational, x: Rational) {
  claim mix(s.plus(mix(s, x, one())), x, one()) == x.times(mix(s, x, one()))

  (a, b) = (written(s), written(x))
  power = a.mix(b, over(1, 1))
  scaled(b.times(power), a.bottom, a.plus(power).mix(b, over(1, 1)))
}

// s adds up the powers of x below y, which is one of them, and t those below a walk's limit.
pub proof fn a_step_keeps_the_climb(x: Rational, s: Rational, y: Rational, t: Rational) {
  require x.numerator >= 0, t.numerator > 0
  claim s.plus(y).divided_by(t)
    == mix(share(x, one()), s.divided_by(t), s.plus(y).plus(x.times(y)).divided_by(t))

  (a, b, c) = (written(x), written(s), written(y))
  down = over(a.top, a.top + a.bottom)
  share_of_written(a, over(1, 1), a.top, a.bottom, a.bottom)
  scaled(
    b.plus(c),
    down.bottom * b.bottom * a.bottom * c.bottom,
    down.mix(b, b.plus(c).plus(a.times(c))),
  )
  mix_of_quotients(down.value, s, s.plus(y).plus(x.times(y)), t)
}

pub proof fn a_climb_cancels(s: Rational, t: Rational, x: Rational) {
  require t.numerator > 0
  claim mix(s.divided_by(t), mix(t, x, one()), one()) == mix(s, x, one())

  (a, b, c) = (written(s), written(t), written(x))
  scaled(
    a.mix(c, over(1, 1)),
    b.top * b.bottom,
    a.divided_by(b).mix(b.mix(c, over(1, 1)), over(1, 1)),
  )
}

// (1 - 4/n)(1 + 2/n) is below 1 - 4/2n.
pub proof fn a_toll_leaves_room(x: Rational, n: Int) {
  require n >= 1, x.numerator >= 0, x.numerator * n <= (n - 4) * x.denominator

  spec higher = ratio(n + 2, n).times(x)
  claim higher.is_chance() and higher.numerator * (2 * n) <= (2 * n - 4) * higher.denominator
  claim ratio(n, n + 2).times(higher) == x

  y = over(n + 2, n).times(written(x))
  same_value(over(n, n + 2).times(y), written(x))
  mul_monotonic(x.numerator * n, (n - 4) * x.denominator, n + 2)
  sign_of_ratio(y.top, y.bottom)
  same_order(y, over(n - 2, n))
  same_order(written(higher), over(n - 2, n))
}

pub proof fn a_limit_fits_the_room(x: Rational, n: Int, d: Int, limit: Int) {
  require d > 0, limit > 0, limit * n >= 4 * d, has_room(x, ratio(n, d), one())
  claim x.numerator * limit <= (limit - 4) * x.denominator

  same_order(written(x).plus(over(n, d)), over(1, 1))
  mul_monotonic(x.numerator * d + n * x.denominator, x.denominator * d, limit)
}
