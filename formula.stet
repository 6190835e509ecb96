// The formulas that claims describe coins by. Nothing here is built or run.

part proofs/formula

import ./rational { Rational, mix, one, ratio, zero }

// What the package is never told. A claim about every World holds whatever the sources' chances
// are.
//
// exp(-x) isn't rational, so claims use its Taylor series up to x^terms, for any number of terms
// that's more than a run could count to.
pub spec data World { sources: List<Source>, terms: Int } where terms > u64.max_value()

pub spec data Source { name: Text, chance: Rational } where chance.is_chance()

// A source that isn't listed is a fair coin.
pub spec fn World.chance_of(self, name: Text) -> Rational {
  opaque

  claim result.is_chance() by { rational.ratio_is_chance(1, 2) }

  source = @sources.first_where(source => source.name == name) else return ratio(1, 2)
  source.chance
}

// Whether every source can land either way.
pub spec fn World.is_uncertain(self) -> Bool {
  every source in @sources { source.chance.is_uncertain() }
}

// The chance whose odds are wp to (1 - w)q.
pub spec fn race(w: Rational, p: Rational, q: Rational) -> Rational {
  rational.share(w.times(p), w.complement().times(q))
}

// exp(-x), as 1 - x(1 - x/2(1 - x/3(1 - ...))).
pub spec fn World.exp_minus(self, x: Rational) -> Rational { @bracket(x, 1) }

// The part of that which starts with 1 - x/k.
pub spec fn World.bracket(self, x: Rational, k: Int) -> Rational {
  opaque

  require k >= 1
  decreases @terms + 1 - k
  claim if x.is_chance() { result.is_chance() } by {
    rational.ratio_is_chance(1, 1)
    rational.ratio_is_chance(1, k)
  }

  if k > @terms { return one() }
  ratio(1, k).times(x).times(@bracket(x, k + 1)).complement()
}

// The chance that a walk lands heads from this height, if it steps down or up with the odds x to 1.
// walk.stet has its rules. If x is far enough below 1, this comes to exactly x^height. Otherwise
// it's whatever those rules lead to.
pub spec fn World.walk(self, x: Rational, height: Int, limit: Int) -> Rational {
  opaque

  require limit >= 1
  claim if x.numerator >= 0 and 0 <= height <= limit { result.is_chance() } by {
    ends_of_climb(x, height, limit)
    a_toll_is_uncertain(limit)
  }

  mix(climb(x, height, limit), toll(limit).times(@past_toll(x, limit)), one())
}

// The same, once it has passed the toll at this limit. A limit that's more than a run could count
// to is taken as the last.
spec fn World.past_toll(self, x: Rational, limit: Int) -> Rational {
  opaque

  require limit >= 1
  decreases @terms - limit
  claim if x.numerator >= 0 { result.is_chance() } by {
    rational.signs(ratio(limit + 2, limit), x)
    sign_of_power(raised(x, limit), limit)
    ends_of_climb(raised(x, limit), limit, 2 * limit)
    a_toll_is_uncertain(2 * limit)
  }

  higher = raised(x, limit)
  if limit > @terms {
    return if higher.is_chance() { higher.power(limit) } else { one() }
  }

  mix(climb(higher, limit, 2 * limit), toll(2 * limit).times(@past_toll(higher, 2 * limit)), one())
}

pub spec fn toll(limit: Int) -> Rational {
  require limit >= 1

  ratio(limit, limit + 2).power(limit)
}

pub spec fn raised(x: Rational, limit: Int) -> Rational {
  require limit >= 1

  ratio(limit + 2, limit).times(x)
}

// The chance that such a walk gets to the limit before it gets to 0. This is the gambler's ruin.
spec fn climb(x: Rational, height: Int, limit: Int) -> Rational {
  powers_below(x, height).divided_by(powers_below(x, limit))
}

// 1 + x + ... + x^(n - 1).
spec fn powers_below(x: Rational, n: Int) -> Rational {
  if n <= 0 { zero() } else { powers_below(x, n - 1).plus(x.power(n - 1)) }
}

// The average of b[k], where k of n tosses of a coin with the chance p land heads, and b has n + 1
// items. That's the sum of b[k] C(n, k) p^k (1 - p)^(n - k).
pub spec fn bernstein(b: [Rational], p: Rational) -> Rational { average(b, p, 0, b.size - 1) }

// The same, once some tosses have landed heads and some are left.
pub spec fn average(b: [Rational], p: Rational, heads: Int, left: Int) -> Rational {
  opaque

  decreases left
  claim if p.is_chance() and every value in b { value.is_chance() } { result.is_chance() } by {
    rational.ratio_is_chance(0, 1)
  }

  if left <= 0 { return b.get(heads) else zero() }
  mix(p, average(b, p, heads + 1, left - 1), average(b, p, heads, left - 1))
}

// a[0] + a[1]p + a[2]p^2 + ..., as a[0] + p(a[1] + p(a[2] + ...)).
pub spec fn polynomial(a: [Rational], p: Rational) -> Rational {
  first = a.first() else return zero()
  first.plus(p.times(polynomial(a[1..], p)))
}
