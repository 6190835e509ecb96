// The arithmetic on weights that makes plans for mixtures, sums and differences.

part proofs/sum

import big { Nat }
import ./chance { Chance }
import ./formula { World }
import ./fraction as fractions { Fraction }
import ./plan { Plan, both, branch, certain, certain_side, complement, known, walk }
import ./rational { Rational }
import ./threshold

// A part of a mixture or a sum.
pub data Term { weight: Fraction, plan: Plan }

pub spec fn Term.weighted(self, world: World) -> Rational {
  @weight.value().times(@plan.chance(world))
}

pub spec fn weights(terms: [Term]) -> [Rational] { terms.map(term => term.weight.value()) }

pub spec fn weighted(terms: [Term], world: World) -> [Rational] {
  terms.map(term => term.weighted(world))
}

pub spec fn counted_weights(terms: [Term]) -> [Rational] {
  terms.map(term => if term.plan.is_always(false) { rational.zero() } else { term.weight.value() })
}

// Returns one term that stands for all of these. It has their total weight, and tosses one of
// their plans, picked in proportion to its weight.
//
// Halving the list at each choice keeps the fair bits to about twice the logarithm of its size.
// Each half has its own denominator, since one for all the weights can be as long as the whole
// list.
pub fn pool(terms: [Term]) -> Term {
  proved require every term in terms { not term.weight.is_negative() }
  decreases terms.size
  claim not result.weight.is_negative()
  claim result.weight.value() == rational.sum(weights(terms)) by {
    rational.sum_by_halves(weights(terms))
  }

  claim every world: World {
    result.weighted(world) == rational.sum(weighted(terms, world))
  } by {
    rational.sum_by_halves(weighted(terms, world))
  }

  match terms {
    [] => Term { weight: fractions.zero(), plan: certain(false) }
    [only] => only
    else => pool_two(pool(terms[..terms.size / 2]), pool(terms[terms.size / 2..]))
  }
}

fn pool_two(first: Term, second: Term) -> Term {
  proved require not first.weight.is_negative() and not second.weight.is_negative()
  spec a = first.weight.numerator.value()
  spec b = first.weight.denominator.value()
  spec c = second.weight.numerator.value()
  spec d = second.weight.denominator.value()

  claim not result.weight.is_negative()
  claim result.weight.value() == first.weight.value().plus(second.weight.value()) by {
    rational.plus_of_ratios(a, b, c, d)
    rational.plus_zero(second.weight.value())
  }

  claim every world: World {
    result.weighted(world) == first.weighted(world).plus(second.weighted(world))
  } by {
    rational.weighted_mix(a, b, c, d, first.plan.chance(world), second.plan.chance(world))
    rational.plain_products(first.plan.chance(world))
    rational.plus_zero(second.weighted(world))
  }

  proof rational.ends_of_ratio(a, b)
  if first.weight.numerator.is_zero() { return second }
  heads = first.weight.numerator.mul(second.weight.denominator)
  tails = second.weight.numerator.mul(first.weight.denominator)
  odds = Chance.from_odds(heads.magnitude, tails.magnitude)
  Term {
    weight: fractions.reduced(
      heads.add(tails),
      first.weight.denominator.mul(second.weight.denominator),
    ),
    plan: branch(known(odds), first.plan, second.plan),
  }
}

// The sum of each weight times its plan's chance. If the weights that count come to more than 1,
// that has to be at most 1 minus the margin.
pub fn sum(terms: [Term], margin: Fraction) -> Plan {
  proved require margin.is_margin() and every term in terms { not term.weight.is_negative() }
  spec is_light = rational.sum(counted_weights(terms)).is_chance()

  claim every world: World {
    total = rational.sum(weighted(terms, world))
    if is_light or rational.has_room(total, margin.value(), rational.one()) {
      result.chance(world) == total
    }
  }

  claim is_light or every world: World { result.chance(world) != rational.one() }

  counted = terms.map(term => term.counted())
  prove weights(counted) == counted_weights(terms)
  prove every world: World { weighted(counted, world) == weighted(terms, world) }
  whole = pool_tiny_apart(counted)
  if Chance.of(whole.weight) is some(weight) { return both(known(weight), whole.plan) }
  short = whole.with_short_weight()
  walk(short.plan, short.weight, margin)
}

// Like `pool`. But if most of the weights are tiny, it pools those apart, so that a toss doesn't
// make a choice for each halving of parts that it will hardly ever pick.
fn pool_tiny_apart(terms: [Term]) -> Term {
  proved require every term in terms { not term.weight.is_negative() }
  claim not result.weight.is_negative()
  claim result.weight.value() == rational.sum(weights(terms))
  claim every world: World {
    result.weighted(world) == rational.sum(weighted(terms, world))
  } by {
    parting_keeps_the_total(terms, term => term.weighted(world))
  }

  tiny = terms.filter(term => term.is_tiny())
  if tiny.size <= terms.size / 2 { return pool(terms) }
  proof parting_keeps_the_total(terms, term => term.weight.value())
  pool_two(pool(terms.filter(term => not term.is_tiny())), pool(tiny))
}

// A weight is tiny if it's below about 2^-32. Even a million of those total less than 1/4000, so a
// toss hardly ever picks one. Any size gives exact odds, but another would change the draws.
const tiny_places = 32

fn Term.is_tiny(self) -> Bool {
  places = @weight.denominator.magnitude.bit_length() - @weight.numerator.magnitude.bit_length()
  places > tiny_places
}

// A walk's factor is above 1, so raising it to the next 1024th adds less than 0.1% to it, and
// leaves its numbers short. Any denominator gives exact odds, but another would change the draws.
const short_denominator = 1024

// A walk works with its factor at every step, so a long weight w is raised to a short one, v. The
// plan is then only tossed with the chance w/v, which takes back exactly what that adds.
fn Term.with_short_weight(self) -> Term {
  proved require @weight.numerator.value() > 0
  claim result.weight.numerator.value() > 0
  claim every world: World { result.weighted(world) == @weighted(world) }

  (numerator, denominator) = (@weight.numerator.magnitude, @weight.denominator.magnitude)
  if not threshold.is_long(denominator) { return self }
  scale = Nat.from_u64(short_denominator)
  scaled = numerator.mul(scale)
  split = scaled.div_rem(denominator) else panic("a denominator isn't 0")
  raised = split.quotient.add(Nat.from_u64(1))
  weight = fractions.reduced(raised.to_integer(), scale.to_integer())
  kept = Chance.out_of(scaled, raised.mul(denominator))
  prove every world: World {
    weight.value().times(kept.value().times(@plan.chance(world))) == @weighted(world)
  } by {
    rational.a_raise_is_taken_back(
      numerator.value(),
      denominator.value(),
      split.quotient.value() + 1,
      short_denominator,
    )
    rational.times_regroups(weight.value(), kept.value(), @plan.chance(world))
  }

  Term { weight, plan: both(known(kept), @plan) }
}

// A part that's plainly 0 adds nothing to a sum, so its weight isn't counted.
fn Term.counted(self) -> Term {
  claim every world: World { result.weighted(world) == @weighted(world) } by {
    rational.plain_products(@weight.value())
    rational.plain_products(rational.zero())
  }

  if certain_side(@plan) == false { Term { weight: fractions.zero(), plan: @plan } } else { self }
}

// p - q, as 1 - ((1 - p) + q). That has to be at least the margin, unless q is plainly 0 or p is
// plainly 1.
pub fn difference(first: Plan, second: Plan, margin: Fraction) -> Plan {
  proved require margin.is_margin()
  spec is_plain = first.is_always(true) or second.is_always(false)

  claim every world: World {
    (p, q) = (first.chance(world), second.chance(world))
    if is_plain or rational.has_room(q, margin.value(), p) { result.chance(world) == p.minus(q) }
  } by {
    rational.a_difference_is_a_sum(first.chance(world), second.chance(world), margin.value())
    rational.minus_zero(first.chance(world))
  }

  claim is_plain or every world: World { result.chance(world) != rational.zero() }

  if certain_side(second) == false { return first }
  one = fractions.one()
  terms = [Term { weight: one, plan: complement(first) }, Term { weight: one, plan: second }]
  prove rational.sum(counted_weights(terms)).is_chance() == is_plain by {
    rational.sum_of_two(counted_weights(terms))
    rational.plus_zero(rational.zero())
    rational.plus_zero(rational.one())
    rational.plus_of_ratios(1, 1, 1, 1)
  }

  prove every world: World {
    rational.sum(weighted(terms, world))
      == first.chance(world).complement().plus(second.chance(world))
  } by {
    rational.plain_products(first.chance(world).complement())
    rational.plain_products(second.chance(world))
  }

  total = sum(terms, margin)
  prove every world: World {
    (total.chance(world).complement() == rational.zero()) == (total.chance(world) == rational.one())
  } by {
    rational.complement_is_zero(total.chance(world))
  }

  complement(total)
}
