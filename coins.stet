// A Bernoulli factory: it combines coins whose odds are unknown into coins with exactly related
// odds, without ever estimating them.
//
// Throughout, a coin's chance is its chance of heads, and `true` stands for heads.

pub module

part refusal, proofs/coins

import big { Integer, Nat }
import ./batch as batches
import ./chance { Chance }
import ./formula
import ./fraction as fractions { values_of }
import ./machine { Machine }
import ./plan as plans { Plan }
import ./polynomial { Polynomial }
import ./rational { has_room, mix, ratio }
import ./run as runs
import ./sum as sums { Term }

pub type Fraction = fractions.Fraction
pub type ZeroDenominator = fractions.ZeroDenominator
pub type Request = machine.Request
pub type Run = runs.Run
pub type Status = runs.Status
pub type Outcome = runs.Outcome
pub type Cost = runs.Cost
pub type Budget = runs.Budget
pub type NotRequested = runs.NotRequested
pub type Batch = batches.Batch

// These are for claims alone.
pub type World = formula.World
pub type Source = formula.Source
pub type Rational = rational.Rational

// A description of a coin. It never changes, and is cheap to copy. If it's used twice in a larger
// coin, each use is a separate, independent toss.
pub type Coin { internal plan: Plan }

// The chance of heads that a coin describes, if its sources have the chances in this world.
pub spec fn Coin.chance(self, world: World) -> Rational { @plan.chance(world) }

// Whether a coin has been simplified to one that lands on this side with no draw.
pub spec fn Coin.is_plainly(self, side: Bool) -> Bool {
  claim if result {
    every world: World { @chance(world) == rational.certainty(side) }
  }

  @plan.is_always(side)
}

// Whether a coin's chance is x / (x + y). Where that's 0/0, it's 0 unless the coin is plainly 1.
pub spec fn Coin.has_odds(self, x: Rational, y: Rational, world: World) -> Bool {
  @plan.has_odds(x, y, world)
}

// The chances that a promise is judged by: a constant's own, and otherwise 0 and 1.
pub spec fn Coin.lowest_chance(self) -> Rational { @plan.constant_chance() else rational.zero() }
pub spec fn Coin.highest_chance(self) -> Rational { @plan.constant_chance() else rational.one() }

// Returns a fraction such as 2/3, or with one argument a whole number.
pub fn fraction(numerator: Int, denominator: Int = 1) -> Fraction fails ZeroDenominator {
  claim fails == (denominator == 0)
  claim if succeeds { result.is_ratio(numerator, denominator) }

  Fraction.of(Integer.from_int(numerator), Integer.from_int(denominator))
}

// Returns a coin whose chance is unknown. A run asks for its flips by this name.
pub fn source(name: Str) -> Coin {
  claim every world: World { result.chance(world) == world.chance_of(name) }
  claim result.lowest_chance() == rational.zero() and result.highest_chance() == rational.one()

  Coin { plan: plans.source(name) }
}

// Returns a coin with a known chance, which is made from fair bits.
pub fn constant(value: Fraction) -> Coin fails Refusal {
  claim fails == not value.is_chance()
  claim if succeeds { result.is_plainly(false) == value.is_zero() }
  claim if succeeds {
    every world: World { result.chance(world) == value.value() }
  }

  claim if succeeds {
    result.lowest_chance() == value.value() and result.highest_chance() == value.value()
  }

  Coin { plan: plans.known(to_chance(value)) }
}

// 1 - p, where p is this coin's chance.
pub fn Coin.complement(self) -> Coin {
  claim every world: World { result.chance(world) == @chance(world).complement() }

  Coin { plan: plans.complement(@plan) }
}

// pq. The other coin is only tossed if this one lands heads.
pub fn Coin.times(self, other: Coin) -> Coin {
  claim result.is_plainly(false) == (@is_plainly(false) or other.is_plainly(false))
  claim every world: World {
    result.chance(world) == @chance(world).times(other.chance(world))
  }

  // A call that only hands a coin on returns that very coin, so a promise judges the two alike.
  claim if @is_plainly(true) { identical(result, other) }
  claim if other.is_plainly(true) { identical(result, self) }

  Coin { plan: plans.both(@plan, other.plan) }
}

// The product of the coins' chances, or 1 if there are none. They're tossed in order, until one
// lands tails.
pub fn product(factors: [Coin]) -> Coin {
  claim every world: World { result.chance(world) == product_of(factors, world) }
  claim every i, factor in factors {
    if every j, other in factors { j == i or other.is_plainly(true) } { identical(result, factor) }
  }

  var plan = plans.certain(true)
  for factor in reverse factors { plan = plans.both(factor.plan, plan) }
  Coin { plan }
}

// p to this power. It stops at the first tails.
pub fn Coin.power(self, exponent: Int) -> Coin fails Refusal {
  claim fails == (exponent < 0)
  claim if succeeds and exponent == 1 { identical(result, self) }
  claim if succeeds {
    every world: World { result.chance(world) == @chance(world).power(exponent) }
  }

  Coin { plan: plans.power(@plan, to_count(exponent)) }
}

// pa + (1 - p)b: a mixture of two coins, whose weight p is this coin's chance.
pub fn Coin.choose(self, if_heads: Coin, if_tails: Coin) -> Coin {
  claim every world: World {
    result.chance(world) == mix(@chance(world), if_heads.chance(world), if_tails.chance(world))
  }

  Coin { plan: plans.branch(@plan, if_heads.plan, if_tails.plan) }
}

// The sum of each weight times its coin's chance. The weights have to be chances that add up to
// exactly 1. Only the coin that's picked is tossed.
pub fn mixture(parts: [(Fraction, Coin)]) -> Coin fails Refusal {
  claim succeeds
    == ((every part in parts { part.0.is_chance() }) and total_weight(parts) == rational.one())
  claim if succeeds {
    every world: World { result.chance(world) == weighted_sum(parts, world) }
  }

  for part in parts { check_chance(part.0) }
  whole = sums.pool(terms_of(parts))
  check_total(whole.weight)
  prove every world: World { whole.weighted(world) == whole.plan.chance(world) } by {
    rational.plain_products(whole.plan.chance(world))
  }

  Coin { plan: whole.plan }
}

// cp / (cp + q), where c is the weight: the coin whose odds are cp to q. This is the "two-coin"
// method. It takes (c + 1) / (cp + q) tosses of the two on average, so never lands if cp + q is 0.
// But if one side is plainly 0, the other wins with no toss.
pub fn Coin.against(self, other: Coin, weight: Fraction = fractions.one()) -> Coin fails Refusal {
  spec is_undefined = other.is_plainly(false) and (@is_plainly(false) or weight.is_zero())

  claim fails == (weight.is_negative() or is_undefined)
  claim if succeeds {
    every world: World {
      result.has_odds(weight.value().times(@chance(world)), other.chance(world), world)
    }
  } by {
    rational.weighted_share(
      weight.numerator.value(),
      weight.denominator.value(),
      @chance(world),
      other.chance(world),
    )
    rational.weighted_zeros(
      weight.numerator.value(),
      weight.denominator.value(),
      @chance(world),
      other.chance(world),
    )
  }

  check_not_negative(weight)
  pick = Chance.from_odds(weight.numerator.magnitude, weight.denominator.magnitude)
  race(pick: plans.known(pick), if_heads: @plan, if_tails: other.plan)
}

// cp / (cp + 1 - p): this coin, with its odds multiplied by c.
pub fn Coin.scale_odds(self, factor: Fraction) -> Coin fails Refusal {
  claim fails == (factor.is_negative() or (factor.is_zero() and @is_plainly(true)))
  claim if succeeds {
    every world: World {
      p = @chance(world)
      result.has_odds(factor.value().times(p), p.complement(), world)
    }
  }

  @against(@complement(), factor)
}

// p(1 - q) / (p(1 - q) + (1 - p)q): the coin whose odds are this one's divided by the other's. It
// tosses both until they differ, so it never lands if p and q are both 0 or both 1. But if either
// is plainly 0 or 1, neither is tossed.
pub fn Coin.odds_ratio(self, other: Coin) -> Coin fails Refusal {
  claim fails == any side: Bool { @is_plainly(side) and other.is_plainly(side) }
  claim if succeeds {
    every world: World {
      (p, q) = (@chance(world), other.chance(world))
      result.has_odds(p.times(q.complement()), p.complement().times(q), world)
    }
  }

  race(pick: @plan, if_heads: plans.complement(other.plan), if_tails: other.plan)
}

// exp(-rp), for any rate r that isn't negative. A large rate is still cheap unless p is small: on
// average this coin is tossed at most 2 * min(r, 2 / p) times.
pub fn Coin.exp_minus(self, rate: Fraction = fractions.one()) -> Coin fails Refusal {
  // With r = n + f, where n is whole and f is below 1, this is exp(-p)^n * exp(-fp).
  spec n = rate.numerator.value() / rate.denominator.value()
  spec f = ratio(rate.numerator.value() - n * rate.denominator.value(), rate.denominator.value())

  claim fails == rate.is_negative()
  claim if succeeds {
    every world: World {
      p = @chance(world)
      result.chance(world) == world.exp_minus(p).power(n).times(world.exp_minus(f.times(p)))
    }
  }

  check_not_negative(rate)
  denominator = rate.denominator.magnitude
  split = rate.numerator.magnitude.div_rem(denominator) else panic("a denominator isn't 0")
  rest = plans.both(plans.known(Chance.out_of(split.remainder, denominator)), @plan)
  Coin { plan: plans.both(plans.power(plans.series(@plan), split.quotient), plans.series(rest)) }
}

// The polynomial in p that has these n + 1 Bernstein coefficients: the sum of b[k] C(n, k) p^k
// (1 - p)^(n - k). So b[k] is the chance of heads if k of n tosses of this coin land heads, and has
// to be from 0 to 1. It stops tossing once the rest of the n couldn't matter.
pub fn Coin.bernstein(self, coefficients: [Fraction]) -> Coin fails Refusal {
  claim succeeds == (coefficients.size > 0 and every value in coefficients { value.is_chance() })
  claim if succeeds {
    every world: World {
      result.chance(world) == formula.bernstein(values_of(coefficients), @chance(world))
    }
  }

  if coefficients.is_empty() { fail :no_coefficients }
  Coin { plan: plans.count(@plan, to_chances(coefficients)) }
}

// a[0] + a[1]p + a[2]p^2 + ..., for a polynomial that's either a constant chance, or strictly
// between 0 and 1 whenever p is.
//
// It's rewritten with Bernstein coefficients, which can take a higher degree, and so more tosses,
// the closer it comes to 0 or 1. `max_degree` limits how far the degree is raised.
pub fn Coin.polynomial(self, coefficients: [Fraction], max_degree: Int = 10_000) -> Coin
    fails Refusal {
  spec terms = values_of(coefficients)

  claim if succeeds {
    every world: World {
      result.chance(world) == formula.polynomial(terms, @chance(world))
    }
  }

  // One that leaves 0 to 1 is never accepted, even if this coin couldn't take it there.
  claim if succeeds {
    every p: Rational {
      if p.is_chance() { formula.polynomial(terms, p).is_chance() }
    }
  }

  if coefficients.is_empty() { fail :no_coefficients }
  polynomial = Polynomial.new(coefficients)
  match polynomial.range() {
    :leaves => fail :leaves_range
    :touches => fail :touches_certainty
    :suitable =>
      @bernstein(polynomial.as_chances(max_degree) else fail :max_degree_exceeded(max_degree))
  }
}

// cp, where c is the factor. The caller promises that this is at most 1 - m, where m is the margin.
// It's a sum of one part.
pub fn Coin.multiple(self, factor: Fraction, margin: Fraction) -> Coin fails Refusal {
  spec m = margin.value()

  claim succeeds
    == (margin.is_margin()
      and not factor.is_negative()
      and has_room(factor.value().times(@lowest_chance()), m, rational.one()))
  claim if succeeds {
    every world: World {
      cp = factor.value().times(@chance(world))
      if factor.is_chance() or has_room(cp, m, rational.one()) { result.chance(world) == cp }
    }
  }

  parts = [(factor, self)]
  proof a_sum_of_one_part(parts)
  sum(parts, margin)
}

// The sum of each weight times its coin's chance. The caller promises that this is at most 1 - m,
// where m is the margin. If that's false, its odds are unspecified, and so is its time to land.
//
// It takes at most 10W/m tosses of the coins on average, where W totals the weights of those that
// aren't plainly 0. If W is at most 1, it takes one toss at most, and is exact for any chances.
pub fn sum(parts: [(Fraction, Coin)], margin: Fraction) -> Coin fails Refusal {
  spec m = margin.value()

  claim succeeds
    == (margin.is_margin()
      and (every part in parts { not part.0.is_negative() })
      and has_room(lowest_sum(parts), m, rational.one()))
  claim if succeeds {
    every world: World {
      total = weighted_sum(parts, world)
      if counted_weight(parts).is_chance() or has_room(total, m, rational.one()) {
        result.chance(world) == total
      }
    }
  }

  check_margin(margin)
  for part in parts { check_not_negative(part.0) }
  check_room(lowest_sum_fraction(parts), margin, fractions.one())
  Coin { plan: sums.sum(terms_of(parts), margin) }
}

// p - q. The caller promises that this is at least m, the margin. It takes at most 20/m tosses of
// the two on average, or just one if q is plainly 0 or p is plainly 1.
pub fn Coin.minus(self, other: Coin, margin: Fraction) -> Coin fails Refusal {
  spec m = margin.value()
  spec is_plain = @is_plainly(true) or other.is_plainly(false)

  claim succeeds == (margin.is_margin() and has_room(other.lowest_chance(), m, @highest_chance()))
  claim if succeeds {
    every world: World {
      (p, q) = (@chance(world), other.chance(world))
      if is_plain or has_room(q, m, p) { result.chance(world) == p.minus(q) }
    }
  }

  claim if succeeds and other.is_plainly(false) { identical(result, self) }

  // It can land heads however false the promise is, which is why a quotient is never 0/0.
  claim if succeeds and not is_plain {
    every world: World { result.chance(world) != rational.zero() }
  }

  check_margin(margin)
  check_room(other.lowest_fraction(), margin, @highest_fraction())
  Coin { plan: sums.difference(@plan, other.plan, margin) }
}

// p / q. The caller promises that q - p is at least m, the margin. It takes at most 21/(mq) tosses
// of the two on average, just one if q is plainly 1, and none if p is plainly 0.
pub fn Coin.divided_by(self, other: Coin, margin: Fraction) -> Coin fails Refusal {
  spec m = margin.value()
  spec is_plain = @is_plainly(false) or other.is_plainly(true)

  claim succeeds == (margin.is_margin() and has_room(@lowest_chance(), m, other.highest_chance()))
  claim if succeeds {
    every world: World {
      (p, q) = (@chance(world), other.chance(world))
      if is_plain or has_room(p, m, q) { result.chance(world) == p.divided_by(q) }
    }
  } by {
    (p, q) = (@chance(world), other.chance(world))
    rational.a_quotient_is_a_share(p, q, margin.numerator.value(), margin.denominator.value())
    rational.plain_products(p)
    rational.plain_quotients(q)
  }

  rest = other.minus(self, margin)
  if plans.certain_side(@plan) == false or plans.certain_side(other.plan) == true { return self }

  // This is p / (p + (q - p)). It lands even at p = q = 0, since a walk can always land tails, and
  // so a difference heads.
  @against(rest)
}

// Begins one toss of this coin.
pub fn Coin.start(self) -> Run {
  claim terminates
  claim (result.status() is :landed(_)) == (@is_plainly(true) or @is_plainly(false))

  runs.start(Machine.new(@plan))
}

// Tosses this coin once, with no budget, and calls `draw` for each flip or fair bit that it needs.
pub fn Coin.toss<E>(self, draw: fn(Request) -> Bool fails E) -> Outcome fails E {
  // It finishes one fresh run, so it never picks among outcomes.
  claim runs.Run.finish.calls.size == 1
  claim before runs.Run.finish(run, _) { identical(run.machine, @start().machine) }
  claim if succeeds {
    last runs.Run.finish returned outcome and identical(outcome, result)
  }

  var run = @start()
  run.finish(draw)
}

// Begins this many tosses of this coin, which the batch's `resume` then makes on a budget. If the
// coin is plainly 0 or 1, they've all landed already.
pub fn Coin.start_batch(self, tosses: Int) -> Batch fails Refusal {
  claim terminates
  claim fails == (tosses < 0)
  claim if succeeds {
    result.heads == (if @is_plainly(true) { tosses } else { 0 })
      and result.tails == (if @is_plainly(false) { tosses } else { 0 })
      and result.heads + result.tails + result.to_go == tosses
  }

  claim if succeeds {
    every kind: Request { result.cost().of(kind) == 0 }
  }

  if tosses < 0 { fail :negative_tosses(tosses) }
  batches.start(@plan, tosses)
}

fn race(pick: Plan, if_heads: Plan, if_tails: Plan) -> Coin fails Refusal {
  Coin { plan: plans.race(pick, if_heads, if_tails) else fail :zero_over_zero }
}

fn terms_of(parts: [(Fraction, Coin)]) -> List<Term> {
  claim result.size == parts.size and every i, term in result { identical(term.weight, parts[i].0) }
  claim sums.weights(result) == weights(parts)
  claim sums.counted_weights(result) == counted_weights(parts)
  claim every world: World { sums.weighted(result, world) == weighted(parts, world) }

  parts.map(((weight, coin)) => Term { weight, plan: coin.plan })
}

// The fractions that the code judges a promise by.
fn Coin.lowest_fraction(self) -> Fraction {
  claim result.value() == @lowest_chance()

  plans.constant_fraction(@plan) else fractions.zero()
}

fn Coin.highest_fraction(self) -> Fraction {
  claim result.value() == @highest_chance()

  plans.constant_fraction(@plan) else fractions.one()
}

fn lowest_sum_fraction(parts: [(Fraction, Coin)]) -> Fraction {
  claim result.value() == lowest_sum(parts)

  lowest = parts.map(((weight, coin)) => weight.times(coin.lowest_fraction()))
  prove values_of(lowest) == weighted_lowest(parts)
  fractions.sum(lowest)
}

pub spec fn product_of(factors: [Coin], world: World) -> Rational {
  first = factors.first() else return rational.one()
  first.chance(world).times(product_of(factors[1..], world))
}

pub spec fn total_weight(parts: [(Fraction, Coin)]) -> Rational { rational.sum(weights(parts)) }

spec fn weights(parts: [(Fraction, Coin)]) -> [Rational] { parts.map(part => part.0.value()) }

// The total weight of the parts that aren't plainly 0.
pub spec fn counted_weight(parts: [(Fraction, Coin)]) -> Rational {
  rational.sum(counted_weights(parts))
}

spec fn counted_weights(parts: [(Fraction, Coin)]) -> [Rational] {
  parts.map(part => if part.1.is_plainly(false) { rational.zero() } else { part.0.value() })
}

pub spec fn weighted_sum(parts: [(Fraction, Coin)], world: World) -> Rational {
  rational.sum(weighted(parts, world))
}

spec fn weighted(parts: [(Fraction, Coin)], world: World) -> [Rational] {
  parts.map(part => part.0.value().times(part.1.chance(world)))
}

pub spec fn lowest_sum(parts: [(Fraction, Coin)]) -> Rational {
  rational.sum(weighted_lowest(parts))
}

spec fn weighted_lowest(parts: [(Fraction, Coin)]) -> [Rational] {
  parts.map(part => part.0.value().times(part.1.lowest_chance()))
}
