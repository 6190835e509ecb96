// The few kinds of step that every coin is built from.
//
// Plans are only made by the functions here, which replace any that needs no randomness with
// `certain`. So every other plan draws at least once, and a budget of draws can always stop a run.

part product, walk, proofs/plan, proofs/walk

import big { Nat }
import ./chance { Chance }
import ./formula { World }
import ./fraction as fractions { Fraction }
import ./rational { Rational, certainty, mix, ratio }
import ./threshold { Threshold }

// A plan's parts are shared, and not copied.
pub type Plan = Frozen<Step>

pub type Step =
  | certain(Bool)
  | source(Text)
  | known(Known)
  | branch(Branch)
  | race(Race)
  | series(Series)
  | count(Count)
  | walk(Walk)

pub spec fn Step.is_certain(self) -> Bool { self is :certain(_) }

pub spec fn Step.is_always(self, side: Bool) -> Bool { self is :certain(only) and only == side }

// The chance that a plan describes. The functions here claim what it is for the plans that they
// make, and the machine claims that it keeps to it.
pub spec fn Step.chance(self, world: World) -> Rational {
  opaque

  claim result.is_chance()

  match self {
    :certain(side) => certainty(side)
    :source(name) => world.chance_of(name)
    :known(known) => known.chance.value()
    :branch(Branch { selector, if_heads, if_tails, .. }) =>
      mix(selector.chance(world), if_heads.chance(world), if_tails.chance(world))
    :race(race) => race.chance(world)
    :series(series) => world.exp_minus(series.part.chance(world))
    :count(count) => formula.bernstein(count.chances(world), count.part.chance(world))
    :walk(walk) => walk.chance_after(0, world)
  }
}

// Whether a plan's odds are x to y. The formulas take 0/0 as 0, but a ratio that could only ever
// land heads is taken as 1.
pub spec fn Step.has_odds(self, x: Rational, y: Rational, world: World) -> Bool {
  @chance(world) == rational.share(x, y)
    or (x == rational.zero() and y == rational.zero() and @is_always(true))
}

// A constant's chance. For any other plan, it's the end of the range that's on this side.
pub spec fn Step.bound(self, side: Bool) -> Rational {
  match self {
    :certain(only) => certainty(only)
    :known(known) => known.chance.value()
    else => certainty(side)
  }
}

pub type Known { pub readonly chance: Threshold }
  claim @chance.certain_side() is none

pub type Branch {
  pub readonly selector: Plan,
  pub readonly if_heads: Plan,
  pub readonly if_tails: Plan,

  // This is 0 unless the branch is a product, and only decides how its factors are grouped.
  rank: Int = 0,
}
  claim not @selector.is_certain()
  claim every side: Bool {
    not (@if_heads.is_always(side) and @if_tails.is_always(side))
  }

  // It never just hands its selector on.
  claim not (@if_heads.is_always(true) and @if_tails.is_always(false))

pub type Series { pub readonly part: Plan }
  claim @part.value is not :certain(false)

// Each round tosses `pick`, and then the plan for the side that it showed. If that lands heads, the
// race lands on the picked side, and otherwise it starts again. So if the three have the chances w,
// p and q, the odds of heads are wp to (1 - w)q.
pub type Race { pub readonly pick: Plan, pub readonly if_heads: Plan, pub readonly if_tails: Plan }
  // Every round draws, so even a race that never ends runs out of budget.
  claim not @pick.is_certain()

  // Either side can win.
  claim not @if_heads.is_always(false) and not @if_tails.is_always(false)

pub spec fn Race.chance(self, world: World) -> Rational {
  claim result.is_chance()

  formula.race(@pick.chance(world), @if_heads.chance(world), @if_tails.chance(world))
}

pub fn Race.entrant(self, side: Bool) -> Plan {
  if side { @if_heads } else { @if_tails }
}

// Tosses `part` once for each row but the first, and then goes on to the row for the number of
// heads.
pub type Count { pub readonly part: Plan, rows: Frozen<List<Row>> }
  claim not @part.is_certain()
  claim @rows.value.size >= 2 and has_true_repeats(@rows.value)
  claim every side: Bool {
    any row in @rows.value { not row.plan.is_always(side) }
  }

pub spec fn Count.chances(self, world: World) -> [Rational] {
  claim every value in result { value.is_chance() }

  @rows.value.map(row => row.plan.chance(world))
}

// The chance of heads that's left once some of the tosses have landed.
pub spec fn Count.chance_after(self, heads: Int, tails: Int, world: World) -> Rational {
  formula.average(@chances(world), @part.chance(world), heads, @rows.value.size - 1 - heads - tails)
}

// `repeats` is how many of the rows that come straight after this one are the same as it.
pub data Row { plan: Plan, repeats: Int }

spec fn has_true_repeats(rows: [Row]) -> Bool {
  every k, row in rows {
    row.repeats == 0
      or (row.repeats > 0
        and k + 1 < rows.size
        and rows[k + 1].repeats == row.repeats - 1
        and identical(rows[k + 1].plan, row.plan))
  }
}

// Returns the plan to go on to, if it's the same however the remaining tosses land.
pub fn Count.decided(self, heads: Int, tails: Int) -> Plan? {
  claim if result is some(plan) {
    every world: World { plan.chance(world) == @chance_after(heads, tails, world) }
  } by {
    repeats_decide(
      @rows.value,
      @part.chance(world),
      heads,
      @rows.value.size - 1 - heads - tails,
      world,
    )
  }

  claim if result is none { heads + tails < @rows.value.size - 1 }

  tosses_left = @rows.value.size - 1 - heads - tails
  row = @rows.value[heads]
  if row.repeats >= tosses_left { row.plan } else { none }
}

pub fn certain(is_heads: Bool) -> Plan {
  claim every world: World { result.chance(world) == certainty(is_heads) }

  Frozen.of(Step.certain(is_heads))
}

pub fn source(name: Str) -> Plan {
  claim every world: World { result.chance(world) == world.chance_of(name) }

  Frozen.of(Step.source(name))
}

pub fn known(chance: Chance) -> Plan {
  claim every world: World { result.chance(world) == chance.value() }

  if chance.certain_side() is some(side) { return certain(side) }
  Frozen.of(Step.known(Known { chance: Threshold.new(chance) }))
}

// Tosses the selector, and then lands as one of the other two does.
pub fn branch(selector: Plan, if_heads: Plan, if_tails: Plan) -> Plan {
  claim every world: World {
    result.chance(world)
      == mix(selector.chance(world), if_heads.chance(world), if_tails.chance(world))
  } by {
    rational.plain_mixes(if_heads.chance(world), if_tails.chance(world))
    rational.plain_mixes(selector.chance(world), if_heads.chance(world))
  }

  if certain_side(selector) is some(side) {
    return if side { if_heads } else { if_tails }
  }

  if certain_side(if_heads) is some(side) and certain_side(if_tails) == side { return if_heads }
  if certain_side(if_heads) == true and certain_side(if_tails) == false { return selector }
  if certain_side(if_tails) == false { return product(selector, if_heads, if_tails) }
  Frozen.of(Step.branch(Branch { selector, if_heads, if_tails }))
}

pub fn complement(plan: Plan) -> Plan {
  claim every world: World { result.chance(world) == plan.chance(world).complement() } by {
    rational.plain_mixes(plan.chance(world), plan.chance(world))
  }

  branch(plan, certain(false), certain(true))
}

pub fn both(first: Plan, second: Plan) -> Plan {
  claim every world: World {
    result.chance(world) == first.chance(world).times(second.chance(world))
  } by {
    rational.plain_mixes(first.chance(world), second.chance(world))
  }

  branch(first, second, certain(false))
}

// Lands heads if `count` tosses in a row do. It's built by squaring, so a huge count is still
// small.
pub fn power(plan: Plan, count: Nat) -> Plan {
  claim every world: World {
    result.chance(world) == plan.chance(world).power(count.value())
  }

  var result = certain(true)
  spec var done = 0
  for place in reverse 0..count.bit_length() {
    invariant done >= 0 and done == count.value() / big.power(2, place)
    invariant every world: World { result.chance(world) == plan.chance(world).power(done) }

    result = both(result, result)
    prove every world: World { result.chance(world) == plan.chance(world).power(2 * done) } by {
      rational.powers_multiply(plan.chance(world), done, done)
    }

    if count.has_bit(place) { result = both(plan, result) }
    spec done = count.value() / big.power(2, place)
  }

  result
}

// A part of a mixture or a sum.
pub data Share { weight: Fraction, plan: Plan }

pub spec fn Share.weighted(self, world: World) -> Rational {
  @weight.value().times(@plan.chance(world))
}

pub spec fn weights(shares: [Share]) -> [Rational] { shares.map(share => share.weight.value()) }

pub spec fn weighted(shares: [Share], world: World) -> [Rational] {
  shares.map(share => share.weighted(world))
}

pub spec fn counted_weights(shares: [Share]) -> [Rational] {
  shares.map(share => if share.plan.is_always(false) {
    rational.zero()
  } else {
    share.weight.value()
  })
}

// Returns one share that stands for all of these. It has their total weight, and tosses one of
// their plans, picked in proportion to its weight.
//
// Halving the list at each choice keeps the fair bits to about twice the logarithm of its size.
// Each half has its own denominator, since one for all the weights can be as long as the whole
// list.
pub fn pool(shares: [Share]) -> Share {
  proved require every share in shares { not share.weight.is_negative() }
  decreases shares.size
  claim not result.weight.is_negative()
  claim result.weight.value() == rational.sum(weights(shares)) by {
    rational.sum_by_halves(weights(shares))
  }

  claim every world: World {
    result.weighted(world) == rational.sum(weighted(shares, world))
  } by {
    rational.sum_by_halves(weighted(shares, world))
  }

  match shares {
    [] => Share { weight: fractions.zero(), plan: certain(false) }
    [only] => only
    else => pool_two(pool(shares[..shares.size / 2]), pool(shares[shares.size / 2..]))
  }
}

fn pool_two(first: Share, second: Share) -> Share {
  proved require not first.weight.is_negative() and not second.weight.is_negative()
  spec a = first.weight.numerator.value()
  spec b = first.weight.denominator.value()
  spec c = second.weight.numerator.value()
  spec d = second.weight.denominator.value()

  claim not result.weight.is_negative()
  claim result.weight.value() == first.weight.value().plus(second.weight.value()) by {
    rational.plus_of_ratios(a, b, c, d)
    rational.plus_zero(second.weight.value())
  }

  claim every world: World {
    result.weighted(world) == first.weighted(world).plus(second.weighted(world))
  } by {
    rational.weighted_mix(a, b, c, d, first.plan.chance(world), second.plan.chance(world))
    rational.plain_products(first.plan.chance(world))
    rational.plus_zero(second.weighted(world))
  }

  proof rational.ends_of_ratio(a, b)
  if first.weight.numerator.is_zero() { return second }
  heads = first.weight.numerator.mul(second.weight.denominator)
  tails = second.weight.numerator.mul(first.weight.denominator)
  odds = Chance.from_odds(heads.magnitude, tails.magnitude)
  Share {
    weight: fractions.reduced(
      heads.add(tails),
      first.weight.denominator.mul(second.weight.denominator),
    ),
    plan: branch(known(odds), first.plan, second.plan),
  }
}

// The sum of each weight times its plan's chance. If the weights that count come to more than 1,
// that has to be at most 1 minus the margin.
pub fn sum(shares: [Share], margin: Fraction) -> Plan {
  proved require margin.is_margin() and every share in shares { not share.weight.is_negative() }
  spec is_light = rational.sum(counted_weights(shares)).is_chance()

  claim every world: World {
    total = rational.sum(weighted(shares, world))
    if is_light or rational.has_room(total, margin.value(), rational.one()) {
      result.chance(world) == total
    }
  }

  claim is_light or every world: World { result.chance(world) != rational.one() }

  counted = shares.map(share => share.counted())
  prove weights(counted) == counted_weights(shares)
  prove every world: World { weighted(counted, world) == weighted(shares, world) }
  whole = pool_tiny_apart(counted)
  if Chance.of(whole.weight) is some(weight) { return both(known(weight), whole.plan) }
  short = whole.with_short_weight()
  walk(short.plan, short.weight, margin)
}

// Like `pool`. But if most of the weights are tiny, it pools those apart, so that a toss doesn't
// make a choice for each halving of parts that it will hardly ever pick.
fn pool_tiny_apart(shares: [Share]) -> Share {
  proved require every share in shares { not share.weight.is_negative() }
  claim not result.weight.is_negative()
  claim result.weight.value() == rational.sum(weights(shares))
  claim every world: World {
    result.weighted(world) == rational.sum(weighted(shares, world))
  } by {
    parting_keeps_the_sums(shares, world)
  }

  tiny = shares.filter(share => share.is_tiny())
  if tiny.size <= shares.size / 2 { return pool(shares) }
  proof parting_keeps_the_weights(shares)
  pool_two(pool(shares.filter(share => not share.is_tiny())), pool(tiny))
}

// Whether the weight is below about 2^-32.
fn Share.is_tiny(self) -> Bool {
  @weight.denominator.magnitude.bit_length() - @weight.numerator.magnitude.bit_length() > 32
}

// A walk works with its factor at every step, so a long weight w is raised to the next 1024th, v.
// The plan is then only tossed with the chance w/v, which takes back exactly what that adds.
fn Share.with_short_weight(self) -> Share {
  proved require @weight.numerator.value() > 0
  claim result.weight.numerator.value() > 0
  claim every world: World { result.weighted(world) == @weighted(world) }

  (numerator, denominator) = (@weight.numerator.magnitude, @weight.denominator.magnitude)
  if not threshold.is_long(denominator) { return self }
  scale = Nat.from_u64(1024)
  scaled = numerator.mul(scale)
  split = scaled.div_rem(denominator) else panic("a denominator isn't 0")
  raised = split.quotient.add(Nat.from_u64(1))
  weight = fractions.reduced(raised.to_integer(), scale.to_integer())
  kept = Chance.out_of(scaled, raised.mul(denominator))
  prove every world: World {
    weight.value().times(kept.value().times(@plan.chance(world))) == @weighted(world)
  } by {
    rational.a_raise_is_taken_back(
      numerator.value(),
      denominator.value(),
      split.quotient.value() + 1,
      1024,
    )
    rational.times_regroups(weight.value(), kept.value(), @plan.chance(world))
  }

  Share { weight, plan: both(known(kept), @plan) }
}

// A part that's plainly 0 adds nothing to a sum, so its weight isn't counted.
fn Share.counted(self) -> Share {
  claim every world: World { result.weighted(world) == @weighted(world) } by {
    rational.plain_products(@weight.value())
    rational.plain_products(rational.zero())
  }

  if certain_side(@plan) == false { Share { weight: fractions.zero(), plan: @plan } } else { self }
}

// p - q, as 1 - ((1 - p) + q). That has to be at least the margin, unless q is plainly 0 or p is
// plainly 1.
pub fn difference(first: Plan, second: Plan, margin: Fraction) -> Plan {
  proved require margin.is_margin()
  spec is_plain = first.is_always(true) or second.is_always(false)

  claim every world: World {
    (p, q) = (first.chance(world), second.chance(world))
    if is_plain or rational.has_room(q, margin.value(), p) { result.chance(world) == p.minus(q) }
  } by {
    rational.a_difference_is_a_sum(first.chance(world), second.chance(world), margin.value())
    rational.minus_zero(first.chance(world))
  }

  claim is_plain or every world: World { result.chance(world) != rational.zero() }

  if certain_side(second) == false { return first }
  one = fractions.one()
  shares = [Share { weight: one, plan: complement(first) }, Share { weight: one, plan: second }]
  prove rational.sum(counted_weights(shares)).is_chance() == is_plain by {
    rational.sum_of_two(counted_weights(shares))
    rational.plus_zero(rational.zero())
    rational.plus_zero(rational.one())
    rational.plus_of_ratios(1, 1, 1, 1)
  }

  prove every world: World {
    rational.sum(weighted(shares, world))
      == first.chance(world).complement().plus(second.chance(world))
  } by {
    rational.plain_products(first.chance(world).complement())
    rational.plain_products(second.chance(world))
  }

  total = sum(shares, margin)
  prove every world: World {
    (total.chance(world).complement() == rational.zero()) == (total.chance(world) == rational.one())
  } by {
    rational.complement_is_zero(total.chance(world))
  }

  complement(total)
}

// Returns the chance of a plan that's a constant.
pub fn constant_chance(plan: Plan) -> Fraction? {
  claim every side: Bool {
    plan.bound(side) == if result is some(chance) { chance.value() } else { certainty(side) }
  }

  match plan.value {
    :certain(side) => if side { fractions.one() } else { fractions.zero() }
    :known(known) => {
      chance = known.chance.to_chance()
      fractions.reduced(chance.heads.to_integer(), chance.total.to_integer())
    }
    else => none
  }
}

// Returns none if neither side can win. A race that only one side can win isn't run.
pub fn race(pick: Plan, if_heads: Plan, if_tails: Plan) -> Plan? {
  claim if result is some(plan) {
    every world: World {
      w = pick.chance(world)
      plan.has_odds(
        w.times(if_heads.chance(world)),
        w.complement().times(if_tails.chance(world)),
        world,
      )
    }
  } by {
    rational.plain_shares(pick.chance(world).times(if_heads.chance(world)))
    rational.plain_shares(pick.chance(world).complement().times(if_tails.chance(world)))
    rational.plain_products(pick.chance(world))
    rational.plain_products(pick.chance(world).complement())
    rational.plain_products(if_heads.chance(world))
    rational.plain_products(if_tails.chance(world))
  }

  heads_can_win = certain_side(pick) != false and certain_side(if_heads) != false
  tails_can_win = certain_side(pick) != true and certain_side(if_tails) != false
  match (heads_can_win, tails_can_win) {
    (true, true) => Frozen.of(Step.race(Race { pick, if_heads, if_tails }))
    (true, false) => certain(true)
    (false, true) => certain(false)
    (false, false) => none
  }
}

// Lands heads with chance exp(-p), by von Neumann's method. Trial k succeeds with chance p/k, so
// the first n all do with chance p^n / n!. The series lands heads if the first to fail is an odd
// one, which has the chance 1 - p + p^2/2! - p^3/3! + ...
pub fn series(plan: Plan) -> Plan {
  claim every world: World { result.chance(world) == world.exp_minus(plan.chance(world)) } by {
    exp_of_zero(world)
  }

  if certain_side(plan) == false {
    certain(true)
  } else {
    Frozen.of(Step.series(Series { part: plan }))
  }
}

// Trial k of a series. The fair bits come first, since they may save a flip.
pub fn trial(plan: Plan, k: u64) -> Plan {
  claim every world: World {
    result.chance(world) == ratio(1, k).times(plan.chance(world))
  }

  // It starts with a draw, which the machine's proof that it can't spin relies on.
  claim if k > 1 and not plan.is_always(false) {
    result.value is :known(_)
      or (result.value is :branch(branch) and branch.selector.value is :known(_))
  }

  both(known(Chance.out_of(Nat.from_u64(1), Nat.from_u64(k))), plan)
}

// Lands heads with `chances[k]` if k tosses of the part do, out of one fewer than there are
// chances.
pub fn count(part: Plan, chances: [Chance]) -> Plan {
  require chances.size > 0
  spec values = chances.map(chance => chance.value())
  claim every world: World {
    result.chance(world) == formula.bernstein(values, part.chance(world))
  }

  last = chances.size - 1
  if certain_side(part) is some(side) {
    proof average_of_certain_tosses(values, side, 0, last)
    return known(chances[if side { last } else { 0 }])
  }

  var rows = chances.map(chance => Row { plan: known(chance), repeats: 0 })
  for k in reverse 0..last {
    invariant has_true_repeats(rows)
    invariant every j in 0..k { rows[j].repeats == 0 }
    invariant every side: Bool {
      if every j in k..=last { rows[j].plan.is_always(side) } { rows[k].repeats == last - k }
    }

    if rows[k].plan == rows[k + 1].plan { rows[k].repeats = rows[k + 1].repeats + 1 }
  }

  prove every world: World { rows.map(row => row.plan.chance(world)) == values }
  if rows[0].repeats == last {
    prove every world: World { values[0] == formula.bernstein(values, part.chance(world)) } by {
      repeats_decide(rows, part.chance(world), 0, last, world)
    }

    return rows[0].plan
  }

  count_of_rows(part, rows)
}

// This is apart from `count` because the two together take a long search to prove.
fn count_of_rows(part: Plan, take rows: List<Row>) -> Plan {
  proved require not part.is_certain() and rows.size >= 2 and has_true_repeats(rows)
  proved require every side: Bool {
    any row in rows { not row.plan.is_always(side) }
  }

  claim every world: World {
    result.chance(world)
      == formula.bernstein((old rows).map(row => row.plan.chance(world)), part.chance(world))
  }

  Frozen.of(Step.count(Count { part, rows: Frozen.of(rows) }))
}

fn certain_side(plan: Plan) -> Bool? {
  claim if result is some(side) {
    every world: World { plan.chance(world) == certainty(side) }
  }

  if plan.value is :certain(side) { side } else { none }
}
