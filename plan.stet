// The few kinds of step that every coin is built from. Each kind's type is followed by the
// functions that make it, and the two largest have files of their own, count.stet and walk.stet.
//
// Plans are only made by the functions here, which replace any that needs no randomness with
// `certain`. So every other plan draws at least once, and a budget of draws can always stop a run.

part count, product, walk, proofs/count, proofs/plan, proofs/walk

import big { Nat }
import ./chance { Chance }
import ./formula { World }
import ./fraction as fractions { Fraction }
import ./rational { Rational, certainty, mix, ratio }
import ./threshold { Threshold }

// A plan's parts are shared, and not copied.
pub type Plan = Frozen<Step>

pub type Step =
  | certain(Bool)
  | source(Text)
  | known(Known)
  | branch(Branch)
  | race(Race)
  | series(Series)
  | count(Count)
  | walk(Walk)

pub spec fn Step.is_certain(self) -> Bool { self is :certain(_) }

pub spec fn Step.is_always(self, side: Bool) -> Bool { self is :certain(only) and only == side }

// The chance that a plan describes. The functions here claim what it is for the plans that they
// make, and the machine claims that it keeps to it.
pub spec fn Step.chance(self, world: World) -> Rational {
  opaque

  claim result.is_chance()

  match self {
    :certain(side) => certainty(side)
    :source(name) => world.chance_of(name)
    :known(known) => known.threshold.value()
    :branch(Branch { selector, if_heads, if_tails, .. }) =>
      mix(selector.chance(world), if_heads.chance(world), if_tails.chance(world))
    :race(race) => race.chance(world)
    :series(series) => world.exp_minus(series.part.chance(world))
    :count(count) => formula.bernstein(count.chances(world), count.part.chance(world))
    :walk(walk) => walk.chance_after(0, world)
  }
}

// Whether a plan's odds are x to y. The formulas take 0/0 as 0, but a ratio that could only ever
// land heads is taken as 1.
pub spec fn Step.has_odds(self, x: Rational, y: Rational, world: World) -> Bool {
  @chance(world) == rational.share(x, y)
    or (x == rational.zero() and y == rational.zero() and @is_always(true))
}

pub fn certain(is_heads: Bool) -> Plan {
  claim every world: World { result.chance(world) == certainty(is_heads) }

  Frozen.of(Step.certain(is_heads))
}

// Returns the side that a plan lands on, if it needs no draw.
pub fn certain_side(plan: Plan) -> Bool? {
  claim if result is some(side) {
    every world: World { plan.chance(world) == certainty(side) }
  }

  if plan.value is :certain(side) { side } else { none }
}

pub fn source(name: Str) -> Plan {
  claim every world: World { result.chance(world) == world.chance_of(name) }

  Frozen.of(Step.source(name))
}

// Compares fair bits with a known chance until they settle it.
pub type Known { pub readonly threshold: Threshold }
  claim @threshold.certain_side() is none

pub fn known(chance: Chance) -> Plan {
  claim every world: World { result.chance(world) == chance.value() }

  if chance.certain_side() is some(side) { return certain(side) }
  Frozen.of(Step.known(Known { threshold: Threshold.new(chance) }))
}

// Returns none for a plan that isn't a constant.
pub spec fn Step.constant_chance(self) -> Rational? {
  match self {
    :certain(side) => certainty(side)
    :known(known) => known.threshold.value()
    else => none
  }
}

pub fn constant_fraction(plan: Plan) -> Fraction? {
  claim result?.value() == plan.constant_chance()

  match plan.value {
    :certain(side) => if side { fractions.one() } else { fractions.zero() }
    :known(known) => {
      chance = known.threshold.to_chance()
      fractions.reduced(chance.heads.to_integer(), chance.total.to_integer())
    }
    else => none
  }
}

pub type Branch {
  pub readonly selector: Plan,
  pub readonly if_heads: Plan,
  pub readonly if_tails: Plan,

  // This is 0 unless the branch is a product, and only decides how its factors are grouped.
  rank: Int = 0,
}
  claim not @selector.is_certain()
  claim every side: Bool {
    not (@if_heads.is_always(side) and @if_tails.is_always(side))
  }

  // It never just hands its selector on.
  claim not (@if_heads.is_always(true) and @if_tails.is_always(false))

// Tosses the selector, and then lands as one of the other two does. If that needs no choice, the
// result is just one of the three. If `if_tails` is certain to land tails, the branch is a product,
// and product.stet regroups its factors, so the result may have another selector than this one.
pub fn branch(selector: Plan, if_heads: Plan, if_tails: Plan) -> Plan {
  claim every world: World {
    result.chance(world)
      == mix(selector.chance(world), if_heads.chance(world), if_tails.chance(world))
  } by {
    rational.plain_mixes(if_heads.chance(world), if_tails.chance(world))
    rational.plain_mixes(selector.chance(world), if_heads.chance(world))
  }

  if certain_side(selector) is some(side) {
    return if side { if_heads } else { if_tails }
  }

  if certain_side(if_heads) is some(side) and certain_side(if_tails) == side { return if_heads }
  if certain_side(if_heads) == true and certain_side(if_tails) == false { return selector }
  if certain_side(if_tails) == false { return product(selector, if_heads, if_tails) }
  Frozen.of(Step.branch(Branch { selector, if_heads, if_tails }))
}

pub fn complement(plan: Plan) -> Plan {
  claim every world: World { result.chance(world) == plan.chance(world).complement() } by {
    rational.plain_mixes(plan.chance(world), plan.chance(world))
  }

  branch(plan, certain(false), certain(true))
}

pub fn both(first: Plan, second: Plan) -> Plan {
  claim every world: World {
    result.chance(world) == first.chance(world).times(second.chance(world))
  } by {
    rational.plain_mixes(first.chance(world), second.chance(world))
  }

  branch(first, second, certain(false))
}

// Lands heads if `count` tosses in a row do. It's built by squaring, so a huge count is still
// small.
pub fn power(plan: Plan, count: Nat) -> Plan {
  claim every world: World {
    result.chance(world) == plan.chance(world).power(count.value())
  }

  var result = certain(true)
  spec var done = 0
  for place in reverse 0..count.bit_length() {
    invariant done >= 0 and done == count.value() / big.power(2, place)
    invariant every world: World { result.chance(world) == plan.chance(world).power(done) }

    result = both(result, result)
    prove every world: World { result.chance(world) == plan.chance(world).power(2 * done) } by {
      rational.powers_multiply(plan.chance(world), done, done)
    }

    if count.has_bit(place) { result = both(plan, result) }
    spec done = count.value() / big.power(2, place)
  }

  result
}

// Each round tosses `pick`, and then the plan for the side that it showed. If that lands heads, the
// race lands on the picked side, and otherwise it starts again. So if the three have the chances w,
// p and q, the odds of heads are wp to (1 - w)q.
pub type Race { pub readonly pick: Plan, pub readonly if_heads: Plan, pub readonly if_tails: Plan }
  // Every round draws, so even a race that never ends runs out of budget.
  claim not @pick.is_certain()

  // Either side can win.
  claim not @if_heads.is_always(false) and not @if_tails.is_always(false)

pub spec fn Race.chance(self, world: World) -> Rational {
  claim result.is_chance()

  formula.race(@pick.chance(world), @if_heads.chance(world), @if_tails.chance(world))
}

// Returns none if neither side can win. A race that only one side can win isn't run.
pub fn race(pick: Plan, if_heads: Plan, if_tails: Plan) -> Plan? {
  claim if result is some(plan) {
    every world: World {
      w = pick.chance(world)
      plan.has_odds(
        w.times(if_heads.chance(world)),
        w.complement().times(if_tails.chance(world)),
        world,
      )
    }
  } by {
    rational.plain_shares(pick.chance(world).times(if_heads.chance(world)))
    rational.plain_shares(pick.chance(world).complement().times(if_tails.chance(world)))
    rational.plain_products(pick.chance(world))
    rational.plain_products(pick.chance(world).complement())
    rational.plain_products(if_heads.chance(world))
    rational.plain_products(if_tails.chance(world))
  }

  heads_can_win = certain_side(pick) != false and certain_side(if_heads) != false
  tails_can_win = certain_side(pick) != true and certain_side(if_tails) != false
  match (heads_can_win, tails_can_win) {
    (true, true) => Frozen.of(Step.race(Race { pick, if_heads, if_tails }))
    (true, false) => certain(true)
    (false, true) => certain(false)
    (false, false) => none
  }
}

pub fn Race.entrant(self, side: Bool) -> Plan {
  if side { @if_heads } else { @if_tails }
}

pub type Series { pub readonly part: Plan }
  claim @part.value is not :certain(false)

// Lands heads with chance exp(-p), by von Neumann's method. Trial k succeeds with chance p/k, so
// the first n all do with chance p^n / n!. The series lands heads if the first to fail is an odd
// one, which has the chance 1 - p + p^2/2! - p^3/3! + ...
pub fn series(plan: Plan) -> Plan {
  claim every world: World { result.chance(world) == world.exp_minus(plan.chance(world)) } by {
    exp_of_zero(world)
  }

  if certain_side(plan) == false {
    certain(true)
  } else {
    Frozen.of(Step.series(Series { part: plan }))
  }
}

// Trial k of a series. The fair bits come first, since they may save a flip.
pub fn trial(plan: Plan, k: u64) -> Plan {
  claim every world: World {
    result.chance(world) == ratio(1, k).times(plan.chance(world))
  }

  // It starts with a draw, which the machine's proof that it can't spin relies on.
  claim if k > 1 and not plan.is_always(false) {
    result.value is :known(_)
      or (result.value is :branch(branch) and branch.selector.value is :known(_))
  }

  both(known(Chance.out_of(Nat.from_u64(1), Nat.from_u64(k))), plan)
}
