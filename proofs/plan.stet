// Why a plan is certain just when its chance is always 0 or always 1.

part of plan

pub proof fn exp_of_zero(world: World) {
  claim world.exp_minus(rational.zero()) == rational.one()

  rational.plain_products(world.bracket(rational.zero(), 2))
}

// Each kind of step claims enough of its parts that it can land either way if they can.
pub proof fn no_certainty_is_hidden(plan: Plan, world: World) {
  require world.is_uncertain()
  claim plan.is_certain() or plan.chance(world).is_uncertain()
  claim every side: Bool {
    plan.is_always(side) == (plan.chance(world) == certainty(side))
  }

  rational.ends_of_chance(plan.chance(world))
  match plan.value {
    :certain(_) => {}
    :source(name) => a_source_is_uncertain(name, world)
    :known(Known { threshold }) => rational.ends_of_ratio(threshold.heads(), threshold.total())
    :branch(Branch { selector, if_heads, if_tails, .. }) => {
      no_certainty_is_hidden(selector, world)
      no_certainty_is_hidden(if_heads, world)
      no_certainty_is_hidden(if_tails, world)
      (w, a, b) = (selector.chance(world), if_heads.chance(world), if_tails.chance(world))
      rational.ends_of_mix(w, a, b, true)
      rational.ends_of_mix(w, a, b, false)
    }
    :race(Race { pick, if_heads, if_tails }) => {
      no_certainty_is_hidden(pick, world)
      no_certainty_is_hidden(if_heads, world)
      no_certainty_is_hidden(if_tails, world)
      a_race_is_uncertain(pick.chance(world), if_heads.chance(world), if_tails.chance(world))
    }
    :series(Series { part }) => {
      no_certainty_is_hidden(part, world)
      an_exponential_is_uncertain(part.chance(world), world)
    }
    :count(count) => {
      no_certainty_is_hidden(count.part, world)
      prove every row in count.rows.value {
        every side: Bool {
          row.plan.is_always(side) == (row.plan.chance(world) == certainty(side))
        }
      } by {
        no_certainty_is_hidden(row.plan, world)
      }

      (b, p) = (count.chances(world), count.part.chance(world))
      ends_of_average(b, p, 0, b.size - 1, true)
      ends_of_average(b, p, 0, b.size - 1, false)
    }
    :walk(Walk { stage, height }) => {
      no_certainty_is_hidden(stage.part, world)
      formula.a_walk_is_uncertain(stage.odds(world), height, stage.limit.value(), world)
    }
  }
}

proof fn a_source_is_uncertain(name: Text, world: World) {
  require world.is_uncertain()
  claim world.chance_of(name).is_uncertain()
}

proof fn a_race_is_uncertain(w: Rational, p: Rational, q: Rational) {
  require w.is_uncertain(), p.is_chance(), q.is_chance(), p != rational.zero(), q != rational.zero()
  claim formula.race(w, p, q).is_uncertain()

  rational.product_is_uncertain(w, p)
  rational.share_is_uncertain(w.times(p), w.complement().times(q))
}

// Whatever the series' fourth bracket is, the third isn't 0, so the first two are uncertain.
proof fn an_exponential_is_uncertain(x: Rational, world: World) {
  require x.is_chance(), x != rational.zero()
  claim world.exp_minus(x).is_uncertain()

  (half, third) = (ratio(1, 2).times(x), ratio(1, 3).times(x))
  rational.trial_mixes(third, world.bracket(x, 4))
  rational.ends_of_mix(third, world.bracket(x, 4).complement(), rational.one(), false)
  rational.product_is_uncertain(half, world.bracket(x, 3))
  rational.complement_is_uncertain(half.times(world.bracket(x, 3)))
  rational.plain_products(x)
  rational.product_is_uncertain(x, world.bracket(x, 2))
}

proof fn ends_of_average(b: [Rational], p: Rational, heads: Int, left: Int, side: Bool) {
  require p.is_uncertain(), every value in b { value.is_chance() }
  require heads >= 0, left >= 0, heads + left < b.size
  decreases left
  claim if formula.average(b, p, heads, left) == certainty(side) {
    every k in heads..=heads + left { b[k] == certainty(side) }
  }

  if left > 0 {
    ends_of_average(b, p, heads + 1, left - 1, side)
    ends_of_average(b, p, heads, left - 1, side)
    rational.ends_of_mix(
      p,
      formula.average(b, p, heads + 1, left - 1),
      formula.average(b, p, heads, left - 1),
      side,
    )
  }
}
