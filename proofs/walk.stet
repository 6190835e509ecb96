// Why a walk keeps its chance, and what that chance is at the start.

part of plan

pub proof fn a_step_keeps_the_chance(walk: Walk, world: World) {
  claim walk.chance_after(0, world)
    == mix(walk.step_chance(world), walk.chance_after(-1, world), walk.chance_after(1, world))

  formula.a_step_keeps_the_walk(
    walk.stage.odds(world),
    walk.height,
    walk.stage.limit.value(),
    world,
  )
}

proof fn a_new_walk(plan: Plan, part: Plan, factor: Fraction, margin: Fraction, world: World) {
  require margin.is_margin()
  require (part.is_always(false) and plan.is_always(false))
    or (plan.value is :walk(Walk { stage, height })
      and height == 1
      and identical(stage.part, part)
      and identical(stage.factor, factor)
      and stage.limit.value() * margin.numerator.value() >= 4 * margin.denominator.value())

  spec x = factor.value().times(part.chance(world))
  claim if rational.has_room(x, margin.value(), rational.one()) { plan.chance(world) == x }
  claim plan.chance(world) != rational.one()

  rational.plain_products(factor.value())
  if plan.value is :walk(Walk { stage, height }) {
    limit = stage.limit.value()
    prove x == stage.odds(world)
    formula.a_walk_is_uncertain(x, height, limit, world)
    if rational.has_room(x, margin.value(), rational.one()) {
      rational.a_limit_fits_the_room(x, margin.numerator.value(), margin.denominator.value(), limit)
      formula.a_walk_with_room_is_exact(x, height, limit, world)
      rational.plain_products(x)
    }
  }
}
