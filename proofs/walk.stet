part of plan

pub proof fn a_step_keeps_the_chance(walk: Walk, world: World) {
  claim walk.chance_after(0, world)
    == mix(walk.step_chance(world), walk.chance_after(-1, world), walk.chance_after(1, world))

  formula.a_step_keeps_the_walk(
    walk.stage.odds(world),
    walk.height,
    walk.stage.limit.value(),
    world,
  )
}
