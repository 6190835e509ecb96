// Why the machine keeps to its plan's chance, and why it can't spin between draws.

part of machine

// The chance that a frame's step lands heads, once its part has landed on this side.
spec fn Frame.chance(self, is_heads: Bool, world: World) -> Rational {
  match self {
    :branching(if_heads, if_tails) => if is_heads {
      if_heads.chance(world)
    } else {
      if_tails.chance(world)
    }
    :picking(race) => {
      entrant = if is_heads { race.if_heads } else { race.if_tails }
      mix(entrant.chance(world), certainty(is_heads), race.chance(world))
    }
    :trying(race, picked) => if is_heads { certainty(picked) } else { race.chance(world) }
    :at_trial(part, k) => if is_heads {
      from_trial(part.chance(world), k + 1, world)
    } else {
      certainty(k % 2 == 1)
    }
    :counting(tally) => if is_heads {
      tally.count.chance_after(tally.heads + 1, tally.tails, world)
    } else {
      tally.count.chance_after(tally.heads, tally.tails + 1, world)
    }
    :walking(walk) => walk.chance_after(if is_heads { -1 } else { 1 }, world)
  }
}

// The same before its part has landed, if that has the chance x.
spec fn Frame.mixed(self, x: Rational, world: World) -> Rational {
  mix(x, @chance(true, world), @chance(false, world))
}

// The chance that a series lands heads, once it has got as far as trial k.
spec fn from_trial(x: Rational, k: Int, world: World) -> Rational {
  require k >= 1

  if k % 2 == 1 { world.bracket(x, k) } else { world.bracket(x, k).complement() }
}

// The chance that the whole run lands heads, if the top frame's part has the chance x.
spec fn through(frames: [Frame], x: Rational, world: World) -> Rational {
  top = frames.last() else return x
  through(frames[..frames.size - 1], top.mixed(x, world), world)
}

spec fn chance_at(frames: [Frame], position: Position, world: World) -> Rational {
  match position {
    :flipping(name) => through(frames, world.chance_of(name), world)
    :comparing(threshold) => through(frames, threshold.value(), world)
    :landed(side) => certainty(side)
  }
}

spec fn chance_of(frames: [Frame], move: Move, world: World) -> Rational {
  match move {
    :toss(plan) => through(frames, plan.chance(world), world)
    :report(side) => through(frames, certainty(side), world)
  }
}

proof fn through_a_mix(frames: [Frame], w: Rational, a: Rational, b: Rational, world: World) {
  claim through(frames, mix(w, a, b), world)
    == mix(w, through(frames, a, world), through(frames, b, world))

  if frames.last() is some(top) {
    rational.mix_of_mix(w, a, b, top.chance(true, world), top.chance(false, world))
    through_a_mix(frames[..frames.size - 1], w, top.mixed(a, world), top.mixed(b, world), world)
  }
}

proof fn through_keeps_to_range(frames: [Frame], x: Rational, world: World) {
  require x.is_chance()
  claim through(frames, x, world).is_chance()

  if frames.last() is some(top) {
    through_keeps_to_range(frames[..frames.size - 1], top.mixed(x, world), world)
  }
}

pub proof fn a_machine_keeps_to_range(machine: Machine, world: World) {
  claim machine.chance(world).is_chance()

  if machine.position is :flipping(name) {
    through_keeps_to_range(machine.frames, world.chance_of(name), world)
  }
}

proof fn a_trial_keeps_the_chance(x: Rational, k: Int, world: World) {
  require 1 <= k <= world.terms
  claim from_trial(x, k, world)
    == mix(ratio(1, k).times(x), from_trial(x, k + 1, world), certainty(k % 2 == 1))

  rational.trial_mixes(ratio(1, k).times(x), world.bracket(x, k + 1))
}

proof fn a_round_keeps_the_chance(race: Race, world: World) {
  claim race.chance(world) == Frame.picking(race).mixed(race.pick.chance(world), world)

  rational.a_round_keeps_the_share(
    race.pick.chance(world),
    race.if_heads.chance(world),
    race.if_tails.chance(world),
  )
}

// A plan's first frame and part have the plan's own chance.
spec fn starts_well(plan: Plan, world: World) -> Bool {
  chance = plan.chance(world)
  match plan.value {
    :certain(side) => chance == certainty(side)
    :source(name) => chance == world.chance_of(name)
    :known(known) => chance == known.threshold.value()
    :branch(Branch { selector, if_heads, if_tails, .. }) =>
      chance == Frame.branching(if_heads, if_tails).mixed(selector.chance(world), world)
    :race(race) => chance == Frame.picking(race).mixed(race.pick.chance(world), world)
    :series(Series { part }) => chance == Frame.at_trial(part, 1).mixed(part.chance(world), world)
    :count(count) =>
      chance == Frame.counting(Tally { count }).mixed(count.part.chance(world), world)
    :walk(walk) => chance == Frame.walking(walk).mixed(walk.step_chance(world), world)
  }
}

proof fn a_plan_starts_well(plan: Plan, world: World) {
  claim starts_well(plan, world)

  if plan.value is :race(race) { a_round_keeps_the_chance(race, world) }
  if plan.value is :walk(walk) { plans.a_step_keeps_the_chance(walk, world) }
  if plan.value is :series(Series { part }) {
    a_trial_keeps_the_chance(part.chance(world), 1, world)
  }
}

proof fn frame_goes_on(frame: Frame, is_heads: Bool, world: World) {
  claim if frame is :trying(race, _) {
    race.chance(world) == Frame.picking(race).mixed(race.pick.chance(world), world)
  }

  claim if frame is :at_trial(part, k) {
    from_trial(part.chance(world), k + 1, world) == mix(
      ratio(1, k + 1).times(part.chance(world)),
      from_trial(part.chance(world), k + 2, world),
      certainty((k + 1) % 2 == 1),
    )
  }

  if frame is :trying(race, _) { a_round_keeps_the_chance(race, world) }
  if frame is :at_trial(part, k) { a_trial_keeps_the_chance(part.chance(world), k + 1, world) }
}

pub proof fn a_draw_keeps_the_chance(machine: Machine, world: World) {
  require machine.position is not :landed(_)
  claim machine.chance(world) == mix(
    machine.position.chance_of_draw(world),
    machine.chance_after(true, world),
    machine.chance_after(false, world),
  )

  if machine.position is :comparing(threshold) {
    chances.a_fair_bit_keeps_the_chance(threshold.heads(), threshold.total())
    through_a_mix(
      machine.frames,
      ratio(1, 2),
      threshold.value_after(true),
      threshold.value_after(false),
      world,
    )
  } else {
    draw = machine.position.chance_of_draw(world)
    rational.plain_mixes(draw, draw)
    through_a_mix(machine.frames, draw, certainty(true), certainty(false), world)
  }
}

// Why `advance` ends. It unwinds its stack until it comes to a plan that isn't certain, and then
// goes down that plan's first parts to a draw.

// The moves from tossing a plan that isn't certain to its first draw.
spec fn lead(plan: Plan) -> Int {
  claim result >= 0

  match plan.value {
    :certain(_) | :source(_) | :known(_) => 0
    :branch(branch) => 1 + lead(branch.selector)
    :race(race) => 1 + lead(race.pick)
    :series(series) => if series.part.is_certain() { 4 } else { 1 + lead(series.part) }
    :count(count) => 1 + lead(count.part)
    :walk(_) => 2
  }
}

// The side that this move reports, or is about to.
spec fn side_of(move: Move) -> Bool? {
  match move {
    :report(side) => side
    :toss(plan) => if plan.value is :certain(side) { side } else { none }
  }
}

// Returns none if the machine is still unwinding.
spec fn moves_to_draw(frames: [Frame], move: Move) -> Int? {
  if move is :toss(plan) and not plan.is_certain() { return lead(plan) }
  side = try side_of(move)
  extra = if move is :toss(_) { 1 } else { 0 }
  match try frames.last() {
    :picking(race) => {
      entrant = if side { race.if_heads } else { race.if_tails }
      if entrant.is_certain() { none } else { extra + 1 + lead(entrant) }
    }
    :at_trial(part, _) if side and part.value is not :certain(false) => extra + 2
    else => none
  }
}

// A limit on the moves that are left in unwinding. No frame takes more than four.
spec fn unwinding(frames: [Frame], move: Move) -> Int {
  if moves_to_draw(frames, move) is not none { return 0 }
  goes_on = match frames.last() {
    some(:picking(_)) => true
    some(:at_trial(_, _)) => side_of(move) == true
    else => false
  }

  1 + 4 * frames.size + (if goes_on { 2 } else { 0 }) + if move is :toss(_) { 1 } else { 0 }
}
