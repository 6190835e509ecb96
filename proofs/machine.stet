part of machine

// The chance that a frame's step lands heads, once its part has landed on this side.
spec fn Frame.chance(self, is_heads: Bool, world: World) -> Rational {
  match self {
    :branching(if_heads, if_tails) => if is_heads {
      if_heads.chance(world)
    } else {
      if_tails.chance(world)
    }
    :picking(race) => {
      entrant = if is_heads { race.if_heads } else { race.if_tails }
      mix(entrant.chance(world), certainty(is_heads), race.chance(world))
    }
    :trying(race, picked) => if is_heads { certainty(picked) } else { race.chance(world) }
    :at_trial(part, k) => if is_heads {
      from_trial(part.chance(world), k + 1, world)
    } else {
      certainty(k % 2 == 1)
    }
    :counting(tally) => if is_heads {
      tally.count.chance_after(tally.heads + 1, tally.tails, world)
    } else {
      tally.count.chance_after(tally.heads, tally.tails + 1, world)
    }
  }
}

// The same before its part has landed, if that has the chance x.
spec fn Frame.mixed(self, x: Rational, world: World) -> Rational {
  mix(x, @chance(true, world), @chance(false, world))
}

// The chance that a series lands heads, once it has got as far as trial k.
spec fn from_trial(x: Rational, k: Int, world: World) -> Rational {
  require k >= 1

  if k % 2 == 1 { world.bracket(x, k) } else { world.bracket(x, k).complement() }
}

// The chance that the whole run lands heads, if the top frame's part has the chance x.
spec fn through(frames: [Frame], x: Rational, world: World) -> Rational {
  top = frames.last() else return x
  through(frames[..frames.size - 1], top.mixed(x, world), world)
}

spec fn chance_at(frames: [Frame], position: Position, world: World) -> Rational {
  match position {
    :flipping(name) => through(frames, world.chance_of(name), world)
    :comparing(chance) => through(frames, chance.value(), world)
    :landed(side) => certainty(side)
  }
}

spec fn chance_of(frames: [Frame], move: Move, world: World) -> Rational {
  match move {
    :toss(plan) => through(frames, plan.chance(world), world)
    :report(side) => through(frames, certainty(side), world)
  }
}

proof fn through_a_mix(frames: [Frame], w: Rational, a: Rational, b: Rational, world: World) {
  claim through(frames, mix(w, a, b), world)
    == mix(w, through(frames, a, world), through(frames, b, world))

  if frames.last() is some(top) {
    rational.mix_of_mix(w, a, b, top.chance(true, world), top.chance(false, world))
    through_a_mix(frames[..frames.size - 1], w, top.mixed(a, world), top.mixed(b, world), world)
  }
}

proof fn a_trial_keeps_the_chance(x: Rational, k: Int, world: World) {
  require 1 <= k <= world.terms
  claim from_trial(x, k, world)
    == mix(ratio(1, k).times(x), from_trial(x, k + 1, world), certainty(k % 2 == 1))

  unfold world.bracket(x, k)
  rational.trial_mixes(ratio(1, k).times(x), world.bracket(x, k + 1))
}

proof fn a_round_keeps_the_chance(race: Race, world: World) {
  claim race.chance(world) == Frame.picking(race).mixed(race.pick.chance(world), world)

  rational.a_round_keeps_the_share(
    race.pick.chance(world),
    race.if_heads.chance(world),
    race.if_tails.chance(world),
  )
}

// A plan's first frame and part have the plan's own chance.
spec fn starts_well(plan: Plan, world: World) -> Bool {
  chance = plan.chance(world)
  match plan.value {
    :certain(side) => chance == certainty(side)
    :source(name) => chance == world.chance_of(name)
    :known(known) => chance == known.value()
    :branch(selector, if_heads, if_tails) =>
      chance == Frame.branching(if_heads, if_tails).mixed(selector.chance(world), world)
    :race(race) => chance == Frame.picking(race).mixed(race.pick.chance(world), world)
    :series(part) => chance == Frame.at_trial(part, 1).mixed(part.chance(world), world)
    :count(count) =>
      chance == Frame.counting(Tally { count }).mixed(count.part.chance(world), world)
  }
}

proof fn a_plan_starts_well(plan: Plan, world: World) {
  claim starts_well(plan, world)

  unfold plan.chance(world)
  if plan.value is :race(race) { a_round_keeps_the_chance(race, world) }
  if plan.value is :series(part) {
    a_trial_keeps_the_chance(part.chance(world), 1, world)
    rational.plain_products(part.chance(world))
  }
}

proof fn frame_goes_on(frame: Frame, is_heads: Bool, world: World) {
  claim if frame is :trying(race, _) {
    race.chance(world) == Frame.picking(race).mixed(race.pick.chance(world), world)
  }

  claim if frame is :at_trial(part, k) {
    from_trial(part.chance(world), k + 1, world) == mix(
      ratio(1, k + 1).times(part.chance(world)),
      from_trial(part.chance(world), k + 2, world),
      certainty((k + 1) % 2 == 1),
    )
  }

  if frame is :trying(race, _) { a_round_keeps_the_chance(race, world) }
  if frame is :at_trial(part, k) { a_trial_keeps_the_chance(part.chance(world), k + 1, world) }
}
