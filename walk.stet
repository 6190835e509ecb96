// Multiplies a chance p by a factor c above 1, given that cp is at most 1 - m. This is Huber's
// method, from "Designing perfect simulation algorithms using local correctness" (2019), with
// rounder constants.
//
// A walk at the height h has the chance (cp)^h. It starts at 1, steps down or up with the odds cp
// to 1, which keeps that chance on average, and lands heads at 0. It may climb for ever, though. So
// at a limit n, which is above 4/m, it trades half of its margin for a toll:
//
//     (cp)^n = (n / (n + 2))^n * (c'p)^n, where c' = c (n + 2) / n
//
// It lands tails unless it passes the toll, and otherwise goes on with c' and twice the limit.
// Fewer than one in five pass each toll, so a walk lands even if the promise is false. If it's
// true, a walk tosses its part at most about 6c/m times on average.

part of plan

// What stays the same from one toll to the next.
type Stage { part: Plan, factor: Fraction, limit: Nat }
  claim not @part.is_always(false) and @factor.numerator.value() > 0 and @limit.value() > 0

// Each step is paid for with a draw, so no run gets to the end of a u64.
pub type Walk { stage: Frozen<Stage>, height: u64 }
  claim 0 < @height < @stage.limit.value()

// cp, which is above 1 only if a promise is false.
spec fn Stage.odds(self, world: World) -> Rational {
  claim result.numerator >= 0 and (result.numerator > 0) == (@part.chance(world).numerator > 0) by {
    rational.sign_of_ratio(@factor.numerator.value(), @factor.denominator.value())
    rational.signs(@factor.value(), @part.chance(world))
  }

  @factor.value().times(@part.chance(world))
}

pub spec fn Walk.step_chance(self, world: World) -> Rational {
  rational.share(@stage.odds(world), rational.one())
}

// The chance of heads that's left once a walk has gone up by this much.
pub spec fn Walk.chance_after(self, rise: Int, world: World) -> Rational {
  claim if -1 <= rise <= 1 { result.is_chance() }

  world.walk(@stage.odds(world), @height + rise, @stage.limit.value())
}

// Lands heads with the chance cp, if that's at most 1 minus the margin.
pub fn walk(part: Plan, factor: Fraction, margin: Fraction) -> Plan {
  proved require factor.numerator.value() > 0 and margin.is_margin()
  claim every world: World {
    x = factor.value().times(part.chance(world))
    if rational.has_room(x, margin.value(), rational.one()) { result.chance(world) == x }
  } by {
    a_new_walk(result, part, factor, margin, world)
  }

  claim every world: World { result.chance(world) != rational.one() }

  if certain_side(part) == false { return part }
  split = margin.denominator.mul_int(4).magnitude.div_rem(margin.numerator.magnitude)
    else panic("a margin isn't 0")
  stage = Stage { part, factor, limit: split.quotient.add(Nat.from_u64(1)) }
  Frozen.of(Step.walk(Walk { stage: Frozen.of(stage), height: 1 }))
}

// Lands heads, for a step down, with the odds cp to 1.
pub fn Walk.step(self) -> Plan {
  claim result.value is :race(race) and race.pick.value is :known(_)
  claim every world: World { result.chance(world) == @step_chance(world) } by {
    rational.weighted_share(
      @stage.factor.numerator.value(),
      @stage.factor.denominator.value(),
      @stage.part.chance(world),
      rational.one(),
    )
  }

  odds = Chance.from_odds(@stage.factor.numerator.magnitude, @stage.factor.denominator.magnitude)
  Frozen.of(Step.race(Race { pick: known(odds), if_heads: @stage.part, if_tails: certain(true) }))
}

// What's left to toss once a step has landed.
pub fn Walk.after(self, is_down: Bool) -> Plan {
  claim every world: World {
    result.chance(world) == @chance_after(if is_down { -1 } else { 1 }, world)
  } by {
    formula.ends_of_walk(@stage.odds(world), @stage.limit.value(), world)
  }

  height = if is_down { @height - 1 } else { @height + 1 }
  if height == 0 { return certain(true) }
  if Nat.from_u64(height).compare(@stage.limit) < 0 {
    return Frozen.of(Step.walk(Walk { stage: @stage, height }))
  }

  both(@stage.toll(), Frozen.of(Step.walk(Walk { stage: Frozen.of(@stage.next()), height })))
}

fn Stage.toll(self) -> Plan {
  claim every world: World { result.chance(world) == formula.toll(@limit.value()) }

  power(known(Chance.from_odds(@limit, Nat.from_u64(2))), @limit)
}

fn Stage.next(self) -> Stage {
  claim result.limit.value() == 2 * @limit.value()
  claim every world: World {
    result.odds(world) == formula.raised(@odds(world), @limit.value())
  } by {
    rational.times_regroups(
      ratio(@limit.value() + 2, @limit.value()),
      @factor.value(),
      @part.chance(world),
    )
  }

  n = @limit.to_integer()
  factor = fractions.reduced(n.add_int(2), n).times(@factor)
  Stage { part: @part, factor, limit: @limit.add(@limit) }
}
