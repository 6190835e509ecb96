// Carries out a plan, one draw at a time. It keeps its own stack, so that it can stop at any draw
// and a plan can be nested to any depth.

part proofs/machine

import ./chance as chances
import ./formula { World }
import ./plan as plans { Branch, Count, Known, Plan, Race, Series, Walk }
import ./rational { Rational, certainty, mix, ratio }
import ./threshold { Threshold }

// A draw that a run needs: a fresh flip of the source with this name, or a fresh fair bit.
pub type Request = flip(Text) | fair_bit

// What the machine is waiting for, or how it ended.
pub type Position = flipping(Text) | comparing(Threshold) | landed(Bool)

// A step that has tossed one of its parts, and is waiting to hear how that landed.
type Frame =
  | branching(Plan, Plan)
  | picking(Race)
  | trying(Race, Bool)
  | at_trial(Plan, Trial)
  | counting(Tally)
  | walking(Walk)

type Trial = u64 where it >= 1

// How the tosses of a Count have landed so far.
type Tally { count: Count, heads: Int = 0, tails: Int = 0 }

// What the machine does next between draws: toss a plan, or tell the top frame how its part landed.
type Move = toss(Plan) | report(Bool)

pub type Machine { pub readonly position: Position, frames: List<Frame> }
  // It never asks for a fair bit for a chance that's already settled.
  claim if @position is :comparing(threshold) { threshold.certain_side() is none }

// The chance that the machine will land heads.
pub spec fn Machine.chance(self, world: World) -> Rational { chance_at(@frames, @position, world) }

// The chance that the draw it's waiting for is heads.
pub spec fn Position.chance_of_draw(self, world: World) -> Rational {
  if self is :flipping(name) { world.chance_of(name) } else { ratio(1, 2) }
}

// The chance that's left once that draw is known.
pub spec fn Machine.chance_after(self, draw: Bool, world: World) -> Rational {
  left = if @position is :comparing(threshold) {
    threshold.value_after(draw)
  } else {
    certainty(draw)
  }

  through(@frames, left, world)
}

pub fn Machine.new(plan: Plan) -> Machine {
  claim every world: World { result.chance(world) == plan.chance(world) }

  var frames = List<Frame>()
  position = advance(edit frames, :toss(plan))
  Machine { position, frames }
}

// Takes the draw that the machine is waiting for, and goes on until it needs another or lands.
pub fn Machine.feed(edit self, draw: Bool) {
  claim every world: World { @chance(world) == (old self).chance_after(draw, world) }

  @position = match @position {
    :flipping(_) => advance(edit @frames, :report(draw))
    :comparing(threshold) => {
      left = threshold.after_bit(draw)
      match left.certain_side() {
        some(side) => advance(edit @frames, :report(side))
        none => :comparing(left)
      }
    }
    :landed(_) => panic("a machine that has landed is never fed")
  }
}

fn advance(edit frames: List<Frame>, take first: Move) -> Position {
  // It can't spin between draws, and a plan that isn't certain always gets as far as one.
  claim terminates
  claim if first is :toss(plan) and not plan.is_certain() { result is not :landed(_) }
  claim if first is :toss(plan) and plan.is_certain() and (old frames).is_empty() {
    result is :landed(_)
  }

  claim every world: World {
    chance_at(frames, result, world) == chance_of(old frames, first, world)
  }

  spec start = first
  var move = first
  loop {
    invariant if start is :toss(plan) and not plan.is_certain() {
      moves_to_draw(frames, move) is not none
    }

    invariant if start is :toss(plan) and plan.is_certain() and (old frames).is_empty() {
      frames.is_empty() and side_of(move) is not none
    }

    invariant every world: World {
      chance_of(frames, move, world) == chance_of(old frames, start, world)
    }

    decreases (unwinding(frames, move), moves_to_draw(frames, move) else 0)

    proof if move is :toss(plan) {
      prove every world: World { starts_well(plan, world) } by { a_plan_starts_well(plan, world) }
    }

    move = match take move {
      :toss(plan) => match plan.value {
        :certain(side) => :report(side)
        :source(name) => return :flipping(name)
        :known(Known { threshold }) => return :comparing(threshold)
        :branch(Branch { selector, if_heads, if_tails, .. }) =>
          call(edit frames, selector, :branching(if_heads, if_tails))
        :race(race) => call(edit frames, race.pick, :picking(race))
        :series(Series { part }) => call(edit frames, part, :at_trial(part, 1))
        :count(count) => call(edit frames, count.part, :counting(Tally { count }))
        :walk(walk) => call(edit frames, walk.step(), :walking(walk))
      }
      :report(side) => {
        frame = frames.pop() else return :landed(side)
        prove every world: World {
          frame.mixed(certainty(side), world) == frame.chance(side, world)
        } by {
          rational.plain_mixes(frame.chance(true, world), frame.chance(false, world))
        }

        continue_frame(edit frames, frame, side)
      }
    }
  }
}

fn continue_frame(edit frames: List<Frame>, take frame: Frame, is_heads: Bool) -> Move {
  claim every world: World {
    chance_of(frames, result, world) == through(old frames, frame.chance(is_heads, world), world)
  } by {
    frame_goes_on(frame, is_heads, world)
  }

  match take frame {
    :branching(if_heads, if_tails) => :toss(if is_heads { if_heads } else { if_tails })
    :picking(race) => call(edit frames, race.entrant(is_heads), :trying(race, is_heads))
    :trying(_, picked) if is_heads => :report(picked)
    :trying(race, _) => call(edit frames, race.pick, :picking(race))
    :at_trial(part, k) if is_heads =>
      call(edit frames, plans.trial(part, k + 1), :at_trial(part, k + 1))
    :at_trial(_, k) => :report(k % 2 == 1)
    :counting(before) => {
      var tally = before
      if is_heads { tally.heads += 1 } else { tally.tails += 1 }
      match tally.count.decided(tally.heads, tally.tails) {
        some(plan) => :toss(plan)
        none => call(edit frames, tally.count.part, :counting(tally))
      }
    }
    :walking(walk) => :toss(walk.after(is_down: is_heads))
  }
}

// Tosses a part, and leaves a frame to wait for it.
fn call(edit frames: List<Frame>, part: Plan, take frame: Frame) -> Move {
  claim every world: World {
    chance_of(frames, result, world)
      == through(old frames, frame.mixed(part.chance(world), world), world)
  }

  frames.push(frame)
  :toss(part)
}
