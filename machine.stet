// Carries out a plan, one draw at a time. It keeps its own stack, so that it can stop at any draw
// and a plan can be nested to any depth.

import ./chance { Chance }
import ./plan as plans { Count, Plan, Race }

// A draw that a run needs: a fresh flip of the source with this name, or a fresh fair bit.
pub type Request = flip(Text) | fair_bit

// What the machine is waiting for, or how it ended.
pub type Position = flipping(Text) | comparing(Chance) | landed(Bool)

// A step that has tossed one of its parts, and is waiting to hear how that landed.
type Frame =
  | branching(Plan, Plan)
  | picking(Race)
  | trying(Race, Bool)
  | at_trial(Plan, u64)
  | counting(Tally)

// How the tosses of a Count have landed so far.
type Tally { count: Count, heads: Int = 0, tails: Int = 0 }

// What the machine does next between draws: toss a plan, or tell the top frame how its part landed.
type Move = toss(Plan) | report(Bool)

pub type Machine { pub readonly position: Position, frames: List<Frame> }

pub fn Machine.new(plan: Plan) -> Machine {
  var frames = List<Frame>()
  position = advance(edit frames, :toss(plan))
  Machine { position, frames }
}

// Takes the draw that the machine is waiting for, and goes on until it needs another or lands.
pub fn Machine.feed(edit self, draw: Bool) {
  @position = match @position {
    :flipping(_) => advance(edit @frames, :report(draw))
    :comparing(chance) => {
      left = chance.after_bit(draw)
      match left.certain_side() {
        some(side) => advance(edit @frames, :report(side))
        none => :comparing(left)
      }
    }
    :landed(_) => panic("a machine that has landed is never fed")
  }
}

fn advance(edit frames: List<Frame>, take first: Move) -> Position {
  var move = first
  loop {
    move = match take move {
      :toss(plan) => match plan.value {
        :certain(side) => :report(side)
        :source(name) => return :flipping(name)
        :known(chance) => return :comparing(chance)
        :branch(selector, if_heads, if_tails) =>
          call(edit frames, selector, :branching(if_heads, if_tails))
        :race(race) => call(edit frames, race.pick, :picking(race))
        :series(part) => call(edit frames, part, :at_trial(part, 1))
        :count(count) => call(edit frames, count.part, :counting(Tally { count }))
      }
      :report(side) => {
        frame = frames.pop() else return :landed(side)
        continue_frame(edit frames, frame, side)
      }
    }
  }
}

fn continue_frame(edit frames: List<Frame>, take frame: Frame, is_heads: Bool) -> Move {
  match take frame {
    :branching(if_heads, if_tails) => :toss(if is_heads { if_heads } else { if_tails })
    :picking(race) => call(edit frames, race.entrant(is_heads), :trying(race, is_heads))
    :trying(_, picked) if is_heads => :report(picked)
    :trying(race, _) => call(edit frames, race.pick, :picking(race))
    :at_trial(part, k) if is_heads =>
      call(edit frames, plans.trial(part, k + 1), :at_trial(part, k + 1))
    :at_trial(_, k) => :report(k % 2 == 1)
    :counting(before) => {
      var tally = before
      if is_heads { tally.heads += 1 } else { tally.tails += 1 }
      match tally.count.decided(tally.heads, tally.tails) {
        some(plan) => :toss(plan)
        none => call(edit frames, tally.count.part, :counting(tally))
      }
    }
  }
}

// Tosses a part, and leaves a frame to wait for it.
fn call(edit frames: List<Frame>, part: Plan, take frame: Frame) -> Move {
  frames.push(frame)
  :toss(part)
}
