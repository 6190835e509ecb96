// Carries out a plan, one draw at a time.

import ./chance { Chance }
import ./plan { Plan }

// A draw that a run needs: a fresh flip of the source with this name, or a fresh fair bit.
pub type Request = flip(Text) | fair_bit

// What the machine is waiting for, or how it ended.
pub type Position = flipping(Text) | comparing(Chance) | landed(Bool)

pub type Machine { pub readonly position: Position }

pub fn Machine.new(plan: Plan) -> Machine {
  position: Position = match plan.value {
    :certain(side) => :landed(side)
    :source(name) => :flipping(name)
    :known(chance) => :comparing(chance)
  }

  Machine { position }
}

// Takes the draw that the machine is waiting for, and goes on until it needs another or lands.
pub fn Machine.feed(edit self, draw: Bool) {
  @position = match @position {
    :flipping(_) => :landed(draw)
    :comparing(chance) => {
      left = chance.after_bit(draw)
      if left.certain_side() is some(side) { :landed(side) } else { :comparing(left) }
    }
    :landed(_) => panic("a machine that has landed is never fed")
  }
}
