// One toss of a coin, as its caller sees it: what it asks for, and what it has cost.

import ./machine { Machine, Request }

// The draws that were supplied. A source that was never flipped has no entry.
pub data Cost { flips: Map<Text, Int> = Map(), fair_bits: Int = 0 }

pub fn Cost.flips_of(self, source: Str) -> Int { @flips.get(source) else 0 }

fn Cost.count(edit self, request: Request) {
  match request {
    :flip(name) => @flips.get_or_insert(name, 0) += 1
    :fair_bit => @fair_bits += 1
  }
}

pub data Outcome { is_heads: Bool, cost: Cost }

pub type Status = needs(Request) | landed(Outcome)

// An answer was for something other than what the run needs.
pub data NotRequested { request: Request }

pub NotRequested is Shown {
  fn text(self) -> Text {
    match @request {
      :flip(name) => "the run didn't ask for a flip of {name}"
      :fair_bit => "the run didn't ask for a fair bit"
    }
  }
}

pub type Run { internal machine: Machine, pub readonly cost: Cost }

internal fn start(take machine: Machine) -> Run {
  claim result.cost.flips.size == 0 and result.cost.fair_bits == 0

  Run { machine, cost: Cost {} }
}

// Returns the draw that the run needs next, or its outcome.
pub fn Run.status(self) -> Status {
  match @machine.position {
    :flipping(name) => :needs(:flip(name))
    :comparing(_) => :needs(:fair_bit)
    :landed(is_heads) => :landed(Outcome { is_heads, cost: @cost })
  }
}

// Supplies the draw that `status` asked for. The request is repeated because a draw from the wrong
// source would silently change the odds.
pub fn Run.answer(edit self, request: Request, draw: Bool) fails NotRequested {
  claim succeeds == (old self).needs(request)
  claim if fails { identical(self, old self) }
  claim if succeeds {
    every kind: Request {
      @cost.of(kind) == (old @cost).of(kind) + if kind == request { 1 } else { 0 }
    }
  }

  if @status() != :needs(request) { fail NotRequested { request } }
  @cost.count(request)
  @machine.feed(draw)
}

spec fn Run.needs(self, request: Request) -> Bool { @status() is :needs(next) and next == request }

spec fn Cost.of(self, request: Request) -> Int {
  match request {
    :flip(name) => @flips_of(name)
    :fair_bit => @fair_bits
  }
}
