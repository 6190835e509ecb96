// One toss of a coin, as its caller sees it: what it asks for, and what it has cost.

import ./formula { World }
import ./machine { Machine, Request }
import ./rational { Rational }

// The draws that were supplied. A source that was never flipped has no entry.
pub data Cost { flips: Map<Text, Int> = Map(), fair_bits: Int = 0 }

pub fn Cost.flips_of(self, source: Str) -> Int {
  claim result == if @flips.has(source) { @flips[source] } else { 0 }

  @flips.get(source) else 0
}

pub fn Cost.total_flips(self) -> Int { @flips.values().sum() }

// Adds another cost to this one, to keep a total over many tosses.
pub fn Cost.add(edit self, other: Cost) {
  claim every kind: Request { @of(kind) == (old self).of(kind) + other.of(kind) }

  for name, flips in other.flips {
    invariant every source: Text {
      added = if _rest.has(source) { 0 } else { other.flips_of(source) }
      @flips_of(source) == (old self).flips_of(source) + added
    }

    @flips.get_or_insert(name, 0) += flips
  }

  @fair_bits += other.fair_bits
}

fn Cost.count(edit self, request: Request) {
  match request {
    :flip(name) => @flips.get_or_insert(name, 0) += 1
    :fair_bit => @fair_bits += 1
  }
}

// The draws that may still be made. Flips of all sources count together.
pub data Budget { flips: Int, fair_bits: Int } where flips >= 0 and fair_bits >= 0

// Whether there's enough left for this draw.
pub fn Budget.covers(self, request: Request) -> Bool {
  claim result == if request is :fair_bit { @fair_bits > 0 } else { @flips > 0 }

  match request {
    :flip(_) => @flips > 0
    :fair_bit => @fair_bits > 0
  }
}

fn Budget.spend(edit self, request: Request) {
  proved require @covers(request)

  match request {
    :flip(_) => @flips -= 1
    :fair_bit => @fair_bits -= 1
  }
}

pub data Outcome { is_heads: Bool, cost: Cost }

pub type Status = needs(Request) | landed(Outcome)

// An answer was for something other than what the run needs.
pub data NotRequested { request: Request }

pub NotRequested is Shown {
  fn text(self) -> Text {
    match @request {
      :flip(name) => "the run didn't ask for a flip of {name}"
      :fair_bit => "the run didn't ask for a fair bit"
    }
  }
}

pub type Run { internal machine: Machine, pub readonly cost: Cost }

// The chance that the run will land heads. proved.stet has the rules that make it so.
pub spec fn Run.chance(self, world: World) -> Rational { @machine.chance(world) }

internal fn start(take machine: Machine) -> Run {
  claim result.cost.flips.size == 0 and result.cost.fair_bits == 0
  claim identical(result.machine, machine)

  Run { machine, cost: Cost {} }
}

// Returns the draw that the run needs next, or its outcome.
pub fn Run.status(self) -> Status {
  claim if result is :landed(outcome) { identical(outcome.cost, @cost) }

  match @machine.position {
    :flipping(name) => :needs(:flip(name))
    :comparing(_) => :needs(:fair_bit)
    :landed(is_heads) => :landed(Outcome { is_heads, cost: @cost })
  }
}

// Supplies the draw that `status` asked for. The request is repeated because a draw from the wrong
// source would silently change the odds.
pub fn Run.answer(edit self, request: Request, draw: Bool) fails NotRequested {
  claim succeeds == (old self).needs(request)
  claim if fails { identical(self, old self) }
  claim if succeeds {
    every kind: Request {
      @cost.of(kind) == (old @cost).of(kind) + if kind == request { 1 } else { 0 }
    }
  }

  if @status() != :needs(request) { fail NotRequested { request } }
  @accept(request, draw)
}

// Calls `draw` for each request, and pays for it from the budget, until the run lands or needs a
// draw that the budget doesn't cover. Then it returns the run's status.
//
// If `draw` fails, that draw isn't paid for, and the run still needs it.
pub fn Run.resume<E>(edit self, edit budget: Budget, draw: fn(Request) -> Bool fails E) -> Status
    fails E {
  // The budget, which can't go below 0, loses exactly what the cost gains.
  claim budget.flips + @cost.flips.values().sum()
    == old budget.flips + (old @cost).flips.values().sum()
  claim budget.fair_bits + @cost.fair_bits == old budget.fair_bits + old @cost.fair_bits

  // The result is the run's own status, and it only pauses for want of budget.
  claim if succeeds { identical(result, @status()) }
  claim if succeeds and result is :needs(request) { not budget.covers(request) }

  // A draw that the budget doesn't cover is never made up.
  claim if (old self).status() is :needs(request) and not (old budget).covers(request) {
    succeeds and identical(self, old self)
  }

  loop {
    decreases (budget.flips, budget.fair_bits)

    status = @status()
    :needs(request) = status else return status
    if not budget.covers(request) { return status }
    @accept(request, draw(request))
    budget.spend(request)
  }
}

// Calls `draw` for each request until the run lands, however long that takes.
pub fn Run.finish<E>(edit self, draw: fn(Request) -> Bool fails E) -> Outcome fails E {
  claim if succeeds {
    identical(@status(), :landed(result)) and identical(result.cost, @cost)
  }

  loop {
    match @status() {
      :needs(request) => @accept(request, draw(request))
      :landed(outcome) => return outcome
    }
  }
}

fn Run.accept(edit self, request: Request, draw: Bool) {
  proved require @needs(request)

  @cost.count(request)
  @machine.feed(draw)
}

spec fn Run.needs(self, request: Request) -> Bool { @status() is :needs(next) and next == request }

// How many draws of this kind were supplied.
internal spec fn Cost.of(self, request: Request) -> Int {
  match request {
    :flip(name) => @flips_of(name)
    :fair_bit => @fair_bits
  }
}
