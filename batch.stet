// Many tosses of one coin, one after another, of which only the counts and the cost are kept.

import ./machine { Machine, Request }
import ./plan { Plan }
import ./run as runs { Budget, Cost, Run }

pub type Batch {
  pub readonly heads: Int = 0,
  pub readonly tails: Int = 0,

  // The tosses that haven't landed, including one that's under way.
  pub readonly to_go: Int = 0,
  internal plan: Plan,

  // The next toss to land. It's kept through a pause, since starting it again would favor whichever
  // side is quicker to reach.
  internal run: Run,
  internal landed_cost: Cost = Cost {},
}
  claim @heads >= 0 and @tails >= 0 and @to_go >= 0

internal fn start(plan: Plan, tosses: Int) -> Batch {
  proved require tosses >= 0

  run = runs.start(Machine.new(plan))
  match plan.value {
    :certain(true) => Batch { plan, run, heads: tosses }
    :certain(false) => Batch { plan, run, tails: tosses }
    else => Batch { plan, run, to_go: tosses }
  }
}

// Returns all the draws so far, including those of a toss that hasn't landed yet.
pub fn Batch.cost(self) -> Cost {
  claim every kind: Request { result.of(kind) == @drawn(kind) }

  var total = @landed_cost
  total.add(@run.cost)
  total
}

// Calls `draw` for each request, and pays for it from the budget, until every toss has landed or
// one needs a draw that the budget doesn't cover.
//
// If `draw` fails, that draw isn't paid for, and the batch still needs it. Nothing earlier is lost.
pub fn Batch.resume<E>(edit self, edit budget: Budget, draw: fn(Request) -> Bool fails E) fails E {
  // No toss is lost or added, even if a draw fails.
  claim @heads + @tails + @to_go == old @heads + old @tails + old @to_go

  // It only leaves tosses to go for want of budget.
  claim if succeeds and @to_go > 0 {
    @run.status() is :needs(request) and not budget.covers(request)
  }

  while @to_go > 0 {
    :landed(outcome) = @run.resume(edit budget, draw) else return
    if outcome.is_heads { @heads += 1 } else { @tails += 1 }
    @to_go -= 1
    @landed_cost.add(outcome.cost)
    @run = runs.start(Machine.new(@plan))
  }
}

// How many draws of this kind were supplied.
internal spec fn Batch.drawn(self, kind: Request) -> Int {
  @landed_cost.of(kind) + @run.cost.of(kind)
}
