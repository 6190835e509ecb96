// Rules about several calls together. This file is only here for its proofs, and the package's
// users can't import it.
//
// A function that takes a closure is only proved for the closures that it's given. So these give it
// one that may answer anything, or fail at any call.

import ./coins { Budget, Coin, NotRequested, Outcome, Request, Run }

// Stands for a caller's `draw`. It returns none to fail.
pub port Supplier {
  draw(request: Request) -> Bool?
}

pub data NoDraw {}

fn supply(request: Request) -> Bool fails NoDraw { Supplier.draw(request) else fail NoDraw {} }

// How many draws of this kind the caller has supplied. One that failed doesn't count.
spec fn supplied(kind: Request) -> Int {
  Supplier.draw.calls.count(call => call.args.request == kind and call.result is some(some(_)))
}

pub fn resume_charges_each_source(edit run: Run, edit budget: Budget) fails NoDraw {
  claim every kind: Request {
    run.cost.of(kind) == (old run).cost.of(kind) + supplied(kind)
  }

  _ = run.resume(edit budget, request => supply(request))
}

pub fn finish_charges_each_source(edit run: Run) fails NoDraw {
  claim every kind: Request {
    run.cost.of(kind) == (old run).cost.of(kind) + supplied(kind)
  }

  _ = run.finish(request => supply(request))
}

pub fn toss_charges_each_source(coin: Coin) -> Outcome fails NoDraw {
  claim if succeeds {
    every kind: Request { result.cost.of(kind) == supplied(kind) }
  }

  coin.toss(request => supply(request))
}

// This counts what the caller is asked for, and not what the run says that it drew.
pub fn resume_asks_within_the_budget(edit run: Run, edit budget: Budget) fails NoDraw {
  claim Supplier.draw.calls.count(call => call.args.request is :flip(_)) <= old budget.flips
  claim Supplier.draw.calls.count(call => call.args.request is :fair_bit) <= old budget.fair_bits

  _ = run.resume(edit budget, request => supply(request))
}

// A run's twin starts out the same, and is given each of its draws by `answer`, which knows nothing
// of budgets. The two stay the same through any pause or failure. So however a run is driven, only
// its draws decide how it lands.
fn supply_both(request: Request, edit twin: Run) -> Bool fails NoDraw | NotRequested {
  draw = supply(request)
  twin.answer(request, draw)
  draw
}

pub fn pauses_change_nothing(edit run: Run, edit twin: Run, budgets: [Budget])
    fails NoDraw | NotRequested {
  proved require identical(run, twin)
  claim identical(run, twin)
  claim never fails NotRequested

  for grant in budgets {
    var budget = grant
    _ = run.resume(edit budget, request => supply_both(request, edit twin)) catch NoDraw {
      continue
    }
  }

  _ = run.finish(request => supply_both(request, edit twin))
}
