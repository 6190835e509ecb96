// Rules about several calls together. This file is only here for its proofs, and the package's
// users can't import it.

import ./coins {
  Batch, Budget, Coin, Fraction, NotRequested, Outcome, Refusal, Request, Run, World,
}
import ./machine
import ./plan as plans
import ./rational { Rational, certainty, has_room, mix, ratio }

// A run's chance starts as its coin's, no draw changes it on average, and it ends as 1 for heads or
// 0 for tails. So a run that's sure to land, lands heads with just its coin's chance.

pub fn a_run_starts_with_its_coins_chance(coin: Coin) -> Run {
  claim every world: World { result.chance(world) == coin.chance(world) }

  coin.start()
}

spec fn chance_of_heads(request: Request, world: World) -> Rational {
  match request {
    :flip(name) => world.chance_of(name)
    :fair_bit => ratio(1, 2)
  }
}

pub fn a_draw_keeps_the_chance(run: Run, request: Request) -> (Run, Run) fails NotRequested {
  claim succeeds == (run.status() == :needs(request))
  claim if succeeds {
    every world: World {
      run.chance(world)
        == mix(chance_of_heads(request, world), result.0.chance(world), result.1.chance(world))
    }
  } by {
    machine.a_draw_keeps_the_chance(run.machine, world)
  }

  var after_heads = copy run, after_tails = copy run
  after_heads.answer(request, true)
  after_tails.answer(request, false)
  (after_heads, after_tails)
}

pub proof fn a_run_ends_as_its_outcome(run: Run, world: World) {
  claim if run.status() is :landed(outcome) { run.chance(world) == certainty(outcome.is_heads) }
}

// That argument needs the chance to be bounded. A walk that used up more than its margin would keep
// (cp)^h on average too, but that would grow past 1, and the odds would be wrong.
pub proof fn a_runs_chance_stays_from_0_to_1(run: Run, world: World) {
  claim run.chance(world).is_chance()

  machine.a_machine_keeps_to_range(run.machine, world)
}

// No 0 or 1 is overlooked: a coin that hasn't been simplified to a certainty can land either way,
// if its sources can. The formulas take 0/0 as 0, so this also rules out a ratio that's always 0/0.
pub proof fn no_certainty_is_hidden(coin: Coin, world: World) {
  require world.is_uncertain()
  claim coin.is_plainly(true) or coin.is_plainly(false) or coin.chance(world).is_uncertain()

  plans.no_certainty_is_hidden(coin.plan, world)
}

// A promise that's true of some chances of the sources is never refused as false.

pub fn a_true_sum_is_accepted(parts: [(Fraction, Coin)], margin: Fraction) fails Refusal {
  proved require margin.is_margin() and every part in parts { not part.0.is_negative() }
  claim every world: World {
    if has_room(coins.weighted_sum(parts, world), margin.value(), rational.one()) { succeeds }
  } by {
    coins.a_sum_is_at_least_its_lowest(parts, world)
    rational.more_room(
      coins.lowest_sum(parts),
      coins.weighted_sum(parts, world),
      margin.value(),
      rational.one(),
      rational.one(),
    )
  }

  _ = coins.sum(parts, margin)
}

pub fn a_true_difference_or_quotient_is_accepted(a: Coin, b: Coin, margin: Fraction) fails Refusal {
  proved require margin.is_margin()
  claim every world: World {
    if has_room(b.chance(world), margin.value(), a.chance(world)) { succeeds }
  } by {
    coins.bounds_leave_more_room(b, margin, a, world)
  }

  _ = a.minus(b, margin)
  _ = b.divided_by(a, margin)
}

// A weight or a rate that's left out is 1.

pub fn a_plain_ratio(a: Coin, b: Coin) -> Coin fails Refusal {
  claim if succeeds {
    every world: World { result.has_odds(a.chance(world), b.chance(world), world) }
  } by {
    rational.plain_products(a.chance(world))
  }

  a.against(b)
}

pub fn a_plain_exponential(coin: Coin) -> Coin fails Refusal {
  claim succeeds
      and every world: World { result.chance(world) == world.exp_minus(coin.chance(world)) } by {
    rational.plain_products(coin.chance(world))
    rational.plain_products(world.exp_minus(coin.chance(world)))
    plans.exp_of_zero(world)
  }

  coin.exp_minus()
}

// A function that takes a closure is only proved for the closures that it's given. So the rest give
// it one that may answer anything, or fail at any call.

// Stands for a caller's `draw`. It returns none to fail.
pub port Supplier {
  draw(request: Request) -> Bool?
}

pub data NoDraw {}

fn supply(request: Request) -> Bool fails NoDraw { Supplier.draw(request) else fail NoDraw {} }

// How many draws of this kind the caller has supplied. One that failed doesn't count.
spec fn supplied(kind: Request) -> Int {
  Supplier.draw.calls.count(call => call.args.request == kind and call.result is some(some(_)))
}

pub fn resume_charges_each_source(edit run: Run, edit budget: Budget) fails NoDraw {
  claim every kind: Request {
    run.cost.of(kind) == (old run).cost.of(kind) + supplied(kind)
  }

  _ = run.resume(edit budget, request => supply(request))
}

pub fn finish_charges_each_source(edit run: Run) fails NoDraw {
  claim every kind: Request {
    run.cost.of(kind) == (old run).cost.of(kind) + supplied(kind)
  }

  _ = run.finish(request => supply(request))
}

pub fn toss_charges_each_source(coin: Coin) -> Outcome fails NoDraw {
  claim if succeeds {
    every kind: Request { result.cost.of(kind) == supplied(kind) }
  }

  coin.toss(request => supply(request))
}

// `toss` keeps its run to itself, so this follows the calls: the caller is asked for just what the
// run needs, and the run gets just what the caller answers.
pub fn toss_passes_each_draw_on(coin: Coin) -> Outcome fails NoDraw {
  claim before Supplier.draw(request) {
    last Run.status returned status and status == :needs(request)
  }

  claim before machine.Machine.feed(_, draw) { last Supplier.draw returned given and given == draw }
  claim if succeeds { machine.Machine.feed.calls.size == Supplier.draw.calls.size }

  coin.toss(request => supply(request))
}

// This counts what the caller is asked for, and not what the run says that it drew.
pub fn resume_asks_within_the_budget(edit run: Run, edit budget: Budget) fails NoDraw {
  claim Supplier.draw.calls.count(call => call.args.request is :flip(_)) <= old budget.flips
  claim Supplier.draw.calls.count(call => call.args.request is :fair_bit) <= old budget.fair_bits

  _ = run.resume(edit budget, request => supply(request))
}

// Even a ratio that's 0/0 for its sources comes to a pause.
pub fn a_budget_always_stops_a_run(edit run: Run, edit budget: Budget) fails NoDraw {
  claim terminates

  _ = run.resume(edit budget, request => supply(request))
}

// A run's twin starts out the same, and is given each of its draws by `answer`, which knows nothing
// of budgets. The two stay the same through any pause or failure. So however a run is driven, only
// its draws decide how it lands.
fn supply_both(request: Request, edit twin: Run) -> Bool fails NoDraw | NotRequested {
  draw = supply(request)
  twin.answer(request, draw)
  draw
}

pub fn pauses_change_nothing(edit run: Run, edit twin: Run, budgets: [Budget])
    fails NoDraw | NotRequested {
  proved require identical(run, twin)
  claim identical(run, twin)
  claim never fails NotRequested

  for grant in budgets {
    var budget = grant
    _ = run.resume(edit budget, request => supply_both(request, edit twin)) catch NoDraw {
      continue
    }
  }

  _ = run.finish(request => supply_both(request, edit twin))
}

// A batch keeps a run's rules for its cost and its budget. Here the caller keeps accounts of its
// own as it supplies each draw, and they always agree with the batch's.

pub fn a_batch_charges_each_source(
  edit batch: Batch,
  edit budget: Budget,
  kind: Request,
  edit counted: Int,
) fails NoDraw {
  proved require batch.drawn(kind) == counted
  claim batch.drawn(kind) == counted

  batch.resume(edit budget, request => {
    invariant batch.drawn(kind) == counted

    draw = supply(request)
    if request == kind { counted += 1 }
    draw
  })
}

pub data Overdrawn {}

pub fn a_batch_keeps_to_its_budget(edit batch: Batch, edit budget: Budget, edit left: Budget)
    fails NoDraw | Overdrawn {
  proved require budget == left
  claim budget == left
  claim never fails Overdrawn

  batch.resume(edit budget, request => {
    if not left.covers(request) { fail Overdrawn {} }
    draw = supply(request)
    if request is :fair_bit { left.fair_bits -= 1 } else { left.flips -= 1 }
    draw
  })
}

pub fn a_budget_always_stops_a_batch(edit batch: Batch, edit budget: Budget) fails NoDraw {
  claim terminates

  // Running out is no failure, and a failed draw is never hidden.
  claim fails == (Supplier.draw returned none)

  batch.resume(edit budget, request => supply(request))
}

// The loop that a caller would write in place of a batch. It counts each single toss as it lands,
// and refuses any draw that its run doesn't need, or that comes after the last toss.
pub data ByHand { run: Run, heads: Int = 0, tails: Int = 0 }

fn ByHand.supply(edit self, coin: Coin, tosses: Int, request: Request) -> Bool
    fails NoDraw | NotRequested {
  if @heads + @tails >= tosses { fail NotRequested { request } }
  draw = supply_both(request, edit @run)
  if @run.status() is :landed(outcome) {
    if outcome.is_heads { @heads += 1 } else { @tails += 1 }
    @run = coin.start()
  }

  draw
}

// A batch counts a toss a moment later than that loop does.
spec fn ByHand.is_in_step(self, batch: Batch, fresh: Run) -> Bool {
  match batch.run.machine.position {
    :landed(true) => identical(@run, fresh) and @heads == batch.heads + 1 and @tails == batch.tails
    :landed(false) => identical(@run, fresh) and @heads == batch.heads and @tails == batch.tails + 1
    else => identical(@run, batch.run) and @heads == batch.heads and @tails == batch.tails
  }
}

// Through any pauses and failures, a batch takes the same draws as single tosses, and has the same
// counts. A coin that's plainly 0 or 1 takes none, and `start_batch` claims its counts.
pub fn a_batch_is_single_tosses(coin: Coin, tosses: Int, budgets: [Budget]) -> (Batch, ByHand)
    fails Refusal | NotRequested {
  proved require tosses >= 0 and not coin.is_plainly(true) and not coin.is_plainly(false)
  claim succeeds
    and result.0.heads == result.1.heads
    and result.0.tails == result.1.tails
    and identical(result.0.run, result.1.run)

  var batch = coin.start_batch(tosses), by_hand = ByHand { run: coin.start() }
  spec fresh = by_hand.run
  for grant in budgets {
    invariant identical(batch.plan, coin.plan) and batch.heads + batch.tails + batch.to_go == tosses

    var budget = grant
    batch.resume(edit budget, request => {
      invariant by_hand.is_in_step(batch, fresh)

      by_hand.supply(coin, tosses, request)
    }) catch NoDraw {
      continue
    }
  }

  (batch, by_hand)
}
