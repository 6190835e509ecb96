import ./coins { Coin, constant, fraction, product, source }
import ./helpers { At, NoDraw, Supplier, flips_in, p, q }
import ./promise_model { Promise, Twelfths }
import ./recipes { Recipe, ShortRecipe, Sixths, Step, coin_of, combined }

test "a source's coin lands as its one flip does" {
  is_heads = each(true, false)
  var run = source("rain").start()
  expect run.status() == :needs(:flip("rain"))
  run.answer(:flip("rain"), is_heads)
  expect run.status()
    == :landed(Outcome { is_heads, cost: Cost { flips: Map.of_pairs([("rain", 1)]) } })
}

test "a known chance asks for fair bits until they settle it" {
  var run = constant(fraction(1, 3)).start()
  for bit in [false, true, false, false] { run.answer(:fair_bit, bit) }
  expect run.status() == :landed(Outcome { is_heads: true, cost: Cost { fair_bits: 4 } })
}

test "a chance of 0 or 1 costs nothing" {
  n = each(0, 1)
  outcome = Outcome { is_heads: n == 1, cost: Cost {} }
  expect constant(fraction(n)).start().status() == :landed(outcome)
}

test "a draw that wasn't asked for is refused, and isn't counted" {
  var run = source("rain").start()
  expect run.answer(:fair_bit, true) fails NotRequested { request: :fair_bit }
  expect run.answer(:flip("wind"), true) fails NotRequested { .. }
  expect run.cost == Cost {}

  run.answer(:flip("rain"), true)
  expect run.answer(:flip("rain"), false) fails NotRequested { .. }
  expect run.status() is :landed(Outcome { is_heads: true, .. }) and run.cost.flips_of("rain") == 1
}

test "a run that refuses a draw says which one" {
  var run = p().start()
  expect run.answer(:fair_bit, true) fails bit and "{bit}" == "the run didn't ask for a fair bit"
  expect run.answer(:flip("q"), true) fails flip
    and "{flip}" == "the run didn't ask for a flip of q"
}

test "a copy of a run goes its own way" {
  var first = p().times(q()).start()
  first.answer(:flip("p"), true)
  var second = copy first
  cost = Cost { flips: Map.of_pairs([("p", 1), ("q", 1)]) }

  first.answer(:flip("q"), true)
  expect first.status() == :landed(Outcome { is_heads: true, cost })
  expect second.status() == :needs(:flip("q"))

  second.answer(:flip("q"), false)
  expect second.status() == :landed(Outcome { is_heads: false, cost })
}

// It needs two flips, a fair bit and another flip, if the flips are heads and the bit is false.
fn four_draws() -> Coin {
  product([source("a"), source("b"), constant(fraction(1, 2)), source("a")])
}

fn toward_heads(request: Request) -> Bool { request is :flip(_) }

test "an exhausted budget pauses the run at the draw that it can't pay for" {
  var run = four_draws().start(), budget = Budget { flips: 0, fair_bits: 0 }
  expect run.resume(edit budget, toward_heads) == :needs(:flip("a"))
  expect run.cost == Cost {}

  budget.flips = 2
  expect run.resume(edit budget, toward_heads) == :needs(:fair_bit)
  budget.fair_bits = 5
  expect run.resume(edit budget, toward_heads) == :needs(:flip("a"))
  expect budget == Budget { flips: 0, fair_bits: 4 }

  budget.flips = 1
  outcome = four_draws().toss(toward_heads)
  expect outcome.is_heads and outcome.cost.total_flips() == 3 and outcome.cost.fair_bits == 1
  expect run.resume(edit budget, toward_heads) == :landed(outcome)
}

test "a run that has landed keeps its outcome, and draws no more" {
  var run = four_draws().start(), budget = Budget { flips: 9, fair_bits: 9 }
  outcome = run.finish(toward_heads)
  expect run.resume(edit budget, _ => panic("nothing is needed")) == :landed(outcome)
  expect budget == Budget { flips: 9, fair_bits: 9 }
}

test "a source that fails leaves the run waiting for the same flip" {
  var run = four_draws().start(), budget = Budget { flips: 3, fair_bits: 1 }
  expect run.resume(edit budget, request => {
    if request == :flip("b") { fail NoDraw {} }
    true
  }) fails NoDraw {}

  expect run.status() == :needs(:flip("b")) and budget == Budget { flips: 2, fair_bits: 1 }
  expect run.resume(edit budget, toward_heads) == :landed(four_draws().toss(toward_heads))
}

test "a ratio of two sources that never land heads uses up its budget, and has no outcome" {
  var run = source("a").against(source("b")).start()
  var budget = Budget { flips: 10_000, fair_bits: 20_000 }
  expect run.resume(edit budget, _ => false) == :needs(:flip("a"))
  expect run.cost.total_flips() == 10_000 and budget.flips == 0
}

test "costs add up source by source" {
  var total = source("b").toss(toward_heads).cost
  total.add(four_draws().toss(toward_heads).cost)
  expect total == Cost { flips: Map.of_pairs([("a", 2), ("b", 2)]), fair_bits: 1 }
}

fn expect_honest_run(coin: Coin, seed: Int, grants: [(Sixths, Sixths)]) {
  var run = coin.start(), supplier = Supplier(At { p: 0.5, q: 0.5 }, seed)
  for (flips, fair_bits) in grants {
    start = supplier.asked.size
    var budget = Budget { flips, fair_bits }
    _ = run.resume(edit budget, request => supplier.draw(request))
    drawn = supplier.asked[start..]
    expect budget.flips == flips - flips_in(drawn)
    expect budget.fair_bits == fair_bits - (drawn.size - flips_in(drawn))
  }

  expect run.cost.flips_of("p") == supplier.asked.count(request => request == :flip("p"))
  expect run.cost.flips_of("q") == supplier.asked.count(request => request == :flip("q"))
  expect run.cost.fair_bits == supplier.asked.count(request => request == :fair_bit)

  // A second run gets the same draws one by one, with no budget.
  var plain = coin.start(), again = Supplier(At { p: 0.5, q: 0.5 }, seed)
  for request in supplier.asked { plain.answer(request, again.draw(request)) }
  expect plain.status() == run.status() and plain.machine == run.machine
}

test "pausing changes nothing, budgets hold, and the cost is what was supplied" (
  recipe: Recipe,
  seed: Int,
  grants: List<(Sixths, Sixths)>,
) {
  expect_honest_run(coin_of(recipe) else return, seed, grants)
}

type Promises = List<(Promise, Twelfths, Step)> where it.size <= 3

test "pauses, budgets and costs hold with promises, true or false, in and around any other step" (
  recipe: ShortRecipe,
  promises: Promises,
  seed: Int,
  grants: List<(Sixths, Sixths)>,
) {
  var coin = coin_of(recipe) else return
  for (promise, twelfths, step) in promises {
    coin = combined(step, promise.coin(coin, q(), 5 * twelfths), q()) catch coins.Refusal {
      continue
    }
  }

  expect_honest_run(coin, seed, grants + List.filled(40, (Sixths(3), Sixths(6))))
}
