// The coins that rest on a promised margin.

import big { Integer }
import random
import ./bounds { has_chance }
import ./coins { Budget, Coin, Cost, Fraction, Outcome, fraction, sum }
import ./helpers { At, Supplier, outcome_of, p, q, r }
import ./solve { solve }

fn constant(numerator: Int, denominator: Int = 1) -> Coin {
  coins.constant(fraction(numerator, denominator))
}

fn twice(coin: Coin, margin: Fraction = fraction(1, 5)) -> Coin {
  coin.multiple(fraction(2), margin)
}

// n/d, plus this many parts in 10^100.
fn nearly(n: Int, d: Int, parts: Int) -> Fraction {
  fraction(n, d).plus(Fraction.of(Integer.from_int(parts), Integer.from_int(10).pow(100)))
}

fn expect_coin(coin: Coin, at: At, chance: F64, max_flips: F64, width: F64 = 1e-6) {
  found = solve(coin, at, width)
  expect found.has_chance(chance)
  expect found.flips <= max_flips
}

// Odds and costs, when the promise is true.

test "2p has its chance, right up to the edge of its margin" {
  expect_coin(twice(p()), At { p: 0.3 }, 0.6, max_flips: 100.0)
  expect_coin(twice(p()), At { p: 0.4 }, 0.8, max_flips: 100.0)
  expect_coin(twice(p()), At { p: 0.0 }, 0.0, max_flips: 100.0)
  expect solve(twice(p()), At { p: 0.0 }, width: 1e-6).low == 0.0
}

test "a smaller margin changes only the cost" {
  set_time_limit(120s)
  expect_coin(twice(p(), fraction(1, 100)), At { p: 0.3 }, 0.6, max_flips: 2000.0, width: 1e-4)
}

fn three_parts() -> Coin {
  sum([(fraction(3, 2), p()), (fraction(1, 2), q()), (fraction(2), r())], fraction(1, 4))
}

test "a sum has its chance" {
  expect_coin(three_parts(), At { p: 0.2, q: 0.5, r: 0.1 }, 0.75, max_flips: 160.0)
}

test "a sum that's resumed a draw at a time ends as it does with no budget" (seed: Int) {
  var whole = Supplier(At { p: 0.2, q: 0.5, r: 0.1 }, seed), piecemeal = copy whole
  outcome = three_parts().toss(request => whole.draw(request))
  var run = three_parts().start()
  while run.status() is :needs(_) {
    var budget = Budget { flips: 1, fair_bits: 1 }
    _ = run.resume(edit budget, request => piecemeal.draw(request))
  }

  expect run.status() == :landed(outcome) and outcome.cost == piecemeal.given()
}

test "a difference has its chance, right up to the edge of its margin" {
  expect_coin(p().minus(q(), fraction(1, 2)), At { p: 0.7, q: 0.2 }, 0.5, max_flips: 40.0)
  expect_coin(p().minus(q(), fraction(1, 2)), At { p: 1.0, q: 0.0 }, 1.0, max_flips: 40.0)
}

test "a quotient has its chance" {
  expect_coin(p().divided_by(q(), fraction(1, 2)), At { p: 0.2, q: 0.8 }, 0.25, max_flips: 52.5)
}

test "p minus its square has its chance, and all its flips are on one line" {
  set_time_limit(120s)
  coin = p().minus(p().power(2), fraction(1, 5))
  expect_coin(coin, At { p: 0.5 }, 0.25, max_flips: 200.0)
  var from = Supplier(At { p: 0.5 }, 1), total = Cost {}
  for _ in 0..100 { total.add(coin.toss(request => from.draw(request)).cost) }
  expect total.flips.keys() == ["p"] and total == from.given()
}

// The states of a walk within another loop are too many to measure, so this samples.
fn expect_about(coin: Coin, at: At, chance: F64) {
  var rng = random.new(1), heads = 0
  for _ in 0..4000 {
    if coin.toss(request => at.draw(edit rng, request)).is_heads { heads += 1 }
  }

  // This is four standard deviations, and the seed is fixed.
  expect (F64(heads) / 4000.0 - chance).abs() < 4.0 * (chance * (1.0 - chance) / 4000.0).sqrt()
}

test "a difference can be part of other coins" {
  set_time_limit(120s)
  (d, at) = (p().minus(q(), fraction(1, 4)), At { p: 0.5, q: 0.2 })
  expect_about(twice(d, fraction(1, 4)), at, 0.6)
  expect_about(d.exp_minus(fraction(2)), at, 0.548811636)
  expect_coin(d.against(q()), at, 0.6, max_flips: 162.0)
}

test "the examples in README.md have the odds and the costs that it says" {
  set_time_limit(120s)
  expect (solve(twice(p()), At { p: 0.5 }, width: 1e-6).low - 0.96).abs() < 0.005
  expect (solve(twice(p()), At { p: 0.3 }, width: 1e-6).flips - 50.0).abs() < 2.0
  expect (solve(twice(p(), fraction(1, 100)), At { p: 0.3 }, width: 1e-4).flips - 950.0).abs()
    < 20.0
  _ = p().minus(p(), margin: fraction(1, 2))
}

// Coins that don't rely on their promise.

test "a sum whose weights that count total at most 1 needs no promise, and one flip at most" {
  parts = [(fraction(1, 2), p()), (fraction(1, 4), q()), (fraction(5), constant(0))]
  coin = sum(parts + [(fraction(0), r())], fraction(1, 2))
  expect_coin(coin, At { p: 1.0, q: 1.0 }, 0.75, max_flips: 1.0)
  expect has_chance(coin, fraction(35, 100))
  for seed in 0..200 {
    var from = Supplier(At { p: 1.0, q: 1.0 }, seed)
    cost = coin.toss(request => from.draw(request)).cost
    expect cost.total_flips() <= 1 and cost.flips_of("r") == 0
  }
}

test "a long sum whose weights total exactly 1 lands as its one flip does" {
  size = 10_000
  weights = List.filled_by(size - 1, k => fraction(1, (k + 1) * (k + 2))) + [fraction(1, size)]
  coin = sum(List.filled_by(size, k => (weights[k], coins.source("s{k}"))), fraction(1, 2))
  var rng = random.new(1)
  for n in 0..1000 {
    // The fair bits go from all false to all true.
    (flip, lean) = (n % 2 == 0, F64(n % 5) / 4.0)
    outcome = coin.toss(request => if request is :fair_bit { rng.chance(lean) } else { flip })
    expect outcome.is_heads == flip and outcome.cost.total_flips() == 1
  }
}

test "a sum with no parts left is plainly 0" {
  margin = fraction(1, 2)
  zero = each(sum([], margin), p().multiple(fraction(0), margin), twice(p().times(constant(0))))
  expect not outcome_of(zero, []).is_heads
  expect zero.against(zero) fails :zero_over_zero
}

test "p - 0, 1 - p and p / 1 take one flip and nothing else, even if the promise is false" {
  (flip, margin) = (each(true, false), fraction(99, 100))
  (zero, one) = each((constant(0), constant(1)), (q().times(constant(0)), q().power(0)))
  cost = Cost { flips: Map.of_pairs([("p", 1)]) }
  expect p().minus(zero, margin).toss(_ => flip) == Outcome { is_heads: flip, cost }
  expect one.minus(p(), margin).toss(_ => flip) == Outcome { is_heads: not flip, cost }
  expect p().divided_by(one, margin).toss(_ => flip) == Outcome { is_heads: flip, cost }
}

test "0 / q is plainly 0, and 1 - 0 plainly 1" {
  margin = fraction(1, 2)
  zero = constant(0).divided_by(each(q(), constant(1, 2), constant(1)), margin)
  expect not outcome_of(zero, []).is_heads
  expect zero.against(zero) fails :zero_over_zero
  expect outcome_of(constant(1).minus(zero, margin), []).is_heads
}

// False promises that aren't refused.

fn expect_landing(coin: Coin, at: At) {
  _ = solve(coin, at, width: 1e-6)
  for seed in 0..100 {
    var from = Supplier(at, seed)
    outcome = coin.toss(request => from.draw(request))
    expect outcome.cost == from.given()
  }
}

test "a multiple lands though its promise is false" {
  set_time_limit(120s)
  expect_landing(twice(p()), At { p: each(0.5, 0.9, 1.0) })
}

test "a difference or a quotient lands though its promise is false" {
  set_time_limit(120s)
  at = each(
    At { p: 0.0, q: 0.0 },
    At { p: 0.8, q: 0.2 },
    At { p: 0.0, q: 1.0 },
    At { p: 1.0, q: 1.0 },
  )
  expect_landing(p().divided_by(q(), fraction(1, 2)), at)
  expect_landing(p().minus(q(), fraction(1, 2)), at)
}

// Extreme numbers and sizes.

test "a huge factor with a tiny margin is cheap to describe, and a budget stops it" {
  (one, huge) = (Integer.from_int(1), Integer.from_int(10).pow(each(30, 3000)))
  var run = p().multiple(Fraction.of(huge, one), Fraction.of(one, huge)).start()
  var budget = Budget { flips: 1000, fair_bits: 1000 }, from = Supplier(At { p: 0.0 }, 1)
  expect run.resume(edit budget, request => from.draw(request)) is :needs(_)
  expect run.cost == from.given() and run.cost.fair_bits == 1000
}

test "a factor that's barely above 1 takes few fair bits" {
  coin = p().multiple(fraction(10.pow(18) + 1, 10.pow(18)), fraction(1, 5))
  var from = Supplier(At { p: 0.5 }, 1)
  for _ in 0..1000 { _ = coin.toss(request => from.draw(request)) }
  expect from.given().fair_bits < 1000 * 200
}

test "a factor's hundredth digit still counts" {
  margin = fraction(1, 2)
  expect p().multiple(nearly(0, 1, 1), margin).toss(request => request is :flip(_)).is_heads
  expect not p().multiple(nearly(1, 1, -1), margin).toss(_ => true).is_heads
}

test "a long factor has its chance, right up to the edge of its margin" {
  (n, at) = each((1, At { p: 0.75 }), (2, At { p: 0.375 }), (2, At { p: 0.0 }))
  coin = p().multiple(nearly(n, 1, 1), margin: nearly(1, 4, -1))
  expect_coin(coin, at, F64(n) * at.p, max_flips: 40.0 * F64(n))
}

test "tiny weights that outnumber the rest still count" {
  tiny = (fraction(1, 10.pow(15)), q())
  coin = sum([tiny, (fraction(1, 2), p()), tiny], fraction(1, 2))
  expect has_chance(coin, fraction(15 * 10.pow(14) + 16, 10.pow(16)))
}

test "promises can be nested deeper than the native stack" {
  set_time_limit(120s)
  var coin = p()
  for _ in 0..100_000 { coin = twice(coin) }
  expect coin.toss(request => request is :flip(_)).cost.total_flips() == 1
}

// Refusals.

test "a margin is refused unless it's strictly between 0 and 1" {
  margin = fraction(each(0, 2, -1, 3), 2)
  expect twice(p(), margin) fails :not_a_margin(refused) and refused == margin
  expect sum([], margin) fails :not_a_margin(_)
  expect p().multiple(fraction(-2), margin) fails :not_a_margin(_)
}

test "a difference or a quotient is refused for its margin" {
  margin = fraction(each(0, 2, -1, 3), 2)
  expect p().minus(constant(0), margin) fails :not_a_margin(refused) and refused == margin
  expect constant(0).divided_by(constant(1), margin) fails :not_a_margin(_)
}

test "a negative factor or weight is refused" {
  margin = fraction(1, 5)
  expect p().multiple(fraction(-2), margin) fails :negative(value) and value == fraction(-2)
  expect sum([(fraction(2), p()), (fraction(-1), q())], margin) fails :negative(_)
  expect sum([(fraction(2), constant(1)), (fraction(-1), constant(0))], margin) fails :negative(_)
}

test "a sum is refused if its constants leave no room for the margin" {
  expect twice(constant(3, 4)) fails :false_promise
  expect twice(constant(2, 5), fraction(1, 4)) fails :false_promise
  expect constant(9, 10).multiple(fraction(1), fraction(1, 5)) fails :false_promise
  expect sum(
    [(fraction(1), constant(9, 10)), (fraction(1), q())],
    fraction(1, 5),
  ) fails :false_promise
}

test "a sum is accepted if its constants leave just enough room for the margin" {
  expect_coin(twice(constant(2, 5)), At { p: 0.0 }, 0.8, max_flips: 0.0)
  coin = sum([(fraction(1), constant(4, 5)), (fraction(1), q())], fraction(1, 5))
  expect_coin(coin, At { p: 0.0, q: 0.0 }, 0.8, max_flips: 100.0)
}

test "a difference or a quotient is refused if its constants leave no room for the margin" {
  margin = fraction(1, 5)
  expect constant(1, 10).minus(q(), margin) fails :false_promise
  expect p().minus(constant(1), margin) fails :false_promise
  expect constant(0).minus(constant(0), margin) fails :false_promise
  expect p().divided_by(constant(0), margin) fails :false_promise
  expect constant(9, 10).divided_by(constant(1), margin) fails :false_promise
  expect constant(0).divided_by(constant(1, 10), margin) fails :false_promise
}

test "a constant's hundredth digit still counts when a promise is judged" {
  expect twice(coins.constant(nearly(2, 5, 1))) fails :false_promise
  _ = twice(coins.constant(nearly(2, 5, 1)), margin: nearly(1, 5, -2))
}

test "a coin that just hands on a constant is judged as that constant" {
  (c, margin) = (constant(3, 4), fraction(1, 5))
  coin = each(
    coins.product([c]),
    c.power(1),
    c.times(constant(1)),
    c.times(p().power(0)),
    c.minus(constant(0), margin),
    c.choose(constant(1), constant(0)),
    sum([(fraction(1), c)], margin),
    coins.product([c]).power(1),
  )

  expect twice(coin) fails :false_promise
}

test "a difference or a quotient judges a coin that hands on a constant as that constant" {
  (tenth, margin) = (coins.product([constant(1, 10)]), fraction(1, 5))
  expect tenth.minus(q(), margin) fails :false_promise
  expect p().divided_by(tenth, margin) fails :false_promise
}

test "a product of one coin is accepted wherever that coin is" {
  two_fifths = coins.product([constant(2, 5)])
  expect twice(two_fifths, fraction(1, 4)) fails :false_promise
  expect_coin(twice(two_fifths), At { p: 0.3 }, 0.8, max_flips: 0.0)
  expect_coin(twice(coins.product([p()])), At { p: 0.3 }, 0.6, max_flips: 100.0)
}

test "a coin that has to toss its constant isn't judged as that constant" {
  c = constant(3, 4)
  expect twice(c.complement().complement()) succeeds
  expect twice(c.polynomial([fraction(0), fraction(1)])) succeeds
}
