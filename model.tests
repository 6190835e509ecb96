// Compares generated coins with the formulas that describe them, worked out in floating point.

import random
import ./bounds { Tenths }
import ./coins { Budget, Coin, Fraction, Request }
import ./solve { solve }

type Source = p | q
type Sixths = Int where 0 <= it <= 6
type Exponent = Int where 0 <= it <= 3

// A recipe works on two coins, which start as p and q. `source` and `constant` replace the second,
// `swap` exchanges them, and every other step makes a new first coin from them.
type Step =
  | swap
  | source(Source)
  | constant(Sixths)
  | complement
  | times
  | power(Exponent)
  | choose(Source)
  | mixture(Sixths)
  | against(Sixths)
  | scale_odds(Sixths)
  | odds_ratio
  | exp_minus(Sixths)
  | bernstein(Sixths, Sixths, Sixths)
  | hump(Sixths)

// The states to explore multiply with each level of nesting.
type ShortRecipe = List<Step> where it.size <= 3
type Recipe = List<Step> where it.size <= 12

// Returns none if the package refuses a ratio as 0/0.
fn coin_of(recipe: [Step]) -> Coin? {
  var a = coins.source("p"), b = coins.source("q")
  for step in recipe {
    match step {
      :swap => swap(edit a, edit b)
      :source(source) => b = coins.source(source.name)
      :constant(n) => b = coins.constant(sixths(n))
      else => a = combined(step, a, b) catch coins.Refusal.zero_over_zero { return none }
    }
  }

  a
}

fn sixths(n: Int) -> Fraction { coins.fraction(n, 6) }

fn combined(step: Step, a: Coin, b: Coin) -> Coin {
  match step {
    :swap | :source(_) | :constant(_) => a
    :complement => a.complement()
    :times => a.times(b)
    :power(n) => a.power(n)
    :choose(source) => a.choose(b, coins.source(source.name))
    :mixture(n) => coins.mixture([(sixths(n), a), (sixths(6 - n), b)])
    :against(n) => a.against(b, weight: sixths(2 * n))
    :scale_odds(n) => a.scale_odds(sixths(2 * n))
    :odds_ratio => a.odds_ratio(b)
    :exp_minus(n) => a.exp_minus(sixths(2 * n))
    :bernstein(x, y, z) => a.bernstein([sixths(x), sixths(y), sixths(z)])
    :hump(n) => a.polynomial([sixths(0), sixths(3 * n), sixths(-3 * n)])
  }
}

// Returns none if any step divides 0 by 0.
fn chance_of(recipe: [Step], p: F64, q: F64) -> F64? {
  var a = p, b = q
  for step in recipe {
    match step {
      :swap => swap(edit a, edit b)
      :source(source) => b = if source == :p { p } else { q }
      :constant(n) => b = F64(n) / 6.0
      :complement => a = 1.0 - a
      :times => a = a * b
      :power(n) => a = a.powi(n)
      :choose(source) => a = a * b + (1.0 - a) * if source == :p { p } else { q }
      :mixture(n) => a = (F64(n) * a + F64(6 - n) * b) / 6.0
      :against(n) => a = try share(F64(n) * a, 3.0 * b)
      :scale_odds(n) => a = try share(F64(n) * a, 3.0 * (1.0 - a))
      :odds_ratio => a = try share(a * (1.0 - b), (1.0 - a) * b)
      :exp_minus(n) => a = (-F64(n) / 3.0 * a).exp()
      :bernstein(x, y, z) => {
        a = (F64(x) * (1.0 - a) * (1.0 - a) + F64(y) * 2.0 * a * (1.0 - a) + F64(z) * a * a) / 6.0
      }
      :hump(n) => a = F64(n) / 2.0 * a * (1.0 - a)
    }
  }

  a
}

// The model's own rounding can leave a trace where the true sum is 0.
fn share(x: F64, y: F64) -> F64? {
  if x + y < 1e-12 { none } else { x / (x + y) }
}

fn expect_formula(recipe: [Step], p: Tenths, q: Tenths) {
  expected = chance_of(recipe, F64(p) / 10.0, F64(q) / 10.0) else return
  coin = coin_of(recipe) else panic("a coin that has a chance was refused")
  found = solve(coin, name => if name == "p" { p } else { q }, width: 1e-6)
  expect found.low - 1e-12 <= expected <= found.high + 1e-12
  expect found.high - found.low < 1e-6
}

test "a composed coin has the chance that its formula gives" (
  recipe: ShortRecipe,
  p: Tenths,
  q: Tenths,
) {
  set_time_limit(120s)
  expect_formula(recipe, p, q)
}

test "so does a coin that nests one kind of step in itself" {
  set_time_limit(120s)
  step = each(Step.exp_minus(5), :against(5), :odds_ratio, :hump(6), :bernstein(1, 5, 2))
  expect_formula([step, step, step], 3, 8)
}

test "so does a ratio of two tiny chances" {
  step = each(Step.against(1), :odds_ratio)
  expect_formula([:power(3), :power(3), :swap, :power(3), :power(3), step], 1, 2)
}

// Answers at random, and keeps its own record of what it was asked.
type Supplier { rng: random.Rng, asked: List<Request> = [] }

fn Supplier.draw(edit self, request: Request) -> Bool {
  @asked.push(request)
  @rng.below(2) == 0
}

fn flips_in(asked: [Request]) -> Int { asked.count(request => request is :flip(_)) }

test "pausing changes nothing, budgets hold, and the cost is what was supplied" (
  recipe: Recipe,
  seed: Int,
  grants: List<(Sixths, Sixths)>,
) {
  coin = coin_of(recipe) else return
  var run = coin.start(), supplier = Supplier { rng: random.new(seed) }
  for (flips, fair_bits) in grants {
    start = supplier.asked.size
    var budget = Budget { flips, fair_bits }
    _ = run.resume(edit budget, request => supplier.draw(request))
    drawn = supplier.asked[start..]
    expect budget.flips == flips - flips_in(drawn)
    expect budget.fair_bits == fair_bits - (drawn.size - flips_in(drawn))
  }

  expect run.cost.flips_of("p") == supplier.asked.count(request => request == :flip("p"))
  expect run.cost.flips_of("q") == supplier.asked.count(request => request == :flip("q"))
  expect run.cost.fair_bits == supplier.asked.count(request => request == :fair_bit)

  // A second run gets the same draws one by one, with no budget.
  var plain = coin.start(), again = Supplier { rng: random.new(seed) }
  for request in supplier.asked { plain.answer(request, again.draw(request)) }
  expect plain.status() == run.status() and plain.machine == run.machine
}
