// Compares generated coins with the formulas that describe them, worked out in floating point.

import ./bounds
import ./coins { Budget, Coin, Cost, Fraction, Request }
import ./helpers { At, NoDraw, Supplier, Tenths }
import ./polynomial { Polynomial }
import ./solve { solve }

type Source = p | q
type Sixths = Int where 0 <= it <= 6
type Exponent = Int where 0 <= it <= 3
type Coefficients = List<Sixths> where 1 <= it.size <= 6

// Each part's weight is its share of their total.
type Parts = List<(Sixths, Operand)> where it.size <= 7 and it.any(part => part.0 > 0)
type Operand = first | second | not_second

// A recipe works on two coins, which start as p and q. `source` and `constant` replace the second,
// `swap` exchanges them, and every other step makes a new first coin from them.
type Step =
  | swap
  | source(Source)
  | constant(Sixths)
  | complement
  | times
  | power(Exponent)
  | choose(Source)
  | mixture(Sixths)
  | wide_mixture(Parts)
  | against(Sixths)
  | scale_odds(Sixths)
  | odds_ratio
  | exp_minus(Sixths)
  | bernstein(Coefficients)
  | polynomial(Coefficients)
  | hump(Sixths)

// The states to explore multiply with each level of nesting.
type ShortRecipe = List<Step> where it.size <= 3
type Recipe = List<Step> where it.size <= 12

// Returns none if the package refuses a ratio as 0/0.
fn coin_of(recipe: [Step]) -> Coin? {
  var a = coins.source("p"), b = coins.source("q")
  for step in recipe {
    match step {
      :swap => swap(edit a, edit b)
      :source(source) => b = coins.source(source.name)
      :constant(n) => b = coins.constant(sixths(n))
      else => a = combined(step, a, b) catch coins.Refusal.zero_over_zero { return none }
    }
  }

  a
}

fn sixths(n: Int) -> Fraction { coins.fraction(n, 6) }

fn combined(step: Step, a: Coin, b: Coin) -> Coin {
  match step {
    :swap | :source(_) | :constant(_) => a
    :complement => a.complement()
    :times => a.times(b)
    :power(n) => a.power(n)
    :choose(source) => a.choose(b, coins.source(source.name))
    :mixture(n) => coins.mixture([(sixths(n), a), (sixths(6 - n), b)])
    :wide_mixture(parts) => {
      total = parts.sum(part => part.0)
      operands = [a, b, b.complement()]
      coins.mixture(parts.map(((n, part)) => (coins.fraction(n, total), operands[Int(part)])))
    }
    :against(n) => a.against(b, weight: sixths(2 * n))
    :scale_odds(n) => a.scale_odds(sixths(2 * n))
    :odds_ratio => a.odds_ratio(b)
    :exp_minus(n) => a.exp_minus(sixths(2 * n))
    :bernstein(ns) => a.bernstein(ns.map(n => sixths(n)))
    :polynomial(ns) => a.polynomial(expanded(ns.map(n => Int(n))).map(n => sixths(n)))
    :hump(n) => a.polynomial([sixths(0), sixths(3 * n), sixths(-3 * n)])
  }
}

// Returns none if any step divides 0 by 0.
fn chance_of(recipe: [Step], p: F64, q: F64) -> F64? {
  var a = p, b = q
  for step in recipe {
    match step {
      :swap => swap(edit a, edit b)
      :source(source) => b = if source == :p { p } else { q }
      :constant(n) => b = F64(n) / 6.0
      :complement => a = 1.0 - a
      :times => a = a * b
      :power(n) => a = a.powi(n)
      :choose(source) => a = a * b + (1.0 - a) * if source == :p { p } else { q }
      :mixture(n) => a = (F64(n) * a + F64(6 - n) * b) / 6.0
      :wide_mixture(parts) => {
        operands = [a, b, 1.0 - b]
        var sum = 0.0
        for (n, part) in parts { sum += F64(n) * operands[Int(part)] }
        a = sum / F64(parts.sum(part => part.0))
      }
      :against(n) => a = try share(F64(n) * a, 3.0 * b)
      :scale_odds(n) => a = try share(F64(n) * a, 3.0 * (1.0 - a))
      :odds_ratio => a = try share(a * (1.0 - b), (1.0 - a) * b)
      :exp_minus(n) => a = (-F64(n) / 3.0 * a).exp()
      :bernstein(ns) | :polynomial(ns) => a = bernstein_at(ns.map(n => Int(n)), a) / 6.0
      :hump(n) => a = F64(n) / 2.0 * a * (1.0 - a)
    }
  }

  a
}

fn binomial(n: Int, k: Int) -> Int {
  var ways = 1
  for i in 0..k { ways = ways * (n - i) / (i + 1) }
  ways
}

fn bernstein_at(coefficients: [Int], p: F64) -> F64 {
  n = coefficients.size - 1
  var sum = 0.0
  for k, b in coefficients {
    sum += F64(b * binomial(n, k)) * p.powi(k) * (1.0 - p).powi(n - k)
  }

  sum
}

// Multiplies a Bernstein form out, and returns its ordinary coefficients.
fn expanded(coefficients: [Int]) -> List<Int> {
  n = coefficients.size - 1
  var terms = List.filled(n + 1, 0)
  for k, b in coefficients {
    for i in 0..=n - k {
      terms[k + i] += b * binomial(n, k) * binomial(n - k, i) * (-1).pow(i)
    }
  }

  terms
}

// The model's own rounding can leave a trace where the true sum is 0.
fn share(x: F64, y: F64) -> F64? {
  if x + y < 1e-12 { none } else { x / (x + y) }
}

fn expect_formula(recipe: [Step], p: Tenths, q: Tenths) {
  expected = chance_of(recipe, F64(p) / 10.0, F64(q) / 10.0) else return
  coin = coin_of(recipe) else panic("a coin that has a chance was refused")
  expect_chance(coin, expected, p, q)
}

fn expect_chance(coin: Coin, expected: F64, p: Tenths, q: Tenths) {
  found = solve(coin, At.tenths(p, q), width: 1e-6, settling: :bit_by_bit)
  expect found.has_chance(expected)
  expect found.high - found.low < 1e-6
}

test "a composed coin has the chance that its formula gives" (
  recipe: ShortRecipe,
  p: Tenths,
  q: Tenths,
) {
  set_time_limit(120s)
  expect_formula(recipe, p, q)
}

test "a coin that nests one kind of step in itself has its formula's chance" {
  set_time_limit(120s)
  step = each(Step.exp_minus(5), :against(5), :odds_ratio, :hump(6), :bernstein([1, 5, 2]))
  expect_formula([step, step, step], 3, 8)
}

test "a ratio of two tiny chances has its formula's chance" {
  step = each(Step.against(1), :odds_ratio)
  expect_formula([:power(3), :power(3), :swap, :power(3), :power(3), step], 1, 2)
}

test "a mixture of many parts has its formula's chance" (parts: Parts, p: Tenths, q: Tenths) {
  expect_formula([:wide_mixture(parts)], p, q)
}

// These may be outside 0 to 1, so the polynomial may need a higher degree, or be unsuitable.
type Overshoot = Int where -3 <= it <= 9
type Overshoots = List<Overshoot> where it.size <= 5

// Returns the lowest of the polynomial's dips between 0 and 1, or 1 if it has none.
fn lowest_dip(form: [Int]) -> F64 {
  values = List.filled_by(601, i => bernstein_at(form, F64(i) / 600.0))
  var lowest = 1.0
  for i in 1..600 {
    if values[i] >= values[i - 1] or values[i] > values[i + 1] { continue }
    var low = F64(i - 1) / 600.0, high = F64(i + 1) / 600.0
    for _ in 0..50 {
      third = (high - low) / 3.0
      if bernstein_at(form, low + third) < bernstein_at(form, high - third) {
        high -= third
      } else {
        low += third
      }
    }

    lowest = min(lowest, bernstein_at(form, low))
  }

  lowest
}

// Returns the Bernstein coefficients of a higher degree.
fn raised(form: [Int], degree: Int) -> List<F64> {
  var row = form.map(b => F64(b))
  for n in form.size..=degree {
    row = List.filled_by(n + 1, k => {
      (F64(k) * (row.get(k - 1) else 0.0) + F64(n - k) * (row.get(k) else 0.0)) / F64(n)
    })
  }

  row
}

// A coin's states grow with the square of its degree, and some of these would need thousands.
const solvable_degree = 150

fn expect_verdict(form: [Int], p: Tenths) {
  margin = min(lowest_dip(form), lowest_dip(form.map(b => 6 - b)))
  coefficients = expanded(form).map(n => sixths(n))
  coin = coins.source("p").polynomial(coefficients, solvable_degree) catch coins.Refusal(refusal) {
    if margin > 1e-12 {
      expect refusal == :max_degree_exceeded(solvable_degree)
      expect raised(form, solvable_degree).any(b => b < 0.0 or b > 6.0)
    } else {
      expect refusal == if margin < -1e-12 { :leaves_range } else { :touches_certainty }
      expect Polynomial.new(coefficients).as_chances(max_degree: 300) is none
    }

    return
  }

  expect margin > 1e-12
  expect_chance(coin, bernstein_at(form, F64(p) / 10.0) / 6.0, p, 0)
}

test "any polynomial either has its chance, or is refused for the right reason" (
  first: Sixths,
  middle: Overshoots,
  last: Sixths,
  p: Tenths,
) {
  set_time_limit(120s)
  expect_verdict([Int(first)] + middle.map(n => Int(n)) + [Int(last)], p)
}

test "a polynomial very close to 0 or 1 has its chance, or is refused for the right reason" {
  expect_verdict(each([5, 0, 1, 7, 7, 5], [1, 5, -1, -3, 5], [6, 3, -1, -3, 6]), 3)
}

test "a polynomial that needs 908 tosses has its chance" {
  set_time_limit(120s)
  form = [5, 0, 1, 7, 7, 5]
  coin = coins.source("p").polynomial(expanded(form).map(n => sixths(n)))
  found = bounds.bounds(coin, p: 3, q: 0, bits: 40, max_draws: 2000)
  (low, high) = (F64(found.low) / F64(found.whole), F64(found.high) / F64(found.whole))
  expect low <= bernstein_at(form, 0.3) / 6.0 <= high and high - low < 1e-6
}

// The ways to hand a coin on, with its chance unchanged.
type Handover =
  | times_one
  | one_times
  | product(Exponent, Exponent)
  | power
  | minus_zero
  | over_one
  | mixture
  | sum

// In the second place is whether the 0 and the 1 are constants, or are simplified from a source.
type Handovers = List<(Handover, Bool)> where it.size <= 4

fn handed_on(n: Sixths, handovers: Handovers) -> Coin {
  var coin = coins.constant(sixths(n))
  for (handover, is_bare) in handovers {
    one = if is_bare { coins.constant(sixths(6)) } else { coins.source("p").power(0) }
    zero = one.complement()
    coin = match handover {
      :times_one => coin.times(one)
      :one_times => one.times(coin)
      :product(ahead, behind) =>
        coins.product(List.filled(ahead, one) + [coin] + List.filled(behind, one))
      :power => coin.power(1)
      :mixture => coins.mixture([(sixths(6), coin)])
      :minus_zero if n > 0 => coin.minus(zero, sixths(1))
      :over_one if n < 6 => coin.divided_by(one, sixths(1))
      :sum if n < 6 => coins.sum([(sixths(6), coin), (sixths(6), zero)], sixths(1))
      // Their own promise would be false.
      :minus_zero | :over_one | :sum => coin
    }
  }

  coin
}

// A promise is made about two coins and some constants. `hidden` is a constant that's tossed, so
// that a promise can't be judged by it.
type Term = first | second | not_first | constant(Sixths, Handovers) | hidden(Sixths)

// A weight is in halves, and a margin in sixtieths.
type Weight = Int where -1 <= it <= 5
type Terms = List<(Weight, Term)> where it.size <= 3
type Promise = multiple(Weight, Term) | sum(Terms) | minus(Term, Term) | divided_by(Term, Term)

fn Term.coin(self, a: Coin, b: Coin) -> Coin {
  match self {
    :first => a
    :second => b
    :not_first => a.complement()
    :constant(n, handovers) => handed_on(n, handovers)
    :hidden(n) => coins.constant(sixths(6 - n)).complement()
  }
}

fn Promise.coin(self, a: Coin, b: Coin, sixtieths: Int) -> Coin {
  margin = coins.fraction(sixtieths, 60)
  match self {
    :multiple(n, term) => term.coin(a, b).multiple(sixths(3 * n), margin)
    :sum(terms) => coins.sum(terms.map(((n, term)) => (sixths(3 * n), term.coin(a, b))), margin)
    :minus(x, y) => x.coin(a, b).minus(y.coin(a, b), margin)
    :divided_by(x, y) => x.coin(a, b).divided_by(y.coin(a, b), margin)
  }
}

// Returns a term's chance in thirtieths, if a promise is judged by it.
fn Term.known(self) -> Int? {
  match self {
    :constant(n, _) => 5 * n
    :hidden(n) if n == 0 or n == 6 => 5 * n
    else => none
  }
}

fn Term.thirtieths(self, p: Tenths, q: Tenths) -> Int {
  match self {
    :first => 3 * p
    :second => 3 * q
    :not_first => 30 - 3 * p
    :constant(n, _) | :hidden(n) => 5 * n
  }
}

fn Promise.terms(self) -> List<(Weight, Term)> {
  match self {
    :multiple(n, term) => [(n, term)]
    :sum(terms) => terms
    :minus(x, y) | :divided_by(x, y) => [(2, x), (2, y)]
  }
}

// The widest margin that's true, if the terms have these chances.
fn Promise.room(self, chances: [Int]) -> Int {
  match self {
    :minus(_, _) => 2 * (chances[0] - chances[1])
    :divided_by(_, _) => 2 * (chances[1] - chances[0])
    else => 60 - List.filled_by(chances.size, i => @terms()[i].0 * chances[i]).sum()
  }
}

// The room is linear in each chance, so it's enough to try each unknown one at 0 and at 1.
fn Promise.can_be_kept(self, margin: Int) -> Bool {
  terms = @terms()
  for ends in 0..1 << terms.size {
    chances = List.filled_by(terms.size, i => terms[i].1.known() else (30 * ((ends >> i) % 2)))
    if @room(chances) >= margin { return true }
  }

  false
}

type Twelfths = Int where -1 <= it <= 13

test "any promise is refused for the right reason, or else accepted" (
  promise: Promise,
  twelfths: Twelfths,
) {
  (a, b, margin) = (coins.source("p"), coins.source("q"), 5 * twelfths)
  if margin <= 0 or margin >= 60 {
    expect promise.coin(a, b, margin) fails :not_a_margin(_)
  } else if promise.terms().any(term => term.0 < 0) {
    expect promise.coin(a, b, margin) fails :negative(_)
  } else if not promise.can_be_kept(margin) {
    expect promise.coin(a, b, margin) fails :false_promise
  } else {
    _ = promise.coin(a, b, margin)
  }
}

// Returns the chance that's described, the limit on its flips, and whether it needs its promise.
fn Promise.expected(self, chances: [Int], m: F64) -> (F64, F64, Bool) {
  match self {
    :minus(x, y) =>
      (F64(chances[0] - chances[1]) / 30.0, 20.0 / m, x.known() != 30 and y.known() != 0)
    :divided_by(x, _) if x.known() == 0 => (0.0, 0.0, false)
    :divided_by(_, y) =>
      (F64(chances[0]) / F64(chances[1]), 21.0 / (m * F64(chances[1]) / 30.0), y.known() != 30)
    else => {
      halves = @terms().filter(term => term.1.known() != 0).sum(term => term.0)
      (F64(60 - @room(chances)) / 60.0, 5.0 * F64(halves) / m, halves > 2)
    }
  }
}

// The margins include the widest that's true, unless that's so small that it's slow to measure.
test "any promise lands, and if it's true or needless, with its chance and within its limit" (
  promise: Promise,
  p: Tenths,
  q: Tenths,
) {
  set_time_limit(120s)
  chances = promise.terms().map(term => term.1.thirtieths(p, q))
  room = promise.room(chances)
  for margin in if room >= 6 { [min(room, 59), 30] } else { [50, 30] } {
    if promise.terms().any(term => term.0 < 0) or not promise.can_be_kept(margin) { continue }
    coin = promise.coin(coins.source("p"), coins.source("q"), margin)
    found = solve(coin, At.tenths(p, q), width: 1e-4)
    (chance, max_flips, needs_promise) = promise.expected(chances, F64(margin) / 60.0)
    if room >= margin or not needs_promise {
      expect found.has_chance(chance)
      expect found.flips <= if needs_promise { max_flips } else { min(max_flips, 1.0 + 1e-12) }
    }
  }
}

fn flips_in(asked: [Request]) -> Int { asked.count(request => request is :flip(_)) }

fn expect_honest_run(coin: Coin, seed: Int, grants: [(Sixths, Sixths)]) {
  var run = coin.start(), supplier = Supplier(At { p: 0.5, q: 0.5 }, seed)
  for (flips, fair_bits) in grants {
    start = supplier.asked.size
    var budget = Budget { flips, fair_bits }
    _ = run.resume(edit budget, request => supplier.draw(request))
    drawn = supplier.asked[start..]
    expect budget.flips == flips - flips_in(drawn)
    expect budget.fair_bits == fair_bits - (drawn.size - flips_in(drawn))
  }

  expect run.cost.flips_of("p") == supplier.asked.count(request => request == :flip("p"))
  expect run.cost.flips_of("q") == supplier.asked.count(request => request == :flip("q"))
  expect run.cost.fair_bits == supplier.asked.count(request => request == :fair_bit)

  // A second run gets the same draws one by one, with no budget.
  var plain = coin.start(), again = Supplier(At { p: 0.5, q: 0.5 }, seed)
  for request in supplier.asked { plain.answer(request, again.draw(request)) }
  expect plain.status() == run.status() and plain.machine == run.machine
}

test "pausing changes nothing, budgets hold, and the cost is what was supplied" (
  recipe: Recipe,
  seed: Int,
  grants: List<(Sixths, Sixths)>,
) {
  expect_honest_run(coin_of(recipe) else return, seed, grants)
}

type Promises = List<(Promise, Twelfths, Step)> where it.size <= 3

test "pauses, budgets and costs hold with promises, true or false, in and around any other step" (
  recipe: ShortRecipe,
  promises: Promises,
  seed: Int,
  grants: List<(Sixths, Sixths)>,
) {
  var coin = coin_of(recipe) else return
  q = coins.source("q")
  for (promise, twelfths, step) in promises {
    coin = combined(step, promise.coin(coin, q, 5 * twelfths), q) catch coins.Refusal { continue }
  }

  expect_honest_run(coin, seed, grants + List.filled(40, (Sixths(3), Sixths(6))))
}

// Makes single tosses until they're done or have had `max_draws`, and returns the counts and cost.
fn single_tosses(
  coin: Coin,
  tosses: Int,
  edit supplier: Supplier,
  max_draws: Int,
) -> (Int, Int, Cost) {
  var sides = List<Bool>()
  for _ in 0..tosses {
    outcome = coin.toss(request => {
      if supplier.asked.size == max_draws { fail NoDraw {} }
      supplier.draw(request)
    }) catch NoDraw {
      break
    }

    sides.push(outcome.is_heads)
  }

  (sides.count(side => side), sides.count(side => not side), supplier.given())
}

// One call of `resume`: its budget, and how many draws succeed before one fails.
type Installment { flips: Sixths, fair_bits: Sixths, fails_after: Sixths? }

test "through any pauses and failures, a batch keeps step with single tosses" (
  recipe: Recipe,
  tosses: Sixths,
  seed: Int,
  installments: List<Installment>,
) {
  coin = coin_of(recipe) else return
  var batch = coin.start_batch(tosses), supplier = Supplier(At { p: 0.5, q: 0.5 }, seed)
  for Installment { flips, fair_bits, fails_after } in installments {
    start = supplier.asked.size
    var budget = Budget { flips, fair_bits }, has_failed = false
    batch.resume(edit budget, request => {
      if fails_after is some(n) and supplier.asked.size == start + n { fail NoDraw {} }
      supplier.draw(request)
    }) catch NoDraw {
      has_failed = true
    }

    drawn = supplier.asked[start..]
    expect budget.flips == flips - flips_in(drawn)
    expect budget.fair_bits == fair_bits - (drawn.size - flips_in(drawn))
    expect batch.to_go == 0 or has_failed or budget.flips == 0 or budget.fair_bits == 0

    var again = Supplier(At { p: 0.5, q: 0.5 }, seed)
    expect (batch.heads, batch.tails, batch.cost())
      == single_tosses(coin, tosses, edit again, max_draws: supplier.asked.size)
    expect again.asked == supplier.asked and batch.heads + batch.tails + batch.to_go == tosses
  }
}
