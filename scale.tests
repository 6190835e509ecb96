// Describes large coins, to see that the memory and time that takes keep in step with their size.
// A long batch takes no more memory than a short one, and long numbers add little to a toss.

import big { Integer }
import random
import sim
import tasks
import ./coins { Budget, Coin, Fraction, fraction }
import ./helpers { At, p }

fn bytes_per_part(weights: [Fraction]) -> Int {
  parts = weights.map(weight => (weight, p()))
  sim.bytes_allocated(() => { _ = coins.mixture(parts) }) / parts.size
}

test "a mixture of 1/2, 1/6, 1/12 and so on takes little memory for each part" {
  size = 10_000
  weights = List.filled_by(size - 1, k => fraction(1, (k + 1) * (k + 2))) + [fraction(1, size)]
  expect bytes_per_part(weights) < 4000
}

test "a sum of constants with many denominators takes little memory for each part" {
  parts = List.filled_by(10_000, k => {
    (fraction(k + 2), coins.constant(fraction(1, (k + 1) * (k + 2) * (k + 2))))
  })

  expect sim.bytes_allocated(() => { _ = coins.sum(parts, fraction(1, 10_001)) }) / parts.size
    < 8000
  expect coins.sum(parts, fraction(1, 10_000)) fails :false_promise
}

type Digits = Int where 1 <= it <= 14

test "any mixture of groups takes memory in step with its size" (seed: Int, digits: Digits) {
  set_time_limit(120s)

  // Each group has the same weight, which it splits in two by a fraction of its own.
  var rng = random.new(seed), costs = List<Int>()
  for groups in [16, 512] {
    var weights = List<Fraction>()
    for _ in 0..groups {
      whole = 2 + rng.below(10.pow(digits))
      part = 1 + rng.below(whole - 1)
      weights.extend([fraction(part, whole * groups), fraction(whole - part, whole * groups)])
    }

    costs.push(bytes_per_part(weights))
  }

  expect costs[1] < 2 * costs[0]
}

test "a long series that adds up to more than 1 is refused promptly" {
  expect p().polynomial(List.filled_by(401, j => fraction(1, j + 2))) fails :leaves_range
}

type Percent = Int where 1 <= it <= 99

// Each step of big arithmetic allocates its result, so the bytes measure the work on any machine.
test "the work of judging a polynomial grows more slowly than its length to the fourth" (
  seed: Int,
  center: Percent,
  dips: Bool,
  is_upside_down: Bool,
) {
  set_time_limit(120s)

  // (p - center)^2, moved up or down by a hundredth, and then terms that are too small to matter.
  bowl = [center * center + if dips { -100 } else { 100 }, -200 * center, 10_000]
  start = if is_upside_down { [10_000 - bowl[0], -bowl[1], -bowl[2]] } else { bowl }
  var rng = random.new(seed), costs = List<Int>()
  for size in [12, 48] {
    var terms = start.map(n => fraction(n, 10_000))
    while terms.size < size {
      terms.push(fraction(2 * rng.below(2) - 1, 10.pow(8) + rng.below(10.pow(8))))
    }

    costs.push(sim.bytes_allocated(() => {
      if dips {
        expect p().polynomial(terms) fails :leaves_range
      } else {
        _ = p().polynomial(terms)
      }
    }))
  }

  expect costs[1] < 4.pow(4) * costs[0]
}

test "a long batch fits in less memory than a byte for each toss" {
  tosses = 200_000
  heads = tasks.isolated(limits: tasks.Limits { memory: tosses / 2 }, () => {
    var batch = p().times(p()).start_batch(tosses)
    var budget = Budget { flips: 2 * tosses, fair_bits: 0 }
    batch.resume(edit budget, _ => true)
    batch.heads
  })

  expect heads == tosses
}

const at = At { p: 0.3 }

// Each step of big arithmetic allocates its result, so this measures the work of 100 tosses.
fn bytes_to_toss(coin: Coin) -> Int {
  var rng = random.new(1)
  sim.bytes_allocated(() => {
    for _ in 0..100 { _ = coin.toss(request => at.draw(edit rng, request)) }
  })
}

test "a long sum with exact weights is about as cheap to toss as its rounded twin" {
  (divisor, places) = (each(1, 3), 10.pow(18))
  denominators = List.filled_by(1000, k => divisor * (1 + k * k))
  exact = denominators.map(d => (fraction(1, d), p()))
  rounded = denominators.map(d => (fraction(places / d, places), p()))
  expect bytes_to_toss(coins.sum(exact, fraction(1, 10)))
    < 2 * bytes_to_toss(coins.sum(rounded, fraction(1, 10)))
}

// The work for 1,000 flips, which depends less on luck than that for a few long tosses.
fn bytes_for_flips(coin: Coin) -> Int {
  var rng = random.new(1), batch = coin.start_batch(Int.max_value())
  var budget = Budget { flips: 1000, fair_bits: Int.max_value() }
  sim.bytes_allocated(() => batch.resume(edit budget, request => at.draw(edit rng, request)))
}

type Place = Int where 0 <= it < 500
type Places = List<Place> where it.size <= 4

test "a sum whose weights nearly all round to 0 is about as cheap to toss as its rounded twin" (
  places: Places,
) {
  set_time_limit(120s)
  tiny = Fraction.of(Integer.from_int(1), Integer.from_int(10).pow(20))
  var exact = List.filled(500, (tiny, p())), rounded = List.filled(500, (fraction(0), p()))
  for place in places + [Place(0)] {
    exact[place].0 = fraction(2, 5)
    rounded[place].0 = fraction(2, 5)
  }

  expect bytes_for_flips(coins.sum(exact, fraction(2, 5)))
    < 2 * bytes_for_flips(coins.sum(rounded, fraction(2, 5)))
}

// The places where a coin can be given a fraction.
type Role =
  | constant
  | mixture
  | against
  | scale_odds
  | exp_minus
  | bernstein
  | polynomial
  | light_sum
  | heavy_sum
  | multiple
  | minus
  | divided_by

// The fraction is just above this many tenths, and its denominator has this many digits.
fn Role.coin(self, tenths: Int, digits: Size) -> Coin {
  excess = Fraction.of(Integer.from_int(3).pow(digits), Integer.from_int(10).pow(digits))
  x = fraction(tenths, 10).plus(excess)
  (one, c) = (fraction(1), coins.constant(x))
  rest = one.plus(x.times(fraction(-1)))
  match self {
    :constant => c
    :mixture => coins.mixture([(x, p()), (rest, c)])
    :against => p().against(p(), weight: x)
    :scale_odds => p().scale_odds(x)
    :exp_minus => p().exp_minus(one.plus(x))
    :bernstein => p().bernstein([x, rest, x])
    :polynomial => p().polynomial([x, rest])
    :light_sum => coins.sum([(x.times(x), p()), (x.times(rest), p())], margin: x)
    :heavy_sum => coins.sum([(x, p()), (one, p())], margin: x)
    :multiple => p().multiple(one.plus(x), margin: x)
    :minus => p().complement().minus(c.times(p()), margin: x)
    :divided_by => c.times(p()).divided_by(p().complement(), margin: x)
  }
}

test "wherever a long fraction is used, a toss takes little more work than with a short one" {
  set_time_limit(120s)
  (role, tenths) = (each(Role.all), each(2, 5))
  expect bytes_to_toss(role.coin(tenths, digits: 3000))
    < 2 * bytes_to_toss(role.coin(tenths, digits: 9))
}
