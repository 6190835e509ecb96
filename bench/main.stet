// Tosses the largest sums and products in a built program, and checks their odds, flips and times.

import coins { Budget, Coin, Fraction, fraction }
import random

// What a batch took. `heads` and `flips` are for each toss, on average.
data Sample { heads: F64, flips: F64, time: Duration }

// Every source has the chance 3/10.
fn sample(coin: Coin, tosses: Int) -> Sample {
  start = Clock.monotonic()
  var rng = random.new(1), batch = coin.start_batch(tosses)
  var budget = Budget { flips: Int.max_value(), fair_bits: Int.max_value() }
  batch.resume(edit budget, request => rng.below(10) < if request is :fair_bit { 5 } else { 3 })
  Sample {
    heads: F64(batch.heads) / F64(tosses),
    flips: F64(batch.cost().total_flips()) / F64(tosses),
    time: Clock.monotonic() - start,
  }
}

fn check(holds: Bool, problem: Str) {
  if not holds { panic("{problem}") }
}

fn sum_of(weights: [Fraction]) -> Coin {
  coins.sum(List.filled_by(weights.size, k => (weights[k], coins.source("s{k}"))), fraction(1, 10))
}

// Each weight is 1 over its denominator.
fn check_sum(denominators: [Int], tosses: Int, chance: F64, max_flips: F64) {
  start = Clock.monotonic()
  exact = sample(sum_of(denominators.map(d => fraction(1, d))), tosses)
  time = Clock.monotonic() - start
  rounded = sample(sum_of(denominators.map(d => fraction(10.pow(18) / d, 10.pow(18)))), tosses)
  check(time < 10s, "a sum took {time} to describe and toss")
  check(exact.time <= rounded.time * 5, "a sum took {exact.time}, and {rounded.time} rounded")
  check(exact.flips <= max_flips, "a sum took {exact.flips} flips a toss")

  // This is four standard deviations, and the seed is fixed.
  error = 4.0 * (chance * (1.0 - chance) / F64(tosses)).sqrt()
  check((exact.heads - chance).abs() < error, "a sum of {chance} came to {exact.heads}")
}

fn check_product(size: Int, is_forward: Bool) {
  start = Clock.monotonic()
  factors = List.filled_by(size, k => coins.source("s{k}"))
  var coin = coins.product([])
  for k in 0..size {
    coin = if is_forward { coin.times(factors[k]) } else { factors[size - 1 - k].times(coin) }
  }

  _ = sample(coin, 10_000)
  time = Clock.monotonic() - start
  check(time < 2s, "a product took {time} to describe and toss")

  (chained, listed) = (sample(coin, 2_000_000).time, sample(coins.product(factors), 2_000_000).time)
  check(chained <= listed * 10, "a product took {chained}, and {listed} as a list")
}

fn main() {
  check_sum(List.filled_by(100_000, k => (k + 1) * (k + 1)), 10_000, 0.493477, max_flips: 164.5)
  check_sum(List.filled_by(10_000, k => 1 + k * k), 10_000, 0.622972, max_flips: 207.7)
  check_sum(List.filled_by(10_000, k => 3 + 3 * k * k), 1_000_000, 0.207657, max_flips: 1.0)
  for size in [1000, 100_000] {
    check_product(size, is_forward: true)
    check_product(size, is_forward: false)
  }
}
