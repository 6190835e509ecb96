// Describes large coins, to see that the memory and time that takes keep in step with their size.

import random
import sim
import ./coins { Coin, Fraction, fraction }

fn p() -> Coin { coins.source("p") }

fn bytes_per_part(weights: [Fraction]) -> Int {
  parts = weights.map(weight => (weight, p()))
  sim.bytes_allocated(() => { _ = coins.mixture(parts) }) / parts.size
}

test "a mixture of 1/2, 1/6, 1/12 and so on takes little memory for each part" {
  size = 10_000
  weights = List.filled_by(size - 1, k => fraction(1, (k + 1) * (k + 2))) + [fraction(1, size)]
  expect bytes_per_part(weights) < 4000
}

type Digits = Int where 1 <= it <= 14

test "any mixture of groups takes memory in step with its size" (seed: Int, digits: Digits) {
  set_time_limit(120s)

  // Each group has the same weight, which it splits in two by a fraction of its own.
  var rng = random.new(seed), costs = List<Int>()
  for groups in [16, 512] {
    var weights = List<Fraction>()
    for _ in 0..groups {
      whole = 2 + rng.below(10.pow(digits))
      part = 1 + rng.below(whole - 1)
      weights.extend([fraction(part, whole * groups), fraction(whole - part, whole * groups)])
    }

    costs.push(bytes_per_part(weights))
  }

  expect costs[1] < 2 * costs[0]
}

test "a long series that adds up to more than 1 is refused promptly" {
  expect p().polynomial(List.filled_by(401, j => fraction(1, j + 2))) fails :leaves_range
}
