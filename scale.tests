// Describes large coins, to see that the memory and time that takes keep in step with their size.

import sim
import ./coins { Coin, Fraction, fraction }

fn p() -> Coin { coins.source("p") }

fn bytes_per_part(weights: [Fraction]) -> Int {
  parts = weights.map(weight => (weight, p()))
  sim.bytes_allocated(() => { _ = coins.mixture(parts) }) / parts.size
}

test "a mixture of 1/2, 1/6, 1/12 and so on takes little memory for each part" {
  size = 10_000
  weights = List.filled_by(size - 1, k => fraction(1, (k + 1) * (k + 2))) + [fraction(1, size)]
  expect bytes_per_part(weights) < 4000
}
