// Finds a coin's true chance with no sampling, by following every way that its draws can fall.

import big { Integer }
import ./coins { Coin, Fraction }
import ./helpers { Tenths }
import ./machine { Machine }

// The true chance is from `low` to `high`, out of `whole`.
pub data Bounds { low: i128, high: i128, whole: i128 }

// A path's weight is its chance out of 2^bits, rounded down, so the weights of the paths that land
// each way can only fall short of the truth. A path is dropped once its weight is 0, and paths that
// reach the same state are merged, so that a loop doesn't multiply them. Paths that are still
// going after `max_draws` only widen the bounds.
pub fn bounds(coin: Coin, p: Tenths, q: Tenths, bits: Int, max_draws: Int) -> Bounds {
  whole = i128(1) << bits
  var found = Bounds { low: 0, high: whole, whole }
  var paths = Map.of_pairs([(coin.start().machine, whole)])
  for _ in 0..=max_draws {
    var next = Map<Machine, i128>()
    for machine, weight in paths {
      if machine.position is :landed(is_heads) {
        if is_heads { found.low += weight } else { found.high -= weight }
        continue
      }

      tenths = match machine.position {
        :flipping("p") => p
        :flipping(_) => q
        else => 5
      }

      for (draw, share) in [(true, weight * tenths / 10), (false, weight * (10 - tenths) / 10)] {
        if share == 0 { continue }
        var after = copy machine
        after.feed(draw)
        next.get_or_insert(after, 0) += share
      }
    }

    paths = next
  }

  found
}

// Whether a coin's chance is this one to 24 decimal places, if p is 3/10 and q is 8/10.
pub fn has_chance(coin: Coin, expected: Fraction) -> Bool {
  found = bounds(coin, p: 3, q: 8, bits: 100, max_draws: 2000)
  scaled = expected.numerator.mul(Integer.from_i128(found.whole))
  found.high - found.low < found.whole / i128(1_000_000_000_000) / 1_000_000_000_000
    and Integer.from_i128(found.low).mul(expected.denominator).compare(scaled) <= 0
    and Integer.from_i128(found.high).mul(expected.denominator).compare(scaled) >= 0
}
