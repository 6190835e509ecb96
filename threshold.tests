import random
import ./coins { Cost, Fraction, Outcome }

fn two_to(n: Size) -> Nat { Nat.from_u64(1).shl(n) }

// Follows the bits that leave a chance unsettled, and tries the other bit at each place.
fn expect_same_bits(start: Chance) {
  var chance = start, threshold = Threshold.new(start)
  for _ in 0..400 {
    found = threshold.to_chance()
    expect found.heads.mul(chance.total) == chance.heads.mul(found.total)
    for bit in [true, false] {
      expect threshold.after_bit(bit).certain_side() == chance.after_bit(bit).certain_side()
    }

    digit = chance.after_bit(false).certain_side() is not none
    chance = chance.after_bit(digit)
    threshold = threshold.after_bit(digit)
  }
}

test "a long chance takes the bits that it would with no digits worked out ahead" (seed: Int) {
  var rng = random.new(seed)
  odds = List.filled_by(2, _ => Nat.from_u64(u64(2 + rng.below(9))).pow(rng.below(200)))
  expect_same_bits(Chance.from_odds(odds[0], odds[1]))
  expect_same_bits(Chance.from_odds(odds[0].add(odds[1]), odds[1]))
}

test "a long chance takes the same bits wherever its digits end, or all but end" {
  (places, total) = (each(0, 1, 31, 32, 33, 64, 65, 300), two_to(300))
  heads = total.shr(places)
  other = each(heads, heads.add(two_to(0)), total.checked_sub(heads) else panic("it's a part"))
  expect_same_bits(each(Chance.from_odds(heads, other), Chance.from_odds(other, heads)))
}

test "the constant 1/2^300 is settled by its 300th fair bit, if those before it are false" {
  last_bit = each(false, true)
  var run = coins.constant(Fraction.of(two_to(0).to_integer(), two_to(300).to_integer())).start()
  for bit in List.filled(299, false) + [last_bit] { run.answer(:fair_bit, bit) }
  expect run.status() == :landed(Outcome { is_heads: not last_bit, cost: Cost { fair_bits: 300 } })
}
