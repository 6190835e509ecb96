// A known chance, and how fair bits settle it. A plan and a run hold one as a Threshold.

import big { Integer, Nat }
import ./fraction { Fraction }
import ./rational { Rational, certainty, mix, ratio }

// The chance of heads is `heads` out of `total`.
pub type Chance { pub readonly heads: Nat, pub readonly total: Nat }
  claim @total.value() > 0 and @heads.value() <= @total.value()

pub spec fn Chance.value(self) -> Rational {
  claim result.is_chance() by { rational.ratio_is_chance(@heads.value(), @total.value()) }

  ratio(@heads.value(), @total.value())
}

// Returns none for a fraction outside 0 to 1.
pub fn Chance.of(value: Fraction) -> Chance? {
  claim (result is not none) == value.is_chance()
  claim if result is some(chance) { value.is_ratio(chance.heads.value(), chance.total.value()) }
  claim if result is some(chance) { chance.value() == value.value() }

  if value.numerator.compare(Integer.from_int(0)) < 0 { return none }
  if value.numerator.compare(value.denominator) > 0 { return none }
  Chance { heads: value.numerator.magnitude, total: value.denominator.magnitude }
}

pub fn Chance.out_of(take heads: Nat, take total: Nat) -> Chance {
  require not total.is_zero() and heads.compare(total) <= 0

  Chance { heads, total }
}

// Returns the chance whose odds are `heads` to `tails`.
pub fn Chance.from_odds(heads: Nat, tails: Nat) -> Chance {
  require not (heads.is_zero() and tails.is_zero())

  Chance { heads, total: heads.add(tails) }
}

pub fn Chance.certain(is_heads: Bool) -> Chance {
  Chance { heads: Nat.from_u64(if is_heads { 1 } else { 0 }), total: Nat.from_u64(1) }
}

// Returns true if the chance is 1, false if it's 0, and none if it's in between.
pub fn Chance.certain_side(self) -> Bool? {
  claim (result == true) == (@heads.value() == @total.value())
  claim (result == false) == (@heads.value() == 0)
  claim if result is some(side) { @value() == certainty(side) } by {
    rational.same_ratio(@heads.value(), @total.value(), 1, 1)
  }

  if @heads.is_zero() { false } else if @heads.compare(@total) == 0 { true } else { none }
}

// Returns the chance of heads that's left once one more fair bit is known.
//
// The bits are the binary digits of a number that's uniform from 0 to 1, and the coin lands heads
// if that number is below the chance. Each bit picks one half of the range, and the result is the
// part of that half that's below the chance.
pub fn Chance.after_bit(self, bit: Bool) -> Chance {
  claim result.value() == value_after(@heads.value(), @total.value(), bit)
  claim result.total.value() == @total.value()

  doubled = @heads.add(@heads)
  heads = match doubled.checked_sub(@total) {
    some(excess) => if bit { excess } else { @total }
    none => if bit { Nat.zero() } else { doubled }
  }

  Chance { heads, total: @total }
}

// What a fair bit leaves of the chance heads/total. A Chance and a Threshold both keep to this.
pub spec fn value_after(heads: Int, total: Int, bit: Bool) -> Rational {
  require total > 0

  ratio(if bit { max(2 * heads - total, 0) } else { min(2 * heads, total) }, total)
}

// The two values of a bit leave chances whose average is exactly the chance before it.
pub proof fn a_fair_bit_keeps_the_chance(heads: Int, total: Int) {
  require total > 0
  claim ratio(heads, total)
    == mix(ratio(1, 2), value_after(heads, total, true), value_after(heads, total, false))

  (high, low) = (max(2 * heads - total, 0), min(2 * heads, total))
  rational.mix_of_ratios(1, 2, high, total, low, total)
  rational.same_ratio(heads, total, high * total + low * total, 2 * total * total)
}
