// A known chance, in the form that a run compares fair bits with.
//
// Each bit costs a Chance a pass over its numbers, and a long sum's can have a million digits. So a
// long chance has its first binary digits worked out ahead. Nothing is rounded: if the bits match
// all of those, they go on to the exact remainder. Either form takes the same bits.

import big { Nat }
import ./chance as chances { Chance }
import ./rational { Rational, certainty, ratio }

pub type Threshold = short(Chance) | long(Digits)

const places_ahead = 32

type Places = Int where 1 <= it <= places_ahead

// The chance (leading + rest) / 2^places.
pub type Digits { leading: u64, places: Places, rest: Frozen<Chance> }
  claim @leading < u64(1) << @places and @rest.value.certain_side() is none

// Whether a number is too slow to work with at each draw. Below this, avoiding it saves no time.
pub fn is_long(number: Nat) -> Bool { number.bit_length() > 256 }

pub spec fn Threshold.heads(self) -> Int {
  match self {
    :short(chance) => chance.heads.value()
    :long(digits) => Int(digits.leading) * digits.rest.total.value() + digits.rest.heads.value()
  }
}

pub spec fn Threshold.total(self) -> Int {
  claim result > 0 and 0 <= @heads() <= result
  claim if self is :long(_) { 0 < @heads() < result }

  match self {
    :short(chance) => chance.total.value()
    :long(digits) => (1 << digits.places) * digits.rest.total.value()
  }
}

pub spec fn Threshold.value(self) -> Rational {
  claim result.is_chance() by { rational.ratio_is_chance(@heads(), @total()) }

  ratio(@heads(), @total())
}

pub spec fn Threshold.value_after(self, bit: Bool) -> Rational {
  chances.value_after(@heads(), @total(), bit)
}

pub fn Threshold.new(chance: Chance) -> Threshold {
  claim result.heads() * chance.total.value() == chance.heads.value() * result.total()
  claim result.value() == chance.value() by {
    rational.same_ratio(result.heads(), result.total(), chance.heads.value(), chance.total.value())
  }

  claim result.certain_side() == chance.certain_side()

  if not is_long(chance.total) { return :short(chance) }
  scale = Nat.from_u64(1 << places_ahead)
  split = chance.heads.mul(scale).div_rem(chance.total) else panic("a total isn't 0")
  if split.remainder.is_zero() { return :short(Chance.out_of(split.quotient, scale)) }
  :long(Digits {
    leading: split.quotient.to_u64() else panic("a chance is at most 1"),
    places: places_ahead,
    rest: Frozen.of(Chance.out_of(split.remainder, chance.total)),
  })
}

pub fn Threshold.to_chance(self) -> Chance {
  claim result.heads.value() == @heads() and result.total.value() == @total()

  match self {
    :short(chance) => chance
    :long(Digits { leading, places, rest }) => Chance.out_of(
      Nat.from_u64(leading).mul(rest.total).add(rest.heads),
      Nat.from_u64(u64(1) << places).mul(rest.total),
    )
  }
}

// Returns true if the chance is 1, false if it's 0, and none if it's in between.
pub fn Threshold.certain_side(self) -> Bool? {
  claim (result == true) == (@heads() == @total())
  claim (result == false) == (@heads() == 0)
  claim if result is some(side) { @value() == certainty(side) }

  if self is :short(chance) { chance.certain_side() } else { none }
}

// Returns the chance of heads that's left once one more fair bit is known.
pub fn Threshold.after_bit(self, bit: Bool) -> Threshold {
  spec doubled = 2 * @heads()

  claim result.value() == @value_after(bit) by {
    left = if bit { max(doubled - @total(), 0) } else { min(doubled, @total()) }
    rational.same_ratio(result.heads(), result.total(), left, @total())
  }

  // One of the two bits always settles it, so a run takes at most two bits on average for a known
  // chance, however long its numbers are.
  claim if bit == (doubled < @total()) { result.certain_side() == not bit }

  match self {
    :short(chance) => :short(chance.after_bit(bit))
    :long(Digits { leading, places, rest }) => {
      half = u64(1) << (places - 1)
      digit = leading >= half
      if bit != digit { return :short(Chance.certain(digit)) }
      if places == 1 { return Threshold.new(rest.value) }
      :long(Digits {
        leading: if digit { leading - half } else { leading },
        places: places - 1,
        rest,
      })
    }
  }
}
