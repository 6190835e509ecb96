// Exact fractions of any size, which are what every coefficient is given as.

import big { Integer }
import ./rational { Rational, ratio }

// A fraction is kept in lowest terms, so `==` compares values.
pub type Fraction { pub readonly numerator: Integer, pub readonly denominator: Integer }
  claim @denominator.value() > 0

pub Fraction is Equal

pub Fraction is Shown {
  fn text(self) -> Text {
    if @denominator.to_int() == 1 { "{@numerator}" } else { "{@numerator}/{@denominator}" }
  }
}

pub data ZeroDenominator {}

pub ZeroDenominator is Shown {
  fn text(self) -> Text { "a fraction's denominator can't be 0" }
}

// Returns the fraction of two whole numbers of any size.
pub fn Fraction.of(numerator: Integer, denominator: Integer) -> Fraction fails ZeroDenominator {
  claim fails == (denominator.value() == 0)
  claim if succeeds { result.is_ratio(numerator.value(), denominator.value()) }

  if denominator.is_zero() { fail ZeroDenominator {} }
  if denominator.negative {
    reduced(numerator.neg(), denominator.neg())
  } else {
    reduced(numerator, denominator)
  }
}

internal fn zero() -> Fraction {
  Fraction { numerator: Integer.from_int(0), denominator: Integer.from_int(1) }
}

internal fn one() -> Fraction {
  Fraction { numerator: Integer.from_int(1), denominator: Integer.from_int(1) }
}

internal fn Fraction.plus(self, other: Fraction) -> Fraction {
  claim result.value() == @value().plus(other.value()) by {
    rational.plus_of_ratios(
      @numerator.value(),
      @denominator.value(),
      other.numerator.value(),
      other.denominator.value(),
    )
  }

  reduced(
    @numerator.mul(other.denominator).add(other.numerator.mul(@denominator)),
    @denominator.mul(other.denominator),
  )
}

internal fn Fraction.times(self, other: Fraction) -> Fraction {
  claim result.value() == @value().times(other.value()) by {
    rational.times_of_ratios(
      @numerator.value(),
      @denominator.value(),
      other.numerator.value(),
      other.denominator.value(),
    )
  }

  reduced(@numerator.mul(other.numerator), @denominator.mul(other.denominator))
}

internal fn Fraction.is_at_most(self, other: Fraction) -> Bool {
  claim result == @value().is_at_most(other.value()) by {
    rational.order_of_ratios(
      @numerator.value(),
      @denominator.value(),
      other.numerator.value(),
      other.denominator.value(),
    )
  }

  @numerator.mul(other.denominator).compare(other.numerator.mul(@denominator)) <= 0
}

// It adds half by half, since a running total can be as long as the whole list.
internal fn sum(values: [Fraction]) -> Fraction {
  decreases values.size
  claim result.value() == rational.sum(values_of(values)) by {
    rational.sum_by_halves(values_of(values))
  }

  match values {
    [] => zero()
    [only] => only
    else => sum(values[..values.size / 2]).plus(sum(values[values.size / 2..]))
  }
}

// Several fractions, written over one denominator.
internal data Scaled { numerators: List<Integer>, denominator: Integer }

internal fn over_one_denominator(values: [Fraction]) -> Scaled {
  claim result.denominator.value() > 0 and result.numerators.size == values.size
  claim every i, value in values {
    value.is_ratio(result.numerators[i].value(), result.denominator.value())
  }

  var denominator = Integer.from_int(1)
  for value in values {
    // This multiplies by just the factors that are still missing.
    denominator = denominator.mul(reduced(denominator, value.denominator).denominator)
  }

  numerators =
    values.map(value => value.numerator.mul(divide_exactly(denominator, value.denominator)))
  Scaled { numerators, denominator }
}

internal fn reduced(numerator: Integer, denominator: Integer) -> Fraction {
  proved require denominator.value() > 0
  claim result.is_ratio(numerator.value(), denominator.value())
  claim result.value() == ratio(numerator.value(), denominator.value()) by {
    rational.same_ratio(
      result.numerator.value(),
      result.denominator.value(),
      numerator.value(),
      denominator.value(),
    )
  }

  common = numerator.magnitude.gcd(denominator.magnitude).to_integer()
  Fraction {
    numerator: divide_exactly(numerator, common),
    denominator: divide_exactly(denominator, common),
  }
}

// Divides a number by one of its factors.
internal fn divide_exactly(multiple: Integer, factor: Integer) -> Integer {
  claim factor.value() != 0 and result.value() * factor.value() == multiple.value()

  division = multiple.div_rem_floor(factor) else panic("a factor isn't 0")
  if not division.remainder.is_zero() { panic("a factor leaves no remainder") }
  division.quotient
}

pub spec fn Fraction.is_ratio(self, numerator: Int, denominator: Int) -> Bool {
  @numerator.value() * denominator == numerator * @denominator.value()
}

pub spec fn Fraction.is_chance(self) -> Bool { 0 <= @numerator.value() <= @denominator.value() }

pub spec fn Fraction.is_margin(self) -> Bool { 0 < @numerator.value() < @denominator.value() }

pub spec fn Fraction.is_negative(self) -> Bool { @numerator.value() < 0 }

pub spec fn Fraction.is_zero(self) -> Bool { @numerator.value() == 0 }

pub spec fn Fraction.value(self) -> Rational {
  claim result.is_chance() == @is_chance() by {
    rational.ratio_is_chance(@numerator.value(), @denominator.value())
  }

  ratio(@numerator.value(), @denominator.value())
}

pub spec fn values_of(fractions: [Fraction]) -> [Rational] {
  fractions.map(fraction => fraction.value())
}
