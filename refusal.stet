// Why a call is refused, and the checks that refuse it. A `check_` function only tests a number,
// while a `to_` function also converts it to what a plan needs.

part of coins

// Why a description isn't a coin, or a batch of its tosses.
pub type Refusal =
  | not_a_chance(Fraction)
  | negative_exponent(Int)
  | weights_total(Fraction)
  | negative(Fraction)
  | zero_over_zero
  | no_coefficients
  | max_degree_exceeded(Int)
  | leaves_range
  | touches_certainty
  | not_a_margin(Fraction)
  | false_promise
  | negative_tosses(Int)

pub Refusal is Shown {
  fn text(self) -> Text {
    match self {
      :not_a_chance(value) => "{value} isn't a chance, since it's outside 0 to 1"
      :negative_exponent(exponent) => "a chance to the power {exponent} would be above 1"
      :weights_total(total) => "a mixture's weights add up to {total}, and not to 1"
      :negative(value) => "a weight or a rate can't be negative, and {value} is"
      :zero_over_zero => "this ratio is always 0/0, so it would never land"
      :no_coefficients => "a polynomial needs at least one coefficient"
      :max_degree_exceeded(limit) =>
        "this polynomial needs more tosses than max_degree, which is {limit}"
      :leaves_range => "this polynomial is outside 0 to 1 for some chance of its coin"
      :touches_certainty =>
        "this polynomial reaches 0 or 1 while its coin is uncertain, so no method can toss it"
      :not_a_margin(value) => "{value} isn't a margin, since it isn't strictly between 0 and 1"
      :false_promise => "this coin's constants rule out the margin that's promised"
      :negative_tosses(tosses) => "a number of tosses can't be negative, and {tosses} is"
    }
  }
}

fn check_chance(value: Fraction) fails Refusal {
  if Chance.of(value) is none { fail :not_a_chance(value) }
}

fn check_not_negative(value: Fraction) fails Refusal {
  if value.numerator.sign() < 0 { fail :negative(value) }
}

fn check_total(total: Fraction) fails Refusal {
  claim succeeds == (total.value() == rational.one()) by {
    rational.ends_of_ratio(total.numerator.value(), total.denominator.value())
  }

  if total.numerator.compare(total.denominator) != 0 { fail :weights_total(total) }
}

fn check_margin(margin: Fraction) fails Refusal {
  if margin.numerator.sign() <= 0 or margin.numerator.compare(margin.denominator) >= 0 {
    fail :not_a_margin(margin)
  }
}

fn check_room(low: Fraction, margin: Fraction, high: Fraction) fails Refusal {
  if not low.plus(margin).is_at_most(high) { fail :false_promise }
}

fn to_chance(value: Fraction) -> Chance fails Refusal {
  Chance.of(value) else fail :not_a_chance(value)
}

fn to_chances(values: [Fraction]) -> List<Chance> fails Refusal {
  claim succeeds == every value in values { value.is_chance() }
  claim if succeeds { result.map(chance => chance.value()) == values_of(values) }

  values.map(value => to_chance(value))
}

fn to_count(exponent: Int) -> Nat fails Refusal {
  claim fails == (exponent < 0)
  claim if succeeds { result.value() == exponent }

  Nat.from_u64(u64.of(exponent) else fail :negative_exponent(exponent))
}
