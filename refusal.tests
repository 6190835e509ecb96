// What a refusal says. When each call is refused is tested along with that call.

// Returns the text of the refusal that describing a coin ends in.
fn reason(describe: fn() -> Coin fails Refusal | ZeroDenominator) -> Text {
  _ = describe() catch Refusal(refusal) { return "{refusal}" }
  panic("it was accepted")
}

test "each refusal of a coin says what's wrong with it" {
  (p, q, zero) = (source("p"), source("q"), constant(fraction(0)))
  expect reason(() => constant(fraction(5, 4))) == "5/4 isn't a chance, since it's outside 0 to 1"
  expect reason(() => p.power(-2)) == "a chance to the power -2 would be above 1"
  expect reason(() => mixture([(fraction(2, 3), p), (fraction(1, 2), q)]))
    == "a mixture's weights add up to 7/6, and not to 1"
  expect reason(() => p.exp_minus(fraction(-1, 9)))
    == "a weight or a rate can't be negative, and -1/9 is"
  expect reason(() => zero.against(zero)) == "this ratio is always 0/0, so it would never land"
  expect reason(() => p.polynomial([])) == "a polynomial needs at least one coefficient"
  expect reason(() => p.polynomial([fraction(0), fraction(4), fraction(-4)]))
    == "this polynomial reaches 0 or 1 while its coin is uncertain, so no method can toss it"
  expect reason(() => p.multiple(fraction(2), margin: fraction(1)))
    == "1 isn't a margin, since it isn't strictly between 0 and 1"
  expect reason(() => constant(fraction(3, 4)).multiple(fraction(2), margin: fraction(1, 5)))
    == "this coin's constants rule out the margin that's promised"
}

test "a refusal names the first bad number" {
  (p, q) = (source("p"), source("q"))
  values = [fraction(1, 2), fraction(5, 4), fraction(-1, 9)]
  expect mixture(values.map(value => (value, p))) fails :not_a_chance(weight)
    and weight == fraction(5, 4)
  expect p.bernstein(values) fails :not_a_chance(coefficient) and coefficient == fraction(5, 4)

  parts = [(fraction(2), constant(fraction(3, 4))), (fraction(-3), p), (fraction(-1, 9), q)]
  expect sum(parts, margin: fraction(1, 5)) fails :negative(negative) and negative == fraction(-3)
}
