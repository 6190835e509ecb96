import ./coins { fraction }

expect fraction(6, -4) == fraction(-3, 2)
expect "{fraction(6, -4)} {fraction(0, -5)} {fraction(8, 2)}" == "-3/2 0 4"
expect "{fraction(Int.min_value(), -1)}" == "9223372036854775808"
expect fraction(1, 0) fails ZeroDenominator {}

// No claim covers this, since big's gcd isn't proved.
test "equal fractions are ==, however they're written" (top: i32, bottom: i32, factor: i32) {
  if bottom == 0 or factor == 0 { return }
  huge = Integer.from_int(factor).pow(9)
  scaled = Fraction.of(huge.mul_int(top), huge.mul_int(bottom))
  expect scaled == fraction(top, bottom)
  expect scaled.denominator.to_int() == Int(bottom).abs() / Int(top).gcd(bottom)
}
