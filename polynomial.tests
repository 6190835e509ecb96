import ./coins { fraction }

// Returns the Bernstein coefficients as text, or "none".
fn converted(numerators: [Int], denominator: Int, max_degree: Int = 100) -> Text {
  coefficients = numerators.map(numerator => fraction(numerator, denominator))
  chances = Polynomial.new(coefficients).as_chances(max_degree) else return "none"
  chances.map(chance => "{chance}").join(" ")
}

expect converted([0, 0, 3, -2], 1) == "0 0 1 1"
expect converted([1, -1, 0, 0], 2) == "1/2 0"
expect converted([0, 0], 1) == "0"
expect converted([3], 2) == "none" and converted([0, 2], 1) == "none"

// 3p(1 - p) has the coefficient 3/2 at degree 2.
expect converted([0, 3, -3], 1) == "0 1 1 0"
expect converted([0, 3, -3], 1, max_degree: 2) == "none"

test "the degree is raised no further than it has to be" {
  // For an odd n, the largest coefficient of cp(1 - p) is c(n + 1) / 4n, which is 1 for this c.
  n = 2 * each(1..40) + 1
  coefficients = [0, 4 * n, -4 * n].map(numerator => fraction(numerator, n + 1))
  polynomial = Polynomial.new(coefficients)
  expect polynomial.as_chances(each(n, Int.max_value()))?.size == n + 1
  expect polynomial.as_chances(n - 1) is none
}

test "counting roots and raising the degree agree on which small cubics are suitable" {
  coefficients = [each(0..=2), each(-4..=8), each(-8..=4), each(-2..=2)].map(n => fraction(n, 2))
  polynomial = Polynomial.new(coefficients)
  expect (polynomial.range() == :suitable) == (polynomial.as_chances(500) is not none)
}
