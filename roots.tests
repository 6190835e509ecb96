fn lowest_of(terms: [Int]) -> Lowest { checked_lowest(terms.map(term => Integer.from_int(term))) }

// Halving settles most polynomials, so this tries counting roots on each of them too.
fn checked_lowest(polynomial: [Integer]) -> Lowest {
  found = lowest(polynomial)
  expect lowest_by_roots(polynomial) == found
  found
}

expect lowest_of([0, 0, 1, -1]) == :positive
expect lowest_of([0, -1, 1]) == :negative

// (2p^2 - 1)^2 touches 0 at an irrational point.
expect lowest_of([1, 0, -4, 0, 4]) == :zero

// (10^9 p - 1)^2, and the same moved up and down by 1.
expect lowest_of([1, -2_000_000_000, 10.pow(18)]) == :zero
expect lowest_of([2, -2_000_000_000, 10.pow(18)]) == :positive
expect lowest_of([0, -2_000_000_000, 10.pow(18)]) == :negative

type Root = Int where -1 <= it <= 5

test "a polynomial that's built from its roots is judged by them" (
  roots: List<Root>,
  is_negated: Bool,
  has_complex_roots: Bool,
) {
  // Halving comes to every quarter, but to only one of the sixths.
  parts = each(4, 6)

  // Each factor is parts * p - root, and 8p^2 - 8p + 3 is always positive.
  start: List<Int> = if has_complex_roots { [3, -8, 8] } else { [1] }
  var terms = start.map(term => Integer.from_int(if is_negated { -term } else { term }))
  for root in roots {
    raised = [Integer.from_int(0)] + terms.map(term => term.mul_int(parts))
    terms = List.filled_by(raised.size, j => {
      if j < terms.size { raised[j].sub(terms[j].mul_int(root)) } else { raised[j] }
    })
  }

  // The sign between two roots depends on how many are above it.
  gaps = List.filled_by(parts, gap => gap)
  dips = gaps.any(gap => (roots.count(root => root > gap) % 2 == 1) != is_negated)
  touches = roots.any(root => 0 < root < parts)
  expect checked_lowest(terms) == if dips { :negative } else if touches { :zero } else { :positive }
}

test "halving and counting roots agree on any polynomial" (lower: List<i8>, top: i8) {
  if top == 0 { return }
  _ = lowest_of(lower.first_items(12).map(term => Int(term)) + [Int(top)])
}
