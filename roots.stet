// Decides exactly how a polynomial behaves strictly between 0 and 1. Halving that range settles all
// but the close calls, and Sturm's theorem, which is far slower for a long one, settles those.
//
// A polynomial here is its whole-number coefficients, with the constant term first and no 0 at the
// end. The zero polynomial is empty.

import big { Integer, Nat }
import ./fraction { divide_exactly }

pub type Lowest = positive | zero | negative

// Returns the sign of the lowest value that the polynomial takes strictly between 0 and 1.
pub fn lowest(polynomial: [Integer]) -> Lowest {
  require polynomial.last() is some(top) and not top.is_zero()

  lowest_by_halves(polynomial, max_halvings) else lowest_by_roots(polynomial)
}

// This only affects speed. Halving would never end at a root such as 1/3 that only touches 0.
const max_halvings = 20

// Returns none if it comes to a part of the range that's still unsettled after these halvings.
fn lowest_by_halves(polynomial: [Integer], halvings: Int) -> Lowest? {
  decreases halvings

  // These are positive multiples of its Bernstein coefficients, from the last to the first.
  form = shifted(polynomial.reversed())
  if form.all(term => not term.negative) { return :positive }
  if form[0].negative or form[form.size - 1].negative { return :negative }
  if halvings <= 0 { return none }

  // Each half is stretched over the whole range, as a positive multiple of f(p/2) or f((p + 1)/2).
  left = List.filled_by(polynomial.size, j => polynomial[j].shl(polynomial.size - 1 - j))
  right = shifted(left)
  var found: Lowest = if right[0].is_zero() { :zero } else { :positive }
  for half in [left, right] {
    // allow(deep-input): it goes no deeper than max_halvings
    match try lowest_by_halves(half, halvings - 1) {
      :negative => return :negative
      :zero => found = :zero
      :positive => {}
    }
  }

  found
}

// Returns f(p + 1).
fn shifted(polynomial: [Integer]) -> List<Integer> {
  var terms = copy polynomial
  for start in 0..terms.size {
    for j in reverse start..terms.size - 1 { terms[j] = terms[j].add(terms[j + 1]) }
  }

  terms
}

fn lowest_by_roots(polynomial: [Integer]) -> Lowest {
  inner = without_roots_at_ends(polynomial)
  if inner[0].negative { return :negative }
  roots = count_roots(inner)
  if roots.crossings > 0 { :negative } else if roots.distinct > 0 { :zero } else { :positive }
}

// Divides out every factor of p and of 1 - p, which changes no sign between 0 and 1.
fn without_roots_at_ends(polynomial: [Integer]) -> List<Integer> {
  start = polynomial.find_where(term => not term.is_zero()) else panic("the last term isn't 0")
  var rest = copy polynomial[start..]
  while at_one(rest).is_zero() {
    decreases rest.size

    // The quotient's coefficients are the running totals.
    for j in 1..rest.size { rest[j] = rest[j].add(rest[j - 1]) }
    _ = rest.pop() else panic("the quotient is never the zero polynomial")
  }

  rest
}

// `crossings` counts the roots at which the sign changes.
type Roots { distinct: Int, crossings: Int }

// Counts the roots between 0 and 1 of a polynomial that has none at 0 or 1.
fn count_roots(polynomial: [Integer]) -> Roots {
  // A chain ends with a polynomial that has each root one time fewer. So a root that's repeated m
  // times is counted in the first m passes, and with alternating signs it adds 1 just if m is odd.
  var counts = List<Int>(), rest = copy polynomial
  while rest.size > 1 {
    chain = sturm_chain(rest)
    counts.push(
      sign_changes(chain.map(link => link[0])) - sign_changes(chain.map(link => at_one(link)))
    )
    rest = chain[chain.size - 1]
  }

  var crossings = 0
  for count in reverse counts { crossings = count - crossings }
  Roots { distinct: counts.first() else 0, crossings }
}

fn sturm_chain(polynomial: [Integer]) -> List<List<Integer>> {
  var chain: List<List<Integer>> = [primitive(polynomial), primitive(derivative(polynomial))]
  loop {
    rest = remainder(chain[chain.size - 2], chain[chain.size - 1])
    if rest.is_empty() { return chain }
    chain.push(primitive(rest).map(term => term.neg()))
  }
}

fn sign_changes(values: [Integer]) -> Int {
  nonzero = values.filter(value => not value.is_zero())
  var changes = 0
  for i in 1..nonzero.size {
    if nonzero[i].negative != nonzero[i - 1].negative { changes += 1 }
  }

  changes
}

fn at_one(polynomial: [Integer]) -> Integer {
  var sum = Integer.from_int(0)
  for term in polynomial { sum = sum.add(term) }
  sum
}

fn derivative(polynomial: [Integer]) -> List<Integer> {
  List.filled_by(polynomial.size - 1, j => polynomial[j + 1].mul_int(j + 1))
}

// Returns a positive multiple of the remainder, which keeps its signs and needs no fractions.
fn remainder(dividend: [Integer], divisor: [Integer]) -> List<Integer> {
  lead = divisor[divisor.size - 1]
  var rest = copy dividend
  while rest.size >= divisor.size {
    shift = rest.size - divisor.size
    factor = rest[rest.size - 1].mul_int(lead.sign())
    rest = rest.map(term => term.mul(lead.abs()))
    for j, term in divisor { rest[shift + j] = rest[shift + j].sub(term.mul(factor)) }
    while rest.last() is some(top) and top.is_zero() { _ = rest.pop() }
  }

  rest
}

// Divides out the coefficients' common factor. Without this, their length doubles with each link.
fn primitive(polynomial: [Integer]) -> List<Integer> {
  var common = Nat.zero()
  for term in polynomial { common = common.gcd(term.magnitude) }
  factor = common.to_integer()
  polynomial.map(term => divide_exactly(term, factor))
}
