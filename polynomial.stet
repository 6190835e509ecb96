// Rewrites a polynomial with Bernstein coefficients that are all chances.
//
// A polynomial has a Bernstein form at every degree from its own upward. Raising the degree by one
// replaces each coefficient with an average of two, so once they're all chances, they stay so.

part proofs/polynomial

import big { Integer }
import ./formula
import ./fraction as fractions { Fraction, values_of }
import ./rational { Rational, ratio, zero }
import ./roots

// The coefficient of p^j is `numerators[j] / denominator`. The last isn't 0, unless it's the only
// one.
pub type Polynomial { numerators: List<Integer>, denominator: Integer }
  claim @denominator.value() > 0 and @numerators.size > 0

pub spec fn Polynomial.coefficients(self) -> [Rational] {
  @numerators.map(numerator => ratio(numerator.value(), @denominator.value()))
}

// The coefficients start with the constant term.
pub fn Polynomial.new(coefficients: [Fraction]) -> Polynomial {
  require coefficients.size > 0
  claim every p: Rational {
    formula.polynomial(result.coefficients(), p) == formula.polynomial(values_of(coefficients), p)
  }

  degree = coefficients.find_last_where(value => not value.numerator.is_zero()) else 0
  scaled = fractions.over_one_denominator(coefficients[..degree + 1])
  polynomial = Polynomial { numerators: scaled.numerators, denominator: scaled.denominator }
  proof {
    values = values_of(coefficients)
    prove every j in 0..=degree { polynomial.coefficients()[j] == values[j] } by {
      rational.same_ratio(
        coefficients[j].numerator.value(),
        coefficients[j].denominator.value(),
        polynomial.numerators[j].value(),
        polynomial.denominator.value(),
      )
    }

    prove polynomial.coefficients() == values[..degree + 1]
    prove every j in degree + 1..values.size { values[j] == zero() }

    prove every p: Rational {
      formula.polynomial(values[..degree + 1], p) == formula.polynomial(values, p)
    } by {
      last_zeros_add_nothing(values, degree + 1, p)
    }
  }

  polynomial
}

fn Polynomial.degree(self) -> Int { @numerators.size - 1 }

// A polynomial is suitable if some degree makes its Bernstein coefficients all chances. Otherwise,
// for some p strictly between 0 and 1, it leaves the range from 0 to 1 or touches one end of it.
pub type Range = suitable | touches | leaves

pub fn Polynomial.range(self) -> Range {
  // This is the quickest test, and it settles the constants.
  if @fits(@degree()) { return :suitable }
  if @degree() == 0 { return :leaves }

  var complement = @numerators.map(numerator => numerator.neg())
  complement[0] = complement[0].add(@denominator)
  match (roots.lowest(@numerators), roots.lowest(complement)) {
    (:negative, _) | (_, :negative) => :leaves
    (:zero, _) | (_, :zero) => :touches
    (:positive, :positive) => :suitable
  }
}

// Returns the Bernstein coefficients of the lowest degree at which they're all chances, or none if
// that would mean raising the degree past `max_degree`.
pub fn Polynomial.as_chances(self, max_degree: Int) -> List<Fraction>? {
  claim if result is some(found) {
    every p: Rational {
      formula.bernstein(values_of(found), p) == formula.polynomial(@coefficients(), p)
    }
  }

  // Double the degree until it's high enough, and then search between the last two.
  var too_low = @degree() - 1, enough = @degree()
  while not @fits(enough) {
    if enough >= max_degree { return none }
    too_low = enough
    enough += min(enough + 1, max_degree - enough)
  }

  while enough - too_low > 1 {
    middle = too_low + (enough - too_low) / 2
    if @fits(middle) { enough = middle } else { too_low = middle }
  }

  form = @form(enough)
  found = List.filled_by(enough + 1, k => fractions.reduced(form.numerator(k), form.denominator))
  proof {
    prove every k in 0..=enough { values_of(found)[k] == form.coefficient(k) }

    prove every p: Rational {
      formula.bernstein(values_of(found), p) == formula.polynomial(@coefficients(), p)
    } by {
      a_form_is_the_same_polynomial(self, form, values_of(found), p)
    }
  }

  found
}

// Whether the Bernstein coefficients of this degree are all chances.
fn Polynomial.fits(self, degree: Int) -> Bool {
  form = @form(degree)
  for k in 0..=degree {
    numerator = form.numerator(k)
    if numerator.negative or numerator.compare(form.denominator) > 0 { return false }
  }

  true
}

// The Bernstein form of some degree n. Its coefficient k is the sum over j of the coefficient of
// p^j times k(k - 1)...(k - j + 1) / n(n - 1)...(n - j + 1). `terms` has all of that but the part
// in k, over one denominator.
type Form { terms: List<Integer>, denominator: Integer }
  claim @denominator.value() > 0

fn Polynomial.form(self, n: Int) -> Form {
  require n >= @degree()
  claim @has_form(result, n)

  var terms = copy @numerators, scale = Integer.from_int(1)
  for j in reverse 0..@degree() {
    invariant scale.value() == falling(n, j, @degree()) and terms.size == @numerators.size
    invariant every i, term in terms {
      term.value() == @numerators[i].value() * if i < j { 1 } else { falling(n, i, @degree()) }
    }

    scale = scale.mul_int(n - j)
    terms[j] = terms[j].mul(scale)
  }

  Form { terms, denominator: @denominator.mul(scale) }
}

fn Form.numerator(self, k: Int) -> Integer {
  claim result.value() == @tail(0, k)

  var sum = Integer.from_int(0)
  for j, term in reverse @terms { sum = sum.mul_int(k - j).add(term) }
  sum
}
