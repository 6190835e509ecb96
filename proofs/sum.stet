// Why pooling the tiny weights apart changes no total.

part of sum

proof fn parting_keeps_the_total(terms: [Term], amount: fn(Term) -> Rational) {
  decreases terms.size
  claim rational.sum(terms.map(amount))
    == rational.sum(others_of(terms).map(amount)).plus(rational.sum(tiny_of(terms).map(amount)))

  if terms.last() is some(last) {
    rest = terms[..terms.size - 1]
    parting_keeps_the_total(rest, amount)
    rational.a_term_joins_either_sum(
      others_of(rest).map(amount),
      tiny_of(rest).map(amount),
      amount(last),
    )
  } else {
    rational.plus_zero(rational.zero())
  }
}

spec fn tiny_of(terms: [Term]) -> [Term] { terms.filter(term => term.is_tiny()) }

spec fn others_of(terms: [Term]) -> [Term] { terms.filter(term => not term.is_tiny()) }
