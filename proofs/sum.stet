// Why pooling the tiny weights apart changes no total.

part of sum

proof fn parting_keeps_the_weights(terms: [Term]) {
  decreases terms.size
  claim rational.sum(weights(terms))
    == rational.sum(weights(others_of(terms))).plus(rational.sum(weights(tiny_of(terms))))

  if terms.last() is some(last) {
    rest = terms[..terms.size - 1]
    parting_keeps_the_weights(rest)
    rational.a_term_joins_either_sum(
      weights(others_of(rest)),
      weights(tiny_of(rest)),
      last.weight.value(),
    )
  } else {
    rational.plus_zero(rational.zero())
  }
}

proof fn parting_keeps_the_sums(terms: [Term], world: World) {
  decreases terms.size
  claim rational.sum(weighted(terms, world))
    == rational.sum(weighted(others_of(terms), world))
      .plus(rational.sum(weighted(tiny_of(terms), world)))

  if terms.last() is some(last) {
    rest = terms[..terms.size - 1]
    parting_keeps_the_sums(rest, world)
    rational.a_term_joins_either_sum(
      weighted(others_of(rest), world),
      weighted(tiny_of(rest), world),
      last.weighted(world),
    )
  } else {
    rational.plus_zero(rational.zero())
  }
}

spec fn tiny_of(terms: [Term]) -> [Term] { terms.filter(term => term.is_tiny()) }

spec fn others_of(terms: [Term]) -> [Term] { terms.filter(term => not term.is_tiny()) }
