part of coins

// The shares are these parts of a mixture, with each weight multiplied by d.
spec fn are_shares_of(shares: [Share], parts: [(Fraction, Coin)], d: Int) -> Bool {
  require d > 0

  total_weight(parts) == ratio(plans.weight_of(shares), d) and every world: World {
    rational.sum(plans.weighted(shares, world)) == ratio(d, 1).times(weighted_sum(parts, world))
  }
}

proof fn no_shares(d: Int) {
  require d > 0
  claim are_shares_of([], [], d)
}

proof fn one_more_share(
  shares: [Share],
  share: Share,
  parts: [(Fraction, Coin)],
  part: (Fraction, Coin),
  d: Int,
) {
  require d > 0, are_shares_of(shares, parts, d)
  require part.0.is_ratio(share.weight.value(), d), identical(share.plan, part.1.plan)

  spec n = share.weight.value()
  spec more = if n == 0 { shares } else { shares + [share] }
  claim are_shares_of(more, parts + [part], d)

  rational.same_ratio(part.0.numerator.value(), part.0.denominator.value(), n, d)
  rational.numerators_add(plans.weight_of(shares), n, d)
  prove total_weight(parts + [part]) == total_weight(parts).plus(part.0.value())
  prove every world: World {
    rational.sum(plans.weighted(more, world))
      == ratio(d, 1).times(weighted_sum(parts + [part], world))
  } by {
    chance = part.1.chance(world)
    before = rational.sum(plans.weighted(shares, world))
    prove weighted_sum(parts + [part], world)
      == weighted_sum(parts, world).plus(part.0.value().times(chance))
    prove rational.sum(plans.weighted(shares + [share], world))
      == before.plus(ratio(n, 1).times(chance))
    rational.scaled_total(weighted_sum(parts, world), n, d, chance)
    rational.plain_products(chance)
    rational.plus_zero(before)
  }
}
