// Why a multiple is a sum of one part, and why a promise's bounds never rule out a true one.

part of coins

proof fn a_sum_of_one_part(parts: [(Fraction, Coin)]) {
  require parts.size == 1

  spec factor = parts[0].0.value()
  spec coin = parts[0].1
  claim lowest_sum(parts) == factor.times(coin.lowest_chance())
  claim if factor.is_chance() { counted_weight(parts).is_chance() }
  claim every world: World {
    weighted_sum(parts, world) == factor.times(coin.chance(world))
  } by {
    rational.sum_by_halves(weighted(parts, world))
  }

  rational.sum_by_halves(weighted_lowest(parts))
  rational.sum_by_halves(counted_weights(parts))
}

internal proof fn bounds_leave_more_room(low: Coin, margin: Fraction, high: Coin, world: World) {
  claim if has_room(low.chance(world), margin.value(), high.chance(world)) {
    has_room(low.lowest_chance(), margin.value(), high.highest_chance())
  }

  rational.more_room(
    low.lowest_chance(),
    low.chance(world),
    margin.value(),
    high.chance(world),
    high.highest_chance(),
  )
}

internal proof fn a_sum_is_at_least_its_lowest(parts: [(Fraction, Coin)], world: World) {
  require every part in parts { not part.0.is_negative() }
  claim lowest_sum(parts).is_at_most(weighted_sum(parts, world))

  (lowest, actual) = (weighted_lowest(parts), weighted(parts, world))
  prove every i in 0..parts.size { lowest[i].is_at_most(actual[i]) } by {
    rational.times_keeps_order(
      parts[i].0.numerator.value(),
      parts[i].0.denominator.value(),
      parts[i].1.lowest_chance(),
      parts[i].1.chance(world),
    )
  }

  rational.sums_keep_order(lowest, actual)
}
