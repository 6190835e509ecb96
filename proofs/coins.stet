// Why a multiple is a sum of one part.

part of coins

proof fn a_sum_of_one_part(parts: [(Fraction, Coin)]) {
  require parts.size == 1

  spec factor = parts[0].0.value()
  spec coin = parts[0].1
  claim lowest_sum(parts) == factor.times(coin.lowest_chance())
  claim if factor.is_chance() { counted_weight(parts).is_chance() }
  claim every world: World {
    weighted_sum(parts, world) == factor.times(coin.chance(world))
  } by {
    rational.sum_by_halves(weighted(parts, world))
  }

  rational.sum_by_halves(weighted_lowest(parts))
  rational.sum_by_halves(counted_weights(parts))
}
