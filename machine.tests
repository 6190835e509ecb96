// The machine's work between draws stays small, however large the coin is.

import ./coins { Coin, fraction }

// A coin that's a product of sources, and their names in order.
data Product { coin: Coin, names: List<Text> }

// The calls that multiply two coins.
type Call = times | product | choose | handed_on

fn Call.multiply(self, first: Product, second: Product) -> Product {
  (a, b, zero) = (first.coin, second.coin, coins.constant(fraction(0)))
  coin = match self {
    :times => a.times(b)
    :product => coins.product([a, b])
    :choose => a.choose(b, zero)
    :handed_on => a.minus(zero, fraction(1, 2)).times(b).times(b.power(0)).power(1)
  }

  Product { coin, names: first.names + second.names }
}

type Few = Int where 1 <= it <= 3

// Multiplies a product by a power of a few more sources.
type Growth { call: Call, is_in_front: Bool, sources: Few, exponent: Few }
type Round = List<Growth> where it.size <= 4

test "however a product is built, its factors come in order, and none takes long to reach" (
  round: Round,
  is_squared_halfway: Bool,
) {
  set_time_limit(120s)
  var whole = Product { coin: coins.source("first"), names: ["first"] }
  for n in 0..64 {
    if n == 32 and is_squared_halfway { whole = Call.times.multiply(whole, whole) }
    for Growth { call, is_in_front, sources, exponent } in round {
      names = List.filled_by(sources, k => "s{whole.names.size + k}")
      coin = coins.product(names.map(name => coins.source(name))).power(exponent)
      more = Product { coin, names: List.filled(exponent, names).flat_map(turn => turn) }
      whole = if is_in_front { call.multiply(more, whole) } else { call.multiply(whole, more) }
    }
  }

  // Each step on the way to a factor leaves a frame.
  max_steps = 2.0 * F64(whole.names.size).log2()
  var machine = whole.coin.start().machine, frames = 0
  for name in whole.names {
    expect machine.position == :flipping(name)
    expect F64(machine.frames.size - frames) <= max_steps
    frames = machine.frames.size - 1
    machine.feed(true)
  }

  expect machine.position == :landed(true)
}
