// A product's factors are tossed in order up to the first tails, and each is quick to reach.

import sim
import ./coins { Coin, Cost, Request, fraction }
import ./helpers { outcome_of, p, q }

test "a product stops at its first tails, and each source's flips are counted apart" {
  outcome = outcome_of(coins.product([p(), q(), p(), q(), q()]), [true, true, false])
  expect not outcome.is_heads
  expect outcome.cost == Cost { flips: Map.of_pairs([("p", 2), ("q", 1)]) }
}

test "a product that's built one factor at a time is tossed in order, up to its first tails" {
  (size, is_forward) = (100_000, each(true, false))
  var coin = coins.source(if is_forward { "s1" } else { "s{size}" })
  for k in 1..size {
    coin = if is_forward {
      coin.times(coins.source("s{k + 1}"))
    } else {
      coins.source("s{size - k}").times(coin)
    }
  }

  for (first_tails, flips) in [(3, 3), (size + 1, size)] {
    var asked = List<Request>()
    outcome = coin.toss(request => {
      asked.push(request)
      request != :flip("s{first_tails}")
    })

    expect outcome.is_heads == (first_tails > size)
    expect asked == List.filled_by(flips, k => Request.flip("s{k + 1}"))
  }

  // The machine's stack is on the heap, so the bytes show how far it goes to find a factor.
  listed = coins.product(List.filled_by(size, k => coins.source("s{k + 1}")))
  expect sim.bytes_allocated(() => { _ = outcome_of(coin, [true, true, false]) })
    < 10 * sim.bytes_allocated(() => { _ = outcome_of(listed, [true, true, false]) })
}

test "a coin that's multiplied by itself 200 times over stops at its first tails" {
  var coin = p()
  for _ in 0..200 { coin = coin.times(coin) }
  expect not outcome_of(coin, [false]).is_heads
}

test "a huge power is cheap to build and to run" {
  expect not outcome_of(p().power(Int.max_value()), [true, true, false]).is_heads
  expect outcome_of(coins.constant(fraction(1)).power(Int.max_value()), []).is_heads
}

// A coin that's a product of sources, and their names in order.
data Product { coin: Coin, names: List<Text> }

// The calls that multiply two coins.
type Call = times | product | choose | handed_on

fn Call.multiply(self, first: Product, second: Product) -> Product {
  (a, b, zero) = (first.coin, second.coin, coins.constant(fraction(0)))
  coin = match self {
    :times => a.times(b)
    :product => coins.product([a, b])
    :choose => a.choose(b, zero)
    :handed_on => a.minus(zero, fraction(1, 2)).times(b).times(b.power(0)).power(1)
  }

  Product { coin, names: first.names + second.names }
}

type Few = Int where 1 <= it <= 3

// Multiplies a product by a power of a few more sources.
type Growth { call: Call, is_in_front: Bool, sources: Few, exponent: Few }
type Round = List<Growth> where it.size <= 4

test "however a product is built, its factors come in order, and none takes long to reach" (
  round: Round,
  is_squared_halfway: Bool,
) {
  set_time_limit(120s)
  var whole = Product { coin: coins.source("first"), names: ["first"] }
  for n in 0..64 {
    if n == 32 and is_squared_halfway { whole = Call.times.multiply(whole, whole) }
    for Growth { call, is_in_front, sources, exponent } in round {
      names = List.filled_by(sources, k => "s{whole.names.size + k}")
      coin = coins.product(names.map(name => coins.source(name))).power(exponent)
      more = Product { coin, names: List.filled(exponent, names).flat_map(turn => turn) }
      whole = if is_in_front { call.multiply(more, whole) } else { call.multiply(whole, more) }
    }
  }

  // Each step on the way to a factor leaves a frame.
  max_steps = 2.0 * F64(whole.names.size).log2()
  var machine = whole.coin.start().machine, frames = 0
  for name in whole.names {
    expect machine.position == :flipping(name)
    expect F64(machine.frames.size - frames) <= max_steps
    frames = machine.frames.size - 1
    machine.feed(true)
  }

  expect machine.position == :landed(true)
}
