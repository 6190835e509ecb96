import ./coins { constant, fraction, source }

test "a source's coin lands as its one flip does" {
  is_heads = each(true, false)
  var run = source("rain").start()
  expect run.status() == :needs(:flip("rain"))
  run.answer(:flip("rain"), is_heads)
  expect run.status()
    == :landed(Outcome { is_heads, cost: Cost { flips: Map.of_pairs([("rain", 1)]) } })
}

test "a known chance asks for fair bits until they settle it" {
  var run = constant(fraction(1, 3)).start()
  for bit in [false, true, false, false] { run.answer(:fair_bit, bit) }
  expect run.status() == :landed(Outcome { is_heads: true, cost: Cost { fair_bits: 4 } })
}

test "a chance of 0 or 1 costs nothing" {
  n = each(0, 1)
  outcome = Outcome { is_heads: n == 1, cost: Cost {} }
  expect constant(fraction(n)).start().status() == :landed(outcome)
}

test "a draw that wasn't asked for is refused, and isn't counted" {
  var run = source("rain").start()
  expect run.answer(:fair_bit, true) fails NotRequested { request: :fair_bit }
  expect run.answer(:flip("wind"), true) fails NotRequested { .. }
  expect run.cost == Cost {}

  run.answer(:flip("rain"), true)
  expect run.answer(:flip("rain"), false) fails NotRequested { .. }
  expect run.status() is :landed(Outcome { is_heads: true, .. }) and run.cost.flips_of("rain") == 1
}
