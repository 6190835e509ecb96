import ./coins { Coin, fraction }
import ./helpers { At }
import ./plan as plans
import ./solve { solve }

fn walk_of(factor: coins.Fraction, margin: coins.Fraction) -> Coin {
  Coin { plan: plans.walk(plans.source("p"), factor, margin) }
}

test "a walk has the chance cp, in at most 6.1c/m flips, from p = 0 to the edge of its margin" {
  set_time_limit(120s)
  (factor, margin) = (each(1001, 2000, 1_000_000), each(999, 800, 500, 125))
  (c, m) = (F64(factor) / 1000.0, F64(margin) / 1000.0)
  chance = (1.0 - m) * each(0.0, 0.6, 1.0)
  coin = walk_of(fraction(factor, 1000), fraction(margin, 1000))
  found = solve(coin, At { p: chance / c }, width: 1e-6)
  expect found.has_chance(chance)
  expect found.flips <= 6.1 * c / m
}

test "a walk can land either way, and does land, however false its promise is" {
  p = each(0.41, 0.45, 0.5, 0.6, 1.0)
  found = solve(walk_of(fraction(2), fraction(1, 5)), At { p }, width: 1e-6)
  expect 0.0 < found.low and found.high < 1.0
}
