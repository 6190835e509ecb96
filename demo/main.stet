// Makes new coins from two whose chances the package is never told, and compares how often they
// land heads with the formulas that describe them.
import coins { Budget, Coin, Cost, Request, fraction }
import random

// Only the demo knows these.
const p = 0.3
const q = 0.8

const tosses = 100_000

// A real program would run its own simulation here. Every draw has to be a fresh one.
fn draw(edit rng: random.Rng, request: Request) -> Bool {
  match request {
    :flip("p") => rng.chance(p)
    :flip("q") => rng.chance(q)
    :flip(name) => panic("there's no source called {name}")
    :fair_bit => rng.below(2) == 1
  }
}

fn print_row(label: Str, cells: [Text]) {
  Console.print(label.pad_end(18) + cells.map(cell => cell.pad_start(10)).join(""))
}

fn sample(edit rng: random.Rng, label: Str, coin: Coin, expected: F64) {
  var heads = 0, cost = Cost {}
  for _ in 0..tosses {
    outcome = coin.toss(request => draw(edit rng, request))
    if outcome.is_heads { heads += 1 }
    cost.add(outcome.cost)
  }

  totals = [heads, cost.flips_of("p"), cost.flips_of("q"), cost.fair_bits]
  averages = totals.map(total => (F64(total) / F64(tosses)).to_fixed(3))
  print_row(label, [expected.to_fixed(3)] + averages)
}

// A run that's out of budget is resumed, and not thrown away, since that would favor whichever side
// is quicker to reach.
fn toss_in_installments(edit rng: random.Rng, coin: Coin) {
  var run = coin.start()
  loop {
    var budget = Budget { flips: 4, fair_bits: 100 }
    match run.resume(edit budget, request => draw(edit rng, request)) {
      :needs(_) => Console.print("Paused after {run.cost.total_flips()} flips.")
      :landed(outcome) => {
        side = if outcome.is_heads { "heads" } else { "tails" }
        return Console.print("Landed {side} after {outcome.cost.total_flips()} flips.")
      }
    }
  }
}

fn main() {
  var rng = random.new(1)
  a = coins.source("p")
  b = coins.source("q")
  blend = coins.mixture([(fraction(1, 3), a), (fraction(2, 3), b)])
  hump = a.polynomial([fraction(0), fraction(3), fraction(-3)])

  print_row("coin", ["formula", "heads", "p flips", "q flips", "fair bits"])
  sample(edit rng, "p(1 - q)", a.times(b.complement()), p * (1.0 - q))
  sample(edit rng, "p/3 + 2q/3", blend, p / 3.0 + 2.0 * q / 3.0)
  sample(edit rng, "2p / (2p + q)", a.against(b, weight: fraction(2)), 2.0 * p / (2.0 * p + q))
  sample(edit rng, "fair, from p", a.odds_ratio(a), 0.5)
  sample(edit rng, "exp(-5pq/2)", a.times(b).exp_minus(fraction(5, 2)), (-2.5 * p * q).exp())
  sample(edit rng, "3p(1 - p)", hump, 3.0 * p * (1.0 - p))

  Console.print("\nA ratio of two rare events, four flips at a time:")
  toss_in_installments(edit rng, a.power(2).against(b.complement().power(2)))

  _ = a.polynomial([fraction(0), fraction(2)]) catch e { Console.print("\n2p is refused: {e}.") }
}
