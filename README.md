# coins

A Bernoulli factory. If you can flip a coin whose chance `p` you don't know, this package gives you
a coin whose chance is exactly `exp(-2p)`, `p / (p + q)` or another function of it, without ever
estimating `p`. You describe the coin, and it asks you for flips and fair bits until it lands. It has
no randomness of its own, and decides by whole numbers alone.

Add it to a Stet project with `stet add PATH_TO_THIS_FOLDER local/coins`. Then:

```stet
import local/coins { Budget, Request, fraction }
import random

// `true` is heads. Each draw has to be fresh, and independent of all the others.
fn draw(edit rng: random.Rng, request: Request) -> Bool {
  match request {
    :flip("rain") => rng.below(10) < 3  // Your simulation goes here.
    :flip(name) => panic("there's no source called {name}")
    :fair_bit => rng.below(2) == 1
  }
}

fn main() {
  var rng = random.new(7)
  rain = coins.source("rain")
  coin = rain.complement().exp_minus(fraction(3, 2))  // exp(-3/2 (1 - p))

  // Toss it, whatever that costs.
  outcome = coin.toss(request => draw(edit rng, request))
  Console.print("heads: {outcome.is_heads}, after {outcome.cost.flips_of("rain")} flips")

  // Or toss it a little at a time.
  var run = coin.start()
  loop {
    var budget = Budget { flips: 1, fair_bits: 8 }
    match run.resume(edit budget, request => draw(edit rng, request)) {
      :needs(_) => Console.print("out of budget, so resuming with more")
      :landed(second) => return Console.print("heads: {second.is_heads}")
    }
  }
}
```

demo/main.stet is a longer program, which compares six coins with their formulas.

## Describing a coin
Here the coins `a` and `b` have the chances p and q. Coefficients are exact fractions, from
`fraction(2, 3)`, `fraction(5)`, or `Fraction.of` for integers of any size. Any coin can be part of
another, and each use of it is an independent toss.

| Call | Chance of heads | Refused if |
|-|-|-|
| `source(name)` | Unknown | |
| `constant(c)` | c | c is outside 0 to 1 |
| `a.complement()` | 1 - p | |
| `a.times(b)`, `product([a, b, …])` | pq… | |
| `a.power(n)` | pⁿ | The Int n is negative |
| `mixture([(v, a), (w, b), …])` | vp + wq + … | A weight is negative, or they don't add up to 1 |
| `coin.choose(a, b)` | rp + (1 - r)q, where r is `coin`'s chance | |
| `a.against(b, weight: c)` | cp / (cp + q). c is 1 by default | c is negative, or it's plainly 0/0 |
| `a.scale_odds(c)` | cp / (cp + 1 - p), so c times a's odds | The same |
| `a.odds_ratio(b)` | The chance whose odds are a's divided by b's | It's plainly 0/0 |
| `a.exp_minus(r)` | exp(-rp). r is 1 by default | r is negative |
| `a.bernstein([b0, …, bn])` | The sum of bk C(n, k) pᵏ (1 - p)ⁿ⁻ᵏ | A coefficient is outside 0 to 1 |
| `a.polynomial([c0, c1, …])` | c0 + c1 p + c2 p² + … | See below |

A refusal is a failure of type `Refusal`, which says why. A polynomial has to be a constant chance,
or strictly between 0 and 1 whenever p is. So 2p is refused, and so is 4p(1 - p), which no method can
toss. The closer one comes to 0 or 1, the more tosses it takes: 3.99p(1 - p) needs up to 399. One whose
degree would have to be raised past `max_degree`, which is 10,000 unless you pass another, is refused.

## Running it
| Call | What it does |
|-|-|
| `coin.toss(draw)` | Tosses the coin with no budget, and returns an `Outcome`: `is_heads` and `cost`. |
| `coin.start()` | Begins a toss, and returns its `Run`. |
| `run.resume(edit budget, draw)` | Goes on until the run lands or the budget can't pay for the next draw. What's left of the budget can go to another run. |
| `run.finish(draw)` | Goes on with no budget. |
| `run.status()` | Returns `:needs(request)` or `:landed(outcome)`, as `resume` does. |
| `run.answer(request, is_heads)` | Supplies one draw, if you'd rather drive the run yourself. |
| `run.cost` | The draws so far: `flips_of(name)`, `total_flips()` and `fair_bits`. `add` keeps a total. |

If `draw` fails, the failure passes to you, and a `Run` still needs that same draw.

- **Resume a paused run, and don't replace it.** Dropping slow runs favors whichever side is quicker
  to reach, and the odds are then no longer exact.
- **Give a ratio a budget** if its chances may both be tiny. It takes longer as they shrink, and if it
  comes to 0/0 for your sources, it never lands.

## What's proved and what's tested
Proved, for calls that return:
- A fair bit never shifts a known chance: the two chances that it can leave average exactly to the
  one before, and at least one of them is certain.
- `constant` and `bernstein` accept exactly the coefficients from 0 to 1 (and `bernstein` needs at
  least one). `mixture` accepts no weight outside that range.
- `resume` takes from the budget exactly the flips and fair bits that it adds to the cost. It only
  pauses at a draw that the budget doesn't cover, and a run that starts at such a draw is unchanged.
- `answer` accepts only the draw that the run needs, and adds 1 to that source's cost and no other.
  A refused answer changes nothing.

Checked on every call: a budget is never negative, reducing a fraction leaves no remainder, and the
Bernstein coefficients that are found for a polynomial are from 0 to 1.

Only tested:
- **That a whole coin has the chance in the table.** The tests follow every way that the draws can
  fall, with no sampling. That pins examples of each call to 24 decimal places, and puts bounds on
  generated combinations, which have to contain their formulas' values.
- That the cost matches the calls of `draw`, and that pausing doesn't change an outcome.
- The other refusals, including which polynomials are suitable.
