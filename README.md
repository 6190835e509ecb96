# coins

This Stet package makes new coins from coins whose odds you don't know. Say that your simulation can
flip a coin with some unknown chance `p`. The package gives you a coin whose chance is exactly
`exp(-2p)`, `p / (p + q)` or another function of it, without ever estimating `p`. Such a tool is
called a Bernoulli factory.

A coin that you flip yourself is a *source*. You describe a new coin in terms of your sources, and
then toss it. It asks you for *draws*, each a flip of a source or a fair bit, until it lands heads or
tails. It has no randomness of its own, and decides by whole numbers alone.

## A first toss
Make a project, and add the package to it:

```sh
stet new forecast tool empty
cd forecast
stet add PATH_TO_THIS_FOLDER local/coins
```

Put this program in src/main.stet:

```stet
import local/coins { Budget, Request, fraction }
import random

// `true` is heads. Each draw has to be fresh, and independent of all the others.
fn draw(edit rng: random.Rng, request: Request) -> Bool {
  match request {
    :flip("rain") => rng.below(10) < 3  // Your simulation goes here.
    :flip(name) => panic("there's no source called {name}")
    :fair_bit => rng.below(2) == 1
  }
}

fn main() {
  var rng = random.new(7)
  rain = coins.source("rain")
  coin = rain.complement().exp_minus(fraction(3, 2))  // exp(-3/2 (1 - p))

  // Toss it, whatever that costs.
  outcome = coin.toss(request => draw(edit rng, request))
  Console.print("heads: {outcome.is_heads}, after {outcome.cost.flips_of("rain")} flips")

  // Or toss it a little at a time.
  var run = coin.start()
  loop {
    var budget = Budget { flips: 1, fair_bits: 8 }
    match run.resume(edit budget, request => draw(edit rng, request)) {
      :needs(_) => Console.print("out of budget, so resuming with more")
      :landed(second) => return Console.print("heads: {second.is_heads}")
    }
  }
}
```

Then `stet run` prints:

```text
heads: true, after 2 flips
out of budget, so resuming with more
heads: false
```

In this folder, `stet run demo/main.stet` runs a longer program, which compares six coins with their
formulas.

## Describing a coin
Here the coins `a` and `b` have the chances p and q. Coefficients are exact fractions, from
`fraction(2, 3)`, `fraction(5)`, or `Fraction.of` for integers of any size. Any coin can be part of
another, and each use of it is an independent toss. There's no need to round a coefficient, since long
numbers add little to the time that a toss takes.

A coin is *plainly* 0 or 1 if the package has simplified it to that, as it does p times the constant 0.
Such a coin needs no draw, even as part of another. A ratio x / (x + y) is *plainly 0/0* if x and y
are both plainly 0. A source is never plainly 0 or 1, whatever its chance really is.

| Call | Chance of heads | Refused if |
|-|-|-|
| `source(name)` | Unknown | |
| `constant(c)` | c | c is outside 0 to 1 |
| `a.complement()` | 1 - p | |
| `a.times(b)`, `product([a, b, …])` | pq… | |
| `a.power(n)` | pⁿ | The Int n is negative |
| `mixture([(v, a), (w, b), …])` | vp + wq + … | A weight is negative, or they don't add up to 1 |
| `coin.choose(a, b)` | rp + (1 - r)q, where r is `coin`'s chance | |
| `a.against(b, weight: c)` | cp / (cp + q). c is 1 by default | c is negative, or it's plainly 0/0 |
| `a.scale_odds(c)` | cp / (cp + 1 - p), so c times a's odds | The same |
| `a.odds_ratio(b)` | The chance whose odds are a's divided by b's | It's plainly 0/0 |
| `a.exp_minus(r)` | exp(-rp). r is 1 by default | r is negative |
| `a.bernstein([b0, …, bn])` | The sum of bk C(n, k) pᵏ (1 - p)ⁿ⁻ᵏ | A coefficient is outside 0 to 1, or there are none |
| `a.polynomial([c0, c1, …])` | c0 + c1 p + c2 p² + … | See below |

A refusal is a failure of type `Refusal`, which says why. A polynomial has to be a constant chance,
or strictly between 0 and 1 whenever p is. So 2p is refused, though `multiple` below makes it on a
promise. So is 4p(1 - p), which no method can toss. The closer one comes to 0 or 1, the more tosses it
takes: 3.99p(1 - p) needs up to 399. One whose degree would have to be raised past `max_degree`, which
is 10,000 unless you pass another, is refused.

**A long polynomial can take minutes to judge.** The time grows at least with the cube of its length,
and 6,000 coefficients of 1/6000 took 138 s. One that touches 0 or 1 on the way, or all but does, is
slow much sooner: one of 200 terms took 50 s.

**A polynomial can take a flip for nearly every term.** 200 coefficients of 1/200 take 199 flips a
toss. If your coefficients aren't negative and add up to 1, a mixture of powers has the same chance,
and each power stops at its first tails. At p = 3/10, this one takes about 1.4 flips:

```stet
coin = coins.mixture(List.filled_by(200, k => (fraction(1, 200), rain.power(k))))
```

If they add up to less than 1, give the rest of the weight to the constant 0.

## Promising a margin
No method can make 2p, p + q, p - q or p / q for every p and q. These calls do, once you promise that
your chances stay a margin m away from where that breaks down. The margin is an exact fraction.

| Call | Chance of heads | You promise | Tosses of your coins, on average, at most |
|-|-|-|-|
| `a.multiple(c, m)` | cp | cp ≤ 1 - m | 10c/m |
| `sum([(v, a), (w, b), …], m)` | vp + wq + … | That this is ≤ 1 - m | 10W/m, where W totals the weights |
| `a.minus(b, m)` | p - q | p - q ≥ m | 20/m |
| `a.divided_by(b, m)` | p / q | q - p ≥ m | 21/(mq) |

```stet
rain = coins.source("rain")  // You know that its chance is at most 2/5,
cloud = coins.source("cloud")  // and that this one's is at least 9/10.

twice = rain.multiple(fraction(2), margin: fraction(1, 5))  // 2 * 2/5 is 1 - 1/5.
dry_cloud = cloud.minus(rain, margin: fraction(1, 2))  // 9/10 - 2/5 is 1/2.
rain_if_cloud = rain.divided_by(cloud, margin: fraction(1, 2))
```

**A false promise gives wrong odds, and nothing will tell you.** No number of flips can detect one.
If rain's chance is really 1/2, `twice` lands heads about 96 times in 100, where 2p is 1. The odds
are then unspecified, and so is the speed. But the coin never crashes, and budgets, pauses and costs
work as they always do.

**A false promise can look like a hang, so give a budget to a coin whose promise you doubt.** It lands
in the end if its parts do, but that may be longer than you can wait. Let d be p - q with the margin
1/100, where p is really 3/10 and q is 1/2. One toss of d against d hadn't landed after 30 s. `toss`
has no budget, so use `resume`.

**To choose a margin,** take the worst chances that you can't rule out, and work out the room that
they leave, as the example does. Use the largest margin that you're sure of.
- Any true margin gives exactly the same odds, even one that only just holds. So if you're in doubt,
  choose a smaller one. Don't take it from an estimate, which may be off in the wrong direction.
- Half the margin costs about twice the tosses, even if your chances are nowhere near the edge.
  `twice` takes about 50 flips, and would take about 950 with the margin 1/100.
- Costs multiply when one promised coin is inside another, so prefer one sum to a sum of sums. Give a
  budget to a coin with a tiny margin or a huge weight.

These calls refuse a margin that isn't strictly between 0 and 1, a negative factor or weight, and a
promise that's known to be false. To judge that, a coin that's directly a constant, or plainly 0 or
1, has its own chance. So does one that just hands on a constant c, as these do:
- c times 1, 1 times c, c to the power 1, c - 0 and c / 1
- the product or the mixture of c alone, and the sum of c alone with the weight 1
- c choosing between 1 on heads and 0 on tails

Any plain 0 or 1 will do there, and these can be inside each other. So 2 times the constant 3/4 is
refused, and so is 2 times its first power.

**Deeper contradictions aren't found,** since other coins are taken to have any chance. That includes
the complement of c's complement, and the polynomial in c with the coefficients 0 and 1. So p - p is
accepted, and so is 2 times the complement of the constant 1/4, though neither promise can be true.

Some coins that aren't refused don't rely on their promise, and are exact for any chances:
- A sum never tosses a part that's plainly 0 or has the weight 0, and leaves it out of W. If W is
  then at most 1, it tosses one coin at most, once. With no parts left, it's plainly 0. A multiple is
  a sum of one part.
- Where the 0 or 1 is plain, p - 0, 1 - p and p / 1 toss p's coin once and draw nothing else, and
  0 / q is plainly 0.

## Running it
| Call | What it does |
|-|-|
| `coin.toss(draw)` | Tosses the coin with no budget, and returns an `Outcome`: `is_heads` and `cost`. |
| `coin.start()` | Begins a toss, and returns its `Run`. |
| `run.resume(edit budget, draw)` | Goes on until the run lands or the budget can't pay for the next draw. What's left of the budget can go to another run. |
| `run.finish(draw)` | Goes on with no budget. |
| `run.status()` | Returns `:needs(request)` or `:landed(outcome)`, as `resume` does. |
| `run.answer(request, is_heads)` | Supplies one draw, if you'd rather drive the run yourself. |
| `run.cost` | The draws so far: `flips_of(name)`, `total_flips()` and `fair_bits`. `add` keeps a total. |

If `draw` fails, the failure passes to you, and a `Run` still needs that same draw.

- **Resume a paused run, and don't replace it.** Dropping slow runs favors whichever side is quicker
  to reach, and the odds are then no longer exact.
- **Give a ratio a budget** if its chances may both be tiny. It takes longer as they shrink, and if it
  comes to 0/0 for your sources, it never lands. But one such as p / (p + 0), which only one side can
  win, lands at once.
- **Give one to a huge power of a chance near 1,** or a huge rate on a chance near 0. Each tosses its
  coin about as many times as the power or the rate, even if that coin is a constant.

## Many tosses on one budget
A `Batch` makes a given number of tosses, one after another. It keeps only their counts and cost, so
its memory doesn't grow with their number. With `coin`, `rng` and `draw` from the first example:

```stet
var batch = coin.start_batch(10_000)
while batch.to_go > 0 {
  var budget = Budget { flips: 4000, fair_bits: 8000 }
  batch.resume(edit budget, request => draw(edit rng, request))
  Console.print("{batch.heads} heads, {batch.tails} tails, {batch.to_go} to go")
}

cost = batch.cost()
Console.print("that took {cost.flips_of("rain")} flips and {cost.fair_bits} fair bits")
```

| Call | What it does |
|-|-|
| `coin.start_batch(n)` | Begins n tosses, and returns their `Batch`. A negative n is refused. If the coin is plainly 0 or 1, they all land at once, at no cost. |
| `batch.resume(edit budget, draw)` | Goes on until every toss has landed or the budget can't pay for the next draw. What's left of the budget stays with you. |
| `batch.heads`, `batch.tails`, `batch.to_go` | The counts so far, which add up to n. A toss that's under way is still to go. |
| `batch.cost()` | All the draws so far, including those of a toss that's under way. |

If `draw` fails, the failure passes to you. The batch loses nothing, and still needs that same draw.

**Resume a paused batch, and don't start another for the rest.** It may hold a toss that's under way,
and dropping that favors the quicker side. The counts of an unfinished batch can lean that way too, so
estimate a chance from one that has none to go.

## What's proved and what's tested
It's proved that a coin which is sure to land has exactly the odds that you described, if your
promises are true. It's also proved that costs are exact, that budgets hold, that a pause changes
nothing, and that a batch matches single tosses.

It's only tested that coins do land, that calls don't panic, and that every suitable polynomial is
accepted. So are the limits on tosses, time and memory. It's up to you that your draws are independent
and your promises true.

### Proved
The proofs don't show that a run lands, or that a call never panics, and they take the `big` library's
claims as given. The claims are on the calls in coins.stet, run.stet and batch.stet, and those about
several calls are in proved.stet.

- **A coin that's sure to land has exactly the odds in the tables above,** however it's nested, if
  each promise that it relies on is true. A run starts with that chance, no draw shifts it on
  average, it stays from 0 to 1, and it ends as 1 for heads or 0 for tails.
- **Refusals.** Every call but `polynomial` refuses just what's said above. A ratio is only refused
  as 0/0 if it's 0/0 whatever the sources' chances are, and a promise is only refused as false if no
  chances of the sources make it true. `polynomial` refuses any polynomial that goes outside 0 to 1
  for some chance p.
- **A coin that's handed on is the same coin,** so every promise judges the two alike. That's proved of
  a product whose other factors are plainly 1, of the power 1, and of subtracting a plain 0.
- **No certainty is overlooked.** A coin that isn't plainly 0 or 1 has a chance strictly between 0 and
  1 whenever its sources do. So a ratio that's always 0/0 is refused, however it's nested, unless a
  false promise hides that, as in p - p against p - p.
- **A difference that relies on its promise never has the chance 0,** even if the promise is false.
  That keeps a quotient from coming to 0/0, even at p = q = 0.

The rest hold for every coin, even one whose promise is false.

- **The cost is what you supplied.** `toss`, `finish`, `resume` and `answer` charge each source, and
  the fair bits, for just the draws that you gave it. A draw that fails or is refused costs nothing.
  `add` totals costs source by source.
- **A budget holds.** `resume` never calls `draw` more often than the budget allows, takes from it
  exactly what it adds to the cost, and only pauses at a draw that the budget doesn't cover.
- **A pause changes nothing.** After any pauses or failed draws, a run is just as it would be if
  `answer` had given it the same draws one by one. `answer` accepts only the draw that the run needs,
  and changes nothing otherwise. `toss` gives the outcome of one fresh run, and passes its requests
  and your draws on unchanged.
- **A budget always stops a run.** `start` ends, and so does `resume` if your `draw` does. A coin
  that's plainly 0 or 1 costs nothing, and each toss of any other draws at least once.
- **A batch adds up.** Its heads, tails and tosses to go are never negative, and total the number that
  you asked for, even after a failed draw. For a coin that's plainly 0 or 1, they've all landed on
  that side from the start, at no cost.
- **A batch matches single tosses.** For any other coin, through any pauses or failed draws, it asks
  for the draws that single tosses would, and none after the last toss, and has the same counts.
- **A batch keeps to its cost and budget.** Its cost is just the draws that you gave it, source by
  source. It takes just those from the budget, and never asks for one that the budget doesn't cover.
- **A batch stops when it should.** Its `resume` ends if your `draw` does. It goes on until every toss
  has landed, the budget can't pay for the next draw, or your `draw` fails. Only the last of those
  makes it fail.
- **A known chance, such as a constant, takes few fair bits.** Each bit settles it at least half the
  time, and none is asked for once it's settled.

Where the proof of the odds stops:
- The step from "no draw shifts the chance" to "heads comes up with that chance" is the optional
  stopping theorem, which is taken as given. It needs a run that's sure to land in the end. That's
  only tested, and it's false of a ratio that's 0/0 for your sources.
- Where a ratio is 0/0 for your sources, its chance is taken as 0, or as 1 if only heads can win.
- It covers every rational chance of a source. Irrational ones follow by continuity, which isn't
  proved.
- exp(-x) stands for its Taylor series, cut off after any number of terms from 2^64 up. A rate
  n + f, where n is whole, is proved to give exp(-p)ⁿ exp(-fp).
- A coin whose promise is false is given the chance that its method leads to, with the method's
  counter cut off anywhere from 2^64 up. With a true promise, the cut makes no difference at all.
- The Bernstein sum is stated as the average of bk, where k counts the heads in n tosses.
- It can't know whether your draws are fresh and independent, or your fair bits fair.

### Checked on every call
- A budget is never negative. Making a negative one is a panic, and not a refusal.
- Reducing a fraction leaves no remainder.
- The Bernstein coefficients that are found for a polynomial are from 0 to 1.

### Only tested
The tests check these things, which no proof covers:
- **That runs land and calls don't panic,** and that the proofs' formulas are the usual ones. With no
  sampling, the tests pin examples of each call to 24 decimal places, and generated coins of up to
  three steps to a millionth, however slow their ratios are.
- **That a coin with a promise lands and doesn't crash,** whether the promise is true or false. The
  tests pin examples to a millionth and generated ones to a ten-thousandth, and sample those that
  are inside an exponential or another promise.
- **The limits on its tosses,** which the tests work out with no sampling. Likewise, that one which
  doesn't rely on its promise draws no more than is said above.
- **That `polynomial` accepts every suitable polynomial,** and raises its degree no further than it
  has to, or than `max_degree` allows.
- Which reason a refusal gives.
- That c / 1, a mixture or a sum of c alone, and c choosing between 1 and 0 count as the constant c.
- That a toss stops early where its call says so, as a product does at its first tails.
- That a product's factors are tossed in order, and are quick to reach, however it was built.
- That `total_flips` adds up the sources' flips.
- How the memory for a mixture or a sum, and the work of judging a polynomial, grow with their size,
  and that a tiny margin or a huge weight is quick to describe.
- That long numbers, and a sum's many tiny weights, add little to the work of a toss. bench/main.stet
  times sums and products of up to 100,000 parts.
- That a batch's memory doesn't grow with its tosses, and that a huge batch of a plain 0 or 1 is quick.
- That fractions are in lowest terms, so that `==` compares their values.
