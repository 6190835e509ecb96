import random
import ./coins { Coin, constant, fraction }
import ./helpers { At, NoDraw, Supplier, flips_in, p, q }
import ./recipes { Recipe, Sixths, coin_of }

fn pq() -> Coin { p().times(q()) }

fn Batch.counts(self) -> (Int, Int, Int) { (@heads, @tails, @to_go) }

fn flips(counts: [(Text, Int)]) -> Cost { Cost { flips: Map.of_pairs(counts) } }

// Resumes with flips such as "pH qT", which have to be asked for in that order, with none left
// over. A draw after the last one fails.
fn Batch.play(edit self, edit budget: Budget, script: Str) {
  var left = script.words().list().reversed()
  @resume(edit budget, request => {
    flip = left.pop() else fail NoDraw {}
    expect request == :flip(flip[..1])
    flip.ends_with("H")
  })

  expect left.is_empty()
}

test "a batch stops when its tosses have landed, and leaves the rest of the budget" {
  var batch = p().start_batch(5), budget = Budget { flips: 10, fair_bits: 4 }

  // Once it's done, resuming it changes nothing.
  for script in ["pH pT pT pH pH", ""] {
    batch.play(edit budget, script)
    expect batch.counts() == (3, 2, 0) and batch.cost() == flips([("p", 5)])
    expect budget == Budget { flips: 5, fair_bits: 4 }
  }
}

test "a batch's last toss can land on the last of its budget" {
  var batch = pq().start_batch(3), budget = Budget { flips: 5, fair_bits: 0 }
  batch.play(edit budget, "pH qH pT pH qT")
  expect batch.counts() == (1, 2, 0) and batch.cost() == flips([("p", 3), ("q", 2)])
  expect budget == Budget { flips: 0, fair_bits: 0 }
}

test "what's left of a run's budget can go to a batch" {
  var run = pq().start(), batch = pq().start_batch(2), budget = Budget { flips: 5, fair_bits: 0 }
  expect run.resume(edit budget, _ => true) is :landed(_)
  batch.resume(edit budget, _ => true)
  expect batch.counts() == (1, 0, 1) and batch.cost() == flips([("p", 2), ("q", 1)])
  expect budget == Budget { flips: 0, fair_bits: 0 }
}

test "a batch that's out of budget reports what has landed, and goes on with more" {
  var batch = p().start_batch(10), budget = Budget { flips: 4, fair_bits: 0 }
  batch.play(edit budget, "pH pH pT pH")
  expect batch.counts() == (3, 1, 6)

  budget = Budget { flips: 8, fair_bits: 0 }
  batch.play(edit budget, "pT pT pH pT pT pT")
  expect batch.counts() == (4, 6, 0) and batch.cost() == flips([("p", 10)]) and budget.flips == 2
}

test "a toss that's paused partway is in the cost, and goes on from there" {
  var batch = pq().start_batch(2), budget = Budget { flips: 2, fair_bits: 0 }
  batch.play(edit budget, "pT pH")
  expect batch.counts() == (0, 1, 1) and batch.cost() == flips([("p", 2)])

  budget.flips = 1
  batch.play(edit budget, "qH")
  expect batch.counts() == (1, 1, 0) and batch.cost() == flips([("p", 2), ("q", 1)])
}

test "a draw's failure passes to the caller, and the batch loses nothing" {
  var batch = pq().start_batch(3), budget = Budget { flips: 9, fair_bits: 0 }
  expect batch.play(edit budget, "pH qH pH") fails NoDraw {}
  expect batch.counts() == (1, 0, 2) and batch.cost() == flips([("p", 2), ("q", 1)])
  expect budget.flips == 6

  batch.play(edit budget, "qH pT")
  expect batch.counts() == (2, 1, 0) and batch.cost() == flips([("p", 3), ("q", 2)])
}

test "fair bits limit a batch too" {
  var batch = constant(fraction(1, 2)).start_batch(1000), rng = random.new(4)
  var budget = Budget { flips: 0, fair_bits: 600 }
  batch.resume(edit budget, _ => rng.below(2) == 1)
  expect batch.heads + batch.tails == 600 and batch.to_go == 400
  expect batch.cost() == Cost { fair_bits: 600 }
}

test "a batch of no tosses draws nothing" {
  var batch = each(p(), constant(fraction(0)), constant(fraction(1))).start_batch(0)
  var budget = Budget { flips: 3, fair_bits: 2 }
  batch.play(edit budget, "")
  expect batch.counts() == (0, 0, 0) and batch.cost() == Cost {}
  expect budget == Budget { flips: 3, fair_bits: 2 }
}

test "a batch on an empty budget draws nothing" {
  var batch = p().start_batch(7), budget = Budget { flips: 0, fair_bits: 0 }
  batch.play(edit budget, "")
  expect batch.counts() == (0, 0, 7) and batch.cost() == Cost {}
}

test "a negative number of tosses is refused" {
  expect each(p(), constant(fraction(1))).start_batch(-1) fails :negative_tosses(-1)
  expect "{coins.Refusal.negative_tosses(-1)}" == "a number of tosses can't be negative, and -1 is"
}

test "any number of tosses of a plain 0 or 1 land at once, on an empty budget" {
  tosses = each(10.pow(18), Int.max_value())
  (coin, counts) = each(
    (p().times(constant(fraction(0))), (0, tosses, 0)),
    (constant(fraction(1)), (tosses, 0, 0)),
  )

  var batch = coin.start_batch(tosses), budget = Budget { flips: 0, fair_bits: 0 }
  batch.play(edit budget, "")
  expect batch.counts() == counts and batch.cost() == Cost {}
}

test "a budget stops a batch whose toss never lands" {
  var batch = p().against(q()).start_batch(Int.max_value())
  var budget = Budget { flips: 100, fair_bits: 200 }
  batch.resume(edit budget, _ => false)
  expect batch.counts() == (0, 0, Int.max_value()) and batch.cost().total_flips() == 100
}

test "a batch of 2p has the counts and cost of single tosses on the same draws" {
  (coin, at) = (p().multiple(fraction(2), margin: fraction(1, 5)), At { p: 0.3 })
  var rng = random.new(7), heads = 0, cost = Cost {}
  for _ in 0..1000 {
    outcome = coin.toss(request => at.draw(edit rng, request))
    if outcome.is_heads { heads += 1 }
    cost.add(outcome.cost)
  }

  var batch = coin.start_batch(1000), budget = Budget { flips: 10.pow(9), fair_bits: 10.pow(9) }
  rng = random.new(7)
  batch.resume(edit budget, request => at.draw(edit rng, request))
  expect batch.counts() == (heads, 1000 - heads, 0) and batch.cost() == cost
}

// Makes single tosses until they're done or have had `max_draws`, and returns the counts and cost.
fn single_tosses(
  coin: Coin,
  tosses: Int,
  edit supplier: Supplier,
  max_draws: Int,
) -> (Int, Int, Cost) {
  var sides = List<Bool>()
  for _ in 0..tosses {
    outcome = coin.toss(request => {
      if supplier.asked.size == max_draws { fail NoDraw {} }
      supplier.draw(request)
    }) catch NoDraw {
      break
    }

    sides.push(outcome.is_heads)
  }

  (sides.count(side => side), sides.count(side => not side), supplier.given())
}

// One call of `resume`: its budget, and how many draws succeed before one fails.
type Installment { flips: Sixths, fair_bits: Sixths, fails_after: Sixths? }

test "through any pauses and failures, a batch keeps step with single tosses" (
  recipe: Recipe,
  tosses: Sixths,
  seed: Int,
  installments: List<Installment>,
) {
  coin = coin_of(recipe) else return
  var batch = coin.start_batch(tosses), supplier = Supplier(At { p: 0.5, q: 0.5 }, seed)
  for Installment { flips, fair_bits, fails_after } in installments {
    start = supplier.asked.size
    var budget = Budget { flips, fair_bits }, has_failed = false
    batch.resume(edit budget, request => {
      if fails_after is some(n) and supplier.asked.size == start + n { fail NoDraw {} }
      supplier.draw(request)
    }) catch NoDraw {
      has_failed = true
    }

    drawn = supplier.asked[start..]
    expect budget.flips == flips - flips_in(drawn)
    expect budget.fair_bits == fair_bits - (drawn.size - flips_in(drawn))
    expect batch.to_go == 0 or has_failed or budget.flips == 0 or budget.fair_bits == 0

    var again = Supplier(At { p: 0.5, q: 0.5 }, seed)
    expect (batch.heads, batch.tails, batch.cost())
      == single_tosses(coin, tosses, edit again, max_draws: supplier.asked.size)
    expect again.asked == supplier.asked and batch.heads + batch.tails + batch.to_go == tosses
  }
}
