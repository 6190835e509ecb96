// Finds a coin's true chance and its average flips, by solving the equations between its machine's
// states. Unlike the paths in bounds.tests, these aren't held up by a loop, so a ratio that takes
// billions of draws is as easy as any other.

import ./coins { Coin }
import ./helpers { At, p, q }
import ./machine { Machine }

// The true chance is from `low` to `high`, apart from the rounding of floats. `flips` is their
// average number, but for those that a run would take after it reached a state that's unknown.
pub data Solution { low: F64, high: F64, flips: F64 }

pub fn Solution.has_chance(self, chance: F64) -> Bool { @low - 1e-12 <= chance <= @high + 1e-12 }

// Every state was followed, and the runs that never land still leave the bounds this far apart.
pub data DoesNotLand { low: F64, high: F64 }

// How a known chance is settled. `at_once` leaves far fewer states, which a coin with a promise
// needs. `bit_by_bit` also tests that the fair bits give that chance.
pub type Settling = at_once | bit_by_bit

// Follows more and more states until the bounds are within `width`. So it doesn't return unless
// runs land with at least the chance 1 - `width`.
pub fn solve(coin: Coin, at: At, width: F64, settling: Settling = :at_once) -> Solution {
  var size = 1000
  loop {
    var rows = rows_of(coin, at, settling, size)
    eliminate(edit rows)
    low = rows[entry].get(heads) else 0.0
    gap = rows[entry].get(unknown) else 0.0
    if gap < width {
      return Solution { low, high: low + gap, flips: rows[entry].get(flips) else 0.0 }
    }

    if rows[entry + 1..].size < size { fail DoesNotLand { low, high: low + gap } }
    size *= 2
  }
}

// Where a run goes from some state, and with what chance. The first four places aren't states, and
// `flips` isn't a chance: it's how many flips the run takes on the way, on average.
type Row = Map<Int, F64>

const heads = 0
const tails = 1
const unknown = 2
const flips = 3

// This row leads to the first state.
const entry = 4

// Follows the `size` states that are nearest the start, however rare the paths to them are. A
// series or a walk has no last state, so the rest count as unknown.
fn rows_of(coin: Coin, at: At, settling: Settling, size: Int) -> List<Row> {
  var rows = List.filled(entry + 1, Row()), places = Map<Machine, Int>()
  var edges = Deque<(Int, F64, Machine)>()
  edges.push_back((entry, 1.0, coin.start().machine))
  while edges.pop_front() is some((from, share, to)) {
    var place = unknown
    if to.position is :landed(is_heads) {
      place = if is_heads { heads } else { tails }
    } else if places.get(to) is some(seen) {
      place = seen
    } else if places.size < size {
      place = rows.size
      places[to] = place
      rows.push(if to.position is :flipping(_) { Map.of_pairs([(flips, 1.0)]) } else { Row() })
      chance = chance_of_heads(to, at, settling)
      if chance > 0.0 {
        edges.push_back((place, chance, after_step(to, true, settling)))
      }

      if chance < 1.0 {
        edges.push_back((place, 1.0 - chance, after_step(to, false, settling)))
      }
    }

    rows[from].get_or_insert(place, 0.0) += share
  }

  rows
}

// The chance that the machine's next step lands heads. That's a flip, a fair bit or a known chance.
fn chance_of_heads(machine: Machine, at: At, settling: Settling) -> F64 {
  match machine.position {
    :flipping(name) => at.chance_of(name)
    :comparing(_) if settling == :bit_by_bit => 0.5
    :comparing(threshold) => {
      chance = threshold.to_chance()
      chance.heads.to_integer().divide_to_float(chance.total.to_integer()) else panic("it's finite")
    }
    :landed(_) => panic("it draws no more")
  }
}

// The machine once that step has landed on this side.
fn after_step(machine: Machine, side: Bool, settling: Settling) -> Machine {
  var after = copy machine
  if machine.position is :comparing(threshold) and settling == :at_once {
    var left = threshold
    while left.certain_side() is none {
      left = left.after_bit(not side)
      after.feed(not side)
    }
  } else {
    after.feed(side)
  }

  after
}

// Rewrites each row in terms of earlier places alone. Nothing is subtracted, so even a tiny chance
// keeps its precision.
fn eliminate(edit rows: List<Row>) {
  for at in reverse entry..rows.size {
    var row = replace(edit rows[at], Map())
    while row.keys().max() is some(later) and later > at {
      weight = row.swap_remove(later) else panic("it's a key")
      for place, share in rows[later] { row.get_or_insert(place, 0.0) += weight * share }
    }

    // A run that comes back here only tries again. If that's all it can do, it never lands.
    _ = row.swap_remove(at)
    if row.all((place, _) => place == flips) { row[unknown] = 1.0 }
    var total = 0.0
    for place, share in row {
      if place != flips { total += share }
    }

    for place, share in row { rows[at][place] = share / total }
  }
}

test "a ratio that takes 10^18 rounds is solved, and one that never lands is unknown" {
  (rare, settling) = (p().power(18), each(Settling.all))
  coin = rare.against(rare, weight: coins.fraction(3))
  found = solve(coin, At { p: 0.1 }, width: 1e-9, settling: settling)
  expect (found.low - 0.75).abs() < 1e-12 and (found.high - 0.75).abs() < 1e-9
  expect solve(coin, At { p: 0.0 }, width: 1e-9, settling: settling) fails gap
    and gap == DoesNotLand { low: 0.0, high: 1.0 }
}

test "a ratio is measured to take the (c + 1) / (cp + q) flips that it's known to" {
  coin = p().against(q(), weight: coins.fraction(5, 3))
  found = solve(coin, At { p: 0.3, q: 0.8 }, width: 1e-9)
  expect (found.low - 5.0 / 13.0).abs() < 1e-12 and found.high == found.low
  expect (found.flips - 8.0 / 3.9).abs() < 1e-12
}

test "an exponential, which has no last state, is measured to take (exp(p) - 1) / p flips" {
  found = solve(p().exp_minus(), At { p: 0.3 }, width: 1e-9)
  expect (found.low - F64(-0.3).exp()).abs() < 1e-9
  expect (found.flips - (F64(0.3).exp() - 1.0) / 0.3).abs() < 1e-9
}
