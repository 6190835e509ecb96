// Finds a coin's true chance by solving the equations between its machine's states. Unlike the
// paths in bounds.tests, these aren't held up by a loop, so a ratio that takes billions of draws is
// as easy as any other.

import ./bounds { Tenths }
import ./coins { Coin }
import ./machine { Machine }

// The true chance is from `low` to `high`, apart from the rounding of floats.
pub data Solution { low: F64, high: F64 }

// Where a run goes from some state, and with what chance. The first four places aren't states, and
// `flips` isn't a chance: it's how many flips the run takes on the way, on average.
type Row = Map<Int, F64>

const heads = 0
const tails = 1
const unknown = 2
const flips = 3

// This row leads to the first state.
const entry = 4

// A run can go from the state at place `from` to this one. `weight` is the chance of its whole
// path.
type Edge { from: Int, share: F64, to: Machine, weight: F64 }

fn is_likelier(a: Edge, b: Edge) -> Bool { a.weight > b.weight }

// A series has no last trial, so a state counts as unknown if no path to it has the chance
// `cutoff`.
fn rows_of(coin: Coin, tenths_of: fn(Str) -> Tenths, cutoff: F64) -> List<Row> {
  var rows = List.filled(entry + 1, Row()), places = Map<Machine, Int>(), edges = Heap<Edge>()
  edges.push(Edge { from: entry, share: 1.0, to: coin.start().machine, weight: 1.0 }, is_likelier)
  while edges.pop(is_likelier) is some(edge) {
    var place = unknown
    if edge.to.position is :landed(is_heads) {
      place = if is_heads { heads } else { tails }
    } else if places.get(edge.to) is some(seen) {
      place = seen
    } else if edge.weight >= cutoff {
      place = rows.size
      places[edge.to] = place
      rows.push(Map())
      tenths = if edge.to.position is :flipping(name) { tenths_of(name) } else { 5 }
      for (draw, share) in [(true, F64(tenths) / 10.0), (false, F64(10 - tenths) / 10.0)] {
        if share == 0.0 { continue }
        var to = copy edge.to
        to.feed(draw)
        edges.push(Edge { from: place, share, to, weight: edge.weight * share }, is_likelier)
      }
    }

    rows[edge.from].get_or_insert(place, 0.0) += edge.share
  }

  rows
}

// Rewrites each row in terms of earlier places alone. Nothing is subtracted, so even a tiny chance
// keeps its precision.
fn eliminate(edit rows: List<Row>) {
  for at in reverse entry..rows.size {
    var row = replace(edit rows[at], Map())
    while row.keys().max() is some(later) and later > at {
      weight = row.swap_remove(later) else panic("it's a key")
      for place, share in rows[later] { row.get_or_insert(place, 0.0) += weight * share }
    }

    // A run that comes back here only tries again. If that's all it can do, it never lands.
    _ = row.swap_remove(at)
    if row.all((place, _) => place == flips) { row[unknown] = 1.0 }
    var total = 0.0
    for place, share in row {
      if place != flips { total += share }
    }

    for place, share in row { rows[at][place] = share / total }
  }
}

// Follows rarer and rarer states until the bounds are within `width`, or gives up and returns wider
// ones. A state can be likely though each path to it is very rare, as after hundreds of tosses of a
// polynomial's coin, so the cutoff falls faster each time.
pub fn solve(coin: Coin, tenths_of: fn(Str) -> Tenths, width: F64) -> Solution {
  var cutoff = width / 1000.0, step = 100.0
  loop {
    var rows = rows_of(coin, tenths_of, cutoff)
    eliminate(edit rows)
    low = rows[entry].get(heads) else 0.0
    gap = rows[entry].get(unknown) else 0.0
    if gap < width or cutoff == 0.0 { return Solution { low, high: low + gap } }
    cutoff /= step
    step *= step
  }
}

test "a ratio that takes 10^18 rounds is solved, and one that never lands is unknown" {
  rare = coins.source("p").power(18)
  coin = rare.against(rare, weight: coins.fraction(3))
  found = solve(coin, _ => 1, width: 1e-9)
  expect (found.low - 0.75).abs() < 1e-12 and (found.high - 0.75).abs() < 1e-9
  expect solve(coin, _ => 0, width: 1e-9) == Solution { low: 0.0, high: 1.0 }
}

// The true chance is from `low` to `high`. `flips` is their average number, but for those that a
// run would take after it reached a state that's unknown.
pub data Measure { low: F64, high: F64, flips: F64 }

// The machine once its flip, or the known chance that it's drawing bits for, has landed.
fn after_landing(machine: Machine, side: Bool) -> Machine {
  var after = copy machine
  :comparing(threshold) = machine.position else {
    after.feed(side)
    return after
  }

  var left = threshold
  while left.certain_side() is none {
    left = left.after_bit(not side)
    after.feed(not side)
  }

  after
}

fn chance_of_landing_heads(machine: Machine, chance_of: fn(Str) -> F64) -> F64 {
  match machine.position {
    :flipping(name) => chance_of(name)
    :comparing(threshold) => {
      chance = threshold.to_chance()
      chance.heads.to_integer().divide_to_float(chance.total.to_integer()) else panic("it's finite")
    }
    :landed(_) => panic("it draws no more")
  }
}

// Follows the `size` states that are nearest the start, however rare the paths to them are.
fn nearest_rows(coin: Coin, chance_of: fn(Str) -> F64, size: Int) -> List<Row> {
  var rows = List.filled(entry + 1, Row()), places = Map<Machine, Int>()
  var edges = Deque<(Int, F64, Machine)>()
  edges.push_back((entry, 1.0, coin.start().machine))
  while edges.pop_front() is some((from, share, to)) {
    var place = unknown
    if to.position is :landed(is_heads) {
      place = if is_heads { heads } else { tails }
    } else if places.get(to) is some(seen) {
      place = seen
    } else if places.size < size {
      place = rows.size
      places[to] = place
      rows.push(if to.position is :flipping(_) { Map.of_pairs([(flips, 1.0)]) } else { Row() })
      chance = chance_of_landing_heads(to, chance_of)
      if chance > 0.0 { edges.push_back((place, chance, after_landing(to, true))) }
      if chance < 1.0 {
        edges.push_back((place, 1.0 - chance, after_landing(to, false)))
      }
    }

    rows[from].get_or_insert(place, 0.0) += share
  }

  rows
}

// Like `solve`, for a coin whose runs take so many draws that every path is rare. It takes a known
// chance in one step, which leaves far fewer states. It doesn't return unless runs land with at
// least the chance 1 - `width`.
pub fn measure(coin: Coin, chance_of: fn(Str) -> F64, width: F64) -> Measure {
  var size = 1000
  loop {
    var rows = nearest_rows(coin, chance_of, size)
    eliminate(edit rows)
    low = rows[entry].get(heads) else 0.0
    gap = rows[entry].get(unknown) else 0.0
    if gap < width {
      return Measure { low, high: low + gap, flips: rows[entry].get(flips) else 0.0 }
    }

    size *= 2
  }
}

test "a ratio is measured to take the (c + 1) / (cp + q) flips that it's known to" {
  coin = coins.source("p").against(coins.source("q"), weight: coins.fraction(5, 3))
  found = measure(coin, name => if name == "p" { 0.3 } else { 0.8 }, width: 1e-9)
  expect (found.low - 5.0 / 13.0).abs() < 1e-12 and found.high == found.low
  expect (found.flips - 8.0 / 3.9).abs() < 1e-12
}

test "an exponential, which has no last state, is measured to take (exp(p) - 1) / p flips" {
  found = measure(coins.source("p").exp_minus(), _ => 0.3, width: 1e-9)
  expect (found.low - F64(-0.3).exp()).abs() < 1e-9
  expect (found.flips - (F64(0.3).exp() - 1.0) / 0.3).abs() < 1e-9
}
