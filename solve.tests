// Finds a coin's true chance by solving the equations between its machine's states. Unlike the
// paths in bounds.tests, these aren't held up by a loop, so a ratio that takes billions of draws is
// as easy as any other.

import ./bounds { Tenths }
import ./coins { Coin }
import ./machine { Machine }

// The true chance is from `low` to `high`, apart from the rounding of floats.
pub data Solution { low: F64, high: F64 }

// Where a run goes from some state, and with what chance. The first three places aren't states.
type Row = Map<Int, F64>

const heads = 0
const tails = 1
const unknown = 2

// A run can go from the state at place `from` to this one. `weight` is the chance of its whole
// path.
type Edge { from: Int, share: F64, to: Machine, weight: F64 }

fn is_likelier(a: Edge, b: Edge) -> Bool { a.weight > b.weight }

// A series has no last trial, so a state counts as unknown if no path to it has the chance
// `cutoff`.
fn rows_of(coin: Coin, tenths_of: fn(Str) -> Tenths, cutoff: F64) -> List<Row> {
  // Row 3 leads to the first state.
  var rows = List.filled(4, Map<Int, F64>()), places = Map<Machine, Int>(), edges = Heap<Edge>()
  edges.push(Edge { from: 3, share: 1.0, to: coin.start().machine, weight: 1.0 }, is_likelier)
  while edges.pop(is_likelier) is some(edge) {
    var place = unknown
    if edge.to.position is :landed(is_heads) {
      place = if is_heads { heads } else { tails }
    } else if places.get(edge.to) is some(seen) {
      place = seen
    } else if edge.weight >= cutoff {
      place = rows.size
      places[edge.to] = place
      rows.push(Map())
      tenths = if edge.to.position is :flipping(name) { tenths_of(name) } else { 5 }
      for (draw, share) in [(true, F64(tenths) / 10.0), (false, F64(10 - tenths) / 10.0)] {
        if share == 0.0 { continue }
        var to = copy edge.to
        to.feed(draw)
        edges.push(Edge { from: place, share, to, weight: edge.weight * share }, is_likelier)
      }
    }

    rows[edge.from].get_or_insert(place, 0.0) += edge.share
  }

  rows
}

// Rewrites each row in terms of earlier places alone. Nothing is subtracted, so even a tiny chance
// keeps its precision.
fn eliminate(edit rows: List<Row>) {
  for at in reverse 3..rows.size {
    var row = replace(edit rows[at], Map())
    while row.keys().max() is some(later) and later > at {
      weight = row.swap_remove(later) else panic("it's a key")
      for place, share in rows[later] { row.get_or_insert(place, 0.0) += weight * share }
    }

    // A run that comes back here only tries again. If that's all it can do, it never lands.
    _ = row.swap_remove(at)
    if row.is_empty() { row[unknown] = 1.0 }
    var total = 0.0
    for _, share in row { total += share }
    for place, share in row { rows[at][place] = share / total }
  }
}

// Follows rarer and rarer states until the bounds are within `width`, or gives up and returns wider
// ones. A state can be likely though each path to it is very rare, as after hundreds of tosses of a
// polynomial's coin, so the cutoff falls faster each time.
pub fn solve(coin: Coin, tenths_of: fn(Str) -> Tenths, width: F64) -> Solution {
  var cutoff = width / 1000.0, step = 100.0
  loop {
    var rows = rows_of(coin, tenths_of, cutoff)
    eliminate(edit rows)
    low = rows[3].get(heads) else 0.0
    gap = rows[3].get(unknown) else 0.0
    if gap < width or cutoff == 0.0 { return Solution { low, high: low + gap } }
    cutoff /= step
    step *= step
  }
}

test "a ratio that takes 10^18 rounds is solved, and one that never lands is unknown" {
  rare = coins.source("p").power(18)
  coin = rare.against(rare, weight: coins.fraction(3))
  found = solve(coin, _ => 1, width: 1e-9)
  expect (found.low - 0.75).abs() < 1e-12 and (found.high - 0.75).abs() < 1e-9
  expect solve(coin, _ => 0, width: 1e-9) == Solution { low: 0.0, high: 1.0 }
}
