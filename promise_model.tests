// Compares generated promises with a model of when they're refused, and of their odds and costs.

import ./coins { Coin }
import ./helpers { At, Tenths, p, q }
import ./recipes { Exponent, Sixths, sixths }
import ./solve { solve }

// The ways to hand a coin on, with its chance unchanged.
pub type Handover =
  | times_one
  | one_times
  | product(Exponent, Exponent)
  | power
  | minus_zero
  | over_one
  | mixture
  | sum

// In the second place is whether the 0 and the 1 are constants, or are simplified from a source.
pub type Handovers = List<(Handover, Bool)> where it.size <= 4

fn handed_on(n: Sixths, handovers: Handovers) -> Coin {
  var coin = coins.constant(sixths(n))
  for (handover, is_bare) in handovers {
    one = if is_bare { coins.constant(sixths(6)) } else { p().power(0) }
    zero = one.complement()
    coin = match handover {
      :times_one => coin.times(one)
      :one_times => one.times(coin)
      :product(ahead, behind) =>
        coins.product(List.filled(ahead, one) + [coin] + List.filled(behind, one))
      :power => coin.power(1)
      :mixture => coins.mixture([(sixths(6), coin)])
      :minus_zero if n > 0 => coin.minus(zero, sixths(1))
      :over_one if n < 6 => coin.divided_by(one, sixths(1))
      :sum if n < 6 => coins.sum([(sixths(6), coin), (sixths(6), zero)], sixths(1))
      // Their own promise would be false.
      :minus_zero | :over_one | :sum => coin
    }
  }

  coin
}

// A promise is made about two coins and some constants. `hidden` is a constant that's tossed, so
// that a promise can't be judged by it.
pub type Term = first | second | not_first | constant(Sixths, Handovers) | hidden(Sixths)

// A weight is in halves, and a margin in sixtieths.
pub type Weight = Int where -1 <= it <= 5
pub type Terms = List<(Weight, Term)> where it.size <= 3
pub type Promise = multiple(Weight, Term) | sum(Terms) | minus(Term, Term) | divided_by(Term, Term)

fn Term.coin(self, a: Coin, b: Coin) -> Coin {
  match self {
    :first => a
    :second => b
    :not_first => a.complement()
    :constant(n, handovers) => handed_on(n, handovers)
    :hidden(n) => coins.constant(sixths(6 - n)).complement()
  }
}

pub fn Promise.coin(self, a: Coin, b: Coin, sixtieths: Int) -> Coin {
  margin = coins.fraction(sixtieths, 60)
  match self {
    :multiple(n, term) => term.coin(a, b).multiple(sixths(3 * n), margin)
    :sum(terms) => coins.sum(terms.map(((n, term)) => (sixths(3 * n), term.coin(a, b))), margin)
    :minus(x, y) => x.coin(a, b).minus(y.coin(a, b), margin)
    :divided_by(x, y) => x.coin(a, b).divided_by(y.coin(a, b), margin)
  }
}

// Returns a term's chance in thirtieths, if a promise is judged by it.
fn Term.known(self) -> Int? {
  match self {
    :constant(n, _) => 5 * n
    :hidden(n) if n == 0 or n == 6 => 5 * n
    else => none
  }
}

fn Term.thirtieths(self, of_p: Tenths, of_q: Tenths) -> Int {
  match self {
    :first => 3 * of_p
    :second => 3 * of_q
    :not_first => 30 - 3 * of_p
    :constant(n, _) | :hidden(n) => 5 * n
  }
}

fn Promise.terms(self) -> List<(Weight, Term)> {
  match self {
    :multiple(n, term) => [(n, term)]
    :sum(terms) => terms
    :minus(x, y) | :divided_by(x, y) => [(2, x), (2, y)]
  }
}

// The widest margin that's true, if the terms have these chances.
fn Promise.room(self, chances: [Int]) -> Int {
  match self {
    :minus(_, _) => 2 * (chances[0] - chances[1])
    :divided_by(_, _) => 2 * (chances[1] - chances[0])
    else => 60 - List.filled_by(chances.size, i => @terms()[i].0 * chances[i]).sum()
  }
}

// The room is linear in each chance, so it's enough to try each unknown one at 0 and at 1.
fn Promise.can_be_kept(self, margin: Int) -> Bool {
  terms = @terms()
  for ends in 0..1 << terms.size {
    chances = List.filled_by(terms.size, i => terms[i].1.known() else (30 * ((ends >> i) % 2)))
    if @room(chances) >= margin { return true }
  }

  false
}

pub type Twelfths = Int where -1 <= it <= 13

test "any promise is refused for the right reason, or else accepted" (
  promise: Promise,
  twelfths: Twelfths,
) {
  (a, b, margin) = (p(), q(), 5 * twelfths)
  if margin <= 0 or margin >= 60 {
    expect promise.coin(a, b, margin) fails :not_a_margin(_)
  } else if promise.terms().any(term => term.0 < 0) {
    expect promise.coin(a, b, margin) fails :negative(_)
  } else if not promise.can_be_kept(margin) {
    expect promise.coin(a, b, margin) fails :false_promise
  } else {
    _ = promise.coin(a, b, margin)
  }
}

// Returns the chance that's described, the limit on its flips, and whether it needs its promise.
fn Promise.expected(self, chances: [Int], m: F64) -> (F64, F64, Bool) {
  match self {
    :minus(x, y) =>
      (F64(chances[0] - chances[1]) / 30.0, 20.0 / m, x.known() != 30 and y.known() != 0)
    :divided_by(x, _) if x.known() == 0 => (0.0, 0.0, false)
    :divided_by(_, y) =>
      (F64(chances[0]) / F64(chances[1]), 21.0 / (m * F64(chances[1]) / 30.0), y.known() != 30)
    else => {
      halves = @terms().filter(term => term.1.known() != 0).sum(term => term.0)
      (F64(60 - @room(chances)) / 60.0, 5.0 * F64(halves) / m, halves > 2)
    }
  }
}

// The margins include the widest that's true, unless that's so small that it's slow to measure.
test "any promise lands, and if it's true or needless, with its chance and within its limit" (
  promise: Promise,
  of_p: Tenths,
  of_q: Tenths,
) {
  set_time_limit(120s)
  chances = promise.terms().map(term => term.1.thirtieths(of_p, of_q))
  room = promise.room(chances)
  for margin in if room >= 6 { [min(room, 59), 30] } else { [50, 30] } {
    if promise.terms().any(term => term.0 < 0) or not promise.can_be_kept(margin) { continue }
    coin = promise.coin(p(), q(), margin)
    found = solve(coin, At.tenths(of_p, of_q), width: 1e-4)
    (chance, max_flips, needs_promise) = promise.expected(chances, F64(margin) / 60.0)
    if room >= margin or not needs_promise {
      expect found.has_chance(chance)
      expect found.flips <= if needs_promise { max_flips } else { min(max_flips, 1.0 + 1e-12) }
    }
  }
}
