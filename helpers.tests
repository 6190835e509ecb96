// The sources that tests use, and the ways to answer a run's requests.

import random
import ./coins { Coin, Cost, Fraction, Outcome, Request, fraction }

pub fn p() -> Coin { coins.source("p") }
pub fn q() -> Coin { coins.source("q") }
pub fn r() -> Coin { coins.source("r") }

// The chances that a test gives those sources.
pub data At { p: F64, q: F64 = 0.0, r: F64 = 0.0 }

pub type Tenths = Int where 0 <= it <= 10

pub fn At.tenths(of_p: Tenths, of_q: Tenths) -> At {
  At { p: F64(of_p) / 10.0, q: F64(of_q) / 10.0 }
}

pub fn At.chance_of(self, name: Str) -> F64 {
  match name {
    "p" => @p
    "q" => @q
    "r" => @r
    else => panic("there's no source called {name}")
  }
}

// Answers at random. It allocates nothing, so it suits a test that counts bytes or makes many
// tosses.
pub fn At.draw(self, edit rng: random.Rng, request: Request) -> Bool {
  rng.chance(if request is :flip(name) { @chance_of(name) } else { 0.5 })
}

// Answers in the same way, and keeps its own record of what it was asked, to check a run's against.
pub type Supplier { at: At, rng: random.Rng, pub readonly asked: List<Request> = [] }

pub fn Supplier.new(at: At, seed: Int) -> Supplier { Supplier { at, rng: random.new(seed) } }

pub fn Supplier.draw(edit self, request: Request) -> Bool {
  @asked.push(request)
  @at.draw(edit @rng, request)
}

pub fn Supplier.given(self) -> Cost {
  var cost = Cost {}
  for request in @asked {
    if request is :flip(name) { cost.flips.increment(name) } else { cost.fair_bits += 1 }
  }

  cost
}

pub fn flips_in(asked: [Request]) -> Int { asked.count(request => request is :flip(_)) }

// What a test's `draw` fails with.
pub data NoDraw {}

// Returns the outcome of a run that needs exactly these draws.
pub fn outcome_of(coin: Coin, draws: [Bool]) -> Outcome {
  var run = coin.start()
  for draw in draws {
    :needs(request) = run.status() else panic("it landed early")
    run.answer(request, draw)
  }

  :landed(outcome) = run.status() else panic("it needs more draws")
  outcome
}

pub fn all_over(denominator: Int, numerators: [Int]) -> List<Fraction> {
  numerators.map(numerator => fraction(numerator, denominator))
}
