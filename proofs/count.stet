// Why a count can stop early, or skip tosses that are certain.

part of plan

// Stopping early changes nothing, since all the rows that could still be reached are the same.
proof fn repeats_decide(rows: [Row], p: Rational, heads: Int, left: Int, world: World) {
  require has_true_repeats(rows), 0 <= heads < rows.size
  decreases left

  spec chance = rows[heads].plan.chance(world)
  claim if left <= rows[heads].repeats {
    formula.average(rows.map(row => row.plan.chance(world)), p, heads, left) == chance
  }

  if 0 < left <= rows[heads].repeats {
    repeats_decide(rows, p, heads + 1, left - 1, world)
    repeats_decide(rows, p, heads, left - 1, world)
    rational.plain_mixes(p, chance)
  }
}

proof fn average_of_certain_tosses(b: [Rational], side: Bool, heads: Int, left: Int) {
  require heads >= 0, left >= 0, heads + left < b.size
  decreases left

  spec p = certainty(side)
  claim formula.average(b, p, heads, left) == b[if side { heads + left } else { heads }]

  if left > 0 {
    average_of_certain_tosses(b, side, if side { heads + 1 } else { heads }, left - 1)
    rational.plain_mixes(
      formula.average(b, p, heads + 1, left - 1),
      formula.average(b, p, heads, left - 1),
    )
  }
}
