part of plan

// Stopping early changes nothing, since all the rows that could still be reached are the same.
proof fn repeats_decide(rows: [Row], p: Rational, heads: Int, left: Int, world: World) {
  require has_true_repeats(rows), 0 <= heads < rows.size
  decreases left

  spec chance = rows[heads].plan.chance(world)
  claim if left <= rows[heads].repeats {
    formula.average(rows.map(row => row.plan.chance(world)), p, heads, left) == chance
  }

  if 0 < left <= rows[heads].repeats {
    repeats_decide(rows, p, heads + 1, left - 1, world)
    repeats_decide(rows, p, heads, left - 1, world)
    rational.plain_mixes(p, chance)
  }
}
