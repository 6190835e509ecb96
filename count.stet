// The step that tosses a Bernstein polynomial, by counting its part's heads.

part of plan

// Tosses `part` once for each row but the first, and then goes on to the row for the number of
// heads.
pub type Count { pub readonly part: Plan, rows: Frozen<List<Row>> }
  claim not @part.is_certain()
  claim @rows.value.size >= 2 and has_true_repeats(@rows.value)
  claim every side: Bool {
    any row in @rows.value { not row.plan.is_always(side) }
  }

// `repeats` is how many of the rows that come straight after this one are the same as it.
pub data Row { plan: Plan, repeats: Int }

spec fn has_true_repeats(rows: [Row]) -> Bool {
  every k, row in rows {
    row.repeats == 0
      or (row.repeats > 0
        and k + 1 < rows.size
        and rows[k + 1].repeats == row.repeats - 1
        and identical(rows[k + 1].plan, row.plan))
  }
}

pub spec fn Count.chances(self, world: World) -> [Rational] {
  claim every value in result { value.is_chance() }

  @rows.value.map(row => row.plan.chance(world))
}

// The chance of heads that's left once some of the tosses have landed.
pub spec fn Count.chance_after(self, heads: Int, tails: Int, world: World) -> Rational {
  formula.average(@chances(world), @part.chance(world), heads, @rows.value.size - 1 - heads - tails)
}

// Lands heads with `chances[k]` if k tosses of the part do, out of one fewer than there are
// chances.
pub fn count(part: Plan, chances: [Chance]) -> Plan {
  require chances.size > 0
  spec values = chances.map(chance => chance.value())
  claim every world: World {
    result.chance(world) == formula.bernstein(values, part.chance(world))
  }

  last = chances.size - 1
  if certain_side(part) is some(side) {
    proof average_of_certain_tosses(values, side, 0, last)
    return known(chances[if side { last } else { 0 }])
  }

  var rows = chances.map(chance => Row { plan: known(chance), repeats: 0 })
  for k in reverse 0..last {
    invariant has_true_repeats(rows)
    invariant every j in 0..k { rows[j].repeats == 0 }
    invariant every side: Bool {
      if every j in k..=last { rows[j].plan.is_always(side) } { rows[k].repeats == last - k }
    }

    if rows[k].plan == rows[k + 1].plan { rows[k].repeats = rows[k + 1].repeats + 1 }
  }

  prove every world: World { rows.map(row => row.plan.chance(world)) == values }
  if rows[0].repeats == last {
    prove every world: World { values[0] == formula.bernstein(values, part.chance(world)) } by {
      repeats_decide(rows, part.chance(world), 0, last, world)
    }

    return rows[0].plan
  }

  count_of_rows(part, rows)
}

// This is apart from `count` because the two together take a long search to prove.
fn count_of_rows(part: Plan, take rows: List<Row>) -> Plan {
  proved require not part.is_certain() and rows.size >= 2 and has_true_repeats(rows)
  proved require every side: Bool {
    any row in rows { not row.plan.is_always(side) }
  }

  claim every world: World {
    result.chance(world)
      == formula.bernstein((old rows).map(row => row.plan.chance(world)), part.chance(world))
  }

  Frozen.of(Step.count(Count { part, rows: Frozen.of(rows) }))
}

// Returns the plan to go on to, if it's the same however the remaining tosses land.
pub fn Count.decided(self, heads: Int, tails: Int) -> Plan? {
  claim if result is some(plan) {
    every world: World { plan.chance(world) == @chance_after(heads, tails, world) }
  } by {
    repeats_decide(
      @rows.value,
      @part.chance(world),
      heads,
      @rows.value.size - 1 - heads - tails,
      world,
    )
  }

  claim if result is none { heads + tails < @rows.value.size - 1 }

  tosses_left = @rows.value.size - 1 - heads - tails
  row = @rows.value[heads]
  if row.repeats >= tosses_left { row.plan } else { none }
}
