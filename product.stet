// Groups a product's factors so that each is quick to reach. Their order never changes.
//
// A product is a branch that lands tails if its selector does. The machine goes down the selectors
// to find the next factor, so if ((ab)c)d... were left as it's written, each toss would start with
// a step for every factor. Instead, the groups at the end merge as the digits of a binary counter
// carry. Reaching one of n factors then takes at most about 2 log n steps, and no factor is copied.

part of plan

// Joins two plans that aren't certain. All the new branches share `tails`.
fn product(first: Plan, second: Plan, tails: Plan) -> Plan {
  proved require not first.is_certain() and not second.is_certain() and tails.is_always(false)
  claim result.value is :branch(branch)
    and (first.value is :branch(_) or identical(branch.selector, first))
  claim every world: World {
    result.chance(world) == first.chance(world).times(second.chance(world))
  }

  var front = first, back = second
  while front.value is :branch(Branch { selector, if_heads, if_tails, .. })
      and certain_side(if_tails) == false
      and rank(if_heads) <= rank(back) {
    invariant first.value is :branch(_) or identical(front, first)

    // Moving a factor from the front to the back leaves their product as it was.
    invariant every world: World {
      front.chance(world).times(back.chance(world))
        == first.chance(world).times(second.chance(world))
    }

    decreases selectors(front)

    prove every world: World {
      front.chance(world).times(back.chance(world))
        == selector.chance(world).times(if_heads.chance(world).times(back.chance(world)))
    } by {
      rational.plain_mixes(selector.chance(world), if_heads.chance(world))
      rational.times_regroups(selector.chance(world), if_heads.chance(world), back.chance(world))
    }

    back = group(if_heads, back, tails)
    front = selector
  }

  group(front, back, tails)
}

fn group(first: Plan, second: Plan, tails: Plan) -> Plan {
  proved require not first.is_certain() and not second.is_certain() and tails.is_always(false)
  claim every world: World {
    result.chance(world) == first.chance(world).times(second.chance(world))
  } by {
    rational.plain_mixes(first.chance(world), second.chance(world))
  }

  (a, b) = (rank(first), rank(second))
  joined = if a == b { a + 1 } else { max(a, b) }
  Frozen.of(Step.branch(Branch {
    selector: first,
    if_heads: second,
    if_tails: tails,
    rank: joined,
  }))
}

// A product of rank r has at least 2^r factors. This stands in for their number, which can double
// with each call.
fn rank(plan: Plan) -> Int {
  if plan.value is :branch(branch) { branch.rank } else { 0 }
}

spec fn selectors(plan: Plan) -> Int {
  claim result >= 0

  if plan.value is :branch(branch) { 1 + selectors(branch.selector) } else { 0 }
}
