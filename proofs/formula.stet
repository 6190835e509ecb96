// Why a walk's formula follows its steps, and what it comes to.

part of formula

proof fn sign_of_power(x: Rational, n: Int) {
  require x.numerator >= 0
  decreases n
  claim x.power(n).numerator >= 0
  claim if x.numerator > 0 { x.power(n).numerator > 0 }
  claim if x.is_chance() { x.power(n).is_chance() }

  if n > 0 {
    sign_of_power(x, n - 1)
    rational.signs(x, x.power(n - 1))
  }
}

proof fn powers_add_up(x: Rational, m: Int, n: Int) {
  require x.numerator >= 0, 0 <= m <= n
  decreases n

  spec few = powers_below(x, m)
  spec many = powers_below(x, n)
  claim few.numerator >= 0 and few.is_at_most(many)
  claim if n > 0 { many.numerator > 0 }
  claim if m < n and x.numerator > 0 { not many.is_at_most(few) }

  if n > 0 {
    powers_add_up(x, min(m, n - 1), n - 1)
    powers_add_up(x, n - 1, n - 1)
    sign_of_power(x, n - 1)
    rational.signs(powers_below(x, n - 1), x.power(n - 1))
    if m < n {
      rational.adding_raises(few, powers_below(x, n - 1), x.power(n - 1))
    }
  }
}

// The sum of a geometric series, as 1 - (1 - x)(1 + x + ... + x^(n - 1)) = x^n.
proof fn powers_telescope(x: Rational, n: Int) {
  require n >= 0
  decreases n
  claim mix(powers_below(x, n), x, one()) == x.power(n)

  if n == 0 {
    rational.plain_mixes(x, one())
  } else {
    powers_telescope(x, n - 1)
    rational.one_more_power(powers_below(x, n - 1), x)
  }
}

proof fn ends_of_climb(x: Rational, height: Int, limit: Int) {
  require x.numerator >= 0, 0 <= height <= limit, limit >= 1

  spec chance = climb(x, height, limit)
  claim chance.is_chance()
  claim (chance == zero()) == (height == 0)
  claim if height == limit { chance == one() }
  claim if height < limit and x.numerator > 0 { chance != one() }

  powers_add_up(x, height, limit)
  powers_add_up(x, height, height)
  rational.ends_of_quotient(powers_below(x, height), powers_below(x, limit))
}

proof fn a_toll_is_uncertain(limit: Int) {
  require limit >= 1
  claim toll(limit).is_uncertain()

  each_try = ratio(limit, limit + 2)
  sign_of_power(each_try, limit - 1)
  rational.product_is_uncertain(each_try, each_try.power(limit - 1))
}

pub proof fn a_step_keeps_the_walk(x: Rational, height: Int, limit: Int, world: World) {
  require x.numerator >= 0, 0 < height < limit

  spec down = rational.share(x, one())
  claim world.walk(x, height, limit)
    == mix(down, world.walk(x, height - 1, limit), world.walk(x, height + 1, limit))

  powers_add_up(x, 0, limit)
  rational.a_step_keeps_the_climb(
    x,
    powers_below(x, height - 1),
    x.power(height - 1),
    powers_below(x, limit),
  )
  prove climb(x, height, limit)
    == mix(down, climb(x, height - 1, limit), climb(x, height + 1, limit))
  rational.mix_of_mix(
    down,
    climb(x, height - 1, limit),
    climb(x, height + 1, limit),
    toll(limit).times(world.past_toll(x, limit)),
    one(),
  )
}

pub proof fn ends_of_walk(x: Rational, limit: Int, world: World) {
  require x.numerator >= 0, limit >= 1
  claim world.walk(x, 0, limit) == one()
  claim if limit <= world.terms {
    world.walk(x, limit, limit) == toll(limit).times(world.walk(raised(x, limit), limit, 2 * limit))
  }

  ends_of_climb(x, 0, limit)
  ends_of_climb(x, limit, limit)
  rational.plain_mixes(toll(limit).times(world.past_toll(x, limit)), one())
}

// Whatever was promised, a walk can land tails, and it can land heads if it can step down.
pub proof fn a_walk_is_uncertain(x: Rational, height: Int, limit: Int, world: World) {
  require x.numerator >= 0, 0 < height < limit
  claim world.walk(x, height, limit) != one()
  claim if x.numerator > 0 { world.walk(x, height, limit).is_uncertain() }

  (top, onward) = (climb(x, height, limit), world.past_toll(x, limit))
  ends_of_climb(x, height, limit)
  a_toll_is_uncertain(limit)
  if onward != zero() { rational.product_is_uncertain(toll(limit), onward) }
  rational.plain_mixes(toll(limit).times(onward), one())
  rational.ends_of_chance(top)
  if top != one() {
    rational.ends_of_mix(top, toll(limit).times(onward), one(), true)
    rational.ends_of_mix(top, toll(limit).times(onward), one(), false)
  }
}

// If x is at most 1 - 4/limit, each toll leaves it that far below 1 for the next limit. So nothing
// is lost, wherever the formula stops.
pub proof fn a_walk_with_room_is_exact(x: Rational, height: Int, limit: Int, world: World) {
  require x.numerator >= 0, 0 <= height <= limit, limit >= 1
  require x.numerator * limit <= (limit - 4) * x.denominator
  decreases world.terms - limit
  claim world.walk(x, height, limit) == x.power(height)

  higher = raised(x, limit)
  rational.a_toll_leaves_room(x, limit)
  if limit <= world.terms { a_walk_with_room_is_exact(higher, limit, 2 * limit, world) }
  rational.power_of_product(ratio(limit, limit + 2), higher, limit)

  // The toll takes back just what the raised odds add.
  prove toll(limit).times(world.past_toll(x, limit)) == x.power(limit)

  // The climb is one geometric series over another.
  powers_telescope(x, height)
  powers_telescope(x, limit)
  powers_add_up(x, 0, limit)
  rational.a_climb_cancels(powers_below(x, height), powers_below(x, limit), x)
}
