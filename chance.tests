import ./coins { fraction }

fn chance(heads: Int, total: Int) -> Chance {
  Chance.of(fraction(heads, total)) else panic("not a chance")
}

expect Chance.of(fraction(-1, 1000)) is none and Chance.of(fraction(1001, 1000)) is none
expect chance(0, 3).certain_side() == false and chance(3, 3).certain_side() == true

test "3/8 is heads for three of the eight ways that three bits can fall" {
  number = each(0..8)
  var left = chance(3, 8)
  for place in reverse 0..3 { left = left.after_bit((number >> place) % 2 == 1) }
  expect left.certain_side() == (number < 3)
}

test "1/3 isn't rounded, however many of its digits the bits match" {
  var left = chance(1, 3)
  for _ in 0..500 {
    expect left.after_bit(true).certain_side() == false
    left = left.after_bit(false)
    expect left.after_bit(false).certain_side() == true
    left = left.after_bit(true)
    expect left.certain_side() is none
  }
}
