test "a constant outside 0 to 1 is refused" {
  value = fraction(each(-1, 1001), 1000)
  expect constant(value) fails :not_a_chance(refused) and refused == value
}
