import ./coins { fraction }

expect fraction(6, -4) == fraction(-3, 2)
expect "{fraction(6, -4)} {fraction(0, -5)} {fraction(8, 2)}" == "-3/2 0 4"
expect "{fraction(Int.min_value(), -1)}" == "9223372036854775808"
expect fraction(1, 0) fails ZeroDenominator {}
