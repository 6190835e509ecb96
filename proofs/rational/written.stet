// The tool that most laws are proved with: work both sides out as a Written, and compare them.

part of rational

// A number, with one way of writing it that needn't be in lowest terms. Working a formula out in
// these turns a law about rationals into one about whole numbers, which the prover can multiply
// out.
spec type Written { value: Rational, top: Int, bottom: Int }
  claim @bottom > 0 and @value == ratio(@top, @bottom)

spec fn written(x: Rational) -> Written {
  proof is_its_ratio(x)

  Written { value: x, top: x.numerator, bottom: x.denominator }
}

spec fn over(top: Int, bottom: Int) -> Written {
  require bottom > 0

  Written { value: ratio(top, bottom), top, bottom }
}

// Arithmetic.

spec fn Written.plus(self, other: Written) -> Written {
  proof plus_of_ratios(@top, @bottom, other.top, other.bottom)

  Written {
    value: @value.plus(other.value),
    top: @top * other.bottom + other.top * @bottom,
    bottom: @bottom * other.bottom,
  }
}

spec fn Written.minus(self, other: Written) -> Written {
  proof minus_of_ratios(@top, @bottom, other.top, other.bottom)

  Written {
    value: @value.minus(other.value),
    top: @top * other.bottom - other.top * @bottom,
    bottom: @bottom * other.bottom,
  }
}

spec fn Written.times(self, other: Written) -> Written {
  proof times_of_ratios(@top, @bottom, other.top, other.bottom)

  Written {
    value: @value.times(other.value),
    top: @top * other.top,
    bottom: @bottom * other.bottom,
  }
}

spec fn Written.divided_by(self, other: Written) -> Written {
  require other.top > 0

  proof quotient_of_ratios(@top, @bottom, other.top, other.bottom)

  Written {
    value: @value.divided_by(other.value),
    top: @top * other.bottom,
    bottom: @bottom * other.top,
  }
}

spec fn Written.complement(self) -> Written {
  proof complement_of_ratio(@top, @bottom)

  Written { value: @value.complement(), top: @bottom - @top, bottom: @bottom }
}

spec fn Written.mix(self, a: Written, b: Written) -> Written {
  proof mix_of_ratios(@top, @bottom, a.top, a.bottom, b.top, b.bottom)

  Written {
    value: mix(@value, a.value, b.value),
    top: @top * a.top * b.bottom + (@bottom - @top) * b.top * a.bottom,
    bottom: @bottom * a.bottom * b.bottom,
  }
}

// From whole numbers back to values.

proof fn same_value(x: Written, y: Written) {
  require x.top * y.bottom == y.top * x.bottom
  claim x.value == y.value

  same_ratio(x.top, x.bottom, y.top, y.bottom)
}

// This is for a law that's too large to multiply across.
proof fn scaled(x: Written, factor: Int, y: Written) {
  require y.top == factor * x.top, y.bottom == factor * x.bottom
  claim x.value == y.value

  same_value(x, y)
}

proof fn same_order(x: Written, y: Written) {
  claim x.value.is_at_most(y.value) == (x.top * y.bottom <= y.top * x.bottom)

  order_of_ratios(x.top, x.bottom, y.top, y.bottom)
}

proof fn share_of_written(x: Written, y: Written, a: Int, b: Int, d: Int) {
  require d > 0, x.top * d == a * x.bottom, y.top * d == b * y.bottom
  claim share(x.value, y.value) == if a + b > 0 { ratio(a, a + b) } else { zero() }

  same_value(x, over(a, d))
  same_value(y, over(b, d))
  share_of_ratios(a, b, d)
}
