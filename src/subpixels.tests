import ./fraction { Fraction }

test "an offset is the scaled difference of two positions" (a: i16, b: i16, over: u8, scale: u8) {
  (origin, position) = (Fraction(a, 7), Fraction(b, Int(over) + 1))
  factor = Fraction(Int(scale) + 1, 4)
  expect of(position.minus(origin), factor) == between(origin, position, factor)
}

test "an offset needn't fit in a fraction" {
  (origin, position) = (Fraction(1, Int.max_value()), Fraction(1, Int.max_value() - 1))
  expect position.minus(origin) fails :overflow
  expect between(origin, position, Fraction(1)) == 0
  expect between(position, origin, Fraction(1)) == -1
}

test "an offset can span the whole range" {
  (first, last) = (Fraction(-max_pixel), Fraction((max_pixel << 20) + 1, 1 << 20))
  expect of(last, Fraction(1)) == max_pixel * per_pixel
  expect between(first, last, Fraction(1)) == 2 * max_pixel * per_pixel
  expect between(last, first, Fraction(1)) == -2 * max_pixel * per_pixel - 1
}
