import big { Integer }

expect Fraction(6, -8) == Fraction(-3, 4)
expect Fraction(0, -7) == zero
expect "{Fraction(10, 8)} {Fraction(-6, 3)}" == "5/4 -2"
expect Fraction(1, 3).plus(Fraction(1, 6)) == Fraction(1, 2)
expect Fraction(1, 3).minus(Fraction(1, 3)) == zero
expect Fraction(1, 0) fails :zero_denominator
expect Fraction(1).divided_by(zero) fails :zero_denominator
expect Fraction(Int.min_value()) fails :overflow
expect Fraction(Int.min_value(), Int.min_value()) == Fraction(1)

test "fractions that a float can't tell apart are still in order" {
  largest = Int.max_value()
  expect Fraction(largest - 2, largest - 1).is_less_than(Fraction(largest - 1, largest))
}

fn product(a: Int, b: Int) -> Integer { Integer.from_int(a).mul_int(b) }

// Returns the fraction in lowest terms, or none if there's no such Fraction.
fn reduced(top: Integer, bottom: Integer) -> Fraction? {
  if bottom.is_zero() { return none }
  common = top.magnitude.gcd(bottom.magnitude).to_integer().mul_int(bottom.sign())
  numerator = try (try top.div_rem_floor(common)).quotient.to_int()
  denominator = try (try bottom.div_rem_floor(common)).quotient.to_int()
  if numerator == Int.min_value() { none } else { Fraction { numerator, denominator } }
}

fn answer(operation: fn() -> Fraction fails FractionError) -> Fraction? {
  operation() catch _ { return none }
}

test "arithmetic agrees with big integers, and fails only if the answer doesn't fit" (
  a: Int,
  b: Int,
  c: Int,
  d: Int,
) {
  expect answer(() => Fraction(a, b)) == reduced(product(a, 1), product(b, 1))
  x = answer(() => Fraction(a, b)) else return
  y = answer(() => Fraction(c, d)) else return
  expect answer(() => x.plus(y)) == reduced(product(a, d).add(product(c, b)), product(b, d))
  expect answer(() => x.minus(y)) == reduced(product(a, d).sub(product(c, b)), product(b, d))
  expect answer(() => x.times(y)) == reduced(product(a, c), product(b, d))
  expect answer(() => x.divided_by(y)) == reduced(product(a, d), product(b, c))
}
