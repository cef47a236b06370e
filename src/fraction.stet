// Exact fractions whose numerator and denominator each fit in 64 bits.

// Leaving out the smallest Int means that every numerator can be negated.
type Numerator = Int where it > Int.min_value()
type Denominator = Int where it > 0

// A fraction is kept in lowest terms, so `==` compares values.
pub type Fraction { pub readonly numerator: Numerator, pub readonly denominator: Denominator }

pub Fraction is Equal

// Arithmetic never rounds. It fails with :overflow if the answer, in lowest terms, doesn't fit.
pub type FractionError = zero_denominator | overflow

pub FractionError is Shown {
  fn text(self) -> Text {
    match self {
      :zero_denominator => "a fraction can't have a denominator of zero"
      :overflow => "a fraction's numerator or denominator doesn't fit in 64 bits"
    }
  }
}

pub Fraction is Shown {
  fn text(self) -> Text {
    if @denominator == 1 { "{@numerator}" } else { "{@numerator}/{@denominator}" }
  }
}

pub const zero = Fraction { numerator: 0, denominator: 1 }

pub fn Fraction.new(numerator: Int, denominator: Int = 1) -> Fraction fails FractionError {
  if denominator == 0 { fail :zero_denominator }

  // Int.gcd can't take the smallest Int, which is even.
  is_even = numerator % 2 == 0 and denominator % 2 == 0
  (top, bottom) = if is_even { (numerator / 2, denominator / 2) } else { (numerator, denominator) }
  if min(top, bottom) == Int.min_value() { fail :overflow }

  common = top.gcd(bottom) * bottom.sign()
  narrowed(top / common, bottom / common)
}

pub fn Fraction.plus(self, other: Fraction) -> Fraction fails FractionError {
  // Only a factor that the denominators share can cancel, so no wide gcd is needed.
  common = @denominator.gcd(other.denominator)
  sum = i128(@numerator) * (other.denominator / common)
    + i128(other.numerator) * (@denominator / common)

  canceled = common.gcd(Int(sum % common))
  narrowed(sum / canceled, i128(@denominator / common) * (other.denominator / canceled))
}

pub fn Fraction.minus(self, other: Fraction) -> Fraction fails FractionError {
  @plus(Fraction { numerator: -other.numerator, denominator: other.denominator })
}

pub fn Fraction.times(self, other: Fraction) -> Fraction fails FractionError {
  first = @numerator.gcd(other.denominator)
  second = other.numerator.gcd(@denominator)
  narrowed(
    i128(@numerator / first) * (other.numerator / second),
    i128(@denominator / second) * (other.denominator / first),
  )
}

pub fn Fraction.divided_by(self, other: Fraction) -> Fraction fails FractionError {
  @times(Fraction(other.denominator, other.numerator))
}

pub fn Fraction.is_less_than(self, other: Fraction) -> Bool {
  claim result == not is_at_most(other, self)

  i128(@numerator) * other.denominator < i128(other.numerator) * @denominator
}

// The caller has already put the fraction in lowest terms.
fn narrowed(numerator: i128, denominator: i128) -> Fraction fails FractionError {
  if numerator.abs() > Int.max_value() or denominator > Int.max_value() { fail :overflow }
  Fraction { numerator: Int(numerator), denominator: Int(denominator) }
}

// The order of fractions, for claims.
pub spec fn is_at_most(a: Fraction, b: Fraction) -> Bool {
  a.numerator * b.denominator <= b.numerator * a.denominator
}
