// Exact fractions whose numerator and denominator each fit in 64 bits.

// Leaving out the smallest Int means that every numerator can be negated.
type Numerator = Int where it > Int.min_value()
type Denominator = Int where it > 0

// A fraction is kept in lowest terms, so `==` compares values.
pub type Fraction { pub readonly numerator: Numerator, pub readonly denominator: Denominator }

pub Fraction is Equal

// Arithmetic never rounds. It fails with :overflow if the answer, in lowest terms, doesn't fit.
pub type FractionError = zero_denominator | overflow

pub FractionError is Shown {
  fn text(self) -> Text {
    match self {
      :zero_denominator => "a fraction can't have a denominator of zero"
      :overflow => "a fraction's numerator or denominator doesn't fit in 64 bits"
    }
  }
}

pub Fraction is Shown {
  fn text(self) -> Text {
    if @denominator == 1 { "{@numerator}" } else { "{@numerator}/{@denominator}" }
  }
}

pub const zero = Fraction { numerator: 0, denominator: 1 }

pub fn Fraction.new(numerator: Int, denominator: Int = 1) -> Fraction fails FractionError {
  claim if succeeds { result.equals(numerator, denominator) }
  claim (fails :zero_denominator) == (denominator == 0)
  claim if denominator != 0 and min(numerator, denominator) > Int.min_value() { succeeds }

  if denominator == 0 { fail :zero_denominator }

  // Int.gcd can't take the smallest Int, which is even.
  is_even = numerator % 2 == 0 and denominator % 2 == 0
  (top, bottom) = if is_even { (numerator / 2, denominator / 2) } else { (numerator, denominator) }
  if min(top, bottom) == Int.min_value() { fail :overflow }

  common = top.gcd(bottom) * bottom.sign()
  prove top / common * common == top and bottom / common * common == bottom
  prove top / common * bottom == top * (bottom / common)
  narrowed(top / common, bottom / common)
}

pub fn Fraction.plus(self, other: Fraction) -> Fraction fails FractionError {
  claim if succeeds { is_sum(result, self, other) }

  // Only a factor that the denominators share can cancel, so no wide gcd is needed.
  common = @denominator.gcd(other.denominator)
  sum = i128(@numerator) * (other.denominator / common)
    + i128(other.numerator) * (@denominator / common)

  canceled = common.gcd(Int(sum % common))
  prove @denominator / common * common == @denominator
  prove other.denominator / common * common == other.denominator
  prove sum / canceled * canceled == sum by { divides_sum(sum, common, canceled) }
  prove other.denominator / canceled * canceled == other.denominator
  narrowed(sum / canceled, i128(@denominator / common) * (other.denominator / canceled))
}

pub fn Fraction.minus(self, other: Fraction) -> Fraction fails FractionError {
  claim if succeeds { is_sum(self, result, other) }

  @plus(Fraction { numerator: -other.numerator, denominator: other.denominator })
}

pub fn Fraction.times(self, other: Fraction) -> Fraction fails FractionError {
  claim if succeeds {
    result.equals(@numerator * other.numerator, @denominator * other.denominator)
  }

  first = @numerator.gcd(other.denominator)
  second = other.numerator.gcd(@denominator)
  narrowed(
    i128(@numerator / first) * (other.numerator / second),
    i128(@denominator / second) * (other.denominator / first),
  )
}

pub fn Fraction.divided_by(self, other: Fraction) -> Fraction fails FractionError {
  claim if succeeds {
    result.equals(@numerator * other.denominator, @denominator * other.numerator)
  }

  @times(Fraction(other.denominator, other.numerator))
}

pub fn Fraction.is_less_than(self, other: Fraction) -> Bool {
  claim result == not is_at_most(other, self)

  i128(@numerator) * other.denominator < i128(other.numerator) * @denominator
}

// The caller has already put the fraction in lowest terms.
fn narrowed(numerator: i128, denominator: i128) -> Fraction fails FractionError {
  if numerator.abs() > Int.max_value() or denominator > Int.max_value() { fail :overflow }
  Fraction { numerator: Int(numerator), denominator: Int(denominator) }
}

// The order of fractions, for claims.
pub spec fn is_at_most(a: Fraction, b: Fraction) -> Bool {
  a.numerator * b.denominator <= b.numerator * a.denominator
}

pub spec fn is_same(a: Fraction, b: Fraction) -> Bool { a.equals(b.numerator, b.denominator) }

// The fraction has the value of top / bottom.
pub spec fn Fraction.equals(self, top: Int, bottom: Int) -> Bool {
  bottom != 0 and @numerator * bottom == top * @denominator
}

pub spec fn is_sum(total: Fraction, a: Fraction, b: Fraction) -> Bool {
  total.equals(
    a.numerator * b.denominator + b.numerator * a.denominator,
    a.denominator * b.denominator,
  )
}

proof fn divides_sum(n: Int, common: Int, factor: Int) {
  require common > 0 and factor > 0 and common % factor == 0 and n % common % factor == 0
  claim n / factor * factor == n
}

pub proof fn sums_agree(one: Fraction, other: Fraction, a: Fraction, b: Fraction) {
  require is_sum(one, a, b) and is_sum(other, a, b)
  claim is_same(one, other)

  common = a.denominator * b.denominator
  prove one.numerator * other.denominator * common == other.numerator * one.denominator * common
}
