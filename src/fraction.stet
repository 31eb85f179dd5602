// Exact fractions of any size, which is how callers give and get times and delays.

import big { Integer }
import ./exact { Exact }

// A fraction is always in lowest terms, so == compares values.
pub type Fraction { pub readonly numerator: Integer, pub readonly denominator: Integer }
  where not denominator.negative and not denominator.is_zero()

Fraction is Equal

pub Fraction is Shown, FromText {
  misfit = "must be a fraction, such as 3, -2.5 or 1/3"

  fn text(self) -> Text {
    if @denominator.to_int() == 1 { "{@numerator}" } else { "{@numerator}/{@denominator}" }
  }

  fn read(text: Str) -> Fraction? { Fraction.parse(text) }
}

pub fn Fraction.new(numerator: Int, denominator: Int = 1) -> Fraction {
  require denominator != 0

  ratio(Integer.from_int(numerator), Integer.from_int(denominator))
}

// Reads "3", "-2.5" or "1/3" exactly.
pub fn Fraction.parse(text: Str) -> Fraction? {
  (above, below) = text.cut('/')
  if below is some(digits) {
    denominator = try parse_integer(digits)
    if denominator.is_zero() { return none }
    return ratio(try parse_integer(above), denominator)
  }

  (whole, after_point) = text.cut('.')
  places = after_point else ""
  if not places.bytes.all(byte => byte.is_digit()) { return none }
  ratio(try parse_integer(whole + places), Integer.from_int(10).pow(places.size))
}

// The usual limit on digits would refuse a time that a state was saved with.
fn parse_integer(text: Str) -> Integer? { Integer.parse_decimal(text, max_digits: text.size) }

// Returns the exact value of a finite float.
internal fn fraction_of(number: F64) -> Fraction {
  (mantissa, exponent) = number.frexp()
  digits = Integer.from_float(mantissa.ldexp(float_bits)) else panic("the float is finite")
  shift = exponent - float_bits
  ratio(digits.shl(max(shift, 0)), Integer.from_int(1).shl(max(-shift, 0)))
}

const float_bits = 53

internal fn ratio(numerator: Integer, denominator: Integer) -> Fraction {
  require not denominator.is_zero()

  claim result.numerator.value() * denominator.value()
    == numerator.value() * result.denominator.value()

  common = numerator.magnitude.gcd(denominator.magnitude)
  divisor = Integer.from_sign_and_magnitude(denominator.negative, common)
  Fraction {
    numerator: exact_quotient(numerator, divisor),
    denominator: exact_quotient(denominator, divisor),
  }
}

fn exact_quotient(dividend: Integer, divisor: Integer) -> Integer {
  claim divisor.value() != 0 and result.value() * divisor.value() == dividend.value()

  division = dividend.div_rem_floor(divisor) else panic("a common divisor is never zero")
  if not division.remainder.is_zero() { panic("a common divisor leaves no remainder") }
  division.quotient
}

pub fn Fraction.plus(self, other: Fraction) -> Fraction {
  claim result.exact().minus(@exact()).is_same(other.exact())

  numerator = @numerator.mul(other.denominator).add(other.numerator.mul(@denominator))
  ratio(numerator, @denominator.mul(other.denominator))
}

pub fn Fraction.minus(self, other: Fraction) -> Fraction {
  claim result.numerator.value() * (@denominator.value() * other.denominator.value())
    == (
      @numerator.value() * other.denominator.value()
        - other.numerator.value() * @denominator.value()
    ) * result.denominator.value()
  claim result.exact().is_same(@exact().minus(other.exact()))

  numerator = @numerator.mul(other.denominator).sub(other.numerator.mul(@denominator))
  ratio(numerator, @denominator.mul(other.denominator))
}

pub fn Fraction.times(self, other: Fraction) -> Fraction {
  ratio(@numerator.mul(other.numerator), @denominator.mul(other.denominator))
}

// Returns the time that's so many lengths before this one.
internal fn Fraction.back_by(self, length: Fraction, count: Int) -> Fraction {
  claim result.exact().is_same(@exact().minus(length.exact().times(count)))

  numerator =
    @numerator.mul(length.denominator).sub(length.numerator.mul_int(count).mul(@denominator))
  ratio(numerator, @denominator.mul(length.denominator))
}

pub fn Fraction.is_less_than(self, other: Fraction) -> Bool {
  claim result == is_less(self, other)

  @numerator.mul(other.denominator).compare(other.numerator.mul(@denominator)) < 0
}

// Returns -1, 0 or 1.
pub fn Fraction.sign(self) -> Int { @numerator.sign() }

// Returns the nearest float, which is an infinity if the fraction is beyond all the others.
pub fn Fraction.to_float(self) -> F64 {
  @numerator.divide_to_float(@denominator) else F64.infinity().copysign(F64(@sign()))
}

// Returns the float that's nearest to this divided by `whole`.
internal fn Fraction.share_of(self, whole: Fraction) -> F64 {
  require whole.sign() != 0

  @times(ratio(whole.denominator, whole.numerator)).to_float()
}

internal spec fn Fraction.exact(self) -> Exact {
  Exact { numerator: @numerator.value(), denominator: @denominator.value() }
}

pub spec fn is_less(a: Fraction, b: Fraction) -> Bool {
  a.numerator.value() * b.denominator.value() < b.numerator.value() * a.denominator.value()
}
