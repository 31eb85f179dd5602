type Denominator = i16 where it != 0

test "a tenth and two tenths make exactly three tenths" {
  expect Fraction(1, 10).plus(Fraction(2, 10)) == Fraction(3, 10)
}

test "a fraction prints in lowest terms, with its sign in front" {
  expect "{Fraction(6, -4)} {Fraction(-6, -3)} {Fraction(0, -7)}" == "-3/2 2 0"
}

test "whole numbers, decimals and ratios are read exactly" {
  expect Fraction.parse("3") == Fraction(3)
  expect Fraction.parse("-2.50") == Fraction(-5, 2)
  expect Fraction.parse("-0.1") == Fraction(-1, 10)
  expect Fraction.parse(".5") == Fraction(1, 2)
  expect Fraction.parse("2/6") == Fraction(1, 3)
  expect Fraction.parse(each("1/0", "1.5/2", ".-5", "1e3", ".", "")) is none
}

test "a fraction reads back from its text" (numerator: Int, denominator: Denominator) {
  fraction = Fraction(numerator, denominator)
  expect Fraction.parse("{fraction}") == fraction
}

test "arithmetic agrees with Ints" (a: i16, b: Denominator, c: i16, d: Denominator) {
  (left, right) = (Fraction(a, b), Fraction(c, d))
  (ad, cb, bd) = (Int(a) * d, Int(c) * b, Int(b) * d)
  expect left.plus(right) == Fraction(ad + cb, bd)
  expect left.minus(right) == Fraction(ad - cb, bd)
  expect left.times(right) == Fraction(Int(a) * c, bd)
  expect left.is_less_than(right) == ((ad - cb) * bd.sign() < 0)
  expect left.to_float() == F64(a) / F64(b)
}

test "a fraction can outgrow both Ints and floats" {
  var huge = Fraction(-1)
  for _ in 0..20 { huge = huge.times(Fraction(Int.max_value())) }
  expect huge.plus(Fraction(1, 3)).minus(huge) == Fraction(1, 3)
  expect huge.to_float() == -F64.infinity()
}

test "a float's exact value rounds back to it" (number: F64) {
  expect fraction_of(-0.375) == Fraction(-3, 8)
  if number.is_finite() { expect fraction_of(number).to_float() == number }
}
