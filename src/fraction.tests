test "arithmetic agrees with that on Ints" (a: i8, b: u8, c: i8, d: u8) {
  (below_a, below_c) = (Int(b) + 1, Int(d) + 1)
  (x, y) = (Fraction.of(a, below_a), Fraction.of(c, below_c))
  expect x.compare(y) == (a * below_c - c * below_a).sign()
  expect x.minus(y) == Fraction.of(a * below_c - c * below_a, below_a * below_c)
  expect x.times(y) == Fraction.of(Int(a) * c, below_a * below_c)
}

test "a fraction is rounded to the nearest, with halves going away from 0" {
  expect Fraction.of(2, 3).to_fixed(4) == "0.6667"
  expect Fraction.of(1, 8).to_fixed(2) == "0.13"
  expect Fraction.of(-1, 8).to_fixed(2) == "-0.13"
  expect Fraction.of(-1, 1000).to_fixed(2) == "0.00"
  expect Fraction.of(1999, 2).to_fixed(0) == "1000"
}

test "a decimal fraction is written in full" {
  expect Fraction.of(1, 1024).to_decimal() == "0.0009765625"
  expect Fraction.of(-3, 125).to_decimal() == "-0.024"
  expect Fraction.of(500, 5).to_decimal() == "100"
  expect Fraction.of(0, 1).to_decimal() == "0"
}
