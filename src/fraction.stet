// Exact fractions. Multiplying a few dozen chances gives more digits than a float or an Int holds.
import big { Integer }

pub data Fraction { numerator: Integer, denominator: Integer }
  where not denominator.negative and denominator.magnitude.limbs.size > 0

pub fn Fraction.of(numerator: Int, denominator: Int) -> Fraction {
  require denominator > 0

  Fraction { numerator: Integer.from_int(numerator), denominator: Integer.from_int(denominator) }
}

pub spec fn Fraction.is_above(self, other: Fraction) -> Bool {
  @numerator.value() * other.denominator.value() > other.numerator.value() * @denominator.value()
}

proof fn Fraction.has_positive_denominator(self) {
  claim @denominator.value() > 0

  @denominator.equals_by_value(Integer { negative: false, magnitude: big.Nat { limbs: [] } })
}

// Fractions are in one order, however they're written, so they can be sorted and ranked.
pub proof fn order_is_consistent(a: Fraction, b: Fraction, c: Fraction) {
  claim if a.is_above(c) { a.is_above(b) or b.is_above(c) }

  // Scaling each comparison by the third denominator puts all three over the same one.
  (an, bn, cn) = (a.numerator.value(), b.numerator.value(), c.numerator.value())
  (ad, bd, cd) = (a.denominator.value(), b.denominator.value(), c.denominator.value())
  a.has_positive_denominator()
  b.has_positive_denominator()
  c.has_positive_denominator()
  scaling_keeps_order(an * bd, bn * ad, cd)
  scaling_keeps_order(bn * cd, cn * bd, ad)
  scaling_keeps_order(an * cd, cn * ad, bd)
}

// -1, 0 or 1, as this is less than, equal to or greater than the other.
pub fn Fraction.compare(self, other: Fraction) -> Int {
  claim result == if @is_above(other) { 1 } else if other.is_above(self) { -1 } else { 0 }

  @minus(other).sign()
}

pub fn Fraction.sign(self) -> Int { @numerator.sign() }

pub spec fn Fraction.is_difference(self, more: Fraction, less: Fraction) -> Bool {
  @numerator.value()
      == more.numerator.value() * less.denominator.value()
        - less.numerator.value() * more.denominator.value()
    and @denominator.value() == more.denominator.value() * less.denominator.value()
}

pub fn Fraction.minus(self, other: Fraction) -> Fraction {
  claim result.numerator.value()
    == @numerator.value() * other.denominator.value()
      - other.numerator.value() * @denominator.value()
  claim result.denominator.value() == @denominator.value() * other.denominator.value()

  Fraction {
    numerator: @numerator.mul(other.denominator).sub(other.numerator.mul(@denominator)),
    denominator: @denominator.mul(other.denominator),
  }
}

pub fn Fraction.times(self, other: Fraction) -> Fraction {
  Fraction {
    numerator: @numerator.mul(other.numerator),
    denominator: @denominator.mul(other.denominator),
  }
}

// Rounds to the nearest, and writes exactly this many decimal places.
pub fn Fraction.to_fixed(self, places: Size) -> Text {
  scaled = @numerator.mul(Integer.from_int(10).pow(places))
  rounded = scaled.div_rounded(@denominator, :half_up) else panic("a denominator isn't 0")
  digits = rounded.abs().decimal().pad_start(places + 1, '0')
  point = digits.size - places
  sign = if rounded.negative { "-" } else { "" }
  if places == 0 { "{sign}{digits}" } else { "{sign}{digits[..point]}.{digits[point..]}" }
}

// Writes every digit. The denominator has to divide a power of ten, as it does when the chances
// were given as decimals.
pub fn Fraction.to_decimal(self) -> Text {
  // It takes a place for each factor of 2 or 5, and there are fewer of those than there are bits.
  @to_fixed(@denominator.magnitude.bit_length()).without_trailing_zeros()
}
