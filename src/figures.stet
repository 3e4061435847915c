// Writes the report's numbers. This is the only place where anything is rounded.
import decimal
import ./fraction { Fraction }
import ./network { rate_places }

pub type Precision = rounded | exact

pub fn level_text(throughput: i128) -> Text {
  decimal.text(throughput, rate_places).without_trailing_zeros().with_commas()
}

pub fn amount_text(amount: i128) -> Text { level_text(amount) }

// Rounding never makes a small gain or loss look like none at all.
pub fn average_text(rate: Fraction, precision: Precision) -> Text {
  units = rate.times(Fraction.of(1, 10.pow(rate_places)))
  if precision == :exact { return units.to_decimal().with_commas() }

  rounded = units.to_fixed(2)
  if rounded == "0.00" and rate.sign() > 0 { return "<0.01" }
  if rounded == "0.00" and rate.sign() < 0 { return ">-0.01" }
  rounded.with_commas()
}

// Rounding never makes something look impossible or certain.
pub fn chance_text(chance: Fraction, precision: Precision) -> Text {
  percent = chance.times(Fraction.of(100, 1))
  if precision == :exact { return "{percent.to_decimal()}%" }

  rounded = percent.to_fixed(4)
  if rounded == "0.0000" and chance.sign() > 0 { return "<0.0001%" }
  if rounded == "100.0000" and chance.compare(Fraction.of(1, 1)) < 0 { return ">99.9999%" }
  "{rounded}%"
}
