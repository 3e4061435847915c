test chance_text {
  Fraction.of(0, 1), :rounded                  => "0.0000%"
  Fraction.of(1, 10_000_000), :rounded         => "<0.0001%"
  Fraction.of(1, 8), :rounded                  => "12.5000%"
  Fraction.of(9_999_999, 10_000_000), :rounded => ">99.9999%"
  Fraction.of(5, 5), :rounded                  => "100.0000%"
  Fraction.of(1, 10_000_000), :exact           => "0.00001%"
}

test average_text {
  Fraction.of(0, 1), :rounded              => "0.00"
  Fraction.of(1, 1), :rounded              => "<0.01"
  Fraction.of(-1, 1), :rounded             => ">-0.01"
  Fraction.of(-1_234_567_000, 1), :rounded => "-1,234.57"
  Fraction.of(-1_234_567_001, 2), :exact   => "-617.2835005"
}

test level_text {
  0              => "0"
  12_000_000_000 => "12,000"
  1_000_001      => "1.000001"
}
