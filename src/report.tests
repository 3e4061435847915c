test chance_text {
  Fraction.of(0, 1)                  => "0.0000%"
  Fraction.of(1, 10_000_000)         => "<0.0001%"
  Fraction.of(1, 8)                  => "12.5000%"
  Fraction.of(9_999_999, 10_000_000) => ">99.9999%"
  Fraction.of(5, 5)                  => "100.0000%"
}

test average_text {
  Fraction.of(0, 1)              => "0.00"
  Fraction.of(1, 1)              => "<0.01"
  Fraction.of(-1, 1)             => ">-0.01"
  Fraction.of(-1_234_567_000, 1) => "-1,234.57"
}

test level_text {
  0              => "0"
  12_000_000_000 => "12,000"
  1_000_001      => "1.000001"
}

test "an item that never holds back the flow isn't listed as a bottleneck" {
  text = report(
    description.parse(
      "item Pump: reservoir -> deck: 5 at 75%, 1 at 25%\nitem Line: deck -> export: 9"
    )
  )
  expect text.ends_with(
    "Bottleneck     Chance  And below full\nPump        100.0000%        25.0000%\n"
  )
}

test "equal gains share a rank" {
  text = report(
    description.parse(
      "item P: reservoir -> export: 5\nupgrade A\nchange P: 4\nupgrade B\nchange P: 6\n"
        + "upgrade C\nadd Q: reservoir -> export: 1"
    )
  )
  expect text.lines().last_items(3).map(line => line.words().list().join(" "))
    == ["1 B 1.00 6.00", "1 C 1.00 6.00", "3 A -1.00 4.00"]
}
