fn report_on(text: Str) -> Text { report(description.parse(text), :rounded) }

test "an item that never holds back the flow isn't listed as a bottleneck" {
  text = report_on("item Pump: reservoir -> deck: 5 at 75%, 1 at 25%\nitem Line: deck -> export: 9")
  expect text.ends_with(
    "Bottleneck     Chance  And below full\nPump        100.0000%        25.0000%\n"
  )
}

test "equal gains share a rank" {
  text = report_on(
    "item P: reservoir -> export: 5\nupgrade A\nchange P: 4\nupgrade B\nchange P: 6\n"
      + "upgrade C\nadd Q: reservoir -> export: 1"
  )
  expect text.lines().last_items(3).map(line => line.words().list().join(" "))
    == ["1 B 1.00 6.00", "1 C 1.00 6.00", "3 A -1.00 4.00"]
}
