import ./drafts { Draft }

fn report_on(text: Str) -> Text { report(description.parse(text), :rounded).text }

test "an item that never holds back the flow isn't listed as a bottleneck" {
  text = report_on("item Pump: reservoir -> deck: 5 at 75%, 1 at 25%\nitem Line: deck -> export: 9")
  expect text.ends_with(
    "Bottleneck     Chance  And below full\nPump        100.0000%        25.0000%\n"
  )
}

test "equal gains share a rank" {
  text = report_on(
    "item P: reservoir -> export: 5\nupgrade A\nchange P: 4\nupgrade B\nchange P: 6\n"
      + "upgrade C\nadd Q: reservoir -> export: 1"
  )
  expect text.lines().last_items(3).map(line => line.words().list().join(" "))
    == ["1 B 1.00 6.00", "1 C 1.00 6.00", "3 A -1.00 4.00"]
}

// The rows of the report's last table, with one space between their words.
fn last_table(lines: [Str]) -> List<Text> {
  last = report_on(lines.join("\n")).split_text("\n\n").list().last() else panic("there's a table")
  last.lines()[1..].map(line => line.words().list().join(" "))
}

test "gains that only look equal are ranked by their exact figures" {
  expect last_table([
    "item P: reservoir -> export: 5",
    "upgrade A\nchange P: 6",
    "upgrade B\nchange P: 6.000001 at 0.0000000000000001%, 6 at 99.9999999999999999%",
    "upgrade C\nchange P: 6.004",
    "upgrade D\nchange P: 5.999999",
  ]) == ["1 C 1.00 6.00", "2 B 1.00 6.00", "3 A 1.00 6.00", "4 D 1.00 6.00"]
}

test "an item that's a bottleneck only at full production is listed" {
  expect last_table([
    "item Pump: reservoir -> deck: 9 at 75%, 1 at 25%",
    "item Line: deck -> export: 5",
  ]) == ["Line 75.0000% 0.0000%", "Pump 25.0000% 25.0000%"]
}

test "the smallest shortfall is below full" {
  expect last_table(["item Pump: reservoir -> export: 5 at 75%, 4.999999 at 25%"])
    == ["Pump 100.0000% 25.0000%"]
}

test "bottlenecks that only look equally likely are listed by their exact chances" {
  expect last_table([
    "item Pump: reservoir -> deck: 1 at 49.9999999999999999%, 9 at 50.0000000000000001%",
    "item Line: deck -> export: 5",
  ]) == ["Line 50.0000% 0.0000%", "Pump 50.0000% 50.0000%"]
}

test "the figures stay exact when production is more than any one capacity can hold" {
  most = "9223372036854.775807"
  text = report_on(
    "item A: reservoir -> export: {most}\nitem B: reservoir -> export: {most} at 50%, 0 at 50%\n"
      + "upgrade Overhaul\nchange B: {most}"
  )
  words = text.words().list().join(" ")
  expect words.contains("Full production 18,446,744,073,709.551614 bbl/d")
  expect words.contains("Average loss 4,611,686,018,427.39 bbl/d")
  expect words.ends_with("1 Overhaul 4,611,686,018,427.39 18,446,744,073,709.55")
}

test "every rate is labeled with the description's unit" {
  text = report_on("unit m3/h\nitem P: reservoir -> export: 5\nupgrade U\nchange P: 6")
  expect text.count("m3/h") == 5 and not text.contains("bbl/d")
}

test "a junction is the same one when it's pasted with a no-break space" {
  text = report_on(
    "item Well 1: reservoir -> train A: 10\nitem Pump 1: train A -> export: 2\n"
      + "item Well 2: reservoir -> train\u{a0}A: 2\nitem Pump 2: train\u{a0}A -> export: 10"
  )
  expect text.words().list().join(" ").contains("Full production 12 bbl/d")
}

fn refused_line(text: Str) -> Int? {
  _ = description.parse(text) catch mistake { return mistake.line_number }
  none
}

test "no item can take the name of a bottleneck row that isn't an item's" (drawn: Draft) {
  draft = Draft { ..drawn, edits: [] }
  labels = report_on(draft.text())
    .split_text("\n\n")
    .list()[3]
    .lines()[1..]
    .map(row => row.cut_text("  ").0)
  for label in labels.filter(label => not draft.today().any(item => item.name == label)) {
    for spelling in ["{label}", "\u{200b} {label.replace(" ", "\u{a0} ")}\t"] {
      for keyword in ["item", "upgrade U\nadd"] {
        text = "{draft.text()}{keyword} {spelling}: reservoir -> export: 1"
        expect refused_line(text) == text.lines().size
      }
    }
  }
}
