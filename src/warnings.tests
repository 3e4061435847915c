fn warnings_for(lines: [Str]) -> List<Text> {
  warnings(description.parse(lines.join("\n")), has_budget: false)
}

// The warnings that a budget adds after those.
fn budget_warnings_for(lines: [Str]) -> List<Text> {
  all = warnings(description.parse(lines.join("\n")), has_budget: true)
  without = warnings_for(lines)
  expect all[..without.size] == without
  all[without.size..]
}

test "a misspelled junction cuts off both sides of it" {
  expect warnings_for(["item Well: reservoir -> deck: 1", "item Pump: dekc -> export: 1"]) == [
    `nothing leads from "Well" to the export line`,
    `nothing leads from the reservoir to "Pump"`,
  ]
}

test "a recycle line and an item that's shut in are both connected" {
  expect warnings_for([
    "item Well: reservoir -> a: 0",
    "item Pump: a -> b: 1",
    "item Recycle: b -> a: 1",
    "item Line: b -> export: 1",
  ]).is_empty()
}

test "an upgrade only gets warnings about the items that it adds" {
  expect warnings_for([
    "item Well: reservoir -> deck: 1",
    "upgrade Tie in",
    "add Line: deck -> export: 1",
    "upgrade Backward",
    "add Line: export -> deck: 1",
  ])
    == [
      `nothing leads from "Well" to the export line`,
      `in the upgrade "Backward", "Line" points backward, out of the export line`,
    ]
}

test "a backward item gets one warning, whether or not it's cut off, and a change adds none" {
  expect warnings_for([
    "item Well: reservoir -> export: 1",
    "item Both: export -> reservoir: 1",
    "item Stray: nowhere -> reservoir: 1",
    "upgrade Wider",
    "change Both: 2",
  ])
    == [
      `"Both" points backward, out of the export line`,
      `"Stray" points backward, into the reservoir`,
    ]
}

test "a slipped capital in a junction's name gets a warning, though both halves are connected" {
  expect warnings_for([
    "item Well 1: reservoir -> train A: 10000",
    "item Well 2: reservoir -> Train A: 2000",
    "item Pump 1: train A -> export: 2000",
    "item Pump 2: Train A -> export: 10000",
  ]) == [`"train A" and "Train A" are different junctions, and differ only in capitals`]
}

// The names in one row differ only in capitals from A to Z, and those in different rows don't.
const name_rows: List<List<Text>> = [
  ["reservoir", "Reservoir", "RESERVOIR"],
  ["export", "Export", "exporT"],
  ["train A", "Train A", "train a"],
  ["train B", "TRAIN B", "Train b"],
  ["r\u{e9}cif [z]", "R\u{e9}cif [z]", "r\u{e9}cif [Z]"],
  ["r\u{c9}cif [z]", "R\u{c9}cif [z]", "r\u{c9}cif [Z]"],
  ["r\u{e9}cif \{z}", "R\u{e9}cif \{z}", "r\u{e9}cif \{Z}"],
]

type Row = Int where 0 <= it < 7
type Column = Int where 0 <= it < 3
data Name { row: Row, column: Column }
type Names = List<Name> where it.size <= 8
type NamesByUpgrade = List<Names> where it.size <= 3

fn Name.text(self) -> Text { name_rows[@row][@column] }

// These items name each junction in turn, and leave none cut off or backward.
fn items_through(names: [Name], keyword: Str) -> List<Text> {
  var lines: List<Text> = ["{keyword} {keyword}: reservoir -> hub: 1"]
  for at, name in names {
    junction = name.text()
    if junction != "reservoir" {
      lines.push("{keyword} {keyword} to {at}: hub -> {junction}: 1")
    }

    if junction != "export" {
      lines.push("{keyword} {keyword} from {at}: {junction} -> hub: 1")
    }
  }

  lines + ["{keyword} {keyword} out: hub -> export: 1"]
}

// The spellings of each name that has several, if one of them isn't among the known ones.
fn split_names(names: [Name], known: [Name]) -> List<List<Text>> {
  List
    .filled_by(name_rows.size, row => Set.of(names.filter(name => name.row == row)).keys())
    .filter(alike => alike.size > 1 and alike.any(name => not known.has(name)))
    .map(alike => alike.map(name => name.text()))
}

fn quoted_in(warning: Text) -> List<Text> {
  parts = warning.split('"').list()
  List.filled_by(parts.size / 2, at => "{parts[2 * at + 1]}")
}

// Each upgrade adds a well at each of its junctions. Today's platform has "deck".
fn quoted_between(upgrades: [Str]) -> List<Text> {
  var text = "item Well: reservoir -> deck: 1\n"
  for at, junctions in upgrades {
    text.add("upgrade {at}\n")
    for n, name in junctions.words().list() { text.add("add Well {n}: reservoir -> {name}: 1\n") }
  }

  spellings.between_upgrades(description.parse(text)).map(warning => quoted_in(warning).join(" "))
}

test quoted_between {
  ["hub", "Hub"]                         => ["hub Hub"]
  ["hub", "hub"]                         => []
  ["hub Hub", "spur"]                    => []
  ["hub Hub", "hub"]                     => ["hub Hub"]
  ["HUB spur", "hub", "Spur HUB", "Hub"] => ["HUB hub Hub", "spur Spur"]
  ["deck", "Deck", "Deck"]               => []
  ["deck", "Deck", "DECK"]               => ["Deck DECK"]
  ["r\u{e9}cif", "r\u{c9}cif"]           => []
}

// The names that two upgrades bring in with different spellings. Each comes with its upgrade.
fn disputed(brought_in: [(Int, Name)]) -> List<Name> {
  brought_in.map(((_, name)) => name).filter(name => {
    alike = brought_in.filter(((_, other)) => other.row == name.row)
    alike.any(one => alike.any(other => one.0 != other.0 and one.1 != other.1))
  })
}

// Checks the warnings for a description that has these names today, and these in each upgrade.
fn expect_clashes(lines: [Text], kind: Str, today: [Name], upgrades: [List<Name>]) {
  var expected = split_names(today, known: []), brought_in = List<(Int, Name)>()
  for at, names in upgrades {
    expected += split_names(today + names, known: today).map(alike => ["U{at}"] + alike)
    brought_in += names.filter(name => not today.has(name)).map(name => (at, name))
  }

  (alone, between) = (warnings_for(lines), budget_warnings_for(lines))
  expect alone.map(quoted_in).sorted() == expected.sorted()
  expect between.map(quoted_in).sorted() == split_names(disputed(brought_in), known: []).sorted()
  expect (alone + between).all(warning => warning.contains(" are different {kind}, "))
}

test "split junctions get a warning where a spelling is brought in, and one more between upgrades" (
  drawn: Names,
  upgrades: NamesByUpgrade,
) {
  var lines = items_through(drawn, "item")
  for at, names in upgrades { lines += ["upgrade U{at}"] + items_through(names, "add") }
  reservoir_and_export = [Name { row: 0, column: 0 }, Name { row: 1, column: 0 }]
  expect_clashes(lines, "junctions", reservoir_and_export + drawn, upgrades)
}

fn without_repeats(names: [Name], known: [Name]) -> List<Name> {
  Set.of(names.filter(name => not known.has(name))).keys()
}

// One of their junctions is spelled as the items of one row are, but for its capitals.
fn items_named(names: [Name], keyword: Str) -> List<Text> {
  names.map(name => "{keyword} {name.text()}: reservoir -> TRAIN A: 1")
}

test "items that differ only in capitals get the warnings that junctions would, and only as items" (
  drawn: Names,
  upgrades: NamesByUpgrade,
) {
  today = without_repeats(drawn, known: [])
  var lines = items_named(today, "item")
  lines += ["item In: reservoir -> TRAIN A: 1", "item Out: TRAIN A -> export: 1"]
  for at, names in upgrades {
    lines += ["upgrade U{at}", "change Out: 2"]
    lines += items_named(without_repeats(names, known: today), "add")
    lines += today.first_items(at).map(name => "change {name.text()}: 2")
  }

  expect_clashes(lines, "items", today, upgrades)
}

test "even an alternative connects an item, and only one that's added and not backward is named" {
  lines: List<Text> = [
    "item Idle: reservoir -> nowhere: 1",
    "upgrade Drill",
    "add New: reservoir -> template: 1",
    "add Back: export -> spur: 1",
    "upgrade Lay",
    "change Idle: 2",
    "add New: template -> export: 1",
    "add Spur: sput -> export: 1",
  ]
  expect budget_warnings_for(lines)
    == [`in the upgrade "Lay", "Spur" is cut off from the reservoir in every plan`]
}

test "today's warnings come first, then each upgrade's, and then those for a budget" {
  lines: List<Text> = [
    "item Idle: reservoir -> deck: 1",
    "item idle: reservoir -> Export: 1",
    "upgrade A",
    "add IDLE: reservoir -> hub: 1",
    "add Line: Deck -> export: 1",
    "upgrade B",
    "add Riser: Hub -> export: 1",
  ]
  expect warnings_for(lines) == [
    `"export" and "Export" are different junctions, and differ only in capitals`,
    `"Idle" and "idle" are different items, and differ only in capitals`,
    `nothing leads from "Idle" to the export line`,
    `nothing leads from "idle" to the export line`,
    `in the upgrade "A", "deck" and "Deck" are different junctions, and differ only in capitals`,
    `in the upgrade "A", "Idle", "idle" and "IDLE" are different items, and differ only in capitals`,
    `in the upgrade "A", nothing leads from "IDLE" to the export line`,
    `in the upgrade "A", nothing leads from the reservoir to "Line"`,
    `in the upgrade "B", nothing leads from the reservoir to "Riser"`,
  ]
  expect budget_warnings_for(lines) == [
    `in the upgrade "A", "IDLE" is cut off from the export line in every plan`,
    `in the upgrade "A", "Line" is cut off from the reservoir in every plan`,
    `in the upgrade "B", "Riser" is cut off from the reservoir in every plan`,
    `between upgrades, "hub" and "Hub" are different junctions, and differ only in capitals`,
  ]
}
