import unicode
import ./acceptance
import ./drafts { Draft }
import ./network { Link }
import ./plans { platform_after }

// The platform after each upgrade alone.
fn platforms_after(found: Description) -> List<Platform> {
  List.filled_by(found.upgrades.size, at => platform_after(found, [at]))
}

fn states_of(text: Str) -> List<(Int, Int)> {
  states = parse("item P: reservoir -> export: {text}").platform.items[0].states
  states.map(state => (state.capacity, state.weight))
}

fn complaint(text: Str) -> Text {
  found = parse(text) catch mistake { return "{mistake.line_number else 0}: {mistake.message}" }
  _ = acceptance.accept(found, none) catch refusal { return "0: {refusal.message}" }
  "accepted"
}

test "names may have spaces, and comments and blank lines are skipped" {
  found = parse(
    "\u{feff}# A comment\r\n\r\nunit m3/h\r\n  item\tPump  #1: reservoir->sea bed: 5\n"
      + "item Line: sea  bed -> export: 7"
  )
  expect found.unit == "m3/h"
  expect found.platform.items.map(item => item.name) == ["Pump #1", "Line"]
  expect found.platform.network.links == [Link { from: 0, to: 2 }, Link { from: 2, to: 1 }]
}

test states_of {
  "12.5"                 => [(12_500_000, 1)]
  "9 at 95%, 0 at 5%"    => [(9_000_000, 19), (0, 1)]
  "0 at 0.1%,2 at 99.9%" => [(0, 1), (2_000_000, 999)]
  "9 at 0%, 1 at 100%"   => [(1_000_000, 1)]
  "1 at 50%, 1 at 50%"   => [(1_000_000, 1), (1_000_000, 1)]
  "9223372036854.775807" => [(Int.max_value(), 1)]
  "1 at 99.9999999999999999%, 0 at 0.0000000000000001%" => [(1_000_000, certain - 1), (0, 1)]
}

test complaint {
  "# nothing"                           => "0: there are no items"
  "\npump P"                            => `2: expected unit, item, upgrade, add, change, cost or required, but found "pump"`
  "unit a\nunit b"                      => "2: the unit has already been given"
  "unit"                                => "1: the unit needs a name"
  "item P: a -> b"                      => "1: expected NAME: FROM -> TO: CAPACITIES"
  "item : a -> b: 1"                    => "1: the item needs a name"
  "item P\u{1b}: a -> b: 1"             => "1: the name of the item has a control character in it"
  "item P: a -> : 1"                    => "1: a junction needs a name"
  "item P: a -> b -> c: 1"              => `1: expected FROM -> TO, but found "a -> b -> c"`
  "item P: a -> a: 1"                   => "1: an item has to join two different junctions"
  "item P: a->b: 1\nitem P: b->c: 1"    => `2: there's already an item named "P"`
  "item P: a -> b:"                     => `1: expected a state such as "12000 at 95%", but found ""`
  "item P: a -> b: 12,000"              => `1: expected a state such as "12000 at 95%", but found "12"`
  "item P: a -> b: 1 at 0%"             => "1: the chances add up to 0%, and not to 100%"
  "item P: a -> b: 1 at 90%, 0 at 9.9%" => "1: the chances add up to 99.9%, and not to 100%"
}

test "a number that can't be held exactly is refused, and never rounded" {
  capacity = each("-1", "0.0000001", "9223372036854.775808", "lots")
  expect complaint("item P: a -> b: {capacity}").starts_with("1: expected a capacity from 0 to ")
  chance = each("-1%", "101%", "1", "0.00000000000000001%", "%")
  expect complaint("item P: a -> b: 1 at {chance}").starts_with("1: expected a chance from 0% to ")
}

test "chances that add up to more than an Int holds are refused" {
  states = List.filled(20, "1 at 100%").join(", ")
  expect complaint("item P: a -> b: {states}") == "1: the chances add up to 2000%, and not to 100%"
}

const one_pump = "item P: reservoir -> export: 5\n"

test "each upgrade starts from the platform as it is today" {
  found = parse(
    "{one_pump}upgrade Both\nchange P: 7\nadd Q: reservoir -> export: 1\n"
      + "upgrade Spare\nadd Q: reservoir -> export: 2"
  )
  platforms = [found.platform] + platforms_after(found)
  expect found.upgrades.map(upgrade => upgrade.name) == ["Both", "Spare"]
  expect platforms.map(one => one.items.map(item => item.highest_capacity() / 1_000_000))
    == [[5], [7, 1], [5, 2]]
}

fn upgrade_complaint(text: Str) -> Text { complaint("{one_pump}{text}") }

test upgrade_complaint {
  "change P: 1"                         => "2: add and change come after an upgrade line"
  "add Q: a -> b: 1"                    => "2: add and change come after an upgrade line"
  "upgrade"                             => "2: the upgrade needs a name"
  "upgrade U\nupgrade V\nchange P: 1"   => `0: the upgrade "U" has no add or change lines`
  "upgrade U\nchange P: 1\nupgrade U"   => `4: there's already an upgrade named "U"`
  "upgrade U\nchange Q: 1"              => `3: there's no item named "Q"`
  "upgrade U\nchange P: a -> b: 1"      => "3: expected NAME: CAPACITIES"
  "upgrade U\nadd P: a -> b: 1"         => `3: there's already an item named "P"`
  "upgrade U\nchange P: 1\nchange P: 2" => `4: this upgrade has already given the capacities of "P"`
}

test "an upgrade can't add an item twice, or change one that it adds" {
  adds = "upgrade U\nadd Q: a -> b: 1\n"
  expect upgrade_complaint("{adds}add Q: c -> d: 2") == `4: there's already an item named "Q"`
  expect upgrade_complaint("{adds}change Q: 2")
    == `4: this upgrade has already given the capacities of "Q"`
}

expect upgrade_complaint("upgrade U\nitem Q: a -> b: 1")
  == "3: items come before the first upgrade, and an upgrade uses add or change"

test "an upgrade may have a cost, anywhere among its lines" {
  found = parse(
    "{one_pump}upgrade First\ncost 1.5e3\nchange P: 1\n"
      + "upgrade Between\nchange P: 1\n  cost\t0 \nadd Q: a -> b: 1\n"
      + "upgrade None\nchange P: 1\n"
      + "upgrade Last\nchange P: 1\ncost 9223372036854.775807"
  )
  costs: List<Amount?> = [1_500_000_000, 0, none, Int.max_value()]
  expect found.upgrades.map(upgrade => upgrade.cost) == costs
}

test "a cost is a mistake if it's early, repeated or all that an upgrade has" {
  expect upgrade_complaint("cost 1\nupgrade U") == "2: a cost comes after an upgrade line"
  expect upgrade_complaint("upgrade U\ncost 0\nchange P: 1\ncost 0")
    == "5: this upgrade already has a cost"
  expect upgrade_complaint("upgrade U\ncost 1") == `0: the upgrade "U" has no add or change lines`
}

test "a cost is refused wherever a capacity would be" {
  cost = each("", "-1", "0.0000001", "9223372036854.775808", "1,000", "1 000", "$5", "5 at 100%")
  expect upgrade_complaint("upgrade U\ncost {cost}\nchange P: 1")
    == "3: expected a cost from 0 to 9223372036854.775807, with up to 6 decimal places, "
      + "but found \"{cost}\""
}

test "an upgrade may be required, anywhere among its lines" {
  found = parse(
    "{one_pump}upgrade First\nrequired\nchange P: 1\n"
      + "upgrade Between\nchange P: 1\n  required\t \r\ncost 1\n"
      + "upgrade required\nchange P: 1\n# required\n"
      + "upgrade Last\nchange P: 1\nrequired"
  )
  expect found.upgrades.map(upgrade => upgrade.is_required) == [true, true, false, true]
}

test "required is a mistake if it's early, repeated or all that an upgrade has" {
  expect upgrade_complaint("required\nupgrade U\ncost 300\nchange P: 1")
    == "2: required comes after an upgrade line"
  expect upgrade_complaint("upgrade U\nrequired\nchange P: 1\nrequired")
    == "5: this upgrade is already required"
  expect upgrade_complaint("upgrade U\nrequired\ncost 1")
    == `0: the upgrade "U" has no add or change lines`
}

test "nothing may follow the word required" {
  rest = each("no", "yes", "required", "# by the regulator", "cost 5")
  expect upgrade_complaint("upgrade U\ncost 300\nrequired {rest}\nchange P: 1")
    == "4: expected nothing after required, but found \"{rest}\""
}

test "no line of an upgrade can swallow a comment" {
  lines: List<Text> = ["upgrade U", "cost 5", "required", "change P: 1", "add Q: a -> b: 1 at 100%"]
  at = each(0..lines.size)
  var commented = copy lines
  commented[at].add(each(" ", "\t", "\u{a0}") + each("# required", "#required", "#", "## 1"))
  expect upgrade_complaint(commented.join("\n")).starts_with("{at + 2}: ")
}

// Each character, and what's seen of it. "/" and ":" are next to the digits from 0 to 9.
const marks = [
  ("#", "#"),
  ("0", "digit"),
  ("9", "digit"),
  ("/", "other"),
  (":", "other"),
  ("\u{663}", "other"),
  (" ", "space"),
  ("\u{a0}", "space"),
  ("\u{200b}", "nothing"),
]

test "an upgrade's name is refused just when a word starts with # and no digit comes next" {
  for number in 0..marks.size.pow(4) {
    drawn = List.filled_by(4, place => marks[number / marks.size.pow(place) % marks.size])
    seen = [("", "space")] + drawn.filter(mark => mark.1 != "nothing") + [("", "space")]
    has_comment = any at in 1..seen.size - 1 {
      seen[at - 1].1 == "space" and seen[at].1 == "#" and seen[at + 1].1 != "digit"
    }

    part = drawn.map(mark => mark.0).join("")
    for name in ["{part} line", "Lay {part}"] {
      found = upgrade_complaint("upgrade {name}\nchange P: 1")
      expect found.starts_with(if has_comment { "2: comments need their own" } else { "accepted" })
    }
  }
}

test "the name of an item, a junction or the unit may have any word that starts with #" {
  found = parse("unit # a day\nitem Pump #A: reservoir -> # deck: 1")
  expect found.unit == "# a day" and found.junctions.names.key_at(2) == "# deck"
  expect found.platform.items[0].name == "Pump #A"
}

test "names that differ only in case are different, and an upgrade's may have a colon" {
  found = parse(
    "item P: reservoir -> export: 5\nitem p: reservoir -> Export: 5\n"
      + "upgrade Plan: one\nchange p: 0\nupgrade plan: one\nchange P: 0"
  )
  expect found.platform.network.links == [Link { from: 0, to: 1 }, Link { from: 0, to: 2 }]
  expect found.upgrades.map(upgrade => upgrade.name) == ["Plan: one", "plan: one"]
  expect platforms_after(found).map(one => one.items.map(item => item.highest_capacity()))
    == [[5_000_000, 0], [0, 5_000_000]]
}

expect states_of("1.2e4 at 5e1%, 1e-6 at 50%") == [(12_000_000_000, 1), (1, 1)]

// Checks that the second spelling stands for the first, wherever a name can be.
fn expect_same_name(name: Str, spelling: Str) {
  found = parse(
    "item {name}: reservoir -> {name}: 1\nitem Line: {spelling} -> export: 1\n"
      + "upgrade U\nchange {spelling}: 2"
  )
  expect found.platform.network.links == [Link { from: 0, to: 2 }, Link { from: 2, to: 1 }]
  expect complaint("item {name}: a -> b: 1\nitem {spelling}: a -> b: 1")
    .starts_with("2: there's already an item")
  expect upgrade_complaint("upgrade {name}\nupgrade {spelling}")
    .starts_with("3: there's already an upgrade")
}

// The characters that a name can have, of those for which the condition holds.
fn characters_where(holds: fn(Char) -> Bool) -> List<Char> {
  var found = List<Char>()
  for code in 0..=0x10ffff {
    if Char.of(u32(code)) is some(char) and not char.is_unsafe_to_print() and holds(char) {
      found.push(char)
    }
  }

  found
}

test "every kind of space in a name is just a space" {
  for space in characters_where(char => char.is_space()) {
    expect_same_name("sea bed", "{space}sea{space}{space}bed{space}")
  }
}

test "a character that can't be seen is no part of a name" {
  for unseen in characters_where(char => unicode.is_default_ignorable(char)) {
    expect_same_name("r\u{e9}cif A", "{unseen} re{unseen}\u{301}cif {unseen} A{unseen}")
    expect upgrade_complaint("upgrade {unseen}") == "2: the upgrade needs a name"
  }
}

test "a letter is the same whether it's written whole or in parts" {
  for letter in characters_where(char => unicode.is_letter(char)) {
    parts = unicode.nfd("{letter}")
    if parts != "{letter}" { expect_same_name("{letter}", parts) }
  }
}

test "names that look different stay apart, and are kept as they were written" {
  names: List<Text> = ["e", "\u{e9}", "\u{e8}", "E", "m3", "m\u{b3}", "a b", "ab", "\u{6cf5}"]
  found = parse(names.map(name => "item {name}: reservoir -> {name}: 1").join("\n"))
  expect found.platform.items.map(item => item.name) == names
  expect found.platform.network.junction_count() == names.size + 2
}

test "an item isn't lost in a comment that ends with a carriage return alone" {
  expect complaint("{one_pump}# The spare\ritem Q: reservoir -> export: 2\n")
    == "2: there's a line break other than LF or CR LF"
}

const lines_of_each_kind = """
  item P: reservoir -> deck: 5
  unit m3/h
  item Q: deck -> export: 4
  # The spare
  item R: deck -> export: 1
  upgrade U
  change P: 6
  add S: deck -> export: 1
  # The end
  """

// Unicode's other line breaks. Editors disagree about them, so neither reading would be safe.
test "no line can be hidden behind another kind of line break" {
  lines = lines_of_each_kind.lines()
  line_break = each("\u{b}", "\u{c}", "\r", "\u{85}", "\u{2028}", "\u{2029}")
  number = each(1..lines.size)
  expect complaint(lines[..number].join("\n") + line_break + lines[number..].join("\n"))
    == "{number}: there's a line break other than LF or CR LF"
}

test "a page break or an extra carriage return at either end of a line hides nothing" {
  ending = each("\r\n", "\r\r\n", "\n\r", "\n\u{c}\n")
  expect parse(lines_of_each_kind.replace("\n", ending)) == parse(lines_of_each_kind)
}

test "an upgrade doesn't pay for the junctions of those before it" {
  tie_ins =
    List.filled_by(100, n => "upgrade {n}\nadd W: reservoir -> {n}: 1\nadd L: {n} -> export: 1")
  found = parse(one_pump + tie_ins.join("\n"))
  expect platform_after(found, [99]).network.junction_count() == 3
}

test "an upgrade's platform is what it would be if it were the only upgrade" (draft: Draft) {
  today = Draft { ..draft, edits: [] }.text()
  together = parse(draft.text())
  for at, proposal in draft.proposals() {
    expect together.platform == parse(today).platform
    alone = parse(today + proposal.text)
    expect [together.upgrades[at]] == alone.upgrades
    expect platform_after(together, [at]) == platform_after(alone, [0])
  }
}
