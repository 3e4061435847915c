// Reads an engineer's description of a platform. README.md gives the format.
import decimal
import unicode
import ./junctions { Junctions }
import ./network { Capacity, rate_places }
import ./platform { Addition, Amount, Item, Platform, State, States, Upgrade, tie_name }

// The most decimal places at which 100% still fits in an Int.
const percent_places = 16
const certain = 100 * 10.pow(percent_places)

pub data Description {
  unit: Text = "bbl/d",
  platform: Platform = Platform.new(),
  junctions: Junctions = Junctions.new(),  // today's, without any that upgrades bring in
  upgrades: List<Upgrade> = [],
}

// What's wrong with a description, and the line that it's on if it's on one.
pub data Mistake { line_number: Int?, message: Text }

// What's wrong with the line that's being read.
data BadLine { message: Text }

// acceptance.stet then checks that each upgrade has all that it needs.
pub fn parse(text: Str) -> Description fails Mistake {
  var parser = Parser {}
  for index, line in text.trim_prefix("\u{feff}").lines() {
    parser.read_line(line.trim()) catch bad {
      fail Mistake { line_number: index + 1, message: bad.message }
    }
  }

  if parser.description.platform.items.is_empty() {
    fail Mistake { line_number: none, message: "there are no items" }
  }

  parser.description
}

type Parser { description: Description = Description {}, has_unit: Bool = false }

fn Parser.read_line(edit self, line: Str) {
  // An editor may show this as two lines, and the second would be lost in a comment or a name.
  if line.chars.any(char => char is '\u{b}' | '\u{c}' | '\r' | '\u{85}' | '\u{2028}' | '\u{2029}') {
    fail BadLine { message: "there's a line break other than LF or CR LF" }
  }

  if line.starts_with("#") { return }
  keyword = line.words().first() else return
  rest = line.trim_prefix(keyword)
  match keyword {
    "unit" => @read_unit(rest)
    "item" => @read_item(rest)
    "upgrade" => @read_upgrade(rest)
    "add" => @read_add(rest)
    "change" => @read_change(rest)
    "cost" => @read_cost(rest)
    "required" => @read_required(rest)
    else => fail BadLine {
      message: "expected unit, item, upgrade, add, change, cost or required, "
        + "but found \"{keyword}\"",
    }
  }
}

fn Parser.read_unit(edit self, text: Str) {
  if @has_unit { fail BadLine { message: "the unit has already been given" } }
  @description.unit = parse_name(text, "the unit")
  @has_unit = true
}

fn Parser.read_item(edit self, text: Str) {
  if not @description.upgrades.is_empty() {
    fail BadLine {
      message: "items come before the first upgrade, and an upgrade uses add or change",
    }
  }

  (name, addition) = parse_item(text)
  check_new_name(name, is_taken: @description.platform.find_item(name) is not none)
  link = @description.junctions.link(addition.from, addition.to)
  @description.platform.add(link, Item { name, states: addition.states })
}

fn Parser.read_upgrade(edit self, text: Str) {
  name = parse_name(text, "the upgrade")
  if name.words().first_where(word => starts_a_comment(word)) is some(word) {
    fail BadLine { message: "comments need their own lines, but the upgrade's name has \"{word}\"" }
  }

  if @description.upgrades.any(upgrade => upgrade.name == name) {
    fail BadLine { message: "there's already an upgrade named \"{name}\"" }
  }

  @description.upgrades.push(Upgrade { name })
}

// A word such as "#1" is a number.
fn starts_a_comment(word: Str) -> Bool {
  word.starts_with("#") and word.get(1) is not some('0'..='9')
}

fn Parser.read_add(edit self, text: Str) {
  edit upgrade = @description.upgrades[@current_upgrade()]
  (name, addition) = parse_item(text)
  is_taken = @description.platform.find_item(name) is not none or upgrade.additions.has(name)
  check_new_name(name, is_taken)
  upgrade.additions[name] = addition
}

// Reads "Pump A: 900 at 99%, 0 at 1%".
fn Parser.read_change(edit self, text: Str) {
  edit upgrade = @description.upgrades[@current_upgrade()]
  parts = text.split(':').list()
  [name_text, states] = parts else fail BadLine { message: "expected NAME: CAPACITIES" }
  name = parse_name(name_text, "the item")
  if upgrade.additions.has(name) or upgrade.changes.has(name) {
    fail BadLine { message: "this upgrade has already given the capacities of \"{name}\"" }
  }

  if @description.platform.find_item(name) is none {
    fail BadLine { message: "there's no item named \"{name}\"" }
  }

  upgrade.changes[name] = parse_states(states)
}

fn Parser.read_cost(edit self, text: Str) {
  edit upgrade = @description.upgrades.last()
    else fail BadLine { message: "a cost comes after an upgrade line" }
  if upgrade.cost is not none { fail BadLine { message: "this upgrade already has a cost" } }
  upgrade.cost = parse_amount(text.trim(), "a cost")
}

fn Parser.read_required(edit self, text: Str) {
  edit upgrade = @description.upgrades.last()
    else fail BadLine { message: "required comes after an upgrade line" }
  if not text.is_empty() {
    fail BadLine { message: "expected nothing after required, but found \"{text.trim()}\"" }
  }

  if upgrade.is_required { fail BadLine { message: "this upgrade is already required" } }
  upgrade.is_required = true
}

fn Parser.current_upgrade(self) -> Size {
  Size.of(@description.upgrades.size - 1)
    else fail BadLine { message: "add and change come after an upgrade line" }
}

fn check_new_name(name: Str, is_taken: Bool) {
  if name == tie_name {
    fail BadLine { message: "an item can't be named \"{tie_name}\", which stands for a tie" }
  }

  if is_taken {
    fail BadLine { message: "there's already an item named \"{name}\"" }
  }
}

// Reads "Pump A: separator -> export: 900 at 95%, 0 at 5%".
fn parse_item(text: Str) -> (Text, Addition) {
  parts = text.split(':').list()
  [name, route, states] = parts
    else fail BadLine { message: "expected NAME: FROM -> TO: CAPACITIES" }
  (from, to) = parse_route(route)
  (parse_name(name, "the item"), Addition { from, to, states: parse_states(states) })
}

fn parse_route(text: Str) -> (Text, Text) {
  ends = text.split_text("->").list()
  [from_text, to_text] = ends
    else fail BadLine { message: "expected FROM -> TO, but found \"{text.trim()}\"" }
  (from, to) = (parse_name(from_text, "a junction"), parse_name(to_text, "a junction"))
  if from == to {
    fail BadLine { message: "an item has to join two different junctions" }
  }

  (from, to)
}

fn parse_name(text: Str, owner: Str) -> Text {
  if text.words().any(word => word.chars.any(char => char.is_unsafe_to_print())) {
    fail BadLine { message: "the name of {owner} has a control character in it" }
  }

  name = plain_spelling(text)
  if name.is_empty() { fail BadLine { message: "{owner} needs a name" } }
  name
}

// Names are compared, so a difference that can't be seen mustn't be kept.
fn plain_spelling(text: Str) -> Text {
  var visible = ""
  for char in text.chars {
    if not unicode.is_default_ignorable(char) { visible.push_char(char) }
  }

  unicode.nfc(unicode.words(visible).join(" "))
}

// Reads "900 at 95%, 0 at 5%", or just "900" for an item that never changes.
fn parse_states(text: Str) -> States {
  if text.words().list() is [only] and not only.has(',') {
    return [State { capacity: parse_capacity(only), weight: 1 }]
  }

  var states = List<State>(), total: i128 = 0
  for part in text.split(',') {
    words = part.words().list()
    [capacity_text, "at", chance_text] = words else fail BadLine {
      message: "expected a state such as \"12000 at 95%\", but found \"{part.trim()}\"",
    }

    (capacity, chance) = (parse_capacity(capacity_text), parse_chance(chance_text))
    total += chance

    // A state that never occurs would show up as a production level.
    if chance > 0 { states.push(State { capacity, weight: chance }) }
  }

  if total != certain {
    percent = decimal.text(total, percent_places).without_trailing_zeros()
    fail BadLine { message: "the chances add up to {percent}%, and not to 100%" }
  }

  in_lowest_terms(states)
}

// Small weights keep their products short.
fn in_lowest_terms(states: [State]) -> List<State> {
  var divisor = 0
  for state in states { divisor = divisor.gcd(state.weight) }
  states.map(state => State { ..state, weight: state.weight / divisor })
}

fn parse_capacity(text: Str) -> Capacity { parse_amount(text, "a capacity") }

pub fn parse_budget(text: Str) -> Amount fails Mistake {
  parse_amount(text, "a budget") catch bad {
    fail Mistake { line_number: none, message: bad.message }
  }
}

// Money is written as a capacity is, with the same limits.
fn parse_amount(text: Str, kind: Str) -> Amount {
  if decimal.read(text, rate_places) is some(amount) and amount >= 0 { return amount }
  largest = decimal.text(Int.max_value(), rate_places)
  fail BadLine {
    message: "expected {kind} from 0 to {largest}, with up to {rate_places} decimal places, "
      + "but found \"{text}\"",
  }
}

fn parse_chance(text: Str) -> Int {
  if text.strip_suffix("%") is some(number)
      and decimal.read(number, percent_places) is some(chance)
      and 0 <= chance <= certain {
    return chance
  }

  fail BadLine {
    message: "expected a chance from 0% to 100%, with up to {percent_places} decimal places, "
      + "but found \"{text}\"",
  }
}
