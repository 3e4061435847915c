// Drawn descriptions, as text and as the plain values that the text stands for.
import decimal
import ./model { Machine, Modes }
import ./samples { Sample }

// What a drawn capacity from 0 to 4 stands for, in millionths. Each scale has ties, and the last
// three have differences that rounding hides or that fall on a half.
table Scale | rates: [Int; 5] {
  whole     | [0, 1_000_000, 2_000_000, 3_000_000, 4_000_000]
  large     | [0, 750_000_000, 1_500_000_000, 2_250_000_000, 1_234_567_250_000]
  close     | [0, 1_000_000, 1_000_001, 1_001_000, 1_004_000]
  halves    | [0, 5_000, 10_000, 15_000, 1_005_000]
  tiny      | [0, 1, 2, 3, 4]
}

// Chances are in ten-millionths. None is over a half, so an item's last state can take the rest.
pub const chance_places = 7
const certain = 10.pow(chance_places)
const chances = [5_000_000, 1_000_000, 2_500_000, 1, 5, 0, 1_250_000, 3_333_333, 100_000]

pub data Mode { rate: Int, chance: Int }
pub data Equipment { name: Text, from: Size, to: Size, modes: List<Mode> }

pub type Edit = change(item: u8, modes: Modes) | add(Machine)
pub type Proposal = List<Edit> where 1 <= it.size <= 2
pub type Proposals = List<Proposal> where it.size <= 5

pub data Draft { sample: Sample, scale: Scale, proposals: Proposals }

// An upgrade's lines, and the equipment that there would be after it.
pub data Plan { name: Text, lines: Text, items: List<Equipment> }

// A description with no items is refused, so an empty sample gets a pump.
pub fn Draft.today(self) -> List<Equipment> {
  var machines = @sample.machines()
  if machines.is_empty() { machines.push(Machine { from: 0, to: 1, modes: [(1, 1)] }) }
  List.filled_by(machines.size, at => @equipment("Item {at}", machines[at]))
}

// Their names run backward, so that the order they're written in isn't that of the alphabet.
pub fn Draft.plans(self) -> List<Plan> {
  List.filled_by(@proposals.size, at => @plan("Plan {9 - at}", @proposals[at]))
}

fn Draft.plan(self, name: Str, edits: Proposal) -> Plan {
  var items = @today(), lines = "upgrade {name}\n", given = List<Int>()
  for step in edits {
    match step {
      :add(machine) => {
        added = @equipment("New {items.size}", machine)
        lines.add("  add {item_text(added)}\n")
        given.push(items.size)
        items.push(added)
      }
      :change(item, modes) => {
        // An upgrade that gives an item's capacities twice is refused.
        at = Int(item) % items.size
        if given.has(at) { continue }
        items[at].modes = @modes(modes)
        lines.add("  change {items[at].name}: {modes_text(items[at].modes)}\n")
        given.push(at)
      }
    }
  }

  Plan { name, lines, items }
}

// An item from a junction to itself is refused, so that one leads to the next junction.
fn Draft.equipment(self, name: Str, machine: Machine) -> Equipment {
  to = if machine.to == machine.from { (machine.from + 1) % 5 } else { machine.to }
  Equipment { name, from: machine.from, to, modes: @modes(machine.modes) }
}

fn Draft.modes(self, drawn: Modes) -> List<Mode> {
  var modes = List<Mode>(), left = certain
  for at, (capacity, odds) in drawn {
    chance = if at == drawn.size - 1 { left } else { chances[odds - 1] }
    modes.push(Mode { rate: @scale.rates[capacity], chance })
    left -= chance
  }

  modes
}

pub fn Draft.text(self) -> Text {
  (@today().map(item => "item {item_text(item)}\n") + @plans().map(plan => plan.lines)).join("")
}

fn item_text(item: Equipment) -> Text {
  junctions = ["reservoir", "export", "manifold", "sea bed", "deck"]
  "{item.name}: {junctions[item.from]} -> {junctions[item.to]}: {modes_text(item.modes)}"
}

pub fn modes_text(modes: [Mode]) -> Text {
  if modes is [only] { return decimal.text(only.rate, 6) }
  modes
    .map(mode => "{decimal.text(mode.rate, 6)} at {decimal.text(mode.chance, chance_places - 2)}%")
    .join(", ")
}
