// Drawn descriptions, as text and as the plain values that the text stands for.
import ./equipment {
  Edit, Equipment, Line, Mode, chance_places, item_name, items_after, items_text, lines_text,
}
import ./model { Junction, Machine, Modes }
import ./samples { Sample }

const junctions: List<Text> = ["reservoir", "export", "manifold", "sea bed", "deck"]

// What a drawn capacity from 0 to 4 stands for, in millionths. Each scale has ties, and the last
// three have differences that rounding hides or that fall on a half.
table Scale | rates: [Int; 5] {
  whole     | [0, 1_000_000, 2_000_000, 3_000_000, 4_000_000]
  large     | [0, 750_000_000, 1_500_000_000, 2_250_000_000, 1_234_567_250_000]
  close     | [0, 1_000_000, 1_000_001, 1_001_000, 1_004_000]
  halves    | [0, 5_000, 10_000, 15_000, 1_005_000]
  tiny      | [0, 1, 2, 3, 4]
}

// No chance is over a half, so an item's last state can take the rest.
const certain = 10.pow(chance_places)
const chances = [5_000_000, 1_000_000, 2_500_000, 1, 5, 0, 1_250_000, 3_333_333, 100_000]

// The number picks the item that a line changes. Added items are named in turn.
pub type Edits = List<Edit<u8, (Junction, Junction), Modes>> where 1 <= it.size <= 2
pub type EditsByUpgrade = List<Edits> where it.size <= 5

pub data Draft { sample: Sample, scale: Scale, edits: EditsByUpgrade }

// One upgrade: how it's written, and the equipment that there would be after it.
pub data Proposal { name: Text, text: Text, items: List<Equipment> }

// A description with no items is refused, so an empty sample gets a pump.
pub fn Draft.today(self) -> List<Equipment> {
  var machines = @sample.machines()
  if machines.is_empty() { machines.push(Machine { from: 0, to: 1, modes: [(1, 1)] }) }
  List.filled_by(machines.size, at => {
    (from, to) = route(machines[at].from, machines[at].to)
    Equipment { name: "Item {at}", from, to, modes: @modes(machines[at].modes) }
  })
}

// Their names run backward, so that the order they're written in isn't that of the alphabet.
pub fn Draft.proposals(self) -> List<Proposal> {
  List.filled_by(@edits.size, at => {
    (name, lines) = ("Upgrade {9 - at}", @lines(@edits[at]))
    text = "upgrade {name}\n{lines_text(lines, junctions)}"
    Proposal { name, text, items: items_after(@today(), lines) }
  })
}

fn Draft.lines(self, edits: Edits) -> List<Line> {
  var lines = List<Line>()
  for drawn in edits {
    items = items_after(@today(), lines)
    line: Line = match drawn {
      :change(item, modes) => :change(items[Int(item) % items.size].name, @modes(modes))
      :add(_, (from, to), modes) => :add("New {items.size}", route(from, to), @modes(modes))
    }

    // An upgrade that gives an item's capacities twice is refused.
    if lines.all(earlier => item_name(earlier) != item_name(line)) { lines.push(line) }
  }

  lines
}

// An item from a junction to itself is refused, so that one leads to the next junction.
fn route(from: Junction, to: Junction) -> (Size, Size) {
  (from, if to == from { (from + 1) % junctions.size } else { to })
}

fn Draft.modes(self, drawn: Modes) -> List<Mode> {
  var modes = List<Mode>(), left = certain
  for at, (capacity, odds) in drawn {
    chance = if at == drawn.size - 1 { left } else { chances[odds - 1] }
    modes.push(Mode { rate: @scale.rates[capacity], chance })
    left -= chance
  }

  modes
}

pub fn Draft.text(self) -> Text {
  items_text(@today(), junctions) + @proposals().map(proposal => proposal.text).join("")
}
