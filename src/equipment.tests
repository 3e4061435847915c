// What drawn descriptions are made of: items and upgrades' lines, as plain values and as text. It
// calls nothing of the program's.
import decimal

// Rates are in millionths, and chances are in ten-millionths.
pub const chance_places = 7
pub data Mode { rate: Int, chance: Int }

// Junctions are numbered. The functions that write text take their names.
pub data Equipment { name: Text, from: Size, to: Size, modes: List<Mode> }

// An add or change line. Each kind of draw picks the three parts in its own way, and then turns
// them into a Line.
pub type Edit<Item, Route, Modes> = change(Item, Modes) | add(Item, Route, Modes)
pub type Line = Edit<Text, (Size, Size), List<Mode>>

pub fn item_name(line: Line) -> Text {
  match line {
    :change(name, _) | :add(name, _, _) => name
  }
}

pub fn items_after(today: [Equipment], lines: [Line]) -> List<Equipment> {
  var items = copy today
  for line in lines {
    match line {
      :change(name, modes) => for edit item in items {
        if item.name == name { item.modes = modes }
      }
      :add(name, (from, to), modes) => items.push(Equipment { name, from, to, modes })
    }
  }

  items
}

pub fn items_text(items: [Equipment], junctions: [Text]) -> Text {
  items.map(item => "item {item_text(item, junctions)}\n").join("")
}

pub fn lines_text(lines: [Line], junctions: [Text]) -> Text {
  var text = ""
  for line in lines {
    text.add(match line {
      :change(name, modes) => "  change {name}: {modes_text(modes)}\n"
      :add(name, (from, to), modes) =>
        "  add {item_text(Equipment { name, from, to, modes }, junctions)}\n"
    })
  }

  text
}

fn item_text(item: Equipment, junctions: [Text]) -> Text {
  "{item.name}: {junctions[item.from]} -> {junctions[item.to]}: {modes_text(item.modes)}"
}

fn modes_text(modes: [Mode]) -> Text {
  if modes is [only] { return decimal.text(only.rate, 6) }
  modes
    .map(mode => "{decimal.text(mode.rate, 6)} at {decimal.text(mode.chance, chance_places - 2)}%")
    .join(", ")
}
