// Drawn descriptions whose upgrades have costs, and README.md's rules for making them together.
// They're drawn from few names and small numbers, so that upgrades often meet, clash and tie.
import ./equipment { Edit, Equipment, Line, Mode, item_name, items_after, items_text, lines_text }

// Today's platform has the first three. The last two are new, and differ only in a capital.
const junctions: List<Text> = ["reservoir", "export", "deck", "template", "Template"]

const routes: List<(Size, Size)> = [
  (0, 3),
  (3, 2),
  (3, 1),
  (0, 2),
  (2, 1),
  (0, 1),
  (0, 4),
  (4, 1),
  (4, 3),
  (2, 0),
]

const todays_routes: List<(Size, Size)> = [(0, 2), (2, 1), (2, 1)]

const capacities: List<List<Mode>> = [
  [mode(1_000_000, 100)],
  [mode(2_000_000, 100)],
  [mode(4_000_000, 100)],
  [mode(2_000_000, 50), mode(0, 50)],
  [mode(4_000_000, 75), mode(1_000_000, 25)],
  [mode(0, 100)],
  [mode(1, 100)],
]

fn mode(rate: Int, percent: Int) -> Mode { Mode { rate, chance: percent * 100_000 } }

// A line changes one of today's three items, or adds one of six.
pub type ItemNumber = Int where 0 <= it < 6
pub type Capacities = Int where 0 <= it < 7
pub type Route = Int where 0 <= it < 10
pub type Edits = List<Edit<ItemNumber, Route, Capacities>> where 1 <= it.size <= 2

// Money is in tenths, which a float couldn't add up exactly.
pub type Cost = Int where 0 <= it <= 3
pub type Funds = Int where 0 <= it <= 12
pub data Offer { edits: Edits, cost: Cost, is_required: Bool }
pub type Offers = List<Offer> where it.size <= 6
pub data Tender { today: [Capacities; 3], offers: Offers }

pub fn tenths(count: Int) -> Text {
  if count % 10 == 0 { "{count / 10}" } else { "{count / 10}.{count % 10}" }
}

// The names run backward, so that the order they're written in isn't that of the alphabet.
pub fn offer_name(position: Int) -> Text { "Offer {9 - position}" }

fn Offer.lines(self) -> List<Line> {
  var lines = List<Line>()
  for drawn in @edits {
    lines.push(match drawn {
      :change(item, modes) => :change("Old {item % 3}", capacities[modes])
      :add(item, route, modes) => :add("New {item}", routes[route], capacities[modes])
    })
  }

  // An upgrade that gives an item's capacities twice is refused.
  lines.dedup_by(line => item_name(line))
  lines
}

fn Tender.lines_of(self, chosen: [Size]) -> List<Line> {
  chosen.flat_map(at => @offers[at].lines())
}

fn Tender.todays_items(self) -> List<Equipment> {
  List.filled_by(@today.size, at => {
    (from, to) = todays_routes[at]
    Equipment { name: "Old {at}", from, to, modes: capacities[@today[at]] }
  })
}

pub fn Tender.items_after(self, chosen: [Size]) -> List<Equipment> {
  items_after(@todays_items(), @lines_of(chosen))
}

pub fn Tender.text(self) -> Text {
  var text = items_text(@todays_items(), junctions)
  for at, offer in @offers {
    text.add("upgrade {offer_name(at)}\ncost {tenths(offer.cost)}\n")
    text.add(lines_text(offer.lines(), junctions))
    if offer.is_required { text.add("required\n") }
  }

  text
}

// The description that has one upgrade with all the lines of these, or none if there are none.
pub fn Tender.text_as_one(self, chosen: [Size]) -> Text {
  today = items_text(@todays_items(), junctions)
  if chosen.is_empty() { return today }
  "{today}upgrade All\n{lines_text(@lines_of(chosen), junctions)}"
}

// Required upgrades leave few plans to choose from, or none, so each draw is tried without too.
pub fn Tender.with_and_without_required(self) -> List<Tender> {
  offers = @offers.map(offer => Offer { ..offer, is_required: false })
  [self, Tender { ..self, offers }]
}

pub fn Tender.every_set(self) -> List<List<Size>> {
  var sets: List<List<Size>> = [[]]
  for at, _ in @offers { sets += sets.map(set => set + [at]) }
  sets
}

// Whether two of these change the same item, or add items of the same name. No offer names an item
// twice.
pub fn Tender.has_alternatives(self, chosen: [Size]) -> Bool {
  names = @lines_of(chosen).map(line => item_name(line))
  Set.of(names).size < names.size
}
