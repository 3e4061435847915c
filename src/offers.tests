// Drawn descriptions whose upgrades have costs, and the ticket's rules for making them together.
// They're drawn from few names and small numbers, so that upgrades often meet, clash and tie.
import ./drafts { Equipment, Mode, modes_text }

// Today's platform has the first three. The last two are new, and differ only in a capital.
const junctions = ["reservoir", "export", "deck", "template", "Template"]
const routes = [(0, 3), (3, 2), (3, 1), (0, 2), (2, 1), (0, 1), (0, 4), (4, 1), (4, 3), (2, 0)]
const todays_routes = [(0, 2), (2, 1), (2, 1)]

// Each state's rate in millionths, and its chance in percent.
const capacities: List<List<(Int, Int)>> = [
  [(1_000_000, 100)],
  [(2_000_000, 100)],
  [(4_000_000, 100)],
  [(2_000_000, 50), (0, 50)],
  [(4_000_000, 75), (1_000_000, 25)],
  [(0, 100)],
  [(1, 100)],
]

pub type Capacities = Int where 0 <= it < 7
pub type Route = Int where 0 <= it < 10
pub type OldItem = Int where 0 <= it < 3
pub type NewItem = Int where 0 <= it < 6
pub type Work = change(OldItem, Capacities) | add(NewItem, Route, Capacities)
pub type Works = List<Work> where 1 <= it.size <= 2

// Money is in tenths, which a float couldn't add up exactly.
pub type Cost = Int where 0 <= it <= 3
pub type Funds = Int where 0 <= it <= 12
pub data Offer { works: Works, cost: Cost, is_required: Bool }
pub type Offers = List<Offer> where it.size <= 6
pub data Tender { today: [Capacities; 3], offers: Offers }

pub fn tenths(count: Int) -> Text {
  if count % 10 == 0 { "{count / 10}" } else { "{count / 10}.{count % 10}" }
}

// The names run backward, so that the order they're written in isn't that of the alphabet.
pub fn offer_name(position: Int) -> Text { "Offer {9 - position}" }

fn modes(drawn: Capacities) -> List<Mode> {
  capacities[drawn].map(((rate, percent)) => Mode { rate, chance: percent * 100_000 })
}

fn equipment(name: Str, route: (Int, Int), drawn: Capacities) -> Equipment {
  Equipment { name, from: route.0, to: route.1, modes: modes(drawn) }
}

fn item_text(item: Equipment) -> Text {
  "{item.name}: {junctions[item.from]} -> {junctions[item.to]}: {modes_text(item.modes)}"
}

fn Work.item_name(self) -> Text {
  match self {
    :change(item, _) => "Old {item}"
    :add(item, _, _) => "New {item}"
  }
}

fn Work.line(self) -> Text {
  match self {
    :change(_, drawn) => "change {@item_name()}: {modes_text(modes(drawn))}\n"
    :add(_, route, drawn) => "add {item_text(equipment(@item_name(), routes[route], drawn))}\n"
  }
}

// An upgrade that gives an item's capacities twice is refused.
fn Offer.distinct_works(self) -> List<Work> {
  var works: List<Work> = copy @works
  works.dedup_by(work => work.item_name())
  works
}

fn Offer.lines(self) -> Text { @distinct_works().map(work => work.line()).join("") }

pub fn Tender.items_after(self, chosen: [Size]) -> List<Equipment> {
  var items = List.filled_by(3, at => equipment("Old {at}", todays_routes[at], @today[at]))
  for work in chosen.flat_map(at => @offers[at].distinct_works()) {
    match work {
      :change(item, drawn) => items[item].modes = modes(drawn)
      :add(_, route, drawn) => items.push(equipment(work.item_name(), routes[route], drawn))
    }
  }

  items
}

fn Tender.items_text(self) -> Text {
  @items_after([]).map(item => "item {item_text(item)}\n").join("")
}

pub fn Tender.text(self) -> Text {
  var text = @items_text()
  for at, offer in @offers {
    text.add("upgrade {offer_name(at)}\ncost {tenths(offer.cost)}\n{offer.lines()}")
    if offer.is_required { text.add("required\n") }
  }

  text
}

// The description that has one upgrade with all the lines of these, or none if there are none.
pub fn Tender.text_as_one(self, chosen: [Size]) -> Text {
  if chosen.is_empty() { return @items_text() }
  "{@items_text()}upgrade All\n" + chosen.map(at => @offers[at].lines()).join("")
}

// Required upgrades leave few plans to choose from, or none, so each draw is tried without too.
pub fn Tender.with_and_without_required(self) -> List<Tender> {
  offers = @offers.map(offer => Offer { ..offer, is_required: false })
  [self, Tender { ..self, offers }]
}

pub fn Tender.every_set(self) -> List<List<Size>> {
  var sets: List<List<Size>> = [[]]
  for at, _ in @offers { sets += sets.map(set => set + [at]) }
  sets
}

pub fn Tender.has_alternatives(self, chosen: [Size]) -> Bool {
  chosen.any(one => chosen.any(other => {
    one != other and @offers[one].works.any(work => @offers[other].works.any(rival => {
      match (work, rival) {
        (:change(a, _), :change(b, _)) => a == b
        (:add(a, _, _), :add(b, _, _)) => a == b
        else => false
      }
    }))
  }))
}
