import ./network { Link }
import ./offers { Tender }

const one_well = "item Well: reservoir -> deck: 5\nitem Line: deck -> export: 9\n"

fn clash(first: Str, second: Str) -> Bool {
  upgrades = description.parse("{one_well}upgrade A\n{first}\nupgrade B\n{second}").upgrades
  are_alternatives(upgrades[0], upgrades[1])
}

test clash {
  "change Well: 6", "change Well: 7"                 => true
  "change Well: 5", "change Line: 1\nchange Well: 7" => true
  "change Well: 6", "change Line: 6"                 => false
  "add P: a -> b: 1", "add P: c -> d: 2"             => true
  "add P 1: a -> b: 1", "add P\u{a0}1: a -> b: 1"    => true
  "add P: a -> b: 1", "add p: a -> b: 1"             => false
}

test "a new junction that several upgrades name is one junction, whatever its number in each" {
  described = description.parse(
    "{one_well}upgrade Drill\nadd Satellite: reservoir -> template: 1\n"
      + "upgrade Lay\nadd Riser: base -> deck: 1\nadd Flowline: template -> base: 1"
  )
  expect platform_after(described, [0, 1]).network.links[2..]
    == [Link { from: 0, to: 3 }, Link { from: 4, to: 2 }, Link { from: 3, to: 4 }]
}

test "a change line can't name an item that another upgrade adds" {
  expect description.parse(
    "{one_well}upgrade A\nadd P: a -> b: 1\nupgrade B\nchange P: 2"
  ) fails description.Mistake { line_number: 6, .. }
}

test "a plan's platform is that of one upgrade with all of its lines" (tender: Tender) {
  described = description.parse(tender.text())
  upgrades = described.upgrades
  for chosen in tender.every_set() {
    if chosen is [one, other] {
      expect are_alternatives(upgrades[one], upgrades[other]) == tender.has_alternatives(chosen)
    }

    if tender.has_alternatives(chosen) { continue }
    as_one = description.parse(tender.text_as_one(chosen))
    expect platform_after(described, chosen)
      == if chosen.is_empty() { as_one.platform } else { platform_after(as_one, [0]) }
  }
}
