import ./bottlenecks
import ./junctions { Junctions }
import ./model { Capacity, Junction, Machine, Modes }
import ./platform { Addition, Upgrade }
import ./samples { Sample, platform_of }

// Each upgrade's name and its gain in whole units, in the order of their ranks.
fn gains(text: Str) -> List<Text> {
  found = description.parse(text)
  ranked = rank(found, Distribution.of(found.platform))
  ranked.map(one => "{one.name} {one.gain.times(Fraction.of(1, 1_000_000)).to_fixed(2)}")
}

const train = """
  item Pump: reservoir -> deck: 100 at 80%, 50 at 20%
  item Line: deck -> export: 100

  """

test "capacity that can't reach the export line earns nothing" {
  upgrade = each(
    "change Line: 500",
    "change Pump: 900 at 80%, 50 at 20%",
    "add Spur: deck -> nowhere: 100",
    "add Well: stranded -> deck: 100",
    "add Backward: deck -> reservoir: 100",
    "add Recycle: export -> deck: 100",
  )
  expect gains("{train}upgrade U\n{upgrade}") == ["U 0.00"]
}

test "upgrades are ranked by gain, with ties in their own order and losses last" {
  upgrades = """
    upgrade Risky
    change Pump: 200 at 50%, 0 at 50%
    upgrade Spare
    add Spare: reservoir -> deck: 80
    upgrade Overhaul
    change Pump: 100
    upgrade Both
    change Pump: 200
    change Line: 150
    """
  expect gains("{train}{upgrades}")
    == ["Both 60.00", "Spare 10.00", "Overhaul 10.00", "Risky -40.00"]
}

fn model_average(machines: [Machine]) -> Fraction {
  all = model.combinations(machines)
  Fraction.of(all.sum(one => one.odds * model.max_flow(one.pipes)), all.sum(one => one.odds))
}

// The names of a drawn platform's junctions, by their numbers.
const junction_names: List<Text> = ["reservoir", "export", "2", "3", "4"]

// The upgrade that turns one platform into another, which has the same links and perhaps more.
fn upgrade_between(before: Platform, after: Platform) -> Upgrade {
  var upgrade = Upgrade { name: "U" }
  for at, item in after.items {
    link = after.network.links[at]
    if at >= before.items.size {
      (from, to) = (junction_names[link.from], junction_names[link.to])
      upgrade.additions[item.name] = Addition { from, to, states: item.states }
    } else if item != before.items[at] {
      upgrade.changes[item.name] = item.states
    }
  }

  upgrade
}

// The gain of turning the first machines into each of the others, in the order that they're given.
fn gains_from(before: [Machine], afters: [List<Machine>]) -> List<Fraction> {
  var junctions = Junctions.new()
  for name in junction_names { _ = junctions.link("reservoir", name) }
  today = platform_of(before)
  upgrades = afters.map(after => upgrade_between(today, platform_of(after)))
  ranked = rank(Description { platform: today, junctions, upgrades }, Distribution.of(today))
  ranked.sorted_by(one => one.position).map(one => one.gain)
}

test "a new item's gain is the model's, and is between 0 and its own capacity" (
  sample: Sample,
  added: Machine,
) {
  before = sample.machines()
  after = before + [added]
  gain = gains_from(before, [after])[0]
  expect gain.compare(model_average(after).minus(model_average(before))) == 0

  alone = model_average([Machine { ..added, from: 0, to: 1 }])
  expect gain.sign() >= 0 and gain.compare(alone) <= 0
}

test "a new item that can't bring anything to the export line earns nothing" (
  sample: Sample,
  added: Machine,
) {
  (before, useless) = sample.with_useless(added)
  expect gains_from(before, useless.map(machine => before + [machine]))
    .all(gain => gain.sign() == 0)
}

test "the least more capacity in an item earns just its chance of being a bottleneck" (
  sample: Sample,
) {
  // The largest capacity is left free, so that each can be raised.
  before = sample.machines().map(machine => with_capacities(machine, capacity => min(capacity, 3)))
  afters = List.filled_by(before.size, raised => List.filled_by(before.size, at => {
    with_capacities(before[at], capacity => capacity + Int(at == raised))
  }))

  rows = bottlenecks.usual_bottlenecks(Distribution.of(platform_of(before)))
  for item, gain in gains_from(before, afters) {
    chance = rows.first_where(row => row.item == Size(item))?.chance else Fraction.of(0, 1)
    expect gain.compare(chance) == 0
  }
}

fn with_capacities(machine: Machine, change: fn(Int) -> Int) -> Machine {
  Machine {
    ..machine,
    modes: machine.modes.map(((capacity, odds)) => (Capacity(change(capacity)), odds)),
  }
}
