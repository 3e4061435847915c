import ./description
import ./model { Junction, Machine, Modes }
import ./samples { Sample, platform_of }

// Each upgrade's name and its gain in whole units, in the order of their ranks.
fn gains(text: Str) -> List<Text> {
  found = description.parse(text)
  ranked = rank(found.upgrades, Distribution.of(found.platform))
  ranked.map(one => "{one.name} {one.gain.times(Fraction.of(1, 1_000_000)).to_fixed(2)}")
}

const train = """
  item Pump: reservoir -> deck: 100 at 80%, 50 at 20%
  item Line: deck -> export: 100

  """

test "capacity that can't reach the export line earns nothing" {
  upgrade = each(
    "change Line: 500",
    "change Pump: 900 at 80%, 50 at 20%",
    "add Spur: deck -> nowhere: 100",
    "add Well: stranded -> deck: 100",
    "add Backward: deck -> reservoir: 100",
    "add Recycle: export -> deck: 100",
  )
  expect gains("{train}upgrade U\n{upgrade}") == ["U 0.00"]
}

test "upgrades are ranked by gain, with ties in their own order and losses last" {
  upgrades = """
    upgrade Risky
    change Pump: 200 at 50%, 0 at 50%
    upgrade Spare
    add Spare: reservoir -> deck: 80
    upgrade Overhaul
    change Pump: 100
    upgrade Both
    change Pump: 200
    change Line: 150
    """
  expect gains("{train}{upgrades}")
    == ["Both 60.00", "Spare 10.00", "Overhaul 10.00", "Risky -40.00"]
}

fn model_average(machines: [Machine]) -> Fraction {
  all = model.combinations(machines)
  Fraction.of(all.sum(one => one.odds * model.max_flow(one.pipes)), all.sum(one => one.odds))
}

test "a new item's gain is the model's, and is between 0 and its own capacity" (
  sample: Sample,
  added: Machine,
) {
  before = sample.machines()
  after = before + [added]
  upgrade = Upgrade { name: "U", platform: platform_of(after) }
  gain = rank([upgrade], Distribution.of(platform_of(before)))[0].gain
  expect gain.compare(model_average(after).minus(model_average(before))) == 0

  alone = model_average([Machine { ..added, from: 0, to: 1 }])
  expect gain.sign() >= 0 and gain.compare(alone) <= 0
}
