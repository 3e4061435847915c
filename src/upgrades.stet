// Ranks upgrades by the production that they recover.
import parallel
import ./distribution { Distribution }
import ./fraction { Fraction }
import ./platform { Upgrade }

// `average` is the average throughput after the upgrade. `gain` is negative if that's lower than
// today's, as it may be with a larger pump that fails more often.
pub data Assessment { name: Text, average: Fraction, gain: Fraction }

// Returns the best first. Upgrades with equal gains stay in the order that they were given.
pub fn rank(upgrades: [Upgrade], average_today: Fraction) -> List<Assessment> {
  var ranked = parallel.map(upgrades, upgrade => assess(upgrade, average_today))
  ranked.sort_with((a, b) => a.gain.compare(b.gain) > 0)
  ranked
}

// The whole platform is worked out again, so capacity that's stuck behind another item earns
// nothing.
fn assess(upgrade: Upgrade, average_today: Fraction) -> Assessment {
  average = Distribution.of(upgrade.platform).average_throughput()
  Assessment { name: upgrade.name, average, gain: average.minus(average_today) }
}
