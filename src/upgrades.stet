// Ranks upgrades by the production that they recover.
import parallel
import ./combinations { total_weight, weighted_flow }
import ./distribution { Distribution }
import ./fraction { Fraction }
import ./platform { Platform, Upgrade }
import ./ranking { comes_before, largest_first }

// `position` is the upgrade's place in the description, and `average` is the average throughput
// after it. `gain` is negative if that's lower than today's, as it may be with a larger pump that
// fails more often.
pub data Assessment { position: Size, name: Text, average: Fraction, gain: Fraction }

// The gain is the change in the average of the most that can reach the export line.
pub spec fn Assessment.is_right(self, today: Platform, upgrades: [Upgrade]) -> Bool {
  upgrade = upgrades.get(@position) else return false
  after = upgrade.platform
  @name == upgrade.name
    and @average.numerator.value() == weighted_flow(after)
    and @average.denominator.value() == total_weight(after)
    and @gain.numerator.value()
      == weighted_flow(after) * total_weight(today) - weighted_flow(today) * total_weight(after)
    and @gain.denominator.value() == total_weight(after) * total_weight(today)
}

// Returns the best first.
pub fn rank(upgrades: [Upgrade], today: Distribution) -> List<Assessment> {
  // An upgrade gets credit only for extra flow that reaches the export line.
  claim every one in result { one.is_right(today.platform, upgrades) }

  // Each upgrade is there once.
  claim result.size == upgrades.size
  claim every position in 0..upgrades.size {
    any one in result { one.position == position }
  }

  claim every at in 1..result.size {
    comes_before(result[at - 1].gain, result[at - 1].position, result[at].gain, result[at].position)
  }

  assessed = parallel.filled_by(upgrades.size, position => assess(upgrades, position, today))
  prove every at, one in assessed {
    one.position == at and one.is_right(today.platform, upgrades)
  }

  largest_first(assessed.map(one => one.gain)).map(position => assessed[position])
}

// The whole platform is worked out again, so capacity that's stuck behind another item earns
// nothing.
fn assess(upgrades: [Upgrade], position: Size, today: Distribution) -> Assessment {
  claim result.position == position and result.is_right(today.platform, upgrades)

  upgrade = upgrades[position]
  average = Distribution.of(upgrade.platform).average_throughput()
  gain = average.minus(today.average_throughput())
  Assessment { position, name: upgrade.name, average, gain }
}
