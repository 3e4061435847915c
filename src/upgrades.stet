// Ranks upgrades by the production that they recover.
import parallel
import ./combinations { total_weight, weighted_flow }
import ./description { Description }
import ./distribution { Distribution }
import ./fraction { Fraction }
import ./plans { average_after, is_average_after }
import ./platform { Platform }
import ./ranking { comes_before, largest_first, ranks_of }

// `position` is the upgrade's place in the description, and `average` is the average throughput
// after it. `gain` is negative if that's lower than today's, as it may be with a larger pump that
// fails more often.
pub data Assessment { rank: Int, position: Size, name: Text, average: Fraction, gain: Fraction }

// The gain is the change in the average of the most that can reach the export line.
pub spec fn Assessment.is_right(self, described: Description, today: Platform) -> Bool {
  upgrade = described.upgrades.get(@position) else return false
  (flow, weight) = (@average.numerator.value(), @average.denominator.value())
  @name == upgrade.name
    and is_average_after(@average, described, [@position])
    and @gain.numerator.value() == flow * total_weight(today) - weighted_flow(today) * weight
    and @gain.denominator.value() == weight * total_weight(today)
}

// Returns the best first.
pub fn rank(described: Description, today: Distribution) -> List<Assessment> {
  // An upgrade gets credit only for extra flow that reaches the export line.
  claim every one in result { one.is_right(described, today.platform) }

  // Each upgrade is there once.
  claim result.size == described.upgrades.size
  claim every position in 0..described.upgrades.size {
    any one in result { one.position == position }
  }

  claim every at in 1..result.size {
    comes_before(result[at - 1].gain, result[at - 1].position, result[at].gain, result[at].position)
  }

  // A rank is one more than the number of upgrades that gain more, by the exact figures.
  claim every one in result {
    one.rank == 1 + result.count(other => other.gain.is_above(one.gain))
  }

  // The whole platform is worked out again, so capacity that's stuck behind another item earns
  // nothing.
  averages = parallel.filled_by(described.upgrades.size, at => average_after(described, [at]))
  average_today = today.average_throughput()
  gains = averages.map(average => average.minus(average_today))
  order = largest_first(gains)
  sorted_gains = order.map(position => gains[position])
  ranks = ranks_of(sorted_gains)
  var ranked = List<Assessment>()
  for at, position in order {
    invariant ranked.size == at
    invariant every i, one in ranked {
      one.rank == ranks[i] and one.position == order[i] and one.gain == gains[order[i]]
    }

    invariant every one in ranked { one.is_right(described, today.platform) }

    ranked.push(Assessment {
      rank: ranks[at],
      position,
      name: described.upgrades[position].name,
      average: averages[position],
      gain: gains[position],
    })
  }

  prove ranked.map(one => one.gain) == sorted_gains
  prove every at, one in ranked {
    ranked.count(other => other.gain.is_above(one.gain))
      == sorted_gains.count(other => other.is_above(sorted_gains[at]))
  }

  ranked
}
