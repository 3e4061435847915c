// Puts exact figures in order, and ranks them.
part proofs/ranking

import ./fraction { Fraction }

// A larger figure comes first, however slightly larger it is. Equal ones stay in their own order.
pub spec fn comes_before(a: Fraction, position_of_a: Int, b: Fraction, position_of_b: Int) -> Bool {
  a.is_above(b) or (not b.is_above(a) and position_of_a < position_of_b)
}

// Returns the positions of the figures. The order that std's sorts and searches give can't be
// proved with Fraction.compare, which may run out of memory, so this doesn't use them.
pub fn largest_first(figures: [Fraction]) -> List<Size> {
  claim result.size == figures.size and every position in result { position < figures.size }
  claim every position in 0..figures.size { result.has(position) }
  claim every at in 1..result.size {
    comes_before(figures[result[at - 1]], result[at - 1], figures[result[at]], result[at])
  }

  var order = List<Size>()
  for next, figure in figures {
    invariant order.size == next and every position in order { position < next }

    // A binary search for the place after all the figures that are at least as large.
    var low = 0, high = order.size
    while low < high {
      invariant low == 0 or not figure.is_above(figures[order[low - 1]])
      invariant high == order.size or figure.is_above(figures[order[high]])

      middle = (low + high) / 2
      if figure.compare(figures[order[middle]]) > 0 { high = middle } else { low = middle + 1 }
    }

    order.insert(low, next)
  }

  order
}

pub spec fn is_descending(figures: [Fraction]) -> Bool {
  every at in 1..figures.size { not figures[at].is_above(figures[at - 1]) }
}

// Equal figures share a rank, and no others do.
pub fn ranks_of(figures: [Fraction]) -> List<Int> {
  proved require is_descending(figures)
  claim result.size == figures.size
  claim every at, rank in result {
    rank == 1 + figures.count(other => other.is_above(figures[at]))
  }

  var ranks = List<Int>()
  for next, figure in figures {
    proof count_above(figures, next)
    is_tied = next > 0 and figure.compare(figures[next - 1]) == 0
    ranks.push(if is_tied { ranks[next - 1] } else { next + 1 })
  }

  ranks
}
