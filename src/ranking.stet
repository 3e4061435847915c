// Puts exact figures in order.
import ./fraction { Fraction }

// A larger figure comes first, however slightly larger it is. Equal ones stay in their own order.
pub spec fn comes_before(a: Fraction, position_of_a: Int, b: Fraction, position_of_b: Int) -> Bool {
  a.is_above(b) or (not b.is_above(a) and position_of_a < position_of_b)
}

// Returns the positions of the figures. The order that std's sorts and searches give can't be
// proved with Fraction.compare, which may run out of memory, so this doesn't use them.
pub fn largest_first(figures: [Fraction]) -> List<Size> {
  claim result.size == figures.size and every position in result { position < figures.size }
  claim every position in 0..figures.size { result.has(position) }
  claim every at in 1..result.size {
    comes_before(figures[result[at - 1]], result[at - 1], figures[result[at]], result[at])
  }

  var order = List<Size>()
  for next, figure in figures {
    invariant order.size == next and every position in order { position < next }
    invariant every position in 0..next { order.has(position) }
    invariant every at in 1..order.size {
      comes_before(figures[order[at - 1]], order[at - 1], figures[order[at]], order[at])
    }

    // A binary search for the place after all the figures that are at least as large.
    var low = 0, high = order.size
    while low < high {
      invariant 0 <= low <= high <= order.size
      invariant low == 0 or not figure.is_above(figures[order[low - 1]])
      invariant high == order.size or figure.is_above(figures[order[high]])

      middle = (low + high) / 2
      if figure.compare(figures[order[middle]]) > 0 { high = middle } else { low = middle + 1 }
    }

    order.insert(low, next)
  }

  order
}
