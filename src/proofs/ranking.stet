// Why a rank only depends on the figure just before it.
part of ranking

proof fn later_is_not_above(figures: [Fraction], earlier: Int, later: Int) {
  require is_descending(figures), 0 <= earlier <= later < figures.size
  claim not figures[later].is_above(figures[earlier])

  if earlier < later {
    later_is_not_above(figures, earlier, later - 1)
    fraction.order_is_consistent(figures[later], figures[later - 1], figures[earlier])
  }
}

proof fn count_above(figures: [Fraction], at: Int) {
  require is_descending(figures), 0 <= at < figures.size
  claim figures.count(other => other.is_above(figures[at]))
    == if at > 0 and not figures[at - 1].is_above(figures[at]) {
      figures.count(other => other.is_above(figures[at - 1]))
    } else {
      at
    }

  figure = figures[at]
  if at > 0 and not figures[at - 1].is_above(figure) {
    prove every other in figures { other.is_above(figure) == other.is_above(figures[at - 1]) } by {
      fraction.order_is_consistent(other, figure, figures[at - 1])
    }
  } else {
    prove every earlier in 0..at { figures[earlier].is_above(figure) } by {
      later_is_not_above(figures, earlier, at - 1)
      fraction.order_is_consistent(figures[at - 1], figures[earlier], figure)
    }

    prove every later in at..figures.size { not figures[later].is_above(figure) } by {
      later_is_not_above(figures, at, later)
    }

    prove figures[..at].count(other => other.is_above(figure)) == at
  }
}
