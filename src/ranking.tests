type Sixths = Int where -6 <= it <= 6

test "the order is that of a stable sort, however the fractions are written" (
  drawn: List<(Sixths, u8)>,
) {
  figures =
    drawn.map(((sixths, factor)) => Fraction.of(sixths * (Int(factor) + 1), 6 * (Int(factor) + 1)))
  positions = List.filled_by(drawn.size, at => Size(at))
  expect largest_first(figures) == positions.sorted_by(at => -drawn[at].0)
}

expect ranks_of([Fraction.of(3, 4), Fraction.of(1, 2), Fraction.of(2, 4), Fraction.of(-1, 4)])
  == [1, 2, 2, 4]
