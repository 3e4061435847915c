import ./model { Machine, Modes }

// Each step, from the lowest total up to the one that has no next.
fn all_steps(items: [Item]) -> List<Step> {
  var totals = Totals.of(items), steps = List<Step>()
  var next: Rate? = totals.lowest
  while next is some(total) {
    at = totals.find(total)
    step = totals.steps[at]
    next = step.next
    steps.push(step)
  }

  steps
}

type Row = List<(Modes, u8)> where it.size <= 5

// Scaling each item differently gives far more totals than are found at the first try.
test "each total has the weight that trying every combination gives" (row: Row) {
  items = row.map(((modes, scale)) => Item {
    name: "Well",
    states: modes.map(((capacity, weight)) => State { capacity: capacity * scale, weight }),
  })

  all = model.combinations(row.map(((modes, _)) => Machine { from: 0, to: 1, modes })).map(one => {
    (List.filled_by(row.size, at => one.pipes[at].capacity * row[at].1).sum(), one.odds)
  })

  totals = Set.of(all.map(one => Rate(one.0))).keys().sorted()
  expect all_steps(items) == List.filled_by(totals.size, at => Step {
    total: totals[at],
    weight: Integer.from_int(all.filter(one => one.0 == totals[at]).sum(one => one.1)),
    weight_or_more: Integer.from_int(all.filter(one => one.0 >= totals[at]).sum(one => one.1)),
    next: totals.get(at + 1),
  })
}

test "the lowest totals are found without all the others" {
  // These make 2^60 different totals, none of them near 0.
  wells = List.filled_by(60, n => Item {
    name: "Well",
    states: [State { capacity: 1000, weight: 1 }, State { capacity: 1000 + (1 << n), weight: 1 }],
  })

  var totals = Totals.of(wells)
  expect totals.find(60_100) == 100
  expect totals.steps[100] == Step {
    total: 60_100,
    weight: Integer.from_int(1),
    weight_or_more: Integer.from_int((1 << 60) - 100),
    next: 60_101,
  }

  expect totals.steps.size <= 400
}

test "totals and weights that outgrow an Int stay exact" {
  most = Int.max_value()
  states = [State { capacity: 0, weight: 1 }, State { capacity: most, weight: 9 }]
  steps = all_steps(List.filled(30, Item { name: "Well", states }))
  expect steps.map(step => step.total) == List.filled_by(31, n => Rate(most) * n)
  expect steps[0].weight_or_more == Integer.from_int(10).pow(30)
  expect steps[30].weight == Integer.from_int(9).pow(30)
}
