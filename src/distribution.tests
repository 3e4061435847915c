import ./model { Machine, Modes }
import ./network { Link }
import ./samples { Sample, platform_of }

fn odds_that(all: [model.Combination], holds: fn(model.Combination) -> Bool) -> Fraction {
  Fraction.of(all.filter(holds).sum(each => each.odds), all.sum(each => each.odds))
}

test "every figure is what trying each combination gives" (sample: Sample) {
  machines = sample.machines()
  all = model.combinations(machines)
  found = Distribution.of(platform_of(machines))

  throughputs = Set.of(all.map(each => model.max_flow(each.pipes))).keys().sorted().reversed()
  expect found.levels() == throughputs.map(throughput => Level {
    throughput,
    chance: odds_that(all, each => model.max_flow(each.pipes) == throughput),
    chance_of_at_least: odds_that(all, each => model.max_flow(each.pipes) >= throughput),
  })

  expect found.average_throughput() == Fraction.of(
    all.sum(each => each.odds * model.max_flow(each.pipes)),
    all.sum(each => each.odds),
  )

  for at in 0..machines.size {
    expect found.chance_that(outcome => outcome.is_bottleneck[at])
      == odds_that(all, each => model.is_bottleneck(each.pipes, at))
  }
}

test "weights that outgrow an Int stay exact" {
  pump = Machine { from: 0, to: 1, modes: [(0, 1), (1, 9)] }
  idle = List.filled(30, Machine { from: 2, to: 3, modes: [(0, 1), (1, 9)] })
  levels = Distribution.of(platform_of([pump] + idle)).levels()
  total = Integer.from_int(10).pow(31)
  expect levels[1].chance
    == Fraction { numerator: Integer.from_int(10).pow(30), denominator: total }
  expect levels[1].chance_of_at_least == Fraction { numerator: total, denominator: total }
}

test "wells straight to the export line take one group for each level" {
  well = Machine { from: 0, to: 1, modes: [(4, 9), (3, 2), (0, 1)] }
  found = Distribution.of(platform_of(List.filled(10, well)))
  expect found.levels().size == 38
  expect found.group_count == 38
}

// The platform with one item in place of all those that have the same link. Its capacities are the
// totals that they can make.
fn with_totals(machines: [Machine]) -> Platform {
  var merged = Platform.new()
  for link, alike in machines.group_by(machine => Link { from: machine.from, to: machine.to }) {
    totals = Set.of(model.combinations(alike).map(one => one.pipes.sum(pipe => pipe.capacity)))
    states = totals.keys().map(capacity => State { capacity, weight: 1 })
    merged.add(link, Item { name: "Totals", states })
  }

  merged
}

// Another item beside one that's there, written at some place in the description.
data Twin { beside: u8, place: u8, modes: Modes }
type Twins = List<Twin> where it.size <= 4

test "items side by side take no more groups than one item with their totals" (
  sample: Sample,
  twins: Twins,
) {
  var machines = sample.machines()
  if machines.is_empty() { machines.push(Machine { from: 0, to: 1, modes: [(1, 1)] }) }
  for twin in twins {
    added = Machine { ..machines[Int(twin.beside) % machines.size], modes: twin.modes }
    machines.insert(Int(twin.place) % (machines.size + 1), added)
  }

  expect Distribution.of(platform_of(machines)).group_count
    <= Distribution.of(with_totals(machines)).group_count
}
