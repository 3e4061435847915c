import ./description
import ./model { Machine }
import ./network { Link }
import ./platform { State }
import ./samples { Sample, platform_of }

test "each combination is in one group, which has its flow and its bottlenecks" (sample: Sample) {
  machines = sample.machines()
  groups = Groups.of(platform_of(machines)).list()
  for combination in model.combinations(machines) {
    pipes = combination.pipes
    homes =
      groups.filter(group => every at, pipe in pipes { group.block.allows(at, pipe.capacity) })
    expect homes.size == 1
    expect homes[0].outcome.throughput == model.max_flow(pipes)
    expect homes[0].outcome.is_bottleneck
      == List.filled_by(pipes.size, at => model.is_bottleneck(pipes, at))
  }
}

// The claims would allow a group for every combination. So the next two tests check that an item
// doesn't divide the combinations where it makes no difference.
type Placement = before | after | nowhere

test "a line that's too wide to hold anything back adds no groups" (
  sample: Sample,
  placements: [Placement; 6],
) {
  plain = platform_of(sample.machines())
  line = Item { name: "Line", states: [State { capacity: 100, weight: 1 }] }
  var piped = Platform.new()
  for at, item in plain.items {
    (link, middle) = (plain.network.links[at], plain.network.junction_count() + at)
    (inlet, outlet) = (Link { ..link, to: middle }, Link { ..link, from: middle })
    match placements[at] {
      :before => {
        piped.add(inlet, line)
        piped.add(outlet, item)
      }
      :after => {
        piped.add(inlet, item)
        piped.add(outlet, line)
      }
      :nowhere => piped.add(link, item)
    }
  }

  expect Groups.of(piped).count() == Groups.of(plain).count()
}

test "an item that can't bring anything to the export line adds no groups" (
  sample: Sample,
  added: Machine,
) {
  // Junction 4 is left unused, so nothing leads to it or from it.
  before = sample.machines().filter(machine => machine.from != 4 and machine.to != 4)
  useless = each(
    Machine { ..added, from: 4 },
    Machine { ..added, to: 4 },
    Machine { ..added, from: 1 },
    Machine { ..added, to: 0 },
  )
  expect Groups.of(platform_of(before + [useless])).count()
    == Groups.of(platform_of(before)).count()
}

test "pumps behind a shut export line are never told apart" {
  pump = Machine { from: 0, to: 2, modes: [(1, 1), (2, 1), (3, 1)] }
  machines = List.filled(40, pump) + [Machine { from: 2, to: 1, modes: [(0, 1)] }]
  expect Groups.of(platform_of(machines)).count() == 1
}

test "wells on their own flowlines to a tight separator are told apart by the first that runs" {
  var text = "item Separator: manifold -> export: 5000\n"
  for n in 0..12 {
    text.add("item Well {n}: reservoir -> head {n}: 10000 at 95%, 0 at 5%\n")
    text.add("item Flowline {n}: head {n} -> manifold: 12000\n")
  }

  // Any one well fills the separator, and there's one more group in which they're all down.
  expect Groups.of(description.parse(text).platform).count() == 13
}

test "a platform with no items has one group, which delivers nothing" {
  expect Groups.of(Platform.new()).map(group => group.outcome.throughput) == [0]
}
