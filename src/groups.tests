import ./description
import ./model { Junction, Machine, Modes }
import ./network { Link }
import ./platform { State }
import ./samples { Sample, platform_of }

test "each combination is in one group, which has its flow and its bottlenecks" (sample: Sample) {
  machines = sample.machines()
  groups = Groups.of(platform_of(machines)).list()
  banks = Banks.of(platform_of(machines))
  for combination in model.combinations(machines) {
    pipes = combination.pipes
    var totals = List.filled(banks.bank_network.links.size, 0)
    for at, pipe in pipes { totals[banks.bank_of[at]] += pipe.capacity }
    homes = groups.filter(group => every bank, floor in group.block.floor {
      totals[bank] == floor or (totals[bank] > floor and not group.block.is_fixed[bank])
    })

    expect homes.size == 1
    expect homes[0].outcome.throughput == model.max_flow(pipes)
    expect homes[0].outcome.is_bottleneck
      == List.filled_by(pipes.size, at => model.is_bottleneck(pipes, at))
  }
}

// The claims would allow a group for every combination. So the next four tests check that an item
// doesn't divide the combinations where it makes no difference.
type Placement = before | after | nowhere

// Puts a wide line before or after some items. Those with the same `line_of` share theirs.
fn with_lines(plain: Platform, placements: [Placement], line_of: fn(Size) -> Size) -> Platform {
  line = Item { name: "Line", states: [State { capacity: 100, weight: 1 }] }
  var piped = Platform.new()
  for at, item in plain.items {
    (link, middle) = (plain.network.links[at], plain.network.junction_count() + line_of(at))
    (inlet, outlet) = (Link { ..link, to: middle }, Link { ..link, from: middle })
    match placements[line_of(at)] {
      :before => {
        piped.add(inlet, line)
        piped.add(outlet, item)
      }
      :after => {
        piped.add(inlet, item)
        piped.add(outlet, line)
      }
      :nowhere => piped.add(link, item)
    }
  }

  piped
}

// For each item but the lines, the first such item that's in its bank.
fn bank_mates(platform: Platform) -> List<Size?> {
  var banks = List<Size>()
  for at, bank in Banks.of(platform).bank_of {
    if platform.items[at].name != "Line" { banks.push(bank) }
  }

  banks.map(bank => banks.find(bank))
}

// For each production and set of bottlenecks, the total weight of the groups that have it.
fn outcome_weights(platform: Platform) -> Map<(i128, List<Text>), Integer> {
  var groups = Groups.of(platform), weights = Map<(i128, List<Text>), Integer>()
  while groups.next() is some(group) {
    var bottlenecks = List<Text>()
    for at, item in platform.items {
      if group.outcome.is_bottleneck[at] { bottlenecks.push(item.name) }
    }

    edit weight =
      weights.get_or_insert((group.outcome.throughput, bottlenecks), Integer.from_int(0))
    weight = weight.add(groups.weigh(group.block))
  }

  weights
}

fn expect_same_outcomes(one: Platform, other: Platform) {
  expect outcome_weights(one) == outcome_weights(other)
}

// Where a line is put can decide which junctions are merged, and so which items make a bank. The
// counts may then rightly differ, so the tests that call this also compare the outcomes.
fn expect_same_count_if_banks_match(one: Platform, other: Platform) {
  if bank_mates(one) == bank_mates(other) {
    expect Groups.of(one).count() == Groups.of(other).count()
  }
}

test "a line that's too wide to matter changes no outcome, and adds no groups unless banks change" (
  sample: Sample,
  placements: [Placement; 6],
) {
  plain = platform_of(sample.machines())
  links = plain.network.links
  piped = with_lines(plain, placements, item => links.find(links[item]) else panic("it's there"))
  expect_same_outcomes(piped, plain)
  expect_same_count_if_banks_match(piped, plain)
}

test "an item's own line changes no outcome, and adds groups only by changing the banks" (
  sample: Sample,
  placements: [Placement; 6],
) {
  plain = platform_of(sample.machines())
  links = plain.network.links
  just_apart = List.filled_by(links.size, at => {
    is_alone = links.count(link => link == links[at]) == 1
    if is_alone or placements[at] == :nowhere { Placement.nowhere } else { Placement.before }
  })

  piped = with_lines(plain, placements, item => item)
  expect_same_outcomes(piped, plain)
  expect_same_count_if_banks_match(piped, with_lines(plain, just_apart, item => item))
}

// A well with a junction of its own. Its line leads to a later well's junction, or to the far end.
data Spur { well: Modes, skipped: u8, line: Modes }
type Spurs = List<Spur> where it.size <= 5

test "wells behind lines that are only just wide enough take no more groups than without them" (
  sample: Sample,
  spurs: Spurs,
  far_end: Junction,
  is_written_backward: Bool,
) {
  rest = platform_of(sample.machines())
  first_head = 5
  var straight = rest, gathered = rest
  var lines = List<(Link, Item)>(), behind = List.filled(spurs.size + 1, 0)
  for at, spur in spurs {
    well = item_with(spur.well, more: 0)
    straight.add(Link { from: 0, to: far_end }, well)
    gathered.add(Link { from: 0, to: first_head + at }, well)

    next = at + 1 + Int(spur.skipped) % (spurs.size - at)
    behind[at] += Int(well.highest_capacity())
    behind[next] += behind[at]
    link = Link {
      from: first_head + at,
      to: if next < spurs.size { first_head + next } else { far_end },
    }

    lines.push((link, item_with(spur.line, more: behind[at] + 1)))
  }

  if is_written_backward { lines.reverse() }
  for (link, line) in lines { gathered.add(link, line) }
  expect Groups.of(gathered).count() <= Groups.of(straight).count()
}

fn item_with(modes: Modes, more: Int) -> Item {
  states = modes.map(((capacity, weight)) => State { capacity: capacity + more, weight })
  Item { name: "Item", states }
}

test "an item that can't bring anything to the export line adds no groups" (
  sample: Sample,
  added: Machine,
) {
  (before, useless) = sample.with_useless(added)
  expect Groups.of(platform_of(before + [each(useless)])).count()
    == Groups.of(platform_of(before)).count()
}

test "pumps behind a shut export line are never told apart" {
  pump = Machine { from: 0, to: 2, modes: [(1, 1), (2, 1), (3, 1)] }
  machines = List.filled(40, pump) + [Machine { from: 2, to: 1, modes: [(0, 1)] }]
  expect Groups.of(platform_of(machines)).count() == 1
}

test "totals that make no difference are never worked out" {
  // These wells make 2^40 different totals.
  wells = List.filled_by(40, n => "item W{n}: reservoir -> m: {1000 + (1 << n)} at 95%, 0 at 5%\n")
  (rest, count) = each(
    ("item Tight: m -> export: 500", 2),
    ("item Elsewhere: reservoir -> export: 500", 1),
    ("item In: reservoir -> x: 9e12\nitem On: x -> m: 9e12\nitem Out: m -> export: 8e12", 1),
  )
  expect Groups.of(description.parse(wells.join("") + rest).platform).count() == count
}

test "wells on their own flowlines to a tight separator are told apart by the first that runs" {
  // Any one well fills the separator, and there's one more group in which they're all down. With
  // flowlines that are wider than they are, the wells are one bank.
  (flowline, count) = each(("10000", 13), ("10000.000001", 2))
  var text = "item Separator: manifold -> export: 5000\n"
  for n in 0..12 {
    text.add("item Well {n}: reservoir -> head {n}: 10000 at 95%, 0 at 5%\n")
    text.add("item Flowline {n}: head {n} -> manifold: {flowline}\n")
  }

  expect Groups.of(description.parse(text).platform).count() == count
}

test "a platform with no items has one group, which delivers nothing" {
  expect Groups.of(Platform.new()).map(group => group.outcome.throughput) == [0]
}
