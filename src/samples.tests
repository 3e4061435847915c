// Platforms for tests.
import ./model { Junction, Machine, Machines, Modes }
import ./network { Link }
import ./platform { Item, Platform, State }

pub fn platform_of(machines: [Machine]) -> Platform {
  var built = Platform.new()
  for at, machine in machines {
    states = machine.modes.map(((capacity, weight)) => State { capacity, weight })
    built.add(Link { from: machine.from, to: machine.to }, Item { name: "item-{at}", states })
  }

  built
}

// Links drawn at random seldom make long routes. So this is either such a network, or two trains
// with a crossover, where every item matters, and perhaps one more link.
pub type Sample = random(Machines) | bridged(trains: [Modes; 5], extra: Machine?)

pub fn Sample.machines(self) -> List<Machine> {
  match self {
    :random(machines) => machines
    :bridged(trains, extra) => {
      ends: [(Junction, Junction); 5] = [(0, 2), (0, 3), (2, 3), (2, 1), (3, 1)]
      var machines =
        List.filled_by(5, at => Machine { from: ends[at].0, to: ends[at].1, modes: trains[at] })
      if extra is some(machine) { machines.push(machine) }
      machines
    }
  }
}

// A platform's machines, and four more, none of which could bring anything to its export line.
pub fn Sample.with_useless(self, added: Machine) -> (List<Machine>, List<Machine>) {
  // Junction 4 is left unused, so nothing leads to it or from it.
  machines = @machines().filter(machine => machine.from != 4 and machine.to != 4)
  useless: List<Machine> = [
    Machine { ..added, from: 4 },
    Machine { ..added, to: 4 },
    Machine { ..added, from: 1 },
    Machine { ..added, to: 0 },
  ]
  (machines, useless)
}
