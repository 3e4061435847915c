// A slow and obvious version of the rules, for tests. It calls nothing of the program's.

// Junction 0 is the reservoir, and 1 is the export line. With only five, links often meet.
pub type Junction = Int where 0 <= it <= 4
pub data Pipe { from: Size, to: Size, capacity: Int }

// The most that can flow is the capacity of the narrowest cut, so this tries every cut.
pub fn max_flow(pipes: [Pipe]) -> Int {
  last_junction = pipes.map(pipe => max(pipe.from, pipe.to)).max() else 1
  var narrowest = Int.max_value()
  for choice in 0..1 << max(last_junction - 1, 0) {
    upstream = choice * 4 + 1  // A bit for each junction: set for 0, and clear for 1.
    var total = 0
    for pipe in pipes {
      if (upstream >> pipe.from) % 2 == 1 and (upstream >> pipe.to) % 2 == 0 {
        total += pipe.capacity
      }
    }

    narrowest = min(narrowest, total)
  }

  narrowest
}

// Whether one more unit of capacity in this pipe alone would deliver more.
pub fn is_bottleneck(pipes: [Pipe], at: Size) -> Bool {
  var wider = copy pipes
  wider[at].capacity += 1
  max_flow(wider) > max_flow(pipes)
}

// Small capacities often tie. The sizes keep the combinations few enough to try them all.
pub type Capacity = Int where 0 <= it <= 4
pub type Odds = Int where 1 <= it <= 9
pub type Modes = List<(Capacity, Odds)> where 1 <= it.size <= 3
pub data Machine { from: Junction, to: Junction, modes: Modes }
pub type Machines = List<Machine> where it.size <= 6

pub data Combination { pipes: List<Pipe>, odds: Int }

pub fn combinations(machines: [Machine]) -> List<Combination> {
  var all: List<Combination> = [Combination { pipes: [], odds: 1 }]
  for machine in machines {
    all = all.flat_map(so_far => machine.modes.map(((capacity, odds)) => Combination {
      pipes: so_far.pipes + [Pipe { from: machine.from, to: machine.to, capacity }],
      odds: so_far.odds * odds,
    }))
  }

  all
}
