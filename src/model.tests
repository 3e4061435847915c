// A slow and obvious version of the rules, for tests. It calls nothing of the program's.

// Junction 0 is the reservoir, and 1 is the export line. With only five, links often meet.
pub type Junction = Int where 0 <= it <= 4
pub data Pipe { from: Size, to: Size, capacity: Int }

// The most that can flow is the capacity of the narrowest cut, so this tries every cut.
pub fn max_flow(pipes: [Pipe]) -> Int {
  last_junction = pipes.map(pipe => max(pipe.from, pipe.to)).max() else 1
  var narrowest = Int.max_value()
  for choice in 0..1 << max(last_junction - 1, 0) {
    upstream = choice * 4 + 1  // A bit for each junction: set for 0, and clear for 1.
    var total = 0
    for pipe in pipes {
      if (upstream >> pipe.from) % 2 == 1 and (upstream >> pipe.to) % 2 == 0 {
        total += pipe.capacity
      }
    }

    narrowest = min(narrowest, total)
  }

  narrowest
}
