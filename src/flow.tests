import ./model { Junction, Pipe }
import ./network { crosses }

fn network_of(pipes: [Pipe]) -> Network {
  var built = Network.new()
  for pipe in pipes { built.add(Link { from: pipe.from, to: pipe.to }) }
  built
}

fn solve(rows: [(Size, Size, Int)]) -> (Flow, NarrowestCuts) {
  pipes = rows.map(((from, to, capacity)) => Pipe { from, to, capacity })
  var flow = Flow.stopped(network_of(pipes))
  cuts = maximize(network_of(pipes), pipes.map(pipe => Rate(pipe.capacity)), edit flow)
  (flow, cuts)
}

test "a weak link holds back everything behind it" {
  expect solve([(0, 2, 9), (2, 3, 4), (3, 1, 7)]).0 == Flow { rates: [4, 4, 4], throughput: 4 }
}

test "nothing flows backward through a link" {
  expect solve([(0, 2, 9), (1, 2, 9)]).0.throughput == 0
}

test "a first route that blocks two better ones is undone" {
  rows: List<(Size, Size, Int)> = [
    (0, 2, 1),
    (2, 3, 1),
    (3, 1, 1),
    (2, 4, 1),
    (4, 5, 1),
    (5, 1, 1),
    (0, 6, 1),
    (6, 7, 1),
    (7, 3, 1),
  ]
  expect solve(rows).0 == Flow { rates: [1, 0, 1, 1, 1, 1, 1, 1, 1], throughput: 2 }
}

test "equally narrow links give different first and last cuts" {
  expect solve([(0, 2, 4), (2, 1, 4)]).1 == NarrowestCuts {
    first: [:upstream, :downstream, :downstream],
    last: [:upstream, :downstream, :upstream],
  }
}

test "a link may carry more than an Int can hold" {
  most = Rate(Int.max_value()) * 40
  var line = Network.new()
  line.add(Link { from: 0, to: 1 })
  var flow = Flow.stopped(line)
  _ = maximize(line, [most], edit flow)
  expect flow == Flow { rates: [most], throughput: most }
}

test "the throughput may be more than any one capacity can hold" {
  most = Int.max_value()
  expect solve([(0, 1, most), (0, 1, most)]).0.throughput == i128(most) * 2
}

test "the flow is possible, and as large as the model's" (drawn: List<(Junction, Junction, u8)>) {
  pipes = drawn.map(((from, to, capacity)) => Pipe { from, to, capacity })
  (flow, cuts) = solve(pipes.map(pipe => (pipe.from, pipe.to, pipe.capacity)))
  expect flow.throughput == model.max_flow(pipes)

  var surplus = [i128(0); 5]
  for at, pipe in pipes {
    expect flow.rates[at] <= pipe.capacity
    surplus[pipe.from] -= flow.rates[at]
    surplus[pipe.to] += flow.rates[at]
  }

  expect surplus[export_line] == flow.throughput and surplus[2..] == [0, 0, 0]
  for cut in [cuts.first, cuts.last] {
    over_cut = pipes.filter(pipe => crosses(Link { from: pipe.from, to: pipe.to }, cut))
    expect over_cut.sum(pipe => pipe.capacity) == flow.throughput
  }
}
