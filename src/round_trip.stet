// The lightest round trip in a graph, where a node that's used twice is only paid for once.
//
// Two shortest paths don't give that, since a longer way out may be free if it reuses the way in.
// So this follows Feldman and Ruhl ("The directed Steiner network problem is tractable for a
// constant number of terminals", 1999). Two walkers leave the start together. One goes forward
// along the way in, the other goes backward along the way out, and they meet at the goal. A walker
// pays for a node on leaving it, unless the other is standing there. Where both ways share a
// stretch in the same direction, the walkers come to its opposite ends, and swap places for one
// payment.
import graph
import ./floor { Evidence, Network, Weight }

// The nodes of a trip, with evidence that no other trip is lighter.
pub data Lightest { nodes: Set<Int>, evidence: Evidence }

// Where the two walkers are.
data Places { forward: Int, backward: Int }

type Walkers {
  weights: List<Weight>,
  ahead: graph.Network,
  behind: graph.Network,
  paths_from: List<graph.ShortestPaths>,  // A path's cost leaves out its last node.
}

// Returns none if there's no trip from `start` to `goal` and back.
pub fn lightest(network: Network, start: Int, goal: Int) -> Lightest? {
  walkers = Walkers.new(network)
  target = walkers.number(Places { forward: goal, backward: goal })
  var search = graph.Search.new(network.weights.size * network.weights.size)
  search.start([
    graph.Step { to: walkers.number(Places { forward: start, backward: start }), cost: 0 },
  ])

  while search.next() is some((number, _)) {
    if number == target { break }
    walkers.try_moves(edit search, walkers.places(number))
  }

  moves = try search.paths.path(target)
  Lightest {
    nodes: walkers.nodes_passed(moves.nodes.map(number => walkers.places(number))),
    evidence: walkers.evidence(search.paths, moves.cost),
  }
}

fn Walkers.new(network: Network) -> Walkers {
  ahead = graph.Network.from_edges(network.weights.size, network.edges)
    else panic("an edge joins two of the nodes")
  costs = network.edges.map(((from, _)) => network.weights[from])
  paths_from = List.filled_by(network.weights.size, node => ahead.shortest_paths([node], costs))
  Walkers { weights: network.weights, behind: ahead.reversed(), ahead, paths_from }
}

// The search knows a pair of places by one number.
fn Walkers.number(self, places: Places) -> Int { places.forward * @weights.size + places.backward }

fn Walkers.places(self, number: Int) -> Places {
  Places { forward: number / @weights.size, backward: number % @weights.size }
}

fn Walkers.try_moves(self, edit search: graph.Search, places: Places) {
  Places { forward, backward } = places
  are_together = forward == backward

  for next in @ahead.successors(forward) {
    cost = if are_together { 0 } else { @weights[forward] }
    _ = search.relax(graph.Step { to: @number(Places { forward: next, backward }), cost })
  }

  for next in @behind.successors(backward) {
    cost = if are_together { 0 } else { @weights[backward] }
    _ = search.relax(graph.Step { to: @number(Places { forward, backward: next }), cost })
  }

  // After a swap both ends are still occupied, so only the nodes between them are paid for.
  if not are_together and @between(forward, backward) is some(stretch) {
    swapped = @number(Places { forward: backward, backward: forward })
    _ = search.relax(graph.Step { to: swapped, cost: u32(stretch) })
  }
}

fn Walkers.nodes_passed(self, moves: [Places]) -> Set<Int> {
  var nodes = Set<Int>()
  for i, now in moves {
    nodes.add(now.forward)
    nodes.add(now.backward)

    is_swap = i > 0 and moves[i - 1] == Places { forward: now.backward, backward: now.forward }
    if is_swap and @paths_from[now.backward].path(now.forward) is some(stretch) {
      for node in stretch.nodes { nodes.add(node) }
    }
  }

  nodes
}

// The search stopped at the goal, so all that's known of any place farther off is that it costs at
// least as much.
fn Walkers.evidence(self, paths: graph.ShortestPaths, at_goal: Int) -> Evidence {
  Evidence {
    walkers: @table_of(at_goal, (a, b) => paths.cost(@number(Places { forward: a, backward: b }))),
    stretches: @table_of(at_goal, (a, b) => @between(a, b)),
  }
}

fn Walkers.table_of(self, most: Int, cost: fn(Int, Int) -> Int?) -> List<List<Weight>> {
  List.filled_by(@weights.size, a => {
    List.filled_by(@weights.size, b => Weight(min(cost(a, b) else most, most)))
  })
}

// The least that the nodes on the way from one node to another weigh, without those two.
fn Walkers.between(self, from: Int, to: Int) -> Int? {
  if from == to { 0 } else { (try @paths_from[from].cost(to)) - @weights[from] }
}
