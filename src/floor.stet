// A floor under the weight of every round trip. round_trip.stet's search is clever and isn't
// proved, so it hands over its tables of costs as evidence. This checks them, and it's proved that
// no trip is lighter than tables that pass say.
part floor_proof

pub type Weight = u32

// Nodes are numbered by their place in `weights`, and an edge leads from its first to its second.
pub data Network { weights: List<Weight>, edges: List<(Int, Int)> }

// `walkers[a][b]` is the least that's been paid once the forward walker is at a and the backward
// one at b. `stretches[a][b]` is the least that the nodes between a and b weigh.
pub data Evidence { walkers: List<List<Weight>>, stretches: List<List<Weight>> }

// Paths that go through no node twice, from the start to the goal and back.
pub spec data Trip { way_in: [Int], way_out: [Int] }

pub spec fn Network.has_path(self, nodes: [Int], from: Int, to: Int) -> Bool {
  nodes.size > 0
    and nodes[0] == from
    and nodes[nodes.size - 1] == to
    and (every node in nodes { 0 <= node < @weights.size })
    and (every i in 1..nodes.size { @edges.has((nodes[i - 1], nodes[i])) })
    and every i in 0..nodes.size {
      every j in 0..i { nodes[i] != nodes[j] }
    }
}

// Whether a purse, which has some money for each node, has enough for all of these.
pub spec fn Network.is_paid(self, nodes: [Int], purse: [Int]) -> Bool {
  purse.size == @weights.size
    and (every money in purse { money >= 0 })
    and every node in nodes { 0 <= node < purse.size and purse[node] >= @weights[node] }
}

// A walker pays for the node that it leaves, unless the other is standing there.
pub fn Network.toll(self, leaving: Int, other: Int) -> Int {
  require 0 <= leaving < @weights.size

  if leaving == other { 0 } else { @weights[leaving] }
}

// Whether no move gets anywhere more cheaply than the tables say.
pub fn Evidence.is_sound(self, network: Network, start: Int) -> Bool {
  size = network.weights.size
  is_square(@walkers, size)
    and is_square(@stretches, size)
    and 0 <= start < size
    and @walkers[start][start] == 0
    and (every a in 0..size { @stretches[a][a] == 0 })
    and (every a in 0..size {
      every b in 0..size {
        Int(@walkers[b][a]) <= Int(@walkers[a][b]) + @stretches[a][b]
      }
    })
    and network.edges.all(edge => @allows_for(network, edge.0, edge.1))
}

fn is_square(table: [List<Weight>], size: Int) -> Bool {
  table.size == size and table.all(row => row.size == size)
}

fn Evidence.allows_for(self, network: Network, from: Int, to: Int) -> Bool {
  require is_square(@walkers, network.weights.size) and is_square(@stretches, network.weights.size)

  size = network.weights.size
  0 <= from < size and 0 <= to < size and every other in 0..size {
    Int(@walkers[to][other]) <= Int(@walkers[from][other]) + network.toll(from, other)
      and Int(@walkers[other][from]) <= Int(@walkers[other][to]) + network.toll(to, other)
      and Int(@stretches[other][to]) <= Int(@stretches[other][from]) + network.toll(from, other)
  }
}

pub fn Evidence.floor(self, network: Network, goal: Int) -> Int {
  Int(@walkers[goal][goal]) + network.weights[goal]
}
