// Why sound evidence is a floor. The two walkers can follow any trip, and pay for each of its nodes
// just once, out of a purse that has only enough for that.
part of floor

pub proof fn no_trip_is_lighter(
  network: Network,
  evidence: Evidence,
  start: Int,
  goal: Int,
  trip: Trip,
  purse: [Int],
) {
  require evidence.is_sound(network, start)
  require network.has_path(trip.way_in, start, goal) and network.has_path(trip.way_out, goal, start)
  require network.is_paid(trip.way_in, purse) and network.is_paid(trip.way_out, purse)
  claim evidence.walkers[goal][goal] + network.weights[goal] <= purse.sum()

  walk_on(
    Walk { network, evidence, start, goal, ins: trip.way_in, outs: trip.way_out },
    0,
    trip.way_out.size - 1,
    purse,
  )
}

spec data Walk {
  network: Network,
  evidence: Evidence,
  start: Int,
  goal: Int,
  ins: [Int],
  outs: [Int],
}

// The forward walker has `ins[i..]` to go, and the backward one `outs[..=j]`.
spec fn Walk.can_finish(self, i: Int, j: Int, purse: [Int]) -> Bool {
  @evidence.is_sound(@network, @start)
    and @network.has_path(@ins, @start, @goal)
    and @network.has_path(@outs, @goal, @start)
    and 0 <= i < @ins.size
    and 0 <= j < @outs.size
    and purse.size == @network.weights.size
    and (every money in purse { money >= 0 })
    and (every m in i..@ins.size { purse[@ins[m]] >= @network.weights[@ins[m]] })
    and every m in 0..=j { purse[@outs[m]] >= @network.weights[@outs[m]] }
}

spec fn Walk.floor(self) -> Int {
  require @evidence.is_sound(@network, @start) and 0 <= @goal < @network.weights.size

  @evidence.walkers[@goal][@goal] + @network.weights[@goal]
}

proof fn walk_on(walk: Walk, i: Int, j: Int, purse: [Int]) {
  require walk.can_finish(i, j, purse)
  decreases (walk.ins.size - i + j, 0)
  claim walk.floor() <= walk.evidence.walkers[walk.ins[i]][walk.outs[j]] + purse.sum()

  (a, b) = (walk.ins[i], walk.outs[j])
  (a_again, b_again) = (walk.outs[..j].find(a), walk.ins[i + 1..].find(b))
  if i + 1 < walk.ins.size and a_again is none {
    prove walk.evidence.allows_for(walk.network, a, walk.ins[i + 1])
    walk_on(walk, i + 1, j, if a == b { purse } else { purse.with_item_at(a, 0) })
  } else if j > 0 and b_again is none {
    prove walk.evidence.allows_for(walk.network, walk.outs[j - 1], b)
    walk_on(walk, i, j - 1, if a == b { purse } else { purse.with_item_at(b, 0) })
  } else if a_again is some(earlier) and b_again is some(later) {
    swap(walk, i, earlier, i + 1 + later, purse, walk.evidence.walkers[a][b])
  }
}

// Each walker is where the other has yet to go, so they swap. This follows the stretch between
// them, which has got from `outs[j]` to `ins[i]`, and ends at the backward walker, `ins[end]`.
proof fn swap(walk: Walk, i: Int, j: Int, end: Int, purse: [Int], paid: Int) {
  require walk.can_finish(i, j, purse) and i <= end < walk.ins.size
  require every m in i + 1..walk.ins.size { walk.ins[m] != walk.outs[j] }

  (first, here, last) = (walk.outs[j], walk.ins[i], walk.ins[end])

  require walk.evidence.walkers[first][last] + walk.evidence.stretches[first][here] <= paid
  require i == end or walk.evidence.walkers[here][last] <= paid + walk.network.toll(first, here)
  decreases (walk.ins.size - i + j, 1)

  claim walk.floor() <= paid + purse.sum()

  if i == end {
    walk_on(walk, i, j, purse)
  } else if walk.outs[..j].find(here) is some(earlier) {
    // The way out comes here too, so the stretch that they share can begin here instead.
    swap(walk, i, earlier, end, purse.with_item_at(first, 0), paid + walk.network.weights[first])
  } else {
    prove walk.evidence.allows_for(walk.network, here, walk.ins[i + 1])
    left = if here == first { purse } else { purse.with_item_at(here, 0) }
    swap(walk, i + 1, j, end, left, paid + walk.network.toll(here, first))
  }
}
