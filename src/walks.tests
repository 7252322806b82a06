import ../share/route { grounds_of, one_way, two_way }

fn gates_between(from: ZoneId, to: ZoneId, barred: List<ZoneId> = []) -> List<Int>? {
  gates = [two_way(0, 1), two_way(1, 2), two_way(2, 3), one_way(1, 3), one_way(1, 3)]
  steps = open_steps(grounds_of([0; 5], gates), Job { start: from, work: to, barred })
  shortest_walk(steps, from, to)?.map(step => step.gate)
}

test "a walk takes the fewest gates, and the older of two that are side by side" {
  expect gates_between(0, 3) == some([0, 3])
  expect gates_between(2, 2) == some([])
}

test "a walk goes round a one-way gate that faces it" {
  expect gates_between(3, 0) == some([2, 1, 0])
}

test "there's no walk to a zone with no gate, or past a barred one" {
  expect gates_between(0, 4) is none
  expect gates_between(3, 0, barred: [2]) is none
}
