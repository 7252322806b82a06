// Lemmas about routes.
part of route

// What some zones score doesn't depend on what else the grounds have, or on their order.
pub proof fn scores_the_same(counts: fn(ZoneId) -> Bool, one: Grounds, other: Grounds) {
  require every id: ZoneId {
    if counts(id) { one.zones.get(id)?.score == other.zones.get(id)?.score }
  }

  claim one.zones.keys().sum(id => paid_at(counts(id), one, id))
    == other.zones.keys().sum(id => paid_at(counts(id), other, id))

  sums_agree(one.zones.keys(), other.zones.keys(), id => paid_at(counts(id), one, id))
  sum_same(
    other.zones.keys(),
    id => paid_at(counts(id), one, id),
    id => paid_at(counts(id), other, id),
  )
}

spec fn paid_at(counts: Bool, grounds: Grounds, id: ZoneId) -> Int {
  if counts { grounds.zones.get(id)?.score else 0 } else { 0 }
}

proof fn sums_agree(xs: [ZoneId], ys: [ZoneId], amount: fn(ZoneId) -> Int) {
  require xs.all_distinct(id => id) and ys.all_distinct(id => id)
  require every id in xs { amount(id) == 0 or ys.has(id) }
  require every id in ys { amount(id) == 0 or xs.has(id) }
  claim xs.sum(amount) == ys.sum(amount)

  if xs.last() is some(last) {
    sums_agree(
      xs[..xs.size - 1],
      if ys.find(last) is some(at) { ys.without(at) } else { ys },
      amount,
    )
  }
}

// Whether a crew would have just the same choices on both grounds, at the same scores.
pub spec fn same_choices(one: Grounds, job: Job, other: Grounds, other_job: Job) -> Bool {
  job.start == other_job.start
    and job.work == other_job.work
    and may_enter(one, job, job.start) == may_enter(other, other_job, job.start)
    and (every step: Step { may_take(one, job, step) == may_take(other, other_job, step) })
    and every id: ZoneId {
      if one.zones.get(id) is some(was) and other.zones.get(id) is some(now) {
        was.score == now.score
      }
    }
}

pub proof fn is_the_same_on_both(
  route: Route,
  earlier: [PlannedJob],
  one: Grounds,
  job: Job,
  other: Grounds,
  other_job: Job,
) {
  require same_choices(one, job, other, other_job)
  claim route.is_allowed(one, job) == route.is_allowed(other, other_job)
  claim if route.is_allowed(one, job) {
    added_score(route, earlier, one) == added_score(route, earlier, other)
  }

  prove route.is_allowed(one, job) == route.is_allowed(other, other_job)

  if route.is_allowed(one, job) {
    scores_the_same(id => route.visits(id) and not is_needed(earlier, id), one, other)
  }
}

// A route is still allowed after any change to a gate that it doesn't use.
pub proof fn outlasts_other_gate(
  route: Route,
  job: Job,
  gate: GateId,
  before: Grounds,
  after: Grounds,
) {
  require route.is_allowed(before, job) and not route.uses_gate(gate)
  require every id: GateId { id == gate or before.gates.get(id) == after.gates.get(id) }
  require every id: ZoneId { before.zones.get(id) == after.zones.get(id) }
  claim route.is_allowed(after, job)
}
