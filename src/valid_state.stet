// What's true of the saved festival after every change. `State.rules` has that proved for each one.
part of state

pub spec fn State.is_valid(self) -> Bool {
  @gates_have_zones()
    and @jobs_have_zones()
    and @people_have_crews()
    and every id: CrewId { @has_best_plan(id) }
}

pub proof fn new_state_is_valid() { claim State {}.is_valid() }

pub spec fn State.gates_have_zones(self) -> Bool {
  every id: GateId {
    if @gates.row(id) is some(gate) {
      @zones.row(gate.from) is not none and @zones.row(gate.to) is not none
    }
  }
}

pub spec fn State.jobs_have_zones(self) -> Bool {
  every id: CrewId {
    if @crew(id) is some(crew) {
      @crews.row(id)?.owner == id
        and @zones.row(crew.job.start) is not none
        and @zones.row(crew.job.work) is not none
    }
  }
}

pub spec fn State.people_have_crews(self) -> Bool {
  every person: Text {
    if @memberships.row(person) is some(id) { @crews.row(id) is not none }
  }
}

pub spec fn State.has_best_plan(self, id: CrewId) -> Bool {
  require id.size <= Size.max_items()

  if @crew(id) is some(crew) { @is_best(crew.plan, crew.job) } else { true }
}

// Whether this is the best plan on the saved zones and gates.
pub spec fn State.is_best(self, plan: Plan, job: Job) -> Bool {
  every grounds: Grounds {
    if @has_grounds(grounds) { plan.is_best(grounds, job, []) }
  }
}

// The order of the zones, their names and their places on the map make no difference to a route.
pub spec fn State.has_grounds(self, grounds: Grounds) -> Bool {
  (every id: GateId { grounds.gates.get(id) == @gates.row(id) }) and every id: ZoneId {
    grounds.zones.get(id)?.score == @zones.row(id)?.score
      and grounds.zones.get(id)?.is_off_limits == @zones.row(id)?.is_off_limits
  }
}

// For rows that another build may have saved. This plans every crew afresh.
fn State.passes_audit(self) -> Bool {
  claim if result { @is_valid() }

  grounds = @grounds()
  @gates.all().to_list().all(((_, gate)) => @zones.has(gate.from) and @zones.has(gate.to))
    and @memberships.all().to_list().all(((_, id)) => @crews.has(id))
    and @crews.all().to_list().all(((id, stored)) => {
      stored.read(private_rows.read_as(id)) is some(crew)
        and @zones.has(crew.job.start)
        and @zones.has(crew.job.work)
        and crew.has_lowest_score(grounds)
    })
}

// ## Why a plan stays the best

proof fn any_order_will_do(db: State, grounds: Grounds) {
  require db.has_grounds(grounds)
  claim every plan: Plan {
    every job: Job {
      if plan.is_best(grounds, job, []) { db.is_best(plan, job) }
    }
  }

  prove every plan: Plan {
    every job: Job {
      if plan.is_best(grounds, job, []) { db.is_best(plan, job) }
    }
  } by {
    prove every other: Grounds {
      if plan.is_best(grounds, job, []) and db.has_grounds(other) { plan.is_best(other, job, []) }
    } by {
      stays_best(plan, grounds, job, other, job)
    }
  }
}

// Whether the only zones that came or went have no gates or jobs, and all that counts for a route
// is otherwise as it was.
spec fn State.has_routes_of(self, before: State) -> Bool {
  @gates_have_zones()
    and @jobs_have_zones()
    and @people_have_crews()
    and identical(@gates, before.gates)
    and (every id: ZoneId {
      if before.zones.row(id) is some(was) and @zones.row(id) is some(now) {
        was.score == now.score and was.is_off_limits == now.is_off_limits
      }
    })
    and every id: CrewId {
      if @crew(id) is some(now) {
        before.crew(id) is some(was) and now.plan == was.plan and @is_same_job(now.job, was.job)
      }
    }
}

spec fn State.is_same_job(self, now: Job, was: Job) -> Bool {
  now.start == was.start and now.work == was.work and every id: ZoneId {
    @zones.row(id) is none or now.barred.has(id) == was.barred.has(id)
  }
}

// Adding or deleting such a zone is the one change to the grounds that plans nobody again.
pub proof fn needs_no_new_plans(before: State, grounds: Grounds, after: State) {
  require before.is_valid() and before.has_grounds(grounds) and after.has_routes_of(before)
  claim after.is_valid()

  prove every id: CrewId {
    if after.crew(id) is some(now) { after.is_best(now.plan, now.job) }
  } by {
    if after.crew(id) is some(now) and before.crew(id) is some(was) {
      prove every other: Grounds {
        if after.has_grounds(other) { now.plan.is_best(other, now.job, []) }
      } by {
        stays_best(now.plan, grounds, was.job, other, now.job)
      }
    }
  }
}

proof fn stays_best(plan: Plan, before: Grounds, old_job: Job, after: Grounds, job: Job) {
  require plan.is_best(before, old_job, []) and same_choices(before, old_job, after, job)
  claim plan.is_best(after, job, [])

  prove every any_route: Route {
    any_route.is_allowed(before, old_job) == any_route.is_allowed(after, job)
      and if any_route.is_allowed(before, old_job) {
        any_route.total_score(before) == any_route.total_score(after)
      }
  } by {
    is_the_same_on_both(any_route, before, old_job, after, job)
  }
}
