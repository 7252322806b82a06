// What's true of the saved festival after every change. `State.rules` has that proved for each one.
part of state

pub spec fn State.is_valid(self) -> Bool {
  @gates_have_zones()
    and @jobs_have_zones()
    and @people_have_crews()
    and every id: CrewId { @has_best_plan(id) }
}

pub proof fn new_state_is_valid() { claim State {}.is_valid() }

pub spec fn State.gates_have_zones(self) -> Bool {
  every id: GateId {
    if @gates.row(id) is some(gate) {
      @zones.row(gate.from) is not none and @zones.row(gate.to) is not none
    }
  }
}

pub spec fn State.jobs_have_zones(self) -> Bool {
  every id: CrewId {
    if @crew(id) is some(crew) {
      @crews.row(id)?.owner == id
        and @zones.row(crew.start) is not none
        and every job in crew.jobs { @zones.row(job.work) is not none }
    }
  }
}

pub spec fn State.people_have_crews(self) -> Bool {
  every person: Text {
    if @memberships.row(person) is some(id) { @crews.row(id) is not none }
  }
}

pub spec fn State.has_best_plan(self, id: CrewId) -> Bool {
  require id.size <= Size.max_items()

  if @crew(id) is some(crew) { @is_best(crew) } else { true }
}

// Whether its plans are the best on the saved zones and gates.
pub spec fn State.is_best(self, crew: Crew) -> Bool {
  every grounds: Grounds {
    if @has_grounds(grounds) { crew.has_best_plans(grounds) }
  }
}

// The order of the zones, their names and their places on the map make no difference to a route.
pub spec fn State.has_grounds(self, grounds: Grounds) -> Bool {
  (every id: GateId { grounds.gates.get(id) == @gates.row(id) }) and every id: ZoneId {
    grounds.zones.get(id)?.score == @zones.row(id)?.score
      and grounds.zones.get(id)?.is_off_limits == @zones.row(id)?.is_off_limits
  }
}

// For rows that another build may have saved. This plans every crew afresh.
fn State.passes_audit(self) -> Bool {
  claim if result { @is_valid() }

  grounds = @grounds()
  @gates.all().to_list().all(((_, gate)) => @zones.has(gate.from) and @zones.has(gate.to))
    and @memberships.all().to_list().all(((_, id)) => @crews.has(id))
    and @crews.all().to_list().all(((id, stored)) => {
      stored.read(private_rows.read_as(id)) is some(crew)
        and @zones.has(crew.start)
        and crew.jobs.all(job => @zones.has(job.work))
        and crew.has_lowest_scores(grounds)
    })
}

// ## Why a plan stays the best

proof fn any_order_will_do(db: State, grounds: Grounds) {
  require db.has_grounds(grounds)
  claim every crew: Crew {
    if crew.has_best_plans(grounds) { db.is_best(crew) }
  }

  prove every crew: Crew {
    if crew.has_best_plans(grounds) { db.is_best(crew) }
  } by {
    prove every other: Grounds {
      if crew.has_best_plans(grounds) and db.has_grounds(other) { crew.has_best_plans(other) }
    } by {
      all_stay_best(crew, grounds, crew, other)
    }
  }
}

// Whether the only zones that came or went have no gates or jobs, and all that counts for a route
// is otherwise as it was.
spec fn State.has_routes_of(self, before: State) -> Bool {
  @gates_have_zones()
    and @jobs_have_zones()
    and @people_have_crews()
    and identical(@gates, before.gates)
    and (every id: ZoneId {
      if before.zones.row(id) is some(was) and @zones.row(id) is some(now) {
        was.score == now.score and was.is_off_limits == now.is_off_limits
      }
    })
    and every id: CrewId {
      if @crew(id) is some(now) { before.crew(id) is some(was) and @has_same_jobs(now, was) }
    }
}

spec fn State.has_same_jobs(self, now: Crew, was: Crew) -> Bool {
  now.start == was.start and now.jobs == was.jobs and every id: ZoneId {
    @zones.row(id) is none or now.barred.has(id) == was.barred.has(id)
  }
}

// Adding or deleting such a zone is the one change to the grounds that plans nobody again.
pub proof fn needs_no_new_plans(before: State, grounds: Grounds, after: State) {
  require before.is_valid() and before.has_grounds(grounds) and after.has_routes_of(before)
  claim after.is_valid()

  prove every id: CrewId {
    if after.crew(id) is some(now) { after.is_best(now) }
  } by {
    if after.crew(id) is some(now) and before.crew(id) is some(was) {
      prove every other: Grounds {
        if after.has_grounds(other) { now.has_best_plans(other) }
      } by {
        all_stay_best(was, grounds, now, other)
      }
    }
  }
}

proof fn all_stay_best(was: Crew, before: Grounds, now: Crew, after: Grounds) {
  require was.has_best_plans(before) and now.jobs == was.jobs
  require every job in now.jobs {
    same_choices(before, was.job_in(job.work), after, now.job_in(job.work))
  }

  claim now.has_best_plans(after)

  prove every i in 0..now.jobs.size {
    now.jobs[i].plan.is_best(after, now.job_in(now.jobs[i].work), now.jobs[..i])
  } by {
    work = now.jobs[i].work
    stays_best(now.jobs[i].plan, now.jobs[..i], before, was.job_in(work), after, now.job_in(work))
  }
}

proof fn stays_best(
  plan: Plan,
  earlier: [PlannedJob],
  before: Grounds,
  old_job: Job,
  after: Grounds,
  job: Job,
) {
  require plan.is_best(before, old_job, earlier) and same_choices(before, old_job, after, job)
  claim plan.is_best(after, job, earlier)

  prove every any_route: Route {
    any_route.is_allowed(before, old_job) == any_route.is_allowed(after, job)
      and if any_route.is_allowed(before, old_job) {
        added_score(any_route, earlier, before) == added_score(any_route, earlier, after)
      }
  } by {
    is_the_same_on_both(any_route, earlier, before, old_job, after, job)
  }
}
