// Planning a crew's jobs in their order, and checking plans that were saved.
part of crew

// Whether each job has the best plan, given those of the jobs before it.
pub spec fn Crew.has_best_plans(self, grounds: Grounds) -> Bool {
  every i in 0..@jobs.size {
    @jobs[i].plan.is_best(grounds, @job_in(@jobs[i].work), @jobs[..i])
  }
}

// Whether they have the same start, bars and jobs, whatever their plans.
pub spec fn Crew.has_jobs_of(self, other: Crew) -> Bool {
  @start == other.start
    and @barred == other.barred
    and @jobs.size == other.jobs.size
    and every i in 0..@jobs.size { @jobs[i].work == other.jobs[i].work }
}

// The crew with a job in each of these zones, planned in this order.
pub fn Crew.with_jobs(self, job_zones: [ZoneId], grounds: Grounds, now: Moment) -> Crew {
  claim result.name == @name and result.handed_out == @handed_out
  claim result.start == @start and result.barred == @barred
  claim result.jobs.size == job_zones.size
    and every i in 0..job_zones.size { result.jobs[i].work == job_zones[i] }
  claim result.has_best_plans(grounds)

  var jobs = List<PlannedJob>()
  for position, work in job_zones {
    jobs.push(@plan_job(work, @last_planned(job_zones, position), jobs, grounds))
  }

  loses_routes = not @is_cut_off() and are_all_unreachable(jobs)
  Crew {
    ..self,
    planned_at: if jobs == @jobs { @planned_at } else { now },
    cut_off_count: if loses_routes { @cut_off_count + 1 } else { @cut_off_count },
    jobs,
  }
}

pub fn Crew.replanned(self, grounds: Grounds, now: Moment) -> Crew {
  claim result.name == @name and result.has_jobs_of(self) and result.handed_out == @handed_out
  claim result.has_best_plans(grounds)

  @with_jobs(@job_zones(), grounds, now)
}

// A job in a new zone that takes the place of one that has gone is that job, moved.
fn Crew.last_planned(self, job_zones: [ZoneId], position: Int) -> Plan? {
  if @jobs.first_where(job => job.work == job_zones[position]) is some(same) { return same.plan }
  replaced = try @jobs.get(position)
  if job_zones.has(replaced.work) { none } else { replaced.plan }
}

pub fn Crew.plan_job(
  self,
  work: ZoneId,
  last: Plan?,
  earlier: [PlannedJob],
  grounds: Grounds,
) -> PlannedJob {
  claim result.work == work and result.plan.is_best(grounds, @job_in(work), earlier)

  familiar = Familiar {
    on_wristband: @handed_out?.map(zone => zone.id) else [],
    on_last_route: if last is some(:routed(route)) { route.wristband() } else { [] },
  }

  PlannedJob { work, plan: planner.plan(grounds, @job_in(work), familiar, earlier) }
}

// Whether the saved plans are still true of these grounds.
pub fn Crew.fits(self, grounds: Grounds) -> Bool {
  has_zones = grounds.zones.has(@start)
    and @jobs.all(job => grounds.zones.has(job.work))
    and @barred.all(id => grounds.zones.has(id))

  has_zones and @jobs.all(job => match job.plan {
    :routed(route) => route.is_allowed(grounds, @job_in(job.work))
    :cut_off(obstacle) => planner.obstacle(grounds, @job_in(job.work)) == obstacle
  })
}

// This plans each job afresh, so it takes far longer than `fits`.
pub fn Crew.has_lowest_scores(self, grounds: Grounds) -> Bool {
  claim if result { @has_best_plans(grounds) }

  every i in 0..@jobs.size {
    adds_least(@jobs[i].plan, grounds, @job_in(@jobs[i].work), @jobs[..i])
  }
}

fn adds_least(plan: Plan, grounds: Grounds, job: Job, earlier: [PlannedJob]) -> Bool {
  claim if result { plan.is_best(grounds, job, earlier) }

  match (plan, planner.plan(grounds, job, earlier: earlier)) {
    (:routed(saved), :routed(best)) => saved.is_allowed(grounds, job)
      and score_added_by(saved, earlier, grounds) == score_added_by(best, earlier, grounds)
    (:cut_off(_), :cut_off(_)) => true
    else => false
  }
}
