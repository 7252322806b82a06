// A crew, with its jobs and the routes that were planned for them.
import server/store
import ./grounds { Grounds, Name, ZoneId }
import ./jobs { are_all_unreachable, is_needed, needed_zones, PlannedJob, score_added_by }
import ./names { are_alike, as_read }
import ./planner { Familiar, Plan }
import ./route { Job }

pub type CrewId = Text

pub const max_crews = 200
pub const max_jobs = 5

// A zone as it's printed on a wristband, which may outlast the zone.
pub data Printed { id: ZoneId, name: Text }

pub data Crew {
  name: Name,
  start: ZoneId,
  barred: List<ZoneId>,               // the zones that are off limits to it alone
  jobs: List<PlannedJob>,             // in the order that they're planned
  planned_at: Moment,                 // when a plan last changed
  handed_out: List<Printed>? = none,  // the wristband that its people are wearing
  cut_off_count: Int = 0,             // how often it has lost its last route
}

pub Crew is store.Row {
  version = 2

  fn upgrade(take old: CrewV1) -> Crew {
    Crew {
      name: old.name,
      start: old.job.start,
      barred: old.job.barred,
      jobs: [PlannedJob { work: old.job.work, plan: old.plan }],
      planned_at: old.planned_at,
      handed_out: old.handed_out,
      cut_off_count: old.cut_off_count,
    }
  }
}

// A crew as it was saved while each had one job.
data CrewV1 {
  name: Name,
  job: Job,
  plan: Plan,
  planned_at: Moment,
  handed_out: List<Printed>? = none,
  cut_off_count: Int = 0,
}

pub CrewV1 is store.Row

// The names of the zones that a new wristband adds and drops.
pub data BandChange { gains: List<Text> = [], loses: List<Text> = [] }

pub data Rename { printed: Text, today: Text }

// `renames` has only the zones that stay on the wristband, since a crew isn't told of any others.
pub data Swap { change: BandChange, renames: List<Rename> }

pub type BandStatus = not_handed_out | current | out_of_date(Swap) | to_take_back

// The zones of its jobs, in their order.
pub fn Crew.works(self) -> List<ZoneId> { @jobs.map(job => job.work) }

pub fn Crew.works_in(self, zone: ZoneId) -> Bool { @jobs.any(job => job.work == zone) }

pub fn Crew.job_in(self, work: ZoneId) -> Job { Job { start: @start, work, barred: @barred } }

pub fn Crew.reaches(self, work: ZoneId) -> Bool {
  @jobs.any(job => job.work == work and job.plan is :routed(_))
}

// A crew that can still reach one of its jobs is only partly cut off.
pub fn Crew.is_cut_off(self) -> Bool { are_all_unreachable(@jobs) }

// The zones that its routes need. A crew that's cut off needs none.
pub fn Crew.wristband(self) -> List<ZoneId> {
  claim every zone: ZoneId { result.has(zone) == is_needed(@jobs, zone) }

  needed_zones(@jobs)
}

pub fn Crew.printed_wristband(self, grounds: Grounds) -> List<Printed> {
  claim has_just(result, @wristband()) and has_names_of(result, grounds)

  @wristband().map(id => Printed { id, name: grounds.zone(id).name })
}

pub fn Crew.band_status(self, grounds: Grounds) -> BandStatus {
  // Nobody is told that their wristband will do if it lacks a zone, opens one too many, or calls
  // one by a name that it no longer has.
  claim (result is :current)
    == (not @is_cut_off()
      and @handed_out is some(worn)
      and has_just(worn, @wristband())
      and has_names_of(worn, grounds))

  // A crew that's cut off has nothing to swap its wristband for.
  claim (result is :to_take_back) == (@handed_out is not none and @is_cut_off())

  worn = @handed_out else return :not_handed_out
  if @is_cut_off() { return :to_take_back }
  needed = @printed_wristband(grounds)
  (change, renames) = (band_change(worn, needed), renames_between(worn, needed))
  prove (change.gains.is_empty() and change.loses.is_empty()) == has_just(worn, @wristband())
  prove if has_just(worn, @wristband()) { renames.is_empty() == has_names_of(worn, grounds) }
  if change.gains.is_empty() and change.loses.is_empty() and renames.is_empty() { return :current }
  :out_of_date(Swap { change, renames })
}

pub spec fn has_just(worn: [Printed], needed: [ZoneId]) -> Bool {
  (every zone in worn { needed.has(zone.id) }) and every id in needed {
    any zone in worn { zone.id == id }
  }
}

// Whether a steward would read each name as the one that its zone has on these grounds.
pub spec fn has_names_of(worn: [Printed], grounds: Grounds) -> Bool {
  every zone in worn {
    grounds.zones.get(zone.id) is some(today) and as_read(zone.name) == as_read(today.name)
  }
}

pub fn band_change(before: [Printed], after: [Printed]) -> BandChange {
  BandChange { gains: only_on_first(after, before), loses: only_on_first(before, after) }
}

fn only_on_first(first: [Printed], second: [Printed]) -> List<Text> {
  claim result.is_empty() == every zone in first {
    any other in second { other.id == zone.id }
  }

  first.filter(zone => not second.any(other => other.id == zone.id)).map(zone => zone.name)
}

fn renames_between(before: [Printed], after: [Printed]) -> List<Rename> {
  claim result.is_empty() == every was in before {
    if after.first_where(zone => zone.id == was.id) is some(now) {
      as_read(was.name) == as_read(now.name)
    }
  }

  before.filter_map(was => {
    now = try after.first_where(zone => zone.id == was.id)
    if are_alike(was.name, now.name) { none } else { Rename { printed: was.name, today: now.name } }
  })
}

// ## Planning

// Whether each job has the best plan, given those of the jobs before it.
pub spec fn Crew.has_best_plans(self, grounds: Grounds) -> Bool {
  every i in 0..@jobs.size {
    @jobs[i].plan.is_best(grounds, @job_in(@jobs[i].work), @jobs[..i])
  }
}

// Whether they have the same start, bars and jobs, whatever their plans.
pub spec fn Crew.has_jobs_of(self, other: Crew) -> Bool {
  @start == other.start
    and @barred == other.barred
    and @jobs.size == other.jobs.size
    and every i in 0..@jobs.size { @jobs[i].work == other.jobs[i].work }
}

// The crew with a job in each of these zones, planned in this order.
pub fn Crew.with_jobs(self, works: [ZoneId], grounds: Grounds, now: Moment) -> Crew {
  claim result.name == @name and result.handed_out == @handed_out
  claim result.start == @start and result.barred == @barred
  claim result.jobs.size == works.size
    and every i in 0..works.size { result.jobs[i].work == works[i] }
  claim result.has_best_plans(grounds)

  var jobs = List<PlannedJob>()
  for position, work in works {
    jobs.push(@plan_job(work, @last_planned(works, position), jobs, grounds))
  }

  loses_routes = not @is_cut_off() and are_all_unreachable(jobs)
  Crew {
    ..self,
    planned_at: if jobs == @jobs { @planned_at } else { now },
    cut_off_count: if loses_routes { @cut_off_count + 1 } else { @cut_off_count },
    jobs,
  }
}

pub fn Crew.replanned(self, grounds: Grounds, now: Moment) -> Crew {
  claim result.name == @name and result.has_jobs_of(self) and result.handed_out == @handed_out
  claim result.has_best_plans(grounds)

  @with_jobs(@works(), grounds, now)
}

// A job in a new zone that takes the place of one that has gone is that job, moved.
fn Crew.last_planned(self, works: [ZoneId], position: Int) -> Plan? {
  if @jobs.first_where(job => job.work == works[position]) is some(same) { return same.plan }
  replaced = try @jobs.get(position)
  if works.has(replaced.work) { none } else { replaced.plan }
}

pub fn Crew.plan_job(
  self,
  work: ZoneId,
  last: Plan?,
  earlier: [PlannedJob],
  grounds: Grounds,
) -> PlannedJob {
  claim result.work == work and result.plan.is_best(grounds, @job_in(work), earlier)

  familiar = Familiar {
    on_wristband: @handed_out?.map(zone => zone.id) else [],
    on_last_route: if last is some(:routed(route)) { route.wristband() } else { [] },
  }

  PlannedJob { work, plan: planner.plan(grounds, @job_in(work), familiar, earlier) }
}

// Whether the saved plans are still true of these grounds.
pub fn Crew.fits(self, grounds: Grounds) -> Bool {
  has_zones = grounds.zones.has(@start)
    and @jobs.all(job => grounds.zones.has(job.work))
    and @barred.all(id => grounds.zones.has(id))

  has_zones and @jobs.all(job => match job.plan {
    :routed(route) => route.is_allowed(grounds, @job_in(job.work))
    :cut_off(obstacle) => planner.obstacle(grounds, @job_in(job.work)) == obstacle
  })
}

// This plans each job afresh, so it takes far longer than `fits`.
pub fn Crew.has_lowest_scores(self, grounds: Grounds) -> Bool {
  claim if result { @has_best_plans(grounds) }

  every i in 0..@jobs.size {
    adds_least(@jobs[i].plan, grounds, @job_in(@jobs[i].work), @jobs[..i])
  }
}

fn adds_least(plan: Plan, grounds: Grounds, job: Job, earlier: [PlannedJob]) -> Bool {
  claim if result { plan.is_best(grounds, job, earlier) }

  match (plan, planner.plan(grounds, job, earlier: earlier)) {
    (:routed(saved), :routed(best)) => saved.is_allowed(grounds, job)
      and score_added_by(saved, earlier, grounds) == score_added_by(best, earlier, grounds)
    (:cut_off(_), :cut_off(_)) => true
    else => false
  }
}
