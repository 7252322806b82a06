// A crew, with its jobs and the routes that were planned for them.
part crew_planning
part crew_versions

import server/store
import ../share/grounds { Grounds, Name, ZoneId }
import ../share/jobs {
  are_all_unreachable, is_needed, needed_zones, Plan, PlannedJob, score_added_by,
}
import ../share/route { Job }
import ./planner { Familiar }
import ./printed_bands { Printed }

pub type CrewId = Text

pub const max_crews = 200
pub const max_jobs = 5

pub data Crew {
  name: Name,
  start: ZoneId,
  barred: List<ZoneId>,               // the zones that are off limits to it alone
  jobs: List<PlannedJob>,             // each with its plan, in the order that they're planned
  planned_at: Moment,                 // when a plan last changed
  handed_out: List<Printed>? = none,  // the wristband that its people are wearing
  cut_off_count: Int = 0,             // how often it has lost its last route
}

pub fn Crew.job_zones(self) -> List<ZoneId> { @jobs.map(job => job.work) }

pub fn Crew.works_in(self, zone: ZoneId) -> Bool { @jobs.any(job => job.work == zone) }

pub fn Crew.job_in(self, work: ZoneId) -> Job { Job { start: @start, work, barred: @barred } }

pub fn Crew.reaches(self, work: ZoneId) -> Bool {
  @jobs.any(job => job.work == work and job.plan is :routed(_))
}

// A crew that can still reach one of its jobs is only partly cut off.
pub fn Crew.is_cut_off(self) -> Bool { are_all_unreachable(@jobs) }

// The zones that its routes need. A crew that's cut off needs none.
pub fn Crew.wristband(self) -> List<ZoneId> {
  claim every zone: ZoneId { result.has(zone) == is_needed(@jobs, zone) }

  needed_zones(@jobs)
}
