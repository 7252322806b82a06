// A crew, with its job and the route that was planned for it.
import ./grounds { Grounds, Name, ZoneId }
import ./planner { Familiar, Plan }
import ./route { Job }

pub type CrewId = Text

pub const max_crews = 200

// `planned_at` is when the plan last changed.
pub data Crew { name: Name, job: Job, plan: Plan, planned_at: Moment }

// The zones that its route needs. A crew that's cut off needs none.
pub fn Crew.wristband(self) -> List<ZoneId> {
  claim every zone: ZoneId {
    result.has(zone) == (@plan is :routed(route) and route.visits(zone))
  }

  match @plan {
    :routed(route) => route.wristband()
    :cut_off(_) => []
  }
}

pub fn Crew.best_plan(self, grounds: Grounds) -> Plan {
  planner.plan(grounds, @job, Familiar { on_last_route: @wristband() })
}

pub fn Crew.replanned(self, grounds: Grounds, now: Moment) -> Crew {
  plan = @best_plan(grounds)
  Crew { ..self, plan, planned_at: if plan == @plan { @planned_at } else { now } }
}

// Whether the saved plan is still true of these grounds.
pub fn Crew.fits(self, grounds: Grounds) -> Bool {
  has_zones = grounds.zones.has(@job.start)
    and grounds.zones.has(@job.work)
    and @job.barred.all(id => grounds.zones.has(id))

  has_zones and match @plan {
    :routed(route) => route.is_allowed(grounds, @job)
    :cut_off(obstacle) => planner.obstacle(grounds, @job) == obstacle
  }
}
