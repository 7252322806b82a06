// A crew, with its job and the route that was planned for it.
import ./entries { are_alike, as_read }
import ./grounds { Grounds, Name, ZoneId }
import ./planner { Familiar, Plan }
import ./route { Job }

pub type CrewId = Text

pub const max_crews = 200

// A zone as it's printed on a wristband, which may outlast the zone.
pub data Printed { id: ZoneId, name: Text }

pub data Crew {
  name: Name,
  job: Job,
  plan: Plan,
  planned_at: Moment,                 // when the plan last changed
  handed_out: List<Printed>? = none,  // the wristband that its people are wearing
  cut_off_count: Int = 0,             // how often it has lost its route
}

// The names of the zones that a new wristband adds and drops.
pub data BandChange { gains: List<Text> = [], loses: List<Text> = [] }

pub data Rename { printed: Text, today: Text }

// `renames` has only the zones that stay on the wristband, since a crew isn't told of any others.
pub data Swap { change: BandChange, renames: List<Rename> }

pub type BandStatus = not_handed_out | current | out_of_date(Swap) | to_take_back

// The zones that its route needs. A crew that's cut off needs none.
pub fn Crew.wristband(self) -> List<ZoneId> {
  claim every zone: ZoneId {
    result.has(zone) == (@plan is :routed(route) and route.visits(zone))
  }

  match @plan {
    :routed(route) => route.wristband()
    :cut_off(_) => []
  }
}

pub fn Crew.printed_wristband(self, grounds: Grounds) -> List<Printed> {
  claim has_just(result, @wristband()) and has_names_of(result, grounds)

  @wristband().map(id => Printed { id, name: grounds.zone(id).name })
}

pub fn Crew.band_status(self, grounds: Grounds) -> BandStatus {
  // Nobody is told that their wristband will do if it lacks a zone, opens one too many, or calls
  // one by a name that it no longer has.
  claim (result is :current)
    == (@plan is :routed(_)
      and @handed_out is some(worn)
      and has_just(worn, @wristband())
      and has_names_of(worn, grounds))

  // A crew that's cut off has nothing to swap its wristband for.
  claim (result is :to_take_back) == (@handed_out is not none and @plan is :cut_off(_))

  worn = @handed_out else return :not_handed_out
  if @plan is :cut_off(_) { return :to_take_back }
  needed = @printed_wristband(grounds)
  (change, renames) = (band_change(worn, needed), renames_between(worn, needed))
  if change.gains.is_empty() and change.loses.is_empty() and renames.is_empty() { return :current }
  :out_of_date(Swap { change, renames })
}

pub spec fn has_just(worn: [Printed], needed: [ZoneId]) -> Bool {
  (every zone in worn { needed.has(zone.id) }) and every id in needed {
    any zone in worn { zone.id == id }
  }
}

// Whether a steward would read each name as the one that its zone has on these grounds.
pub spec fn has_names_of(worn: [Printed], grounds: Grounds) -> Bool {
  every zone in worn {
    grounds.zones.get(zone.id) is some(today) and as_read(zone.name) == as_read(today.name)
  }
}

pub fn band_change(before: [Printed], after: [Printed]) -> BandChange {
  BandChange { gains: only_on_first(after, before), loses: only_on_first(before, after) }
}

fn only_on_first(first: [Printed], second: [Printed]) -> List<Text> {
  first.filter(zone => not second.any(other => other.id == zone.id)).map(zone => zone.name)
}

fn renames_between(before: [Printed], after: [Printed]) -> List<Rename> {
  before.filter_map(was => {
    now = try after.first_where(zone => zone.id == was.id)
    if are_alike(was.name, now.name) { none } else { Rename { printed: was.name, today: now.name } }
  })
}

pub fn Crew.best_plan(self, grounds: Grounds) -> Plan {
  on_wristband = @handed_out?.map(zone => zone.id) else []
  planner.plan(grounds, @job, Familiar { on_wristband, on_last_route: @wristband() })
}

pub fn Crew.replanned(self, grounds: Grounds, now: Moment) -> Crew {
  claim result.name == @name and result.job == @job and result.handed_out == @handed_out
  claim result.plan.is_best(grounds, @job, [])

  plan = @best_plan(grounds)
  loses_route = @plan is :routed(_) and plan is :cut_off(_)
  Crew {
    ..self,
    plan,
    planned_at: if plan == @plan { @planned_at } else { now },
    cut_off_count: if loses_route { @cut_off_count + 1 } else { @cut_off_count },
  }
}

// Whether the saved plan is still true of these grounds.
pub fn Crew.fits(self, grounds: Grounds) -> Bool {
  has_zones = grounds.zones.has(@job.start)
    and grounds.zones.has(@job.work)
    and @job.barred.all(id => grounds.zones.has(id))

  has_zones and match @plan {
    :routed(route) => route.is_allowed(grounds, @job)
    :cut_off(obstacle) => planner.obstacle(grounds, @job) == obstacle
  }
}

// This plans the crew afresh, so it takes far longer than `fits`.
pub fn Crew.has_lowest_score(self, grounds: Grounds) -> Bool {
  claim if result { @plan.is_best(grounds, @job, []) }

  match (@plan, planner.plan(grounds, @job)) {
    (:routed(saved), :routed(best)) =>
      saved.is_allowed(grounds, @job) and saved.score(grounds) == best.score(grounds)
    (:cut_off(_), :cut_off(_)) => true
    else => false
  }
}
