// What a change to the grounds does to the crews.
import calls { Seen }
import server/backend { Staff, Tx }
import ../share/grounds { Grounds, ZoneId }
import ../share/jobs { PlannedJob }
import ../share/route { Route }
import ./access
import ./crew { Crew, CrewId }
import ./printed_bands { band_change, BandChange, printed_wristband }
import ./state { State }

// These are about a whole crew. One that loses a job is `cut_off` if that leaves it none, and
// otherwise only partly, though that job's own `Plan` is `cut_off` either way. The record of
// activity saves these names.
pub type EffectKind = cut_off | reconnected | rerouted | partly_cut_off

// The record of activity keeps the name, since it may outlast the zone.
pub data NamedJob { work: ZoneId, name: Text }

// A crew can be rerouted with no `change` to its wristband, if only its gates differ. An effect
// that was recorded while each crew had one job doesn't name it.
pub data Effect {
  key crew_id: CrewId,
  crew: Text,
  kind: EffectKind,
  change: BandChange = BandChange {},
  job_count: Int = 1,
  lost: List<NamedJob> = [],
  regained: List<NamedJob> = [],
  rerouted: List<NamedJob> = [],
}

// A job that a change makes unreachable, and whether its crew is then left with none.
pub data Loss { crew_id: CrewId, work: ZoneId, cuts_crew_off: Bool }

pub Loss is Ordered

pub spec fn tells_of(effects: [Effect], loss: Loss) -> Bool {
  any effect in effects { effect.tells_of(loss) }
}

spec fn Effect.tells_of(self, loss: Loss) -> Bool {
  @crew_id == loss.crew_id
    and (@kind is :cut_off) == loss.cuts_crew_off
    and any job in @lost { job.work == loss.work }
}

spec fn has_no_route(crew: Crew, work: ZoneId, grounds: Grounds) -> Bool {
  every route: Route { not route.is_allowed(grounds, crew.job_in(work)) }
}

// Whether the crew has a route to that job now, and there would be none on these grounds.
pub spec fn would_suffer(saved: Crew?, loss: Loss, grounds: Grounds) -> Bool {
  saved is some(crew)
    and crew.reaches(loss.work)
    and has_no_route(crew, loss.work, grounds)
    and loss.cuts_crew_off == every job in crew.jobs { has_no_route(crew, job.work, grounds) }
}

spec fn has_suffered(before: Crew?, after: Crew?, loss: Loss) -> Bool {
  before is some(was)
    and after is some(now)
    and was.reaches(loss.work)
    and not now.reaches(loss.work)
    and loss.cuts_crew_off == now.is_cut_off()
}

pub spec fn was_lost(before: State, after: State, loss: Loss) -> Bool {
  has_suffered(before.crew(loss.crew_id), after.crew(loss.crew_id), loss)
}

pub spec fn has_same_jobs(before: Crew?, after: Crew?) -> Bool {
  if before is some(was) { after is some(now) and now.has_jobs_of(was) } else { after is none }
}

proof fn suffers_just_if_stranded(before: Crew, after: Crew, grounds: Grounds) {
  require after.has_jobs_of(before) and after.has_best_plans(grounds)
  claim every loss: Loss {
    has_suffered(before, after, loss) == would_suffer(before, loss, grounds)
  }

  prove every job in after.jobs {
    (job.plan is :cut_off(_)) == has_no_route(before, job.work, grounds)
  }
}

pub proof fn lost_just_if_stranded(before: State, after: State, grounds: Grounds) {
  require after.has_grounds(grounds)
  require every id: CrewId { after.has_best_plan(id) }
  require every id: CrewId { has_same_jobs(before.crew(id), after.crew(id)) }
  claim every loss: Loss {
    was_lost(before, after, loss) == would_suffer(before.crew(loss.crew_id), loss, grounds)
  }
}

// What `replan_all` would return if the grounds were these.
pub fn forecast(crews: Map<CrewId, Crew>, grounds: Grounds) -> List<Effect> {
  claim every loss: Loss {
    tells_of(result, loss) == would_suffer(crews.get(loss.crew_id), loss, grounds)
  }

  var effects = List<Effect>()
  for id, before in crews {
    invariant every loss: Loss {
      tells_of(effects, loss)
        == (not _rest.has(loss.crew_id) and would_suffer(crews.get(loss.crew_id), loss, grounds))
    }

    after = before.replanned(grounds, before.planned_at)
    proof suffers_just_if_stranded(before, after, grounds)
    if effect_on(id, before, after, grounds) is some(effect) { effects.push(effect) }
  }

  effects
}

// Plans every crew again. Each mutation that could change a route ends with this. It refuses the
// change unless that loses just the jobs in `warned_of`, which the organizer was shown.
pub fn replan_all(edit db: State, tx: Tx, staff: Staff, warned_of: [Loss] = []) -> List<Effect> {
  // No change to the grounds loses a job or cuts off a crew unawares, whichever mutation makes it.
  claim if succeeds {
    every loss: Loss { was_lost(old db, db, loss) == warned_of.has(loss) }
  }

  claim every id: CrewId { has_same_jobs((old db).crew(id), db.crew(id)) }
  claim every id: CrewId { db.has_best_plan(id) }
  claim (old db).grounds() returns _ and every loss: Loss {
    if was_lost(old db, db, loss) {
      would_suffer((old db).crew(loss.crew_id), loss, (old db).grounds())
    }
  }

  claim if (old db).jobs_have_zones() { db.jobs_have_zones() }
  claim if succeeds {
    every loss: Loss { tells_of(result, loss) == was_lost(old db, db, loss) }
  }

  (grounds, crews) = (access.grounds(db, staff), access.crews(db, staff))
  var effects = List<Effect>()
  for id, before in crews {
    invariant every other: CrewId { has_same_jobs((old db).crew(other), db.crew(other)) }
    invariant every other: CrewId {
      if _rest.has(other) {
        db.crew(other) == (old db).crew(other)
      } else {
        db.has_best_plan(other)
      }
    }

    invariant every other: CrewId {
      db.crews.row(other)?.owner == other
        or db.crews.row(other)?.owner == (old db).crews.row(other)?.owner
    }

    invariant every loss: Loss { tells_of(effects, loss) == was_lost(old db, db, loss) }

    invariant every loss: Loss {
      if was_lost(old db, db, loss) { would_suffer((old db).crew(loss.crew_id), loss, grounds) }
    }

    after = before.replanned(grounds, tx.now)
    prove db.is_best(after)
    proof suffers_just_if_stranded(before, after, grounds)
    if effect_on(id, before, after, grounds) is some(effect) { effects.push(effect) }
    if after != before { db.put_crew(id, after) }
  }

  // A refusal here takes back the edits too.
  Seen<List<Loss>>.of(warned_of.sorted()).check_unchanged(
    losses_in(effects),
    message: "Something has changed since you looked, and other crews would be cut off or other jobs lost. Check, and try again.",
  )
  effects
}

// They're sorted, so that putting a crew's jobs in another order doesn't make them other losses.
pub fn losses_in(effects: [Effect]) -> List<Loss> {
  claim every loss: Loss { result.has(loss) == tells_of(effects, loss) }

  var losses = List<Loss>()
  for effect in effects {
    for job in effect.lost {
      losses.push(Loss {
        crew_id: effect.crew_id,
        work: job.work,
        cuts_crew_off: effect.kind is :cut_off,
      })
    }
  }

  losses.sorted()
}

// After an edit of the crew, its jobs may be other ones. A new one counts as lost if it's
// unreachable, and otherwise as rerouted.
pub fn effect_on(crew_id: CrewId, before: Crew, after: Crew, grounds: Grounds) -> Effect? {
  claim (result?.kind == :cut_off) == (not before.is_cut_off() and after.is_cut_off())
  claim if result is some(effect) { effect.crew_id == crew_id and effect.crew == after.name }
  claim if after.has_jobs_of(before) {
    every loss: Loss {
      (result is some(effect) and effect.tells_of(loss))
        == (loss.crew_id == crew_id and has_suffered(before, after, loss))
    }
  }

  if before.is_cut_off() and after.is_cut_off() { return none }
  lost =
    named(after, grounds, job => not after.reaches(job.work) and not is_stuck(before, job.work))
  regained = named(after, grounds, job => after.reaches(job.work) and is_stuck(before, job.work))
  rerouted = named(after, grounds, job => {
    after.reaches(job.work) and not is_stuck(before, job.work) and not before.jobs.has(job)
  })

  change = if before.is_cut_off() or after.is_cut_off() {
    BandChange {}
  } else {
    band_change(printed_wristband(before, grounds), printed_wristband(after, grounds))
  }

  kind: EffectKind = if after.is_cut_off() {
    :cut_off
  } else if not lost.is_empty() {
    :partly_cut_off
  } else if before.is_cut_off() or not regained.is_empty() {
    :reconnected
  } else if not rerouted.is_empty() or change != (BandChange {}) {
    :rerouted
  } else {
    return none
  }

  Effect {
    crew_id,
    crew: after.name,
    kind,
    change,
    job_count: after.jobs.size,
    lost,
    regained,
    rerouted,
  }
}

fn is_stuck(crew: Crew, work: ZoneId) -> Bool { crew.works_in(work) and not crew.reaches(work) }

fn named(crew: Crew, grounds: Grounds, is_wanted: fn(PlannedJob) -> Bool) -> List<NamedJob> {
  crew.jobs.filter(is_wanted)
    .map(job => NamedJob { work: job.work, name: grounds.zone(job.work).name })
}
