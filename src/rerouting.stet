// Planning the crews again after a change to the grounds, and working out what that does to them.
import calls { Seen }
import server/backend { Staff, Tx }
import ../share/crew_effects { BandChange, Effect, EffectKind, Loss, losses_in, NamedJob, tells_of }
import ../share/grounds { Grounds, ZoneId }
import ../share/jobs { PlannedJob }
import ../share/route { Route }
import ./access
import ./crew { Crew, CrewId }
import ./printed_bands { band_change, printed_wristband }
import ./state { State }

spec fn has_no_route(crew: Crew, work: ZoneId, grounds: Grounds) -> Bool {
  every route: Route { not route.is_allowed(grounds, crew.job_in(work)) }
}

// Whether the crew has a route to that job now, and there would be none on these grounds.
pub spec fn would_suffer(saved: Crew?, loss: Loss, grounds: Grounds) -> Bool {
  saved is some(crew)
    and crew.reaches(loss.work)
    and has_no_route(crew, loss.work, grounds)
    and loss.cuts_crew_off == every job in crew.jobs { has_no_route(crew, job.work, grounds) }
}

spec fn has_suffered(before: Crew?, after: Crew?, loss: Loss) -> Bool {
  before is some(was)
    and after is some(now)
    and was.reaches(loss.work)
    and not now.reaches(loss.work)
    and loss.cuts_crew_off == now.is_cut_off()
}

pub spec fn was_lost(before: State, after: State, loss: Loss) -> Bool {
  has_suffered(before.crew(loss.crew_id), after.crew(loss.crew_id), loss)
}

pub spec fn has_same_jobs(before: Crew?, after: Crew?) -> Bool {
  if before is some(was) { after is some(now) and now.has_jobs_of(was) } else { after is none }
}

proof fn suffers_just_if_stranded(before: Crew, after: Crew, grounds: Grounds) {
  require after.has_jobs_of(before) and after.has_best_plans(grounds)
  claim every loss: Loss {
    has_suffered(before, after, loss) == would_suffer(before, loss, grounds)
  }

  prove every job in after.jobs {
    (job.plan is :cut_off(_)) == has_no_route(before, job.work, grounds)
  }
}

pub proof fn lost_just_if_stranded(before: State, after: State, grounds: Grounds) {
  require after.has_grounds(grounds)
  require every id: CrewId { after.has_best_plan(id) }
  require every id: CrewId { has_same_jobs(before.crew(id), after.crew(id)) }
  claim every loss: Loss {
    was_lost(before, after, loss) == would_suffer(before.crew(loss.crew_id), loss, grounds)
  }
}

// What `replan_all` would return if the grounds were these.
pub fn forecast(crews: Map<CrewId, Crew>, grounds: Grounds) -> List<Effect> {
  claim every loss: Loss {
    tells_of(result, loss) == would_suffer(crews.get(loss.crew_id), loss, grounds)
  }

  var effects = List<Effect>()
  for id, before in crews {
    invariant every loss: Loss {
      tells_of(effects, loss)
        == (not _rest.has(loss.crew_id) and would_suffer(crews.get(loss.crew_id), loss, grounds))
    }

    after = before.replanned(grounds, before.planned_at)
    proof suffers_just_if_stranded(before, after, grounds)
    if effect_on(id, before, after, grounds) is some(effect) { effects.push(effect) }
  }

  effects
}

// Plans every crew again. Each mutation that could change a route ends with this. It refuses the
// change unless that loses just the jobs in `warned_of`, which the organizer was shown.
pub fn replan_all(edit db: State, tx: Tx, staff: Staff, warned_of: [Loss] = []) -> List<Effect> {
  // No change to the grounds loses a job or cuts off a crew unawares, whichever mutation makes it.
  claim if succeeds {
    every loss: Loss { was_lost(old db, db, loss) == warned_of.has(loss) }
  }

  claim every id: CrewId { has_same_jobs((old db).crew(id), db.crew(id)) }
  claim every id: CrewId { db.has_best_plan(id) }
  claim (old db).grounds() returns _ and every loss: Loss {
    if was_lost(old db, db, loss) {
      would_suffer((old db).crew(loss.crew_id), loss, (old db).grounds())
    }
  }

  claim if (old db).jobs_have_zones() { db.jobs_have_zones() }
  claim if succeeds {
    every loss: Loss { tells_of(result, loss) == was_lost(old db, db, loss) }
  }

  (grounds, crews) = (access.grounds(db, staff), access.crews(db, staff))
  var effects = List<Effect>()
  for id, before in crews {
    invariant every other: CrewId { has_same_jobs((old db).crew(other), db.crew(other)) }
    invariant every other: CrewId {
      if _rest.has(other) {
        db.crew(other) == (old db).crew(other)
      } else {
        db.has_best_plan(other)
      }
    }

    invariant every other: CrewId {
      db.crews.row(other)?.owner == other
        or db.crews.row(other)?.owner == (old db).crews.row(other)?.owner
    }

    invariant every loss: Loss { tells_of(effects, loss) == was_lost(old db, db, loss) }

    invariant every loss: Loss {
      if was_lost(old db, db, loss) { would_suffer((old db).crew(loss.crew_id), loss, grounds) }
    }

    after = before.replanned(grounds, tx.now)
    prove db.is_best(after)
    proof suffers_just_if_stranded(before, after, grounds)
    if effect_on(id, before, after, grounds) is some(effect) { effects.push(effect) }
    if after != before { db.put_crew(id, after) }
  }

  // A refusal here takes back the edits too.
  Seen<List<Loss>>.of(warned_of.sorted()).check_unchanged(
    losses_in(effects),
    message: "Something has changed since you looked, and other crews would be cut off or other jobs lost. Check, and try again.",
  )
  effects
}

// After an edit of the crew, its jobs may be other ones. A new one counts as lost if it's
// unreachable, and otherwise as rerouted.
pub fn effect_on(crew_id: CrewId, before: Crew, after: Crew, grounds: Grounds) -> Effect? {
  claim (result?.kind == :cut_off) == (not before.is_cut_off() and after.is_cut_off())
  claim if result is some(effect) { effect.crew_id == crew_id and effect.crew == after.name }
  claim if after.has_jobs_of(before) {
    every loss: Loss {
      (result is some(effect) and effect.tells_of(loss))
        == (loss.crew_id == crew_id and has_suffered(before, after, loss))
    }
  }

  if before.is_cut_off() and after.is_cut_off() { return none }
  lost =
    named(after, grounds, job => not after.reaches(job.work) and not is_stuck(before, job.work))
  regained = named(after, grounds, job => after.reaches(job.work) and is_stuck(before, job.work))
  rerouted = named(after, grounds, job => {
    after.reaches(job.work) and not is_stuck(before, job.work) and not before.jobs.has(job)
  })

  change = if before.is_cut_off() or after.is_cut_off() {
    BandChange {}
  } else {
    band_change(printed_wristband(before, grounds), printed_wristband(after, grounds))
  }

  kind: EffectKind = if after.is_cut_off() {
    :cut_off
  } else if not lost.is_empty() {
    :partly_cut_off
  } else if before.is_cut_off() or not regained.is_empty() {
    :reconnected
  } else if not rerouted.is_empty() or change != (BandChange {}) {
    :rerouted
  } else {
    return none
  }

  Effect {
    crew_id,
    crew: after.name,
    kind,
    change,
    job_count: after.jobs.size,
    lost,
    regained,
    rerouted,
  }
}

fn is_stuck(crew: Crew, work: ZoneId) -> Bool { crew.works_in(work) and not crew.reaches(work) }

fn named(crew: Crew, grounds: Grounds, is_wanted: fn(PlannedJob) -> Bool) -> List<NamedJob> {
  crew.jobs.filter(is_wanted)
    .map(job => NamedJob { work: job.work, name: grounds.zone(job.work).name })
}
