// What a change to the grounds does to the crews.
import calls { Seen }
import server/backend { Staff, Tx }
import ./access
import ./crew { band_change, BandChange, Crew, CrewId }
import ./grounds { Grounds }
import ./route { Route }
import ./state { State }

pub type EffectKind = cut_off | reconnected | rerouted

// A crew can be rerouted with no `change` to its wristband, if only its gates differ.
pub data Effect {
  key crew_id: CrewId,
  crew: Text,
  kind: EffectKind,
  change: BandChange = BandChange {},
}

pub spec fn tells_of_cut_off(effects: [Effect], id: CrewId) -> Bool {
  any effect in effects { effect.crew_id == id and effect.kind is :cut_off }
}

// Whether the crew has a route now, and there would be none on these grounds.
pub spec fn would_strand(saved: Crew?, grounds: Grounds) -> Bool {
  saved is some(crew) and not crew.is_cut_off() and every job in crew.jobs {
    every route: Route { not route.is_allowed(grounds, crew.job_in(job.work)) }
  }
}

pub spec fn was_cut_off(before: Crew?, after: Crew?) -> Bool {
  before?.is_cut_off() == false and after?.is_cut_off() == true
}

pub spec fn has_same_jobs(before: Crew?, after: Crew?) -> Bool {
  if before is some(was) { after is some(now) and now.has_jobs_of(was) } else { after is none }
}

pub proof fn cut_off_just_if_stranded(before: State, after: State, grounds: Grounds) {
  require after.has_grounds(grounds)
  require every id: CrewId { after.has_best_plan(id) }
  require every id: CrewId { has_same_jobs(before.crew(id), after.crew(id)) }
  claim every id: CrewId {
    was_cut_off(before.crew(id), after.crew(id)) == would_strand(before.crew(id), grounds)
  }
}

// What `replan_all` would return if the grounds were these.
pub fn forecast(crews: Map<CrewId, Crew>, grounds: Grounds) -> List<Effect> {
  claim every id: CrewId {
    tells_of_cut_off(result, id) == would_strand(crews.get(id), grounds)
  }

  var effects = List<Effect>()
  for id, before in crews {
    after = before.replanned(grounds, before.planned_at)
    if effect_on(id, before, after, grounds) is some(effect) { effects.push(effect) }
  }

  effects
}

// Plans every crew again. Each mutation that could change a route ends with this. It refuses the
// change unless that cuts off just the crews in `warned_of`, whom the organizer was shown.
pub fn replan_all(edit db: State, tx: Tx, staff: Staff, warned_of: [CrewId] = []) -> List<Effect> {
  // No change to the grounds cuts off a crew unawares, whichever mutation makes it.
  claim if succeeds {
    every id: CrewId {
      was_cut_off((old db).crew(id), db.crew(id)) == warned_of.has(id)
    }
  }

  claim every id: CrewId { has_same_jobs((old db).crew(id), db.crew(id)) }
  claim every id: CrewId { db.has_best_plan(id) }
  claim (old db).grounds() returns _ and every id: CrewId {
    if was_cut_off((old db).crew(id), db.crew(id)) {
      would_strand((old db).crew(id), (old db).grounds())
    }
  }

  claim if (old db).jobs_have_zones() { db.jobs_have_zones() }
  claim if succeeds {
    every id: CrewId {
      tells_of_cut_off(result, id) == was_cut_off((old db).crew(id), db.crew(id))
    }
  }

  (grounds, crews) = (access.grounds(db, staff), access.crews(db, staff))
  var effects = List<Effect>()
  for id, before in crews {
    invariant every other: CrewId { has_same_jobs((old db).crew(other), db.crew(other)) }
    invariant every other: CrewId {
      if _rest.has(other) {
        db.crew(other) == (old db).crew(other)
      } else {
        db.has_best_plan(other)
      }
    }

    invariant every other: CrewId {
      db.crews.row(other)?.owner == other
        or db.crews.row(other)?.owner == (old db).crews.row(other)?.owner
    }

    invariant every other: CrewId {
      tells_of_cut_off(effects, other) == was_cut_off((old db).crew(other), db.crew(other))
    }

    invariant every other: CrewId {
      if was_cut_off((old db).crew(other), db.crew(other)) {
        would_strand((old db).crew(other), grounds)
      }
    }

    after = before.replanned(grounds, tx.now)
    prove db.is_best(after)
    if effect_on(id, before, after, grounds) is some(effect) { effects.push(effect) }
    if after != before { db.put_crew(id, after) }
  }

  // A refusal here takes back the edits too.
  Seen<List<CrewId>>.of(warned_of).check_unchanged(
    cut_off_by(effects),
    message: "Something has changed since you looked, and other crews would be cut off. Check, and try again.",
  )
  effects
}

pub fn cut_off_by(effects: [Effect]) -> List<CrewId> {
  claim every id: CrewId { result.has(id) == tells_of_cut_off(effects, id) }

  effects.filter(effect => effect.kind is :cut_off).map(effect => effect.crew_id)
}

pub fn effect_on(crew_id: CrewId, before: Crew, after: Crew, grounds: Grounds) -> Effect? {
  claim (result?.kind == :cut_off) == (not before.is_cut_off() and after.is_cut_off())
  claim if result is some(effect) { effect.crew_id == crew_id and effect.crew == after.name }

  match (before.is_cut_off(), after.is_cut_off()) {
    (true, true) => none
    (false, true) => Effect { crew_id, crew: after.name, kind: :cut_off }
    (true, false) => Effect { crew_id, crew: after.name, kind: :reconnected }
    (false, false) if before.jobs == after.jobs => none
    (false, false) => {
      change = band_change(before.printed_wristband(grounds), after.printed_wristband(grounds))
      Effect { crew_id, crew: after.name, kind: :rerouted, change }
    }
  }
}
