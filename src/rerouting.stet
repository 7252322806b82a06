// What a change to the grounds does to the crews.
import server/backend { Staff, Tx }
import ./access
import ./crew { band_change, BandChange, Crew, CrewId }
import ./grounds { Grounds }
import ./state { State }

pub type EffectKind = cut_off | reconnected | rerouted

// A crew can be rerouted with no `change` to its wristband, if only its gates differ.
pub data Effect {
  key crew_id: CrewId,
  crew: Text,
  kind: EffectKind,
  change: BandChange = BandChange {},
}

// What `replan_all` would return if the grounds were these.
pub fn forecast(crews: Map<CrewId, Crew>, grounds: Grounds) -> List<Effect> {
  var effects = List<Effect>()
  for id, before in crews {
    after = Crew { ..before, plan: before.best_plan(grounds) }
    if effect_on(id, before, after, grounds) is some(effect) { effects.push(effect) }
  }

  effects
}

// Plans every crew again. Each mutation that could change a route ends with this.
pub fn replan_all(edit db: State, tx: Tx, staff: Staff) -> List<Effect> {
  claim every id: CrewId { db.crew(id)?.job == (old db).crew(id)?.job }
  claim every id: CrewId { db.has_best_plan(id) }
  claim if (old db).jobs_have_zones() { db.jobs_have_zones() }

  (grounds, crews) = (access.grounds(db, staff), access.crews(db, staff))
  var effects = List<Effect>()
  for id, before in crews {
    invariant every other: CrewId { db.crew(other)?.job == (old db).crew(other)?.job }
    invariant every other: CrewId {
      if _rest.has(other) {
        db.crew(other) == (old db).crew(other)
      } else {
        db.has_best_plan(other)
      }
    }

    invariant every other: CrewId {
      db.crews.row(other)?.owner == other
        or db.crews.row(other)?.owner == (old db).crews.row(other)?.owner
    }

    after = before.replanned(grounds, tx.now)
    prove db.is_best(after.plan, after.job)
    if effect_on(id, before, after, grounds) is some(effect) { effects.push(effect) }
    if after != before { db.put_crew(id, after) }
  }

  effects
}

pub fn effect_on(crew_id: CrewId, before: Crew, after: Crew, grounds: Grounds) -> Effect? {
  claim (result?.kind == :cut_off) == (before.plan is :routed(_) and after.plan is :cut_off(_))

  match (before.plan, after.plan) {
    (:cut_off(_), :cut_off(_)) => none
    (:routed(_), :cut_off(_)) => Effect { crew_id, crew: after.name, kind: :cut_off }
    (:cut_off(_), :routed(_)) => Effect { crew_id, crew: after.name, kind: :reconnected }
    (:routed(old_route), :routed(new_route)) if old_route == new_route => none
    (:routed(_), :routed(_)) => {
      change = band_change(before.printed_wristband(grounds), after.printed_wristband(grounds))
      Effect { crew_id, crew: after.name, kind: :rerouted, change }
    }
  }
}
