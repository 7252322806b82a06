// What a change to the grounds does to the crews.
import server/backend { Staff, Tx }
import ./access
import ./crew { Crew, CrewId }
import ./grounds { Grounds }
import ./state { State }

pub type EffectKind = cut_off | rerouted | reconnected

// `gains` and `loses` name the zones that join and leave the crew's wristband. A crew can be
// rerouted with neither, if only its gates change.
pub data Effect {
  key crew_id: CrewId,
  crew: Text,
  kind: EffectKind,
  gains: List<Text> = [],
  loses: List<Text> = [],
}

// What `replan_all` would return if the grounds were these.
pub fn forecast(crews: Map<CrewId, Crew>, grounds: Grounds) -> List<Effect> {
  var effects = List<Effect>()
  for id, before in crews {
    after = Crew { ..before, plan: before.best_plan(grounds) }
    if effect_on(id, before, after, grounds) is some(effect) { effects.push(effect) }
  }

  effects
}

// Plans every crew again. Each mutation that could change a route ends with this.
pub fn replan_all(edit db: State, tx: Tx, staff: Staff) -> List<Effect> {
  grounds = access.grounds(db, staff)
  var effects = List<Effect>()
  for id, before in access.crews(db, staff) {
    after = before.replanned(grounds, tx.now)
    if effect_on(id, before, after, grounds) is some(effect) { effects.push(effect) }
    if after != before { db.put_crew(id, after) }
  }

  effects
}

fn effect_on(crew_id: CrewId, before: Crew, after: Crew, grounds: Grounds) -> Effect? {
  claim (result?.kind == :cut_off) == (before.plan is :routed(_) and after.plan is :cut_off(_))

  match (before.plan, after.plan) {
    (:cut_off(_), :cut_off(_)) => none
    (:routed(_), :cut_off(_)) => Effect { crew_id, crew: after.name, kind: :cut_off }
    (:cut_off(_), :routed(_)) => Effect { crew_id, crew: after.name, kind: :reconnected }
    (:routed(old_route), :routed(new_route)) if old_route == new_route => none
    (:routed(_), :routed(_)) => Effect {
      crew_id,
      crew: after.name,
      kind: :rerouted,
      gains: only_on_first(after, before, grounds),
      loses: only_on_first(before, after, grounds),
    }
  }
}

fn only_on_first(first: Crew, second: Crew, grounds: Grounds) -> List<Text> {
  others = second.wristband()
  first.wristband().filter(id => not others.has(id)).map(id => Text(grounds.zone(id).name))
}
