// Closing or opening several gates in one change, so that crews are only rerouted once. As in
// closures.stet, an organizer first sees a forecast, and the change is held to the jobs it named.
import calls { Seen }
import extra/text_order
import server/backend { Staff, Tx }
import ./access
import ./activity
import ./grounds { GateId, Grounds }
import ./rerouting { losses_in, Effect, Loss }
import ./state { State }

// How a gate stood when an organizer looked. With `switch_count`, a press that arrives late can't
// undo someone else's newer decision.
pub data GateSetting { id: GateId, is_closed: Bool, switch_count: Int }

pub data JointForecast { losses: List<Loss>, effects: List<Effect> }

// What would happen if all of these gates were closed, or all open. It passes over any that has
// been deleted, which `switch` then refuses.
export query forecast(
  staff: Staff,
  db: State,
  ids: List<GateId>,
  is_closed: Bool,
) -> JointForecast {
  after = with_gates_set(access.grounds(db, staff), ids, is_closed)
  effects = rerouting.forecast(access.crews(db, staff), after)
  JointForecast { losses: losses_in(effects), effects }
}

// `ticked` has every ticked gate, even one that's already as wanted, and `losses` is the
// forecast's.
export mutation switch(
  staff: Staff,
  edit db: State,
  edit tx: Tx,
  ticked: Seen<List<GateSetting>>,
  is_closed: Bool,
  losses: Seen<List<Loss>>,
) -> List<Effect> {
  before = access.grounds(db, staff)
  ids = ticked.value.map(gate => gate.id)
  ticked.check_unchanged(
    settings_of(before, ids),
    message: "Another organizer has just switched or deleted a ticked gate, so nothing was changed. Check, and try again.",
  )

  changing =
    before.gates.keys().filter(id => ids.has(id) and before.gate(id).is_closed != is_closed)
  if changing.is_empty() { fail calls.invalid("None of the ticked gates would change.") }

  after = with_gates_set(before, ids, is_closed)
  for id in changing { db.gates.put(id, after.gate(id)) }

  effects = rerouting.replan_all(edit db, tx, staff, warned_of: losses.value)
  activity.record(edit db, edit tx, in_words(after, changing, is_closed), effects)
  effects
}

// A gate that has been deleted is left out.
pub fn settings_of(grounds: Grounds, ids: [GateId]) -> List<GateSetting> {
  ids.filter_map(id => {
    gate = try grounds.gates.get(id)
    GateSetting { id, is_closed: gate.is_closed, switch_count: gate.switch_count }
  })
}

fn with_gates_set(take grounds: Grounds, ids: [GateId], is_closed: Bool) -> Grounds {
  for id in ids {
    edit gate = grounds.gates.get(id) else continue
    if gate.is_closed == is_closed { continue }
    gate.is_closed = is_closed
    gate.switch_count += 1
  }

  grounds
}

fn in_words(grounds: Grounds, changed: [GateId], is_closed: Bool) -> Text {
  var names = changed.map(id => Text(grounds.gate(id).name))
  text_order.sort_by(edit names, name => name)
  "{if is_closed { "closed" } else { "opened" }} {names.join(", ")}"
}
