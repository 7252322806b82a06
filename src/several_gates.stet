// Closing or opening several gates in one change, so that crews are only rerouted once. As in
// closures.stet, an organizer first sees a forecast, and the change is held to the jobs it named.
import calls { Seen }
import extra/text_order
import server/backend { Staff, Tx }
import ../share/crew_effects { Effect, Loss, losses_in, tells_of }
import ../share/grounds { Gate, GateId, Grounds }
import ./access
import ./activity
import ./crew { CrewId }
import ./rerouting { was_lost, would_suffer }
import ./state { State }

// How a gate stood when an organizer looked. With `switch_count`, a press that arrives late can't
// undo someone else's newer decision.
pub data GateSetting { id: GateId, is_closed: Bool, switch_count: Int }

pub data JointForecast { losses: List<Loss>, effects: List<Effect> }

// A gate after the change. Only a ticked one that wasn't as wanted is any different.
spec fn is_right_after(was: Gate?, now: Gate?, is_ticked: Bool, is_closed: Bool) -> Bool {
  if is_ticked and was is some(gate) and gate.is_closed != is_closed {
    now is some(set)
      and set.is_closed == is_closed
      and set.switch_count == gate.switch_count + 1
      and (set.name, set.from, set.to, set.is_one_way)
        == (gate.name, gate.from, gate.to, gate.is_one_way)
  } else {
    now == was
  }
}

// What would happen if all of these gates were closed, or all open. It passes over any that has
// been deleted, which `switch` then refuses.
export query forecast(
  staff: Staff,
  db: State,
  ids: List<GateId>,
  is_closed: Bool,
) -> JointForecast {
  // The list that's shown, and the one that `switch` checks, both have just the jobs that would be
  // left with no route once all the gates had changed.
  claim if succeeds and with_gates_set(db.grounds(), ids, is_closed) returns grounds {
    every loss: Loss {
      tells_of(result.effects, loss) == would_suffer(db.crew(loss.crew_id), loss, grounds)
        and result.losses.has(loss) == would_suffer(db.crew(loss.crew_id), loss, grounds)
    }
  }

  after = with_gates_set(access.grounds(db, staff), ids, is_closed)
  effects = rerouting.forecast(access.crews(db, staff), after)
  JointForecast { losses: losses_in(effects), effects }
}

// `ticked` has every ticked gate, even one that's already as wanted, and `losses` is the
// forecast's.
export mutation switch(
  staff: Staff,
  edit db: State,
  edit tx: Tx,
  ticked: Seen<List<GateSetting>>,
  is_closed: Bool,
  losses: Seen<List<Loss>>,
) -> List<Effect> {
  // Every ticked gate was still there, and stood as the organizer saw it. None is left behind.
  claim if succeeds {
    every seen in ticked.value {
      (old db).gates.row(seen.id) is some(was)
        and was.is_closed == seen.is_closed
        and was.switch_count == seen.switch_count
        and db.gates.row(seen.id)?.is_closed == is_closed
    }
  }

  // No other gate changes, and no zone.
  claim if succeeds {
    identical(db.zones, (old db).zones) and every id: GateId {
      is_right_after(
        (old db).gates.row(id),
        db.gates.row(id),
        ticked.value.any(gate => gate.id == id),
        is_closed,
      )
    }
  }

  // Whatever others have done since the forecast, the jobs that it named are those now lost.
  claim if succeeds {
    every loss: Loss {
      losses.value.has(loss) == was_lost(old db, db, loss)
        and tells_of(result, loss) == losses.value.has(loss)
    }
  }

  // No crew is left with a route for a site on which only some of the gates have changed.
  claim if succeeds {
    every id: CrewId { db.has_best_plan(id) }
  }

  before = access.grounds(db, staff)
  ids = ticked.value.map(gate => gate.id)
  ticked.check_unchanged(
    settings_of(before, ids),
    message: "Another organizer has just switched or deleted a ticked gate, so nothing was changed. Check, and try again.",
  )

  changing = not_as_wanted(before, ids, is_closed)
  if changing.is_empty() { fail calls.invalid("None of the ticked gates would change.") }

  after = with_gates_set(before, ids, is_closed)
  for at, id in changing {
    invariant every other: GateId {
      db.gates.row(other)
        == if changing[..at].has(other) {
          after.gates.get(other)
        } else {
          (old db).gates.row(other)
        }
    }

    db.gates.put(id, after.gate(id))
  }

  effects = rerouting.replan_all(edit db, tx, staff, warned_of: losses.value)
  activity.record(edit db, edit tx, in_words(after, changing, is_closed), effects)
  effects
}

// A gate that has been deleted is left out.
pub fn settings_of(grounds: Grounds, ids: [GateId]) -> List<GateSetting> {
  ids.filter_map(id => {
    gate = try grounds.gates.get(id)
    GateSetting { id, is_closed: gate.is_closed, switch_count: gate.switch_count }
  })
}

// Each comes once, even if `ids` repeats it.
fn not_as_wanted(grounds: Grounds, ids: [GateId], is_closed: Bool) -> List<GateId> {
  claim every id: GateId {
    result.has(id) == (ids.has(id) and grounds.gates.get(id)?.is_closed == (not is_closed))
  }

  grounds.gates.keys().filter(id => ids.has(id) and grounds.gate(id).is_closed != is_closed)
}

fn with_gates_set(take grounds: Grounds, ids: [GateId], is_closed: Bool) -> Grounds {
  claim identical(result.zones, (old grounds).zones) and every id: GateId {
    is_right_after((old grounds).gates.get(id), result.gates.get(id), ids.has(id), is_closed)
  }

  for id in ids {
    edit gate = grounds.gates.get(id) else continue
    if gate.is_closed == is_closed { continue }
    gate.is_closed = is_closed
    gate.switch_count += 1
  }

  grounds
}

fn in_words(grounds: Grounds, changed: [GateId], is_closed: Bool) -> Text {
  var names = changed.map(id => Text(grounds.gate(id).name))
  text_order.sort_by(edit names, name => name)
  "{if is_closed { "closed" } else { "opened" }} {names.join(", ")}"
}
