// Adding, editing and deleting gates. closures.stet and several_gates.stet close and open them.
import calls { Edit, Seen }
import server/backend { Staff, Tx }
import ../share/crew_effects { Effect, Loss, tells_of }
import ../share/grounds { Gate, GateId, Grounds, max_gates, Name, ZoneId }
import ../share/jobs { use_gate }
import ../share/route { outlasts_other_gate }
import ./access
import ./activity
import ./names { unique_name }
import ./rerouting { lost_just_if_stranded, was_lost, would_suffer }
import ./state { State }
import ./zones { check_zone_exists }

pub data GateDetails { name: Name, from: ZoneId, to: ZoneId, is_one_way: Bool }

export mutation add(staff: Staff, edit db: State, edit tx: Tx, details: GateDetails) -> GateId {
  grounds = access.grounds(db, staff)
  if grounds.gates.size >= max_gates {
    fail calls.invalid("A festival can have up to {max_gates} gates.")
  }

  id = db.new_id()
  gate = checked_gate(grounds, id, details)
  db.gates.insert(id, gate)
  effects = rerouting.replan_all(edit db, tx, staff)
  activity.record(edit db, edit tx, "added the gate {gate.name}", effects)
  id
}

// What saving these details would do. This is none if they can't be saved.
export query forecast(staff: Staff, db: State, id: GateId, details: GateDetails?) -> List<Effect>? {
  grounds = access.grounds(db, staff)
  if not grounds.gates.has(id) { return none }
  edited = with_edit(grounds, id, try details) catch _ { return none }
  rerouting.forecast(access.crews(db, staff), edited)
}

fn with_edit(take grounds: Grounds, id: GateId, details: GateDetails) -> Grounds {
  grounds.gates[id] = checked_gate(grounds, id, details)
  grounds
}

// `losses` has the jobs that the forecast named, as turning a gate or moving it can strand them.
export mutation update(
  staff: Staff,
  edit db: State,
  edit tx: Tx,
  id: GateId,
  losses: Seen<List<Loss>>,
  change: Edit<GateDetails>,
) -> GateDetails {
  // Whatever others have done since the forecast, the jobs that it named are those now lost.
  claim if succeeds {
    every loss: Loss { losses.value.has(loss) == was_lost(old db, db, loss) }
  }

  // Only closures.stet and several_gates.stet, which check their forecasts, open or close a gate.
  claim if succeeds {
    every other: GateId {
      db.gates.row(other)?.is_closed == (old db).gates.row(other)?.is_closed
    }
  }

  saved = access.gate(db, staff, id)
  gate = checked_gate(access.grounds(db, staff), id, change.over(details_of(saved)))
  db.gates.put(id, gate)
  effects = rerouting.replan_all(edit db, tx, staff, warned_of: losses.value)
  activity.record(edit db, edit tx, "edited the gate {gate.name}", effects)
  details_of(gate)
}

// If nothing else has changed, saving an edit loses just the jobs that it warned of. Nothing
// calls this.
pub fn warning_comes_true(
  staff: Staff,
  edit db: State,
  edit tx: Tx,
  id: GateId,
  losses: Seen<List<Loss>>,
  change: Edit<GateDetails>,
) -> ProofOnly<Bool> {
  claim if succeeds { result }

  details = change.over(details_of(access.gate(db, staff, id)))
  warning = forecast(staff, db, id, details)
  edited = with_edit(access.grounds(db, staff), id, details)
  _ = update(staff, edit db, edit tx, id, losses, change)

  // The forecast and the save both go by these grounds.
  prove warning is some(effects) and every loss: Loss {
    tells_of(effects, loss) == would_suffer((old db).crew(loss.crew_id), loss, edited)
  }

  proof lost_just_if_stranded(old db, db, edited)
  proof_only(
    warning is some(effects)
      and every loss: Loss { tells_of(effects, loss) == was_lost(old db, db, loss) }
  )
}

// A gate that's in use has to be closed first, so that no job is lost without a forecast.
export mutation delete(
  staff: Staff,
  edit db: State,
  edit tx: Tx,
  id: GateId,
  seen: Seen<GateDetails>,
) {
  // This holds even if the call fails, so it doesn't rest on the check in `replan_all`.
  claim if (old db).is_valid() and (old db).grounds() returns _ {
    every loss: Loss { not was_lost(old db, db, loss) }
  }

  gate = access.gate(db, staff, id)
  seen.check_unchanged(details_of(gate))
  if access.crews(db, staff).any((_, crew) => use_gate(crew.jobs, id)) {
    fail calls.invalid("Crews are routed through {gate.name}. Close it before you delete it.")
  }

  db.gates.remove(id)
  prove if (old db).is_valid() and (old db).grounds() returns _ and db.grounds() returns now {
    every loss: Loss { not would_suffer(db.crew(loss.crew_id), loss, now) }
  } by {
    if (old db).grounds() returns was and db.grounds() returns left {
      prove every loss: Loss { not would_suffer(db.crew(loss.crew_id), loss, left) } by {
        if db.crew(loss.crew_id) is some(crew)
            and crew.jobs.first_where(it => it.work == loss.work and it.plan is :routed(_))
              is some(job)
            and job.plan is :routed(route) {
          outlasts_other_gate(route, crew.job_in(job.work), id, was, left)
        }
      }
    }
  }

  // A job that was already unreachable may now have another reason.
  effects = rerouting.replan_all(edit db, tx, staff)
  activity.record(edit db, edit tx, "deleted the gate {gate.name}", effects)
}

fn details_of(gate: Gate) -> GateDetails {
  GateDetails { name: gate.name, from: gate.from, to: gate.to, is_one_way: gate.is_one_way }
}

fn checked_gate(grounds: Grounds, id: GateId, details: GateDetails) -> Gate {
  GateDetails { name, from, to, is_one_way } = details
  check_zone_exists(grounds, from, field: "from")
  check_zone_exists(grounds, to, field: "to")
  if from == to {
    fail calls.invalid("A gate has to join two different zones.", field: "to")
  }

  others = grounds.gates.keys().filter(other => other != id).map(other => grounds.gate(other).name)
  unique = unique_name(name, others, "gate", saved: grounds.gates.get(id)?.name)
  var gate = Gate { name: unique, from, to, is_one_way }

  // Editing a gate doesn't open it.
  if grounds.gates.get(id) is some(saved) {
    (gate.is_closed, gate.switch_count) = (saved.is_closed, saved.switch_count)
  }

  gate
}
