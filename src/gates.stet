// Adding, editing and deleting gates.
import calls
import server/backend { Staff, Tx }
import ./access
import ./grounds { Gate, GateId, Grounds, max_gates, Name, ZoneId }
import ./entries { check_zone_exists, unique_name }
import ./rerouting
import ./state { State }

pub data GateDetails { name: Name, from: ZoneId, to: ZoneId, is_one_way: Bool }

export mutation add(staff: Staff, edit db: State, edit tx: Tx, details: GateDetails) -> GateId {
  before = access.grounds(db, staff)
  if before.gates.size >= max_gates {
    fail calls.invalid("A festival can have up to {max_gates} gates.")
  }

  id = db.new_id()
  db.gates.insert(id, checked_gate(before, id, details))
  _ = rerouting.replan_all(edit db, tx, staff)
  id
}

fn checked_gate(grounds: Grounds, id: GateId, details: GateDetails) -> Gate {
  GateDetails { name, from, to, is_one_way } = details
  check_zone_exists(grounds, from, field: "from")
  check_zone_exists(grounds, to, field: "to")
  if from == to {
    fail calls.invalid("A gate has to join two different zones.", field: "to")
  }

  others = grounds.gates.keys().filter(other => other != id).map(other => grounds.gate(other).name)
  Gate { name: unique_name(name, others, "gate"), from, to, is_one_way }
}
