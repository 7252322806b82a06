// The whole festival, as the organizers' screens show it.
import server/backend { Staff }
import ./access
import ./grounds { GateId, Grounds, Name, Score, ZoneId }
import ./state { State }

pub data ShownZone { key id: ZoneId, name: Name, score: Score, is_off_limits: Bool }

pub data ShownGate {
  key id: GateId,
  name: Name,
  from: ZoneId,
  to: ZoneId,
  is_one_way: Bool,
  is_closed: Bool,
}

pub data Overview { zones: List<ShownZone>, gates: List<ShownGate> }

export query overview(staff: Staff, db: State) -> Overview {
  grounds = access.grounds(db, staff)
  Overview { zones: shown_zones(grounds), gates: shown_gates(grounds) }
}

pub fn shown_zones(grounds: Grounds) -> List<ShownZone> {
  grounds.zones.map((id, zone) => {
    ShownZone { id, name: zone.name, score: zone.score, is_off_limits: zone.is_off_limits }
  })
}

pub fn shown_gates(grounds: Grounds) -> List<ShownGate> {
  grounds.gates.map((id, gate) => ShownGate {
    id,
    name: gate.name,
    from: gate.from,
    to: gate.to,
    is_one_way: gate.is_one_way,
    is_closed: gate.is_closed,
  })
}
