// A festival to try the app on. It has a one-way loop for deliveries, a closed gate and a zone
// that's off limits, so that there's something to see.
import calls
import server/backend { Staff, Tx }
import ../share/grounds { Gate, Name, Score, Spot, Zone, ZoneId }
import ./activity
import ./crew { Crew }
import ./state { State }

pub table SampleZone | title: Str        | score: Score | x: Int | y: Int {
  camp               | "Crew Camp"       | 0            | 105    | 370
  parking            | "Artist Parking"  | 3            | 130    | 90
  village            | "Artist Village"  | 9            | 440    | 70
  backstage          | "Backstage"       | 7            | 740    | 130
  stage              | "Main Stage"      | 8            | 1080   | 80
  pit                | "Press Pit"       | 5            | 1090   | 300
  yard               | "Production Yard" | 4            | 420    | 350
  arena              | "Arena"           | 1            | 770    | 400
  pyro               | "Pyro Store"      | 10           | 1090   | 500
  dock               | "Loading Dock"    | 2            | 120    | 660
  road               | "Service Road"    | 3            | 430    | 640
  food               | "Food Court"      | 1            | 760    | 670
  cash               | "Cash Office"     | 10           | 1080   | 690
}

pub table SampleGate | title: Str      | from: SampleZone | to: SampleZone | is_one_way: Bool {
  camp_gate          | "Camp Gate"     | :camp            | :yard          | false
  dock_gate          | "Dock Gate"     | :camp            | :dock          | false
  north_path         | "North Path"    | :camp            | :parking       | false
  artists_door       | "Artists' Door" | :parking         | :village       | false
  green_room         | "Green Room"    | :village         | :backstage     | false
  ramp               | "Truck Ramp"    | :yard            | :backstage     | false
  stage_door         | "Stage Door"    | :backstage       | :stage         | false
  pit_steps          | "Pit Steps"     | :stage           | :pit           | true
  pit_gate           | "Pit Gate"      | :arena           | :pit           | false
  checkpoint         | "Checkpoint"    | :backstage       | :arena         | false
  turnstile          | "Turnstile"     | :arena           | :yard          | true
  pyro_hatch         | "Pyro Hatch"    | :arena           | :pyro          | false
  goods_in           | "Goods In"      | :dock            | :road          | true
  yard_gate          | "Yard Gate"     | :yard            | :road          | false
  kitchen_gate       | "Kitchen Gate"  | :road            | :food          | false
  food_arch          | "Food Arch"     | :food            | :arena         | false
  vault_door         | "Vault Door"    | :food            | :cash          | false
}

table SampleCrew | title: Str       | start: SampleZone | work: SampleZone {
  noodles        | "Noodle Bar"     | :camp             | :food
  coffee         | "Coffee Cart"    | :dock             | :food
  stagehands     | "Stagehands"     | :dock             | :stage
  liaison        | "Artist Liaison" | :parking          | :village
  photographers  | "Photographers"  | :camp             | :pit
  runners        | "Cash Runners"   | :yard             | :cash
  medics         | "Medics"         | :camp             | :arena
  fireworks      | "Fireworks"      | :dock             | :pyro
}

export mutation load(_: Staff, edit db: State, edit tx: Tx) {
  if db.zones.size() > 0 {
    fail calls.invalid("The sample is only for a festival with no zones yet.")
  }

  ids = add_zones(edit db)
  add_gates(edit db, ids)
  add_crews(edit db, edit tx, ids)
  activity.record(edit db, edit tx, "loaded the sample festival")
}

// Returns their ids, in the table's order.
fn add_zones(edit db: State) -> List<ZoneId> {
  claim every id in result { db.zones.row(id) is not none }

  var ids = List<ZoneId>()
  for zone in SampleZone.all {
    (id, spot) = (db.new_id(), Spot { x: zone.x, y: zone.y })
    db.zones.insert(id, Zone {
      name: Name(zone.title),
      score: zone.score,
      spot,
      is_off_limits: zone is :pyro,
    })

    ids.push(id)
  }

  ids
}

fn add_gates(edit db: State, ids: [ZoneId]) {
  proved require every id in ids { db.zones.row(id) is not none }
  claim if (old db).gates_have_zones() { db.gates_have_zones() }

  for gate in SampleGate.all {
    id = db.new_id()
    db.gates.insert(id, Gate {
      name: Name(gate.title),
      from: ids[Int(gate.from)],
      to: ids[Int(gate.to)],
      is_one_way: gate.is_one_way,
      is_closed: gate is :yard_gate,
    })
  }
}

fn add_crews(edit db: State, edit tx: Tx, ids: [ZoneId]) {
  proved require every id in ids { db.zones.row(id) is not none }
  claim if (old db).is_valid() { db.is_valid() }

  grounds = db.grounds()
  for crew in SampleCrew.all {
    invariant if (old db).is_valid() { db.is_valid() }

    barred: List<ZoneId> = if crew is :coffee { [ids[Int(SampleZone.backstage)]] } else { [] }
    (name, start) = (Name(crew.title), ids[Int(crew.start)])
    jobless = Crew { name, start, barred, jobs: [], planned_at: tx.now }
    db.put_crew(tx.new_id(), jobless.with_jobs([ids[Int(crew.work)]], grounds, tx.now))
  }
}
