// A crew member's queries, which are the only exports about the festival that aren't for
// organizers. The file keeps its name because pages call them by it, as in `wristbands/mine`.
// printed_bands.stet is about the wristbands themselves.
import server/backend { User }
import ../share/grounds { GateId }
import ../share/jobs { is_needed, total_score, use_gate }
import ../share/route
import ./access
import ./festival { shown_crew, shown_gates, shown_zones, ShownCrew, ShownGate, ShownZone }
import ./state { State }

// A crew, with just the zones and gates that it needs to know of.
pub data Pass { crew: ShownCrew, zones: List<ShownZone>, gates: List<ShownGate> }

// This is none for someone who isn't in a crew.
export query mine(user: User, db: State) -> Pass? {
  // It's the caller's own crew, and its score is right for the whole site, though only part is
  // sent.
  claim if succeeds and result is some(pass) {
    db.memberships.row(user.id) == pass.crew.id
      and db.crew(pass.crew.id) is some(crew)
      and pass.crew.is_true_of(crew, db.grounds())
  }

  // Nobody who is in a crew goes without, and nobody is sent a route that's barred or too dear.
  claim if db.is_valid() and db.memberships.row(user.id) is some(id) {
    succeeds
      and result is some(pass)
      and db.crew(id) is some(crew)
      and pass.crew.jobs == crew.jobs
      and crew.has_best_plans(db.grounds())
  }

  // It names each zone on the wristband, and tells of no other zone or gate than the crew needs.
  claim if succeeds and result is some(pass) {
    (every id in pass.crew.wristband {
      if db.zones.row(id) is some(saved) {
        any zone in pass.zones { zone.id == id and zone.name == saved.name }
      }
    })
      and (every zone in pass.zones {
        pass.crew.wristband.has(zone.id)
          or zone.id == pass.crew.details.start
          or pass.crew.jobs.any(job => job.work == zone.id)
      })
      and every gate in pass.gates { use_gate(pass.crew.jobs, gate.id) }
  }

  // The directions leave out no gate, and call each by its own name.
  claim if succeeds and result is some(pass) {
    every id: GateId {
      if use_gate(pass.crew.jobs, id) and db.gates.row(id) is some(saved) {
        any gate in pass.gates {
          gate.id == id and gate.name == saved.name and gate.is_one_way == saved.is_one_way
        }
      }
    }
  }

  (id, crew) = try access.own_crew(db, user)
  grounds = access.grounds_known_to(db, crew)
  prove total_score(crew.jobs, grounds) == total_score(crew.jobs, db.grounds()) by {
    route.scores_the_same(zone => is_needed(crew.jobs, zone), grounds, db.grounds())
  }

  Pass {
    crew: shown_crew(id, crew, grounds),
    zones: shown_zones(grounds),
    gates: shown_gates(grounds),
  }
}

// This is all that a crew member learns of the list to take back.
export query has_old_one(user: User, db: State) -> Bool {
  claim succeeds and result == db.lists_wristband_of(user.id)

  db.take_backs.count_by(it => it.wearer, user.id) > 0
}
