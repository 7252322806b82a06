// The whole festival, as the organizers' screens show it.
import calls { Seen }
import server/backend { Staff }
import ../share/grounds { GateId, Grounds, Name, Score, Spot, ZoneId }
import ../share/jobs { is_needed, PlannedJob, score_of, total_score }
import ./access
import ./crew { Crew, CrewId }
import ./crews { CrewDetails, details_of }
import ./names { as_read }
import ./printed_bands { band_status, BandStatus, has_just, has_names_of }
import ./roles
import ./several_gates { GateSetting, settings_of }
import ./state { State }

pub data ShownZone {
  key id: ZoneId,
  name: Name,
  name_as_read: Text,  // the same for any two names that are alike
  score: Score,
  spot: Spot,
  is_off_limits: Bool,
}

pub data ShownGate {
  key id: GateId,
  name: Name,
  from: ZoneId,
  to: ZoneId,
  is_one_way: Bool,
  is_closed: Bool,
}

// A crew that's cut off has no score, and nothing on its wristband.
pub data ShownCrew {
  key id: CrewId,
  details: CrewDetails,
  jobs: List<PlannedJob>,
  wristband: List<ZoneId>,
  band: BandStatus,
  score: Int?,
  planned_at: Moment,
}

// Whether these are the crew's own jobs and routes, with just the wristband and the score that
// follow from them.
pub spec fn ShownCrew.is_true_of(self, crew: Crew, grounds: Grounds) -> Bool {
  CrewDetails { name, start, jobs, barred } = @details
  is_same_crew = name == crew.name
    and start == crew.start
    and barred == crew.barred
    and jobs == crew.jobs.map(job => job.work)
    and @jobs == crew.jobs
  follows_routes = (every zone: ZoneId { @wristband.has(zone) == is_needed(crew.jobs, zone) })
    and @wristband.all_distinct(zone => zone)
    and if crew.is_cut_off() {
      @score is none
    } else {
      @score is some(score) and score == total_score(crew.jobs, grounds)
    }

  is_same_crew
    and follows_routes
    and (@band is :not_handed_out) == (crew.handed_out is none)
    and (@band is :to_take_back) == (crew.handed_out is not none and crew.is_cut_off())
    and (@band is :current)
      == (not crew.is_cut_off()
        and crew.handed_out is some(worn)
        and has_just(worn, @wristband)
        and has_names_of(worn, grounds))
}

// `settings` is apart from `gates`, since crews are sent those too.
pub data Overview {
  zones: List<ShownZone>,
  gates: List<ShownGate>,
  settings: List<GateSetting>,
  crews: List<ShownCrew>,
}

export query overview(staff: Staff, db: State) -> Overview {
  // Organizers are sent every crew, as it's saved.
  claim succeeds and every shown in result.crews {
    db.crew(shown.id) is some(crew) and shown.is_true_of(crew, db.grounds())
  }

  claim succeeds and every id: CrewId {
    db.crew(id) is none or any shown in result.crews { shown.id == id }
  }

  grounds = access.grounds(db, staff)
  crews = access.crews(db, staff).map((id, crew) => shown_crew(id, crew, grounds))
  settings = settings_of(grounds, grounds.gates.keys())
  Overview { zones: shown_zones(grounds), gates: shown_gates(grounds), settings, crews }
}

// Deletes everything but the accounts, as after trying the sample. `seen` is the id of the newest
// entry of activity, so that this can't wipe out a recorded change that the admin doesn't know of.
export mutation clear(staff: Staff, edit db: State, seen: Seen<Text>) {
  roles.check_at_least(staff.role, :admin)
  seen.check_unchanged(db.activity.all().reversed().limit(1).keys().first() else "")
  _ = db.memberships.remove_range(:all)
  _ = db.crews.remove_range(:all)
  _ = db.gates.remove_range(:all)
  _ = db.zones.remove_range(:all)
  _ = db.activity.remove_range(:all)
  _ = db.take_backs.remove_range(:all)
}

pub fn shown_crew(id: CrewId, crew: Crew, grounds: Grounds) -> ShownCrew {
  claim result.id == id and result.is_true_of(crew, grounds)

  ShownCrew {
    id,
    details: details_of(crew),
    jobs: crew.jobs,
    wristband: crew.wristband(),
    band: band_status(crew, grounds),
    score: if crew.is_cut_off() { none } else { score_of(crew.jobs, grounds) },
    planned_at: crew.planned_at,
  }
}

pub fn shown_zones(grounds: Grounds) -> List<ShownZone> {
  grounds.zones.map((id, zone) => {
    ShownZone {
      id,
      name: zone.name,
      name_as_read: as_read(zone.name),
      score: zone.score,
      spot: zone.spot,
      is_off_limits: zone.is_off_limits,
    }
  })
}

pub fn shown_gates(grounds: Grounds) -> List<ShownGate> {
  grounds.gates.map((id, gate) => ShownGate {
    id,
    name: gate.name,
    from: gate.from,
    to: gate.to,
    is_one_way: gate.is_one_way,
    is_closed: gate.is_closed,
  })
}
