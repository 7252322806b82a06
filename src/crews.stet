// Adding, editing and deleting crews, and handing out their wristbands.
import calls { Edit, Seen }
import server/backend { Staff, Tx }
import ./access
import ./activity
import ./crew { Crew, CrewId, has_just, has_names_of, max_crews, Printed }
import ./entries { as_read, check_zone_exists, unique_name }
import ./grounds { Grounds, Name, ZoneId }
import ./planner
import ./rerouting
import ./route { Job }
import ./state { State }
import ./take_backs

pub data CrewDetails { name: Name, start: ZoneId, work: ZoneId, barred: List<ZoneId> = [] }

pub fn details_of(crew: Crew) -> CrewDetails {
  CrewDetails {
    name: crew.name,
    start: crew.job.start,
    work: crew.job.work,
    barred: crew.job.barred,
  }
}

export mutation add(staff: Staff, edit db: State, edit tx: Tx, details: CrewDetails) -> CrewId {
  if db.crews.size() >= max_crews {
    fail calls.invalid("A festival can have up to {max_crews} crews.")
  }

  (id, grounds) = (tx.new_id(), access.grounds(db, staff))
  name = unique_name(details.name, other_names(db, staff, id), "crew")
  job = checked_job(grounds, details)
  db.put_crew(id, Crew { name, job, plan: planner.plan(grounds, job), planned_at: tx.now })
  activity.record(edit db, edit tx, "added the crew {name}")
  id
}

export mutation update(
  staff: Staff,
  edit db: State,
  edit tx: Tx,
  id: CrewId,
  change: Edit<CrewDetails>,
) -> CrewDetails {
  (saved, grounds) = (access.crew(db, staff, id), access.grounds(db, staff))
  details = change.over(details_of(saved))
  name = unique_name(details.name, other_names(db, staff, id), "crew")
  edited = Crew { ..saved, name, job: checked_job(grounds, details) }.replanned(grounds, tx.now)
  db.put_crew(id, edited)
  effects = [rerouting.effect_on(id, saved, edited, grounds)].filter_map(effect => effect)
  activity.record(edit db, edit tx, "edited the crew {name}", effects)
  details_of(edited)
}

export mutation delete(
  staff: Staff,
  edit db: State,
  edit tx: Tx,
  id: CrewId,
  seen: Seen<CrewDetails>,
) {
  crew = access.crew(db, staff, id)
  seen.check_unchanged(details_of(crew))
  db.crews.remove(id)
  take_backs.add_deleted_crew(edit db, edit tx, id, crew)
  activity.record(edit db, edit tx, "deleted the crew {crew.name}")
  for (person_id, crew_id) in db.memberships.all().to_list() {
    if crew_id == id { db.memberships.remove(person_id) }
  }
}

// What a steward makes of one zone on a wristband.
pub data SeenZone { id: ZoneId, name_as_read: Text }

// Records that the crew was given the wristband that the organizer saw.
export mutation hand_out(
  staff: Staff,
  edit db: State,
  edit tx: Tx,
  id: CrewId,
  seen: Seen<List<SeenZone>>,
) {
  claim if succeeds {
    db.crew(id) is some(saved)
      and saved.handed_out is some(worn)
      and as_seen(worn) == seen.value
      and saved.plan is :routed(_)
      and has_just(worn, saved.wristband())
      and has_names_of(worn, (old db).grounds())
  }

  crew = access.crew(db, staff, id)
  if crew.plan is :cut_off(_) {
    fail calls.invalid("{crew.name} is cut off, so it has no wristband.")
  }

  printed = crew.printed_wristband(access.grounds(db, staff))
  seen.check_unchanged(
    as_seen(printed),
    message: "This crew's wristband has just changed. Check the new one.",
  )
  db.put_crew(id, Crew { ..crew, handed_out: printed })
  activity.record(edit db, edit tx, "handed out the wristband of {crew.name}")
}

fn as_seen(wristband: [Printed]) -> List<SeenZone> {
  wristband.map(zone => SeenZone { id: zone.id, name_as_read: as_read(zone.name) })
}

fn other_names(db: State, staff: Staff, id: CrewId) -> List<Text> {
  var crews = access.crews(db, staff)
  _ = crews.swap_remove(id)
  crews.map((_, crew) => Text(crew.name))
}

fn checked_job(grounds: Grounds, details: CrewDetails) -> Job {
  claim if succeeds {
    grounds.zones.has(result.start) and grounds.zones.has(result.work)
  }

  // No bar is lost on the way from the form, or the routes would be right for the wrong job.
  claim if succeeds {
    result.start == details.start
      and result.work == details.work
      and every id: ZoneId { result.barred.has(id) == details.barred.has(id) }
  }

  CrewDetails { start, work, barred, .. } = details
  check_zone_exists(grounds, start, field: "start")
  check_zone_exists(grounds, work, field: "work")
  for id in barred { check_zone_exists(grounds, id, field: "barred") }

  // Taking them from the grounds leaves out any repeats.
  Job { start, work, barred: grounds.zones.keys().filter(id => barred.has(id)) }
}
