// Adding, editing and deleting crews, and handing out their wristbands.
import calls { Edit, Seen }
import server/backend { Staff, Tx }
import ../share/grounds { Grounds, Name, ZoneId }
import ./access
import ./activity
import ./crew { Crew, CrewId, max_crews, max_jobs }
import ./names { unique_name }
import ./printed_bands { as_seen, has_just, has_names_of, printed_wristband, SeenZone }
import ./rerouting
import ./state { State }
import ./take_backs
import ./zones { check_zone_exists }

// What an organizer enters. Here `jobs` is just the zone of each, as in `Crew.job_zones`, where
// `Crew.jobs` has their plans too. Pages send it by that name.
pub data CrewDetails { name: Name, start: ZoneId, jobs: List<ZoneId>, barred: List<ZoneId> = [] }

pub fn details_of(crew: Crew) -> CrewDetails {
  CrewDetails { name: crew.name, start: crew.start, jobs: crew.job_zones(), barred: crew.barred }
}

export mutation add(staff: Staff, edit db: State, edit tx: Tx, details: CrewDetails) -> CrewId {
  if db.crews.size() >= max_crews {
    fail calls.invalid("A festival can have up to {max_crews} crews.")
  }

  (id, grounds) = (tx.new_id(), access.grounds(db, staff))
  name = unique_name(details.name, other_names(db, staff, id), "crew")
  crew = Crew { name, start: details.start, barred: [], jobs: [], planned_at: tx.now }
  db.put_crew(id, as_entered(crew, details, grounds, tx.now))
  activity.record(edit db, edit tx, "added the crew {name}")
  id
}

export mutation update(
  staff: Staff,
  edit db: State,
  edit tx: Tx,
  id: CrewId,
  change: Edit<CrewDetails>,
) -> CrewDetails {
  (saved, grounds) = (access.crew(db, staff, id), access.grounds(db, staff))
  details = change.over(details_of(saved))
  name = unique_name(details.name, other_names(db, staff, id), "crew", saved: saved.name)
  edited = as_entered(Crew { ..saved, name }, details, grounds, tx.now)
  db.put_crew(id, edited)
  effects = [rerouting.effect_on(id, saved, edited, grounds)].filter_map(effect => effect)
  activity.record(edit db, edit tx, "edited the crew {name}", effects)
  details_of(edited)
}

export mutation delete(
  staff: Staff,
  edit db: State,
  edit tx: Tx,
  id: CrewId,
  seen: Seen<CrewDetails>,
) {
  crew = access.crew(db, staff, id)
  seen.check_unchanged(details_of(crew))
  db.crews.remove(id)
  people = db.memberships.all().keys().filter(person_id => db.memberships.get(person_id) == id)
  take_backs.add_deleted_crew(edit db, edit tx, id, crew, people)
  activity.record(edit db, edit tx, "deleted the crew {crew.name}")
  for person_id in people { db.memberships.remove(person_id) }
}

// Records that the crew was given the wristband that the organizer saw. It's in this file because
// pages call it as `crews/hand_out`, and printed_bands.stet does the comparing.
export mutation hand_out(
  staff: Staff,
  edit db: State,
  edit tx: Tx,
  id: CrewId,
  seen: Seen<List<SeenZone>>,
) {
  claim if succeeds {
    db.crew(id) is some(saved)
      and saved.handed_out is some(worn)
      and as_seen(worn) == seen.value
      and not saved.is_cut_off()
      and has_just(worn, saved.wristband())
      and has_names_of(worn, (old db).grounds())
  }

  claim if succeeds and (old db).is_valid() { db.is_valid() }

  crew = access.crew(db, staff, id)
  if crew.is_cut_off() {
    fail calls.invalid("{crew.name} is cut off, so it has no wristband.")
  }

  printed = printed_wristband(crew, access.grounds(db, staff))
  seen.check_unchanged(
    as_seen(printed),
    message: "This crew's wristband has just changed. Check the new one.",
  )
  db.put_crew(id, Crew { ..crew, handed_out: printed })
  activity.record(edit db, edit tx, "handed out the wristband of {crew.name}")
}

fn other_names(db: State, staff: Staff, id: CrewId) -> List<Text> {
  var crews = access.crews(db, staff)
  _ = crews.swap_remove(id)
  crews.map((_, crew) => Text(crew.name))
}

// Gives the crew the start, jobs and bars from the form, and plans it.
fn as_entered(crew: Crew, details: CrewDetails, grounds: Grounds, now: Moment) -> Crew {
  claim if succeeds {
    grounds.zones.has(result.start)
      and (every job in result.jobs { grounds.zones.has(job.work) })
      and result.has_best_plans(grounds)
  }

  // No job or bar is lost on the way from the form, or the routes would be right for the wrong
  // crew.
  claim if succeeds {
    result.start == details.start
      and result.job_zones() == details.jobs
      and every id: ZoneId { result.barred.has(id) == details.barred.has(id) }
  }

  CrewDetails { start, jobs, barred, .. } = details
  check_zone_exists(grounds, start, field: "start")
  check_jobs(grounds, jobs)
  for id in barred { check_zone_exists(grounds, id, field: "barred") }

  // Taking them from the grounds leaves out any repeats.
  Crew { ..crew, start, barred: grounds.zones.keys().filter(id => barred.has(id)) }.with_jobs(
    jobs, grounds, now,
  )
}

fn check_jobs(grounds: Grounds, job_zones: [ZoneId]) {
  claim if succeeds {
    every id in job_zones { grounds.zones.has(id) }
  }

  if job_zones.is_empty() or job_zones.size > max_jobs {
    fail calls.invalid("A crew has from 1 to {max_jobs} jobs.", field: "jobs")
  }

  for i, id in job_zones {
    check_zone_exists(grounds, id, field: "jobs")
    if job_zones[..i].has(id) {
      fail calls.invalid(
        "{grounds.zone(id).name} is listed twice. Each job is in a different zone.",
        field: "jobs",
      )
    }
  }
}
