// These tests break each rule in `State.rules` on purpose. The mutations never do, so nothing else
// would notice if a rule were weakened or removed.

const stage_door = Gate { name: "Stage Door", from: 1, to: 2, is_one_way: false }

fn band_on(db: State) -> Crew { band_with_jobs(db, [2]) }

fn band_with_jobs(db: State, job_zones: [ZoneId]) -> Crew {
  Crew { name: "Band", start: 1, barred: [], jobs: [], planned_at: Moment.epoch() }.with_jobs(
    job_zones,
    db.grounds(),
    Moment.epoch(),
  )
}

fn record(edit db: State, id: Text) {
  entry = Entry { at: Moment.epoch(), user_id: "bo", what: "closed a gate", effects: [] }
  db.activity.insert(id, for_organizers(entry))
}

// Returns whether the rules let Ann make this edit to a small festival.
fn is_allowed(role: Role, make_edit: fn(edit State)) -> Bool {
  is_allowed_after(_ => {}, role, make_edit)
}

fn is_allowed_after(set_up: fn(edit State), role: Role, make_edit: fn(edit State)) -> Bool {
  var before = State {}
  before.zones.insert(1, Zone { name: "Camp", score: 0 })
  before.zones.insert(2, Zone { name: "Stage", score: 8 })
  before.zones.insert(3, Zone { name: "Field", score: 1 })
  before.zones.insert(6, Zone { name: "Island", score: 1 })
  before.gates.insert(4, stage_door)
  before.gates.insert(5, Gate { ..stage_door, to: 3 })
  before.put_crew("band", band_on(before))
  record(edit before, "1")
  set_up(edit before)
  var after = copy before, tx = saved_state.fake_tx("ann", Moment.epoch(), role.rank())
  make_edit(edit after)
  saved_state.run_rules(before, after, edit tx)
  tx.broken_rule is none
}

fn is_only_for_organizers(make_edit: fn(edit State)) -> Bool {
  is_allowed(:organizer, make_edit) and not is_allowed(:crew, make_edit)
}

test "only organizers set someone else's name" {
  expect is_allowed(:crew, db => db.names.put("ann", "Ann"))
  expect is_only_for_organizers(db => db.names.put("bo", "Bo"))
}

test "only organizers change zones" {
  id = each(1, 9)
  expect is_only_for_organizers(db => db.zones.put(id, Zone { name: "Camp", score: 3 }))
  expect is_only_for_organizers(db => db.zones.remove(6))
}

test "only organizers change gates" {
  id = each(4, 9)
  expect is_only_for_organizers(db => db.gates.put(id, Gate { ..stage_door, name: "Ramp" }))
  expect is_only_for_organizers(db => db.gates.remove(5))
}

test "a gate joins zones that exist" {
  expect not is_allowed(:admin, db => db.gates.put(9, Gate { ..stage_door, to: 8 }))
  expect not is_allowed(:admin, db => db.zones.remove(3))
}

test "only organizers change crews" {
  expect is_only_for_organizers(db => db.put_crew("other", band_on(db)))
  expect is_only_for_organizers(db => db.crews.remove("band"))
}

test "a change can't leave a crew with a route that it may not take" {
  closed = Gate { ..stage_door, is_closed: true }
  expect not is_allowed(:admin, db => db.gates.put(4, closed))
  expect not is_allowed(:admin, db => db.gates.put(4, Gate { ..stage_door, is_one_way: true }))
  expect not is_allowed(:admin, db => db.zones.put(2, Zone {
    name: "Stage",
    score: 8,
    is_off_limits: true,
  }))

  expect is_allowed(:admin, db => {
    db.gates.put(4, closed)
    db.put_crew("band", band_on(db))
  })
}

test "a crew is only kept out of zones that exist" {
  expect is_allowed(:admin, db => db.put_crew("band", Crew { ..band_on(db), barred: [6] }))
  expect not is_allowed(:admin, db => db.put_crew("band", Crew { ..band_on(db), barred: [9] }))
  expect not is_allowed(:admin, db => {
    db.put_crew("band", Crew { ..band_on(db), barred: [6] })
    db.zones.remove(6)
  })
}

test "a crew that has a way isn't saved as cut off" {
  expect not is_allowed(:admin, db => db.put_crew("band", Crew {
    ..band_on(db),
    jobs: [PlannedJob { work: 2, plan: :cut_off(:no_way_in) }],
  }))
}

test "a later job's route is held to the same rules as the first's" {
  expect is_allowed(:admin, db => db.put_crew("band", band_with_jobs(db, [3, 2])))
  expect not is_allowed(:admin, db => {
    db.put_crew("band", band_with_jobs(db, [3, 2]))
    db.gates.put(4, Gate { ..stage_door, is_closed: true })
  })
}

test "a crew has one to five jobs, each in a different zone" {
  expect may_work_in([1, 2, 3, 6, 7])
  expect not may_work_in([]) and not may_work_in([2, 3, 2]) and not may_work_in([1, 2, 3, 6, 7, 8])
}

fn may_work_in(job_zones: [ZoneId]) -> Bool {
  is_allowed(:admin, db => {
    for id in 7..=8 { db.zones.insert(id, Zone { name: "Tent", score: 0 }) }
    db.put_crew("band", band_with_jobs(db, job_zones))
  })
}

// A release that starts on saved rows tests them all, as if they had just been added.
fn can_start_on(saved: State) -> Bool {
  var tx = saved_state.fake_tx("ann", Moment.epoch(), Role.admin.rank())
  saved_state.run_rules(State {}, saved, edit tx)
  tx.broken_rule is none
}

test "a release doesn't start on a route that another build left too dear" {
  var saved = State {}
  for id in 1..=4 { saved.zones.insert(id, Zone { name: "Zone", score: 1 }) }
  for id, (from, to) in [(1, 3), (3, 2), (1, 4), (4, 2)] {
    saved.gates.insert(5 + id, Gate { ..stage_door, from, to })
  }

  saved.zones.put(4, Zone { name: "Detour", score: 2 })
  saved.put_crew("band", band_on(saved))
  expect can_start_on(saved)

  // A route that only ties with the best is as good.
  saved.zones.put(4, Zone { name: "Detour", score: 1 })
  expect can_start_on(saved)

  saved.zones.put(4, Zone { name: "Detour", score: 0 })
  expect not can_start_on(saved)

  // The way by zone 3 adds nothing if it's an earlier job, and is too dear again if it's a later
  // one.
  saved.put_crew("band", band_with_jobs(saved, [3, 2]))
  expect can_start_on(saved)
  saved.put_crew("band", Crew {
    ..band_on(saved),
    jobs: band_with_jobs(saved, [3, 2]).jobs.reversed(),
  })

  expect not can_start_on(saved)
}

test "only organizers say who is in a crew, and that crew has to exist" {
  expect is_only_for_organizers(db => db.memberships.put("ann", "band"))
  expect not is_allowed(:admin, db => db.memberships.put("ann", "nobody"))
  expect not is_allowed(:admin, db => {
    db.memberships.put("ann", "band")
    db.crews.remove("band")
  })
}

test "only an admin clears the record" {
  expect is_allowed(:admin, db => db.activity.remove("1"))
  expect not is_allowed(:organizer, db => db.activity.remove("1"))
}

// ## Invitations

type Giver = working | disabled | demoted | unrecorded

test "an invitation as organizer is only saved with the working admin who gave that role" {
  (giver, by_app) = (each(Giver.all), members.allowed_by_app())
  var after = State {}, tx = saved_state.fake_tx("ann", Moment.epoch(), Role.admin.rank())
  eve = members.add_account(edit tx, "eve", members.no_password(), database).to_member().id
  bo = members.add_account(edit tx, "bo", members.no_password(), database).to_member().id
  saved_state.act_as(edit tx, eve)
  after.role_givers.put(eve, eve)  // With no password, she counts as invited too.
  members.set_role(edit tx, bo, Role.organizer.rank(), by_app, database)
  role: Role = if giver is :demoted { :organizer } else { :admin }
  members.set_role(edit tx, eve, role.rank(), by_app, database)
  if giver is :disabled { members.disable(edit tx, eve, by_app, database) }
  if giver is not :unrecorded { after.role_givers.put(bo, eve) }
  saved_state.run_rules(State {}, after, edit tx)
  expect (tx.broken_rule is none) == (giver is :working)
}

// ## Wristbands that are out

const worn: List<Printed> = [Printed { id: 1, name: "Camp" }, Printed { id: 2, name: "Stage" }]

fn hand_out(edit db: State) {
  db.put_crew("band", Crew { ..band_on(db), handed_out: worn })
}

fn list(edit db: State, wearer_id: Text, zones: [Printed], people: List<Text> = []) {
  entry = TakeBack { wearer_id, wearer: "Band", crew: "Band", reason: :crew_deleted, zones, people }
  db.take_backs.put("1", for_organizers(entry))
}

test "only organizers add to the list to take back" {
  expect is_only_for_organizers(db => list(edit db, "band", worn))
}

test "a crew that wears a wristband only goes if that very one is listed" {
  (wearer_id, zone_count) = (each("band", "other"), each(1, 2))
  expect not is_allowed_after(hand_out, :admin, db => db.crews.remove("band"))
  expect (wearer_id == "band" and zone_count == 2) == is_allowed_after(hand_out, :admin, db => {
    db.crews.remove("band")
    list(edit db, wearer_id, worn[..zone_count])
  })
}

test "a crew that has a route doesn't lose its wristband" {
  expect not is_allowed_after(hand_out, :admin, db => db.put_crew("band", band_on(db)))
}

test "someone only leaves a crew that wears a wristband if theirs is listed" {
  is_listed = each(true, false)
  var before = State {}, tx = saved_state.fake_tx("ann", Moment.epoch(), Role.organizer.rank())
  mo = members.add_account(edit tx, "mo", members.no_password(), database).to_member().id
  for id in 1..=2 { before.zones.insert(id, Zone { name: "Zone", score: 1 }) }
  hand_out(edit before)
  before.memberships.put(mo, "band")

  var after = copy before
  after.memberships.remove(mo)
  if is_listed { list(edit after, mo, worn) }
  saved_state.run_rules(before, after, edit tx)
  expect (tx.broken_rule is none) == is_listed
}

test "a deleted crew's entry has everyone who was in it" {
  is_named = each(true, false)
  var before = State {}, tx = saved_state.fake_tx("ann", Moment.epoch(), Role.organizer.rank())
  mo = members.add_account(edit tx, "mo", members.no_password(), database).to_member().id
  for id in 1..=2 { before.zones.insert(id, Zone { name: "Zone", score: 1 }) }
  hand_out(edit before)
  before.memberships.put(mo, "band")

  var after = copy before
  after.memberships.remove(mo)
  after.crews.remove("band")
  list(edit after, "band", worn, people: if is_named { [mo] } else { [] })
  saved_state.run_rules(before, after, edit tx)
  expect (tx.broken_rule is none) == is_named
}

test "an entry is never edited, and only goes with a line in the record" {
  expect not is_allowed_after(
    db => list(edit db, "band", worn),
    :admin,
    db => list(edit db, "band", []),
  )
  (role, is_recorded) = (each(Role.crew, Role.organizer), each(true, false))
  expect (role is :organizer and is_recorded)
    == is_allowed_after(db => list(edit db, "band", worn), role, db => {
      db.take_backs.remove("1")
      if is_recorded { record(edit db, "2") }
    })
}
