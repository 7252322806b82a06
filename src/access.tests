import calls { Edit, Seen }
import test_tabs { css, wait }
import server/access_test { Customer }
import server/scenarios { anonymous, Reply, TestClient }
import server/two_worlds
import ../share/grounds { Name }
import ./account { joined, signed_in }
import ./closures
import ./crews { CrewDetails }
import ./festival { ShownCrew }
import ./gates { GateDetails }
import ./main { play }
import ./people
import ./plain_festival { small_festival }
import ./sample
import ./scenes {
  crew_member, crew_named, everything, gate_named, id_of, invited, look_at_band, look_at_gate,
  look_at_named_gates, sample_festival, sample_with_wristbands, switch_gate, zone_named,
}
import ./several_gates { GateSetting }
import ./take_backs { Listed }
import ./zones { ZoneDetails }

// This fails if a user can see or change what's another's, or use what's only for organizers. It
// finds each export by itself.
test "each route keeps users apart" with scenarios {
  set_time_limit(5m)
  access_test.run(play, set_up_users, [
    :shared("/_calls/account/join"),
    :shared("/_calls/reset/*"),
  ])
}

// `two_worlds` can't make up these calls by itself, so an outsider tries them in the scene.
fn try_edits(outsider: TestClient) {
  gate = GateDetails { name: "Hatch", from: 1, to: 2, is_one_way: false }
  zone = ZoneDetails { name: "Crew Camp", score: 0 }
  ticked = GateSetting { id: 7, is_closed: false, switch_count: 0 }
  entry = Listed { id: "1", wearer: "Medics", crew: "Medics", reason: :cut_off, zones: [] }
  _ = outsider.post_call(Server.gates.add(gate))
  _ = outsider.post_call(Server.gates.update(7, Seen.of([]), Edit.of(gate, gate)))
  _ = outsider.post_call(Server.gates.delete(7, Seen.of(gate)))
  _ = outsider.post_call(Server.several_gates.switch(Seen.of([ticked]), true, Seen.of([])))
  _ = outsider.post_call(Server.sample.load())
  _ = outsider.post_call(Server.zones.update(1, Edit.of(zone, zone)))
  _ = outsider.post_call(Server.take_backs.mark(Seen.of(entry)))
  _ = outsider.post_call(Server.festival.clear(Seen.of("")))
}

// The test above lets a `:shared` route send anything. This one plays a scene twice, changing only
// a secret, and fails if any route then sends an outsider something different.
test "only organizers can tell what a member's email address is" with scenarios {
  set_time_limit(5m)
  two_worlds.run(play, worlds => {
    (admin, (bo, _)) = (signed_in("admin"), invited("bo"))
    try_edits(bo)
    _ = worlds.secretly_either(
      owner: admin,
      outsiders: [bo, anonymous()],
      () => admin.post_call(Server.people.invite("Ann", "ann@example.com", :crew)),
      () => admin.post_call(Server.people.invite("Ann", "amy@example.com", :crew)),
    )
  })
}

test "a crew can't tell where another crew works, or what its wristband is" with scenarios {
  set_time_limit(5m)
  two_worlds.run(play, worlds => {
    admin = sample_festival()
    (medic, stranger) = (crew_member(admin, "mo", "Medics"), invited("sam").0)
    ShownCrew { id, details, .. } = crew_named(admin, "Cash Runners")
    (here, there) = (zone_named(admin, "Arena").id, zone_named(admin, "Main Stage").id)
    for outsider in [copy medic, copy stranger, anonymous()] { try_edits(outsider) }
    _ = worlds.secretly_either(
      owner: admin,
      outsiders: [medic, stranger, anonymous()],
      () => admin.post_call(Server.crews.update(id, Edit.of(details, CrewDetails {
        ..details,
        jobs: [here],
      }))),
      () => admin.post_call(Server.crews.update(id, Edit.of(details, CrewDetails {
        ..details,
        jobs: [there],
      }))),
    )
  })
}

type Secret = barred | cut_off | handed_out | joined | added | deleted

fn make_secret(admin: TestClient, secret: Secret, crew: ShownCrew, person_id: Text) -> Reply {
  ShownCrew { id, details, wristband, .. } = crew

  // There's a way round the second zone of its route, and none round its job.
  bar = if secret is :barred { wristband[1] } else { details.jobs[0] }
  with_bar = Edit.of(details, CrewDetails { ..details, barred: [bar] })
  match secret {
    :barred | :cut_off => admin.post_call(Server.crews.update(id, with_bar))
    :handed_out => admin.post_call(Server.crews.hand_out(id, look_at_band(admin, wristband)))
    :joined => admin.post_call(Server.people.join_crew(person_id, id))
    :added => admin.post_call(Server.crews.add(CrewDetails { ..details, name: "Auditors" }))
    :deleted => admin.post_call(Server.crews.delete(id, Seen.of(details)))
  }
}

test "a crew can't tell another's bars, hand-out or people, or whether it exists" with scenarios {
  set_time_limit(5m)
  secret = each(Secret.all)
  two_worlds.run(play, worlds => {
    var festival = small_festival()
    admin = copy festival.admin
    [own, other] = copy admin.send(Server.festival.overview()).crews else panic("there are two")
    ((member, member_id), (stranger, _), (_, kit_id)) =
      (invited("mo"), invited("sam"), invited("kit"))
    festival.join(member_id, own.id)
    outsiders = [member, stranger, anonymous()]
    for outsider in outsiders {
      try_edits(outsider)
      _ = outsider.post_call(Server.crews.hand_out(other.id, look_at_band(admin, other.wristband)))
    }

    _ = worlds.secretly(
      owner: admin,
      outsiders: outsiders,
      () => make_secret(admin, secret, other, kit_id),
    )

    // Every crew is then planned again, which could carry the secret into another's row.
    festival.edit_zone(own.details.start, 1)
  })
}

test "a crew's id doesn't count the crews that were added before it" with scenarios {
  set_time_limit(5m)
  two_worlds.run(play, worlds => {
    (admin, (mo, mo_id)) = (signed_in("admin"), invited("mo"))
    camp = admin.send(Server.zones.add(ZoneDetails { name: "Camp", score: 1 }))
    details = CrewDetails { name: "Medics", start: camp, jobs: [camp] }
    try_edits(mo)
    _ = worlds.secretly(
      owner: admin,
      outsiders: [mo],
      () => admin.post_call(Server.crews.add(CrewDetails { ..details, name: "Auditors" })),
    )

    admin.send(Server.people.join_crew(mo_id, admin.send(Server.crews.add(details))))
  })
}

test "a crew's open screen is sent nothing when another crew changes" with scenarios, test_tabs {
  secret = each(Secret.all)
  play(() => {
    admin = sample_festival()
    (phone, (_, kit_id)) = (crew_member(admin, "mo", "Medics").open_tab("/"), invited("kit"))
    wait(2s)
    before = phone.received_text()
    expect make_secret(admin, secret, crew_named(admin, "Noodle Bar"), kit_id).status() == 200
    wait(5s)
    expect phone.received_text() == before

    switch_gate(admin, "Goods In")
    wait(5s)
    expect phone.received_text() != before
  })
}

// ## What each role may call

test "a crew member can't close a gate, switch crews or look at another, even as a former organizer"
    with scenarios {
  play(() => {
    (admin, (olu, olu_id)) = (sample_festival(), invited("olu", :organizer))
    (seen, medics) = (look_at_gate(olu, "Goods In"), crew_named(olu, "Medics"))
    admin.send(Server.people.set_role(olu_id, :crew))

    expect olu.send(Server.closures.switch(seen)) fails e and e.kind is :forbidden
    expect olu.send(Server.closures.forecast(seen.value.barrier)) fails e and e.kind is :forbidden
    expect olu.send(Server.people.join_crew(olu_id, medics.id)) fails e and e.kind is :forbidden
    expect olu.send(Server.festival.overview()) fails e and e.kind is :forbidden
    expect not gate_named(admin, "Goods In").is_closed
  })
}

test "a medic is refused both closing and opening several gates" with scenarios {
  is_closed = each(true, false)
  play(() => {
    admin = sample_with_wristbands()
    mo = crew_member(admin, "mo", "Medics")
    press = look_at_named_gates(admin, ["Pit Steps", "Yard Gate"], is_closed)
    before = everything(admin)
    expect press.post(mo).status() == 403 and press.post(anonymous()).status() == 401
    expect mo.send(Server.several_gates.forecast(press.ticked.map(it => it.id), is_closed)) fails e
      and e.kind is :forbidden
    expect everything(admin) == before
  })
}

test "a crew member who opens an organizer's address is refused" with scenarios, test_tabs {
  play(() => {
    admin = sample_festival()
    (mo, other) = (crew_member(admin, "mo", "Medics"), crew_named(admin, "Stagehands").id)
    tab = mo.open_tab(each("/map", "/gates", "/take-back", "/crews/{other}"))
    expect tab.texts(css("h1")) == ["Only organizers can see that."]
    expect not tab.received_text().contains("Stagehands")
  })
}

// List what a lower role may use after `except`, so that a route that's added later is refused too.
const only_for_admins = """
  /_calls/festival/clear /_calls/people/* except /_calls/people/list /_calls/people/invite /_calls/people/withdraw
  /_calls/people/set_disabled /_calls/people/join_crew /_calls/people/leave_crew
  """

// Before you add a query to this list, add it to src/privacy.stet.
const only_for_organizers = """
  /_calls/* except /_calls/account/my_name /_calls/account/is_staff /_calls/account/is_admin /_calls/wristbands/mine
  /_calls/wristbands/has_old_one
  /_calls/account/join /_calls/account/sign_in /_calls/account/change_password /_calls/reset/send_link
  /_calls/reset/set_password /_calls/sign_out /_calls/session /_calls/live
  """

// This is called for each of two users, on one server. If the test can't make an export work, it
// prints a line to add here, and a release waits for that.
fn set_up_users(name: Str) -> Customer {
  (user, signed_out, admin) = (joined(name), joined("old-{name}"), signed_in("admin"))
  expect signed_out.post("/_calls/sign_out", "").status() == 204
  ((clerk, _), (leaver, leaver_id)) =
    (invited("clerk-{name}", :organizer), invited("left-{name}", :organizer))
  zone = admin.send(Server.zones.add(ZoneDetails { name: Name("Zone of {name}"), score: 1 }))
  crew = admin.send(Server.crews.add(CrewDetails {
    name: Name("Crew of {name}"),
    start: zone,
    jobs: [zone],
  }))

  // A gate that no route uses can be deleted, and someone who has left has a wristband to take
  // back.
  field = admin.send(Server.zones.add(ZoneDetails { name: Name("Field of {name}"), score: 1 }))
  gate = GateDetails { name: Name("Gate of {name}"), from: zone, to: field, is_one_way: false }
  _ = admin.send(Server.gates.add(gate))
  admin.send(Server.crews.hand_out(crew, look_at_band(admin, [zone])))
  admin.send(Server.people.join_crew(leaver_id, crew))
  admin.send(Server.people.leave_crew(leaver_id, crew))

  admin.send(Server.people.join_crew(id_of(admin, name), crew))
  Customer {
    people: [copy user],
    staff: [copy admin, copy clerk],  // They may see every user's data.
    staff_only: [
      "/_calls/people/*", "/_calls/zones/*", "/_calls/gates/*", "/_calls/crews/*",
      "/_calls/closures/*", "/_calls/activity/*", "/_calls/advice/*", "/_calls/sample/*",
      "/_calls/festival/*", "/_calls/take_backs/*", "/_calls/better_order/*",
      "/_calls/several_gates/*",
    ],
    refused: [
      (copy user, only_for_organizers),
      (signed_out, "/_calls/account/my_name"),
      (clerk, only_for_admins),
    ],
    leavers: [(leaver, admin.new_call(Server.people.set_disabled(leaver_id, true)))],
  }
}
