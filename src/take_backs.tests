import calls { Edit, Seen }
import tasks
import test_tabs { BrowserTab, css, wait }
import server/scenarios { kill, start, TestClient }
import ./account { signed_in }
import ./activity
import ./closures
import ./crews { CrewDetails }
import ./festival { ShownCrew }
import ./main { play }
import ./people
import ./scenes {
  change_it, crew_member, crew_named, crews_shown_as, delete_crew, forecast_for, hand_it_in,
  hand_out, id_of, invited, move_to, rename_zone, sample_festival, sample_with_wristbands,
  switch_gate, switch_zone, zone_named,
}
import ./wristbands

fn listed(organizer: TestClient) -> List<(Text, Reason)> {
  organizer.send(Server.take_backs.list()).map(it => (it.wearer, it.reason))
}

fn printed_zones(organizer: TestClient) -> List<List<Text>> {
  organizer.send(Server.take_backs.list()).map(it => it.zones.map(zone => zone.name))
}

fn look_at_entry(organizer: TestClient, wearer: Str) -> Seen<Listed> {
  entries = organizer.send(Server.take_backs.list())
  Seen.of(entries.first_where(it => it.wearer == wearer) else panic("not listed"))
}

const runners_zones: List<Text> = [
  "Production Yard", "Crew Camp", "Loading Dock", "Service Road", "Food Court", "Cash Office",
  "Arena",
]

test "a crew's wristband is listed for as long as it's cut off" with scenarios {
  play(() => {
    admin = sample_with_wristbands()
    expect listed(admin).is_empty()
    switch_zone(admin, "Cash Office")
    expect listed(admin) == [("Cash Runners", :cut_off)] and printed_zones(admin) == [runners_zones]
    switch_zone(admin, "Cash Office")
    expect listed(admin).is_empty() and crew_named(admin, "Cash Runners").band is :current

    switch_zone(admin, "Cash Office")
    switch_gate(admin, "Goods In")
    switch_zone(admin, "Cash Office")
    expect listed(admin) == [("Coffee Cart", :cut_off)]
    expect crew_named(admin, "Cash Runners").band is :out_of_date(_)
  })
}

test "nothing is listed for a crew that never had a wristband, or for its people" with scenarios {
  play(() => {
    admin = sample_festival()
    _ = (crew_member(admin, "mo", "Stagehands"), crew_member(admin, "kit", "Stagehands"))
    ShownCrew { id, details, .. } = crew_named(admin, "Stagehands")
    barred = CrewDetails { ..details, barred: [zone_named(admin, "Backstage").id] }
    _ = admin.send(Server.crews.update(id, Edit.of(details, barred)))
    expect listed(admin).is_empty()
    admin.send(Server.people.leave_crew(id_of(admin, "mo"), id))
    admin.send(Server.people.set_disabled(id_of(admin, "kit"), true))
    delete_crew(admin, "Stagehands")
    expect listed(admin).is_empty()
  })
}

// Returns the admin, and Mo.
fn after_three_have_gone() -> (TestClient, TestClient) {
  admin = sample_with_wristbands()
  mo = crew_member(admin, "mo", "Cash Runners")
  _ = (crew_member(admin, "kit", "Cash Runners"), crew_member(admin, "sam", "Fireworks"))
  move_to(admin, "mo", "Medics")
  admin.send(Server.people.set_disabled(id_of(admin, "kit"), true))
  admin.send(Server.people.leave_crew(id_of(admin, "sam"), crew_named(admin, "Fireworks").id))
  delete_crew(admin, "Cash Runners")
  (admin, mo)
}

test "those who leave, are disabled or are deleted are listed, for organizers only" with scenarios {
  play(() => {
    (admin, mo) = after_three_have_gone()
    kill()
    start([])
    expect listed(admin)
      == [("mo", :left_crew), ("kit", :disabled), ("Cash Runners", :crew_deleted)]
    expect printed_zones(admin) == [runners_zones, runners_zones, runners_zones]
    expect mo.send(Server.wristbands.mine())?.crew == crew_named(admin, "Medics")
    expect mo.send(Server.take_backs.list()) fails e and e.kind is :forbidden

    first = look_at_entry(admin, "mo")
    expect mo.send(Server.take_backs.mark(first)) fails e and e.kind is :forbidden
    admin.send(Server.take_backs.mark(first))
    expect listed(admin) == [("kit", :disabled), ("Cash Runners", :crew_deleted)]
    expect admin.send(Server.take_backs.mark(first)) fails e and e.message.contains("or gone")

    latest = copy admin.send(Server.activity.newest(none)).entries[0].id
    admin.send(Server.festival.clear(Seen.of(latest)))
    expect listed(admin).is_empty()
  })
}

// What's done to someone who has been invited into the Cash Runners.
table Move                | entries: Int {
  removed                 | 1
  moved                   | 1
  added_again             | 0
  removed_from_other_crew | 0
  invited_to_no_crew      | 1
  invited_to_other_crew   | 1
  invited_to_same_crew    | 0
  withdrawn               | 1
  disabled                | 1
  enabled                 | 0
  promoted                | 0
}

test "each way of leaving makes one entry, and no second one for someone who is disabled"
    with scenarios {
  (move, is_disabled) = (each(Move.all), each(false, true))
  play(() => {
    admin = sample_with_wristbands()
    (runners, medics) = (crew_named(admin, "Cash Runners").id, crew_named(admin, "Medics").id)
    admin.send(Server.people.invite("mo", "mo@example.com", :crew, runners))
    id = id_of(admin, "mo")
    if is_disabled { admin.send(Server.people.set_disabled(id, true)) }
    reply = admin.post_call(match move {
      :removed => Server.people.leave_crew(id, runners)
      :moved => Server.people.join_crew(id, medics)
      :added_again => Server.people.join_crew(id, runners)
      :removed_from_other_crew => Server.people.leave_crew(id, medics)
      :invited_to_no_crew => Server.people.invite("mo", "mo@example.com", :crew, none)
      :invited_to_other_crew => Server.people.invite("mo", "mo@example.com", :crew, medics)
      :invited_to_same_crew => Server.people.invite("mo", "mo@example.com", :crew, runners)
      :withdrawn => Server.people.withdraw(id)
      :disabled => Server.people.set_disabled(id, true)
      :enabled => Server.people.set_disabled(id, false)
      :promoted => Server.people.set_role(id, :organizer)
    })

    // An address that's disabled can't be invited.
    is_refused = is_disabled and move.name.starts_with("invited")
    expect (reply.status() == 200) == (not is_refused)
    reason: Reason = if is_disabled or move is :disabled { :disabled } else { :left_crew }
    entries = if is_disabled { 1 } else { move.entries }
    expect listed(admin) == List.filled(entries, (Text("mo"), reason))
    expect printed_zones(admin) == List.filled(entries, runners_zones)
  })
}

test "an entry keeps the wristband that was worn, whatever happens later" with scenarios {
  play(() => {
    admin = sample_with_wristbands()
    _ = crew_member(admin, "mo", "Cash Runners")
    (mo, runners) = (id_of(admin, "mo"), crew_named(admin, "Cash Runners").id)
    switch_gate(admin, "Goods In")
    admin.send(Server.people.leave_crew(mo, runners))
    before = admin.send(Server.take_backs.list())
    expect printed_zones(admin)[1] == runners_zones

    admin.send(Server.people.join_crew(mo, runners))
    rename_zone(admin, "Cash Office", "Vault")
    hand_out(admin, "Cash Runners")
    expect admin.send(Server.take_backs.list()) == before
  })
}

// ## Marking

test "a crew whose wristband was taken back collects a new one, which a late press leaves alone"
    with scenarios {
  play(() => {
    (admin, (olu, _)) = (sample_with_wristbands(), invited("olu", :organizer))
    switch_zone(admin, "Cash Office")
    late = look_at_entry(olu, "Cash Runners")
    admin.send(Server.take_backs.mark(look_at_entry(admin, "Cash Runners")))
    expect listed(admin).is_empty()
    expect admin.send(Server.take_backs.strays(zone_named(admin, "Cash Office").id)).is_empty()
    line = copy admin.send(Server.activity.newest(none)).entries[0]
    expect "{line.who} {line.what}" == "Admin marked the wristband of Cash Runners as taken back"

    switch_zone(admin, "Cash Office")
    expect crew_named(admin, "Cash Runners").band is :not_handed_out
    hand_out(admin, "Cash Runners")
    expect olu.send(Server.take_backs.mark(late)) fails e and e.message.contains("or gone")
    expect crew_named(admin, "Cash Runners").band is :current

    // This entry reads just as the first did, but it's for another wristband.
    switch_zone(admin, "Cash Office")
    expect olu.send(Server.take_backs.mark(late)) fails e and e.message.contains("or gone")
    expect listed(admin) == [("Cash Runners", :cut_off)]
  })
}

// One organizer marks the Cash Runners' entry, while a rival does one of these. An ending says
// whether the mark and the rival's change were accepted, and how many entries are then listed.
type Ending = (Bool, Bool, Int)

table Rival  | mark_first: Ending | rival_first: Ending {
  marks_it   | (true, false, 0)   | (false, true, 0)
  reopens    | (true, true, 0)    | (false, true, 0)
  deletes    | (true, true, 0)    | (false, true, 1)
  renames    | (true, true, 0)    | (false, true, 1)
  removes_mo | (true, true, 0)    | (true, true, 1)
}

type Order = mark_first | rival_first | at_once

test "marking and another organizer's change end as if one had come first" with scenarios {
  (rival, order) = (each(Rival.all), each(Order.all))
  play(() => {
    (admin, (olu, _), (_, mo)) = (sample_festival(), invited("olu", :organizer), invited("mo"))
    ShownCrew { id, details, .. } = crew_named(admin, "Cash Runners")
    admin.send(Server.people.join_crew(mo, id))
    hand_out(admin, "Cash Runners")
    switch_zone(admin, "Cash Office")
    seen = look_at_entry(admin, "Cash Runners")
    opening = forecast_for(olu, :zone(details.jobs[0]))
    renaming = Edit.of(details, CrewDetails { ..details, name: "Couriers" })
    marking = admin.new_call(Server.take_backs.mark(seen))
    other = match rival {
      :marks_it => olu.new_call(Server.take_backs.mark(seen))
      :reopens => olu.new_call(Server.closures.switch(Seen.of(opening.decision)))
      :deletes => olu.new_call(Server.crews.delete(id, Seen.of(details)))
      :renames => olu.new_call(Server.crews.update(id, renaming))
      :removes_mo => olu.new_call(Server.people.leave_crew(mo, id))
    }

    (marked, changed) = match order {
      :mark_first => (marking.send(), other.send())
      :rival_first => {
        first = other.send()
        (marking.send(), first)
      }
      :at_once => simulate(only: [], () => tasks.all(() => marking.send(), () => other.send()))
    }

    expect marked.status() is 200 | 400 and changed.status() is 200 | 400
    ending = (marked.status() == 200, changed.status() == 200, Int(listed(admin).size))
    expect (ending == rival.mark_first and order is not :rival_first)
      or (ending == rival.rival_first and order is not :mark_first)
  })
}

// ## Through the page

test "a cut-off crew is told to hand in its wristband, and the desk takes it back"
    with scenarios, test_tabs {
  play(() => {
    admin = sample_with_wristbands()
    phone = crew_member(admin, "mo", "Cash Runners").open_tab("/")
    (map, desk) = (admin.open_tab("/map"), admin.open_tab("/crews"))
    expect map.texts(css(".take-back .badge")) == ["0"] and phone.count(css(".alert")) == 0

    switch_zone(admin, "Cash Office")
    wait(5s)
    expect phone.texts(css(".alert")) == ["Hand in your wristband to the organizers."]
    expect map.texts(css(".take-back .badge")) == ["1"]
    expect desk.texts(css(".take-back .badge")) == ["1"]
    desk.click("Cash Runners")
    desk.click("See those to take back")
    expect desk.texts(css("tbody td"))[..2] == ["Cash Runners", "Cut off"]
    expect desk.texts(css("tbody .badge")) == runners_zones

    desk.click("Mark as taken back: Cash Runners")
    wait(5s)
    expect desk.is_visible("There are none to take back.") and phone.count(css(".alert")) == 0
    expect map.texts(css(".take-back .badge")) == ["0"]
    expect named_in_panel(admin, "Cash Office").is_empty()

    switch_zone(admin, "Cash Office")
    expect crews_shown_as(admin, "To collect") == ["Cash Runners"]
  })
}

test "the table says whose each wristband is and why, and a press marks just one"
    with scenarios, test_tabs {
  play(() => {
    (admin, _) = after_three_have_gone()
    rename_zone(admin, "Cash Office", "Vault")
    tab = admin.open_tab("/map")
    expect tab.texts(css(".take-back .badge")) == ["3"]
    tab.click(css(".take-back"))
    expect tab.texts(css("tbody td:nth-child(1)")) == ["Cash Runners", "kit", "mo"]
    expect tab.texts(css("tbody td:nth-child(2)"))
      == ["Crew deleted", "Disabled while in Cash Runners", "Left Cash Runners"]
    expect tab.texts(css("tbody .badge")) == runners_zones + runners_zones + runners_zones

    tab.double_click("Mark as taken back: kit")
    expect tab.texts(css("tbody td:nth-child(1)")) == ["Cash Runners", "mo"]
  })
}

table Loss | whose: Str {
  cut_off  | "Cash Runners"
  deleted  | "Cash Runners"
  removed  | "mo"
  disabled | "mo"
}

test "a zone's panel names whoever is left with a wristband for it" with scenarios, test_tabs {
  loss = each(Loss.all)
  play(() => {
    admin = sample_with_wristbands()
    _ = crew_member(admin, "mo", "Cash Runners")
    (mo, runners) = (id_of(admin, "mo"), crew_named(admin, "Cash Runners").id)
    match loss {
      :cut_off => switch_zone(admin, "Cash Office")
      :deleted => delete_crew(admin, "Cash Runners")
      :removed => admin.send(Server.people.leave_crew(mo, runners))
      :disabled => admin.send(Server.people.set_disabled(mo, true))
    }

    tab = admin.open_tab("/map?zone={zone_named(admin, "Cash Office").id}")
    expect not tab.is_visible("On 0 wristbands")
    expect tab.texts(css(".strays b")) == [loss.whose]
  })
}

fn named_in_panel(organizer: TestClient, zone: Str) -> List<Text> {
  tab = organizer.open_tab("/map?zone={zone_named(organizer, zone).id}")
  names = tab.texts(css(".strays b"))
  tab.close()
  names
}

test "a zone's panel names the crews whose swap would lose it, until they've swapped"
    with scenarios, test_tabs {
  play(() => {
    admin = sample_with_wristbands()
    tab = admin.open_tab("/map?zone={zone_named(admin, "Service Road").id}")
    expect tab.is_visible("On 5 wristbands") and tab.count(css(".strays")) == 0

    switch_gate(admin, "Goods In")
    wait(5s)
    expect listed(admin) == [("Coffee Cart", :cut_off)]
    expect crews_shown_as(admin, "To swap")
      == ["Cash Runners", "Medics", "Noodle Bar", "Photographers"]
    expect tab.texts(css(".strays b"))
      == ["Cash Runners", "Coffee Cart", "Medics", "Noodle Bar", "Photographers"]
    expect tab.texts(css(".strays .badge"))
      == ["To swap", "To take back", "To swap", "To swap", "To swap"]
    expect tab.is_visible("On 5 wristbands")

    // The four who have to swap keep the Arena.
    expect named_in_panel(admin, "Arena") == ["Coffee Cart"]

    hand_out(admin, "Medics")
    wait(5s)
    expect tab.texts(css(".strays b"))
      == ["Cash Runners", "Coffee Cart", "Noodle Bar", "Photographers"]
  })
}

test "a zone's panel names those who wear it under an old name, or wear the name that it has taken"
    with scenarios, test_tabs {
  play(() => {
    admin = sample_with_wristbands()
    delete_crew(admin, "Photographers")
    rename_zone(admin, "Arena", "Main Field")
    expect named_in_panel(admin, "Main Field") == ["Photographers"]
    expect named_in_panel(admin, "Cash Office").is_empty()

    // The Cash Runners wear that name too, but they work there.
    rename_zone(admin, "Cash Office", "ARENA")
    expect named_in_panel(admin, "ARENA")
      == ["Coffee Cart", "Medics", "Noodle Bar", "Photographers"]
  })
}

// ## Telling people of their old wristbands

fn notices(phone: BrowserTab) -> List<Text> {
  wait(2s)
  phone.texts(css(".alert"))
}

test "someone who is moved or removed is told to hand in their wristband, until each is marked"
    with scenarios, test_tabs {
  play(() => {
    admin = sample_with_wristbands()
    mo = crew_member(admin, "mo", "Medics")
    (phone, kit) = (mo.open_tab("/"), crew_member(admin, "kit", "Medics").open_tab("/"))
    sam = crew_member(admin, "sam", "Fireworks").open_tab("/")

    move_to(admin, "mo", "Stagehands")
    expect notices(phone) == [change_it] and notices(kit).is_empty()
    expect phone.texts(css(".wristband strong")) == ["Stagehands"]
    expect not phone.screen().contains("Medics")
    expect mo.send(Server.take_backs.list()) fails e and e.kind is :forbidden

    move_to(admin, "sam", "Stagehands")
    expect notices(sam).is_empty()

    admin.send(Server.people.leave_crew(id_of(admin, "mo"), crew_named(admin, "Stagehands").id))
    expect listed(admin) == [("mo", :left_crew), ("mo", :left_crew)]
    for _ in 0..2 {
      expect notices(phone) == [hand_it_in] and phone.count(css(".wristband")) == 0
      expect mo.send(Server.take_backs.list()) fails e and e.kind is :forbidden
      admin.send(Server.take_backs.mark(look_at_entry(admin, "mo")))
    }

    expect notices(phone).is_empty()
    expect mo.send(Server.take_backs.list()) fails e and e.kind is :forbidden
  })
}

test "a deleted crew's people are told to hand in their wristbands, until its entry is marked"
    with scenarios, test_tabs {
  play(() => {
    admin = sample_with_wristbands()
    phones = ["mo", "kit"].map(name => crew_member(admin, name, "Medics").open_tab("/"))
    delete_crew(admin, "Medics")
    expect listed(admin) == [("Medics", :crew_deleted)]
    expect phones.map(notices) == [[hand_it_in], [hand_it_in]]

    kill()
    start([])
    for phone in phones { phone.reload() }
    expect phones.map(notices) == [[hand_it_in], [hand_it_in]]

    move_to(admin, "kit", "Photographers")
    expect phones.map(notices) == [[hand_it_in], [change_it]]
    admin.send(Server.take_backs.mark(look_at_entry(admin, "Medics")))
    expect phones.all(phone => notices(phone).is_empty())
  })
}

test "someone with an old wristband is told to collect one just once, and only if one is shown"
    with scenarios, test_tabs {
  (crew, notice) = each(("Stagehands", change_it), ("Fireworks", hand_it_in))
  play(() => {
    admin = sample_festival()
    hand_out(admin, "Medics")
    phone = crew_member(admin, "mo", "Medics").open_tab("/")
    move_to(admin, "mo", crew)
    expect notices(phone) == [notice]
  })
}

test "someone who is disabled and then enabled is told to change their wristband"
    with scenarios, test_tabs {
  play(() => {
    admin = sample_with_wristbands()
    _ = crew_member(admin, "mo", "Medics")
    for is_disabled in [true, false] {
      admin.send(Server.people.set_disabled(id_of(admin, "mo"), is_disabled))
    }

    expect notices(signed_in("mo").open_tab("/")) == [change_it]
  })
}

test "a crew member's screen is sent nothing when anyone else's entry comes or goes"
    with scenarios, test_tabs {
  is_listed = each(false, true)
  play(() => {
    admin = sample_with_wristbands()
    phone = crew_member(admin, "mo", if is_listed { "Noodle Bar" } else { "Medics" }).open_tab("/")
    _ = crew_member(admin, "kit", "Medics")
    move_to(admin, "mo", "Medics")
    expect notices(phone) == if is_listed { [change_it] } else { [] }
    before = phone.received_text()

    move_to(admin, "kit", "Stagehands")
    delete_crew(admin, "Stagehands")
    admin.send(Server.take_backs.mark(look_at_entry(admin, "Stagehands")))
    wait(5s)
    expect phone.received_text() == before
  })
}

test "the notice of an old wristband is shown along with the crew's own" with scenarios, test_tabs {
  play(() => {
    admin = sample_with_wristbands()
    phone = crew_member(admin, "mo", "Medics").open_tab("/")
    move_to(admin, "mo", "Stagehands")
    switch_gate(admin, "Truck Ramp")
    expect notices(phone) == [
      change_it,
      "Your route has changed, so swap your wristband for this one. "
        + "Gains Service Road, Food Court, Arena.",
    ]

    switch_gate(admin, "Stage Door")
    expect notices(phone) == [hand_it_in, "Hand in your wristband to the organizers."]
    expect phone.count(css(".wristband")) == 0
  })
}

test "an organizer who leaves a crew is listed, and gets no notice until they're made crew"
    with scenarios, test_tabs {
  play(() => {
    (admin, (olu, id)) = (sample_with_wristbands(), invited("olu", :organizer))
    move_to(admin, "olu", "Medics")
    admin.send(Server.people.leave_crew(id, crew_named(admin, "Medics").id))
    tab = olu.open_tab("/")
    expect tab.address() == "/map" and not tab.screen().contains("old wristband")
    tab.click(css(".take-back"))
    expect tab.texts(css("tbody td"))[..2] == ["olu", "Left Medics"]

    admin.send(Server.people.set_role(id, :crew))
    expect notices(olu.open_tab("/")) == [hand_it_in]
  })
}
