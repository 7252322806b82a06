// A crew with several jobs. The routes and scores here were worked out by hand.
import test_tabs { becomes_true, css }
import server/scenarios
import ./main { play }
import ./scenes {
  crew_member, crew_named, gates_of, hand_out, open_crew, sample_festival, set_jobs, status_of,
  switch_gate, switch_zone,
}
import ./take_backs
import ./wristbands

test "a medic sees one wristband, chooses each job, and is sent no other zone or gate"
    with scenarios, test_tabs {
  play(() => {
    admin = sample_festival()
    set_jobs(admin, "Medics", ["Main Stage", "Arena"])
    expect crew_named(admin, "Medics").score == 20
    expect open_crew(admin, "Medics").count(css(".order-offer")) == 0

    mo = crew_member(admin, "mo", "Medics")
    phone = mo.open_tab("/")
    expect phone.texts(css(".wristband .badge"))
      == ["Crew Camp", "Production Yard", "Backstage", "Main Stage", "Arena"]
    expect phone.texts(css("[role=tab]")) == ["Main Stage", "Arena"]
    expect gates_of(phone, "way-in") == ["Camp Gate", "Truck Ramp", "Stage Door"]
    expect gates_of(phone, "way-out") == ["Stage Door", "Truck Ramp", "Camp Gate"]
    expect phone.texts(css(".route-map :is(.name, .tag)"))
      == ["Crew Camp", "Start", "Backstage", "Main Stage", "Job", "Production Yard"]

    phone.click(css("[role=tab]", text: "Arena"))
    expect gates_of(phone, "way-in") == ["Camp Gate", "Truck Ramp", "Checkpoint"]
    expect gates_of(phone, "way-out") == ["Turnstile", "Camp Gate"]
    expect phone.texts(css(".route-map :is(.name, .tag)"))
      == ["Crew Camp", "Start", "Backstage", "Production Yard", "Arena", "Job"]

    pass = mo.send(Server.wristbands.mine()) else panic("in a crew")
    expect pass.zones.map(zone => Text(zone.name))
      == ["Crew Camp", "Backstage", "Main Stage", "Production Yard", "Arena"]
    expect pass.gates.map(gate => Text(gate.name))
      == ["Camp Gate", "Truck Ramp", "Stage Door", "Checkpoint", "Turnstile"]

    // With the chosen job gone, the screen is that of any crew with one.
    set_jobs(admin, "Medics", ["Main Stage"])
    expect becomes_true(2s, () => phone.count(css("[role=tab]")) == 0)
    expect gates_of(phone, "way-in") == ["Camp Gate", "Truck Ramp", "Stage Door"]
  })
}

test "a crew that loses one job is partly cut off, and swaps its wristband"
    with scenarios, test_tabs {
  play(() => {
    admin = sample_festival()
    set_jobs(admin, "Medics", ["Main Stage", "Arena"])
    hand_out(admin, "Medics")
    switch_gate(admin, "Stage Door")
    expect status_of(admin, "Medics") == ["To swap", "Partly cut off"]
    expect crew_named(admin, "Medics").score == 11
    expect admin.send(Server.take_backs.list()).is_empty()

    notice: List<Text> = [
      "Partly cut off",
      "Main Stage is unreachable. There's no way in from Crew Camp to Main Stage.",
    ]
    phone = crew_member(admin, "mo", "Medics").open_tab("/")
    expect phone.texts(css(".unreachable :is(h2, p)")) == notice
    expect phone.texts(css("[role=tab]")) == ["Main Stage Unreachable", "Arena"]
    expect gates_of(phone, "way-in") == ["Dock Gate", "Goods In", "Kitchen Gate", "Food Arch"]
    phone.click(css("[role=tab]:first-child"))
    expect phone.count(css(".way")) == 0 and phone.count(css(".route-map")) == 0

    tab = open_crew(admin, "Medics")
    expect tab.texts(css(".unreachable :is(h2, p)")) == notice
    expect tab.has_text(
      css(".hand-out"),
      "Gains Loading Dock, Service Road, Food Court. Loses Backstage, Main Stage.",
    )
    expect tab.is_visible("To reach Main Stage") and tab.texts(css(".remedies a")) == ["Stage Door"]

    tab.visit("/map")
    expect tab.is_visible("1 crew is partly cut off.")
      and tab.texts(css(".stats dd")) == ["6", "2", "2"]
    expect tab.texts(css("[aria-label='Route of Medics'] .badge"))
      == ["Partly cut off", "To swap", "Score 11"]
    expect tab.texts(css("[aria-label='Zone Main Stage'] .tag")) == ["2 jobs unreachable"]
    tab.click("Zone Main Stage")
    expect tab.texts(css(".strays :is(b, .badge)")) == ["Medics", "To swap"]

    switch_gate(admin, "Stage Door")
    expect status_of(admin, "Medics") == ["Handed out"]
  })
}

test "a crew is only cut off, and listed to take back, once it loses its last job"
    with scenarios, test_tabs {
  play(() => {
    admin = sample_festival()
    before = crew_named(admin, "Coffee Cart")
    set_jobs(admin, "Coffee Cart", ["Food Court", "Production Yard"])
    expect crew_named(admin, "Coffee Cart").wristband == before.wristband
    expect crew_named(admin, "Coffee Cart").score == 11

    hand_out(admin, "Coffee Cart")
    switch_gate(admin, "Goods In")
    expect status_of(admin, "Coffee Cart") == ["To swap", "Partly cut off"]
    tab = open_crew(admin, "Coffee Cart")
    expect tab.texts(css(".wristband .badge")) == ["Loading Dock", "Crew Camp", "Production Yard"]
    expect tab.has_text(css("hgroup"), "Works in Food Court, Production Yard")
      and tab.has_text(css("hgroup"), "Total score 6")

    tab.visit("/map")
    tab.click("Gate Dock Gate")
    expect tab.texts(css(".effects li:first-child > *"))
      == ["Coffee Cart", "Cut off", "Job lost: Production Yard"]
    tab.click("Close gate")
    expect status_of(admin, "Coffee Cart") == ["Cut off"]
    [entry] = admin.send(Server.take_backs.list()) else panic("there's one")
    expect entry.wearer == "Coffee Cart"
      and entry.zones.map(zone => zone.id) == before.wristband
      and entry.zones.size == 6

    phone = crew_member(admin, "mo", "Coffee Cart").open_tab("/")
    expect phone.texts(css(".unreachable :is(h2, b)"))
      == ["Cut off", "Food Court is unreachable.", "Production Yard is unreachable."]
    expect phone.count(css(".wristband")) == 0
      and phone.is_visible("Hand in your wristband to the organizers.")
  })
}

test "the organizers' map draws the route of the job that's chosen" with scenarios, test_tabs {
  play(() => {
    admin = sample_festival()
    set_jobs(admin, "Medics", ["Pyro Store", "Main Stage", "Arena"])
    tab = admin.open_tab("/map")
    tab.click("Route of Medics")
    expect tab.is_visible("Partly cut off. Pyro Store, where the crew works, is off limits.")
    expect tab.texts(css(".remedies a")) == ["Pyro Store"]
    expect tab.texts(css(".zone .tag")) == ["Start", "Job", "Job", "Unreachable"]
    expect tab.count(css(".lane.way-out")) == 3

    tab.click(css("[role=tab]", text: "Arena"))
    expect tab.count(css(".lane.way-out")) == 2
  })
}

test "a start that's off limits is given once as the reason for all of a crew's jobs"
    with scenarios, test_tabs {
  play(() => {
    admin = sample_festival()
    set_jobs(admin, "Medics", ["Main Stage", "Arena"])
    switch_zone(admin, "Crew Camp")
    tab = admin.open_tab("/map?crew={crew_named(admin, "Medics").id}")
    expect tab.texts(css("aside .alert"))
      == ["Cut off. Crew Camp, where the crew starts, is off limits."]
  })
}
