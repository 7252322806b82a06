import calls { Edit }
import test_tabs { css }
import server/scenarios { TestClient }
import ./crews { CrewDetails }
import ./festival { ShownCrew }
import ./grounds { Name }
import ./main { play }
import ./people { invited }
import ./sample { crew_named, gate_named, sample_festival }

pub fn look_at(organizer: TestClient, gate: Str) -> Seen<Decision> {
  barrier: Barrier = :gate(gate_named(organizer, gate).id)
  Seen.of(organizer.send(Server.closures.forecast(barrier))?.decision else panic("it exists"))
}

pub fn switch_gate(organizer: TestClient, gate: Str) {
  _ = organizer.send(Server.closures.switch(look_at(organizer, gate)))
}

fn edit_crew(organizer: TestClient, crew: Str, name: Name, work: ZoneId) {
  ShownCrew { id, details, .. } = crew_named(organizer, crew)
  _ = organizer.send(Server.crews.update(id, Edit.of(details, CrewDetails {
    ..details,
    name,
    jobs: [work],
  })))
}

test "a gate isn't closed if that would cut off crews that the organizer wasn't shown"
    with scenarios {
  play(() => {
    (admin, (olu, _)) = (sample_festival(), invited("olu", :organizer))
    seen = look_at(admin, "Stage Door")
    expect seen.value.cuts_off == [crew_named(admin, "Stagehands").id]
    seen_ramp = look_at(admin, "Truck Ramp")
    expect seen_ramp.value.cuts_off.is_empty()

    switch_gate(olu, "Goods In")
    switch_gate(olu, "North Path")
    expect admin.send(Server.closures.switch(seen_ramp)) fails e
      and e.message.contains("other crews would be cut off")
    expect not gate_named(admin, "Truck Ramp").is_closed and crew_named(admin, "Medics").score == 12

    // The other closures don't change who depends on this one.
    _ = admin.send(Server.closures.switch(seen))
    expect crew_named(admin, "Stagehands").jobs[0].plan == :cut_off(:no_way_in)
  })
}

test "a gate isn't closed on a crew that has only the name of the one that was shown"
    with scenarios {
  play(() => {
    admin = sample_festival()
    seen = look_at(admin, "Stage Door")
    stagehands = crew_named(admin, "Stagehands")
    edit_crew(admin, "Stagehands", "Riggers", stagehands.details.start)
    edit_crew(admin, "Medics", "Stagehands", stagehands.details.jobs[0])
    expect admin.send(Server.closures.switch(seen)) fails e
      and e.message.contains("other crews would be cut off")
  })
}

test "renaming a crew doesn't hold up a closure that's known to cut it off" with scenarios {
  play(() => {
    admin = sample_festival()
    seen = look_at(admin, "Stage Door")
    edit_crew(admin, "Stagehands", "Riggers", crew_named(admin, "Stagehands").details.jobs[0])
    expect admin.send(Server.closures.switch(seen)).map(effect => effect.crew) == ["Riggers"]
  })
}

test "a press that arrives late doesn't undo a newer decision" with scenarios {
  play(() => {
    (admin, (olu, _)) = (sample_festival(), invited("olu", :organizer))
    late = look_at(admin, "Pit Steps")
    for is_closed in [true, false] {
      switch_gate(olu, "Pit Steps")
      expect admin.send(Server.closures.switch(late)) fails e
        and e.message.contains("Another organizer")
      expect gate_named(admin, "Pit Steps").is_closed == is_closed
    }
  })
}

// ## Through the page

test "an organizer sees who a closure cuts off, closes the gate and opens it again"
    with scenarios, test_tabs {
  play(() => {
    admin = sample_festival()
    tab = admin.open_tab("/map")
    tab.click("Gate Goods In")
    expect tab.is_visible("1 crew will be cut off.")
    expect tab.texts(css(".effects b"))
      == ["Coffee Cart", "Cash Runners", "Medics", "Noodle Bar", "Photographers"]
    expect tab.texts(css(".effects .badge"))
      == ["Cut off", "Rerouted", "Rerouted", "Rerouted", "Rerouted"]
    expect tab.texts(css(".effects small"))[1]
      == "Gains Backstage. Loses Loading Dock, Service Road, Food Court."
    expect not gate_named(admin, "Goods In").is_closed

    tab.click("Close gate")
    expect tab.is_visible("Goods In is closed. Cut off: Coffee Cart. 4 crews rerouted.")
    expect tab.texts(css(".gate.closed")) == ["Goods In", "Yard Gate"]
    expect tab.has_text(css("[aria-label='Zone Food Court']"), "1 crew cut off")
    expect crew_named(admin, "Noodle Bar").score == 13

    expect tab.is_visible("1 crew will be back on a route.")
    tab.click("Open gate")
    expect tab.is_visible("Goods In is open. 4 crews rerouted. 1 crew back on a route.")
    expect crew_named(admin, "Noodle Bar").score == 11
  })
}

test "putting a zone off limits reroutes those who cross it" with scenarios, test_tabs {
  play(() => {
    admin = sample_festival()
    tab = admin.open_tab("/zones")
    tab.click("Backstage")
    expect tab.is_visible("On 1 wristband") and tab.texts(css(".effects b")) == ["Stagehands"]
    tab.click("Make off limits")
    expect crew_named(admin, "Stagehands").jobs[0].plan == :cut_off(:no_way_in)

    tab.click("Zone Pyro Store")
    tab.click("Allow crews in")
    expect crew_named(admin, "Fireworks").score == 21
  })
}
