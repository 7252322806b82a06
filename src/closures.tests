import calls { Edit }
import test_tabs { css, wait }
import server/scenarios { TestClient }
import ../share/grounds { Name }
import ./crews { CrewDetails }
import ./festival { ShownCrew }
import ./gates { GateDetails }
import ./main { play }
import ./scenes {
  crew_named, gate_details, gate_named, invited, look_at_gate, sample_festival,
  sample_with_wristbands, set_jobs, switch_gate, zone_named,
}

fn edit_crew(organizer: TestClient, crew: Str, name: Name, work: ZoneId) {
  ShownCrew { id, details, .. } = crew_named(organizer, crew)
  _ = organizer.send(Server.crews.update(id, Edit.of(details, CrewDetails {
    ..details,
    name,
    jobs: [work],
  })))
}

test "a gate isn't closed if that would cut off crews that the organizer wasn't shown"
    with scenarios {
  play(() => {
    (admin, (olu, _)) = (sample_festival(), invited("olu", :organizer))
    seen = look_at_gate(admin, "Stage Door")
    expect seen.value.losses == [
      Loss {
        crew_id: crew_named(admin, "Stagehands").id,
        work: zone_named(admin, "Main Stage").id,
        cuts_crew_off: true,
      },
    ]
    seen_ramp = look_at_gate(admin, "Truck Ramp")
    expect seen_ramp.value.losses.is_empty()

    switch_gate(olu, "Goods In")
    switch_gate(olu, "North Path")
    expect admin.send(Server.closures.switch(seen_ramp)) fails e
      and e.message.contains("other crews would be cut off")
    expect not gate_named(admin, "Truck Ramp").is_closed and crew_named(admin, "Medics").score == 12

    // The other closures don't change who depends on this one.
    _ = admin.send(Server.closures.switch(seen))
    expect crew_named(admin, "Stagehands").jobs[0].plan == :cut_off(:no_way_in)
  })
}

test "a gate isn't closed on a crew that has only the name of the one that was shown"
    with scenarios {
  play(() => {
    admin = sample_festival()
    seen = look_at_gate(admin, "Stage Door")
    stagehands = crew_named(admin, "Stagehands")
    edit_crew(admin, "Stagehands", "Riggers", stagehands.details.start)
    edit_crew(admin, "Medics", "Stagehands", stagehands.details.jobs[0])
    expect admin.send(Server.closures.switch(seen)) fails e
      and e.message.contains("other crews would be cut off")
  })
}

test "renaming a crew doesn't hold up a closure that's known to cut it off" with scenarios {
  play(() => {
    admin = sample_festival()
    seen = look_at_gate(admin, "Stage Door")
    edit_crew(admin, "Stagehands", "Riggers", crew_named(admin, "Stagehands").details.jobs[0])
    expect admin.send(Server.closures.switch(seen)).map(effect => effect.crew) == ["Riggers"]
  })
}

test "a press that arrives late doesn't undo a newer decision" with scenarios {
  play(() => {
    (admin, (olu, _)) = (sample_festival(), invited("olu", :organizer))
    late = look_at_gate(admin, "Pit Steps")
    for is_closed in [true, false] {
      switch_gate(olu, "Pit Steps")
      expect admin.send(Server.closures.switch(late)) fails e
        and e.message.contains("Another organizer")
      expect gate_named(admin, "Pit Steps").is_closed == is_closed
    }
  })
}

// The Medics work in Main Stage and Arena when an organizer looks at the Stage Door, and then
// another gives them these jobs.
table Meanwhile    | jobs: Str                     | is_accepted: Bool {
  reordered        | "Arena,Main Stage"            | true
  safe_job_added   | "Main Stage,Arena,Food Court" | true
  lost_job_removed | "Arena"                       | false
  last_job_removed | "Main Stage"                  | false
}

test "a closure or an edit is refused if a crew would now lose other jobs, or all of them"
    with scenarios {
  (meanwhile, is_edit) = (each(Meanwhile.all), each(false, true))
  play(() => {
    admin = sample_festival()
    set_jobs(admin, "Medics", ["Main Stage", "Arena"])
    (door, pit_steps) = (gate_named(admin, "Stage Door"), gate_named(admin, "Pit Steps"))
    was = gate_details(door)
    moved = GateDetails { ..was, to: pit_steps.to }
    warning = admin.send(Server.gates.forecast(door.id, moved)) else panic("it can be saved")
    seen = look_at_gate(admin, "Stage Door")
    expect losses_in(warning) == seen.value.losses
    expect seen.value.losses.map(loss => loss.cuts_crew_off) == [true, false]

    set_jobs(admin, "Medics", meanwhile.jobs.split(',').list())
    reply = if is_edit {
      admin.post_call(
        Server.gates.update(door.id, Seen.of(losses_in(warning)), Edit.of(was, moved))
      )
    } else {
      admin.post_call(Server.closures.switch(seen))
    }

    expect reply.status() == if meanwhile.is_accepted { 200 } else { 400 }
    expect reply.contains("other jobs lost") == not meanwhile.is_accepted
    expect (gate_named(admin, "Stage Door") != door) == meanwhile.is_accepted
  })
}

test "reordering two jobs that would both be lost doesn't hold up a closure" with scenarios {
  play(() => {
    admin = sample_festival()
    set_jobs(admin, "Stagehands", ["Main Stage", "Backstage"])
    seen = look_at_gate(admin, "Dock Gate")
    set_jobs(admin, "Stagehands", ["Backstage", "Main Stage"])
    _ = admin.send(Server.closures.switch(seen))
    expect crew_named(admin, "Stagehands").score is none
  })
}

// ## Through the page

test "a zone isn't put off limits if the same crew would lose another job than was shown"
    with scenarios, test_tabs {
  has_screen_followed = each(false, true)
  play(() => {
    (admin, (olu, _)) = (sample_festival(), invited("olu", :organizer))
    tab = olu.open_tab("/map")
    tab.click("Zone Backstage")
    expect tab.texts(css(".effects :is(b, .jobs)")) == ["Stagehands", "Job lost: Main Stage"]

    if has_screen_followed {
      set_jobs(admin, "Stagehands", ["Main Stage", "Backstage"])
      wait(2s)
      tab.click("Make off limits")
    } else {
      tab.set_network(:late_request(1s), only: "/_calls/closures/switch")
      tab.click("Make off limits")
      set_jobs(admin, "Stagehands", ["Main Stage", "Backstage"])
    }

    wait(5s)
    expect not zone_named(admin, "Backstage").is_off_limits
    expect tab.texts(css(".effects :is(b, .jobs)"))
      == ["Stagehands", "Jobs lost: Main Stage, Backstage"]
    tab.click("Make off limits")
    wait(2s)
    expect zone_named(admin, "Backstage").is_off_limits
  })
}

test "a forecast and the record say who loses some jobs, and who loses all"
    with scenarios, test_tabs {
  play(() => {
    admin = sample_festival()
    set_jobs(admin, "Medics", ["Main Stage", "Arena"])
    tab = admin.open_tab("/map")
    tab.click("Gate Stage Door")
    expect tab.is_visible("1 crew will be cut off. 1 crew will lose some of its jobs.")
    forecast: List<Text> = [
      "Stagehands",
      "Cut off",
      "Job lost: Main Stage",
      "Medics",
      "Partly cut off",
      "Job lost: Main Stage",
      "Job rerouted: Arena",
      "Gains Loading Dock, Service Road, Food Court. Loses Backstage, Main Stage.",
    ]
    expect tab.texts(css(".effects li > *")) == forecast
    tab.click("Close gate")
    expect tab.is_visible(
      "Stage Door is closed. Cut off: Stagehands. Partly cut off: Medics (Main Stage)."
    )
    expect tab.texts(css(".effects .jobs")) == ["Job regained: Main Stage", "Job rerouted: Arena"]

    tab.visit("/activity")
    tab.click(css("summary.danger"))
    expect tab.texts(css("details[open] .effects li > *")) == forecast
  })
}

test "an organizer sees who a closure cuts off, closes the gate and opens it again"
    with scenarios, test_tabs {
  play(() => {
    admin = sample_festival()
    tab = admin.open_tab("/map")
    tab.click("Gate Goods In")
    expect tab.is_visible("1 crew will be cut off.")
    expect tab.texts(css(".effects b"))
      == ["Coffee Cart", "Cash Runners", "Medics", "Noodle Bar", "Photographers"]
    expect tab.texts(css(".effects .badge"))
      == ["Cut off", "Rerouted", "Rerouted", "Rerouted", "Rerouted"]
    expect tab.texts(css(".effects small"))[1]
      == "Gains Backstage. Loses Loading Dock, Service Road, Food Court."
    expect not gate_named(admin, "Goods In").is_closed

    tab.click("Close gate")
    expect tab.is_visible("Goods In is closed. Cut off: Coffee Cart. 4 crews rerouted.")
    expect tab.texts(css(".gate.closed")) == ["Goods In", "Yard Gate"]
    expect tab.has_text(css("[aria-label='Zone Food Court']"), "1 crew cut off")
    expect crew_named(admin, "Noodle Bar").score == 13

    expect tab.is_visible("1 crew will be back on a route.")
    tab.click("Open gate")
    expect tab.is_visible("Goods In is open. 4 crews rerouted. 1 crew back on a route.")
    expect crew_named(admin, "Noodle Bar").score == 11
  })
}

test "closing a gate that has another beside it reroutes a crew, with no swap"
    with scenarios, test_tabs {
  play(() => {
    admin = sample_with_wristbands()
    (from, to) = (zone_named(admin, "Backstage").id, zone_named(admin, "Main Stage").id)
    _ = admin.send(Server.gates.add(GateDetails { name: "Side Door", from, to, is_one_way: false }))
    tab = admin.open_tab("/map")
    tab.click("Gate Stage Door")
    expect tab.is_visible("Nobody will be cut off.")
    expect tab.texts(css(".effects li > *"))
      == ["Stagehands", "Rerouted", "The same zones, by other gates."]

    tab.click("Close gate")
    stagehands = crew_named(admin, "Stagehands")
    expect gate_named(admin, "Stage Door").is_closed
    expect stagehands.score == 21 and stagehands.band is :current
  })
}

test "putting a zone off limits reroutes those who cross it" with scenarios, test_tabs {
  play(() => {
    admin = sample_festival()
    tab = admin.open_tab("/zones")
    tab.click("Backstage")
    expect tab.is_visible("On 1 wristband") and tab.texts(css(".effects b")) == ["Stagehands"]
    tab.click("Make off limits")
    expect crew_named(admin, "Stagehands").jobs[0].plan == :cut_off(:no_way_in)

    tab.click("Zone Pyro Store")
    tab.click("Allow crews in")
    expect crew_named(admin, "Fireworks").score == 21
  })
}

test "an organizer whose gate was closed under them doesn't open it by mistake"
    with scenarios, test_tabs {
  play(() => {
    (admin, (olu, _)) = (sample_festival(), invited("olu", :organizer))
    tab = olu.open_tab("/map")
    tab.click("Gate Stage Door")
    switch_gate(admin, "Stage Door")
    wait(2s)
    expect tab.texts(css(".gate.closed")) == ["Stage Door", "Yard Gate"]

    // The button has changed under their pointer, so the first press only says so.
    tab.click("Open gate")
    expect gate_named(admin, "Stage Door").is_closed
      and tab.has_text(css("body"), "has changed since")
  })
}
