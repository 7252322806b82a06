import test_tabs { css, wait }
import server/scenarios
import ./account { signed_in }
import ./main { play }
import ./scenes {
  crew_named, delete_gate, gate_details, gate_named, invited, rename_gate, sample_festival,
  sample_with_wristbands, set_jobs, switch_gate,
}
import ./zones { ZoneDetails }

test "an organizer adds a gate, which has to join two zones" with scenarios, test_tabs {
  play(() => {
    admin = signed_in("admin")
    for name in ["Camp", "Stage"] {
      _ = admin.send(Server.zones.add(ZoneDetails { name: Name(name), score: 1 }))
    }

    tab = admin.open_tab("/gates")
    tab.click("Add gate")
    tab.type("Name", "Ramp")
    tab.type("From", "Stage")
    tab.type("To", "Stage")
    tab.click("One-way")
    tab.click("Add")
    expect tab.is_visible("A gate has to join two different zones.")

    tab.type("To", "Camp")
    tab.click("Add")
    expect tab.texts(css("tbody td")) == ["Ramp", "Stage → Camp", "One-way", "Open", "0", ""]

    to_nowhere = GateDetails { name: "Hatch", from: 1, to: 99, is_one_way: false }
    expect admin.send(Server.gates.add(to_nowhere)) fails e
      and e.message == "That zone has been deleted."
  })
}

test "making a gate one-way warns of who it strands, and then reroutes" with scenarios, test_tabs {
  play(() => {
    admin = sample_festival()
    tab = admin.open_tab("/gates")
    tab.click("Vault Door")
    tab.click("Edit gate")
    tab.click(css("[role=switch]"))
    expect tab.is_visible("If you save this: Cut off: Cash Runners.")
    expect tab.texts(css("dialog .jobs")) == ["Job lost: Cash Office"]
    tab.click("Save")
    expect tab.is_visible("Food Court → Cash Office")
    expect crew_named(admin, "Cash Runners").jobs[0].plan == :cut_off(:no_way_out)
  })
}

// The form lists the Stagehands' jobs in their order, which isn't the order of the zones' ids.
test "an edit that loses several of a crew's jobs is saved at the first press"
    with scenarios, test_tabs {
  play(() => {
    admin = sample_with_wristbands()
    set_jobs(admin, "Stagehands", ["Main Stage", "Backstage"])
    tab = admin.open_tab("/map")
    tab.click("Gate Dock Gate")
    tab.click("Edit gate")
    tab.type("From", "Loading Dock")
    tab.type("To", "Crew Camp")
    tab.click(css("[role=switch]"))
    expect tab.is_visible("If you save this: Cut off: Coffee Cart, Stagehands. 4 crews rerouted.")
    expect tab.texts(css("dialog .effects :is(b, .jobs)"))
      == ["Coffee Cart", "Job lost: Food Court", "Stagehands", "Jobs lost: Main Stage, Backstage"]

    tab.click("Save")
    expect tab.count(css("dialog")) == 0
    for (crew, score) in [
      ("Noodle Bar", 13), ("Photographers", 17), ("Cash Runners", 23), ("Medics", 12),
    ] {
      expect crew_named(admin, crew).score == score
    }
  })
}

// The Artist Liaison can spare the way back through the Artists' Door while the Green Room is open.
test "a gate isn't made one-way as another organizer closes the way round"
    with scenarios, test_tabs {
  has_warning_come = each(false, true)
  play(() => {
    admin = sample_festival()
    tab = invited("olu", :organizer).0.open_tab("/map")
    tab.click("Gate Artists' Door")
    tab.click("Edit gate")
    tab.click(css("[role=switch]"))
    expect tab.is_visible("If you save this: 1 crew rerouted.")

    if has_warning_come {
      switch_gate(admin, "Green Room")
      wait(2s)
      tab.click("Save")
    } else {
      tab.set_network(:late_request(1s), only: "/_calls/gates/update")
      tab.click("Save")
      switch_gate(admin, "Green Room")
    }

    wait(5s)
    expect crew_named(admin, "Artist Liaison").jobs[0].plan is :routed(_)

    expect tab.is_visible("If you save this: Cut off: Artist Liaison.")
    tab.click("Save")
    expect crew_named(admin, "Artist Liaison").jobs[0].plan == :cut_off(:no_way_out)
  })
}

test "editing a closed gate leaves it closed" with scenarios {
  play(() => {
    admin = sample_festival()
    rename_gate(admin, "Yard Gate", "Mud Gate")
    expect gate_named(admin, "Mud Gate").is_closed
  })
}

test "there's no forecast for editing a gate that has been deleted" with scenarios {
  play(() => {
    admin = sample_festival()
    gate = gate_named(admin, "Yard Gate")
    delete_gate(admin, "Yard Gate")
    expect admin.send(Server.gates.forecast(gate.id, gate_details(gate))) is none
  })
}

test "a gate that crews use is only deleted once it's closed" with scenarios, test_tabs {
  play(() => {
    admin = sample_festival()
    tab = admin.open_tab("/map")
    tab.click("Gate Pit Gate")
    tab.click("Delete gate")
    tab.click("Delete")
    expect tab.has_text(
      css("body"),
      "Crews are routed through Pit Gate. Close it before you delete it.",
    )

    switch_gate(admin, "Pit Gate")
    wait(2s)
    tab.click("Delete gate")
    tab.click("Delete")
    expect tab.count(css(".gate")) == 16 and tab.is_visible("Crews routed")
  })
}
