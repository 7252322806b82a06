// Ticking gates on the Gates screen, and closing or opening them from there. stale_ticks.tests has
// the presses that are refused.
import test_tabs { css, wait }
import server/scenarios { TestClient }
import ../share/grounds { Name }
import ./festival { ShownGate }
import ./gates { GateDetails }
import ./main { play }
import ./scenes {
  closed_gates, confirm, crew_member, crews_shown_as, delete_gate, gate_named, invited,
  named_as_ticked, recorded, sample_festival, sample_with_wristbands, search, tick,
}

test "ticks stay through searching, filtering, sorting and paging, and are cleared together"
    with scenarios, test_tabs {
  play(() => {
    admin = sample_festival()
    ShownGate { from, to, .. } = gate_named(admin, "Pit Steps")
    for n in 1..=12 {
      spare = GateDetails { name: Name("Zip {n}"), from, to, is_one_way: true }
      _ = admin.send(Server.gates.add(spare))
    }

    tab = admin.open_tab("/gates")
    tick(tab, ["Zip 2", "Camp Gate", "Turnstile"])
    tab.click("Next page")
    expect not tab.is_visible("Tick Zip 2")
    tick(tab, ["Zip 10"])
    search(tab, "Vault")
    tick(tab, ["Vault Door"])
    search(tab, "")
    tab.click(css("th button", text: "Crews using it"))
    tab.click(css("button:not(th *)", text: "Status"))
    tab.click(css("label:has([type=checkbox])", text: "Closed 1"))
    tab.press("escape")
    expect tab.texts(css(".row-link")) == ["Yard Gate"]
    tick(tab, ["Yard Gate"])
    tab.click("Reset")
    tab.click(css("th button", text: "Gate"))
    tab.click("Tick Turnstile")
    expect named_as_ticked(tab) == ["Camp Gate", "Vault Door", "Yard Gate", "Zip 2", "Zip 10"]
    expect tab.is_visible("5 gates ticked") and tab.count(css(".tick :checked")) == 4

    tab.click("Clear ticks")
    expect tab.count(css(".ticked-gates, .tick :checked")) == 0
    tab.click("Next page")
    expect not tab.is_checked("Tick Zip 10")
  })
}

test "a deleted gate loses its tick" with scenarios, test_tabs {
  play(() => {
    admin = sample_festival()
    tab = invited("olu", :organizer).0.open_tab("/gates")
    tick(tab, ["Pit Steps", "Checkpoint"])
    delete_gate(admin, "Checkpoint")
    wait(2s)
    expect named_as_ticked(tab) == ["Pit Steps"] and tab.is_visible("1 gate ticked")
    delete_gate(admin, "Pit Steps")
    wait(2s)
    expect tab.count(css(".ticked-gates")) == 0
  })
}

// Each crew that has to swap, with its score and the zones that it gains.
fn swaps(organizer: TestClient) -> List<Text> {
  crews = copy organizer.send(Server.festival.overview()).crews
  crews.filter_map(crew => {
    :out_of_date(swap) = crew.band else return none
    some("{crew.details.name} {crew.score else -1}: {swap.change.gains.join(", ")}")
  })
}

test "two ticked gates are closed after one forecast, with one entry in the record"
    with scenarios, test_tabs {
  play(() => {
    admin = sample_with_wristbands()
    (tab, earlier) = (admin.open_tab("/gates"), recorded(admin))
    tick(tab, ["Truck Ramp", "Artists' Door"])
    tab.click("Close gates")
    expect tab.texts(css("dialog p"))
      == ["To close: Artists' Door, Truck Ramp", "Nobody will be cut off."]
    expect tab.texts(css("dialog .effects b")) == ["Artist Liaison", "Stagehands"]
    expect closed_gates(admin) == ["Yard Gate"]

    tab.click("Close them")
    expect tab.is_visible("2 gates are now closed. 2 crews rerouted.")
    expect tab.count(css("dialog, .ticked-gates, .tick :checked")) == 0
    expect swaps(admin) == [
      "Stagehands 26: Service Road, Food Court, Arena",
      "Artist Liaison 30: Crew Camp, Loading Dock, Service Road, Food Court, Arena, Backstage, Production Yard",
    ]
    expect crews_shown_as(admin, "To swap") == ["Artist Liaison", "Stagehands"]
    expect crews_shown_as(admin, "Handed out").size == 5
    expect recorded(admin)[1..] == earlier

    tab.visit("/activity")
    expect tab.texts(css(".activity p"))[0] == "Admin closed Artists' Door, Truck Ramp"
    tab.click(css("summary"))
    expect tab.texts(css(".effects b")) == ["Artist Liaison", "Stagehands"]
  })
}

test "a crew's phone goes straight from its old route to the new" with scenarios, test_tabs {
  play(() => {
    admin = sample_with_wristbands()
    (phone, tab) =
      (crew_member(admin, "ali", "Artist Liaison").open_tab("/"), admin.open_tab("/gates"))
    expect phone.texts(css(".way.way-in small")) == ["Through Artists' Door"]
    tick(tab, ["Artists' Door", "Truck Ramp"])
    confirm(tab, "Close")
    expect phone.texts(css(".way.way-in small"))
      == [
        "North Path", "Dock Gate", "Goods In (one-way)", "Kitchen Gate", "Food Arch", "Checkpoint",
        "Green Room",
      ].map(gate => "Through {gate}")
    expect phone.received_text().contains("Green Room")
      and not phone.received_text().contains("Truck Ramp")
  })
}

test "three ticked gates are opened together, with one entry in the record"
    with scenarios, test_tabs {
  play(() => {
    admin = sample_with_wristbands()
    tab = admin.open_tab("/gates")
    tick(tab, ["Truck Ramp", "Artists' Door"])
    confirm(tab, "Close")
    earlier = recorded(admin)
    tick(tab, ["Artists' Door", "Truck Ramp", "Yard Gate"])
    confirm(tab, "Open")
    expect crews_shown_as(admin, "Handed out") == ["Artist Liaison", "Stagehands"]
    expect crews_shown_as(admin, "To swap").size == 5
    expect admin.send(Server.festival.overview()).crews
        .map(it => "{it.details.name} {it.score else -1}")
      == [
        "Noodle Bar 8", "Coffee Cart 10", "Stagehands 21", "Artist Liaison 12",
        "Photographers 14", "Cash Runners 18", "Medics 9", "Fireworks -1",
      ]
    expect recorded(admin)[0] == "opened Artists' Door, Truck Ramp, Yard Gate"
    expect recorded(admin)[1..] == earlier and closed_gates(admin).is_empty()
  })
}

test "a ticked gate that's already closed is left alone" with scenarios, test_tabs {
  play(() => {
    admin = sample_with_wristbands()
    (tab, crews) = (admin.open_tab("/gates"), copy admin.send(Server.festival.overview()).crews)
    tick(tab, ["Yard Gate"])
    expect tab.texts(css(".ticked-gates button")) == ["Open gates", "Clear ticks"]
    tick(tab, ["Pit Steps", "Pyro Hatch"])
    expect tab.texts(css(".ticked-gates button")) == ["Close gates", "Open gates", "Clear ticks"]
    tab.click("Close gates")
    expect tab.texts(css("dialog p"))
      == ["To close: Pit Steps, Pyro Hatch", "Already closed: Yard Gate", "No route will change."]
    tab.click("Close them")
    expect closed_gates(admin) == ["Pit Steps", "Pyro Hatch", "Yard Gate"]
    expect admin.send(Server.festival.overview()).crews == crews
    expect recorded(admin)[0] == "closed Pit Steps, Pyro Hatch"
  })
}

test "on a phone, gates from two searches are closed together" with scenarios, test_tabs {
  play(() => {
    admin = sample_with_wristbands()
    admin.open_tab("/", browser: "phone").close()  // This signs the phone in.
    tab = test_tabs.open_blank_tab(browser: "phone")
    tab.resize(390, 700)
    tab.add_touch_screen()
    tab.visit("/gates")
    for (words, gate) in [("Pit", "Pit Steps"), ("Check", "Checkpoint")] {
      search(tab, words)
      tab.tap("Tick {gate}")
    }

    expect named_as_ticked(tab) == ["Checkpoint", "Pit Steps"]
    expect tab.texts(css(".ticked-gates button")) == ["Close gates", "Clear ticks"]

    // With the whole list showing, the bar stays just above the nav.
    search(tab, "")
    (bar, nav) = (tab.bounding_box(css(".ticked-gates")), tab.bounding_box(css("header nav")))
    expect 0.0 <= nav.y - (bar.y + bar.height) <= 20.0
      and not tab.overflows_horizontally(css("html"))

    search(tab, "Check")
    tab.tap("Close gates")
    tab.tap("Close them")
    wait(2s)
    expect closed_gates(admin) == ["Checkpoint", "Pit Steps", "Yard Gate"]
  })
}

test "canceling keeps the ticks, and a lost reply makes the change once" with scenarios, test_tabs {
  play(() => {
    admin = sample_festival()
    tab = admin.open_tab("/gates")
    tick(tab, ["Pit Steps", "Checkpoint"])
    tab.click("Close gates")
    tab.click("Cancel")
    expect named_as_ticked(tab).size == 2 and closed_gates(admin) == ["Yard Gate"]

    tab.set_network(:lost_reply(1), only: "/_calls/several_gates/switch")
    confirm(tab, "Close")
    wait(30s)
    expect recorded(admin) == ["closed Checkpoint, Pit Steps", "loaded the sample festival"]
    expect tab.count(css("dialog, .ticked-gates")) == 0
  })
}

test "leaving the screen clears the ticks" with scenarios, test_tabs {
  play(() => {
    tab = sample_with_wristbands().open_tab("/gates")
    tick(tab, ["Pit Steps", "Checkpoint"])
    for screen in ["Crews", "Gates"] { tab.click(css("nav a", text: screen)) }
    expect tab.count(css(".ticked-gates, .tick :checked")) == 0
    search(tab, "Food Court")
    expect tab.texts(css(".row-link")) == ["Food Arch", "Kitchen Gate", "Vault Door"]
  })
}
