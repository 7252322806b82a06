import calls { Edit }
import test_tabs { becomes_true, css, wait }
import server/scenarios
import ../share/grounds { Name }
import ./crews
import ./festival
import ./main { play }
import ./scenes {
  crew_member, crew_named, crews_shown_as, hand_out, invited, look_at_band, rename_zone,
  sample_festival, sample_with_wristbands, switch_gate, zone_named,
}
import ./zones { ZoneDetails }

test "a wristband isn't marked as handed out if it changed on the way to the desk" with scenarios {
  play(() => {
    admin = sample_festival()
    (medics, coffee) = (crew_named(admin, "Medics"), crew_named(admin, "Coffee Cart"))
    seen = look_at_band(admin, medics.wristband)
    switch_gate(admin, "Goods In")
    expect admin.send(Server.crews.hand_out(medics.id, seen)) fails e
      and e.message.contains("has just changed")
    expect admin.send(
      Server.crews.hand_out(coffee.id, look_at_band(admin, coffee.wristband))
    ) fails e and e.message == "Coffee Cart is cut off, so it has no wristband."
    expect crew_named(admin, "Medics").band is :not_handed_out
  })
}

table Renaming | zone: Str     | new_name: Str | status: Str {
  on_wristband | "Arena"       | "Main Field"  | "To collect"
  alike        | "Arena"       | "ARENA"       | "Handed out"
  elsewhere    | "Cash Office" | "Vault"       | "Handed out"
}

test "a hand-out is refused if a name on it has changed since the organizer looked"
    with scenarios, test_tabs {
  (renaming, has_screen_followed) = (each(Renaming.all), each(false, true))
  play(() => {
    (admin, (olu, _)) = (sample_festival(), invited("olu", :organizer))
    medics = crew_named(admin, "Medics")
    (desk, seen) = (admin.open_tab("/crews/{medics.id}"), look_at_band(admin, medics.wristband))
    rename_zone(olu, renaming.zone, Name(renaming.new_name))
    if has_screen_followed {
      wait(2s)
      desk.click("Mark as handed out")
    } else if renaming is :on_wristband {
      expect admin.send(Server.crews.hand_out(medics.id, seen)) fails e
        and e.message.contains("has just changed")
    } else {
      admin.send(Server.crews.hand_out(medics.id, seen))
    }

    expect crews_shown_as(olu, renaming.status).has("Medics")
  })
}

test "when a gate reopens, a tie goes back to the wristband that the crew wears" with scenarios {
  play(() => {
    admin = sample_festival()

    // With this score, the Medics' ways by the road and by Backstage both cost 12.
    road = ZoneDetails { name: "Service Road", score: 3 }
    _ = admin.send(Server.zones.update(zone_named(admin, road.name).id, Edit.of(road, ZoneDetails {
      ..road,
      score: 4,
    })))

    medics = crew_named(admin, "Medics")
    hand_out(admin, "Medics")

    switch_gate(admin, "Goods In")
    expect crew_named(admin, "Medics").band is :out_of_date(_)
      and crew_named(admin, "Medics").score == medics.score
    switch_gate(admin, "Goods In")
    expect crew_named(admin, "Medics").band is :current
  })
}

test "a wristband isn't current once a name on it has gone to another zone" with scenarios {
  play(() => {
    admin = sample_festival()
    hand_out(admin, "Medics")
    rename_zone(admin, "Arena", "Main Field")
    rename_zone(admin, "Cash Office", "Arena")
    expect crew_named(admin, "Medics").band is :out_of_date(_)
  })
}

// ## Through the page

test "renaming a zone calls for a swap, unless the names are alike" with scenarios, test_tabs {
  play(() => {
    admin = sample_with_wristbands()
    phone = crew_member(admin, "mo", "Medics").open_tab("/")
    plans = admin.send(Server.festival.overview()).crews.map(crew => crew.jobs)
    rename_zone(admin, "Arena", "ARENA")
    expect crews_shown_as(admin, "Handed out").size == 7

    rename_zone(admin, "ARENA", "Main Field")
    expect crews_shown_as(admin, "To swap")
      == ["Cash Runners", "Coffee Cart", "Medics", "Noodle Bar", "Photographers"]
    expect crews_shown_as(admin, "Handed out") == ["Artist Liaison", "Stagehands"]
    expect admin.send(Server.festival.overview()).crews.map(crew => crew.jobs) == plans
    expect becomes_true(
      2s,
      () => phone.texts(css(".alert")) == [
        "A zone has been renamed, so swap your wristband for this one. Arena is now Main Field.",
      ],
    )
    expect admin.open_tab("/crews/{crew_named(admin, "Medics").id}").texts(css(".hand-out p"))
      == ["The crew's wristband is out of date. Arena is now Main Field."]

    rename_zone(admin, "Main Field", "Arena")
    expect crews_shown_as(admin, "Handed out").size == 7
  })
}

test "renaming a zone to its Turkish capitals calls for no swap" with scenarios, test_tabs {
  play(() => {
    admin = sample_festival()
    rename_zone(admin, "Artist Village", "Ana Giriş")
    hand_out(admin, "Artist Liaison")
    tab = admin.open_tab("/map?zone={zone_named(admin, "Ana Giriş").id}")
    tab.click("Edit zone")
    tab.type("Name", "ANA GİRİŞ")
    expect tab.is_visible("This name makes no crew swap its wristband.")
    tab.click("Save")
    expect tab.texts(css(".panel-header h2")) == ["ANA GİRİŞ"]
    expect crews_shown_as(admin, "Handed out") == ["Artist Liaison"]
  })
}

test "a crew is told the new names of the zones that it keeps, and not of those that it loses"
    with scenarios, test_tabs {
  play(() => {
    admin = sample_with_wristbands()
    switch_gate(admin, "Goods In")
    rename_zone(admin, "Arena", "Main Field")
    rename_zone(admin, "Service Road", "Cash Lane")
    phone = crew_member(admin, "nia", "Noodle Bar").open_tab("/")
    expect phone.texts(css(".alert")) == [
      "Your route has changed, so swap your wristband for this one. "
        + "Gains Backstage. Loses Loading Dock, Service Road. Arena is now Main Field.",
    ]
    expect not phone.received_text().contains("Cash Lane")
  })
}

test "the desk hands out a wristband, and swaps it after a closure" with scenarios, test_tabs {
  play(() => {
    admin = sample_festival()
    phone = crew_member(admin, "nia", "Noodle Bar").open_tab("/")
    expect phone.is_visible("Collect this wristband from the organizers.")

    desk = admin.open_tab("/crews/{crew_named(admin, "Noodle Bar").id}")
    desk.click("Mark as handed out")
    expect becomes_true(2s, () => phone.count(css(".alert")) == 0)
    desk.visit("/wristbands")
    expect desk.texts(css(".wristband strong"))
      == ["Artist Liaison", "Cash Runners", "Coffee Cart", "Medics", "Photographers", "Stagehands"]
    desk.click("Include those handed out")
    expect desk.count(css(".wristband")) == 7

    switch_gate(admin, "Goods In")
    expect becomes_true(2s, () => phone.count(css(".alert")) == 1)
    expect phone.has_text(
      css(".alert"),
      "swap your wristband for this one. Gains Backstage. Loses Loading Dock, Service Road.",
    )
    desk.visit("/map")
    expect desk.texts(css(".crew-links a:has(.warning) b")) == ["Noodle Bar"]
    desk.visit("/crews")
    expect desk.texts(css("tbody tr:nth-child(6) .status")) == ["To swap"]
    desk.click("Noodle Bar")
    desk.click("Mark as handed out")
    expect desk.is_visible("The crew has this wristband.")
  })
}
