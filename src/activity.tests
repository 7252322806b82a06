import calls { Seen }
import test_tabs { css }
import server/scenarios
import ./festival
import ./main { play }
import ./scenes { crew_member, invited, sample_festival, switch_gate }
import ./wristbands

test "the record says who closed a gate, and whom that cut off" with scenarios, test_tabs {
  play(() => {
    (admin, (olu, _)) = (sample_festival(), invited("olu", :organizer))
    switch_gate(olu, "Stage Door")
    switch_gate(admin, "Yard Gate")

    tab = olu.open_tab("/activity")
    expect tab.texts(css(".activity p"))
      == ["Admin opened Yard Gate", "olu closed Stage Door", "Admin loaded the sample festival"]
    expect tab.texts(css("summary")) == ["5 crews rerouted.", "Cut off: Stagehands."]
    expect not tab.is_visible("Start over")
  })
}

test "older entries start where the first page ends" with scenarios {
  play(() => {
    admin = sample_festival()
    for _ in 0..41 { switch_gate(admin, "Pit Steps") }
    first = admin.send(Server.activity.newest(none))
    older = admin.send(Server.activity.newest(first.next))
    expect first.entries.size == 40 and older.next is none
    expect older.entries.map(entry => entry.what)
      == ["closed Pit Steps", "loaded the sample festival"]
  })
}

test "only an admin starts over, and not from a screen that's out of date"
    with scenarios, test_tabs {
  play(() => {
    (admin, (olu, _)) = (sample_festival(), invited("olu", :organizer))
    mo = crew_member(admin, "mo", "Medics")
    seen = Seen.of(admin.send(Server.activity.newest(none)).entries[0].id)
    expect olu.send(Server.festival.clear(seen)) fails e and e.kind is :forbidden
    switch_gate(olu, "Pit Steps")
    expect admin.send(Server.festival.clear(seen)) fails e and e.message.contains("changed since")

    tab = admin.open_tab("/activity")
    tab.click("Start over")
    tab.click("Delete everything")
    expect tab.is_visible("The field is empty") and mo.send(Server.wristbands.mine()) is none
  })
}
