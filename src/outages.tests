// Closures that meet a lost reply, a crash or a power cut.
import test_tabs { becomes_true }
import server/scenarios { power_loss, start }
import ./activity
import ./festival
import ./main { play }
import ./scenes {
  closed_gates, crew_member, crew_named, everything, gate_named, look_at_named_gates, recorded,
  sample_festival, sample_with_wristbands, switch_gate,
}
import ./wristbands

test "a closure whose reply is lost is made once, and still says who was cut off"
    with scenarios, test_tabs {
  play(() => {
    admin = sample_festival()
    tab = admin.open_tab("/map")
    tab.click("Gate Stage Door")
    tab.set_network(:lost_reply(1), only: "/_calls/closures/switch")
    tab.click("Close gate")
    expect becomes_true(20s, () => tab.is_visible("Stage Door is closed. Cut off: Stagehands."))
    expect gate_named(admin, "Stage Door").is_closed
    expect admin.send(Server.activity.newest(none)).entries.size == 2
  })
}

test "closures, routes and people outlast a power cut" with scenarios {
  play(() => {
    admin = sample_festival()
    nia = crew_member(admin, "nia", "Noodle Bar")
    switch_gate(admin, "Goods In")
    before = admin.send(Server.festival.overview())
    power_loss()
    start([])
    expect admin.send(Server.festival.overview()) == before
    expect nia.send(Server.wristbands.mine())?.crew.score == 13
  })
}

test "after a crash during the change, all the gates have changed or none has" with scenarios {
  play(() => {
    admin = sample_with_wristbands()
    press = look_at_named_gates(admin, ["Artists' Door", "Truck Ramp"], true)
    before = everything(admin)
    reply = simulate(() => press.post(admin))
    if reply.end is :status(200) or everything(admin) != before {
      expect closed_gates(admin) == ["Artists' Door", "Truck Ramp", "Yard Gate"]
      expect crew_named(admin, "Artist Liaison").score == 30
      expect recorded(admin)[0] == "closed Artists' Door, Truck Ramp"
      expect recorded(admin)[1..] == before.1
    }
  })
}
